# Reviews

## 2027-01-06, of 5997f8b (after `--feet`)

I found no wrong diagram, no bad notes accepted, no good notes refused and no crash. There's one
harmless bug, in an error. Below, ` / ` separates the lines of the notes.

### What I tried

- 6,000 random surveys (4,059 accepted), in metres and in feet, against a model of my own. It
  checked acceptance, joins, labels, every defect and missed row, their order and the distance
  totals, and that the errors were the same in both units.
- 8,000 spoiled or cut-off copies of the examples. Each gave a diagram or errors, and never both.
- Odd numbers, arrows, comments, scripts and line endings, the same notes twice, and the program
  piped into itself.
- Odd options and file names, links, pipes, a terminal, signals while reading, a writer and a reader
  that each stall for 70 s, a full disk and closed streams.
- 200,000 outlets, names on one line, tied defects or errors, and 300 MB of notes. Each took under
  2 s.

### Bug

1. **A section that's named twice on a line, in different case, gets its error twice.**
   - Input: `o pot / s a =4 / j a > pot / c a A @0-9`.
   - Right answer: one error. `a` and `A` are one section, and NOTES.md says that a line gets one
     error for each section that its measures don't fit.
   - It printed `@0-9 doesn't fit, since a is only 4 m long`, the same again for `A`, and
     `2 errors`. The notes are still rightly refused.

### For the owner to decide

Each of these follows the rules as they're written, but could mislead someone. The worst is first.

1. **Joining files can silently lose a line, if the first doesn't end with a newline.** README.md
   says that files can be joined end to end. Join `o pot / s a / j a > pot / c a / # end` to a file
   that starts with `d a: crack`, and the diagram says `all inspected, 0 defects recorded`. That
   happens even if the second file's byte order mark is there, in the middle of the comment. Should
   a mark in mid-line be refused?
2. **`c flue # 2` marks `flue` as inspected,** where `flue#2` was meant, and a defect in `flue` is
   then accepted. You've allowed that. Since there are measures, `c a # @0-1` likewise marks all of
   `a` as inspected.
3. **A cam line with no stretch overrides one that stopped short.** In a 4 m section,
   `c a @0-1.2 / c a / d a @3: crack` is accepted as `all inspected`. That's easy to type by leaving
   `a` in a list such as `c stack bend a`. Should having both be refused?
4. **In feet, a missed stretch is rounded outward, though the ticket asks for the nearest tenth.**
   That's the open question in NOTES.md. Its cost is that a defect can seem to be where nobody
   looked. In a 4 m section, `c a @0-1 @1.01-4 / d a @1: crack` prints `DEFECT 3.3 ft up` beside
   `NOT INSPECTED 3.2-3.4 ft up`. A short stretch that was seen can vanish too:
   `c a @0-1 @1.99-2.04 @3-4` prints missed rows of `3.2-6.6` and `6.6-9.9`.
5. **In feet, the last line can say that everything was seen when it wasn't.** `s a =3.06` with
   `c a @0-2 @2.02-3.06` ends with `10 ft seen of 10 ft measured`. The line above it does say
   `PARTLY INSPECTED`. A miss at the very top can also print as a point: `s a =1.02` with
   `c a @0-1.01` gives `NOT INSPECTED 3.3 ft up`.
6. **A position in a defect's text isn't checked.** `c a @0-1 / d a @0.5: crack at 3 m` is accepted,
   though the camera never reached 3 m.
7. **Names can look alike.** `flue`, and `flue` with a Cyrillic `е` or followed by U+FE0F, are drawn
   as two sections, of which just one may be inspected. A defect whose only text is U+FE0F, U+2800
   or U+3164 is accepted, and looks blank.

The size gaps that NOTES.md names need contrived notes. A split into 4,000 outlets prints 108 MB in
0.6 s, and a cam line with 3,000 names and 3,000 stretches prints 436 MB in 6 s.

## 2027-01-06, of b9fb0af (a second look, at the same code)

I too found no wrong diagram, no bad notes accepted, no good notes refused and no crash. There's one
more harmless bug, in an error. The bug and the seven cases above are still open.

### What I tried

- 8,000 random surveys with no measures (3,776 accepted), of up to 70 sections, with splits and wide
  or accented names. A model of my own gave each whole diagram, with its branches, gaps and columns,
  and each error for a loop, a stranded group or an unseen defect. The released program printed the
  same as the plain build.
- 500 long flues with overlapping loops. Each of the 938 errors that were cut short had the right
  joins and lines, and stopped at exactly 20 repeats.
- NOTES.md's rules 9 and 11, by building earlier commits. On 6,000 altered examples, everything
  printed as it did before `--feet`. The 869 that were accepted before there were measures gave the
  same diagrams as at ebe0ba3 and fc28aa3.
- Every letter and digit of Unicode 14 in a name, in each case and with accents typed both ways,
  against Python's matching. No two names were wrongly merged or kept apart.
- About 90 notes by hand, such as prose, wrapped lines, names of two words and mistyped numbers.
  Also UTF-16, Latin-1, lines that end in CR alone, and 20 MB of random bytes, which were refused.
- A chain of 200,000 joins on one line, as many splits or stranded sections, and a name with 400,000
  accents. Each took under 2 s. 600,000 random joins took 5 s.

### Bug

1. **An error's quote leaves out the control character that it's about, at either end of the line.**
   - Input: `o pot / s a / j a > pot / c a`, with the last line ending in CR CR LF, as when a file's
     line endings have been converted twice.
   - Right answer: the quote shows `�` for the stray CR. NOTES.md says that it has `�` for whatever
     isn't safe to print, and it does for a CR in mid-line.
   - It printed `can't read "c a": this line has a control character, U+000D`. U+000B, U+000C and
     U+0085 vanish in the same way, so a line with just a form feed gives `can't read ""`. The notes
     are still rightly refused, with the right line and code.

### For the owner to decide

As above, each follows the rules as they're written, and the worst is first.

1. **A name of two words, typed the same way each time, silently becomes two sections.**
   `o pot / s kitchen flue =4 / j kitchen flue > pot / c kitchen flue / d kitchen flue: crack` draws
   a junction that isn't there, with `2 defects recorded` and `8 m seen of 8 m measured`. Likewise
   `o north pot` makes two outlets, and the flue `SPLITS` into them. README.md says that a name is
   one word, but the help doesn't. Should it?
2. **A colon that's typed for a decimal point moves a defect, even to where the camera went.** In a
   4 m section, `c a @0-1 / d a @1:50: crack` is accepted, as `DEFECT 1 m up` with the text
   `50: crack`. With `@1.50` it's refused. Should a colon between a measure and a digit be refused?
3. **A line of prose that starts with "outlet" is accepted.** A defect that wraps, as in
   `d a: crack below the / outlet flashing`, is drawn as `crack below the`, and there's a new outlet
   called `flashing`. `Outlet needs a cowl` makes three. Each is shown as having no section, but the
   exit code is 0. Should an outlet with no sections be refused?
4. **A `#` remark after a colon is printed on the customer's copy.** `d a: crack # quote 900` prints
   all of that text, though the same remark after `c a` is hidden.
5. **A section that's named twice on one defect line gets the defect twice.** `d a A: crack` gives
   `2 defects recorded`. NOTES.md allows that of a repeated defect, but on one line it's more likely
   a slip for another section's name.

One more size gap, which NOTES.md doesn't name, also needs contrived notes. A line's text is printed
for each of its names, so 3,000 names with a description of 100 KB print 300 MB, in 1.3 s.
