# Reviews

## 2027-01-06, of 5997f8b (after `--feet`)

I found no wrong diagram, no bad notes accepted, no good notes refused and no crash. There's one
harmless bug, in an error. Below, ` / ` separates the lines of the notes.

### What I tried

- 6,000 random surveys (4,059 accepted), in metres and in feet, against a model of my own. It
  checked acceptance, joins, labels, every defect and missed row, their order and the distance
  totals, and that the errors were the same in both units.
- 8,000 spoiled or cut-off copies of the examples. Each gave a diagram or errors, and never both.
- Odd numbers, arrows, comments, scripts and line endings, the same notes twice, and the program
  piped into itself.
- Odd options and file names, links, pipes, a terminal, signals while reading, a writer and a reader
  that each stall for 70 s, a full disk and closed streams.
- 200,000 outlets, names on one line, tied defects or errors, and 300 MB of notes. Each took under
  2 s.

### Bug

1. **A section that's named twice on a line, in different case, gets its error twice.**
   - Input: `o pot / s a =4 / j a > pot / c a A @0-9`.
   - Right answer: one error. `a` and `A` are one section, and NOTES.md says that a line gets one
     error for each section that its measures don't fit.
   - It printed `@0-9 doesn't fit, since a is only 4 m long`, the same again for `A`, and
     `2 errors`. The notes are still rightly refused.

### For the owner to decide

Each of these follows the rules as they're written, but could mislead someone. The worst is first.

1. **Joining files can silently lose a line, if the first doesn't end with a newline.** README.md
   says that files can be joined end to end. Join `o pot / s a / j a > pot / c a / # end` to a file
   that starts with `d a: crack`, and the diagram says `all inspected, 0 defects recorded`. That
   happens even if the second file's byte order mark is there, in the middle of the comment. Should
   a mark in mid-line be refused?
2. **`c flue # 2` marks `flue` as inspected,** where `flue#2` was meant, and a defect in `flue` is
   then accepted. You've allowed that. Since there are measures, `c a # @0-1` likewise marks all of
   `a` as inspected.
3. **A cam line with no stretch overrides one that stopped short.** In a 4 m section,
   `c a @0-1.2 / c a / d a @3: crack` is accepted as `all inspected`. That's easy to type by leaving
   `a` in a list such as `c stack bend a`. Should having both be refused?
4. **In feet, a missed stretch is rounded outward, though the ticket asks for the nearest tenth.**
   That's the open question in NOTES.md. Its cost is that a defect can seem to be where nobody
   looked. In a 4 m section, `c a @0-1 @1.01-4 / d a @1: crack` prints `DEFECT 3.3 ft up` beside
   `NOT INSPECTED 3.2-3.4 ft up`. A short stretch that was seen can vanish too:
   `c a @0-1 @1.99-2.04 @3-4` prints missed rows of `3.2-6.6` and `6.6-9.9`.
5. **In feet, the last line can say that everything was seen when it wasn't.** `s a =3.06` with
   `c a @0-2 @2.02-3.06` ends with `10 ft seen of 10 ft measured`. The line above it does say
   `PARTLY INSPECTED`. A miss at the very top can also print as a point: `s a =1.02` with
   `c a @0-1.01` gives `NOT INSPECTED 3.3 ft up`.
6. **A position in a defect's text isn't checked.** `c a @0-1 / d a @0.5: crack at 3 m` is accepted,
   though the camera never reached 3 m.
7. **Names can look alike.** `flue`, and `flue` with a Cyrillic `е` or followed by U+FE0F, are drawn
   as two sections, of which just one may be inspected. A defect whose only text is U+FE0F, U+2800
   or U+3164 is accepted, and looks blank.

The size gaps that NOTES.md names need contrived notes. A split into 4,000 outlets prints 108 MB in
0.6 s, and a cam line with 3,000 names and 3,000 stretches prints 436 MB in 6 s.
