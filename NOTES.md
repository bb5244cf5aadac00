# Notes

## Rules that must always hold

1. A defect is never accepted in a section that the camera didn't go through, or at a spot that it
   didn't see.
2. Every section of an accepted survey leads to an outlet.
3. The joins of an accepted survey never form a loop.
4. Bad notes never give me a diagram, or part of one. I get errors with the line and the sections.
5. The diagram shows what I wrote: every section, join and defect is in its place, and a section
   that wasn't inspected never looks as if it was.
6. Good notes are never refused, whatever order I typed their lines in.
7. A word such as `#2` among my names never silently hides itself or the rest of its line.
8. No accepted name holds U+00AD, U+200B or U+2060, and no accepted line holds U+FEFF, except as its
   first character.
9. Notes that were accepted before, and that today's rules don't refuse, give the very same diagram,
   except where rules 13 and 14 move a number in feet. The rules for measures refuse no notes that
   were accepted before there were measures.
10. Every centimetre that the camera missed is shown as not inspected. An outlet's totals count each
    section and each centimetre once, however my runs overlap.
11. Without `--feet`, every diagram and every error prints as it did before there was that option,
    except for a line with a stray byte order mark, a colon typed for a point, or a name in two
    spellings.
12. `--feet` accepts and refuses just the same notes, with the same errors, which stay in metres.
13. In feet, a defect never prints inside a missed stretch, except where the two around it overlap,
    and is always less than a tenth from its true place.
14. An outlet's two totals print the same only if all its measured length was seen, or both are 0.

## Other rules that a user would notice

- Errors come in three rounds: lines that can't be read, then names and measures that don't fit
  their sections, then loops, stranded sections and defects. A round is reported in full, by line,
  and the next waits until it's mended.
- The error for a line that can't be read quotes it, with `�` for whatever isn't safe to print.
- Such a line gets one error. Text that isn't safe to print comes first. Next come an invisible
  character and a word such as `#2`, which are both given if the line has both. A byte order mark
  after the line's start is always given, after any of those. Then comes a colon that's typed for a
  point, and then the rest.
- That colon's error is given on any kind of line, but not for a colon in a comment, or after a word
  that isn't a sign and numbers, such as `=4m`.
- A line gets one error for each section that its measures don't fit, which gives the first such
  measure. A name that's undeclared, or is an outlet's, gets only the error for that. A name that's
  declared twice has the length of its first declaration.
- A name that a join, cam or defect line has more than once gets one such error there, spelled as
  that line first has it. Each extra declaration still gets its own, as does each repeated defect
  that the camera didn't see.
- A stretch has to fit its section even if another cam line says that the camera saw all of it.
- A defect that the camera didn't see, in a partly inspected section, gets the lowest missed stretch
  in its way, or with no position the lowest of all. One that it only touches isn't in the way.
  In a wholly missed section, the error says that no cam line names the section.
- A flue that splits and comes together again is a loop.
- A loop is reported on the line that completes it. Once its error has repeated 20 joins that
  earlier errors list, the rest of the loop is left out, and marked with `…`.
- Sections that are cut off together get one error, at the declaration of the first one that nothing
  leads on from, or else of the first one.
- Outlets and sections share their names, and each is declared exactly once. The diagram and the
  last round of errors spell a name as it was declared.
- Case follows Unicode's default rules, so `Maße` and `MASSE` are one name, and `ışık` and `IŞIK`
  are two.
- Names and splits have no limit, though a very long name or a split into very many outlets makes a
  drawing far larger than its notes. So can a cam line with very many names and stretches, which
  takes time and memory for each stretch in each section.
- Repeating a join or a cam mention changes nothing. A repeated defect is shown twice.
- No arrow can lead out of an outlet, and a cam line can't name one.
- An outlet has no defects. A pot that has one is declared as a section, below its outlet.
- A defect needs its text. A join or a cam line can't have any.
- Notes that declare nothing are refused, at line 1.
- An outlet with no sections is accepted, and shown as not inspected.
- Outlets are drawn in the order of their declarations. At a junction, side branches come smallest
  first, and the branch with the most sections carries straight on. Ties keep their joins' order.
- Below a section's own row and any SPLITS row come its defects with no position, as typed. Its
  other defects and its missed stretches follow from the top down: by upper end, then lower end,
  then as typed.
- In feet, a missed stretch's lower end is rounded down and its upper end up, though never past the
  section's printed length. It prints as a point only if it's wholly above that printed length.
- In feet, a length of 0.01 m prints as `0 ft`.
- A section may lead to several outlets. It's drawn under each, and marked as splitting.
- A section that splits counts in the totals of each outlet that it leads to, as do those below it.
  So do their metres.
- Any Unicode space, such as a no-break one, separates words, and may stand on either side of the
  `#` that starts a comment. A `#` straight after a comma or an arrow is refused, as a bad name.
- Notes are UTF-8, with LF or CR LF. A tab is a space, and any other control character or direction
  mark is an error, even in a comment.
