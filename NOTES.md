# Notes

## Rules that must always hold

1. A defect is never accepted in a section that the camera didn't go through.
2. Every section of an accepted survey leads to an outlet.
3. The joins of an accepted survey never form a loop.
4. Bad notes never give me a diagram, or part of one. I get errors with the line and the sections.
5. The diagram shows what I wrote: every section, join and defect is in its place, and a section
   that wasn't inspected never looks as if it was.
6. Good notes are never refused, whatever order I typed their lines in.
7. A word such as `#2` among my names never silently hides itself or the rest of its line.
8. No accepted name holds U+00AD, U+200B, U+2060 or U+FEFF.
9. Notes that were accepted before, and that today's rules don't refuse, give the very same diagram.

## Other rules that a user would notice

- Errors come in three rounds: lines that can't be read, then names, then loops, stranded sections
  and defects. A round is reported in full, by line, and the next waits until it's mended.
- The error for a line that can't be read quotes it, with `�` for whatever isn't safe to print.
- Such a line gets one error. Text that isn't safe to print comes first. Next come an invisible
  character and a word such as `#2`, which are both given if the line has both, and then the rest.
- A flue that splits and comes together again is a loop.
- A loop is reported on the line that completes it. Once its error has repeated 20 joins that
  earlier errors list, the rest of the loop is left out, and marked with `…`.
- Sections that are cut off together get one error, at the declaration of the first one that nothing
  leads on from, or else of the first one.
- Outlets and sections share their names, and each is declared exactly once. The diagram and the
  last round of errors spell a name as it was declared.
- Case follows Unicode's default rules, so `Maße` and `MASSE` are one name, and `ışık` and `IŞIK`
  are two.
- Names and splits have no limit, though a very long name or a split into very many outlets makes a
  drawing far larger than its notes.
- Repeating a join or a cam mention changes nothing. A repeated defect is shown twice.
- No arrow can lead out of an outlet, and a cam line can't name one.
- An outlet has no defects. A pot that has one is declared as a section, below its outlet.
- A defect needs its text. A join or a cam line can't have any.
- Notes that declare nothing are refused, at line 1.
- An outlet with no sections is accepted, and shown as not inspected.
- Outlets are drawn in the order of their declarations. At a junction, side branches come smallest
  first, and the branch with the most sections carries straight on. Ties keep their joins' order.
- A section may lead to several outlets. It's drawn under each, and marked as splitting.
- A section that splits counts in the totals of each outlet that it leads to, as do those below it.
- Any Unicode space, such as a no-break one, separates words, and may stand on either side of the
  `#` that starts a comment. A `#` straight after a comma or an arrow is refused, as a bad name.
- Notes are UTF-8, with LF or CR LF. A tab is a space, and any other control character or direction
  mark is an error, even in a comment.
