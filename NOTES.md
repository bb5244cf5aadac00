# Notes

## Rules that must always hold

1. A defect is never accepted in a section that the camera didn't go through, or at a spot that it
   didn't see.
2. Every section of an accepted survey leads to an outlet.
3. The joins of an accepted survey never form a loop.
4. Bad notes never give me a diagram, or part of one. I get errors with the line and the sections.
5. Good notes are never refused, whatever order I typed their lines in.
6. The diagram shows what I wrote: every section, join and defect is in its place.
7. Every section and every centimetre that the camera missed is shown as not inspected, and never
   looks as if it was.
8. An outlet's totals count each section and each centimetre once, however my runs overlap. Its two
   distances print the same only if all its measured length was seen, or both are 0.
9. A word such as `#2` among my names never silently hides itself or the rest of its line.
10. No accepted name holds U+00AD, U+200B or U+2060, and no accepted line holds U+FEFF, except as
    its first character.
11. `--feet` accepts and refuses just the same notes, with the same errors, which stay in metres.
12. In feet, a defect never prints inside a missed stretch, except where the two around it overlap,
    and is always less than a tenth from its true place.

## Other rules that a user would notice

### Notes

- Notes are UTF-8, with LF or CR LF. A tab is a space, and any other control character or direction
  mark is an error, even in a comment.
- Any Unicode space, such as a no-break one, separates words, and may stand on either side of the
  `#` that starts a comment. A `#` straight after a comma or an arrow is refused, as a bad name.
- Case follows Unicode's default rules, so `Maße` and `MASSE` are one name, and `ışık` and `IŞIK`
  are two.
- A defect needs its text. A join or a cam line can't have any.
- Repeating a cam mention changes nothing. A repeated defect is shown twice.
- A pot that has a defect is declared as a section, below its outlet.
- A stretch has to fit its section even if another cam line says that the camera saw all of it.
- Names and splits have no limit, though a very long name or a split into very many outlets makes a
  drawing far larger than its notes. So can a line with very many names, since its text or its
  stretches take time and memory for each of them.

### Errors

- Errors come in three rounds: lines that can't be read, then names and measures that don't fit
  their sections, then loops, stranded sections and defects. A round is reported in full, by line,
  and the next waits until it's mended. Notes that declare nothing get their error at line 1.
- The error for a line that can't be read quotes it, with `�` for whatever isn't safe to print. But
  a CR, VT, FF or U+0085 at either end of the line is left out of the quote, though the error names
  it.
- Such a line gets one error. Text that isn't safe to print comes first. Next come an invisible
  character and a word such as `#2`, which are both given if the line has both. A byte order mark
  after the line's start is always given, after any of those. Then comes a colon that's typed for a
  point, and then the rest.
- That colon's error is given on any kind of line, but not for a colon in a comment, or after a word
  that isn't a sign and numbers, such as `=4m`.
- A join, cam or defect line gets one error for each name that's undeclared, is an outlet's where a
  section's is needed, or else doesn't fit the line's measures. It spells the name as that line
  first has it, and gives the first measure that doesn't fit.
- Each extra declaration of a name gets its own error, and the name has the length of its first.
- The last round of errors spells a name as it was declared, and so does the diagram.
- A loop is reported on the line that completes it. Once its error has repeated 20 joins that
  earlier errors list, the rest of the loop is left out, and marked with `…`.
- Sections that are cut off together get one error, at the declaration of the first one that nothing
  leads on from, or else of the first one.
- Each defect that the camera didn't see gets an error, even a repeated one. In a partly inspected
  section, that gives the lowest missed stretch in its way, or with no position the lowest of all.
  One that it only touches isn't in the way. In a wholly missed section, the error says that no cam
  line names the section.

### The diagram

- At a junction, side branches come smallest first, and the branch with the most sections carries
  straight on. Ties keep their joins' order.
- A section that splits counts in the totals of each outlet that it leads to, as do those below it.
  So do their metres.
- A SPLITS row comes straight after its section's own. Defects with no position are listed as they
  were typed. The other defects and the missed stretches go by upper end, then lower end, then as
  typed.
- In feet, a missed stretch prints as a point only if it's wholly above its section's printed
  length, and a length of 0.01 m prints as `0 ft`.
