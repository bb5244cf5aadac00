# Notes

## Open questions about the spec

- **May one section lead to two outlets?** The spec doesn't forbid it, and an inspector who finds
  such a flue has to be able to record it. So it's accepted, drawn under each outlet, and marked as
  splitting.
- **Is a flue that splits and comes together again a loop?** Smoke couldn't circle in it, but its
  connections do form a ring, and a branching diagram can't show it. So it's refused.
- **Can an outlet have a defect?** The spec says that a defect names a section, so no. To record a
  cracked pot, declare the pot as a section below its outlet.

## Rules that must always hold

1. A defect is never accepted in a section that the camera didn't go through.
2. Every section of an accepted survey leads to an outlet.
3. The joins of an accepted survey never form a loop.
4. Bad notes never give me a diagram, or part of one. I get errors with the line and the sections.
5. The diagram shows what I wrote: every section, join and defect is in its place, and a section
   that wasn't inspected never looks as if it was.
6. Good notes are never refused, whatever order I typed their lines in.
