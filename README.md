# flue

Reads a chimney inspector's shorthand, and prints a branching diagram for each outlet. Notes with a
loop, a section that leads nowhere, or a defect where the camera didn't go get errors and no
diagram.

    stet release -o out/flue
    out/flue examples/mill-lane.flue
    out/flue < examples/mill-lane.flue
    out/flue --feet examples/nest.flue

It exits with 0 for a diagram, 1 for bad notes, 2 for a wrong command line or an unreadable file,
and 3 if the diagram couldn't be written.

## The notation

Each line starts with a keyword, or just its first letter. Lines may come in any order.

| Line | Keyword | Meaning |
|-|-|-|
| `o north: clay pot` | outlet | Declares outlets. The colon and description are optional. |
| `s stack bend: brick` | section | Declares sections, in the same way. |
| `j bend > stack > north` | join | Joins them. Arrows follow the smoke, so `j north < stack < bend` is the same. |
| `j kitchen parlour > stack` | join | A junction, with several names on one side of an arrow. |
| `c stack bend` | cam | The camera went through these sections. All others are not inspected. |
| `d stack: crack at 2 m` | defect | Records a defect in each section that it names. |

A name is one word that starts with a letter or a digit of any script, and case doesn't matter.
Spaces or commas separate names. All that follows a colon is kept as text.

A line that begins with `#`, after any spaces, is a comment. Further along, and before the colon, a
`#` that begins a word starts a comment only if a space or the end of the line comes next. Any other
such word is refused, as in `c flue #2`: close up the name, as `flue#2`, or put a space after the
`#`. But `c flue # 2` still has a comment, so it marks `flue` as inspected, with no error.

Files can be joined end to end, but each must end with a newline. Otherwise the next file's first
line runs on from its last, and can be lost in a comment or a text. A byte order mark, U+FEFF, is
skipped as a line's first character and refused anywhere else, even in a comment or a text. That
catches the slip if the next file starts with a mark. Without one, nobody can tell.

Pasted notes can have other characters that nobody can see. A keyword or a name is refused if it has
U+00AD, U+200B or U+2060. The joiners U+200C and U+200D are allowed inside a name. All five are
allowed in comments, and kept in descriptions and defects, but a defect that has only those and
spaces is refused. Names can still look alike in other ways, as when one has a joiner, or a Cyrillic
`а` for a Latin `a`.

## Measures

Measures say how long a section is, how far the camera got and where a defect is. They come after a
line's names and before its colon, separated as names are, and apply to each name on the line.

| Line | Meaning |
|-|-|
| `s rise =4.5: brick` | The section is 4.5 m long. A length is optional, and above zero. |
| `c rise @0-1.2 ^0-0.8` | The camera saw just these stretches. With none, it saw the whole section. |
| `d rise @1.2: nest` | The defect is at this point. |
| `d rise ^0.2-0.5: crack` | The defect runs along this stretch. A defect has at most one measure. |

Numbers are metres, with one to three digits, and then perhaps a point and one or two more. `@`
measures up from the section's bottom, where smoke enters, and `^` down from its top. A stretch's
first number is the smaller. A point or a stretch needs its section to have a length, and has to
stay within it. Any other word there that begins with `=`, `@` or `^` is refused, as is a name after
a measure. Inside names and texts those signs are ordinary, so `d rise: crack @2` has no position.

A line's first colon can't have a measure straight before it and a digit 0 to 9 straight after, as
in `@1:50`. Write `@1.50` for 1.5 m, or `@1: 50 mm gap` for a text that starts with a number.

A section's stretches from all cam lines are pooled, ends included. If they cover all of it, it's
inspected, and if only some, it's partly inspected. A defect in a partly inspected section needs a
point or a stretch that's wholly within what the camera saw.

examples/nest.flue has the four lines above, under a pot:

    ▲ OUTLET pot
    │
    ▒ rise  PARTLY INSPECTED, 4.5 m       brick
    ▒         ✗ DEFECT 4-4.3 m up         crack
    ░         NOT INSPECTED 1.2-3.7 m up
    ▒         ✗ DEFECT 1.2 m up           nest
    1 section, 1 PARTLY INSPECTED, 2 defects recorded
    2 m seen of 4.5 m measured

Positions always print from the bottom. The last line is there only if some section under the outlet
has a length. It adds up those that do, and counts any others, as in `, 2 sections not measured`.

## Feet

With `--feet`, before or after the file's name, the diagram gives its distances in feet. Notes and
errors stay in metres, and names and texts print as they were typed. examples/nest.flue becomes:

    ▲ OUTLET pot
    │
    ▒ rise  PARTLY INSPECTED, 14.8 ft       brick
    ▒         ✗ DEFECT 13.1-14.1 ft up      crack
    ░         NOT INSPECTED 3.9-12.2 ft up
    ▒         ✗ DEFECT 3.9 ft up            nest
    1 section, 1 PARTLY INSPECTED, 2 defects recorded
    6.6 ft seen of 14.8 ft measured

Everything is worked out in metres, including the totals and the order of the rows, and only what's
printed is converted. A foot is exactly 0.3048 m, and a number is the nearest tenth of one. A
stretch whose ends come to the same number prints as a point.

The exceptions keep the rounding from misleading anyone:

- A `NOT INSPECTED` stretch is rounded outward, so that nothing that the camera missed looks
  inspected. Above, 3.7 m is 12.14 ft, and prints as 12.2. Such a stretch never runs past its
  section's printed length.
- An end of a defect that would print inside one of those stretches prints at its edge instead, so a
  defect at 3.7 m would be at 12.2 too. There's one limit. If the camera saw under a tenth of a foot
  between two missed stretches, they can overlap as printed, and leave no number between them. A
  defect there keeps its nearest tenths, and so can print inside them.
- If some of an outlet's measured length was missed, and its two totals would print the same, the
  first is a tenth less, as in `9.9 ft seen of 10 ft measured`. It never goes below 0.

## An example

examples/mill-lane.flue:

    # 14 Mill Lane
    o north: clay pot with a bird guard
    s stack: 9 in brick, unlined
    s bend kitchen range parlour
    s bedroom: bricked up

    j range > kitchen > bend > stack > north
    j parlour bedroom > stack

    d stack: crack at 2.1 m
    d stack: mortar missing below the pot
    d kitchen: blocked by a nest
    c stack bend kitchen parlour

    o south: steel cowl
    s liner stove: 150 mm steel
    j south < liner < stove
    c liner stove

Its diagram runs from each outlet down. `█` is a section that was inspected, and `░` one that
wasn't. Each section leads into the nearest one above it on its line, and `├──┐` is a junction.

    ▲ OUTLET north: clay pot with a bird guard
    │
    █ stack       inspected      9 in brick, unlined
    █               ✗ DEFECT     crack at 2.1 m
    █               ✗ DEFECT     mortar missing below the pot
    ├──┐
    │  █ parlour  inspected
    │
    ├──┐
    │  ░ bedroom  NOT INSPECTED  bricked up
    │
    █ bend        inspected
    █ kitchen     inspected
    █               ✗ DEFECT     blocked by a nest
    ░ range       NOT INSPECTED
    6 sections, 2 NOT INSPECTED, 3 defects recorded

    ▲ OUTLET south: steel cowl
    │
    █ liner  inspected  150 mm steel
    █ stove  inspected  150 mm steel
    2 sections, all inspected, 0 defects recorded

`out/flue examples/mistakes.flue` prints only this, on standard error:

    examples/mistakes.flue:3: cellar leads to no outlet: no join leads on from cellar
    examples/mistakes.flue:5: the joins on lines 4, 5 form a loop: hearth > stack < bend < hearth
    examples/mistakes.flue:7: bend has a defect, but no cam line says that the camera went through it
    flue: 3 errors, so no diagram was drawn

## What's proved, and what's tested

The proofs start once each line has been read as names, numbers and text, and hold for any run that
doesn't crash. "Accepted" means that the notes passed the checks below. That the command then goes
on to print their diagram is only tested.

Proved, of which notes are accepted:

- Notes whose lines can be read are accepted exactly when all of these hold, whatever the order of
  their lines and with or without `--feet`:
  - They declare something, each name that they use is declared exactly once, and no outlet is
    used as a section.
  - Every point and stretch is in a section that has a length, and stays within it.
  - Every defect is in a section that a cam line names, wherever that line is.
  - In a section with a length, the cam lines between them cover each defect's point or its whole
    stretch, or the whole section if it has no position.
  - Every section leads to an outlet.
  - The joins form no loop, whichever way their arrows point. A repeated join counts once.
- No outlet, section, length, description, join or defect in accepted notes is lost, made up or
  moved.
- The camera counts as having entered a section exactly when a cam line names it, and as having seen
  a centimetre exactly when a cam line covers it.
- A refusal has at least one error.

Proved, of the drawing (src/specs/diagram.stet says how a diagram is read):

- There's one diagram for each outlet, in the order of their declarations.
- A diagram has every section that leads to its outlet, and no other, so none is left out of the
  drawing. Following a section's line upward brings you to what it leads into.
- A section has `█` and "inspected" if the camera saw all of it, `░` and "NOT INSPECTED" if it never
  entered it, and otherwise `▒` and "PARTLY INSPECTED". Its length, its description, where it splits
  to and all its defects are beside it.
- In metres, a partly inspected section's "NOT INSPECTED" rows cover exactly what the camera missed.
  In feet, they cover all that it missed up to the section's printed length, and each end is less
  than a tenth of a foot out.
- A section's defects with no position come first. Its other defects and its missed stretches follow
  from the top down.
- The totals count the sections that are drawn, those of them that weren't inspected or only partly,
  and their defects. They say "all inspected" only if all were.
- The line of distances adds up the lengths of the sections that are drawn, and counts each
  centimetre that was seen of them once, however the runs overlap.
- Each length and total distance is exact in metres. In feet it's the nearest tenth, except that the
  distance seen can be a tenth less, as "Feet" says.
- An outlet's two distances are the same number exactly when all of its measured length was seen, or
  both are 0.
- Each end of a defect is exact in metres. In feet it's rounded as "Feet" says, and is less than a
  tenth from its true place. No part of a defect prints inside a "NOT INSPECTED" stretch of its
  section, unless one beneath it and one over it overlap as printed.

Those proofs go as far as the text in each column. The library's `unicode.format_table` then pads
the columns. That it changes nothing else is only tested, on every character that notes may have.

Proved, of the command:

- Unless the notes are accepted, nothing but the help goes to standard output. Notes that are
  refused exit with 1.
- Any drawing that it prints is of all the notes that it read, in the unit that was asked for.
- Accepted notes exit with 0 exactly when their whole drawing was written.

These are only tested:

- Reading the right file, reading each line's text and numbers, and deciding which spellings are the
  same name.
- That `--feet` gives a diagram for just the notes that get one without it, and the same errors for
  the rest.
- The help, reading the command line, and exiting with 2 for a wrong one or an unreadable file.
- That errors are printed, give the right lines, sections and missed stretches, and stay in
  proportion to the notes however many loops there are.
- That a join, cam or defect line gets one error for each name that's undeclared, misused or
  doesn't fit its measures, spelled as the line first has it.
- That no section is drawn twice under one outlet, and so that its totals count each section once.
- The order of the branches, and the gap after a side branch.
- That notes with no measures give the very same diagram as they did before there were measures.
- That a colon between a measure and a digit is refused.
- That a word such as `#2` never hides part of a line, and that a defect with only spaces,
  joiners and invisible characters is refused.
- That a name with U+00AD, U+200B or U+2060 gets an error, as does a line with U+FEFF after its
  start. Each name is also checked for all four at run time, as it's stored.
- That it never crashes or hangs. Indexes, the ranges of measures, and five assumptions that end in
  a `panic`, are checked at run time.

The tests type generated notes with chains, lists, commas, comments and mixed case, and check that
they're read as they were meant. They read whole diagrams and errors back, and compare them with a
plain model, for every way of joining three sections and two outlets, and for larger generated
surveys with their lines shuffled. For measures, the model looks at every half centimetre. It
also converts each diagram to feet, for every way of seeing 8 cm of a section too.
test/large.sh runs the built program on surveys of 200,000 sections, and on one section with 200,000
runs and as many defects.
