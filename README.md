# flue

flue turns a chimney inspector's shorthand notes into a text diagram of each chimney. The diagram
shows how the flues branch, where the defects are, and what the camera didn't see. If the notes have
a loop, a section that leads nowhere, or a defect where the camera didn't go, flue prints errors and
no diagram.

## An example

These notes are in examples/mill-lane.flue. Their lines declare outlets (`o`) and sections (`s`),
join them (`j`), say where the camera went (`c`) and record defects (`d`).

    # 14 Mill Lane
    o north: clay pot with a bird guard
    s stack: 9 in brick, unlined
    s bend kitchen range parlour
    s bedroom: bricked up

    j range > kitchen > bend > stack > north
    j parlour bedroom > stack

    d stack: crack at 2.1 m
    d stack: mortar missing below the pot
    d kitchen: blocked by a nest
    c stack bend kitchen parlour

    o south: steel cowl
    s liner stove: 150 mm steel
    j south < liner < stove
    c liner stove

From the top of the project, build the program and run it on them:

    stet build -o out/flue
    out/flue examples/mill-lane.flue

It prints a diagram for each outlet:

    ▲ OUTLET north: clay pot with a bird guard
    │
    █ stack       inspected      9 in brick, unlined
    █               ✗ DEFECT     crack at 2.1 m
    █               ✗ DEFECT     mortar missing below the pot
    ├──┐
    │  █ parlour  inspected
    │
    ├──┐
    │  ░ bedroom  NOT INSPECTED  bricked up
    │
    █ bend        inspected
    █ kitchen     inspected
    █               ✗ DEFECT     blocked by a nest
    ░ range       NOT INSPECTED
    6 sections, 2 NOT INSPECTED, 3 defects recorded

    ▲ OUTLET south: steel cowl
    │
    █ liner  inspected  150 mm steel
    █ stove  inspected  150 mm steel
    2 sections, all inspected, 0 defects recorded

A diagram runs from its outlet down. `█` is a section that was inspected, and `░` is one that
wasn't. Each section leads into the nearest one above it on its line, and `├──┐` is a junction.

Bad notes get no diagram. `out/flue examples/mistakes.flue` prints only this, on standard error:

    examples/mistakes.flue:3: cellar leads to no outlet: no join leads on from cellar
    examples/mistakes.flue:5: the joins on lines 4, 5 form a loop: hearth > stack < bend < hearth
    examples/mistakes.flue:7: bend has a defect, but no cam line says that the camera went through it
    flue: 3 errors, so no diagram was drawn

With no file, or with `-`, flue reads standard input. `--feet` prints distances in feet, and
`--help` sums up the notation. It exits with 0 for a diagram, 1 for bad notes, 2 for a wrong command
line or an unreadable file, and 3 if the diagram couldn't be written. For a copy to ship, run
`stet release -o out/flue`, which runs the proofs and the tests first.

## The notation

Each line starts with a keyword, or just its first letter. Lines may come in any order.

| Line | Keyword | Meaning |
|-|-|-|
| `o north: clay pot` | outlet | Declares outlets. The colon and description are optional. |
| `s stack bend: brick` | section | Declares sections, in the same way. |
| `j bend > stack > north` | join | Joins them. Arrows follow the smoke, so `j north < stack < bend` is the same. |
| `j kitchen parlour > stack` | join | Makes a junction, with several names on one side of an arrow. |
| `c stack bend` | cam | The camera went through these sections. All others are not inspected. |
| `d stack: crack at 2 m` | defect | Records a defect in each section that it names. |

A name is one word that starts with a letter or a digit of any script, and case doesn't matter.
Spaces or commas separate names. All that follows a colon is kept as text.

A line that begins with `#`, after any spaces, is a comment. Further along, and before the colon, a
`#` that begins a word starts a comment only if a space or the end of the line comes next. Any other
such word is refused, as in `c flue #2`: close up the name, as `flue#2`, or put a space after the
`#`.

Outlets and sections share their names. An outlet can only be at the head of an arrow, so no join
leads out of one, and no cam or defect line names one. An outlet with no sections is shown as not
inspected. A section may lead to several outlets, and is then drawn under each, with a `SPLITS` row.
But a flue that splits and comes together again is a loop, and is refused.

## Measures

Measures say how long a section is, how far the camera got and where a defect is. They come after a
line's names and before its colon, separated as names are, and apply to each name on the line.

| Line | Meaning |
|-|-|
| `s rise =4.5: brick` | The section is 4.5 m long. A length is optional, and above zero. |
| `c rise @0-1.2 ^0-0.8` | The camera saw just these stretches. With none, it saw the whole section. |
| `d rise @1.2: nest` | The defect is at this point. |
| `d rise ^0.2-0.5: crack` | The defect runs along this stretch. A defect has at most one measure. |

Numbers are metres, with one to three digits, and then perhaps a point and one or two more. `@`
measures up from the section's bottom, where smoke enters, and `^` down from its top. A stretch's
first number is the smaller. A point or a stretch needs its section to have a length, and has to
stay within it. Any other word there that begins with `=`, `@` or `^` is refused, as is a name after
a measure. Inside names and texts those signs are ordinary, so `d rise: crack @2` has no position.

A line's first colon can't have a measure straight before it and a digit 0 to 9 straight after, as
in `@1:50`. Write `@1.50` for 1.5 m, or `@1: 50 mm gap` for a text that starts with a number.

A section's stretches from all cam lines are pooled, ends included. If they cover all of it, it's
inspected, and if only some, it's partly inspected. A defect in a partly inspected section needs a
point or a stretch that's wholly within what the camera saw.

examples/nest.flue has the four lines above, under a pot. `▒` marks a partly inspected section:

    ▲ OUTLET pot
    │
    ▒ rise  PARTLY INSPECTED, 4.5 m       brick
    ▒         ✗ DEFECT 4-4.3 m up         crack
    ░         NOT INSPECTED 1.2-3.7 m up
    ▒         ✗ DEFECT 1.2 m up           nest
    1 section, 1 PARTLY INSPECTED, 2 defects recorded
    2 m seen of 4.5 m measured

Positions always print from the bottom. The last line is there only if some section under the outlet
has a length. It adds up those that do, and counts any others, as in `, 2 sections not measured`.

## Feet

With `--feet`, before or after the file's name, the diagram gives its distances in feet. Notes and
errors stay in metres, and names and texts print as they were typed.
`out/flue --feet examples/nest.flue` prints:

    ▲ OUTLET pot
    │
    ▒ rise  PARTLY INSPECTED, 14.8 ft       brick
    ▒         ✗ DEFECT 13.1-14.1 ft up      crack
    ░         NOT INSPECTED 3.9-12.2 ft up
    ▒         ✗ DEFECT 3.9 ft up            nest
    1 section, 1 PARTLY INSPECTED, 2 defects recorded
    6.6 ft seen of 14.8 ft measured

Everything is worked out in metres, including the totals and the order of the rows, and only what's
printed is converted. A foot is exactly 0.3048 m, and a number is the nearest tenth of one. A
stretch whose ends come to the same number prints as a point.

The exceptions keep the rounding from misleading anyone:

- A `NOT INSPECTED` stretch is rounded outward, so that nothing that the camera missed looks
  inspected. Above, 3.7 m is 12.14 ft, and prints as 12.2. Such a stretch never runs past its
  section's printed length.
- An end of a defect that would print inside one of those stretches prints at its edge instead, so a
  defect at 3.7 m would be at 12.2 too. There's one limit. If the camera saw under a tenth of a foot
  between two missed stretches, they can overlap as printed, and leave no number between them. A
  defect there keeps its nearest tenths, and so can print inside them.
- If some of an outlet's measured length was missed, and its two totals would print the same, the
  first is a tenth less, as in `9.9 ft seen of 10 ft measured`. It never goes below 0.

## Slips that flue can't catch

These notes are accepted with no error, though they may not say what you meant.

- A name of two words becomes two sections. Write `kitchen-flue`, and not `kitchen flue`.
- A cam line with no stretch says that the camera saw the whole section, so it overrides one that
  stopped short. `c a # @0-1` is such a line, since its stretch is in a comment.
- `c flue # 2` has a comment too, so it marks `flue` as inspected, and not `flue#2`.
- A position or a `#` after the colon is only text, and is printed. So `crack at 3 m` isn't checked
  against what the camera saw, and `crack # quote 900` appears in full on the diagram.
- A wrapped line that begins with "outlet" declares outlets. If `d a: crack below the` runs on to a
  line `outlet flashing`, the defect is cut short, and there's a new outlet called `flashing`.
- Two names can look alike, as when one has a Cyrillic `а` for a Latin `a`, or a joiner.

## Joined and pasted files

Files can be joined end to end, but each must end with a newline. Otherwise the next file's first
line runs on from its last, and can be lost in a comment or a text. A byte order mark, U+FEFF, is
skipped as a line's first character and refused anywhere else, even in a comment or a text. That
catches the slip if the next file starts with a mark. Without one, nobody can tell.

Pasted notes can have other characters that nobody can see. A keyword or a name is refused if it has
U+00AD, U+200B or U+2060. The joiners U+200C and U+200D are allowed inside a name. All five are
allowed in comments, and kept in descriptions and defects, but a defect that has only those and
spaces is refused.

## What's proved, and what's tested

It's proved that flue accepts just the notes that keep the rules below, and that its diagram shows
what they say. The proofs start once each line has been read as names, numbers and text, and stop
before the diagram's columns are padded. They hold for any run that doesn't crash or hang. Reading
the lines, the padding and the wording of errors are only tested.

`stet prove` checks the proofs, and `stet test --scripts` runs the tests.

### Proved: which notes are accepted

Notes whose lines can be read are accepted exactly when all of these hold, in any order of lines:

- They declare something, and no name twice. Each name that they use is declared, and no outlet is
  used as a section.
- Every section leads to an outlet.
- The joins form no loop, whichever way their arrows point. A repeated join counts once.
- Every point and stretch is in a section that has a length, and stays within it.
- Every defect is in a section that a cam line names. If that has a length, the cam lines cover the
  defect's point or stretch, or the whole section if it has neither.

Any other notes get at least one error.

### Proved: what the diagram shows

- **Shape.** Each outlet has a diagram, in the order of their declarations. It has every section
  that leads to the outlet and no other, each drawn as leading where its joins say.
- **Inspection.** A section is marked as inspected if the cam lines cover all of it, as not
  inspected if none names it, and otherwise as partly inspected. In metres, a partly inspected
  section's `NOT INSPECTED` rows cover exactly what the camera missed.
- **Details.** A section has just its own length, description, splits and defects beside it. Defects
  with no position come first, and the other defects and missed stretches follow from the top down.
- **Totals.** They count the sections that are drawn, their defects and their lengths, and each
  centimetre that was seen of them once. They say "all inspected" only if all were. The two
  distances are the same exactly when all that was measured was seen, or both are 0.
- **Numbers.** Distances are exact in metres, and in feet they're rounded as "Feet" says. Each end
  of a defect or a missed stretch is less than a tenth of a foot out. No defect prints inside a
  missed stretch, unless one beneath it and one over it overlap as printed.

src/specs/diagram.stet says exactly how a diagram is read.

### Proved: what the command does

- Unless the notes are accepted, nothing but the help goes to standard output. Refused notes exit
  with 1.
- Any diagram that it prints is of all the notes that it read, in the unit that was asked for.
- Accepted notes exit with 0 exactly when their whole diagram was written.

### Only tested

- **Reading.** Tests cover the command line, the help, the choice of file and exit codes 2 and 3.
  They also cover how a line is read: its names and numbers, which spellings are one name, comments,
  a colon that's typed for a point, and characters that nobody can see. Each name is checked for
  those characters at run time too.
- **Errors.** Tests check that errors are printed, give the right lines, sections and missed
  stretches, come once for each name on a line, and stay in proportion to the notes.
- **Printing.** Tests check that accepted notes go on to be printed, and that `--feet` changes no
  error and refuses no other notes.
- **Layout.** Tests check the order of branches, the blank row after a side branch, and that padding
  the columns changes no text. They also check that no section is drawn twice under one outlet,
  which its totals rely on.
- **Crashes.** It's only tested that flue never crashes or hangs. Indexes, the ranges of measures
  and five assumptions that end in a `panic` are checked at run time.

Besides their fixed cases, the tests type generated notes in many styles, and compare the diagrams
and errors with a slow, plain model's. test/large.sh runs the built program on surveys of 200,000
sections, and on one section with 200,000 runs and as many defects.
