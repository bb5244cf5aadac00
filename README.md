# flue

Reads a chimney inspector's shorthand, and prints a branching diagram for each outlet. Notes with a
loop, a section that leads nowhere, or a defect where the camera didn't go get errors and no
diagram.

    stet release -o out/flue
    out/flue examples/mill-lane.flue
    out/flue < examples/mill-lane.flue

It exits with 0 for a diagram, 1 for bad notes, 2 for a wrong command line or an unreadable file,
and 3 if the diagram couldn't be written.

## The notation

Each line starts with a keyword, or just its first letter. Lines may come in any order.

| Line | Keyword | Meaning |
|-|-|-|
| `o north: clay pot` | outlet | Declares outlets. The colon and description are optional. |
| `s stack bend: brick` | section | Declares sections, in the same way. |
| `j bend > stack > north` | join | Joins them. Arrows follow the smoke, so `j north < stack < bend` is the same. |
| `j kitchen parlour > stack` | join | A junction, with several names on one side of an arrow. |
| `c stack bend` | cam | The camera went through these sections. All others are not inspected. |
| `d stack: crack at 2 m` | defect | Records a defect in each section that it names. |

A name is one word that starts with a letter or a digit, and case doesn't matter. Spaces or commas
separate names. All that follows a colon is kept as text. Before the colon, a word that begins with
`#` starts a comment.

## An example

examples/mill-lane.flue:

    # 14 Mill Lane
    o north: clay pot with a bird guard
    s stack: 9 in brick, unlined
    s bend kitchen range parlour
    s bedroom: bricked up

    j range > kitchen > bend > stack > north
    j parlour bedroom > stack

    d stack: crack at 2.1 m
    d stack: mortar missing below the pot
    d kitchen: blocked by a nest
    c stack bend kitchen parlour

    o south: steel cowl
    s liner stove: 150 mm steel
    j south < liner < stove
    c liner stove

Its diagram runs from each outlet down. `█` is a section that was inspected, and `░` one that
wasn't. Each section leads into the nearest one above it on its line, and `├──┐` is a junction.

    ▲ OUTLET north: clay pot with a bird guard
    │
    █ stack       inspected      9 in brick, unlined
    █               ✗ DEFECT     crack at 2.1 m
    █               ✗ DEFECT     mortar missing below the pot
    ├──┐
    │  █ parlour  inspected
    │
    ├──┐
    │  ░ bedroom  NOT INSPECTED  bricked up
    │
    █ bend        inspected
    █ kitchen     inspected
    █               ✗ DEFECT     blocked by a nest
    ░ range       NOT INSPECTED
    6 sections, 2 NOT INSPECTED, 3 defects recorded

    ▲ OUTLET south: steel cowl
    │
    █ liner  inspected  150 mm steel
    █ stove  inspected  150 mm steel
    2 sections, all inspected, 0 defects recorded

`out/flue examples/mistakes.flue` prints only this, on standard error:

    examples/mistakes.flue:3: cellar leads to no outlet: no join leads on from cellar
    examples/mistakes.flue:5: the joins on lines 4, 5 form a loop: hearth > stack < bend < hearth
    examples/mistakes.flue:7: bend has a defect, but no cam line says that the camera went through it
    flue: 3 errors, so no diagram was drawn

## What's proved, and what's tested

These are proved, starting from the lines as they were read:

- Every defect of an accepted survey is in a section that a cam line names, wherever that line is.
- Every section of an accepted survey leads to an outlet.
- An accepted survey's joins form no loop, whichever way their arrows point. The search for loops
  checks each join on every run, and the proof is that no loop can pass that check.
- Looking up the names loses no declaration, join or defect, makes none up, and moves none to
  another section.
- Unless the notes are accepted, nothing but the help goes to standard output. Notes that are
  refused exit with 1.

These are only tested:

- Reading each line's text, deciding which spellings are the same name, and the one line of code
  that passes the notes from each proved stage to the next.
- That good notes are never refused, and that errors give the right lines and sections.
- That the diagram shows every section, join and defect in its place, and marks what wasn't
  inspected.

The tests of the last two read the diagrams and errors back, and compare them with a plain model,
for every way of joining three sections and two outlets, and for larger generated surveys with
their lines shuffled. test/large.sh runs the built program on surveys of 200,000 sections.
