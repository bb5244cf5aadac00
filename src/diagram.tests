import server/scenarios
import ./helpers { chars_in_plane }
import ./main { expect_diagram }

fn diagram_of(notes: Str) -> Text { draw(Survey.from_notes(notes), :metres) }

test "a straight flue is drawn from the top down, with each defect beside its section" {
  notes = """
    o pot: clay
    s hearth
    s bend: 45 degrees
    s stack: brick
    j hearth > bend > stack > pot
    d stack: crack at 2 m
    d stack: soot
    c stack hearth
    """
  expect diagram_of(notes) == """
    ▲ OUTLET pot: clay
    │
    █ stack   inspected      brick
    █           ✗ DEFECT     crack at 2 m
    █           ✗ DEFECT     soot
    ░ bend    NOT INSPECTED  45 degrees
    █ hearth  inspected
    3 sections, 1 NOT INSPECTED, 2 defects recorded

    """
}

test "the largest branch carries straight on, and the others step aside" {
  notes =
    "o pot\ns a b c d e f g h i\nj pot < a < b c d\nj b < e < f < i\nj c < g h\nc a c g\nd g: nest"
  expect diagram_of(notes) == """
    ▲ OUTLET pot
    │
    █ a        inspected
    ├──┐
    │  ░ d     NOT INSPECTED
    │
    ├──┐
    │  █ c     inspected
    │  ├──┐
    │  │  █ g  inspected
    │  │  █      ✗ DEFECT     nest
    │  │
    │  ░ h     NOT INSPECTED
    │
    ░ b        NOT INSPECTED
    ░ e        NOT INSPECTED
    ░ f        NOT INSPECTED
    ░ i        NOT INSPECTED
    9 sections, 6 NOT INSPECTED, 1 defect recorded

    """
}

test "a junction's branches are drawn by size, however its joins were typed" with scenarios {
  input = """
    Outlet pot: clay
    SECTION stack small twin big b1 b2 mid m1
    join pot < stack < big twin mid small
    j b2 b1 > big
    j M1 > MID > stack
    cam stack big b2 twin
    defect B2: nest

    """
  stdout = """
    ▲ OUTLET pot: clay
    │
    █ stack     inspected
    ├──┐
    │  █ twin   inspected
    │
    ├──┐
    │  ░ small  NOT INSPECTED
    │
    ├──┐
    │  ░ mid    NOT INSPECTED
    │  ░ m1     NOT INSPECTED
    │
    █ big       inspected
    ├──┐
    │  █ b2     inspected
    │  █          ✗ DEFECT     nest
    │
    ░ b1        NOT INSPECTED
    8 sections, 4 NOT INSPECTED, 1 defect recorded

    """
  expect_diagram(input, stdout)
}

fn names_down(notes: Str) -> Text {
  sections = diagram_of(notes).lines().filter_map(line => line.cut_text("░ ").1)
  sections.map(rest => rest.cut(' ').0).join(" ")
}

test "branches of the same size keep the order of their joins" {
  order = each("a b c", "c b a", "b c a")
  expect names_down("o pot\ns a b c\nj {order} > pot") == order
}

test "a branch's size counts all that's below it, and not its length or its own feeders" {
  joins = "j pot < a b c\nj a < a1 < a2 a3 a4 a5\nj b < b1 < b2 < b3 < b4\nj c < c1 c2 c3"
  expect names_down("o pot\ns a a1 a2 a3 a4 a5 b b1 b2 b3 b4 c c1 c2 c3\n{joins}")
    == "c c1 c2 c3 b b1 b2 b3 b4 a a1 a2 a3 a4 a5"
}

test "each outlet has its own diagram, and wide characters keep the columns straight" {
  expect diagram_of("o east west\ns 煙突 a b\nj a > 煙突 > east\nj b > west\nc a b 煙突") == """
    ▲ OUTLET east
    │
    █ 煙突  inspected
    █ a     inspected
    2 sections, all inspected, 0 defects recorded

    ▲ OUTLET west
    │
    █ b  inspected
    1 section, all inspected, 0 defects recorded

    """
}

test "a section that leads to two outlets is drawn under both, with all that's below it" {
  expect diagram_of("o east west\ns a b c\nj a > b > east c\nj c > west\nc a\nd a: crack") == """
    ▲ OUTLET east
    │
    ░ b  NOT INSPECTED
    ░      ↑ SPLITS     into east, c
    █ a  inspected
    █      ✗ DEFECT     crack
    2 sections, 1 NOT INSPECTED, 1 defect recorded

    ▲ OUTLET west
    │
    ░ c  NOT INSPECTED
    ░ b  NOT INSPECTED
    ░      ↑ SPLITS     into east, c
    █ a  inspected
    █      ✗ DEFECT     crack
    3 sections, 2 NOT INSPECTED, 1 defect recorded

    """
}

test "an outlet with no sections doesn't pass for a sound flue" {
  expect diagram_of("o pot: capped")
    == "▲ OUTLET pot: capped\nNOT INSPECTED: no section is joined to this outlet\n"
}

test "a name is drawn as it was declared, and a repeated defect is drawn twice" with scenarios {
  input = """
    o spare: capped
    o pot
    s Maße 煙突
    j 煙突 > MASSE > POT
    c masse
    d MASSE: crack
    d maße: crack

    """
  stdout = """
    ▲ OUTLET spare: capped
    NOT INSPECTED: no section is joined to this outlet

    ▲ OUTLET pot
    │
    █ Maße  inspected
    █         ✗ DEFECT     crack
    █         ✗ DEFECT     crack
    ░ 煙突  NOT INSPECTED
    2 sections, 1 NOT INSPECTED, 2 defects recorded

    """
  expect_diagram(input, stdout)
}

test "a length follows its label, and only an outlet with a length below it has a metres line" {
  notes = "o east west\ns a =999.99\ns b =0.51\ns c d\nj c > b > a > east\nj d > west\nc a c"
  expect diagram_of(notes) == """
    ▲ OUTLET east
    │
    █ a  inspected, 999.99 m
    ░ b  NOT INSPECTED, 0.51 m
    █ c  inspected
    3 sections, 1 NOT INSPECTED, 0 defects recorded
    999.99 m seen of 1,000.5 m measured, 1 section not measured

    ▲ OUTLET west
    │
    ░ d  NOT INSPECTED
    1 section, 1 NOT INSPECTED, 0 defects recorded

    """
}

test "each outlet adds up its own sections and metres" with scenarios {
  input = """
    o north
    o south
    o shed
    s a =3: clay
    s b =2
    s base =1.05: shared
    s fire side f@2
    j fire > base > a > north
    j side > a
    j base > b > south
    j f@2 > shed
    c a b ^0-2
    c base @0.01-1
    c fire f@2
    d a b ^2: crack
    d base @0.01: soot

    """
  stdout = """
    ▲ OUTLET north
    │
    ▒ a        PARTLY INSPECTED, 3 m        clay
    ▒            ✗ DEFECT 1 m up            crack
    ░            NOT INSPECTED 0-1 m up
    ├──┐
    │  ░ side  NOT INSPECTED
    │
    ▒ base     PARTLY INSPECTED, 1.05 m     shared
    ▒            ↑ SPLITS                   into a, b
    ░            NOT INSPECTED 1-1.05 m up
    ▒            ✗ DEFECT 0.01 m up         soot
    ░            NOT INSPECTED 0-0.01 m up
    █ fire     inspected
    4 sections, 1 NOT INSPECTED, 2 PARTLY INSPECTED, 2 defects recorded
    2.99 m seen of 4.05 m measured, 2 sections not measured

    ▲ OUTLET south
    │
    █ b     inspected, 2 m
    █         ✗ DEFECT 0 m up            crack
    ▒ base  PARTLY INSPECTED, 1.05 m     shared
    ▒         ↑ SPLITS                   into a, b
    ░         NOT INSPECTED 1-1.05 m up
    ▒         ✗ DEFECT 0.01 m up         soot
    ░         NOT INSPECTED 0-0.01 m up
    █ fire  inspected
    3 sections, 1 PARTLY INSPECTED, 2 defects recorded
    2.99 m seen of 3.05 m measured, 1 section not measured

    ▲ OUTLET shed
    │
    █ f@2  inspected
    1 section, all inspected, 0 defects recorded

    """
  expect_diagram(input, stdout)
}

test "defects with no position come first, and the rest go down by upper end and then lower end" {
  notes = """
    o east west
    s a =4.5
    j a > east west
    c a
    d a @0: debris
    d a ^1-4: tar
    d a: soot
    d a @3.5: crack
    d a @2-4: stain
    d a ^1: brick
    d a: damp
    """
  expect diagram_of(notes).lines()[2..11].join("\n") == """
    █ a  inspected, 4.5 m
    █      ↑ SPLITS               into east, west
    █      ✗ DEFECT               soot
    █      ✗ DEFECT               damp
    █      ✗ DEFECT 2-4 m up      stain
    █      ✗ DEFECT 3.5 m up      crack
    █      ✗ DEFECT 3.5 m up      brick
    █      ✗ DEFECT 0.5-3.5 m up  tar
    █      ✗ DEFECT 0 m up        debris
    """
}

// The proofs stop at format_table, which replaces or drops some characters.
test "every character that the notes may have is drawn as it was typed" {
  plane = each(0..=16)
  chars = chars_in_plane(plane).filter(char => not char.is_unsafe_to_print() and char != '\u{feff}')
  text = "x{chars.map(char => "{char}").join("")}x"
  drawn = diagram_of("o pot\ns a: {text}\nj a > pot\nc a\nd a: {text}").lines()
  expect drawn[2].strip_suffix(text) == "█ a  inspected   "
  expect drawn[3].strip_suffix(text) == "█      ✗ DEFECT  "
}
