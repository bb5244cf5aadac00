fn diagram_of(notes: Str) -> Text { draw(Survey.from_notes(notes)) }

test "a straight flue is drawn from the top down, with each defect beside its section" {
  notes = """
    o pot: clay
    s hearth
    s bend: 45 degrees
    s stack: brick
    j hearth > bend > stack > pot
    d stack: crack at 2 m
    d stack: soot
    c stack hearth
    """
  expect diagram_of(notes) == """
    ▲ OUTLET pot: clay
    │
    █ stack   inspected      brick
    █           ✗ DEFECT     crack at 2 m
    █           ✗ DEFECT     soot
    ░ bend    NOT INSPECTED  45 degrees
    █ hearth  inspected

    """
}

test "the largest branch carries straight on, and the others step aside" {
  notes =
    "o pot\ns a b c d e f g h i\nj pot < a < b c d\nj b < e < f < i\nj c < g h\nc a c g\nd g: nest"
  expect diagram_of(notes) == """
    ▲ OUTLET pot
    │
    █ a        inspected
    ├──┐
    │  ░ d     NOT INSPECTED
    │
    ├──┐
    │  █ c     inspected
    │  ├──┐
    │  │  █ g  inspected
    │  │  █      ✗ DEFECT     nest
    │  │
    │  ░ h     NOT INSPECTED
    │
    ░ b        NOT INSPECTED
    ░ e        NOT INSPECTED
    ░ f        NOT INSPECTED
    ░ i        NOT INSPECTED

    """
}

test "each outlet has its own diagram, and wide characters keep the columns straight" {
  expect diagram_of("o east west\ns 煙突 a b\nj a > 煙突 > east\nj b > west\nc a b 煙突") == """
    ▲ OUTLET east
    │
    █ 煙突  inspected
    █ a     inspected

    ▲ OUTLET west
    │
    █ b  inspected

    """
}
