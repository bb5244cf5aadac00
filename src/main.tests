// Runs the real main on a simulated machine, to test its command line, streams and exit codes. The
// tests of each rule for notes are with that rule's others, and use the two pub helpers here.
import server/scenarios { CommandResult, run_command, start_command }

const good_notes = "o pot\ns stack\nj stack > pot\nc stack\n"

const good_diagram = """
  ▲ OUTLET pot
  │
  █ stack  inspected
  1 section, all inspected, 0 defects recorded

  """

// The first outlet's flue is in order, but mustn't be drawn.
const bad_notes = good_notes + "o vent\ns duct lost\nj duct > vent\nd duct: crack\n"

fn with_tool(scene: fn()) {
  scenarios.run(main, autostart: false, files: [("good", good_notes), ("bad", bad_notes)], scene)
}

pub fn expect_diagram(input: Str, stdout: Str, arguments: Str = "") {
  with_tool(() => {
    expect run_command(arguments, input: input) == CommandResult { stdout }
  })
}

// Each error is written from its line's number on, as in "4: b isn't declared".
pub fn expect_refusal(input: Str, errors: [Text], arguments: Str = "", source: Str = "stdin") {
  count = if errors.size == 1 { "1 error" } else { "{errors.size} errors" }
  stderr =
    errors.map(error => "{source}:{error}\n").join("") + "flue: {count}, so no diagram was drawn\n"
  with_tool(() => {
    expect run_command(arguments, input: input) == CommandResult { exit_code: 1, stderr }
  })
}

test "notes come from a file or from standard input" with scenarios {
  (arguments, input) = each(("good", ""), ("", good_notes), ("-", good_notes))
  expect_diagram(input, good_diagram, arguments)
}

test "bad notes give errors with their lines, and no diagram" with scenarios {
  (arguments, source) = each(("bad", "bad"), ("", "stdin"), ("-", "stdin"))
  errors: List<Text> = [
    "6: lost leads to no outlet: no join leads on from lost",
    "8: duct has a defect, but no cam line says that the camera went through it",
  ]
  expect_refusal(bad_notes, errors, arguments, source)
}

test "a junction's branches are drawn by size, however its joins were typed" with scenarios {
  input = """
    Outlet pot: clay
    SECTION stack small twin big b1 b2 mid m1
    join pot < stack < big twin mid small
    j b2 b1 > big
    j M1 > MID > stack
    cam stack big b2 twin
    defect B2: nest

    """
  stdout = """
    ▲ OUTLET pot: clay
    │
    █ stack     inspected
    ├──┐
    │  █ twin   inspected
    │
    ├──┐
    │  ░ small  NOT INSPECTED
    │
    ├──┐
    │  ░ mid    NOT INSPECTED
    │  ░ m1     NOT INSPECTED
    │
    █ big       inspected
    ├──┐
    │  █ b2     inspected
    │  █          ✗ DEFECT     nest
    │
    ░ b1        NOT INSPECTED
    8 sections, 4 NOT INSPECTED, 1 defect recorded

    """
  expect_diagram(input, stdout)
}

test "a name is drawn as it was declared, and a repeated defect is drawn twice" with scenarios {
  input = """
    o spare: capped
    o pot
    s Maße 煙突
    j 煙突 > MASSE > POT
    c masse
    d MASSE: crack
    d maße: crack

    """
  stdout = """
    ▲ OUTLET spare: capped
    NOT INSPECTED: no section is joined to this outlet

    ▲ OUTLET pot
    │
    █ Maße  inspected
    █         ✗ DEFECT     crack
    █         ✗ DEFECT     crack
    ░ 煙突  NOT INSPECTED
    2 sections, 1 NOT INSPECTED, 2 defects recorded

    """
  expect_diagram(input, stdout)
}

test "a flue that splits and comes together below its outlet is refused" with scenarios {
  input = """
    o pot
    s hearth left right stack
    j hearth > left > stack > pot
    j hearth > right
    j right > stack

    """
  error = "5: the joins on lines 3, 4, 5 form a loop: right > stack < left < hearth > right"
  expect_refusal(input, [error])
}

test "a junction that's cut off is refused, beside a flue that's in order" with scenarios {
  input = "o pot\ns stack\nj stack > pot\ns range stove\ns gather\nj range stove > gather\n"
  expect_refusal(input, ["5: range, stove, gather lead to no outlet: no join leads on from gather"])
}

test "a section can't have an outlet's name, even in another case" with scenarios {
  expect_refusal("o pot\ns stack\nj stack > pot\ns POT\n", ["4: POT is already declared on line 1"])
}

test "notes that are all comments are refused at line 1" with scenarios {
  input = "# 14 Mill Lane\n\n# nothing typed yet\n"
  expect_refusal(input, ["1: the notes declare no outlet and no section"])
}

test "a section that the camera saw some of is drawn as partly inspected" with scenarios {
  input = """
    o pot
    s rise =4.5: brick
    j rise > pot
    c rise @0-1.2 ^0-0.8
    d rise @1.2: nest
    d rise ^0.2-0.5: crack

    """
  stdout = """
    ▲ OUTLET pot
    │
    ▒ rise  PARTLY INSPECTED, 4.5 m       brick
    ▒         ✗ DEFECT 4-4.3 m up         crack
    ░         NOT INSPECTED 1.2-3.7 m up
    ▒         ✗ DEFECT 1.2 m up           nest
    1 section, 1 PARTLY INSPECTED, 2 defects recorded
    2 m seen of 4.5 m measured

    """
  expect_diagram(input, stdout)
}

test "runs that cover a section between them make it inspected" with scenarios {
  input = """
    d rise ^1-4: tar
    c rise @0.3-2.30 # second try
    d rise @3.5: crack
    d rise: soot @2
    c rise @0-0.3, ^0-2.2 @1-2
    d rise ^1: loose brick
    d rise @0: debris
    o pot
    s rise =04.50
    j rise > pot

    """
  stdout = """
    ▲ OUTLET pot
    │
    █ rise  inspected, 4.5 m
    █         ✗ DEFECT               soot @2
    █         ✗ DEFECT 3.5 m up      crack
    █         ✗ DEFECT 3.5 m up      loose brick
    █         ✗ DEFECT 0.5-3.5 m up  tar
    █         ✗ DEFECT 0 m up        debris
    1 section, all inspected, 5 defects recorded
    4.5 m seen of 4.5 m measured

    """
  expect_diagram(input, stdout)
}

test "each outlet adds up its own sections and metres" with scenarios {
  input = """
    o north
    o south
    o shed
    s a =3: clay
    s b =2
    s base =1.05: shared
    s fire side f@2
    j fire > base > a > north
    j side > a
    j base > b > south
    j f@2 > shed
    c a b ^0-2
    c base @0.01-1
    c fire f@2
    d a b ^2: crack
    d base @0.01: soot

    """
  stdout = """
    ▲ OUTLET north
    │
    ▒ a        PARTLY INSPECTED, 3 m        clay
    ▒            ✗ DEFECT 1 m up            crack
    ░            NOT INSPECTED 0-1 m up
    ├──┐
    │  ░ side  NOT INSPECTED
    │
    ▒ base     PARTLY INSPECTED, 1.05 m     shared
    ▒            ↑ SPLITS                   into a, b
    ░            NOT INSPECTED 1-1.05 m up
    ▒            ✗ DEFECT 0.01 m up         soot
    ░            NOT INSPECTED 0-0.01 m up
    █ fire     inspected
    4 sections, 1 NOT INSPECTED, 2 PARTLY INSPECTED, 2 defects recorded
    2.99 m seen of 4.05 m measured, 2 sections not measured

    ▲ OUTLET south
    │
    █ b     inspected, 2 m
    █         ✗ DEFECT 0 m up            crack
    ▒ base  PARTLY INSPECTED, 1.05 m     shared
    ▒         ↑ SPLITS                   into a, b
    ░         NOT INSPECTED 1-1.05 m up
    ▒         ✗ DEFECT 0.01 m up         soot
    ░         NOT INSPECTED 0-0.01 m up
    █ fire  inspected
    3 sections, 1 PARTLY INSPECTED, 2 defects recorded
    2.99 m seen of 3.05 m measured, 1 section not measured

    ▲ OUTLET shed
    │
    █ f@2  inspected
    1 section, all inspected, 0 defects recorded

    """
  expect_diagram(input, stdout)
}

test "a cam line with no stretch covers the whole section" with scenarios {
  input = """
    o pot
    s top =999.99
    s low =0.51
    j low > top > pot
    c top @5-6
    c top
    d top ^0: no cowl

    """
  stdout = """
    ▲ OUTLET pot
    │
    █ top  inspected, 999.99 m
    █        ✗ DEFECT 999.99 m up  no cowl
    ░ low  NOT INSPECTED, 0.51 m
    2 sections, 1 NOT INSPECTED, 1 defect recorded
    999.99 m seen of 1,000.5 m measured

    """
  expect_diagram(input, stdout)
}

test "a defect beyond where the camera stopped, or a bad measure, is refused" with scenarios {
  (input, error) = each(
    (
      "o pot\ns rise =4.5\nj rise > pot\nd rise @1-4: crack\nc rise @0-1.2 ^0-0.8\n",
      "4: rise has a defect 1-4 m up, but the camera missed 1.2-3.7 m up",
    ),
    (
      "o pot\ns rise =4.5\nj rise > pot\nc rise @0-3.8\nd rise: crack at 4.2 m\n",
      "5: rise has a defect with no position, but the camera missed 3.8-4.5 m up",
    ),
    (
      "o pot\ns rise =4.5\ns bend\nj bend > rise > pot\nc rise ^0-4.51\nc bend\n",
      "5: ^0-4.51 doesn't fit, since rise is only 4.5 m long",
    ),
    (
      "o pot\ns rise =4.5\nj rise > pot\nc rise\nd rise @1,5: crack\n",
      `5: can't read "d rise @1,5: crack": "5" comes after a measure; `
        + "put the names first, and write a number as 1.5",
    ),
  )
  expect_refusal(input, [error])
}

test "a name that a line has twice gets one error, spelled as it first is" with scenarios {
  expect_refusal("o pot\ns a =4\nj a > pot\nc a A b B pot POT @0-9\n", [
    "4: b isn't declared as a section or an outlet",
    "4: pot is an outlet, and a cam line can only name sections",
    "4: @0-9 doesn't fit, since a is only 4 m long",
  ])
}

test "--feet may come before or after the file's name" with scenarios {
  arguments = each("notes.flue --feet", "--feet notes.flue")
  notes = """
    o pot
    s rise =11.43
    j rise > pot
    c rise @0-3.81 ^0-3.81
    d rise @3.81: nest
    d rise ^1-2: mortar missing

    """
  stdout = """
    ▲ OUTLET pot
    │
    ▒ rise  PARTLY INSPECTED, 37.5 ft
    ▒         ✗ DEFECT 30.9-34.2 ft up     mortar missing
    ░         NOT INSPECTED 12.5-25 ft up
    ▒         ✗ DEFECT 12.5 ft up          nest
    1 section, 1 PARTLY INSPECTED, 2 defects recorded
    25 ft seen of 37.5 ft measured

    """
  scenarios.run(main, autostart: false, files: [("notes.flue", notes)], () => {
    expect run_command(arguments) == CommandResult { stdout }
  })
}

test "--feet gives the same errors, in metres" with scenarios {
  (input, error) = each(
    ("o pot\ns rise =4.5\nj rise > pot\nc rise @0-1.2 ^0-0.8\nd rise @2: crack\n", "1.2-3.7 m up"),
    ("o pot\ns rise =4.5\nj rise > pot\nc rise ^0-4.51\n", "only 4.5 m long"),
    ("o pot\ns rise =15ft\nj rise > pot\n", "a number of metres"),
    (bad_notes, "lost leads to no outlet"),
  )
  with_tool(() => {
    refusal = run_command("--feet", input: input)
    expect refusal.exit_code == 1 and refusal.stderr.contains(error)
    expect refusal == run_command("", input: input)
  })
}

test "a missing file or a wrong command line exits with 2" with scenarios {
  name = each("x", "missing.flue")
  with_tool(() => {
    expect run_command(name)
      == CommandResult { exit_code: 2, stderr: "flue: \"{name}\": no such file or folder\n" }
    expect run_command("good bad") is CommandResult { exit_code: 2, stdout: "", .. }
  })
}

test "the help gives the notation" with scenarios {
  with_tool(() => {
    help = run_command("--help").stdout
    expect help.contains("j hearth > stack > north")
    expect help.contains("s rise =4.5") and help.contains("c rise @0-1.2 ^0-0.8")
    expect help.contains("A name is one word")
    expect help.contains(`"c flue #2" is refused`)
    expect help.contains("--feet") and help.contains("distances in feet")
  })
}

test "a diagram that couldn't be written exits with 3" with scenarios {
  with_tool(() => {
    process = start_command("good")
    process.close_output()
    expect process.wait_for_exit(1m) == 3
  })
}
