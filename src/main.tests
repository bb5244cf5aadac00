// Runs the real main on a simulated machine, to test its command line, streams and exit codes. The
// tests of each rule for notes are with that rule's others, and use the two pub helpers here.
import server/scenarios { CommandResult, run_command, start_command }

const good_notes = "o pot\ns stack\nj stack > pot\nc stack\n"

const good_diagram = """
  ▲ OUTLET pot
  │
  █ stack  inspected
  1 section, all inspected, 0 defects recorded

  """

// The first outlet's flue is in order, but mustn't be drawn.
const bad_notes = good_notes + "o vent\ns duct lost\nj duct > vent\nd duct: crack\n"

fn with_tool(scene: fn()) {
  scenarios.run(main, autostart: false, files: [("good", good_notes), ("bad", bad_notes)], scene)
}

pub fn expect_diagram(input: Str, stdout: Str, arguments: Str = "") {
  with_tool(() => {
    expect run_command(arguments, input: input) == CommandResult { stdout }
  })
}

// Each error is written from its line's number on, as in "4: b isn't declared".
pub fn expect_refusal(input: Str, errors: [Text], arguments: Str = "", source: Str = "stdin") {
  count = if errors.size == 1 { "1 error" } else { "{errors.size} errors" }
  stderr =
    errors.map(error => "{source}:{error}\n").join("") + "flue: {count}, so no diagram was drawn\n"
  with_tool(() => {
    expect run_command(arguments, input: input) == CommandResult { exit_code: 1, stderr }
  })
}

test "notes come from a file or from standard input" with scenarios {
  (arguments, input) = each(("good", ""), ("", good_notes), ("-", good_notes))
  expect_diagram(input, good_diagram, arguments)
}

test "bad notes give errors with their lines, and no diagram" with scenarios {
  (arguments, source) = each(("bad", "bad"), ("", "stdin"), ("-", "stdin"))
  errors: List<Text> = [
    "6: lost leads to no outlet: no join leads on from lost",
    "8: duct has a defect, but no cam line says that the camera went through it",
  ]
  expect_refusal(bad_notes, errors, arguments, source)
}

test "--feet may come before or after the file's name" with scenarios {
  arguments = each("notes.flue --feet", "--feet notes.flue")
  notes = """
    o pot
    s rise =11.43
    j rise > pot
    c rise @0-3.81 ^0-3.81
    d rise @3.81: nest
    d rise ^1-2: mortar missing

    """
  stdout = """
    ▲ OUTLET pot
    │
    ▒ rise  PARTLY INSPECTED, 37.5 ft
    ▒         ✗ DEFECT 30.9-34.2 ft up     mortar missing
    ░         NOT INSPECTED 12.5-25 ft up
    ▒         ✗ DEFECT 12.5 ft up          nest
    1 section, 1 PARTLY INSPECTED, 2 defects recorded
    25 ft seen of 37.5 ft measured

    """
  scenarios.run(main, autostart: false, files: [("notes.flue", notes)], () => {
    expect run_command(arguments) == CommandResult { stdout }
  })
}

test "--feet gives the same errors, in metres" with scenarios {
  (input, error) = each(
    ("o pot\ns rise =4.5\nj rise > pot\nc rise @0-1.2 ^0-0.8\nd rise @2: crack\n", "1.2-3.7 m up"),
    ("o pot\ns rise =4.5\nj rise > pot\nc rise ^0-4.51\n", "only 4.5 m long"),
    ("o pot\ns rise =15ft\nj rise > pot\n", "a number of metres"),
    (bad_notes, "lost leads to no outlet"),
  )
  with_tool(() => {
    refusal = run_command("--feet", input: input)
    expect refusal.exit_code == 1 and refusal.stderr.contains(error)
    expect refusal == run_command("", input: input)
  })
}

test "a missing file or a wrong command line exits with 2" with scenarios {
  name = each("x", "missing.flue")
  with_tool(() => {
    expect run_command(name)
      == CommandResult { exit_code: 2, stderr: "flue: \"{name}\": no such file or folder\n" }
    expect run_command("good bad") is CommandResult { exit_code: 2, stdout: "", .. }
  })
}

test "the help gives the notation" with scenarios {
  with_tool(() => {
    help = run_command("--help").stdout
    expect help.contains("j hearth > stack > north")
    expect help.contains("s rise =4.5") and help.contains("c rise @0-1.2 ^0-0.8")
    expect help.contains("A name is one word")
    expect help.contains(`"c flue #2" is refused`)
    expect help.contains("--feet") and help.contains("distances in feet")
  })
}

test "a diagram that couldn't be written exits with 3" with scenarios {
  with_tool(() => {
    process = start_command("good")
    process.close_output()
    expect process.wait_for_exit(1m) == 3
  })
}
