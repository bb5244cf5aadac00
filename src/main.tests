// These tests run the real main on a simulated machine.
import server/scenarios { CommandResult, run_command, start_command }

const good_notes = "o pot\ns stack\nj stack > pot\nc stack\n"

const good_diagram = """
  ▲ OUTLET pot
  │
  █ stack  inspected
  1 section, all inspected, 0 defects recorded

  """

// The first outlet's flue is in order, but mustn't be drawn.
const bad_notes = good_notes + "o vent\ns duct lost\nj duct > vent\nd duct: crack\n"

fn with_tool(scene: fn()) {
  scenarios.run(main, autostart: false, files: [("good", good_notes), ("bad", bad_notes)], scene)
}

test "notes come from a file or from standard input" with scenarios {
  with_tool(() => {
    expect run_command("good") == CommandResult { stdout: good_diagram }
    expect run_command("", input: good_notes) == CommandResult { stdout: good_diagram }
    expect run_command("-", input: good_notes) == CommandResult { stdout: good_diagram }
  })
}

test "bad notes give errors with their lines, and no diagram" with scenarios {
  (arguments, source) = each(("bad", "bad"), ("", "stdin"), ("-", "stdin"))
  stderr = """
    {source}:6: lost leads to no outlet: no join leads on from lost
    {source}:8: duct has a defect, but no cam line says that the camera went through it
    flue: 2 errors, so no diagram was drawn

    """
  with_tool(() => {
    expect run_command(arguments, input: bad_notes) == CommandResult { exit_code: 1, stderr }
  })
}

test "a numbered name that reads as a comment is refused, with both cures" with scenarios {
  (input, number, line, word) = each(
    ("o pot\ns flue flue#2\nj flue#2 > flue > pot\nc flue #2\n", 4, "c flue #2", "#2"),
    ("o pot #1: clay\ns flue\nj flue > pot\nc flue\n", 1, "o pot #1: clay", "#1"),
    ("o pot\ns flue\nj flue > pot #rear\nc flue\n", 3, "j flue > pot #rear", "#rear"),
  )
  stderr = "stdin:{number}: can't read \"{line}\": \"{word}\" isn't a name or a comment; "
    + "close up the name, as in \"flue#2\", or put a space after the #\n"
    + "flue: 1 error, so no diagram was drawn\n"
  with_tool(() => {
    expect run_command("", input: input) == CommandResult { exit_code: 1, stderr }
  })
}

test "a # can start a comment, or be in a name, a comment or a defect" with scenarios {
  input = """
    #14 Mill Lane
      ##c flue
    o pot # see #1: clay
    s flue flue#2 #
    j flue#2 > flue > pot #\tchecked
    c flue#2 # flue
    d flue#2: brick #3 is loose

    """
  stdout = """
    ▲ OUTLET pot
    │
    ░ flue    NOT INSPECTED
    █ flue#2  inspected
    █           ✗ DEFECT     brick #3 is loose
    2 sections, 1 NOT INSPECTED, 1 defect recorded

    """
  with_tool(() => {
    expect run_command("", input: input) == CommandResult { stdout }
  })
}

test "a name with an invisible character is refused, with its code" with scenarios {
  has = "a keyword or a name has an invisible character"
  twins = "o pot\ns flue flue\u{200b}\nj flue flue\u{200b} > pot\nc flue\n"
  twins_errors = """
    stdin:2: can't read "s flue flue\u{200b}": {has}, U+200B; type the line again
    stdin:3: can't read "j flue flue\u{200b} > pot": {has}, U+200B; type the line again
    flue: 2 errors, so no diagram was drawn

    """
  hyphen = "o pot\ns flue\nj flue > pot\nc fl\u{ad}ue\n"
  hyphen_errors = """
    stdin:4: can't read "c fl\u{ad}ue": {has}, U+00AD; type the line again
    flue: 1 error, so no diagram was drawn

    """
  with_tool(() => {
    expect run_command("", input: twins) == CommandResult { exit_code: 1, stderr: twins_errors }
    expect run_command("", input: hyphen) == CommandResult { exit_code: 1, stderr: hyphen_errors }
  })
}

test "a defect that would be drawn blank is refused" with scenarios {
  line = "d flue: \u{200b} \u{200d}"
  stderr = "stdin:5: can't read \"{line}\": "
    + "this line needs a colon and then the defect, as in \"d stack: crack at 2 m\"\n"
    + "flue: 1 error, so no diagram was drawn\n"
  with_tool(() => {
    expect run_command("", input: "o pot\ns flue\nj flue > pot\nc flue\n{line}\n")
      == CommandResult { exit_code: 1, stderr }
  })
}

test "two pasted files can be joined end to end, and keep their texts" with scenarios {
  first = "\u{feff}o pot # pasted\u{200b}\r\ns flue: un\u{ad}lined\r\n"
  second = "\u{feff}j flue > pot\r\nc flue\r\nd flue: soot\u{200b}fall\r\n"
  stdout = """
    ▲ OUTLET pot
    │
    █ flue  inspected   un\u{ad}lined
    █         ✗ DEFECT  soot\u{200b}fall
    1 section, all inspected, 1 defect recorded

    """
  with_tool(() => {
    expect run_command("", input: first + second) == CommandResult { stdout }
  })
}

test "a missing file or a wrong command line exits with 2" with scenarios {
  with_tool(() => {
    expect run_command("x")
      == CommandResult { exit_code: 2, stderr: "flue: \"x\": no such file or folder\n" }
    expect run_command("good bad") is CommandResult { exit_code: 2, stdout: "", .. }
  })
}

test "the help gives the notation" with scenarios {
  with_tool(() => {
    help = run_command("--help").stdout
    expect help.contains("j hearth > stack > north")
    expect help.contains(`"c flue #2" is refused`)
  })
}

test "a diagram that couldn't be written exits with 3" with scenarios {
  with_tool(() => {
    process = start_command("good")
    process.close_output()
    expect process.wait_for_exit(1m) == 3
  })
}
