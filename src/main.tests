// These tests run the real main on a simulated machine.
import server/scenarios { CommandResult, run_command, start_command }

const good_notes = "o pot\ns stack\nj stack > pot\nc stack\n"

const good_diagram = """
  ▲ OUTLET pot
  │
  █ stack  inspected
  1 section, all inspected, 0 defects recorded

  """

// The first outlet's flue is in order, but mustn't be drawn.
const bad_notes = good_notes + "o vent\ns duct lost\nj duct > vent\nd duct: crack\n"

fn with_tool(scene: fn()) {
  scenarios.run(main, autostart: false, files: [("good", good_notes), ("bad", bad_notes)], scene)
}

test "notes come from a file or from standard input" with scenarios {
  with_tool(() => {
    expect run_command("good") == CommandResult { stdout: good_diagram }
    expect run_command("", input: good_notes) == CommandResult { stdout: good_diagram }
    expect run_command("-", input: good_notes) == CommandResult { stdout: good_diagram }
  })
}

test "bad notes give errors with their lines, and no diagram" with scenarios {
  (arguments, source) = each(("bad", "bad"), ("", "stdin"), ("-", "stdin"))
  stderr = """
    {source}:6: lost leads to no outlet: no join leads on from lost
    {source}:8: duct has a defect, but no cam line says that the camera went through it
    flue: 2 errors, so no diagram was drawn

    """
  with_tool(() => {
    expect run_command(arguments, input: bad_notes) == CommandResult { exit_code: 1, stderr }
  })
}

test "a missing file or a wrong command line exits with 2" with scenarios {
  with_tool(() => {
    expect run_command("x")
      == CommandResult { exit_code: 2, stderr: "flue: \"x\": no such file or folder\n" }
    expect run_command("good bad") is CommandResult { exit_code: 2, stdout: "", .. }
  })
}

test "the help gives the notation" with scenarios {
  with_tool(() => {
    expect run_command("--help").stdout.contains("j hearth > stack > north")
  })
}

test "a diagram that couldn't be written exits with 3" with scenarios {
  with_tool(() => {
    process = start_command("good")
    process.close_output()
    expect process.wait_for_exit(1m) == 3
  })
}
