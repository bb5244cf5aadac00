// The command: reads the notes, and prints either the whole diagram or the errors.
import cli
import io
import ./diagram
import ./problems { Problem }
import ./survey { Survey }
import ./units { Unit }

// Draws a diagram for each outlet in a chimney inspector's notes. With no FILE, or with -, it reads
// standard input. The lines of the notes may come in any order:
//
//   o north: clay pot         declares an outlet
//   s stack hearth: brick     declares sections
//   j hearth > stack > north  joins them, with arrows that follow the smoke
//   c stack                   says where the camera went
//   d stack: crack at 2 m     records a defect, where the camera went
//
// A name is one word, so "s kitchen flue" declares two sections. Write "kitchen-flue" for one.
//
// Measures go after a line's names. They're in metres, from 0 to 999.99. @ measures up from the
// section's bottom and ^ down from its top, and both need the section to have a length:
//
//   s rise =4.5: brick        gives a length
//   c rise @0-1.2 ^0-0.8      the camera saw just these stretches
//   d rise @1.2: nest         a defect at a point
//   d rise ^0.2-0.5: crack    a defect along a stretch
//
// If the camera saw only some of a section, each defect there needs a point or stretch that it saw.
//
// A line that begins with # is a comment. Further along, and before the colon, a # starts a comment
// only as a word by itself. So "c flue #2" is refused, while "c flue # 2" means "c flue".
data Options {
  file: cli.FileOrDash?,
  feet: Bool,  // print the diagram's distances in feet; notes and errors stay in metres
}

Options is cli.Cli { file as "FILE" }

const exit_bad_notes: u8 = 1
const exit_unreadable: u8 = 2
const exit_output_lost: u8 = 3

fn main() -> u8 {
  // Unless the notes are accepted, no diagram is written, and nor is any part of one.
  claim before io.write_stdout(_) { Survey.from_notes returned _ }
  claim never uses Stdout except [io.write_stdout, cli.read, cli.report]  // cli prints the help.
  claim if Survey.from_notes failed { result == 1 }

  // What's written is the whole drawing of the survey of all that was read, once, in the unit that
  // was asked for.
  claim before Survey.from_notes(notes) {
    last io.Reader.read_all returned input and notes == input
  }

  claim before io.write_stdout(output) {
    last Survey.from_notes returned survey
      and last cli.read<Options> returned asked
      and output == diagram.draw(survey, if asked.feet { :feet } else { :metres })
  }

  claim io.write_stdout.calls.size <= 1

  // Nothing is read and then thrown away, since there's just that one read.
  claim io.Reader.read_all.calls.size <= 1
  claim never uses Stdin except [io.reader_or_stdin, io.Reader.read_all]
  claim never uses files except [io.reader_or_stdin, io.Reader.read_all]

  // Accepted notes exit with 0 exactly when their diagram was written.
  claim if Survey.from_notes returned _ { (result == 0) == io.write_stdout returned _ }

  // Notes that were read are always judged, and only the help can exit with 0 and no diagram.
  claim after io.Reader.read_all(_, _) returned _ { Survey.from_notes called }
  claim if result == 0 { io.write_stdout returned _ or cli.report called }

  options = cli.read<Options>("flue") catch e { return cli.report(e) }
  input = io.reader_or_stdin(options.file?.path()).read_all() catch e {
    return io.report(exit_unreadable, "flue: {e}")
  }

  accepted = Survey.from_notes(input) catch e {
    report_problems(source_name(options.file), e.problems)
    return exit_bad_notes
  }

  unit: Unit = if options.feet { :feet } else { :metres }
  io.write_stdout(diagram.draw(accepted, unit)) catch e {
    return io.report(exit_output_lost, "flue: the diagram is incomplete: {e}")
  }

  0
}

fn source_name(file: cli.FileOrDash?) -> Text {
  if file is some(named) and named.path() is not none { named.text() } else { "stdin" }
}

fn report_problems(source: Str, problems: [Problem]) {
  for problem in problems { io.print_error("{source}:{problem.line}: {problem.message}") }
  io.print_error("flue: {problems.size.with_noun("error", "errors")}, so no diagram was drawn")
}
