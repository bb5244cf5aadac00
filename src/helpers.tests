// What the tests of several modules share.
import ./notation
import ./problems { BadNotes }
import ./survey { Survey }

// The errors that the notes get, each as in "4: b isn't declared".
pub fn errors_in(notes: [u8]) -> List<Text> {
  errors_from(() => { _ = Survey.from_notes(notes) })
}

// Just the errors for lines that can't be read, so the lines needn't make a whole survey.
pub fn parse_errors(notes: [u8]) -> List<Text> {
  errors_from(() => { _ = notation.parse(notes) })
}

fn errors_from(step: fn() fails BadNotes) -> List<Text> {
  step() catch e { return e.problems.map(it => "{it.line}: {it.message}") }
  []
}

// Every character whose code is at least `start` and below `end`.
pub fn chars_between(start: Int, end: Int) -> List<Char> {
  List.filled_by(end - start, at => start + at).filter_map(code => Char.of(u32(code)))
}

pub fn chars_in_plane(plane: Int) -> List<Char> {
  chars_between(plane * 0x10000, (plane + 1) * 0x10000)
}
