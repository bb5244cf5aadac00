// What the tests of several modules share.
import ./notation { Notes }
import ./problems { BadNotes }
import ./survey { Survey }
import ./typist

// The errors that the notes get, each as in "4: b isn't declared".
pub fn errors_in(notes: [u8]) -> List<Text> {
  errors_from(() => { _ = Survey.from_notes(notes) })
}

// Just the errors for lines that can't be read, so the lines needn't make a whole survey.
pub fn parse_errors(notes: [u8]) -> List<Text> {
  errors_from(() => { _ = notation.parse(notes) })
}

fn errors_from(step: fn() fails BadNotes) -> List<Text> {
  step() catch e { return e.problems.map(it => "{it.line}: {it.message}") }
  []
}

// Every character whose code is at least `start` and below `end`.
pub fn chars_between(start: Int, end: Int) -> List<Char> {
  List.filled_by(end - start, at => start + at).filter_map(code => Char.of(u32(code)))
}

pub fn chars_in_plane(plane: Int) -> List<Char> {
  chars_between(plane * 0x10000, (plane + 1) * 0x10000)
}

// Every text that's made of at most `count` of the pieces.
pub fn all_texts(pieces: [Text], count: Int) -> List<Text> {
  var texts: List<Text> = [""]
  for _ in 0..count {
    texts = texts.flat_map(text => pieces.map(piece => text + piece))
    texts.push("")
  }

  texts
}

// What the notes say, as sorted sentences.
pub fn facts_read(notes: Notes) -> List<Text> {
  facts = notes.declarations.map(
    it => "{it.name.line}: {it.kind.name} {it.name.key} {it.description}"
  )
    + notes.joins.map(it => "{it.from.line}: {it.from.key} > {it.to.key}")
    + notes.cams.map(it => "{it.section.line}: cam {it.section.key} ")
    + notes.defects.map(it => "{it.section.line}: defect {it.section.key} {it.description}")
  facts.sorted()
}

pub fn facts_typed(page: typist.Page) -> List<Text> {
  var facts = List<Text>()
  for number, line in page.lines {
    facts += if line.keyword == :join {
      line.joins().map(((from, to)) => "{number}: p{from} > p{to}")
    } else {
      line.parts().map(part => "{number}: {line.keyword.name} p{part} {line.text}")
    }
  }

  facts.sorted()
}
