// Compares the errors in names and measures with a plain model. A House can't show those, since
// its names and measures are always good.
import random
import /src/notation
import /src/plan
import /src/problems { BadNotes }
import /src/survey { Survey }
import /src/typist { Line, Page }

// With only four names, lines often repeat one, leave one undeclared or misuse an outlet.
type FewParts = Int where 0 <= it <= 3

// The part's name as the line first has it.
fn first_spelling(page: Page, number: Int, part: Int) -> Text {
  typed = page.text.lines()[number - 1]
  at = typed.lower_ascii().find_bytes("p{part}") else panic("the line names it")
  typed[at..at + 2]
}

// The errors in a page's names and measures, sorted, and each without any advice at its end. Every
// length is 2 m, and every other measure reaches 3 m.
fn name_errors(page: Page) -> List<Text> {
  var declared = Map<Int, Int>(), errors = List<Text>()
  for number, line in page.lines {
    if line.keyword is not :outlet | :section { continue }
    for part in line.parts() {
      if declared.get(part) is some(first) {
        errors.push("{number}: p{part} is already declared on line {first}")
      } else {
        declared[part] = number
      }
    }
  }

  for number, line in page.lines {
    if line.keyword is :outlet | :section { continue }
    sections = if line.keyword == :join { line.joins().map(join => join.0) } else { line.parts() }
    for part in Set.of(line.parts()) {
      name = first_spelling(page, number, part)
      if not declared.has(part) {
        errors.push("{number}: {name} isn't declared as a section or an outlet")
        continue
      }

      declaration = page.lines[declared[part]]
      if declaration.keyword == :outlet {
        if sections.has(part) { errors.push("{number}: {name} is an outlet") }
      } else if line.measures.first() is some(measure) {
        reason = if declaration.measures.is_empty() { "has no length" } else { "is only 2 m long" }
        errors.push("{number}: {measure} doesn't fit, since {name} {reason}")
      }
    }
  }

  errors.sorted()
}

fn without_advice(message: Str) -> Str { message.cut(';').0.cut_text(", so").0.cut_text(", and").0 }

test "errors in names and measures agree with the model, and come before any others" (
  choices: List<(typist.Keyword, FewParts, FewParts)>,
  seed: u64,
) {
  var rng = random.new(seed), singles = List<Line>(), reported = List<Text>()
  for (keyword, part, other) in choices {
    var line = match keyword {
      :join => Line { keyword, groups: [[part], [other]], arrows: [:right] }
      :defect => Line { keyword, groups: [[part]], text: "crack" }
      :outlet | :section | :cam => Line { keyword, groups: [[part]] }
    }

    if keyword is :section | :cam | :defect and rng.chance(0.5) {
      line.measures.push(if keyword == :section { "=2" } else { "@0-3" })
    }

    // A repeat often ends up on the same line, where it may be typed in another case.
    singles.push(line)
    if keyword is :join | :cam | :defect and rng.chance(0.5) { singles.push(line) }
  }

  page = typist.type_up(typist.shuffled_and_merged(singles, edit rng), edit rng)
  _ = plan.resolve(notation.parse(page.text)) catch e {
    reported = e.problems.map(it => "{it.line}: {without_advice(it.message)}")
    expect Survey.from_notes(page.text) fails BadNotes { problems } and problems == e.problems
  }

  expect reported.sorted() == name_errors(page)
}
