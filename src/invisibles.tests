// The rules for characters that nobody can see, and then for byte order marks and joined files.
import random
import unicode
import server/scenarios
import ./helpers { all_texts, chars_in_plane, facts_read, facts_typed, parse_errors }
import ./main { expect_diagram, expect_refusal }
import ./notation { parse }
import ./typist { any_line }

// A byte order mark is invisible too, but has its own rule.
const invisibles: List<(Text, Text)> = [
  ("\u{ad}", "U+00AD"),
  ("\u{200b}", "U+200B"),
  ("\u{2060}", "U+2060"),
]

const invisibles_and_joiners: List<Text> = invisibles.map(it => it.0) + ["\u{200c}", "\u{200d}"]

const mark_error = "this line has a byte order mark, U+FEFF, after its start; "
  + "if files were joined, a newline may be missing before it"

// All but the first make a line that's wrong in another way too.
const starts_and_ends: List<(Text, Text)> = [
  ("c a", ""),
  ("x a", ""),
  ("s -a", ""),
  ("d a", ""),
  ("j a", ": x"),
  ("o a", " #1"),
]

test "a name with an invisible character is refused, with its code" with scenarios {
  has = "a keyword or a name has an invisible character"
  expect_refusal("o pot\ns flue flue\u{200b}\nj flue flue\u{200b} > pot\nc flue\n", [
    "2: can't read \"s flue flue\u{200b}\": {has}, U+200B; type the line again",
    "3: can't read \"j flue flue\u{200b} > pot\": {has}, U+200B; type the line again",
  ])
  expect_refusal("o pot\ns flue\nj flue > pot\nc fl\u{ad}ue\n", [
    "4: can't read \"c fl\u{ad}ue\": {has}, U+00AD; type the line again",
  ])
}

test "an invisible character is refused among names, ignored in a comment and kept in a text" (
  keyword: typist.Keyword,
  seed: u64,
) {
  var rng = random.new(seed)
  line = any_line(keyword, edit rng)
  typed = line.typed(edit rng)

  // Straight after a #, it keeps the comment from starting.
  names_end = if line.text.is_empty() { typed.find('#').map(at => at + 1) } else { typed.find(':') }
  for (invisible, code) in invisibles {
    for at in 0..=typed.size {
      if not typed.is_boundary(at) { continue }

      pasted = typed[..at] + invisible + typed[at..]
      if at <= (names_end else typed.size) {
        expect parse_errors(pasted).map(error => error.contains(code)) == [true]
      } else if line.text.is_empty() {
        expect parse(pasted) == parse(typed)
      } else {
        text = pasted.cut(':').1 else panic("a colon")
        meant = typist.Line { ..line, text: unicode.trim(text).replace("\t", " ") }
        page = typist.Page { text: pasted, lines: Map.of_pairs([(1, meant)]) }
        expect facts_read(parse(pasted)) == facts_typed(page)
      }
    }
  }
}

test "the error gives the first invisible character, whatever else is wrong with the line" {
  (first, code) = each(invisibles)
  (second, _) = each(invisibles)
  (start, end) = each(starts_and_ends)
  [error] = parse_errors("{start}{first} b{second}{end}") else panic("one error")
  expect error.contains(code) and error.count("U+") == 1
}

test "an invisible character straight after a # gets its code and both cures" {
  cures = `isn't a name or a comment; close up the name, as in "flue#2", or put a space after the #`
  line = "o a #\u{200b} clay"
  expect parse_errors(line) == [
    "1: can't read \"{line}\": a keyword or a name has an invisible character, U+200B; "
      + "type the line again; also, \"#\u{200b}\" {cures}",
  ]

  marked = "o a #\u{feff} clay"
  expect parse_errors(marked)
    == ["1: can't read \"{marked}\": \"#\u{feff}\" {cures}; also, {mark_error}"]
}

test "a defect that would be drawn blank is refused" with scenarios {
  line = "d flue: \u{200b} \u{200d}"
  error = "5: can't read \"{line}\": "
    + "this line needs a colon and then the defect, as in \"d stack: crack at 2 m\""
  expect_refusal("o pot\ns flue\nj flue > pot\nc flue\n{line}\n", [error])
}

test "a defect needs something that can be seen, and a description doesn't" {
  for blank in all_texts(invisibles_and_joiners + [" ", "\u{a0}"], 3) {
    expect parse_errors("d a:{blank}").map(error => error.contains("and then the defect")) == [true]
    expect parse("d a:{blank}x{blank}").defects[0].description == unicode.trim("{blank}x{blank}")
    expect parse("s a:{blank}").declarations[0].description == unicode.trim(blank)
    expect parse("#{blank}\nc a # {blank}") == parse("\nc a")
  }
}

test "any other character can be in a name, and any but a joiner can be a whole defect" {
  plane = each(0, 1, 14)  // The other planes have no format characters.
  others = chars_in_plane(plane)
    .filter(char => not char.is_unsafe_to_print() and not char.is_space() and char != '\u{feff}')
    .map(char => "{char}")
  name = "x"
    + others
      .filter(it => not ":,<>".contains(it) and invisibles.all(((char, _)) => char != it))
      .join("")
  expect parse("c {name}").cams.map(it => it.section.text) == [name]

  defects = others.filter(it => not invisibles_and_joiners.has(it))
  expect parse(defects.map(it => "d a: {it}").join("\n")).defects.map(it => it.description)
    == defects
}

test "a byte order mark is skipped at the start of a line, and refused anywhere else" (
  keyword: typist.Keyword,
  seed: u64,
) {
  var rng = random.new(seed)
  typed = any_line(keyword, edit rng).typed(edit rng)
  expect parse("\u{feff}{typed}") == parse(typed)
  for at in 1..=typed.size {
    if not typed.is_boundary(at) { continue }

    pasted = typed[..at] + "\u{feff}" + typed[at..]
    expect parse_errors(pasted).map(error => error.ends_with(mark_error)) == [true]
  }
}

test "only one byte order mark is skipped, and only at the very start of a line" {
  input = each("", "c a\n") + each("\u{feff}\u{feff}", " \u{feff}") + each("c b", "# b", "")
  expect parse_errors(input).map(error => error.contains("U+FEFF")) == [true]
}

test "a byte order mark hides no other character that can't be seen, and none hides it" {
  (other, code) = each(invisibles + [("\r", "U+000D")])
  (first, second) = each((other, "\u{feff}"), ("\u{feff}", other))
  (start, end) = each(starts_and_ends)
  [error] = parse_errors("{start}{first} b{second}c{end}") else panic("one error")
  expect error.contains(code) and error.ends_with("; also, {mark_error}") and error.count("U+") == 2
}

test "an invisible character, a #2 and a byte order mark are all named" with scenarios {
  line = "d a\u{200b} #2 @1:50 \u{feff}crack"
  error = "4: can't read \"{line}\": "
    + "a keyword or a name has an invisible character, U+200B; type the line again; "
    + "also, \"#2\" isn't a name or a comment; "
    + "close up the name, as in \"flue#2\", or put a space after the #; "
    + "also, this line has a byte order mark, U+FEFF, after its start; "
    + "if files were joined, a newline may be missing before it"
  expect_refusal("o pot\ns a =4\nj a > pot\n{line}\n", [error])
}

test "two pasted files can be joined end to end, and keep their texts" with scenarios {
  first = "\u{feff}o pot # pasted\u{200b}\r\ns flue: un\u{ad}lined\r\n"
  second = "\u{feff}j flue > pot\r\nc flue\r\nd flue: soot\u{200b}fall\r\n"
  stdout = """
    ▲ OUTLET pot
    │
    █ flue  inspected   un\u{ad}lined
    █         ✗ DEFECT  soot\u{200b}fall
    1 section, all inspected, 1 defect recorded

    """
  expect_diagram(first + second, stdout)
}

test "a file that's joined to the end of a comment is refused, and not lost" with scenarios {
  first = "\u{feff}o pot\ns a\nj a > pot\nc a\n# end"
  second = "\u{feff}d a: crack\n"
  error = "5: can't read \"# end\u{feff}d a: crack\": "
    + "this line has a byte order mark, U+FEFF, after its start; "
    + "if files were joined, a newline may be missing before it"
  expect_refusal(first + second, [error])
}

test "wherever a file ends, one with a mark that's joined to it starts a line, or is refused" (
  first_keyword: typist.Keyword,
  second_keyword: typist.Keyword,
  seed: u64,
) {
  var rng = random.new(seed)
  whole = typist.type_up([any_line(first_keyword, edit rng)], edit rng).text.into_bytes()
  second = any_line(second_keyword, edit rng).typed(edit rng)
  for end in 0..=whole.size {
    first = whole[..end]
    joined = concat([first, "\u{feff}", second])
    if first.is_empty() or first.ends_with("\n") {
      expect parse(joined) == parse(concat([first, second]))
    } else {
      [error] = parse_errors(joined) else panic("a joined line gets one error")
      expect error.starts_with("{first.split('\n').count()}: ")
      expect error.contains("U+FEFF") and error.contains("a newline may be missing")
    }
  }
}
