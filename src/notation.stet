// Reads the shorthand, one line at a time. Each line has the form
//
//     KEYWORD NAMES [MEASURES] [: TEXT]
//
// Nothing here looks a name up, so a line may mention a name that's declared further down.
import printf
import unicode
import ./measures { Centimetres, Length, Measure, Run, Span }
import ./problems { BadNotes, Problem }

// One mention of an outlet or a section. Two mentions mean the same thing if their keys are equal.
// On one join, cam or defect line, those have the same text too, so they share their errors.
pub data Name { text: VisibleText, key: Text, line: Int }

pub type VisibleText = Text
  where not it.chars.any(char => is_invisible(char) or char == byte_order_mark)

pub type Kind = outlet | section

pub data Declaration { name: Name, kind: Kind, length: Length?, description: Text }

// Smoke passes from `from` into `to`.
pub data JoinNote { from: Name, to: Name }

// With no runs, the camera saw the whole section.
pub data CamNote { section: Name, runs: List<Run> }

pub data DefectNote { section: Name, measure: Measure?, description: Text }

pub data Notes {
  declarations: List<Declaration> = [],
  joins: List<JoinNote> = [],
  cams: List<CamNote> = [],
  defects: List<DefectNote> = [],
}

table Keyword | letter: Str {
  outlet      | "o"
  section     | "s"
  join        | "j"
  cam         | "c"
  defect      | "d"
}

// Says only what's wrong, since `parse` quotes the line.
type BadLine { message: Text }

const arrows = ascii_set("<>")
const measure_signs = ascii_set("=@^")
const byte_order_mark = '\u{feff}'
const byte_order_mark_text = "{byte_order_mark}"

// Fails with a problem for each line that can't be read.
pub fn parse(input: [u8]) -> Notes {
  var notes = Notes {}, problems = List<Problem>()
  for index, marked in input.split('\n').list() {
    // Any line may have been the first of a file, if several were joined end to end.
    bytes = marked.strip_prefix(byte_order_mark_text) else marked
    line = index + 1
    notes.add_line(bytes.strip_suffix("\r") else bytes, line) catch BadLine { message } {
      problems.push(Problem { line, message: "can't read {quoted(bytes)}: {message}" })
    }
  }

  if not problems.is_empty() { fail BadNotes(problems) }
  notes
}

// The line may have been refused because it isn't safe to print.
fn quoted(bytes: [u8]) -> Text {
  text = unicode.trim(bytes.utf8_lossy()).replace("\t", " ")
  "\"{printf.replace_control_chars(text)}\""
}

// A line gets one error, from the first of these steps that refuses it. A stray byte order mark is
// always named, after any other fault that makes the line look like something that it isn't.
fn Notes.add_line(edit self, bytes: [u8], line: Int) {
  printable = printable_text(bytes) catch BadLine { message } {
    fail with_all([message] + stray_mark(bytes))
  }

  (head, text) = split_line(printable)
  faults = misleading_words(head) + stray_mark(bytes)
  if not faults.is_empty() { fail with_all(faults) }

  refuse_colon_for_point(head, text)
  @add_note(unicode.trim(head), unicode.trim(text), line)
}

fn with_all(faults: [Text]) -> BadLine { BadLine { message: faults.join("; also, ") } }

// `head` is what comes before the line's colon, and `text` what comes after it.
fn Notes.add_note(edit self, head: Str, text: Str, line: Int) {
  first_word = unicode.words(head).first() else {
    if text.is_empty() { return }
    fail BadLine { message: "this line needs a keyword and a name before its colon" }
  }

  keyword = parse_keyword(first_word)
  rest = head[first_word.size..]
  if keyword is :join | :cam and not text.is_empty() {
    fail BadLine {
      message: "a {keyword.name} line takes no text after a colon; start a comment with #",
    }
  }

  match keyword {
    :outlet => {
      (names, words) = names_and_measures(rest, line, keyword)
      if not words.is_empty() { fail BadLine { message: "an outlet line takes no measures" } }
      @declare(:outlet, names, none, text)
    }
    :section => {
      (names, words) = names_and_measures(rest, line, keyword)
      @declare(:section, names, parse_length(words), text)
    }
    :join => @joins.append(parse_joins(rest, line))
    :cam => {
      (names, words) = names_and_measures(rest, line, keyword)
      runs = words.map(word => parse_run(word))
      for section in take names { @cams.push(CamNote { section, runs }) }
    }
    :defect => {
      if looks_blank(text) {
        fail BadLine {
          message: "this line needs a colon and then the defect, as in \"d stack: crack at 2 m\"",
        }
      }

      (names, words) = names_and_measures(rest, line, keyword)
      measure = parse_defect_measure(words)
      for section in names {
        @defects.push(DefectNote { section, measure, description: text })
      }
    }
  }
}

fn Notes.declare(edit self, kind: Kind, names: [Name], length: Length?, description: Str) {
  for name in names {
    @declarations.push(Declaration { name, kind, length, description })
  }
}

// Control characters could redraw the diagram on a terminal, or hide a note inside a comment, so
// they're refused everywhere. A tab is just a space.
fn printable_text(bytes: [u8]) -> Text {
  decoded = bytes.utf8() else fail BadLine { message: "this line isn't UTF-8 text" }
  text = decoded.replace("\t", " ")
  for char in text.chars {
    if char.is_unsafe_to_print() {
      fail BadLine { message: "this line has a control character, {code_point(char)}" }
    }
  }

  text
}

fn code_point(char: Char) -> Text { "U+{Int(char).hex(4).upper_ascii()}" }

// A soft hyphen, a zero-width space and a word joiner.
fn is_invisible(char: Char) -> Bool { char is '\u{ad}' | '\u{200b}' | '\u{2060}' }

// These can't be seen either, but some scripts need them inside a name.
fn is_joiner(char: Char) -> Bool { char is '\u{200c}' | '\u{200d}' }

fn looks_blank(text: Str) -> Bool {
  text.chars.all(char => char.is_space() or is_invisible(char) or is_joiner(char))
}

// Says what's wrong with words that aren't what they look like. One word can have both faults, as
// when a zero-width space follows a #.
fn misleading_words(head: Str) -> List<Text> {
  // Most lines can have neither, and this is much quicker than looking at each character.
  if head.is_ascii() and not head.has('#') { return [] }

  var faults = List<Text>()
  if head.chars.first_where(char => is_invisible(char)) is some(char) {
    code = code_point(char)
    faults.push("a keyword or a name has an invisible character, {code}; type the line again")
  }

  if unicode.words(head).first_where(word => word.starts_with("#")) is some(word) {
    faults.push(
      "\"{word}\" isn't a name or a comment; "
        + "close up the name, as in \"flue#2\", or put a space after the #"
    )
  }

  faults
}

// Says what's wrong with a line that has a byte order mark. The next file's first line would be
// lost in a comment or a text, so those are searched too.
fn stray_mark(bytes: [u8]) -> List<Text> {
  if not bytes.contains(byte_order_mark_text) { return [] }

  [
    "this line has a byte order mark, U+FEFF, after its start; "
      + "if files were joined, a newline may be missing before it",
  ]
}

// "@1:50" would be read as 1 m and the text "50". Both sides still have their spaces here.
fn refuse_colon_for_point(head: Str, text: Str) {
  if text.get(0)?.is_digit() != true { return }

  // This takes in "=0" and "@1-1" too, which are only wrong because the colon cut them short.
  word = listed_words(head).last() else return
  if head.ends_with(word) and is_measure(word) and numbers_in(word) is not none {
    fail BadLine {
      message: "\"{word}\" runs into a colon and a digit; "
        + "write a point, or put a space after the colon",
    }
  }
}

// Returns what's before and after the colon, without any comment.
fn split_line(line: Str) -> (Str, Str) {
  (before_colon, after_colon) = line[..comment_start(line) else line.size].cut(':')
  (before_colon, after_colon else "")
}

// A # starts a comment only before the colon, so that "d stack: brick #3 is loose" keeps all of its
// text. Unless it's first on its line, it has to be a word by itself, so that neither "c flue#2"
// nor "c flue #2" can be read as "c flue".
fn comment_start(line: Str) -> Size? {
  var is_line_start = true, is_word_start = true
  for (at, char) in unicode.char_indices(line) {
    if char == ':' { break }
    if char == '#' and is_word_start {
      is_word_end = line[at + 1..].chars.first()?.is_space() else true
      if is_line_start or is_word_end { return at }
    }

    is_word_start = char.is_space()
    is_line_start = is_line_start and is_word_start
  }

  none
}

fn parse_keyword(word: Str) -> Keyword {
  lower = word.lower_ascii()
  Keyword.all.first_where(keyword => lower == keyword.name or lower == keyword.letter)
    else fail BadLine {
      message: "\"{word}\" isn't a keyword; start the line with o, s, j, c or d "
        + "(outlet, section, join, cam or defect)",
    }
}

// Returns a line's names, and the words of the measures that follow them.
fn names_and_measures(text: Str, line: Int, keyword: Keyword) -> (List<Name>, List<Str>) {
  if text.find_in(arrows) is not none {
    fail BadLine { message: "only a join line can have arrows, as in \"j hearth > stack\"" }
  }

  var words = listed_words(text)
  name_count = words.find_where(word => is_measure(word)) else words.size
  var names = words[..name_count].map(word => parse_name(word, line))
  if keyword is :cam | :defect { spell_as_first(edit names) }

  if words[name_count..].first_where(word => not is_measure(word)) is some(word) {
    fail BadLine {
      message: "\"{word}\" comes after a measure; put the names first, and write a number as 1.5",
    }
  }

  if names.is_empty() {
    fail BadLine { message: "\"{keyword.name}\" needs a name after it" }
  }

  (names, words.split_off(name_count))
}

// Spaces or commas separate names and measures.
fn listed_words(text: Str) -> List<Str> {
  var words = List<Str>(), start = 0, end = 0
  for char in text.chars {
    if char == ',' or char.is_space() {
      if start < end { words.push(text[start..end]) }
      start = end + char.utf8_size()
    }

    end += char.utf8_size()
  }

  if start < end { words.push(text[start..]) }
  words
}

fn is_measure(word: Str) -> Bool { measure_signs.has(word[0]) }

fn parse_length(words: [Str]) -> Length? {
  word = try words.first()
  if words.size > 1 or not word.starts_with("=") {
    fail BadLine { message: "a section line's only measure is one length, as in \"s rise =4.5\"" }
  }

  some([length]) = numbers_in(word) else fail bad_numbers(word)
  Length.of(length) else fail BadLine { message: "a length has to be above zero" }
}

fn parse_defect_measure(words: [Str]) -> Measure? {
  word = try words.first()
  if words.size > 1 {
    fail BadLine { message: "a defect line takes only one point or stretch" }
  }

  parse_measure(word)
}

fn parse_run(word: Str) -> Run {
  Run.of(parse_measure(word)) else fail BadLine {
    message: "\"{word}\" is a point, and a cam line takes stretches, as in \"c rise @0-1.2\"",
  }
}

// Reads a point such as "@1.2", or a stretch such as "^0.2-0.5".
fn parse_measure(word: Str) -> Measure {
  if word.starts_with("=") {
    fail BadLine { message: "only a section line can have a length" }
  }

  span = match numbers_in(word) {
    some([point]) => Span { low: point, high: point }
    some([low, high]) if low < high => Span { low, high }
    some([_, _]) => fail BadLine {
      message: "\"{word}\" isn't a stretch; its first number has to be the smaller",
    }
    else => fail bad_numbers(word)
  }

  Measure { from: if word.starts_with("@") { :bottom } else { :top }, span }
}

// Reads the numbers after a measure's sign, which have dashes between them.
fn numbers_in(word: Str) -> List<Centimetres>? {
  var numbers = List<Centimetres>()
  for text in word[1..].split('-') { numbers.push(try measures.parse_metres(text)) }
  numbers
}

fn bad_numbers(word: Str) -> BadLine {
  BadLine {
    message: "\"{word}\" isn't a measure; a number of metres has one to three digits, "
      + "and then perhaps a point and one or two more",
  }
}

fn parse_name(word: Str, line: Int) -> Name {
  if not (word.chars.first() is some(char) and can_start_name(char)) {
    fail BadLine { message: "\"{word}\" isn't a name; a name starts with a letter or a digit" }
  }

  // allow(slow-guard): checking that it's VisibleText takes one more pass over the name.
  Name { text: word, key: unicode.name_key(word), line }
}

// Takes all of one line's names, in the order in which they were typed, and gives each the first
// spelling that it has there. plan_errors.stet relies on that to drop a line's repeated errors.
fn spell_as_first(edit names: [Name]) {
  // Most lines have a few different names, and comparing those is much quicker than making a map.
  if names.size <= 8 and names.all(name => names.count(it => it.key == name.key) == 1) { return }

  var spellings = Map<Text, VisibleText>()
  for edit name in names { name.text = spellings.get_or_insert(name.key, name.text) }
}

fn can_start_name(char: Char) -> Bool { unicode.is_letter(char) or unicode.is_digit(char) }

// Reads a chain such as "kitchen parlour > stack > north", whose arrows follow the smoke.
fn parse_joins(text: Str, line: Int) -> List<JoinNote> {
  directions = text.bytes.filter(byte => arrows.has(byte))
  var names = List<Name>()
  bounds = text.split_in(arrows).map(group => {
    start = names.size
    for word in listed_words(group) { names.push(parse_name(word, line)) }
    (start, names.size)
  })

  spell_as_first(edit names)
  groups = bounds.map(((start, end)) => names[start..end])
  if directions.is_empty() or groups.any(group => group.is_empty()) {
    fail BadLine { message: "a join needs > or < between names, as in \"j hearth > stack\"" }
  }

  var joins = List<JoinNote>()
  for at, direction in directions {
    (sources, targets) = if direction == '>' { (at, at + 1) } else { (at + 1, at) }
    if groups[sources].size > 1 and groups[targets].size > 1 {
      fail BadLine {
        message: "an arrow has several names on both sides; "
          + "declare the place where they meet as a section",
      }
    }

    for from in groups[sources] {
      for to in groups[targets] { joins.push(JoinNote { from, to }) }
    }
  }

  joins
}
