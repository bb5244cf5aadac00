import random
import tasks
import ./helpers { facts_read, facts_typed, parse_errors }
import ./typist { any_line }

fn joins_in(input: Str) -> Text {
  parse(input).joins.map(join => "{join.from.text}>{join.to.text}").join(" ")
}

test "each kind of line is read, by its word or its letter, in either case" {
  short = parse("o north: clay pot\ns stack\nj stack > north\nc stack\nd stack: crack")
  stack = Name { text: "stack", key: "stack", line: 2 }
  north = Name { text: "north", key: "north", line: 1 }
  expect short == Notes {
    declarations: [
      Declaration { name: north, kind: :outlet, length: none, description: "clay pot" },
      Declaration { name: stack, kind: :section, length: none, description: "" },
    ],
    joins: [JoinNote { from: Name { ..stack, line: 3 }, to: Name { ..north, line: 3 } }],
    cams: [CamNote { section: Name { ..stack, line: 4 }, runs: [] }],
    defects: [
      DefectNote { section: Name { ..stack, line: 5 }, measure: none, description: "crack" },
    ],
  }

  long = "outlet north:clay pot\nSection stack\njoin stack>north\nCAM stack\ndefect stack: crack"
  expect parse(long) == short
}

test "a line can name several sections, with or without commas" {
  notes = parse("s a, b c: brick\nd a,b: soot")
  expect notes.declarations.map(it => "{it.name.text} {it.description}")
    == ["a brick", "b brick", "c brick"]
  expect notes.defects.map(it => "{it.section.text} {it.description}") == ["a soot", "b soot"]
}

test "joins chain, branch and point either way" {
  expect joins_in("j a > b > c") == "a>b b>c"
  expect joins_in("j c < b < a") == "b>c a>b"
  expect joins_in("j a b > c > d e") == "a>c b>c c>d c>e"
  expect joins_in("j a>c<b") == "a>c b>c"
}

test "a join needs names on both sides of each arrow, and just one on one side" {
  line = each("j a", "j a b", "j a >", "j > a", "j a >> b", "j")
  expect parse_errors(line)
    == ["1: can't read \"{line}\": a join needs > or < between names, as in \"j hearth > stack\""]
  expect parse_errors("j a b > c d") == [
    `1: can't read "j a b > c d": an arrow has several names on both sides; `
      + "declare the place where they meet as a section",
  ]
}

test "a name's key ignores case and how an accent was typed" {
  [first, second] = parse("c CAF\u{c9} cafe\u{301}").cams else panic("two names")
  expect first.section.key == second.section.key and first.section.text == "CAF\u{c9}"
}

test "a name can start with a digit of any script" {
  name = each("1F", "１階", "٢", "२b")
  expect parse("s {name}").declarations.map(it => it.name.text) == [name]
}

test "a file from another editor reads the same" {
  expect parse("\u{feff}s\ta:\tred\tbrick \r\n\u{a0}c a\r\n") == parse("s a: red brick\nc a")
}

test "each line that can't be read gets its own error" {
  lines = ["x a", "s", "s -a", "c a > b", "c a: all of it", "s ok", ": crack", "d a crack"]
  expect parse_errors(lines.join("\n")) == [
    `1: can't read "x a": "x" isn't a keyword; start the line with o, s, j, c or d `
      + "(outlet, section, join, cam or defect)",
    `2: can't read "s": "section" needs a name after it`,
    `3: can't read "s -a": "-a" isn't a name; a name starts with a letter or a digit`,
    `4: can't read "c a > b": only a join line can have arrows, as in "j hearth > stack"`,
    `5: can't read "c a: all of it": `
      + "a cam line takes no text after a colon; start a comment with #",
    `7: can't read ": crack": this line needs a keyword and a name before its colon`,
    `8: can't read "d a crack": `
      + `this line needs a colon and then the defect, as in "d stack: crack at 2 m"`,
  ]
}

test "the error for a line that can't be read names the line's sections" {
  line = each("c bend: too tight", "j bend > pot: 45 degrees", "s bend > pot", "j bend -> pot")
  [error] = parse_errors(line) else panic("one error")
  expect error.contains("bend")
}

test "bytes that aren't printable text are refused, even in a comment" {
  expect parse_errors([0xff]) == [`1: can't read "�": this line isn't UTF-8 text`]
  expect parse_errors("\ts\ta: \u{1b}[2J\r\n")
    == [`1: can't read "s a: �[2J": this line has a control character, U+001B`]
  expect parse_errors("# old Mac\rd a: crack")
    == [`1: can't read "# old Mac�d a: crack": this line has a control character, U+000D`]
}

test "damaged notes are read or refused, and never hang" (changes: [(u8, u8)]) {
  var input = copy "o é: pot # 1\ns a, b\nj a b > é < c # x\nc a\nd a: crack\n".bytes
  input.extend("s c =4.5\nc c @0-1.2, ^0-0.8\nd c @1: nest\n")
  for (position, byte) in changes { input[Int(position) % input.size] = byte }
  _ = tasks.isolated(limits: tasks.Limits { cpu: :total(1s) }, () => parse_errors(input).size)
}

test "notes read as they were meant, however they're typed" (
  keywords: List<typist.Keyword>,
  seed: u64,
) {
  var rng = random.new(seed)
  lines = keywords.map(keyword => any_line(keyword, edit rng))
  page = typist.type_up(lines, edit rng)
  expect facts_read(parse(page.text)) == facts_typed(page)
}

const bad_lines: List<Text> = [
  "p1 > p2",
  "cams p1",
  "o",
  "s: brick",
  "s # p1",
  "s p1 > p2",
  "s p1 -p2",
  "j p1 p2",
  "j p1 > # p2",
  "j p1 > p2 > , > p3",
  "j p1 > p2 p3 < p4 p5",
  "j p1 > p2: bend",
  "c p1: but not p2",
  "c p1 < p2",
  "d p1",
  "d p1: ",
  "d p1 # no: crack",
  "d: crack",
  "d p1: \u{202e}crack",
  "s p1 =0",
  "c p1 @1",
  "d p1 @1 p2: crack",
]

test "every bad line is reported, and no good one" (choices: List<typist.Keyword?>, seed: u64) {
  var rng = random.new(seed), lines = List<Text>(), bad = List<Int>()
  for at, choice in choices {
    if choice is some(keyword) {
      lines.push(any_line(keyword, edit rng).typed(edit rng))
    } else {
      lines.push(bad_lines[rng.below(bad_lines.size)])
      bad.push(at + 1)
    }
  }

  expect parse_errors(lines.join("\n")).filter_map(error => error.cut(':').0.to_int()) == bad
}

const stray_text: List<Text> = [":", ": x", ">", "<", " -", "x", "\r", "\u{1b}[2J", "\u{202e}"]

test "whatever spoils a line, its error has all of its names, and is safe to print" (
  keyword: typist.Keyword,
  stray_byte: u8,
  seed: u64,
) {
  var rng = random.new(seed)
  line = any_line(keyword, edit rng)
  typed = line.typed(edit rng).into_bytes()
  for stray in stray_text.map(it => copy it.bytes) + [[stray_byte]] {
    for at in 0..=typed.size {
      // A name that's cut in two is no longer on the line, and nor is what follows a line break.
      if (typed.get(at) is some(next) and next.is_digit()) or stray.has('\n') { continue }

      for error in parse_errors(concat([typed[..at], stray, typed[at..]])) {
        expect line.parts().all(part => error.lower_ascii().contains("p{part}"))
        expect not error.chars.any(char => char.is_unsafe_to_print())
      }
    }
  }
}
