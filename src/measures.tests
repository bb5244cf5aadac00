// The rules for typing measures, and then for a colon that's typed for a decimal point.
import server/scenarios
import ./helpers { all_texts, chars_between, parse_errors }
import ./main { expect_diagram, expect_refusal }
import ./notation { parse }
import ./units { span_in_metres }

test "a number has one to three digits, and then perhaps a point and one or two more" {
  expect ["0", "4", "4.5", "04.50", "0.05", "007", "999.99"].map(it => parse_metres(it))
    == [0, 400, 450, 450, 5, 700, 99_999]

  bad = each("", ".", "4.", ".5", "1000", "0001", "4.500", "1.2.3", "+4", "-4", "4.-5", "1e2", "٤")
  expect parse_metres(bad) is none
}

test "a length follows a section line's names, and applies to each of them" {
  notes = parse("s a b{each(" ", ",", " , ", "\u{a0}")}=4.5: brick =2\ns c=3 # =1")
  expect notes.declarations.map(it => (it.name.text, it.length, it.description))
    == [("a", 450, "brick =2"), ("b", 450, "brick =2"), ("c=3", none, "")]
}

test "a defect has a point or a stretch, from either end, and the signs are ordinary elsewhere" {
  point = Measure { from: :bottom, span: Span { low: 120, high: 120 } }
  stretch = Measure { from: :top, span: Span { low: 20, high: 50 } }
  notes = parse("d a b @1.2: nest\nd a,^0.2-0.5:crack\nd f@2 f^2: soot @2")
  expect notes.defects.map(it => (it.section.text, it.measure, it.description)) == [
    ("a", point, "nest"),
    ("b", point, "nest"),
    ("a", stretch, "crack"),
    ("f@2", none, "soot @2"),
    ("f^2", none, "soot @2"),
  ]
}

test "each name on a cam line gets all of its stretches" {
  notes = parse("c a b @0-0.3, ^0-2.20 # @5-6\nc f@2")
  expect notes.cams.map(it => it.runs.map(run => "{run.from} {span_in_metres(run.span)}"))
    == [["bottom 0-0.3", "top 0-2.2"], ["bottom 0-0.3", "top 0-2.2"], []]
}

const bad_number = "isn't a measure; a number of metres has one to three digits, "
  + "and then perhaps a point and one or two more"

const late_name = "comes after a measure; put the names first, and write a number as 1.5"
const one_length = `a section line's only measure is one length, as in "s rise =4.5"`

const bad_measures: List<(Text, Text)> = [
  ("s a =0.00", "a length has to be above zero"),
  ("s a =", `"=" ` + bad_number),
  ("s a =1000", `"=1000" ` + bad_number),
  ("s a =4m", `"=4m" ` + bad_number),
  ("s a =1-2", `"=1-2" ` + bad_number),
  ("s a =4,5", `"5" ` + late_name),
  ("s a =4 b", `"b" ` + late_name),
  ("s =4 a", `"a" ` + late_name),
  ("s =4", `"section" needs a name after it`),
  ("s a =4 =4", one_length),
  ("s a @1-2", one_length),
  ("s a =4 ^1", one_length),
  ("d a =4: x", "only a section line can have a length"),
  ("d a @1 ^1: x", "a defect line takes only one point or stretch"),
  ("d a @1,5: x", `"5" ` + late_name),
  ("d a @1 - 2: x", `"-" ` + late_name),
  ("d a @: x", `"@" ` + bad_number),
  ("d a @-1: x", `"@-1" ` + bad_number),
  ("d a ^1-: x", `"^1-" ` + bad_number),
  ("d a @1-2-3: x", `"@1-2-3" ` + bad_number),
  ("d a @1-^2: x", `"@1-^2" ` + bad_number),
  ("d a @1-1.0: x", `"@1-1.0" isn't a stretch; its first number has to be the smaller`),
  ("d a ^2-1: x", `"^2-1" isn't a stretch; its first number has to be the smaller`),
  ("c a @0-1 ^2", `"^2" is a point, and a cam line takes stretches, as in "c rise @0-1.2"`),
  ("c a @0-1 b", `"b" ` + late_name),
  ("c a =4", "only a section line can have a length"),
  ("c @0-1", `"cam" needs a name after it`),
  ("o a =4", "an outlet line takes no measures"),
  ("j a > b =4", `"=4" isn't a name; a name starts with a letter or a digit`),
]

test "a measure that's mistyped or out of place makes a line that can't be read" {
  (line, reason) = each(bad_measures)
  expect parse_errors(line) == ["1: can't read \"{line}\": {reason}"]
}

// The shapes of a number, with a 9 for each digit.
const number_shapes: List<Text> = ["9", "99", "999"].flat_map(it => ["{it}", "{it}.9", "{it}.99"])

test "every short word after a sign is read exactly when the notation allows it there" {
  (start, end) = each(("o a", ""), ("s a", ""), ("j a > b", ""), ("c a", ""), ("d a", ": x"))
  sign = each("=", "@", "^")
  for rest in all_texts(["0", "1", ".", "-"], 6) {
    numbers = rest.split('-').list()
    is_well_formed = numbers.all(it => number_shapes.has(it.replace("0", "9").replace("1", "9")))
    values = numbers.filter_map(it => it.to_float())
    is_allowed = is_well_formed and match (start[..1], sign, values[..]) {
      ("s", "=", [length]) => length > 0.0
      ("c" | "d", "@" | "^", [low, high]) => low < high
      ("d", "@" | "^", [_]) => true
      else => false
    }

    expect parse_errors("{start} {sign}{rest}{end}").is_empty() == is_allowed
  }
}

test "a colon that's typed for a point is refused, with both cures" with scenarios {
  (input, number, line, measure) = each(
    ("o pot\ns a =4\nj a > pot\nc a @0-1\nd a @1:50: crack\n", 5, "d a @1:50: crack", "@1"),
    ("o pot\ns a =4:50\nj a > pot\nc a @0-4\n", 2, "s a =4:50", "=4"),
  )
  error = "{number}: can't read \"{line}\": \"{measure}\" runs into a colon and a digit; "
    + "write a point, or put a space after the colon"
  expect_refusal(input, [error])
}

test "any other colon starts a text, even beside a measure or a digit" with scenarios {
  input = """
    o pot
    s a =4: 9 in brick
    s f@2:6 in steel
    j f@2 > a > pot
    # end\u{200b}
    \u{feff}c a f@2
    d a @1:crack, seen at 10:30
    d a @2 :50 mm gap

    """
  stdout = """
    ▲ OUTLET pot
    │
    █ a    inspected, 4 m     9 in brick
    █        ✗ DEFECT 2 m up  50 mm gap
    █        ✗ DEFECT 1 m up  crack, seen at 10:30
    █ f@2  inspected          6 in steel
    2 sections, all inspected, 2 defects recorded
    4 m seen of 4 m measured, 1 section not measured

    """
  expect_diagram(input, stdout)
}

// A line's measure has a _ where its decimal point goes.
const lines_with_a_point: List<Text> = [
  "s a =4_50",
  "s a b,=0_5: brick",
  "c a @0-1_50",
  "c a @0_5-2 ^1-2",
  "c a @0-1 ^1-1_05",
  "d a @1_50: crack",
  "d a\u{a0}^1_5-2:crack",
  "d a @0.5-12_9: 2 cracks",
]

test "no other character that's typed for a point lets a line be read with another number" {
  line = each(lines_with_a_point)
  expect parse_errors(line.replace("_", ".")).is_empty()

  for slip in chars_between(0, 0x3100) {
    // These can make another good measure, which nobody could tell from the one that was meant.
    if slip is '.' | '-' | '0'..='9' { continue }

    expect not parse_errors(line.replace("_", "{slip}")).is_empty()
  }
}

test "a text that starts with a digit needs a space by its colon, even if the measure has its point" {
  [error] = parse_errors("Section p6 =1.05:1.5 m of old liner") else panic("one error")
  expect error.ends_with("put a space after the colon")
  expect parse("s p6 =1.05: 1.5 m of old liner").declarations[0].description == "1.5 m of old liner"
}

const good_measures: List<Text> = ["=4", "=0.5", "@1", "^0", "@0-1", "^1-2.5"]

test "a colon gets the error about a point just when it's between a measure and a digit" {
  start = each("s a", "c a", "d a", "d a: x", "c a #", "c a @0-1 #")
  measure = each(good_measures + ["2", "@", "=4m", "@1-"])
  pieces: List<Text> = ["", " ", ",", "\t", "\u{a0}"]
  for left in pieces {
    for right in pieces {
      for text in ["0", "9: x", "x", ".5", "٥", " 5", "\t5", ":5", ""] {
        is_slip = start.size == 3
          and not left.is_empty()
          and good_measures.has(measure)
          and right.is_empty()
          and text is "0" | "9: x"
        errors = parse_errors("{start}{left}{measure}{right}:{text}")
        expect errors.any(it => it.ends_with("write a point, or put a space after the colon"))
          == is_slip
      }
    }
  }
}
