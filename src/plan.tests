import server/scenarios
import ./helpers { errors_in }
import ./main { expect_refusal }
import ./notation

fn plan_of(input: Str) -> Plan { resolve(notation.parse(input)) }

test "a name can be used above its declaration, and in another case" {
  plan = plan_of("d A: crack\nj a > POT\nc a\no pot\ns a b")
  expect plan.parts.map(part => "{part.name.text} {part.is_entered}")
    == ["pot false", "a true", "b false"]
  expect plan.joins == [Join { from: 1, to: 0, line: 2 }]
  expect plan.defects == [Defect { section: 1, span: none, description: "crack", line: 1 }]
}

test "a repeated join is one join, but its reverse is another" {
  expect plan_of("s a b\nj a > b\nj b < a\nj b > a").joins
    == [Join { from: 0, to: 1, line: 2 }, Join { from: 1, to: 0, line: 4 }]
}

test "a name is declared only once" {
  expect errors_in("s a\no A\ns b b")
    == ["2: A is already declared on line 1", "3: b is already declared on line 3"]
}

test "a section can't have an outlet's name, even in another case" with scenarios {
  expect_refusal("o pot\ns stack\nj stack > pot\ns POT\n", ["4: POT is already declared on line 1"])
}

test "an undeclared name is reported once on each line that has it" {
  expect errors_in("d x: crack\ns a b\nj a > x > b\nc x")
    == [1, 3, 4].map(line => "{line}: x isn't declared as a section or an outlet")
}

test "an outlet can't be used as a section" {
  expect errors_in("o pot\ns a\nj pot > a\nc pot\nd pot: cracked") == [
    "3: pot is an outlet, so arrows can only point toward it",
    "4: pot is an outlet, and a cam line can only name sections",
    "5: pot is an outlet, and a defect can only be in a section",
  ]
}

test "a defect's measure is turned into a span above each section's own bottom" {
  plan = plan_of("d a b ^0.2-0.5: x\nd a @3: x\nd b ^2: x\ns a =3\ns b =2")
  expect plan.defects.map(it => it.span.map(span => span_in_metres(span)))
    == ["2.5-2.8", "1.5-1.8", "3", "0"]
}

test "a defect has to fit each of its sections" {
  expect errors_in("s a =3\ns b =2\ns c\nd a b b ^1-2.01: x\nd c @0: x") == [
    "4: ^1-2.01 doesn't fit, since b is only 2 m long",
    `5: @0 doesn't fit, since c has no length; give it one on line 3, as in "s rise =4.5"`,
  ]
}

test "a name that isn't a section's gets no second error for its measure" {
  expect errors_in("o pot\nd pot x @1: crack") == [
    "2: pot is an outlet, and a defect can only be in a section",
    "2: x isn't declared as a section or an outlet",
  ]
}

test "a cam line gets one error for each section that its stretches don't fit" {
  expect errors_in("s a =3\ns b =2\ns c\nc a b c\nc a b c @0-1 ^0-2.5 @2-3") == [
    "5: ^0-2.5 doesn't fit, since b is only 2 m long",
    `5: @0-1 doesn't fit, since c has no length; give it one on line 3, as in "s rise =4.5"`,
  ]
}

test "an error spells a name as its line first has it, whichever way the arrows point" {
  (line, error) = each(
    ("j X < a < x", "X isn't declared as a section or an outlet"),
    ("j Maße < MASSE", "Maße isn't declared as a section or an outlet"),
    ("j Pot < a < POT", "Pot is an outlet, so arrows can only point toward it"),
    ("d POT pot: x", "POT is an outlet, and a defect can only be in a section"),
    (
      "d A a @1: x",
      `@1 doesn't fit, since A has no length; give it one on line 2, as in "s rise =4.5"`,
    ),
  )
  expect errors_in("o pot\ns a\n{line}") == ["3: {error}"]
}

test "a name that a line has twice gets one error, spelled as it first is" with scenarios {
  expect_refusal("o pot\ns a =4\nj a > pot\nc a A b B pot POT @0-9\n", [
    "4: b isn't declared as a section or an outlet",
    "4: pot is an outlet, and a cam line can only name sections",
    "4: @0-9 doesn't fit, since a is only 4 m long",
  ])
}
