import ./notation

fn plan_of(input: Str) -> Plan { resolve(notation.parse(input)) }

fn errors_in(input: Str) -> List<Text> {
  _ = plan_of(input) catch e { return e.problems.map(it => "{it.line}: {it.message}") }
  []
}

test "a name can be used above its declaration, and in another case" {
  plan = plan_of("d A: crack\nj a > POT\nc a\no pot\ns a b")
  expect plan.parts.map(part => "{part.name.text} {part.is_traversed}")
    == ["pot false", "a true", "b false"]
  expect plan.joins == [Join { from: 1, to: 0, line: 2 }]
  expect plan.defects == [Defect { section: 1, description: "crack", line: 1 }]
}

test "a repeated join is one join, but its reverse is another" {
  expect plan_of("s a b\nj a > b\nj b < a\nj b > a").joins
    == [Join { from: 0, to: 1, line: 2 }, Join { from: 1, to: 0, line: 4 }]
}

test "a name is declared only once" {
  expect errors_in("s a\no A\ns b b")
    == ["2: A is already declared on line 1", "3: b is already declared on line 3"]
}

test "an undeclared name is reported once on each line that has it" {
  expect errors_in("d x: crack\ns a b\nj a > x > b\nc x")
    == [1, 3, 4].map(line => "{line}: x isn't declared as a section or an outlet")
}

test "an outlet can't be used as a section" {
  expect errors_in("o pot\ns a\nj pot > a\nc pot\nd pot: cracked") == [
    "3: pot is an outlet, so arrows can only point toward it",
    "4: pot is an outlet, and a cam line can only name sections",
    "5: pot is an outlet, and a defect can only be in a section",
  ]
}
