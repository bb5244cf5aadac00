import random
import server/scenarios
import ./helpers { errors_in }
import ./main { expect_refusal }

const flue = "o pot\ns a b\nj a > b > pot\n"

test "a defect is accepted whether the cam line comes before it or after it" {
  expect errors_in(flue + each("c a\nd a: crack", "d a: crack\nc a")).is_empty()
}

test "a defect is refused where the camera didn't go, even next to where it did" {
  expect errors_in(flue + "c b\nd a b: soot\n# c a\nd a: crack") == [5, 7].map(
    line => "{line}: a has a defect, but no cam line says that the camera went through it"
  )
}

test "a mistyped line is reported without the errors that it would cause" {
  expect errors_in(flue + "c a >\nd a: crack").size == 1
  expect errors_in(flue + "c aa\nd a: crack") == ["4: aa isn't declared as a section or an outlet"]
}

test "a section that's joined to nothing is reported at its declaration" {
  expect errors_in(flue + "s c") == ["4: c leads to no outlet: no join leads on from c"]
}

test "a run that's cut off gets one error, at the section where it stops" {
  expect errors_in(flue + "s c d\ns e\ns f\nj c d > e") == [
    "5: c, d, e lead to no outlet: no join leads on from e",
    "6: f leads to no outlet: no join leads on from f",
  ]
}

test "a junction that's cut off is refused, beside a flue that's in order" with scenarios {
  input = "o pot\ns stack\nj stack > pot\ns range stove\ns gather\nj range stove > gather\n"
  expect_refusal(input, ["5: range, stove, gather lead to no outlet: no join leads on from gather"])
}

test "a section whose arrow points the wrong way leads nowhere" {
  expect errors_in(flue + "s c\nj a > c") == ["4: c leads to no outlet: no join leads on from c"]
}

test "a section may lead to two outlets, and an outlet may have no sections" {
  expect errors_in(flue + each("o vent\nj a > vent", "o vent")).is_empty()
}

test "notes with nothing in them are refused" {
  expect errors_in(each("", "# to do\n")) == ["1: the notes declare no outlet and no section"]
}

test "notes that are all comments are refused at line 1" with scenarios {
  input = "# 14 Mill Lane\n\n# nothing typed yet\n"
  expect_refusal(input, ["1: the notes declare no outlet and no section"])
}

test "a loop is reported on the line that completes it, with its sections and their lines" {
  expect errors_in(flue + "s c\nj b > c\nj c > a")
    == ["6: the joins on lines 3, 5, 6 form a loop: c > a > b > c"]
}

test "the smallest loops have one section and two" {
  expect errors_in(flue + "j a > a") == ["4: the joins on this line form a loop: a > a"]
  expect errors_in(flue + "j b > a") == ["4: the joins on lines 3, 4 form a loop: b > a > b"]
}

test "a flue that splits and comes together again is a loop, even at its outlet" {
  expect errors_in(flue + "s c\nj a > c > pot")
    == ["5: the joins on lines 3, 5 form a loop: c > pot < b < a > c"]
}

test "a flue that splits and comes together below its outlet is refused" with scenarios {
  input = """
    o pot
    s hearth left right stack
    j hearth > left > stack > pot
    j hearth > right
    j right > stack

    """
  error = "5: the joins on lines 3, 4, 5 form a loop: right > stack < left < hearth > right"
  expect_refusal(input, [error])
}

test "two routes that share their top aren't a loop" {
  expect errors_in(flue + "s c\nj c > b > pot").is_empty()
}

test "loops, stranded sections and unseen defects are all reported at once" {
  expect errors_in(flue + "d a: crack\ns c d\nj c > d > c") == [
    "4: a has a defect, but no cam line says that the camera went through it",
    "5: c, d lead to no outlet",
    "6: the joins on this line form a loop: d > c > d",
  ]
}

test "a long loop is spelled out once, and one that shares its joins is cut short" {
  names = List.filled_by(30, at => "s{at}")
  chain = names.join(" > ")
  expect errors_in("o pot\ns {names.join(" ")}\nj {chain} > pot\nj s29 > s0\nj s0 > pot") == [
    "4: the joins on lines 3, 4 form a loop: s29 > {chain}",
    "5: the joins on lines 3, 5 are part of a loop: "
      + "s0 > pot … {names[..=20].reversed().join(" < ")}",
  ]
}

test "a long flue whose every section is also joined to the outlet doesn't flood me with errors" {
  var notes = "o s0\n"
  for at in 1..=1000 { notes += "s s{at}\nj s{at} > s{at - 1}\n" }
  for at in 2..=1000 { notes += "j s{at} > s0\n" }

  errors = errors_in(notes)
  expect errors.size == 999
  expect errors.sum(error => error.size) < 20 * notes.size
}

// How far up the list of parts a join may go. A short reach makes long flues.
table Reach | parts: Int {
  next      | 1
  near      | 4
  far       | 100
  anywhere  | 1000
}

test "however the joins are tangled, the errors grow no faster than the notes" (
  flue_reach: Reach,
  extra_reach: Reach,
  has_outlet: Bool,
  seed: u64,
) {
  var rng = random.new(seed), notes = if has_outlet { "o p0\n" } else { "s p0\n" }
  for part in 1..=1000 {
    notes += "s p{part}\nj p{part} > p{rng.between(max(part - flue_reach.parts, 0), part - 1)}\n"
  }

  for part in 1..=1000 {
    notes += "j p{part} > p{rng.between(max(part - extra_reach.parts, 0), part)}\nd p{part}: crack\n"
  }

  expect Survey.from_notes(notes) fails BadNotes { problems }
    and problems.sum(problem => problem.message.size) < 10 * notes.size
}

// The camera missed 0-0.5, 1.2-3.7 and 4-4.5.
const rise = "o pot\ns rise =4.5\nj rise > pot\nc rise @0.5-1 ^0.5-0.8\nc rise @1-1.2\n"

test "a defect is accepted within what the camera saw, ends included, across runs that touch" {
  expect errors_in(rise + "d rise {each("@0.5", "@1.2", "@0.5-1.2", "^0.5-0.8")}: crack").is_empty()
}

test "a defect that the camera didn't wholly see gets the lowest missed stretch in its way" {
  (measure, place, missed) = each(
    ("", "with no position", "0-0.5"),
    ("@0", "0 m up", "0-0.5"),
    ("^0", "4.5 m up", "4-4.5"),
    ("@1.21", "1.21 m up", "1.2-3.7"),
    ("@0.5-4.5", "0.5-4.5 m up", "1.2-3.7"),
    ("@1.2-3.7", "1.2-3.7 m up", "1.2-3.7"),
    ("@3.7-4.01", "3.7-4.01 m up", "4-4.5"),
  )
  expect errors_in(rise + "d rise {measure}: crack")
    == ["6: rise has a defect {place}, but the camera missed {missed} m up"]
}

test "a defect beyond where the camera stopped, or a bad measure, is refused" with scenarios {
  (input, error) = each(
    (
      "o pot\ns rise =4.5\nj rise > pot\nd rise @1-4: crack\nc rise @0-1.2 ^0-0.8\n",
      "4: rise has a defect 1-4 m up, but the camera missed 1.2-3.7 m up",
    ),
    (
      "o pot\ns rise =4.5\nj rise > pot\nc rise @0-3.8\nd rise: crack at 4.2 m\n",
      "5: rise has a defect with no position, but the camera missed 3.8-4.5 m up",
    ),
    (
      "o pot\ns rise =4.5\ns bend\nj bend > rise > pot\nc rise ^0-4.51\nc bend\n",
      "5: ^0-4.51 doesn't fit, since rise is only 4.5 m long",
    ),
    (
      "o pot\ns rise =4.5\nj rise > pot\nc rise\nd rise @1,5: crack\n",
      `5: can't read "d rise @1,5: crack": "5" comes after a measure; `
        + "put the names first, and write a number as 1.5",
    ),
  )
  expect_refusal(input, [error])
}

test "a position doesn't get a defect into a section that the camera never entered" {
  expect errors_in("o pot\ns a =2\nj a > pot\nd a {each("@0", "@1", "^0")}: crack")
    == ["4: a has a defect, but no cam line says that the camera went through it"]
}

test "a measure that doesn't fit is reported with the names, and before an unseen defect" {
  expect errors_in(rise + "d rise: soot\nd rise @5: crack\nc x") == [
    "7: @5 doesn't fit, since rise is only 4.5 m long",
    "8: x isn't declared as a section or an outlet",
  ]
}
