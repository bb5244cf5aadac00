// Types up the model's houses, and compares the program's diagrams and errors with the model's.
import random { Rng }
import ./diagram
import ./model/feet
import ./model/house { Defect, House, Mark, Step, defect_text, outlet_count }
import ./model/reader { facts_drawn, joins_spelled_in, parts_named_in, rows_of }
import ./problems { Problem }
import ./survey { Survey }
import ./typist { Page }

// The loop in the message has to be made of the house's joins. The message lists the line where
// each was first typed, and is reported on the last of those. It may skip one part, but only once
// it has repeated 20 joins that were `shown` by earlier errors.
fn expect_real_loop(house: House, page: Page, problem: Problem, edit shown: Set<(Int, Int)>) {
  (place, some(spelled)) = problem.message.cut(':') else panic("the loop comes after a colon")
  stops = parts_named_in(spelled)
  chains = spelled.split_text("…").map(chain => joins_spelled_in(chain))
  joins = chains.flat_map(chain => chain)
  repeats = joins.count(join => shown.has(join))
  shown.extend(joins)
  if place.ends_with("form a loop") {
    expect chains.size == 1 and repeats <= 20
  } else {
    expect chains.size == 2 and repeats == 20
  }

  expect stops.first() == stops.last() and Set.of(joins).size == joins.size
  expect joins.all(join => house.joins.has(join))

  first_lines = joins.filter_map(
    join => page.lines.keys().first_where(number => page.lines[number].joins().has(join))
  )
  listed = place.split_in(ascii_set(" ,")).filter_map(word => word.to_int())
  expect problem.line == first_lines[0] and problem.line == first_lines.max()
  expect Set.of(first_lines) == Set.of(if listed.is_empty() { [problem.line] } else { listed })
}

// The error names one whole group and then its dead ends, each in the order of their declarations.
fn expect_real_group(house: House, page: Page, problem: Problem) {
  (named, reason) = problem.message.cut(':')
  members = house.cut_off_with(parts_named_in(named)[0])
  declarations = page.lines.values().filter(line => line.keyword == :section)
  group = declarations.flat_map(line => line.parts()).filter(part => members.has(part))
  dead_ends = group.filter(part => not house.joins.keys().any(join => join.0 == part))

  expect parts_named_in(named) == group and parts_named_in(reason else "") == dead_ends
  expect page.lines[problem.line].keyword == :section
  expect page.lines[problem.line].parts().has(dead_ends.first() else group[0])
}

fn expect_right_errors(house: House, page: Page, problems: [Problem]) {
  expect problems.map(problem => problem.line).is_sorted()

  var stranded = List<Int>(), unseen = List<Text>(), looped = Set<(Int, Int)>()
  for problem in problems {
    line = page.lines[problem.line]
    if problem.message.contains("a loop:") {
      expect_real_loop(house, page, problem, edit looped)
    } else if problem.message.contains("to no outlet") {
      expect_real_group(house, page, problem)
      stranded.extend(parts_named_in(problem.message.cut(':').0))
    } else {
      [section] = parts_named_in(problem.message) else panic("a defect is in one section")
      expect line.keyword == :defect and line.parts().has(section)
      ending = problem.message.cut_text("the camera ").1 else panic("it's about the camera")
      unseen.push("p{section} {line.text} {ending}")
    }
  }

  vented = house.leading_to([0, 1])
  expect looped.is_empty() == not house.has_loop()
  expect stranded.sorted() == house.sections().filter(section => not vented.has(section))

  var objections = List<Text>()
  for at, defect in house.defects {
    if house.objection(defect) is some(ending) {
      objections.push("p{defect.section} {defect_text(at)} {ending}")
    }
  }

  expect unseen.sorted() == objections.sorted()
}

fn expect_agreement(house: House, seed: u64) {
  var rng = random.new(seed)
  page =
    typist.type_up(typist.shuffled_and_merged(house.single_lines(edit rng), edit rng), edit rng)
  accepted = Survey.from_notes(page.text) catch e {
    expect not e.problems.is_empty()
    return expect_right_errors(house, page, e.problems)
  }

  expect_right_errors(house, page, [])
  in_metres = diagram.draw(accepted, :metres)
  expect rows_of(diagram.draw(accepted, :feet)) == feet.in_feet(rows_of(in_metres))

  drawings = in_metres.split_text("\n\n").map(it => "{it}").sorted()
  expect drawings.size == outlet_count
  for outlet, drawing in drawings {
    drawn = drawing.lines()
    totals = house.totals_below(outlet)
    expect drawn[0] == "▲ OUTLET p{outlet}{house.suffix(outlet)}"
    expect facts_drawn(rows_of(drawing)[1..drawn.size - totals.size], outlet)
      == house.facts_below(outlet)
    expect drawn.last_items(totals.size).join("\n") == totals.join("\n")
  }
}

test "every way of joining three sections and two outlets agrees with the model" {
  for choice in 0..1 << 15 {
    var house = House {
      part_count: 5,
      wholly_seen: Set.of([2, 3]),
      defects: [Defect { section: 3 }],
    }

    for bit in 0..15 {
      if ((choice >> bit) & 1) == 1 { house.joins.add((outlet_count + bit / 5, bit % 5)) }
    }

    expect_agreement(house, u64(choice))
  }
}

test "larger houses agree with the model after each step, in any order of lines" (
  steps: List<Step>,
  seed: u64,
) {
  var house = House { part_count: 3, joins: Set.of([(2, 0)]) }
  for step in steps {
    // A step that could spoil the notes is tried on a copy, so the house goes on growing.
    var changed = house
    changed.apply(step)
    expect_agreement(changed, seed)
    if step is :extend(_, _) | :extend_and_find_defects(_, _) { house = changed }
  }
}

test "houses with several mistakes agree with the model" (steps: List<Step>, seed: u64) {
  var house = House { part_count: 3, joins: Set.of([(2, 0)]) }
  for step in steps { house.apply(step) }
  expect_agreement(house, seed)
}

// Picks among few places, so that marks often touch, overlap or reach an end.
fn any_mark(length: Int, edit rng: Rng) -> Mark {
  places = [0, 1, length / 3, length / 2, length / 2 + 1, length - 1, length]
  first = places[rng.below(places.size)]
  second = places[rng.below(places.size)]
  Mark { low: min(first, second), high: max(first, second), is_typed_from_top: rng.chance(0.5) }
}

test "measured houses agree with the model, wherever a defect is put" (seed: u64) {
  var rng = random.new(seed), house = House { part_count: 3, joins: Set.of([(2, 0)]) }
  for _ in 0..rng.below(5) { _ = house.add_section(u8(rng.below(256))) }
  if rng.chance(0.5) and house.leading_to([1]).size == 1 { house.joins.add((2, 1)) }

  for section in house.sections() {
    if rng.chance(0.2) { house.wholly_seen.add(section) }
    length = rng.choice([1, 2, 30, 105, 300, 370]) else panic("lengths")
    if rng.chance(0.2) { continue }

    house.lengths[section] = length
    for _ in 0..rng.below(6) {
      run = any_mark(length, edit rng)
      if run.low < run.high { house.runs.push((section, run)) }
    }
  }

  expect_agreement(house, seed)
  for _ in 0..10 {
    // A defect that's refused is tried on a copy, so the house stays good.
    var defect = Defect { section: rng.between(outlet_count, house.part_count - 1) }
    if rng.chance(0.8) and house.lengths.get(defect.section) is some(length) {
      defect.mark = any_mark(length, edit rng)
    }

    changed = House { ..house, defects: house.defects + [defect] }
    expect_agreement(changed, seed)
    if changed.objection(defect) is none { house = changed }
  }
}

// A tenth of a foot is about 3 cm, so these put each end on either side of one, and close together.
test "every way of seeing a section's top 8 cm agrees with the model, with every defect there" {
  bottom = each(0, 31, 32, 98)
  for choice in 0..1 << 8 {
    var house = House { part_count: 3, joins: Set.of([(2, 0)]) }
    house.lengths[2] = bottom + 8
    if bottom > 0 { house.runs.push((2, Mark { low: 0, high: bottom })) }
    for bit in 0..8 {
      low = bottom + bit
      if ((choice >> bit) & 1) == 1 { house.runs.push((2, Mark { low, high: low + 1 })) }
    }

    for low in bottom..=bottom + 8 {
      for high in low..=bottom + 8 {
        mark = Mark { low, high }
        if mark.halves().all(half => house.has_seen(2, half)) {
          house.defects.push(Defect { section: 2, mark })
        }
      }
    }

    expect_agreement(house, u64(choice))
  }
}

test "long loops that overlap agree with the model" (seed: u64) {
  var rng = random.new(seed), house = House { part_count: 62 }
  for section in house.sections() { house.joins.add((section, section - 1)) }
  for _ in 0..5 { house.joins.add((rng.between(2, 61), rng.between(1, 61))) }
  expect_agreement(house, seed)
}
