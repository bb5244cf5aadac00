// Compares the program with a slow, plain model of the spec, which shares no code with it. Parts
// are numbered, with the outlets first, and part 3 is named p3.
import random { Rng }
import ./diagram
import ./notation
import ./plan
import ./problems { BadNotes, Problem }
import ./survey { Survey }
import ./typist { Line, Page }

const outlet_count = 2

data House {
  part_count: Int,
  joins: Set<(Int, Int)> = Set(),
  lengths: Map<Int, Int> = Map(),  // In centimetres.
  wholly_seen: Set<Int> = Set(),   // The sections on a cam line with no stretch.
  runs: List<(Int, Mark)> = [],
  defects: List<Defect> = [],
}

data Defect { section: Int, mark: Mark? = none }

// A point or a stretch, in centimetres from the bottom, and the end that it's typed from.
data Mark { low: Int, high: Int, is_typed_from_top: Bool = false }

fn metres(centimetres: Int) -> Text {
  (F64(centimetres) / 100.0).to_fixed(2).without_trailing_zeros()
}

fn Mark.text(self) -> Text {
  if @low == @high { metres(@low) } else { "{metres(@low)}-{metres(@high)}" }
}

fn Mark.typed(self, length: Int) -> Text {
  from_top = Mark { low: length - @high, high: length - @low }
  if @is_typed_from_top { "^{from_top.text()}" } else { "@{@text()}" }
}

// The model looks at every half centimetre, so it sees a miss between two runs that nearly touch.
fn Mark.halves(self) -> List<Int> { List.filled_by(2 * (@high - @low) + 1, at => 2 * @low + at) }

fn House.is_entered(self, section: Int) -> Bool {
  @wholly_seen.has(section) or @runs.any(run => run.0 == section)
}

fn House.has_seen(self, section: Int, half: Int) -> Bool {
  @wholly_seen.has(section)
    or @runs.any(((it, run)) => it == section and 2 * run.low <= half <= 2 * run.high)
}

// What the camera missed of a section that it entered, from the bottom up.
fn House.missed(self, section: Int) -> List<Mark> {
  length = @lengths.get(section) else return []
  if not @is_entered(section) { return [] }

  Mark { low: 0, high: length }.halves()
    .split_where(half => @has_seen(section, half))
    .filter(stretch => not stretch.is_empty())
    .map(stretch => Mark { low: stretch[0] / 2, high: (stretch[stretch.size - 1] + 1) / 2 })
}

// How the error for a defect has to end, if it gets one.
fn House.objection(self, defect: Defect) -> Text? {
  section = defect.section
  if not @is_entered(section) { return "went through it" }

  mark = defect.mark else Mark { low: 0, high: try @lengths.get(section) }
  half = try mark.halves().first_where(half => not @has_seen(section, half))
  stretch =
    @missed(section).first_where(stretch => stretch.halves().has(half)) else panic("it was missed")
  "missed {stretch.text()} m up"
}

fn House.sections(self) -> List<Int> {
  List.filled_by(@part_count - outlet_count, at => at + outlet_count)
}

// Most of these could be taken for a piece of the drawing, or of the notation.
const descriptions: List<Text> = [
  "",
  "9 in brick, unlined",
  "inspected",
  "NOT INSPECTED",
  "█ p2  inspected",
  "│  ├──┐",
  "✗ DEFECT",
  "brick #3: gap > 5 mm",
  "煙突",
  "1.5 m of old liner",
]

fn House.description(self, part: Int) -> Str {
  descriptions[(part / 2 + @joins.size) % descriptions.size]
}

// What follows the part's name, where it's declared and in an outlet's heading.
fn House.suffix(self, part: Int) -> Text {
  if @description(part).is_empty() { "" } else { ": {@description(part)}" }
}

// Neighbors in the list have the same text, so that one line can record both.
fn defect_text(at: Int) -> Text { "crack {at / 2}" }

// A line for each fact, with a few joins and cam mentions repeated.
fn House.single_lines(self, edit rng: Rng) -> List<Line> {
  var lines = List.filled_by(@part_count, part => Line {
    keyword: if part < outlet_count { :outlet } else { :section },
    groups: [[part]],
    measures: if @lengths.get(part) is some(length) { ["={metres(length)}"] } else { [] },
    text: @description(part),
  })

  for (from, to) in @joins.keys() + @joins.keys().filter(_ => rng.chance(0.2)) {
    line = Line { keyword: :join, groups: [[from], [to]], arrows: [:right] }
    lines.push(if rng.chance(0.5) { line.mirrored() } else { line })
  }

  for section in @wholly_seen.keys() + @wholly_seen.keys().filter(_ => rng.chance(0.2)) {
    lines.push(Line { keyword: :cam, groups: [[section]] })
  }

  for (section, run) in @runs {
    measures: List<Text> = [run.typed(@lengths[section])]
    line = Line { keyword: :cam, groups: [[section]], measures }
    if rng.chance(0.5)
        and lines.find_last_where(it => it.groups == line.groups and it.keyword == :cam) is some(at)
        and not lines[at].measures.is_empty() {
      lines[at].measures += measures
    } else {
      lines.push(line)
    }
  }

  for at, defect in @defects {
    var line = Line { keyword: :defect, groups: [[defect.section]], text: defect_text(at) }
    if defect.mark is some(mark) { line.measures.push(mark.typed(@lengths[defect.section])) }
    lines.push(line)
  }

  lines
}

fn House.leading_to(self, goals: [Int]) -> Set<Int> {
  var found = Set.of(goals)
  for _ in 0..@part_count {
    for (from, to) in @joins {
      if found.has(to) { found.add(from) }
    }
  }

  found
}

// The sections that lead to no outlet and are joined to this one, directly or through each other.
fn House.cut_off_with(self, section: Int) -> List<Int> {
  vented = @leading_to([0, 1])
  var group = Set.of([section])
  for _ in 0..@part_count {
    for (from, to) in @joins {
      if not vented.has(from) and (group.has(from) or group.has(to)) { group.extend([from, to]) }
    }
  }

  group.keys()
}

// Cuts off loose ends until there are none. Only a loop can survive that.
fn House.has_loop(self) -> Bool {
  var left = @joins.keys()
  for _ in 0..@joins.size {
    ends = left.map(join => join.0) + left.map(join => join.1)
    left.retain(
      ((from, to)) => ends.count(end => end == from) > 1 and ends.count(end => end == to) > 1
    )
  }

  not left.is_empty()
}

// What an outlet's diagram has to show, as sorted sentences.
fn House.facts_below(self, outlet: Int) -> List<Text> {
  below = @leading_to([outlet])
  var facts = @joins.filter(((_, to)) => below.has(to)).map(((from, to)) => "p{from} feeds p{to}")
  for section in @sections().filter(it => below.has(it)) {
    var state: Text = if @is_entered(section) { "█ inspected" } else { "░ NOT INSPECTED" }
    for stretch in @missed(section) {
      state = "▒ PARTLY INSPECTED"
      facts.push("p{section} is NOT INSPECTED {stretch.text()} m up")
    }

    if @lengths.get(section) is some(length) { state += ", {metres(length)} m" }
    facts.push("p{section} is {state}: {@description(section)}")
    exits = @joins.filter(((from, _)) => from == section).map(join => join.1).sorted()
    if exits.size > 1 { facts.push("p{section} splits into {exits}") }
  }

  for at, defect in @defects {
    place = if defect.mark is some(mark) { " {mark.text()} m up" } else { "" }
    if below.has(defect.section) { facts.push("p{defect.section} has {defect_text(at)}{place}") }
  }

  facts.sorted()
}

// The last lines of an outlet's diagram.
fn House.totals_below(self, outlet: Int) -> List<Text> {
  below = @leading_to([outlet]).keys().filter(part => part != outlet)
  if below.is_empty() {
    return ["NOT INSPECTED: no section is joined to this outlet"]
  }

  missed = below.count(section => not @is_entered(section))
  partial = below.count(section => not @missed(section).is_empty())
  defects = @defects.count(defect => below.has(defect.section))
  counts: List<Text> = [
    if below.size == 1 { "1 section" } else { "{below.size} sections" },
    if missed == 0 { "" } else { "{missed} NOT INSPECTED" },
    if partial == 0 { "" } else { "{partial} PARTLY INSPECTED" },
    if missed == 0 and partial == 0 { "all inspected" } else { "" },
    if defects == 1 { "1 defect recorded" } else { "{defects} defects recorded" },
  ]
  totals = counts.filter(it => not it.is_empty()).join(", ")

  var measured = 0, seen = 0, unmeasured = below.size
  for section, length in @lengths {
    if not below.has(section) { continue }
    unmeasured -= 1
    measured += length
    for centimetre in 0..length {
      if @has_seen(section, 2 * centimetre + 1) { seen += 1 }
    }
  }

  if measured == 0 { return [totals] }
  ending = match unmeasured {
    0 => ""
    1 => ", 1 section not measured"
    else => ", {unmeasured} sections not measured"
  }

  [totals, "{metres(seen)} m seen of {metres(measured)} m measured{ending}"]
}

// Returns the first column of what's left of a line, and the rest. Two spaces end a column.
fn next_column(text: Str) -> (Str, Str) {
  (column, rest) = text.cut_text("  ")
  (column, (rest else "").trim_start())
}

// The upper and lower ends in a label such as "✗ DEFECT 1-2.5 m up".
fn ends_in(label: Str) -> List<F64> {
  ends = label.split_in(ascii_set(" -")).filter_map(word => word.to_float())
  if ends.is_empty() { [F64.infinity()] } else { [ends[ends.size - 1], ends[0]] }
}

// Reads the same sentences off a diagram, by following its lines as a person would.
fn facts_drawn(lines: [Str], outlet: Int) -> List<Text> {
  // The last part that was drawn in each column, and its wall.
  var above: List<Text> = ["p{outlet}"], wall = "", facts = List<Text>()
  var previous_ends = ends_in("")
  for line in lines {
    var rest = line, column = 0
    while rest.strip_prefix("│  ") is some(inner) { (rest, column) = (inner, column + 1) }

    (drawn, labeled) = next_column(rest)
    (label, text) = next_column(labeled)

    // A section's rows go from the top down, after those that have no position.
    if drawn.words().count() == 2 {
      previous_ends = ends_in("")
    } else if not label.is_empty() {
      expect ends_in(label) <= previous_ends
      previous_ends = ends_in(label)
    }

    match drawn.words().list()[..] {
      ["│"] => above.truncate(column + 1)
      ["├──┐"] => above.push(above[column])
      [own_wall, name] => {
        facts.push("{name} feeds {above[column]}")
        facts.push("{name} is {own_wall} {label}: {text}")
        above[column] = name
        wall = own_wall
      }
      [same] if same == wall and label == "↑ SPLITS" => {
        facts.push("{above[column]} splits into {parts_named_in(text).sorted()}")
      }
      [same] if same == wall and label.strip_prefix("✗ DEFECT") is some(place) => {
        facts.push("{above[column]} has {text}{place}")
      }
      ["░"] if wall == "▒" and text.is_empty() => facts.push("{above[column]} is {label}")
      else => panic("a line that doesn't belong in a diagram: {line}")
    }
  }

  facts.sorted()
}

fn feet(metres_typed: Str) -> F64 { (metres_typed.to_float() else panic("a number")) / 0.3048 }

fn to_tenth(number: F64) -> F64 { (number * 10.0).round() / 10.0 }

// A missed stretch has the nearest tenths too, unless they'd leave some of it looking inspected.
// `top` is its section's printed length. No distance here is a whole tenth of a foot, except 0.
fn place_in_feet(place: Str, is_missed: Bool, top: F64) -> Text {
  (first, second) = place.cut('-')
  (real_low, real_high) = (feet(first), feet(second else first))
  var low = to_tenth(real_low), high = to_tenth(real_high)
  if is_missed and low > real_low { low -= 0.1 }
  if is_missed and high < real_high and high < top { high += 0.1 }

  place_text([low, high])
}

fn place_text(ends: [F64]) -> Text {
  var numbers = ends.map(end => end.to_fixed(1).without_trailing_zeros())
  numbers.dedup()
  numbers.join("-")
}

// The ends of a section's next missed stretch, in labels that lead away from one of its defects.
fn next_missed(labels: [Text]) -> List<F64>? {
  label = try labels.first_where(it => not it.starts_with("✗"))
  if label.ends_with(" up") { ends_in(label) } else { none }
}

// Moves a defect's ends out of the printed stretches around it, unless those overlap.
fn kept_in_view(labels: [Text], at: Size) -> Text {
  if not labels[at].starts_with("✗ DEFECT ") { return labels[at] }

  lowest = next_missed(labels[at..]).map(ends => ends[0]) else 0.0
  highest = next_missed(labels[..at].reversed()).map(ends => ends[1]) else F64.infinity()
  if lowest > highest { return labels[at] }

  "✗ DEFECT {place_text(ends_in(labels[at]).reversed().map(end => end.clamp(lowest, highest)))} ft up"
}

// Converts each distance in a label or in the last line. `top` is kept from a section's own label.
fn converted(label: Str, edit top: F64) -> Text {
  var words = label.words().map(word => "{word}")
  for at in 1..words.size {
    if words[at] != "m" { continue }

    is_position = label.ends_with(" up")
    if not is_position { top = to_tenth(feet(words[at - 1])) }
    words[at - 1] = place_in_feet(words[at - 1], is_position and label.starts_with("NOT"), top)
    words[at] = "ft"
  }

  // Totals that differ in metres have to differ in feet too, unless the first can't be any less.
  if label.words().list()[..] is [seen, "m", "seen", "of", measured, ..]
      and seen != measured
      and words[0] == words[4]
      and words[0] != "0" {
    words[0] = place_text([to_tenth(feet(seen)) - 0.1])
  }

  words.join(" ")
}

// A line's drawing, label and text. The last line is all label.
fn columns_of(line: Str) -> (Text, Text, Text) {
  if line.contains(" seen of ") { return ("", line, "") }

  var rest = line
  while rest.strip_prefix("│  ") is some(inner) { rest = inner }
  (drawn, labeled) = next_column(rest)
  (label, text) = next_column(labeled)
  (line.trim_suffix(rest) + drawn, label, text)
}

// The diagram in feet is the one in metres, line for line, with only its distances converted.
fn expect_same_in_feet(in_metres: Str, in_feet: Str) {
  var top = 0.0
  var expected = in_metres.lines().map(line => columns_of(line))
  labels = expected.map(columns => converted(columns.1, edit top))
  for at in 0..labels.size { expected[at].1 = kept_in_view(labels, at) }

  expect in_feet.lines().map(line => columns_of(line)) == expected
}

fn parts_named_in(text: Str) -> List<Int> {
  text.split_in(ascii_set(" ,:")).filter_map(word => (try word.strip_prefix("p")).to_int())
}

fn joins_spelled_in(chain: Str) -> List<(Int, Int)> {
  stops = parts_named_in(chain)
  arrows = chain.words().filter(word => word == ">" or word == "<")
  List.filled_by(arrows.size, at => if arrows[at] == ">" {
    (stops[at], stops[at + 1])
  } else {
    (stops[at + 1], stops[at])
  })
}

// The loop in the message has to be made of the house's joins. The message lists the line where
// each was first typed, and is reported on the last of those. It may skip one part, but only once
// it has repeated 20 joins that were `shown` by earlier errors.
fn expect_real_loop(house: House, page: Page, problem: Problem, edit shown: Set<(Int, Int)>) {
  (place, some(spelled)) = problem.message.cut(':') else panic("the loop comes after a colon")
  stops = parts_named_in(spelled)
  chains = spelled.split_text("…").map(chain => joins_spelled_in(chain))
  joins = chains.flat_map(chain => chain)
  repeats = joins.count(join => shown.has(join))
  shown.extend(joins)
  if place.ends_with("form a loop") {
    expect chains.size == 1 and repeats <= 20
  } else {
    expect chains.size == 2 and repeats == 20
  }

  expect stops.first() == stops.last() and Set.of(joins).size == joins.size
  expect joins.all(join => house.joins.has(join))

  first_lines = joins.filter_map(
    join => page.lines.keys().first_where(number => page.lines[number].joins().has(join))
  )
  listed = place.split_in(ascii_set(" ,")).filter_map(word => word.to_int())
  expect problem.line == first_lines[0] and problem.line == first_lines.max()
  expect Set.of(first_lines) == Set.of(if listed.is_empty() { [problem.line] } else { listed })
}

// The error names one whole group and then its dead ends, each in the order of their declarations.
fn expect_real_group(house: House, page: Page, problem: Problem) {
  (named, reason) = problem.message.cut(':')
  members = house.cut_off_with(parts_named_in(named)[0])
  declarations = page.lines.values().filter(line => line.keyword == :section)
  group = declarations.flat_map(line => line.parts()).filter(part => members.has(part))
  dead_ends = group.filter(part => not house.joins.keys().any(join => join.0 == part))

  expect parts_named_in(named) == group and parts_named_in(reason else "") == dead_ends
  expect page.lines[problem.line].keyword == :section
  expect page.lines[problem.line].parts().has(dead_ends.first() else group[0])
}

fn expect_right_errors(house: House, page: Page, problems: [Problem]) {
  expect problems.map(problem => problem.line).is_sorted()

  var stranded = List<Int>(), unseen = List<Text>(), looped = Set<(Int, Int)>()
  for problem in problems {
    line = page.lines[problem.line]
    if problem.message.contains("a loop:") {
      expect_real_loop(house, page, problem, edit looped)
    } else if problem.message.contains("to no outlet") {
      expect_real_group(house, page, problem)
      stranded.extend(parts_named_in(problem.message.cut(':').0))
    } else {
      [section] = parts_named_in(problem.message) else panic("a defect is in one section")
      expect line.keyword == :defect and line.parts().has(section)
      ending = problem.message.cut_text("the camera ").1 else panic("it's about the camera")
      unseen.push("p{section} {line.text} {ending}")
    }
  }

  vented = house.leading_to([0, 1])
  expect looped.is_empty() == not house.has_loop()
  expect stranded.sorted() == house.sections().filter(section => not vented.has(section))

  var objections = List<Text>()
  for at, defect in house.defects {
    if house.objection(defect) is some(ending) {
      objections.push("p{defect.section} {defect_text(at)} {ending}")
    }
  }

  expect unseen.sorted() == objections.sorted()
}

fn expect_agreement(house: House, seed: u64) {
  var rng = random.new(seed)
  page =
    typist.type_up(typist.shuffled_and_merged(house.single_lines(edit rng), edit rng), edit rng)
  accepted = Survey.from_notes(page.text) catch e {
    expect not e.problems.is_empty()
    return expect_right_errors(house, page, e.problems)
  }

  expect_right_errors(house, page, [])
  in_metres = diagram.draw(accepted, :metres)
  expect_same_in_feet(in_metres, diagram.draw(accepted, :feet))
  drawings = in_metres.split_text("\n\n").map(it => "{it}").sorted()
  expect drawings.size == outlet_count
  for outlet, drawing in drawings {
    drawn = drawing.lines()
    totals = house.totals_below(outlet)
    expect drawn[0] == "▲ OUTLET p{outlet}{house.suffix(outlet)}"
    expect facts_drawn(drawn[1..drawn.size - totals.size], outlet) == house.facts_below(outlet)
    expect drawn.last_items(totals.size).join("\n") == totals.join("\n")
  }
}

test "every way of joining three sections and two outlets agrees with the model" {
  for choice in 0..1 << 15 {
    var house = House {
      part_count: 5,
      wholly_seen: Set.of([2, 3]),
      defects: [Defect { section: 3 }],
    }

    for bit in 0..15 {
      if ((choice >> bit) & 1) == 1 { house.joins.add((outlet_count + bit / 5, bit % 5)) }
    }

    expect_agreement(house, u64(choice))
  }
}

// The first two steps keep the notes good, and the others may spoil them.
type Step =
  | extend(onto: u8, is_seen: Bool)
  | extend_and_find_defects(onto: u8, count: Few)
  | add_unjoined
  | add_join(from: u8, to: u8)
  | add_defect(section: u8)

type Few = Int where 1 <= it <= 3

fn House.add_section(edit self, onto: u8) -> Int {
  @joins.add((@part_count, Int(onto) % @part_count))
  @part_count += 1
  @part_count - 1
}

fn House.apply(edit self, step: Step) {
  sections = @sections()
  match step {
    :extend(onto, is_seen) => {
      section = @add_section(onto)
      if is_seen { @wholly_seen.add(section) }
    }
    :extend_and_find_defects(onto, count) => {
      section = @add_section(onto)
      @wholly_seen.add(section)
      @defects.grow_by(count, Defect { section })
    }
    :add_unjoined => @part_count += 1
    :add_join(from, to) => {
      @joins.add((sections[Int(from) % sections.size], Int(to) % @part_count))
    }
    :add_defect(section) =>
      @defects.push(Defect { section: sections[Int(section) % sections.size] })
  }
}

test "larger houses agree with the model after each step, in any order of lines" (
  steps: List<Step>,
  seed: u64,
) {
  var house = House { part_count: 3, joins: Set.of([(2, 0)]) }
  for step in steps {
    // A step that could spoil the notes is tried on a copy, so the house goes on growing.
    var changed = house
    changed.apply(step)
    expect_agreement(changed, seed)
    if step is :extend(_, _) | :extend_and_find_defects(_, _) { house = changed }
  }
}

test "houses with several mistakes agree with the model" (steps: List<Step>, seed: u64) {
  var house = House { part_count: 3, joins: Set.of([(2, 0)]) }
  for step in steps { house.apply(step) }
  expect_agreement(house, seed)
}

// Picks among few places, so that marks often touch, overlap or reach an end.
fn any_mark(length: Int, edit rng: Rng) -> Mark {
  places = [0, 1, length / 3, length / 2, length / 2 + 1, length - 1, length]
  first = places[rng.below(places.size)]
  second = places[rng.below(places.size)]
  Mark { low: min(first, second), high: max(first, second), is_typed_from_top: rng.chance(0.5) }
}

test "measured houses agree with the model, wherever a defect is put" (seed: u64) {
  var rng = random.new(seed), house = House { part_count: 3, joins: Set.of([(2, 0)]) }
  for _ in 0..rng.below(5) { _ = house.add_section(u8(rng.below(256))) }
  if rng.chance(0.5) and house.leading_to([1]).size == 1 { house.joins.add((2, 1)) }

  for section in house.sections() {
    if rng.chance(0.2) { house.wholly_seen.add(section) }
    length = rng.choice([1, 2, 30, 105, 300, 370]) else panic("lengths")
    if rng.chance(0.2) { continue }

    house.lengths[section] = length
    for _ in 0..rng.below(6) {
      run = any_mark(length, edit rng)
      if run.low < run.high { house.runs.push((section, run)) }
    }
  }

  expect_agreement(house, seed)
  for _ in 0..10 {
    // A defect that's refused is tried on a copy, so the house stays good.
    var defect = Defect { section: rng.between(outlet_count, house.part_count - 1) }
    if rng.chance(0.8) and house.lengths.get(defect.section) is some(length) {
      defect.mark = any_mark(length, edit rng)
    }

    changed = House { ..house, defects: house.defects + [defect] }
    expect_agreement(changed, seed)
    if changed.objection(defect) is none { house = changed }
  }
}

// A tenth of a foot is about 3 cm, so these put each end on either side of one, and close together.
test "every way of seeing a section's top 8 cm agrees with the model, with every defect there" {
  bottom = each(0, 31, 32, 98)
  for choice in 0..1 << 8 {
    var house = House { part_count: 3, joins: Set.of([(2, 0)]) }
    house.lengths[2] = bottom + 8
    if bottom > 0 { house.runs.push((2, Mark { low: 0, high: bottom })) }
    for bit in 0..8 {
      low = bottom + bit
      if ((choice >> bit) & 1) == 1 { house.runs.push((2, Mark { low, high: low + 1 })) }
    }

    for low in bottom..=bottom + 8 {
      for high in low..=bottom + 8 {
        mark = Mark { low, high }
        if mark.halves().all(half => house.has_seen(2, half)) {
          house.defects.push(Defect { section: 2, mark })
        }
      }
    }

    expect_agreement(house, u64(choice))
  }
}

test "long loops that overlap agree with the model" (seed: u64) {
  var rng = random.new(seed), house = House { part_count: 62 }
  for section in house.sections() { house.joins.add((section, section - 1)) }
  for _ in 0..5 { house.joins.add((rng.between(2, 61), rng.between(1, 61))) }
  expect_agreement(house, seed)
}

// How far up the list of parts a join may go. A short reach makes long flues.
table Reach | parts: Int {
  next      | 1
  near      | 4
  far       | 100
  anywhere  | 1000
}

test "however the joins are tangled, the errors grow no faster than the notes" (
  flue_reach: Reach,
  extra_reach: Reach,
  has_outlet: Bool,
  seed: u64,
) {
  var rng = random.new(seed), notes = if has_outlet { "o p0\n" } else { "s p0\n" }
  for part in 1..=1000 {
    notes += "s p{part}\nj p{part} > p{rng.between(max(part - flue_reach.parts, 0), part - 1)}\n"
  }

  for part in 1..=1000 {
    notes += "j p{part} > p{rng.between(max(part - extra_reach.parts, 0), part)}\nd p{part}: crack\n"
  }

  expect Survey.from_notes(notes) fails BadNotes { problems }
    and problems.sum(problem => problem.message.size) < 10 * notes.size
}

// With only four names, lines often repeat one, leave one undeclared or misuse an outlet.
type FewParts = Int where 0 <= it <= 3

// The part's name as the line first has it.
fn first_spelling(page: Page, number: Int, part: Int) -> Text {
  typed = page.text.lines()[number - 1]
  at = typed.lower_ascii().find_bytes("p{part}") else panic("the line names it")
  typed[at..at + 2]
}

// The errors in a page's names and measures, sorted, and each without any advice at its end. Every
// length is 2 m, and every other measure reaches 3 m.
fn name_errors(page: Page) -> List<Text> {
  var declared = Map<Int, Int>(), errors = List<Text>()
  for number, line in page.lines {
    if line.keyword is not :outlet | :section { continue }
    for part in line.parts() {
      if declared.get(part) is some(first) {
        errors.push("{number}: p{part} is already declared on line {first}")
      } else {
        declared[part] = number
      }
    }
  }

  for number, line in page.lines {
    if line.keyword is :outlet | :section { continue }
    sections = if line.keyword == :join { line.joins().map(join => join.0) } else { line.parts() }
    for part in Set.of(line.parts()) {
      name = first_spelling(page, number, part)
      if not declared.has(part) {
        errors.push("{number}: {name} isn't declared as a section or an outlet")
        continue
      }

      declaration = page.lines[declared[part]]
      if declaration.keyword == :outlet {
        if sections.has(part) { errors.push("{number}: {name} is an outlet") }
      } else if line.measures.first() is some(measure) {
        reason = if declaration.measures.is_empty() { "has no length" } else { "is only 2 m long" }
        errors.push("{number}: {measure} doesn't fit, since {name} {reason}")
      }
    }
  }

  errors.sorted()
}

fn without_advice(message: Str) -> Str { message.cut(';').0.cut_text(", so").0.cut_text(", and").0 }

test "errors in names and measures agree with the model, and come before any others" (
  choices: List<(typist.Keyword, FewParts, FewParts)>,
  seed: u64,
) {
  var rng = random.new(seed), singles = List<Line>(), reported = List<Text>()
  for (keyword, part, other) in choices {
    var line = match keyword {
      :join => Line { keyword, groups: [[part], [other]], arrows: [:right] }
      :defect => Line { keyword, groups: [[part]], text: "crack" }
      :outlet | :section | :cam => Line { keyword, groups: [[part]] }
    }

    if keyword is :section | :cam | :defect and rng.chance(0.5) {
      line.measures.push(if keyword == :section { "=2" } else { "@0-3" })
    }

    // A repeat often ends up on the same line, where it may be typed in another case.
    singles.push(line)
    if keyword is :join | :cam | :defect and rng.chance(0.5) { singles.push(line) }
  }

  page = typist.type_up(typist.shuffled_and_merged(singles, edit rng), edit rng)
  _ = plan.resolve(notation.parse(page.text)) catch e {
    reported = e.problems.map(it => "{it.line}: {without_advice(it.message)}")
    expect Survey.from_notes(page.text) fails BadNotes { problems } and problems == e.problems
  }

  expect reported.sorted() == name_errors(page)
}
