// A slow, plain model of a house, written from the spec, which shares no code with the program.
// Parts are numbered, with the outlets first, and part 3 is named p3.
import random { Rng }
import /src/typist { Line }

pub const outlet_count = 2

pub data House {
  part_count: Int,
  joins: Set<(Int, Int)> = Set(),
  lengths: Map<Int, Int> = Map(),  // In centimetres.
  wholly_seen: Set<Int> = Set(),   // The sections on a cam line with no stretch.
  runs: List<(Int, Mark)> = [],
  defects: List<Defect> = [],
}

pub data Defect { section: Int, mark: Mark? = none }

// A point or a stretch, in centimetres from the bottom, and the end that it's typed from.
pub data Mark { low: Int, high: Int, is_typed_from_top: Bool = false }

fn metres(centimetres: Int) -> Text {
  (F64(centimetres) / 100.0).to_fixed(2).without_trailing_zeros()
}

fn Mark.text(self) -> Text {
  if @low == @high { metres(@low) } else { "{metres(@low)}-{metres(@high)}" }
}

fn Mark.typed(self, length: Int) -> Text {
  from_top = Mark { low: length - @high, high: length - @low }
  if @is_typed_from_top { "^{from_top.text()}" } else { "@{@text()}" }
}

// The model looks at every half centimetre, so it sees a miss between two runs that nearly touch.
pub fn Mark.halves(self) -> List<Int> {
  List.filled_by(2 * (@high - @low) + 1, at => 2 * @low + at)
}

fn House.is_entered(self, section: Int) -> Bool {
  @wholly_seen.has(section) or @runs.any(run => run.0 == section)
}

pub fn House.has_seen(self, section: Int, half: Int) -> Bool {
  @wholly_seen.has(section)
    or @runs.any(((it, run)) => it == section and 2 * run.low <= half <= 2 * run.high)
}

// What the camera missed of a section that it entered, from the bottom up.
fn House.missed(self, section: Int) -> List<Mark> {
  length = @lengths.get(section) else return []
  if not @is_entered(section) { return [] }

  Mark { low: 0, high: length }.halves()
    .split_where(half => @has_seen(section, half))
    .filter(stretch => not stretch.is_empty())
    .map(stretch => Mark { low: stretch[0] / 2, high: (stretch[stretch.size - 1] + 1) / 2 })
}

// How the error for a defect has to end, if it gets one.
pub fn House.objection(self, defect: Defect) -> Text? {
  section = defect.section
  if not @is_entered(section) { return "went through it" }

  mark = defect.mark else Mark { low: 0, high: try @lengths.get(section) }
  half = try mark.halves().first_where(half => not @has_seen(section, half))
  stretch =
    @missed(section).first_where(stretch => stretch.halves().has(half)) else panic("it was missed")
  "missed {stretch.text()} m up"
}

pub fn House.sections(self) -> List<Int> {
  List.filled_by(@part_count - outlet_count, at => at + outlet_count)
}

// Most of these could be taken for a piece of the drawing, or of the notation.
const descriptions: List<Text> = [
  "",
  "9 in brick, unlined",
  "inspected",
  "NOT INSPECTED",
  "█ p2  inspected",
  "│  ├──┐",
  "✗ DEFECT",
  "brick #3: gap > 5 mm",
  "煙突",
  "1.5 m of old liner",
]

fn House.description(self, part: Int) -> Str {
  descriptions[(part / 2 + @joins.size) % descriptions.size]
}

// What follows the part's name, where it's declared and in an outlet's heading.
pub fn House.suffix(self, part: Int) -> Text {
  if @description(part).is_empty() { "" } else { ": {@description(part)}" }
}

// Neighbors in the list have the same text, so that one line can record both.
pub fn defect_text(at: Int) -> Text { "crack {at / 2}" }

// A line for each fact, with a few joins and cam mentions repeated.
pub fn House.single_lines(self, edit rng: Rng) -> List<Line> {
  var lines = List.filled_by(@part_count, part => Line {
    keyword: if part < outlet_count { :outlet } else { :section },
    groups: [[part]],
    measures: if @lengths.get(part) is some(length) { ["={metres(length)}"] } else { [] },
    text: @description(part),
  })

  for (from, to) in @joins.keys() + @joins.keys().filter(_ => rng.chance(0.2)) {
    line = Line { keyword: :join, groups: [[from], [to]], arrows: [:right] }
    lines.push(if rng.chance(0.5) { line.mirrored() } else { line })
  }

  for section in @wholly_seen.keys() + @wholly_seen.keys().filter(_ => rng.chance(0.2)) {
    lines.push(Line { keyword: :cam, groups: [[section]] })
  }

  for (section, run) in @runs {
    measures: List<Text> = [run.typed(@lengths[section])]
    line = Line { keyword: :cam, groups: [[section]], measures }
    if rng.chance(0.5)
        and lines.find_last_where(it => it.groups == line.groups and it.keyword == :cam) is some(at)
        and not lines[at].measures.is_empty() {
      lines[at].measures += measures
    } else {
      lines.push(line)
    }
  }

  for at, defect in @defects {
    var line = Line { keyword: :defect, groups: [[defect.section]], text: defect_text(at) }
    if defect.mark is some(mark) { line.measures.push(mark.typed(@lengths[defect.section])) }
    lines.push(line)
  }

  lines
}

pub fn House.leading_to(self, goals: [Int]) -> Set<Int> {
  var found = Set.of(goals)
  for _ in 0..@part_count {
    for (from, to) in @joins {
      if found.has(to) { found.add(from) }
    }
  }

  found
}

// The sections that lead to no outlet and are joined to this one, directly or through each other.
pub fn House.cut_off_with(self, section: Int) -> List<Int> {
  vented = @leading_to([0, 1])
  var group = Set.of([section])
  for _ in 0..@part_count {
    for (from, to) in @joins {
      if not vented.has(from) and (group.has(from) or group.has(to)) { group.extend([from, to]) }
    }
  }

  group.keys()
}

// Cuts off loose ends until there are none. Only a loop can survive that.
pub fn House.has_loop(self) -> Bool {
  var left = @joins.keys()
  for _ in 0..@joins.size {
    ends = left.map(join => join.0) + left.map(join => join.1)
    left.retain(
      ((from, to)) => ends.count(end => end == from) > 1 and ends.count(end => end == to) > 1
    )
  }

  not left.is_empty()
}

// What an outlet's diagram has to show, as sorted sentences.
pub fn House.facts_below(self, outlet: Int) -> List<Text> {
  below = @leading_to([outlet])
  var facts = @joins.filter(((_, to)) => below.has(to)).map(((from, to)) => "p{from} feeds p{to}")
  for section in @sections().filter(it => below.has(it)) {
    var state: Text = if @is_entered(section) { "█ inspected" } else { "░ NOT INSPECTED" }
    for stretch in @missed(section) {
      state = "▒ PARTLY INSPECTED"
      facts.push("p{section} is NOT INSPECTED {stretch.text()} m up")
    }

    if @lengths.get(section) is some(length) { state += ", {metres(length)} m" }
    facts.push("p{section} is {state}: {@description(section)}")
    exits = @joins.filter(((from, _)) => from == section).map(join => join.1).sorted()
    if exits.size > 1 { facts.push("p{section} splits into {exits}") }
  }

  for at, defect in @defects {
    place = if defect.mark is some(mark) { " {mark.text()} m up" } else { "" }
    if below.has(defect.section) { facts.push("p{defect.section} has {defect_text(at)}{place}") }
  }

  facts.sorted()
}

// The last lines of an outlet's diagram.
pub fn House.totals_below(self, outlet: Int) -> List<Text> {
  below = @leading_to([outlet]).keys().filter(part => part != outlet)
  if below.is_empty() {
    return ["NOT INSPECTED: no section is joined to this outlet"]
  }

  missed = below.count(section => not @is_entered(section))
  partial = below.count(section => not @missed(section).is_empty())
  defects = @defects.count(defect => below.has(defect.section))
  counts: List<Text> = [
    if below.size == 1 { "1 section" } else { "{below.size} sections" },
    if missed == 0 { "" } else { "{missed} NOT INSPECTED" },
    if partial == 0 { "" } else { "{partial} PARTLY INSPECTED" },
    if missed == 0 and partial == 0 { "all inspected" } else { "" },
    if defects == 1 { "1 defect recorded" } else { "{defects} defects recorded" },
  ]
  totals = counts.filter(it => not it.is_empty()).join(", ")

  var measured = 0, seen = 0, unmeasured = below.size
  for section, length in @lengths {
    if not below.has(section) { continue }
    unmeasured -= 1
    measured += length
    for centimetre in 0..length {
      if @has_seen(section, 2 * centimetre + 1) { seen += 1 }
    }
  }

  if measured == 0 { return [totals] }
  ending = match unmeasured {
    0 => ""
    1 => ", 1 section not measured"
    else => ", {unmeasured} sections not measured"
  }

  [totals, "{metres(seen)} m seen of {metres(measured)} m measured{ending}"]
}

// The first two steps keep the notes good, and the others may spoil them.
pub type Step =
  | extend(onto: u8, is_seen: Bool)
  | extend_and_find_defects(onto: u8, count: Few)
  | add_unjoined
  | add_join(from: u8, to: u8)
  | add_defect(section: u8)

pub type Few = Int where 1 <= it <= 3

pub fn House.add_section(edit self, onto: u8) -> Int {
  @joins.add((@part_count, Int(onto) % @part_count))
  @part_count += 1
  @part_count - 1
}

pub fn House.apply(edit self, step: Step) {
  sections = @sections()
  match step {
    :extend(onto, is_seen) => {
      section = @add_section(onto)
      if is_seen { @wholly_seen.add(section) }
    }
    :extend_and_find_defects(onto, count) => {
      section = @add_section(onto)
      @wholly_seen.add(section)
      @defects.grow_by(count, Defect { section })
    }
    :add_unjoined => @part_count += 1
    :add_join(from, to) => {
      @joins.add((sections[Int(from) % sections.size], Int(to) % @part_count))
    }
    :add_defect(section) =>
      @defects.push(Defect { section: sections[Int(section) % sections.size] })
  }
}
