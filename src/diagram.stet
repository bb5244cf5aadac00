// Draws a survey from each outlet down, as it stands in the building.
import graph
import unicode
import ./coverage { Coverage, neighbors_of }
import ./measures { Span, Stretch }
import ./plan { Plan }
import ./routes
import ./survey { Survey }
import ./units {
  Unit, defect_end, ends_text, is_close, missed_from, missed_to, nearest, number_text, seen_total,
}

part specs/diagram, proofs/diagram

table Inspection   | wall: Str | label: Str {
  inspected        | "█"       | "inspected"
  partly_inspected | "▒"       | "PARTLY INSPECTED"
  not_inspected    | "░"       | "NOT INSPECTED"
}

fn inspection(part: plan.Part) -> Inspection {
  if part.is_partly_inspected() { return :partly_inspected }
  if part.is_entered { :inspected } else { :not_inspected }
}

// One line of a diagram. Its depth is the number of flues that run past it on the left.
data Row { depth: Size, item: Item }

type Item =
  | section(Size)
  | fork    // A side branch starts here.
  | spacer  // A side branch has ended, and the flue on its left carries on.

// What's listed below a section's own line.
type Finding = defect(span: Span?, description: Text) | missed(Stretch)

// Defects with no position come first, and the rest follow from the top down.
fn Finding.rank(self) -> (Int, Int, Int) {
  match self {
    :defect(none, _) => (0, 0, 0)
    :defect(some(span), _) => (1, -span.high, -span.low)
    :missed(stretch) => (1, -stretch.high, -stretch.low)
  }
}

const passing_flue = "│  "

pub fn draw(survey: Survey, unit: Unit) -> Text {
  // It has a diagram for each outlet, with every join below it and no other. This would allow a
  // branch to be drawn twice, which only the tests rule out.
  claim is_drawing(result, survey.plan, unit)

  layout = Layout(survey.plan, unit)
  survey.plan.outlets().map(outlet => layout.draw_outlet(outlet)).join("\n")
}

// The plan, indexed for drawing. Each list has an entry for every part.
type Layout {
  plan: read Plan,
  unit: Unit,
  branches: List<List<Size>>,
  exits: List<List<Size>>,
  findings: List<List<Finding>>,
}
  claim are_feeders(@branches, @plan)
  claim every at, exits in @exits { exits == exits_from(@plan.joins, at) }
  claim are_findings(@findings, @plan)

fn Layout.new(draft: Plan, unit: Unit) -> Layout {
  claim result.plan == draft and result.unit == unit

  var exits = List.filled(draft.parts.size, List<Size>())
  for join in draft.joins { exits[join.from].push(join.to) }

  var findings = List.filled(draft.parts.size, List<Finding>())
  for done, defect in draft.defects {
    invariant every at, found in findings { found == defects_in(draft.defects[..done], at) }

    findings[defect.section].push(:defect(defect.span, defect.description))
  }

  for at, part in draft.parts {
    invariant every done in 0..at { is_in_order(findings[done], findings_in(draft, done)) }
    invariant every later in at..findings.size {
      findings[later] == defects_in(draft.defects, later)
    }

    // A section that was wholly missed says so on its own line.
    if part.is_entered and part.coverage is some(pooled) {
      findings[at] += pooled.missed.map(stretch => Finding.missed(stretch))
    }

    prove findings[at] == findings_in(draft, at)
    put_in_order(edit findings[at])
  }

  Layout { plan: draft, unit, branches: ordered_branches(draft), exits, findings }
}

fn put_in_order(edit findings: List<Finding>) {
  claim is_in_order(findings, old findings)

  findings.sort_by(finding => finding.rank())
}

// Returns each part's feeders, with the one that has the most sections below it last.
fn ordered_branches(draft: Plan) -> List<List<Size>> {
  claim are_feeders(result, draft)

  var branches = draft.feeders(), sizes = List.filled(draft.parts.size, 1)
  bottom_up = graph.Graph
      .of(branches, (edges, feeders) => for it in feeders { edges.add(it) })
      .reverse_toposort() catch _ {
    panic("a Survey has no loops")
  }

  for part in bottom_up {
    edit feeders = branches[part]
    sizes[part] += feeders.sum(feeder => sizes[feeder])
    feeders.sort_by(feeder => sizes[feeder])
  }

  branches
}

// Adds the rows for all that's below `top`. The largest branch carries straight on and the others
// step aside, so the depth, and this recursion, grow only with the logarithm of the survey's size.
fn lay_out(
  branches: [List<Size>],
  top: Size,
  depth: Size,
  edit rows: List<Row>,
  outlet: ProofOnly<Size>,
) {
  proved require part_above(rows, outlet, depth) == top
  claim is_left_alone(old rows, rows, outlet, depth)
  claim is_grown(branches, links(old rows, outlet), links(rows, outlet), none)
  claim is_expanded(branches, links(rows, outlet), top)

  var part = top
  while branches[part].last() is some(largest) {
    invariant part_above(rows, outlet, depth) == part
    invariant is_grown(branches, links(old rows, outlet), links(rows, outlet), part)
    invariant part == top or is_expanded(branches, links(rows, outlet), top)

    for done, side in branches[part][..branches[part].size - 1] {
      invariant part_above(rows, outlet, depth) == part
      invariant is_left_alone(old rows, rows, outlet, depth)
      invariant is_grown(branches, links(old rows, outlet), links(rows, outlet), part)
      invariant part == top or is_expanded(branches, links(rows, outlet), top)
      invariant every it in branches[part][..done] { has_link(links(rows, outlet), it, part) }

      rows.push(Row { depth, item: :fork })
      rows.push(Row { depth: depth + 1, item: :section(side) })
      lay_out(branches, side, depth + 1, edit rows, outlet)
      rows.push(Row { depth, item: :spacer })
    }

    rows.push(Row { depth, item: :section(largest) })
    part = largest
  }
}

fn Layout.rows_below(self, outlet: Size) -> List<Row> {
  claim shows_joins(result, @plan, outlet)

  var rows = List<Row>()
  lay_out(@branches, outlet, 0, edit rows, proof_only(outlet))
  rows
}

fn Layout.draw_outlet(self, outlet: Size) -> Text {
  claim is_diagram(result, @plan, outlet, @unit)

  rows = @rows_below(outlet)
  part = @plan.parts[outlet]
  description = if part.description.is_empty() { "" } else { ": {part.description}" }
  heading = "▲ OUTLET {part.name.text}{description}\n"
  sections = sections_in(rows)
  flues = @draw_rows(rows)
  text = if rows.is_empty() {
    heading + "NOT INSPECTED: no section is joined to this outlet\n"
  } else {
    "{heading}│\n{flues}{@tally(sections)}\n{@tally_distances(sections)}"
  }

  // This names the sketch, which a fresh search doesn't find by itself.
  proof found_diagram(text, Sketch { rows, findings: @findings, flues }, @plan, outlet, @unit)
  text
}

fn Layout.draw_rows(self, rows: [Row]) -> Text {
  claim is_table_of(result, rows, @findings, @plan, @unit)

  lines = rows.flat_map(row => @cells(row))

  // These are the lines that is_table_of asks for.
  prove lines == rows.flat_map(row => row_lines(@plan, @findings, row, @unit))
  unicode.format_table(lines, [])
}

fn sections_in(rows: [Row]) -> List<Size> {
  claim result == drawn_sections(rows)

  rows.filter_map(row => if row.item is :section(at) { at } else { none })
}

// Returns the lines of a row, each in three columns: the drawing, a label and any text. The
// inspector's own text stays in the last, where it can't be taken for a label.
fn Layout.cells(self, row: Row) -> List<List<Text>> {
  claim result == row_lines(@plan, @findings, row, @unit)

  margin = passing_flue.repeat(row.depth)
  match row.item {
    :fork => [["{margin}├──┐"]]
    :spacer => [["{margin}│"]]
    :section(at) => @section_cells(at, margin)
  }
}

fn Layout.section_cells(self, at: Size, margin: Str) -> List<List<Text>> {
  claim result == section_lines(@plan, at, @findings[at], margin, @unit)

  // Each centimetre that the camera missed is in a NOT INSPECTED stretch, or a whole such section.
  claim if @plan.parts[at].is_entered and @plan.parts[at].coverage is some(pooled) {
    every centimetre in 0..pooled.length {
      pooled.has_seen(centimetre) or any stretch in pooled.missed {
        stretch.low <= centimetre < stretch.high
          and any line in result { line == missed_line(stretch, pooled.length, margin, @unit) }
      }
    }
  }

  // No line of a section that the camera missed has the solid wall, or says that it was inspected.
  claim if not @plan.parts[at].is_entered {
    every line in result {
      appears_at(line[0], "░", margin.size) and not appears_at(line[1], "inspected", 0)
    }
  }

  part = @plan.parts[at]
  state = inspection(part)
  wall = margin + state.wall
  var label: Text = state.label
  if part.coverage is some(pooled) { label += ", {@unit.number(pooled.length)} {@unit.symbol}" }
  var lines: List<List<Text>> = [["{wall} {part.name.text}", label, part.description]]
  if @exits[at].size > 1 {
    lines.push([wall, "  ↑ SPLITS", "into {@plan.names(@exits[at]).join(", ")}"])
  }

  for finding in @findings[at] {
    lines.push(finding.cells(part.coverage, margin, wall, @unit))
  }

  prove if part.is_entered and part.coverage is some(pooled) {
    every stretch in pooled.missed { @findings[at].has(:missed(stretch)) }
  }

  lines
}

fn Finding.cells(self, pooled: Coverage?, margin: Str, wall: Str, unit: Unit) -> List<Text> {
  claim result == finding_line(self, pooled, margin, wall, unit)

  match self {
    :defect(none, description) => [wall, "  ✗ DEFECT", description]
    :defect(some(span), description) => {
      measured = measured_coverage(pooled)
      place = unit.defect_span(span, measured.neighbors(span), measured.length)
      [wall, "  ✗ DEFECT {place} {unit.symbol} up", description]
    }
    :missed(stretch) => {
      place = unit.missed_stretch(stretch, measured_coverage(pooled).length)
      ["{margin}░", "  NOT INSPECTED {place} {unit.symbol} up"]
    }
  }
}

fn measured_coverage(pooled: Coverage?) -> read Coverage {
  pooled else panic("a position needs its section to have a length")
}

fn Layout.tally(self, sections: [Size]) -> Text {
  claim result == totals(@plan, sections)

  // Totals that cover a section that the camera missed, or missed some of, always warn of it.
  claim if sections.any(at => not @plan.parts[at].is_entered) { result.contains("NOT INSPECTED") }
  claim if sections.any(at => not missed_in(@plan, at).is_empty()) {
    result.contains("PARTLY INSPECTED")
  }

  unseen = sections.count(at => not @plan.parts[at].is_entered)
  partly_seen = sections.count(at => @plan.parts[at].is_partly_inspected())
  defects = sections.sum(at => @findings[at].count(finding => finding is :defect(_, _)))
  prove partly_seen == sections.count(at => not missed_in(@plan, at).is_empty())
  prove every at in sections {
    @findings[at].count(finding => finding is :defect(_, _)) == defects_in(@plan.defects, at).size
  } by {
    defects_are_counted(@findings[at], @plan, at)
  }

  prove defects == sections.sum(at => defects_in(@plan.defects, at).size)
  var line = sections.size.with_noun("section", "sections")
  if unseen > 0 { line += ", {unseen.with_commas()} NOT INSPECTED" }
  if partly_seen > 0 { line += ", {partly_seen.with_commas()} PARTLY INSPECTED" }
  if unseen + partly_seen == 0 { line += ", all inspected" }
  "{line}, {defects.with_noun("defect", "defects")} recorded"
}

// Returns a whole line, or nothing if no section has a length.
fn Layout.tally_distances(self, sections: [Size]) -> Text {
  claim result == distances_line(@plan, sections, @unit)

  unmeasured = sections.count(at => @plan.parts[at].coverage is none)
  if unmeasured == sections.size { return "" }

  measured = sections.sum(at => Int(@plan.parts[at].coverage?.length else 0))
  seen = sections.sum(at => @plan.parts[at].coverage?.centimetres_seen() else 0)
  prove measured == sections.sum(at => centimetres_measured(@plan, at))
  prove seen == sections.sum(at => centimetres_seen(@plan, at))
  var line = "{@unit.seen_number(seen, measured)} {@unit.symbol} seen"
    + " of {@unit.number(measured)} {@unit.symbol} measured"
  if unmeasured > 0 {
    line += ", {unmeasured.with_noun("section", "sections")} not measured"
  }

  line + "\n"
}
