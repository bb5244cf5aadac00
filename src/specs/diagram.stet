// What a diagram says to someone who reads it. The drawing's claims are in these terms.
part of diagram

spec fn is_drawing(text: [u8], draft: Plan, unit: Unit) -> Bool {
  any diagrams: List<Text> {
    text == diagrams.join("\n") and are_diagrams(diagrams, draft, unit)
  }
}

spec fn are_diagrams(diagrams: [Text], draft: Plan, unit: Unit) -> Bool {
  outlets = range_list(0, draft.parts.size).filter(at => draft.parts.get(at)?.kind == :outlet)
  diagrams.size == outlets.size
    and every at, diagram in diagrams { is_diagram(diagram, draft, outlets[at], unit) }
}

// A diagram's rows, what's listed below each section, and the text that shows them.
data Sketch { rows: List<Row>, findings: List<List<Finding>>, flues: Text }

spec fn is_diagram(text: [u8], draft: Plan, outlet: Int, unit: Unit) -> Bool {
  any sketch: Sketch { is_drawn_from(text, sketch, draft, outlet, unit) }
}

spec fn is_drawn_from(text: [u8], sketch: Sketch, draft: Plan, outlet: Int, unit: Unit) -> Bool {
  part = draft.parts.get(outlet) else return false
  if not shows_joins(sketch.rows, draft, outlet) { return false }
  if sketch.rows.is_empty() {
    return text == heading_of(part) + "NOT INSPECTED: no section is joined to this outlet\n"
  }

  sections = drawn_sections(sketch.rows)
  last_lines = totals(draft, sections) + "\n" + distances_line(draft, sections, unit)
  are_findings(sketch.findings, draft)
    and is_table_of(sketch.flues, sketch.rows, sketch.findings, draft, unit)
    and text == heading_of(part) + "│\n" + sketch.flues + last_lines
}

// The proof stops at format_table, which pads the columns and has no claims.
spec fn is_table_of(
  text: [u8],
  rows: [Row],
  findings: [List<Finding>],
  draft: Plan,
  unit: Unit,
) -> Bool {
  any lines: List<List<Text>> {
    lines == rows.flat_map(row => row_lines(draft, findings, row, unit))
      and unicode.format_table(lines, []) returns _
      and text == unicode.format_table(lines, [])
  }
}

spec fn heading_of(outlet: plan.Part) -> [u8] {
  "▲ OUTLET "
    + outlet.name.text
    + (if outlet.description.is_empty() { "" } else { ": " })
    + outlet.description
    + "\n"
}

spec fn row_lines(draft: Plan, findings: [List<Finding>], row: Row, unit: Unit) -> [[[u8]]] {
  margin = "│  ".repeat(row.depth)
  match row.item {
    :fork => [[margin + "├──┐"]]
    :spacer => [[margin + "│"]]
    :section(at) => section_lines(draft, at, findings.get(at) else [], margin, unit)
  }
}

// A section's own line says how much of it the camera saw, and any length. Then come where it
// splits to, if it does, and each of its defects and missed stretches.
spec fn section_lines(
  draft: Plan,
  at: Int,
  findings: [Finding],
  margin: [u8],
  unit: Unit,
) -> [[[u8]]] {
  part = draft.parts.get(at) else return []
  is_partial = not missed_in(draft, at).is_empty()
  wall = margin + if is_partial { "▒" } else if part.is_entered { "█" } else { "░" }
  label = if is_partial {
    "PARTLY INSPECTED"
  } else if part.is_entered {
    "inspected"
  } else {
    "NOT INSPECTED"
  }

  length = if part.coverage is some(it) {
    ", " + distance_text(nearest(unit, it.length), unit)
  } else {
    ""
  }

  exits = exits_from(draft.joins, at).map(to => draft.parts.get(to)?.name.text else "")
  [[wall + " " + part.name.text, label + length, part.description]]
    + (if exits.size > 1 { [[wall, "  ↑ SPLITS", "into " + exits.join(", ")]] } else { [] })
    + findings.map(finding => finding_line(finding, part.coverage, margin, wall, unit))
}

spec fn finding_line(
  finding: Finding,
  pooled: Coverage?,
  margin: [u8],
  wall: [u8],
  unit: Unit,
) -> [[u8]] {
  match finding {
    :defect(none, description) => [wall, "  ✗ DEFECT", description]
    :defect(some(span), description) => [wall, defect_label(span, pooled, unit), description]
    :missed(stretch) => if pooled is some(it) {
      missed_line(stretch, it.length, margin, unit)
    } else {
      []
    }
  }
}

// Only a section with a length can have a defect with a position.
spec fn defect_label(span: Span, pooled: Coverage?, unit: Unit) -> [u8] {
  measured = pooled else return ""
  neighbors = neighbors_of(measured, span)
  low = defect_end(unit, span.low, neighbors, measured.length)
  high = defect_end(unit, span.high, neighbors, measured.length)
  "  ✗ DEFECT " + position_text(low, high, unit)
}

spec fn missed_line(stretch: Stretch, length: Int, margin: [u8], unit: Unit) -> [[u8]] {
  position = position_text(missed_from(unit, stretch), missed_to(unit, stretch, length), unit)
  [margin + "░", "  NOT INSPECTED " + position]
}

spec fn distance_text(hundredths: Int, unit: Unit) -> [u8] {
  number_text(hundredths) + if unit == :feet { " ft" } else { " m" }
}

// The ends are in hundredths of the unit.
spec fn position_text(low: Int, high: Int, unit: Unit) -> [u8] {
  ends_text(low, high) + if unit == :feet { " ft up" } else { " m up" }
}

// Whether each part has just its own defects and missed stretches, in order.
spec fn are_findings(findings: [List<Finding>], draft: Plan) -> Bool {
  findings.size == draft.parts.size
    and every at, listed in findings { is_in_order(listed, findings_in(draft, at)) }
}

// Whether the lists have the same findings, and those that tie are still as they were typed.
spec fn is_in_order(listed: [Finding], typed: [Finding]) -> Bool {
  opaque

  listed.sorted((a, b) => goes_above(a, b))
    and keeps_ties(listed, typed, (a, b) => goes_above(a, b))
}

spec fn goes_above(first: Finding, second: Finding) -> Bool {
  lower = span_of(second) else return false
  upper = span_of(first) else return true
  upper.high > lower.high or (upper.high == lower.high and upper.low > lower.low)
}

spec fn span_of(finding: Finding) -> Span? {
  match finding {
    :defect(span, _) => span
    :missed(stretch) => stretch
  }
}

spec fn findings_in(draft: Plan, section: Int) -> [Finding] {
  defects_in(draft.defects, section)
    + missed_in(draft, section).map(stretch => Finding.missed(stretch))
}

// The stretches that the camera missed, in a section that it went into.
spec fn missed_in(draft: Plan, section: Int) -> [Stretch] {
  part = draft.parts.get(section) else return []
  if part.is_entered and part.coverage is some(pooled) { pooled.missed } else { [] }
}

spec fn exits_from(joins: [plan.Join], section: Int) -> [Size] {
  joins.filter(join => join.from == section).map(join => join.to)
}

spec fn defects_in(defects: [plan.Defect], section: Int) -> [Finding] {
  defects.filter(it => it.section == section).map(it => Finding.defect(it.span, it.description))
}

spec fn drawn_sections(rows: [Row]) -> [Size] {
  rows.filter_map(row => if row.item is :section(at) { at } else { none })
}

spec fn totals(draft: Plan, sections: [Size]) -> [u8] {
  unseen = sections.count(at => draft.parts.get(at)?.is_entered != true)
  partly_seen = sections.count(at => not missed_in(draft, at).is_empty())
  defects = sections.sum(at => defects_in(draft.defects, at).size)
  decimal_with_commas(sections.size)
    + (if sections.size == 1 { " section, " } else { " sections, " })
    + (if unseen == 0 { "" } else { decimal_with_commas(unseen) + " NOT INSPECTED, " })
    + (if partly_seen == 0 { "" } else { decimal_with_commas(partly_seen) + " PARTLY INSPECTED, " })
    + (if unseen == 0 and partly_seen == 0 { "all inspected, " } else { "" })
    + decimal_with_commas(defects)
    + (if defects == 1 { " defect" } else { " defects" })
    + " recorded"
}

// Only the sections that have a length are added up, and the line says how many others there are.
spec fn distances_line(draft: Plan, sections: [Size], unit: Unit) -> [u8] {
  unmeasured = sections.count(at => draft.parts.get(at)?.coverage is none)
  if unmeasured == sections.size { return "" }

  seen = sections.sum(at => centimetres_seen(draft, at))
  measured = sections.sum(at => centimetres_measured(draft, at))
  distance_text(seen_total(unit, seen, measured), unit)
    + " seen of "
    + distance_text(nearest(unit, measured), unit)
    + " measured"
    + (if unmeasured == 0 { "" } else { ", " + decimal_with_commas(unmeasured) })
    + (if unmeasured == 1 { " section not measured" } else { "" })
    + (if unmeasured > 1 { " sections not measured" } else { "" })
    + "\n"
}

spec fn centimetres_measured(draft: Plan, at: Int) -> Int {
  draft.parts.get(at)?.coverage?.length else 0
}

spec fn centimetres_seen(draft: Plan, at: Int) -> Int {
  pooled = draft.parts.get(at)?.coverage else return 0
  range_list(0, pooled.length).count(centimetre => pooled.has_seen(centimetre))
}

// Whether the rows show just the joins that are below the outlet.
spec fn shows_joins(rows: [Row], draft: Plan, outlet: Int) -> Bool {
  drawn = links(rows, outlet)
  drawn.all(link => draft.joins.any(join => link.section == join.from and link.above == join.to))
    and every join in draft.joins {
      if join.to == outlet or is_drawn(drawn, join.to) { has_link(drawn, join.from, join.to) }
    }
}

// A section, and the part that it's drawn as leading into. That's none if its line hangs loose.
spec data Link { section: Int, above: Int? }

spec fn is_drawn(drawn: [Link], section: Int) -> Bool { drawn.any(link => link.section == section) }

spec fn has_link(drawn: [Link], section: Int, above: Int) -> Bool {
  drawn.has(Link { section, above })
}

// Each section leads into the nearest part above it on its line.
spec fn links(rows: [Row], outlet: Int) -> [Link] {
  row = rows.last() else return []
  earlier = rows[..rows.size - 1]
  :section(section) = row.item else return links(earlier, outlet)
  links(earlier, outlet) + [Link { section, above: part_above(earlier, outlet, row.depth) }]
}

// Follows the line in `column` up from the last row, to the first part that it meets.
spec fn part_above(rows: [Row], outlet: Int, column: Int) -> Int? {
  row = rows.last() else return if column == 0 { outlet } else { none }
  earlier = rows[..rows.size - 1]
  if row.item is :section(section) and column == row.depth { return section }
  if row.item is :fork and column == row.depth + 1 { return part_above(earlier, outlet, row.depth) }
  if column <= row.depth { part_above(earlier, outlet, column) } else { none }
}

// Nobody is shown a defect where the diagram says that nobody looked, or far from where it is.
pub proof fn defect_is_drawn_in_view(survey: Survey, defect: plan.Defect, unit: Unit) {
  require survey.plan.defects.has(defect)

  spec measured = survey.plan.parts.get(defect.section)?.coverage
  claim if defect.span is some(span) and measured is some(pooled) {
    is_drawn_in_view(span, pooled, unit)
  }

  if defect.span is some(span) and measured is some(pooled) {
    seen_span_is_drawn_in_view(span, pooled, unit)
  }
}

spec fn is_drawn_in_view(span: Span, pooled: Coverage, unit: Unit) -> Bool {
  low = defect_end(unit, span.low, neighbors_of(pooled, span), pooled.length)
  high = defect_end(unit, span.high, neighbors_of(pooled, span), pooled.length)
  is_clear = every stretch in pooled.missed {
    high <= missed_from(unit, stretch) or missed_to(unit, stretch, pooled.length) <= low
  }

  low <= high
    and is_close(unit, low, span.low)
    and is_close(unit, high, span.high)
    and (is_clear or (unit == :feet and is_between_overlapping(span, pooled)))
}

spec fn is_between_overlapping(span: Span, pooled: Coverage) -> Bool {
  any lower in pooled.missed {
    lower.high <= span.low and any upper in pooled.missed {
      span.high <= upper.low and missed_from(:feet, upper) < missed_to(:feet, lower, pooled.length)
    }
  }
}

// The totals never say that all that was measured was seen when it wasn't, or the other way round.
pub proof fn totals_show_a_miss(draft: Plan, sections: [Size], unit: Unit) {
  spec seen = sections.sum(at => centimetres_seen(draft, at))
  spec measured = sections.sum(at => centimetres_measured(draft, at))
  spec first = seen_total(unit, seen, measured)
  spec second = nearest(unit, measured)
  claim (first == second) == (sections.all(at => is_wholly_seen(draft, at)) or second == 0)
  claim 0 <= first <= second
  claim if unit == :metres { first == seen }
}

spec fn is_wholly_seen(draft: Plan, at: Int) -> Bool {
  pooled = draft.parts.get(at)?.coverage else return true
  every centimetre in 0..pooled.length { pooled.has_seen(centimetre) }
}

// No section is left out of the drawing: some outlet's diagram has to have it.
pub proof fn every_section_is_drawn(survey: Survey, section: Size) {
  require survey.plan.parts.get(section) is some(part) and part.kind == :section
  claim is_bound_to_be_drawn(survey.plan, section)

  prove every steps: routes.Steps {
    if routes.leads_out_within(survey.plan, section, steps.count) {
      is_bound_to_be_drawn(survey.plan, section)
    }
  } by {
    route_is_drawn(survey.plan, section, steps.count)
  }
}

spec fn is_bound_to_be_drawn(draft: Plan, part: Int) -> Bool {
  any outlet, found in draft.parts {
    found.kind == :outlet and is_always_under(draft, outlet, part)
  }
}

spec fn is_always_under(draft: Plan, outlet: Int, part: Int) -> Bool {
  part == outlet or every rows: List<Row> {
    if shows_joins(rows, draft, outlet) { is_drawn(links(rows, outlet), part) }
  }
}
