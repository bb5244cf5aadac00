// What a diagram says to someone who reads it. The drawing's claims are in these terms.
part of diagram

// Whether the rows show just the joins that are below the outlet.
spec fn shows_joins(rows: [Row], draft: Plan, outlet: Int) -> Bool {
  drawn = links(rows, outlet)
  drawn.all(link => draft.joins.any(join => link.section == join.from and link.above == join.to))
    and every join in draft.joins {
      if join.to == outlet or is_drawn(drawn, join.to) { has_link(drawn, join.from, join.to) }
    }
}

// A section, and the part that it's drawn as leading into. That's none if its line hangs loose.
spec data Link { section: Int, above: Int? }

spec fn is_drawn(drawn: [Link], section: Int) -> Bool { drawn.any(link => link.section == section) }

spec fn has_link(drawn: [Link], section: Int, above: Int) -> Bool {
  drawn.has(Link { section, above })
}

// Each section leads into the nearest part above it on its line.
spec fn links(rows: [Row], outlet: Int) -> [Link] {
  row = rows.last() else return []
  earlier = rows[..rows.size - 1]
  :section(section) = row.item else return links(earlier, outlet)
  links(earlier, outlet) + [Link { section, above: part_above(earlier, outlet, row.depth) }]
}

// Follows the line in `column` up from the last row, to the first part that it meets.
spec fn part_above(rows: [Row], outlet: Int, column: Int) -> Int? {
  row = rows.last() else return if column == 0 { outlet } else { none }
  earlier = rows[..rows.size - 1]
  if row.item is :section(section) and column == row.depth { return section }
  if row.item is :fork and column == row.depth + 1 { return part_above(earlier, outlet, row.depth) }
  if column <= row.depth { part_above(earlier, outlet, column) } else { none }
}

// No section is left out of the drawing: some outlet's diagram has to have it.
pub proof fn every_section_is_drawn(survey: Survey, section: Size) {
  require survey.plan.parts.get(section) is some(part) and part.kind == :section
  claim is_bound_to_be_drawn(survey.plan, section)

  prove every steps: routes.Steps {
    if routes.leads_out_within(survey.plan, section, steps.count) {
      is_bound_to_be_drawn(survey.plan, section)
    }
  } by {
    route_is_drawn(survey.plan, section, steps.count)
  }
}

spec fn is_bound_to_be_drawn(draft: Plan, part: Int) -> Bool {
  any outlet, found in draft.parts {
    found.kind == :outlet and is_always_under(draft, outlet, part)
  }
}

spec fn is_always_under(draft: Plan, outlet: Int, part: Int) -> Bool {
  part == outlet or every rows: List<Row> {
    if shows_joins(rows, draft, outlet) { is_drawn(links(rows, outlet), part) }
  }
}
