// Why the rows that lay_out adds show every join below an outlet, and no other.
part of diagram

spec fn are_feeders(branches: [List<Size>], draft: Plan) -> Bool {
  branches.size == draft.parts.size
    and draft.joins.all(join => join.to < branches.size and branches[join.to].has(join.from))
    and every to, sources in branches {
      every from in sources { draft.joins.any(join => join.from == from and join.to == to) }
    }
}

// Whether the lines to the left of `depth` still lead to the same parts.
spec fn is_left_alone(before: [Row], after: [Row], outlet: Int, depth: Int) -> Bool {
  every column in 0..depth {
    part_above(after, outlet, column) == part_above(before, outlet, column)
  }
}

// Whether all that feeds the part is drawn as leading into it.
spec fn is_expanded(branches: [List<Size>], drawn: [Link], part: Int) -> Bool {
  0 <= part < branches.size and every feeder in branches[part] { has_link(drawn, feeder, part) }
}

spec fn is_branch(branches: [List<Size>], link: Link) -> Bool {
  link.above is some(to) and 0 <= to < branches.size and branches[to].any(it => it == link.section)
}

// Whether no link is lost, and each new one is real and has all its feeders, unless it's `pending`.
spec fn is_grown(branches: [List<Size>], before: [Link], after: [Link], pending: Int?) -> Bool {
  before.all(link => after.has(link)) and every link in after {
    before.has(link)
      or (is_branch(branches, link)
        and (pending == link.section or is_expanded(branches, after, link.section)))
  }
}

proof fn route_is_drawn(draft: Plan, part: Int, steps: Int) {
  require routes.leads_out_within(draft, part, steps)
  decreases steps
  claim is_bound_to_be_drawn(draft, part)

  if steps > 0
      and draft.joins.first_where(
        join => join.from == part and routes.leads_out_within(draft, join.to, steps - 1)
      ) is some(join) {
    route_is_drawn(draft, join.to, steps - 1)
  }
}

proof fn found_diagram(text: [u8], sketch: Sketch, draft: Plan, outlet: Int, unit: Unit) {
  require is_drawn_from(text, sketch, draft, outlet, unit)
  claim is_diagram(text, draft, outlet, unit)
}

proof fn defects_are_counted(listed: [Finding], draft: Plan, at: Int) {
  require is_in_order(listed, findings_in(draft, at))
  claim listed.count(finding => finding is :defect(_, _)) == defects_in(draft.defects, at).size

  typed = findings_in(draft, at)
  prove is_permutation(listed, typed)
}

// Every missed stretch is beneath a span that was seen or over it, and rounding keeps their order.
// So a defect that's clear of the next one on each side is clear of them all.
proof fn seen_span_is_drawn_in_view(span: Span, pooled: Coverage, unit: Unit) {
  require pooled.has_seen_all(span)
  claim is_drawn_in_view(span, pooled, unit)

  prove every stretch in pooled.missed { stretch.high <= span.low or span.high <= stretch.low } by {
    prove not pooled.has_seen(max(stretch.low, span.low)) or stretch.high <= span.low
  }

  spec neighbors = neighbors_of(pooled, span)
  prove every stretch in pooled.missed {
    if stretch.high <= span.low {
      neighbors.beneath is some(lower)
        and missed_to(unit, stretch, pooled.length) <= missed_to(unit, lower, pooled.length)
    } else {
      neighbors.over is some(upper) and missed_from(unit, upper) <= missed_from(unit, stretch)
    }
  }
}
