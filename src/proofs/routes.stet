// Why the search in find_vented marks exactly the parts that lead to an outlet.
part of routes

spec fn are_outlets_marked(draft: Plan, marks: [Bool]) -> Bool {
  marks.size == draft.parts.size and every at, part in draft.parts {
    if part.kind == :outlet { marks[at] }
  }
}

spec fn are_marks_true(draft: Plan, marks: [Bool]) -> Bool {
  every part, is_marked in marks {
    if is_marked { leads_to_outlet(draft, part) }
  }
}

spec fn is_followed(join: Join, marks: [Bool]) -> Bool {
  if marks.get(join.to) == true { marks.get(join.from) == true } else { true }
}

proof fn found_route(draft: Plan, part: Int, steps: Steps) {
  require leads_out_within(draft, part, steps.count)
  claim leads_to_outlet(draft, part)
}

proof fn feeder_leads_out(draft: Plan, from: Int, to: Int) {
  require leads_to_outlet(draft, to),
    any join in draft.joins { join.from == from and join.to == to }
  claim leads_to_outlet(draft, from)
  prove every steps: Steps {
    if leads_out_within(draft, to, steps.count) { leads_to_outlet(draft, from) }
  } by {
    prove leads_out_within(draft, to, max(steps.count, 0))
    found_route(draft, from, Steps { count: max(steps.count, 0) + 1 })
  }
}

proof fn marks_are_complete(draft: Plan, marks: [Bool]) {
  require are_outlets_marked(draft, marks), every join in draft.joins { is_followed(join, marks) }
  claim every part, is_marked in marks {
    if leads_to_outlet(draft, part) { is_marked }
  }

  prove every part in 0..marks.size {
    if leads_to_outlet(draft, part) { marks[part] }
  } by {
    prove every steps: Steps {
      if leads_out_within(draft, part, steps.count) { marks[part] }
    } by {
      route_is_marked(draft, marks, part, steps.count)
    }
  }
}

proof fn route_is_marked(draft: Plan, marks: [Bool], part: Int, steps: Int) {
  require are_outlets_marked(draft, marks), every join in draft.joins { is_followed(join, marks) }
  require leads_out_within(draft, part, steps)
  decreases steps
  claim marks.get(part) == true

  if steps > 0
      and draft.joins.first_where(
        join => join.from == part and leads_out_within(draft, join.to, steps - 1)
      ) is some(join) {
    route_is_marked(draft, marks, join.to, steps - 1)
  }
}
