// Follows the smoke, to find the sections from which it can't get out.
import graph
import ./plan { Join, Plan }
import ./problems { Problem }

part proofs/routes

pub spec data Steps { count: Int }

// Whether following arrows from `part` can bring you to an outlet.
pub spec fn leads_to_outlet(draft: Plan, part: Int) -> Bool {
  any steps: Steps { leads_out_within(draft, part, steps.count) }
}

pub spec fn leads_out_within(draft: Plan, part: Int, steps: Int) -> Bool {
  decreases steps

  if draft.parts.get(part) is some(found) and found.kind == :outlet { return true }
  steps > 0 and any join in draft.joins {
    join.from == part and leads_out_within(draft, join.to, steps - 1)
  }
}

// Returns a problem for each connected group of sections that lead to no outlet, since one
// forgotten join strands everything below it.
pub fn stranded_sections(draft: Plan) -> List<Problem> {
  claim result.is_empty() == every part in 0..draft.parts.size { leads_to_outlet(draft, part) }

  is_vented = find_vented(draft)
  var groups = graph.UnionFind.new()
  for join in draft.joins {
    if not is_vented[join.from] and not is_vented[join.to] { _ = groups.union(join.from, join.to) }
  }

  var stranded = List<Size>()
  for part in 0..draft.parts.size {
    invariant stranded.is_empty() == every done in 0..part { is_vented[done] }

    if not is_vented[part] { stranded.push(part) }
  }

  labels = groups.labels(draft.parts.size)
  sources = Set.of(draft.joins.map(join => join.from))
  stranded.group_by(part => labels[part]).values().map(group => {
    describe(draft, group, group.filter(part => not sources.has(part)))
  })
}

// A group has no dead end if it drains into a loop.
fn describe(draft: Plan, group: [Size], dead_ends: [Size]) -> Problem {
  verb = if group.size == 1 { "leads" } else { "lead" }
  var message = "{draft.names(group).join(", ")} {verb} to no outlet"
  if not dead_ends.is_empty() {
    message += ": no join leads on from {draft.names(dead_ends).join(" or ")}"
  }

  Problem { line: draft.parts[dead_ends.first() else group[0]].name.line, message }
}

// Searches down from the outlets, and returns a flag for each part.
fn find_vented(draft: Plan) -> List<Bool> {
  claim result.size == draft.parts.size
  claim every part, is_vented in result { is_vented == leads_to_outlet(draft, part) }

  feeders = draft.feeders()
  var is_vented = draft.parts.map(part => part.kind == :outlet)
  var pending = draft.outlets()
  prove every at, part in draft.parts {
    if part.kind == :outlet { pending.has(at) }
  }

  while pending.pop() is some(part) {
    invariant every at in pending { at < is_vented.size and is_vented[at] }
    invariant are_outlets_marked(draft, is_vented) and are_marks_true(draft, is_vented)
    invariant every join in draft.joins { is_followed(join, is_vented) or pending.has(join.to) }

    for done, feeder in feeders[part] {
      invariant every from in feeders[part][..done] { from < is_vented.size and is_vented[from] }
      invariant every join in draft.joins {
        is_followed(join, is_vented) or pending.has(join.to) or join.to == part
      }

      if not is_vented[feeder] {
        proof feeder_leads_out(draft, feeder, part)
        is_vented[feeder] = true
        pending.push(feeder)
      }
    }
  }

  proof marks_are_complete(draft, is_vented)
  is_vented
}
