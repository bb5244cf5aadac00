// Finds loops in the joins. The arrows' directions don't matter here, because a flue that splits
// and comes together again is a ring too.
import graph
import ./plan { Join, Plan }
import ./problems { Problem }

part proofs/loops

// One step of a walk: it leaves `part` by the join at position `join`.
pub spec data Step { part: Int, join: Int }

// Whether the walk comes back to where it began, without using any join twice.
pub spec fn is_loop(joins: [Join], walk: [Step]) -> Bool {
  walk.size > 0 and every at, step in walk {
    joins.get(step.join) is some(join)
      and connects(join, step.part, walk[next_step(walk, at)].part)
      and every earlier in 0..at { walk[earlier].join != step.join }
  }
}

spec fn next_step(walk: [Step], at: Int) -> Int {
  if at + 1 < walk.size { at + 1 } else { 0 }
}

spec fn connects(join: Join, a: Int, b: Int) -> Bool {
  (join.from == a and join.to == b) or (join.from == b and join.to == a)
}

// This wraps the list so that `every` covers walks of any length.
pub spec data Walk { steps: List<Step> }

pub spec fn has_no_loop(joins: [Join]) -> Bool {
  every walk: Walk { not is_loop(joins, walk.steps) }
}

// Returns a problem for each join that connects two parts that earlier joins already connect.
pub fn closed_loops(draft: Plan) -> List<Problem> {
  claim result.is_empty() == has_no_loop(draft.joins)

  is_closing = find_closing(draft.joins)
  forest = spanning_forest(draft, is_closing)
  var problems = List<Problem>(), listed = Set<Join>()
  for at, join in draft.joins {
    invariant problems.is_empty() == every done in 0..at { not is_closing[done] }

    if is_closing[at] {
      message = describe_loop(draft, trace_loop(draft, forest, join, edit listed))
      problems.push(Problem { line: join.line, message })
    }
  }

  proof loops_have_closing_joins(draft.joins)
  problems
}

// Returns a flag for each join, which is set if it's the one that completes a loop.
fn find_closing(joins: [Join]) -> List<Bool> {
  claim result.size == joins.size
  claim every at, is_closing in result { is_closing == closes_loop(joins, at) }

  var connected = graph.UnionFind.new(), is_closing = List<Bool>()
  for at, join in joins {
    invariant every part: Size { connected.smallest_in_set(part) == group(joins, at, part) }

    is_closing.push(not connected.union(join.from, join.to))
  }

  is_closing
}

// Where a part is in a spanning forest. Each part but a root hangs from one join.
data Place { depth: Size, hangs_from: Size? }

// The forest has all the joins but those that complete a loop.
fn spanning_forest(draft: Plan, is_closing: [Bool]) -> List<Place> {
  var joins_at = List.filled(draft.parts.size, List<Size>())
  for at, join in draft.joins {
    if not is_closing[at] {
      joins_at[join.from].push(at)
      joins_at[join.to].push(at)
    }
  }

  var forest = List.filled(draft.parts.size, Place { depth: 0, hangs_from: none })
  for root in 0..forest.size {
    if forest[root].hangs_from is not none { continue }

    var pending: List<Size> = [root]
    while pending.pop() is some(part) {
      for at in joins_at[part] {
        if forest[part].hangs_from == at { continue }

        child = other_end(draft.joins[at], part)
        forest[child] = Place { depth: forest[part].depth + 1, hangs_from: at }
        pending.push(child)
      }
    }
  }

  forest
}

fn other_end(join: Join, part: Size) -> Size {
  if join.from == part { join.to } else { join.from }
}

// A series of joins, each of which leads on from the one before, whichever way its arrow points.
data Chain { start: Size, joins: List<Join> }

// Spells the loop out in the notation, as in "a > b < c < a", and lists the lines that it's on.
fn describe_loop(draft: Plan, chains: [Chain]) -> Text {
  joins = chains.flat_map(chain => chain.joins)
  lines = Set.of(joins.map(join => join.line)).keys().sorted().map(line => "{line}")
  place = if lines.size == 1 { "this line" } else { "lines {lines.join(", ")}" }
  verb = if chains.size == 1 { "form" } else { "are part of" }
  spelled = chains.map(chain => spell_out(draft, chain)).join(" … ")
  "the joins on {place} {verb} a loop: {spelled}"
}

fn spell_out(draft: Plan, chain: Chain) -> Text {
  var part = chain.start, spelled = copy draft.parts[chain.start].name.text
  for join in chain.joins {
    arrow = if join.from == part { ">" } else { "<" }
    part = other_end(join, part)
    spelled += " {arrow} {draft.parts[part].name.text}"
  }

  spelled
}

// Many loops can share one long flue, and listing all of it for each would take quadratic space.
// A loop in a real building is shorter than this.
const max_repeated_joins = 20

// Climbs from both ends of the closing join until they meet, and returns the loop as one chain.
// If that would repeat too many of the joins that are already listed, it returns the two ends.
fn trace_loop(draft: Plan, forest: [Place], closing: Join, edit listed: Set<Join>) -> List<Chain> {
  var near = closing.to, far = closing.from, repeats = 0
  var near_joins: List<Join> = [closing], far_joins = List<Join>()
  while near != far and repeats < max_repeated_joins {
    is_near_deeper = forest[near].depth >= forest[far].depth
    edit end = if is_near_deeper { near } else { far }
    edit joins = if is_near_deeper { near_joins } else { far_joins }
    join = climb(draft, forest, edit end)
    joins.push(join)
    if not listed.add(join) { repeats += 1 }
  }

  far_joins.reverse()
  if near == far {
    return [Chain { start: closing.from, joins: near_joins + far_joins }]
  }

  [Chain { start: closing.from, joins: near_joins }, Chain { start: far, joins: far_joins }]
}

fn climb(draft: Plan, forest: [Place], edit part: Size) -> Join {
  join = draft.joins[forest[part].hangs_from else panic("two parts of a tree meet by its root")]
  part = other_end(join, part)
  join
}
