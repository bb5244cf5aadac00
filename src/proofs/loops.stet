// Why there's a loop exactly when some join connects two parts that earlier joins already connect.
part of loops

// The lowest part that the first `count` joins connect to `part`.
spec fn group(joins: [Join], count: Int, part: Int) -> Int {
  decreases count

  if count <= 0 or count > joins.size { return part }
  own = group(joins, count - 1, part)
  from = group(joins, count - 1, joins[count - 1].from)
  to = group(joins, count - 1, joins[count - 1].to)
  if own == from or own == to { min(from, to) } else { own }
}

spec fn closes_loop(joins: [Join], at: Int) -> Bool {
  joins.get(at) is some(join) and group(joins, at, join.from) == group(joins, at, join.to)
}

proof fn loops_have_closing_joins(joins: [Join]) {
  claim has_no_loop(joins) == every at in 0..joins.size { not closes_loop(joins, at) }

  prove every at in 0..joins.size {
    if closes_loop(joins, at) { not has_no_loop(joins) }
  } by {
    closing_join_makes_loop(joins, at)
  }

  prove every walk: Walk {
    if is_loop(joins, walk.steps) {
      any at in 0..joins.size { closes_loop(joins, at) }
    }
  } by {
    latest_join_closes(joins, walk.steps)
  }
}

// The rest of a loop leads from one end of its latest join round to the other, by earlier joins.
proof fn latest_join_closes(joins: [Join], walk: [Step]) {
  require is_loop(joins, walk)
  claim closes_loop(joins, walk[latest(walk)].join)

  at = latest(walk)
  count = walk[at].join
  prove every other in 0..walk.size {
    if other != at {
      group(joins, count, walk[other].part)
        == group(joins, count, walk[next_step(walk, other)].part)
    }
  } by {
    ends_are_grouped(joins, count, walk[other].join)
  }

  prove every other in 0..at + 1 {
    group(joins, count, walk[other].part) == group(joins, count, walk[0].part)
  }

  prove every other in at + 1..walk.size {
    group(joins, count, walk[other].part) == group(joins, count, walk[at + 1].part)
  }
}

spec fn latest(walk: [Step]) -> Int {
  require walk.size > 0
  claim 0 <= result < walk.size
  claim every step in walk { step.join <= walk[result].join }

  last = walk.size - 1
  if last == 0 { return 0 }
  earlier = latest(walk[..last])
  if walk[last].join > walk[earlier].join { last } else { earlier }
}

proof fn ends_are_grouped(joins: [Join], count: Int, at: Int) {
  require 0 <= at < count <= joins.size
  decreases count
  claim group(joins, count, joins[at].from) == group(joins, count, joins[at].to)

  if at < count - 1 { ends_are_grouped(joins, count - 1, at) }
}

// A trail between the ends of a join, and then that join, is a loop.
proof fn closing_join_makes_loop(joins: [Join], at: Int) {
  require closes_loop(joins, at)
  claim not has_no_loop(joins)

  join = joins[at]
  trail_is_found(joins, at, join.from, join.to)
  steps: List<Step> = trail(joins, at, join.from, join.to) + [Step { part: join.to, join: at }]
  found_loop(joins, Walk { steps })
}

proof fn found_loop(joins: [Join], walk: Walk) {
  require is_loop(joins, walk.steps)
  claim not has_no_loop(joins)
}

// A way from `start` to `end` by the first `count` joins, if they're in the same group.
spec fn trail(joins: [Join], count: Int, start: Int, end: Int) -> [Step] {
  decreases count

  if count <= 0 or count > joins.size { return [] }
  last = count - 1
  if group(joins, last, start) == group(joins, last, end) { return trail(joins, last, start, end) }
  (near, far) = ends_from(joins, last, start)
  trail(joins, last, start, near) + [Step { part: near, join: last }] + trail(joins, last, far, end)
}

// The ends of the join at `at`, with the one that earlier joins connect to `start` first.
spec fn ends_from(joins: [Join], at: Int, start: Int) -> (Int, Int) {
  join = joins.get(at) else return (start, start)
  is_forward = group(joins, at, start) == group(joins, at, join.from)
  if is_forward { (join.from, join.to) } else { (join.to, join.from) }
}

// Whether the walk leads from `start` to `end`, without using any join twice.
spec fn is_trail(joins: [Join], walk: [Step], start: Int, end: Int) -> Bool {
  stop(walk, 0, end) == start and every at, step in walk {
    joins.get(step.join) is some(join)
      and connects(join, step.part, stop(walk, at + 1, end))
      and every earlier in 0..at { walk[earlier].join != step.join }
  }
}

spec fn stop(walk: [Step], at: Int, end: Int) -> Int {
  if 0 <= at < walk.size { walk[at].part } else { end }
}

// Whether the walk uses only the first `count` joins, and only those in the group of `start`.
spec fn stays_in_group(joins: [Join], count: Int, walk: [Step], start: Int) -> Bool {
  every step in walk {
    0 <= step.join < count
      and joins.get(step.join) is some(join)
      and group(joins, count, join.from) == group(joins, count, start)
  }
}

proof fn trail_is_found(joins: [Join], count: Int, start: Int, end: Int) {
  require 0 <= count <= joins.size, group(joins, count, start) == group(joins, count, end)
  decreases count
  claim is_trail(joins, trail(joins, count, start, end), start, end)
  claim stays_in_group(joins, count, trail(joins, count, start, end), start)

  if count > 0 {
    last = count - 1
    if group(joins, last, start) == group(joins, last, end) {
      trail_is_found(joins, last, start, end)
    } else {
      // The two halves were in different groups until this join, so they share no join.
      (near, far) = ends_from(joins, last, start)
      trail_is_found(joins, last, start, near)
      trail_is_found(joins, last, far, end)
    }
  }
}

// This checks the definition itself, which would be worth nothing if no walk could meet it.
pub proof fn bypass_is_a_loop(a: Size, b: Size, c: Size, joins: [Join]) {
  require joins.size >= 3
  require connects(joins[0], a, b), connects(joins[1], b, c), connects(joins[2], a, c)
  claim not has_no_loop(joins)

  steps: List<Step> = [
    Step { part: a, join: 0 },
    Step { part: b, join: 1 },
    Step { part: c, join: 2 },
  ]
  found_loop(joins, Walk { steps })
}
