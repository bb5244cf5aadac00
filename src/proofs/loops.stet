// Why joins that are all in a forest can't form a loop.
part of loops

proof fn forest_has_no_loop(forest: [Place], joins: [Join]) {
  require every at, join in joins { is_in(forest, join, at) }
  claim has_no_loop(joins)

  prove every walk: List<Step> { not is_loop(joins, walk) } by {
    walk_is_no_loop(forest, joins, walk)
  }
}

// The deepest part of a loop would have to hang from both the join that reaches it and the join
// that leaves it.
proof fn walk_is_no_loop(forest: [Place], joins: [Join], walk: [Step]) {
  require every at, join in joins { is_in(forest, join, at) }
  claim not is_loop(joins, walk)

  if is_loop(joins, walk) {
    at = deepest(forest, walk)
    before = if at == 0 { walk.size - 1 } else { at - 1 }
    prove next_step(walk, before) == at

    // It hangs from the join that leaves it,
    prove forest[walk[at].part].hangs_from == walk[at].join

    // and from the one that reaches it, so the walk uses one join twice.
    prove forest[walk[at].part].hangs_from == walk[before].join
  }
}

spec fn depth_of(forest: [Place], step: Step) -> Int { forest.get(step.part)?.depth else 0 }

spec fn deepest(forest: [Place], walk: [Step]) -> Int {
  require walk.size > 0
  claim 0 <= result < walk.size
  claim every step in walk { depth_of(forest, step) <= depth_of(forest, walk[result]) }

  last = walk.size - 1
  if last == 0 { return 0 }
  earlier = deepest(forest, walk[..last])
  if depth_of(forest, walk[last]) > depth_of(forest, walk[earlier]) { last } else { earlier }
}

// This checks the definition itself, which would be worth nothing if no walk could meet it.
pub proof fn bypass_is_a_loop(a: Size, b: Size, c: Size, joins: [Join]) {
  require joins.size >= 3
  require connects(joins[0], a, b), connects(joins[1], b, c), connects(joins[2], a, c)
  claim not has_no_loop(joins)

  walk: List<Step> = [
    Step { part: a, join: 0 },
    Step { part: b, join: 1 },
    Step { part: c, join: 2 },
  ]
  prove is_loop(joins, walk)
}
