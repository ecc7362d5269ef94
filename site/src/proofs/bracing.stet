part of bracing

// The search reaches a knot just if it's tied to a start.
proof fn finds_just_ties(
  bridge: Bridge,
  neighbors: [List<Size>],
  starts: [Size],
  joins: u8,
  knot: Size,
) {
  require bridge.has_neighbors(neighbors) and every start in starts { bridge.is_alive(start) }
  claim is_within(neighbors, starts, joins, knot)
    == any start in starts { is_tied(bridge, start, knot, joins) }

  if is_within(neighbors, starts, joins, knot) { has_a_tie(bridge, neighbors, starts, joins, knot) }
  prove every start in starts {
    every walk: List<Size> {
      if is_tie(bridge, walk, start, knot, joins) { is_within(neighbors, starts, joins, knot) }
    }
  } by {
    if is_tie(bridge, walk, start, knot, joins) {
      follows_a_tie(bridge, neighbors, starts, walk, walk.size - 1, joins)
    }
  }
}

proof fn has_a_tie(bridge: Bridge, neighbors: [List<Size>], starts: [Size], joins: u8, knot: Size) {
  require bridge.has_neighbors(neighbors) and every start in starts { bridge.is_alive(start) }
  require is_within(neighbors, starts, joins, knot)
  claim any start in starts { is_tied(bridge, start, knot, joins) }
  decreases joins

  if joins == 0 {
    prove is_tie(bridge, [knot], knot, knot, joins)
  } else if is_within(neighbors, starts, joins - 1, knot) {
    has_a_tie(bridge, neighbors, starts, joins - 1, knot)
  } else {
    prove every before in 0..neighbors.size {
      if neighbors[before].has(knot) and is_within(neighbors, starts, joins - 1, before) {
        any start in starts { is_tied(bridge, start, knot, joins) }
      }
    } by {
      if neighbors[before].has(knot) and is_within(neighbors, starts, joins - 1, before) {
        has_a_tie(bridge, neighbors, starts, joins - 1, before)
        prove every start in starts {
          if is_tied(bridge, start, before, joins - 1) { is_tied(bridge, start, knot, joins) }
        } by {
          goes_a_join_further(bridge, start, before, knot, joins - 1)
        }
      }
    }
  }
}

proof fn goes_a_join_further(bridge: Bridge, start: Size, before: Size, knot: Size, joins: u8) {
  require bridge.is_alive(knot) and any join in bridge.joins { join.links(before, knot) }
  require joins < 255
  claim if is_tied(bridge, start, before, joins) { is_tied(bridge, start, knot, joins + 1) }

  prove every walk: List<Size> {
    if is_tie(bridge, walk, start, before, joins) { is_tied(bridge, start, knot, joins + 1) }
  } by {
    shows_a_tie(bridge, walk + [knot], start, knot, joins + 1)
  }
}

proof fn shows_a_tie(bridge: Bridge, walk: List<Size>, from: Size, to: Size, joins: u8) {
  require is_tie(bridge, walk, from, to, joins)
  claim is_tied(bridge, from, to, joins)
}

// The search reaches each knot of a living walk, once it may take that many steps.
proof fn follows_a_tie(
  bridge: Bridge,
  neighbors: [List<Size>],
  starts: [Size],
  walk: [Size],
  step: Size,
  joins: u8,
) {
  require bridge.has_neighbors(neighbors) and is_walk(bridge.joins, walk) and starts.has(walk[0])
  require every knot in walk { bridge.is_alive(knot) }
  require step < walk.size and step <= joins
  claim is_within(neighbors, starts, joins, walk[step])
  decreases joins

  if joins > 0 {
    follows_a_tie(bridge, neighbors, starts, walk, max(step - 1, 0), joins - 1)
  }
}
