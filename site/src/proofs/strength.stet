part of strength

spec fn has_no_repeats(strands: [Size]) -> Bool {
  every later in 0..strands.size {
    every earlier in 0..later { strands[earlier] != strands[later] }
  }
}

// Each strand's list has just its living knots.
spec fn is_all_wood(bridge: Bridge, wood: [List<Size>]) -> Bool {
  wood.size == bridge.strands.size and every strand in 0..wood.size {
    every knot: Size {
      wood[strand].has(knot) == (bridge.is_alive(knot) and bridge.knots[knot].strand == strand)
    }
  }
}

spec fn away_from(graft: Int, knot: Int, direction: Int) -> Int {
  if direction == 1 { knot - graft } else { graft - knot }
}

spec fn has_gained(after: [Size], before: [Size], strand: Size, is_helped: Bool) -> Bool {
  every other: Size {
    after.has(other) == (before.has(other) or (other == strand and is_helped))
  }
}

spec fn listed_age(bridge: Bridge, listed: [Size], strand: Int) -> Int {
  if any one in listed { one == strand } { age_of(bridge, strand) } else { 0 }
}

// Adding up a list that has no repeats is the same as going through all the strands for those in
// it.
proof fn adds_each_once(bridge: Bridge, listed: [Size]) {
  require has_no_repeats(listed) and every strand in listed { strand < bridge.strands.size }
  claim listed.sum(strand => Int(bridge.strands[strand].age))
    == range_list(0, bridge.strands.size).sum(strand => listed_age(bridge, listed, strand))

  if listed.last() is some(last) {
    rest = listed[..listed.size - 1]
    adds_each_once(bridge, rest)
    sum_differs_at(
      range_list(0, bridge.strands.size),
      last,
      strand => listed_age(bridge, listed, strand),
      strand => listed_age(bridge, rest, strand),
    )
  }
}
