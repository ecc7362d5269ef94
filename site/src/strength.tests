import ./helpers { Plan, follow, lay, woven_game }

// Knots 0 to 11 are three years old. Knots 12 to 28 are one year old, and 28 is fused to 6.
// Knot 8 hangs lower than the rest.
fn propped_root() -> Bridge {
  var bridge = Bridge(:brook)
  lay(edit bridge, :west_foot, [(410, 360), (416, 368), (422, 360), (442, 360)])
  bridge.add_a_year()
  bridge.add_a_year()
  lay(edit bridge, :west_bough, [(400, 355)])
  bridge.fuse(6)
  bridge.add_a_year()
  bridge
}

const prop_strengths: List<Size> = List.filled(12, Size(3)) + List.filled(5, Size(12))

test "a knot bears 3 kg for each year of its own wood, and of wood that's fused within a meter" {
  expect of_knots(propped_root()) == [9, 9, 12, 12, 12, 12, 12, 12, 12, 12, 12, 9] + prop_strengths
}

test "a strand that's fused twice is counted once" {
  var bridge = propped_root()
  bridge.fuse(5)
  expect of_knots(bridge) == [9, 12, 12, 12, 12, 12, 12, 12, 12, 12, 12, 9] + prop_strengths
}

test "a dead knot bears nothing, and help doesn't pass through it" {
  var bridge = propped_root()
  lay(edit bridge, :east_bough, [(442, 355)])
  bridge.fuse(11)
  bridge.flood(365.0)
  newest = List.filled(39, Size(0)) + List.filled(5, Size(9))
  expect of_knots(bridge) == [9, 9, 12, 12, 12, 12, 12, 12, 0, 9, 9, 9] + prop_strengths + newest
}

test "an empty gorge has no strengths" { expect of_knots(Bridge(:brook)).is_empty() }

// Works from each knot outward, where the code works from each graft.
fn plain_strengths(bridge: Bridge) -> List<Int> {
  var touching = List.filled(bridge.knots.size, List<Size>())
  for join in bridge.joins {
    if not (bridge.is_alive(join.older) and bridge.is_alive(join.newer)) { continue }
    touching[join.older].push(join.newer)
    touching[join.newer].push(join.older)
  }

  var strengths = List.filled(bridge.knots.size, 0)
  living = bridge.living_knots()
  for knot in living {
    own = bridge.knots[knot].strand
    var near: List<Size> = [knot]
    for _ in 0..4 {
      for next in near.flat_map(one => touching[one]) {
        if bridge.knots[next].strand == own and not near.has(next) { near.push(next) }
      }
    }

    fused = near.flat_map(one => touching[one]).map(one => bridge.knots[one].strand)
    beside = living
      .filter(one => bridge.knots[one].place.distance_to(bridge.knots[knot].place) <= 16.0)
      .map(one => bridge.knots[one].strand)
    for number, strand in bridge.strands {
      if number == own or (fused.has(number) and beside.has(number)) {
        strengths[knot] += 3 * strand.age
      }
    }
  }

  strengths
}

test "on bridges that players grow, every knot bears what a plain count gives" (plans: [Plan; 6]) {
  set_time_limit(2m)
  var game = woven_game(3)
  for plan in plans {
    follow(edit game, plan)
    _ = game.end_season()
    expect of_knots(game.bridge).map(load => Int(load)) == plain_strengths(game.bridge)
  }
}
