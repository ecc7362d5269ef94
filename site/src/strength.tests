import ./helpers/laid { add_years, lay }
import ./helpers/played { Plan, follow, woven_game }
import ./point { Point }

// Knots 0 to 11 are three years old, and knot 8 hangs lower than the rest.
fn old_root() -> Bridge {
  var bridge = Bridge(:brook)
  lay(edit bridge, :west_foot, [(410, 360), (416, 368), (422, 360), (442, 360)])
  add_years(edit bridge, 2)
  bridge
}

// Knots 12 to 23 are one year old, and run beside the old root all the way. Knot 18 is fused to 6.
fn doubled_root() -> Bridge {
  var bridge = old_root()
  lay(edit bridge, :west_foot, [(400, 360)])
  bridge.fuse(6)
  for step in 1..=5 { bridge.extend(Point(400.0 + 10.0 * F64(step), 360.0)) }
  bridge.add_a_year()
  bridge
}

const young_strengths: List<Size> = [3, 3, 12, 12, 12, 12, 12, 12, 12, 12, 12, 3]

test "a knot bears 3 kg for each year of its own wood, and of wood that's fused within a meter" {
  expect of_wood(doubled_root()) == [9, 9, 12, 12, 12, 12, 12, 12, 12, 12, 12, 9] + young_strengths
}

test "a strand that's fused twice is counted once" {
  var bridge = doubled_root()
  bridge.fuse(11)
  loads = of_wood(bridge)
  expect loads[..12] == [9, 9, 12, 12, 12, 12, 12, 12, 12, 12, 12, 12]
  expect loads[12..] == [3, 3, 12, 12, 12, 12, 12, 12, 12, 12, 12, 12]
}

test "a dead knot bears nothing, and help doesn't pass through it" {
  var bridge = doubled_root()
  lay(edit bridge, :east_bough, [(442, 355)])
  bridge.fuse(11)
  bridge.flood(365.0)
  newest = List.filled(42, Size(0)) + List.filled(2, Size(9))
  expect of_wood(bridge) == [9, 9, 12, 12, 12, 12, 12, 12, 0, 9, 9, 9] + young_strengths + newest
}

test "roots that only meet help each other just where they're close, the young and the old alike" {
  var bridge = old_root()
  lay(edit bridge, :west_bough, [(400, 355)])
  bridge.fuse(6)
  bridge.add_a_year()
  prop = List.filled(15, Size(3)) + List.filled(2, Size(12))
  expect of_wood(bridge) == [9, 9, 9, 9, 9, 12, 12, 12, 9, 9, 9, 9] + prop
}

// What the end of a one-year shoot bears, if it fuses at knot 6 and then goes through these places.
fn load_at_end(take bridge: Bridge, places: [Point]) -> Size {
  lay(edit bridge, :west_foot, [(400, 360)])
  bridge.fuse(6)
  for place in places { bridge.extend(place) }
  bridge.add_a_year()
  of_wood(bridge)[bridge.knots.size - 1]
}

test "wood helps from 0.4 m away, and no further" {
  expect load_at_end(old_root(), [Point(400.0, 350.0), Point(400.0, 344.0)]) == 12
  expect load_at_end(old_root(), [Point(400.0, 350.0), Point(400.0, 343.9)]) == 3
}

test "any living knot of a fused root will do, but a dead one won't" {
  // The end is beside only the old root's last knot, which is five steps from the graft.
  places = [Point(415.0, 360.0), Point(430.0, 360.0), Point(445.0, 360.0), Point(455.0, 360.0)]
  var bridge = old_root()
  expect load_at_end(bridge, places) == 12
  bridge.flood(365.0)
  expect load_at_end(bridge, places) == 3
}

test "an empty gorge has no strengths" { expect of_wood(Bridge(:brook)).is_empty() }

// Works from each knot outward, where the code works from each graft.
fn plain_strengths(bridge: Bridge) -> List<Int> {
  var touching = List.filled(bridge.knots.size, List<Size>())
  for join in bridge.joins {
    if not (bridge.is_alive(join.older) and bridge.is_alive(join.newer)) { continue }
    touching[join.older].push(join.newer)
    touching[join.newer].push(join.older)
  }

  var strengths = List.filled(bridge.knots.size, 0)
  living = bridge.living_knots()
  for knot in living {
    own = bridge.knots[knot].strand
    var near: List<Size> = [knot]
    for _ in 0..4 {
      for next in near.flat_map(one => touching[one]) {
        if bridge.knots[next].strand == own and not near.has(next) { near.push(next) }
      }
    }

    fused = near.flat_map(one => touching[one]).map(one => bridge.knots[one].strand)
    beside = living
      .filter(one => bridge.knots[one].place.distance_to(bridge.knots[knot].place) <= 16.0)
      .map(one => bridge.knots[one].strand)
    for number, strand in bridge.strands {
      if number == own or (fused.has(number) and beside.has(number)) {
        strengths[knot] += 3 * strand.age
      }
    }
  }

  strengths
}

test "on bridges that players grow, all wood bears what a plain count gives" (plans: [Plan; 6]) {
  set_time_limit(2m)
  var game = woven_game(3)
  for plan in plans {
    follow(edit game, plan)
    _ = game.end_season()
    expect of_wood(game.bridge).map(load => Int(load)) == plain_strengths(game.bridge)
  }
}
