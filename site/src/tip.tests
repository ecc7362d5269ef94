import ./helpers/laid { add_years, game_with, lay }
import ./survey { survey_of }

const east = 0.0
const downward: F64 = pi / 2.0

fn grow_from(edit bridge: Bridge, bud: Bud, aims: [F64]) -> Tip {
  var tip = Tip.at_bud(bridge, bud)
  bridge.sprout(bud)
  for aim in aims {
    if tip.ending(bridge) is none { tip.grow(edit bridge, aim) }
  }

  tip
}

// A level root from the west foot, of 30 steps.
fn with_beam(age: Size) -> Bridge {
  var bridge = Bridge(:brook)
  lay(edit bridge, :west_foot, List.filled_by(30, i => (350 + 10 * i, 360)))
  add_years(edit bridge, age)
  bridge
}

fn graft_count(bridge: Bridge) -> Int { bridge.joins.count(join => bridge.is_graft(join)) }

test "a root that's led straight out points lower with every step, and ends in the river" {
  bridge = Bridge(:brook)
  var tip = Tip.at_bud(bridge, :west_foot).stepped(bridge, east)
  expect tip.place == Point(350.0, 360.0)
  while tip.ending(bridge) is none {
    next = tip.stepped(bridge, east)
    expect next.heading > tip.heading
    tip = next
  }

  expect tip.ending(bridge) == Ending.drowned
}

test "sag grows with every step of overhang that a season allows" {
  for overhang in 0..steps_in_a_season { expect sag(overhang + 1) > sag(overhang) }
}

test "no first root reaches the middle within two meters of the top" {
  var bridge = Bridge(:brook)
  _ = grow_from(edit bridge, :west_foot, List.filled(72, F64(each(-9..9)) / 6.0))
  expect bridge.knots.all(knot => knot.place.x < 600.0 or knot.place.y > 440.0)
}

test "an older root holds the tip up, and better as it thickens" {
  (age, overhang) = each((1, 5), (2, 3), (3, 1), (4, 0))
  var bridge = with_beam(age)
  tip = grow_from(edit bridge, :west_foot, List.filled(9, east))
  expect tip.overhang == overhang

  // They fuse at the first, fifth and ninth steps.
  expect graft_count(bridge) == 3
}

test "a root that was swept away gives no support, and takes no graft" {
  var bridge = with_beam(4)
  bridge.flood(300.0)
  tip = grow_from(edit bridge, :west_foot, List.filled(12, east))
  expect tip.overhang == 12 and graft_count(bridge) == 0
}

test "a root that drops across an older one can't miss it" {
  var bridge = with_beam(1)
  tip = grow_from(edit bridge, :west_bough, List.filled(72, F64(each(0..15)) / 10.0))
  expect tip.place.y > 400.0 and graft_count(bridge) > 0
}

test "a root that drops between the ends of a broken span fuses with both, and mends it" {
  // A flood takes the span's one low knot, and a root from the east keeps the far half alive.
  var bridge = Bridge(:brook)
  lay(edit bridge, :west_foot, [(590, 360), (596, 368), (602, 360), (860, 360)])
  far_end = bridge.knots.size - 1
  bridge.add_a_year()
  lay(edit bridge, :east_foot, [(850, 360)])
  bridge.fuse(far_end)
  bridge.flood(365.0)
  bridge.add_a_year()
  expect survey_of(game_with(bridge)) is none

  lay(edit bridge, :west_bough, [(596, 330)])
  var tip = Tip { place: Point(596.0, 330.0), heading: downward, steps: 27 }
  for _ in 0..6 { tip.grow(edit bridge, downward) }
  bridge.add_a_year()
  expect survey_of(game_with(bridge))?.route.strength == 9
}

test "a tip fuses with each older strand that it touches, and with nothing far off" (
  seasons: [(Bud, [i8; 8]); 4],
) {
  var bridge = with_beam(2)
  for (bud, turns) in seasons {
    first = bridge.knots.size
    outward = Tip.at_bud(bridge, bud).heading
    _ = grow_from(
      edit bridge,
      bud,
      turns.flat_map(turn => List.filled(4, outward + F64(turn) / 90.0)),
    )
    for newer in first + 1..bridge.knots.size {
      for older in 0..first {
        if bridge.knots[newer].place.distance_to(bridge.knots[older].place) > 8.5 { continue }
        expect bridge.joins.any(
          join => max(newer - 3, first) <= join.newer <= newer
            and bridge.knots[join.older].strand == bridge.knots[older].strand
        )
      }
    }

    bridge.add_a_year()
  }

  expect bridge.joins.all(
    join => bridge.knots[join.older].place.distance_to(bridge.knots[join.newer].place) < 12.0
  )
}

test "a season also ends in the rock, in the trees, or after 18 meters" {
  bridge = Bridge(:brook)
  tip = Tip { place: Point(600.0, 300.0), heading: east, steps: 71 }
  expect tip.ending(bridge) is none
  expect Tip { ..tip, steps: 72 }.ending(bridge) == Ending.spent
  expect Tip { ..tip, place: Point(865.0, 370.0) }.ending(bridge) == Ending.rooted
  expect Tip { ..tip, place: Point(600.0, 20.0) }.ending(bridge) == Ending.strayed
  expect Tip { ..tip, place: Point(910.0, 330.0) }.ending(bridge) == Ending.strayed
  expect Tip.at_bud(bridge, :east_foot).ending(bridge) is none
}

test "a tip turns toward where it's led, by at most 0.36 radians a step" {
  (aim, heading) = each((0.2, 0.2), (-0.2, -0.2), (1.5, 0.36), (-1.5, -0.36), (3.0, 0.36))
  tip = Tip { place: Point(600.0, 300.0), heading: east }
  expect tip.stepped(Bridge(:brook), aim).heading.is_near(heading, 1e-9)
}

test "a tip that's led straight up rises by only 0.62 of a step" {
  tip = Tip { place: Point(600.0, 300.0), heading: -0.6 }
  expect tip.stepped(Bridge(:brook), -1.5).place == Point(607.8, 293.8)
}

test "a tip that rests on two roots is held up by the older" {
  var bridge = with_beam(2)
  lay(edit bridge, :west_foot, [(640, 360)])
  bridge.add_a_year()
  expect grow_from(edit bridge, :west_foot, List.filled(9, east)).overhang == 1
}

// The way that a tip takes, as seen from its own tree, when each of these directions is held for
// six steps. A direction's x is 1 for out over the river.
fn way_from(bud: Bud, directions: [(Int, Int)]) -> List<Point> {
  bridge = Bridge(:brook)
  outward = if bud.bank == :west { 1 } else { -1 }
  var tip = Tip.at_bud(bridge, bud), way = List<Point>()
  for (x, y) in directions.flat_map(direction => List.filled(6, direction)) {
    tip = tip.stepped(bridge, Point(F64(x * outward), F64(y)).angle())
    way.push(Point((tip.place.x - gorge.middle) * F64(outward), tip.place.y))
  }

  way
}

test "whichever arrows are held, a root from the east grows as the mirror of one from the west" {
  arrows = [(1, 0), (1, 1), (0, 1), (-1, 1), (-1, 0), (-1, -1), (0, -1), (1, -1)]
  held = [arrows[each(0..8)], arrows[each(0..8)], arrows[each(0..8)]]
  from_west = way_from(:west_bough, held)
  for i, place in way_from(:east_bough, held) { expect place.distance_to(from_west[i]) < 0.001 }
}
