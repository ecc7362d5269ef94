import ./gorge { Gorge }
import ./helpers/laid {
  add_years, bridge_of, east_hanger, fuse_here, handrail, lay, lay_on, stretch, west_hanger,
}
import ./helpers/played { Plan, braced_game, follow, woven_game }

// The footway's knots from 2.25 to 10.75 m.
fn middle() -> List<Size> { stretch(9, 43) }

test "a knot sways if it's more than 2 m from both cliff tops, however high or low it is" {
  (land, west, east) =
    each((Gorge.brook, 340, 860), (Gorge.falls, 280, 920), (Gorge.chasm, 220, 980))
  y = each(100, 360, 600)
  var bridge = Bridge(land)
  lay(edit bridge, :west_foot, [(west, y), (east, y)])
  swaying = bridge.places_of(bridge.living_knots().filter(knot => sways(bridge, knot)))
  expect swaying.map(place => place.x.round())
    == List.filled_by((east - west) / 10 - 17, i => F64(west + 90 + 10 * i))
}

test "a rail counts from its third year" {
  (age, left) = each((2, middle()), (3, List<Size>()))
  bridge = bridge_of([(:footway, 50), (handrail, age)])
  expect unrailed(bridge, middle(), bracing_age) == left
  expect unrailed(bridge, middle(), any_age).is_empty()
}

test "a rail that passes right over a knot doesn't steady it from more than 16 joins away" {
  bridge = bridge_of([(:footway, 50), (:rail(40, [480, 720]), 10)])
  expect unrailed(bridge, middle(), bracing_age) == stretch(21, 31)
}

test "a rail is from 0.75 to 1.5 m high, and above that only its posts count" {
  by_posts = stretch(9, 11) + stretch(17, 23) + stretch(29, 35) + stretch(41, 43)
  (rise, left) = each(
    (20, middle()),
    (29, middle()),
    (30, List<Size>()),
    // Midway between two posts, the nearest part of this rail is 17 joins away.
    (60, stretch(20, 20) + stretch(32, 32)),
    (61, by_posts),
    (70, by_posts),
  )
  bridge = bridge_of([(:footway, 50), (:rail(rise, [480, 600, 720]), 10)])
  expect unrailed(bridge, middle(), bracing_age) == left
}

test "a knot that's exactly on a limit is within it, however its subtraction is rounded" {
  // As floats, the first two pairs are a little too near and too far, and the third too wide.
  expect is_over(Point(600.0, 226.4), Point(600.0, 256.4))
  expect is_over(Point(600.0, 196.1), Point(600.0, 256.1))
  expect is_over(Point(492.2, 320.0), Point(512.2, 360.0))
  expect not is_over(Point(492.1, 320.0), Point(512.2, 360.0))
}

test "a root can be its own handrail" {
  var bridge = Bridge(:brook)
  lay(edit bridge, :west_foot, [(600, 360), (600, 320), (500, 320)])
  add_years(edit bridge, 3)
  expect unrailed(bridge, stretch(9, 26), bracing_age) == stretch(9, 18)
}

test "a hanger counts from its third year, for 24 joins from where it's 2 m above the banks" {
  (age, left) = each((2, stretch(34, 43)), (3, List<Size>()))
  bridge = bridge_of([(:footway, 50), (west_hanger, age + 1), (east_hanger, age)])
  expect unhung(bridge, middle(), bracing_age) == left
  expect unhung(bridge, middle(), any_age).is_empty()

  lone = bridge_of([(:footway, 50), (:hanger(:west_bough, 600), 4)])
  expect unhung(lone, middle(), bracing_age) == [9, 10, 42, 43]
}

test "a root from a foot is no hanger, however high it goes" {
  bridge = bridge_of([(:footway, 50), (:rail(150, [480, 600, 720]), 10)])
  expect unhung(bridge, middle(), bracing_age) == middle()
}

test "a path tells apart the braces that are needless, missing, too young and sound" {
  bridge = bridge_of([(:footway, 50), (:rail(40, [480]), 3), (:hanger(:east_bough, 800), 2)])
  braced = of_path(bridge, [8, 9, 20, 21, 30, 31, 43, 44])
  expect braced.rails[..4] == [:needless, :sound, :sound, :missing]
  expect braced.hangers[4..] == [:missing, :young, :young, :needless]
}

// The footway, under an old root from the west bough that runs level at this height. A one-year
// shoot ties them together at 6.5 m, and on the way it dips to 380.
fn tied_by_a_shoot(y: Int) -> Bridge {
  var bridge = bridge_of([(:footway, 1)])
  lay(edit bridge, :west_bough, [(360, y), (840, y)])
  add_years(edit bridge, 9)
  lay(edit bridge, :east_bough, [(600, 210), (600, y)])
  fuse_here(edit bridge)
  lay_on(edit bridge, [(600, 380), (600, 360)])
  fuse_here(edit bridge)
  bridge.add_a_year()
  bridge
}

test "young wood can tie a rail or a hanger on, but dead wood can't" {
  var railed = tied_by_a_shoot(320), hung = tied_by_a_shoot(280)
  expect unrailed(railed, middle(), bracing_age) == stretch(9, 21) + stretch(31, 43)
  expect unhung(hung, middle(), bracing_age) == stretch(9, 15) + stretch(37, 43)
  railed.flood(375.0)
  hung.flood(375.0)
  expect unrailed(railed, middle(), bracing_age) == middle()
  expect unhung(hung, middle(), bracing_age) == middle()
}

// A knot's place, in whole tenths of a unit. A meter is 400.
fn tenths(bridge: Bridge, knot: Size) -> (Int, Int) {
  place = bridge.knots[knot].place
  ((place.x * 10.0).round().to_int_clamped(), (place.y * 10.0).round().to_int_clamped())
}

// Whether a knot sways, is railed and is hung. This works from the knot outward and in whole
// numbers, where the code works from each brace.
fn plain_bracing(bridge: Bridge, knot: Size) -> (Bool, Bool, Bool) {
  access = List.filled_by(bridge.knots.size, other => if other == knot {
    network.Access.start
  } else if bridge.is_alive(other) {
    :open
  } else {
    :closed
  })

  (x, y) = tenths(bridge, knot)
  var is_railed = false, is_hung = false
  for other, mark in network.explore(bridge.joins, access) {
    joins = mark?.steps else continue
    strand = bridge.strands[bridge.knots[other].strand]
    if strand.age < 3 { continue }
    (other_x, other_y) = tenths(bridge, other)
    if joins <= 16 and 300 <= y - other_y <= 600 and (x - other_x).abs() <= 200 { is_railed = true }
    if joins <= 24 and other_y <= 2800 and strand.bud is :west_bough | :east_bough {
      is_hung = true
    }
  }

  ((x - 6000).abs() < bridge.gorge.span_meters * 200 - 800, is_railed, is_hung)
}

test "on bridges that players grow, every knot is braced as a plain search finds" (
  plans: [Plan; 6],
) {
  set_time_limit(2m)
  var game = woven_game(4)
  for plan in plans {
    follow(edit game, plan)
    _ = game.end_season()
  }

  expect_plain_bracing(game.bridge)
}

test "so is every knot of a bridge that has just been railed and hung" {
  set_time_limit(2m)
  expect_plain_bracing(braced_game(:brook, 15).bridge)
}

fn expect_plain_bracing(bridge: Bridge) {
  living = bridge.living_knots()
  no_rail = unrailed(bridge, living, bracing_age)
  no_hanger = unhung(bridge, living, bracing_age)
  for knot in living {
    expect (sways(bridge, knot), not no_rail.has(knot), not no_hanger.has(knot))
      == plain_bracing(bridge, knot)
  }
}
