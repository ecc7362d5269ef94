// Bridges and games for tests that are laid by hand, through exact places. Every age that's given
// is the age that a root has now.
import json
import ../bridge { Bridge }
import ../game { Game }
import ../gorge { Bud }
import ../point { Point }
import ../tip { Tip, step_length }
import ./played { weave }

// Grows a strand through exactly these places, without fusing it to anything. Where two of them are
// more than a step apart, it adds knots along the line between them.
pub fn lay(edit bridge: Bridge, bud: Bud, places: [(Int, Int)]) {
  bridge.sprout(bud)
  lay_on(edit bridge, places)
}

// Does the same from the end of the newest strand.
pub fn lay_on(edit bridge: Bridge, places: [(Int, Int)]) {
  var from = bridge.knots[bridge.knots.size - 1].place
  for (x, y) in places {
    to = Point(F64(x), F64(y))
    steps = (from.distance_to(to) / step_length).ceil().to_int_clamped()
    for step in 1..=steps { bridge.extend(from.toward(to, F64(step) / F64(steps))) }
    from = to
  }
}

// Fuses the newest knot to the oldest living one that's in the same place.
pub fn fuse_here(edit bridge: Bridge) {
  end = bridge.knots[bridge.knots.size - 1].place
  older = bridge.living_knots().first_where(knot => bridge.knots[knot].place.distance_to(end) < 0.1)
  bridge.fuse(older else panic("the newest knot is alive"))
}

// Ages every strand, with no floods and no crossings.
pub fn add_years(edit bridge: Bridge, years: Int) {
  for _ in 0..years { bridge.add_a_year() }
}

// A root to lay at the brook. Places are in the picture's units, in which the cliff tops are at 340
// and 860, bank height is 360, and a meter is 40.
pub type Root =
  // It runs level from the west foot to the east bank. Its knots are 0 to 52, and 9 to 43 sway.
  | footway
  // It rises by `rise` from the west foot, and runs level to the east cliff. At each post it drops
  // to bank height, is fused there, and climbs back.
  | rail(rise: Int, posts: List<Int>)
  // It runs level from a bough, drops to bank height, and is fused there.
  | hanger(bud: Bud, x: Int)

// It's a meter high, with posts at 3.5, 6.5 and 9.5 m.
pub const handrail: Root = :rail(40, [480, 600, 720])

// These are at 4.5 and 8.5 m.
pub const west_hanger: Root = :hanger(:west_bough, 520)
pub const east_hanger: Root = :hanger(:east_bough, 680)

pub fn lay_root(edit bridge: Bridge, root: Root) {
  match root {
    :footway => lay(edit bridge, :west_foot, [(860, 360)])
    :rail(rise, posts) => lay_rail(edit bridge, 360, rise, posts)
    :hanger(bud, x) => {
      lay(edit bridge, bud, [(x, 210), (x, 360)])
      fuse_here(edit bridge)
    }
  }
}

// Lays such a rail over a level path at the height `path_y`.
pub fn lay_rail(edit bridge: Bridge, path_y: Int, rise: Int, posts: [Int]) {
  y = path_y - rise
  lay(edit bridge, :west_foot, [(340, y)])
  for x in posts {
    lay_on(edit bridge, [(x, y), (x, path_y)])
    fuse_here(edit bridge)
    lay_on(edit bridge, [(x, y)])
  }

  lay_on(edit bridge, [(860, y)])
}

// The brook with these roots, oldest first, at these ages.
pub fn bridge_of(roots: [(Root, Int)]) -> Bridge {
  var bridge = Bridge(:brook)
  for i, (root, age) in roots {
    lay_root(edit bridge, root)
    add_years(edit bridge, age - (roots.get(i + 1)?.1 else 0))
  }

  bridge
}

// Lays a handrail and two hangers over a level way across the brook. They take five years, and are
// then 5, 4 and 3 years old.
pub fn brace(edit bridge: Bridge) {
  for root in [handrail, west_hanger, east_hanger] {
    lay_root(edit bridge, root)
    bridge.add_a_year()
  }

  add_years(edit bridge, 2)
}

// A game that began with this bridge's oldest strand, in which nobody has crossed. If the newest
// strand isn't a year old, it's this season's.
pub fn game_with(bridge: Bridge) -> Game {
  newest = bridge.knots.size - 1
  end = bridge.knots[newest]
  steps = bridge.knots.count(knot => knot.strand == end.strand) - 1
  growing = if bridge.age_at(newest) == 0 {
    some(Tip { place: end.place, heading: 0.0, steps })
  } else {
    none
  }

  fields = [
    `"bridge":` + json.encode(bridge),
    `"tip":` + json.encode(growing),
    `"years_passed":` + json.encode(bridge.oldest_age()),
  ]
  json.try_decode<Game>("\{{fields.join(",")}}") else panic("no game could have this bridge")
}

// A game at the brook with these roots, oldest first, at these ages. Nobody has crossed.
pub fn game_of(roots: [(Root, Int)]) -> Game { game_with(bridge_of(roots)) }

// The "laid bridge": the braced footway as year 50 begins, at the end of which all six will cross.
pub fn year_fifty() -> Game {
  game_of([(:footway, 49), (handrail, 9), (west_hanger, 3), (east_hanger, 2)])
}

// A game whose only root is a footway of this age. Its seasons have been ended one by one, so
// whoever it bears has crossed.
pub fn lone_span(age: Int) -> Game {
  var game = game_of([(:footway, 0)])
  for _ in 0..age { _ = game.end_season() }
  game
}

// The same, but the footway has been braced since it was a year old.
pub fn footway_with_braces(age: Int) -> Game {
  var bridge = bridge_of([(:footway, 1)])
  brace(edit bridge)
  var game = game_with(bridge)
  for _ in 6..age { _ = game.end_season() }
  game
}

// The brook with two level stubs, whose ends are this many units apart. The west one is 5.5 m long
// and 42 years old, and the east one is 41.
fn old_stubs(gap: Int, is_braced: Bool) -> Game {
  var bridge = Bridge(:brook)
  lay(edit bridge, :west_foot, [(560, 360)])
  bridge.add_a_year()
  lay(edit bridge, :east_foot, [(560 + gap, 360)])
  add_years(edit bridge, 36)
  if is_braced { brace(edit bridge) }
  add_years(edit bridge, 42 - bridge.oldest_age())
  game_with(bridge)
}

// Those stubs, once this season's root has been led along both of them and into the east bank.
pub fn shoot_over_gap(gap: Int, is_braced: Bool = false) -> Game {
  var game = old_stubs(gap, is_braced)
  weave(edit game, dip: 0.0)
  game
}

// The knots from one to another, counting up or down, with both ends.
pub fn stretch(first: Size, last: Size) -> List<Size> {
  direction = if first <= last { 1 } else { -1 }
  List.filled_by((last - first).abs() + 1, i => Size(first + direction * i))
}
