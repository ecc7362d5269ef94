import json
import ./bridge { Bridge }
import ./game { Game }
import ./gorge { Bud }
import ./point { Point }
import ./tip { Tip, step_length, steps_in_a_season }

// Grows a strand through exactly these places, without fusing it to anything. Where two of them are
// more than a step apart, it adds knots along the line between them.
pub fn lay(edit bridge: Bridge, bud: Bud, places: [(Int, Int)]) {
  bridge.sprout(bud)
  var from = bridge.gorge.place_of(bud)
  for (x, y) in places {
    to = Point(F64(x), F64(y))
    steps = (from.distance_to(to) / step_length).ceil().to_int_clamped()
    for step in 1..=steps { bridge.extend(from.toward(to, F64(step) / F64(steps))) }
    from = to
  }
}

// The knots from one to another, counting up or down, with both ends.
pub fn stretch(first: Size, last: Size) -> List<Size> {
  direction = if first <= last { 1 } else { -1 }
  List.filled_by((last - first).abs() + 1, i => Size(first + direction * i))
}

// Plays a season as a steady player would: from each foot in turn, along a line `dip` below the
// top.
pub fn weave(edit game: Game, dip: F64 = 10.0) {
  bud = if game.years_passed % 2 == 0 { Bud.west_foot } else { Bud.east_foot }
  while game.ending() is none {
    y = game.tip?.place.y else gorge.ground_y
    game.grow(bud, Point(-bud.bank.side * 40.0, gorge.ground_y + dip - y).angle())
  }
}

// One season of a careless player, who leads a root along a wavy line, and may stop it early. With
// no steps, the year has no root.
pub data Plan { bud: Bud, dip: i8, sway: u8, steps_left_out: u8 }

pub fn follow(edit game: Game, plan: Plan) {
  for step in 0..steps_in_a_season - Int(plan.steps_left_out) / 3 {
    line = gorge.ground_y + F64(plan.dip) / 2.0 + F64(plan.sway) / 4.0 * (F64(step) / 3.0).sin()
    y = game.tip?.place.y else gorge.ground_y
    game.grow(plan.bud, Point(-plan.bud.bank.side * 40.0, line - y).angle())
  }
}

// The brook after some years of steady play.
pub fn woven_game(years: Int) -> Game {
  var game = Game(:brook)
  for _ in 0..years {
    weave(edit game)
    _ = game.end_season()
  }

  game
}

// A game that began with this bridge's oldest strand, in which nobody has crossed. If the newest
// strand isn't a year old, it's this season's.
pub fn game_with(bridge: Bridge) -> Game {
  newest = bridge.knots.size - 1
  end = bridge.knots[newest]
  steps = bridge.knots.count(knot => knot.strand == end.strand) - 1
  growing = if bridge.age_at(newest) == 0 {
    some(Tip { place: end.place, heading: 0.0, steps })
  } else {
    none
  }

  fields = [
    `"bridge":` + json.encode(bridge),
    `"tip":` + json.encode(growing),
    `"years_passed":` + json.encode(bridge.oldest_age()),
  ]
  json.try_decode<Game>("\{{fields.join(",")}}") else panic("no game could have this bridge")
}

// A game whose only root runs level, from one bank of the brook to the other, and is this old.
pub fn lone_span(age: Int) -> Game {
  var bridge = Bridge(:brook)
  lay(edit bridge, :west_foot, [(860, 360)])
  var game = game_with(bridge)
  for _ in 0..age { _ = game.end_season() }
  game
}

// The brook with two level stubs, whose ends are this many units apart. The west one is 5.5 m long
// and 42 years old, and the east one is 41.
pub fn old_stubs(gap: Int) -> Game {
  var bridge = Bridge(:brook)
  lay(edit bridge, :west_foot, [(560, 360)])
  bridge.add_a_year()
  lay(edit bridge, :east_foot, [(560 + gap, 360)])
  for _ in 0..41 { bridge.add_a_year() }
  game_with(bridge)
}

// Those stubs, once this season's root has been led along both of them and into the east bank.
pub fn shoot_over_gap(gap: Int) -> Game {
  var game = old_stubs(gap)
  weave(edit game, dip: 0.0)
  game
}
