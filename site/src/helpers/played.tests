// Games for tests that are played by the rules, a step at a time, as a person might play them.
import ../game { Game }
import ../gorge { Bud, Gorge }
import ../point { Point }
import ../tip { steps_in_a_season }

// Grows this season's root from a bud until it ends, along a line `dip` below the cliff tops.
pub fn lead(edit game: Game, bud: Bud, dip: F64) {
  while game.ending() is none {
    y = (game.tip?.place else game.bridge.gorge.place_of(bud)).y
    game.grow(bud, Point(-bud.bank.side * 40.0, gorge.ground_y + dip - y).angle())
  }
}

// Leads it as a steady player would, from each tree in turn.
pub fn weave(edit game: Game, dip: F64 = 10.0, is_from_bough: Bool = false) {
  (west, east) = if is_from_bough {
    (Bud.west_bough, Bud.east_bough)
  } else {
    (Bud.west_foot, Bud.east_foot)
  }

  lead(edit game, if game.years_passed % 2 == 0 { west } else { east }, dip)
}

// A game after some years of steady weaving.
pub fn woven_game(years: Int, land: Gorge = :brook, dip: F64 = 10.0) -> Game {
  var game = Game(land)
  for _ in 0..years {
    weave(edit game, dip: dip)
    _ = game.end_season()
  }

  game
}

// A game whose player weaves at bank height, except that after 10 years (12 at Thunder Gorge) they
// lead two roots a meter higher, and then two from the boughs, 2.75 m above the banks.
pub fn braced_game(land: Gorge, years: Int) -> Game {
  var game = Game(land)
  for year in 0..years {
    match year - if land == :chasm { 12 } else { 10 } {
      0 | 1 => weave(edit game, dip: -40.0)
      2 | 3 => weave(edit game, dip: -110.0, is_from_bough: true)
      else => weave(edit game, dip: 0.0)
    }

    _ = game.end_season()
  }

  game
}

// That player's game in the year when they finish, with its root grown. That's year 16, 17 or 18,
// from the narrowest gorge to the widest.
pub fn last_braced_season(land: Gorge, year: Int) -> Game {
  var game = braced_game(land, year - 1)
  weave(edit game, dip: 0.0)
  game
}

// One season of a careless player, who leads a root along a wavy line, and may stop it early. With
// no steps, the year has no root.
pub data Plan { bud: Bud, dip: i8, sway: u8, steps_left_out: u8 }

pub fn follow(edit game: Game, plan: Plan) {
  for step in 0..steps_in_a_season - Int(plan.steps_left_out) / 3 {
    line = gorge.ground_y + F64(plan.dip) / 2.0 + F64(plan.sway) / 4.0 * (F64(step) / 3.0).sin()
    y = game.tip?.place.y else gorge.ground_y
    game.grow(plan.bud, Point(-plan.bud.bank.side * 40.0, line - y).angle())
  }
}
