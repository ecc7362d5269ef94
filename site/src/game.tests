import ./helpers { Plan, follow, game_with, lay, shoot_over_gap, stretch, weave, woven_game }

test "a lone root gains 3 kg a year, and each villager crosses once, when it just bears them" {
  var bridge = Bridge(:brook)
  lay(edit bridge, :west_foot, [(600, 380), (860, 370)])
  var game = game_with(bridge), walkers = List<Villager>()
  for _ in 0..41 { walkers += game.end_season().walkers }
  expect game.crossing_years == [4, 9, 16, 23, 31] and game.finishing_year() is none
  for _ in 0..3 { walkers += game.end_season().walkers }
  expect walkers == Villager.all and game.finishing_year() == 42
}

test "the flood comes before anyone crosses" {
  // The brook's flood reaches 540 in the fourth year, just as this root could bear the dog.
  // Knot 30 is the lowest.
  var bridge = Bridge(:brook)
  lay(edit bridge, :west_foot, [(580, 540), (860, 370)])
  var game = game_with(bridge)
  for _ in 0..3 { expect game.end_season().route is not none }
  expect game.end_season()
    == Report { ending: none, swept_knots: stretch(30, 63), route: none, walkers: [] }

  // The next flood reaches 460, and the one after it 600. No knot is swept twice.
  expect game.end_season().swept_knots == stretch(17, 29)
  expect game.end_season().swept_knots.is_empty()
}

test "a season has one root, which stops growing when it has ended" {
  var game = Game(:brook)
  game.grow(:west_foot, 0.0)
  while game.ending() is none { game.grow(:east_bough, 0.0) }
  knot_count = game.bridge.knots.size
  game.grow(:west_foot, 0.0)
  expect game.bridge.knots.size == knot_count and game.bridge.strands.size == 1
  expect game.end_season().ending == Ending.drowned
}

test "steady weaving gets the whole village over each gorge within 25 years" {
  set_time_limit(2m)
  var game = Game(each(Gorge.brook, Gorge.falls, Gorge.chasm))
  while game.finishing_year() is none {
    weave(edit game)
    _ = game.end_season()
    expect game.years_passed <= 25
  }
}

test "a survey names the knots that hold the route back" {
  var bridge = Bridge(:brook)
  lay(edit bridge, :west_foot, [(860, 360)])
  bridge.add_a_year()
  lay(edit bridge, :west_bough, [(350, 355)])
  bridge.fuse(1)
  bridge.add_a_year()
  expect game_with(bridge).survey()?.weakest_knots == stretch(3, 52)
}

test "a root that has only just reached across isn't surveyed as a span" {
  var bridge = Bridge(:brook)
  lay(edit bridge, :west_foot, [(600, 380), (860, 370)])
  expect game_with(bridge).survey() is none
}

test "a root that's still growing doesn't raise what the bridge is said to bear" {
  var game = Game(:chasm)
  for _ in 0..9 {
    weave(edit game)
    _ = game.end_season()
  }

  expect game.survey()?.route.strength == 3
  weave(edit game)
  expect game.survey()?.route.strength == 3
}

test "all through a season, the survey shows the route that the villagers last chose" (
  plans: [Plan; 4],
) {
  set_time_limit(2m)
  var game = woven_game(3)
  for plan in plans {
    chosen = game.end_season().route
    survey = game.survey()
    expect survey?.route == chosen
    follow(edit game, plan)
    expect game.survey() == survey
  }
}

test "a shoot over a 1.75 m gap bears only its own years, so the dog waits until it's four" {
  var game = shoot_over_gap(70)
  report = game.end_season()
  expect report.route?.strength == 3 and report.walkers.is_empty()

  // The stubs end at 560 and 630.
  weakest = game.bridge.places_of(game.survey()?.weakest_knots else [])
  expect weakest.map(place => place.x.round()) == [580.0, 590.0, 600.0, 610.0]

  later = [game.end_season(), game.end_season(), game.end_season()]
  expect later.map(year => year.route?.strength else 0) == [6, 9, 12]
  expect later.map(year => year.walkers.size) == [0, 0, 1] and game.crossing_years == [46]
}

test "old stubs carry a shoot over a gap only if each of its knots is within 0.4 m of one" {
  // In a gap of a meter, the middle knot is half a meter from both.
  (gap, kilograms, walker_count) = each((40, 3, 0), (30, 129, 6))
  var game = shoot_over_gap(gap)
  report = game.end_season()
  expect report.route?.strength == kilograms and report.walkers.size == walker_count
}

test "a player who aims at bank height gets the village across in 13, 15 and 16 years" {
  set_time_limit(2m)
  (gorge, years) = each((Gorge.brook, 13), (Gorge.falls, 15), (Gorge.chasm, 16))
  var game = Game(gorge)
  for _ in 0..years {
    weave(edit game, dip: 0.0)
    _ = game.end_season()
  }

  expect game.finishing_year() == years
}
