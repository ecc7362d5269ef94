import ./helpers/laid {
  Root, add_years, east_hanger, footway_with_braces, game_of, game_with, handrail, lay, lay_root,
  lone_span, shoot_over_gap, stretch, west_hanger, year_fifty,
}
import ./helpers/played { braced_game, lead, weave, woven_game }
import ./survey { Part, survey_of }

test "a lone root gains 3 kg a year up to 60, and three villagers cross, when it just bears them" {
  var bridge = Bridge(:brook)
  lay(edit bridge, :west_foot, [(600, 380), (860, 370)])
  var game = game_with(bridge)
  for year in 1..=44 {
    expect game.end_season().route?.strength == min(3 * year, 60)
  }

  expect game.crossing_years == [4, 9, 16]
}

test "a braced root goes on gaining, and each villager crosses once, when it just bears them" {
  var game = footway_with_braces(6), walkers = List<Villager>()
  for _ in 6..41 { walkers += game.end_season().walkers }
  expect game.crossing_years == [7, 9, 16, 23, 31] and game.finishing_year() is none
  for _ in 0..3 { walkers += game.end_season().walkers }
  expect walkers == Villager.all and game.finishing_year() == 42
}

test "the flood comes before anyone crosses" {
  // The brook's flood reaches 540 in the fourth year, just as this root could bear the dog.
  // Knot 30 is the lowest.
  var bridge = Bridge(:brook)
  lay(edit bridge, :west_foot, [(580, 540), (860, 370)])
  var game = game_with(bridge)
  for _ in 0..3 { expect game.end_season().route is not none }
  expect game.end_season()
    == Report { ending: none, swept_knots: stretch(30, 63), route: none, walkers: [] }

  // The next flood reaches 460, and the one after it 600. No knot is swept twice.
  expect game.end_season().swept_knots == stretch(17, 29)
  expect game.end_season().swept_knots.is_empty()
}

test "a season has one root, which stops growing when it has ended" {
  var game = Game(:brook)
  game.grow(:west_foot, 0.0)
  while game.ending() is none { game.grow(:east_bough, 0.0) }
  knot_count = game.bridge.knots.size
  game.grow(:west_foot, 0.0)
  expect game.bridge.knots.size == knot_count and game.bridge.strands.size == 1
  expect game.end_season().ending == Ending.drowned
}

test "steady weaving gets only three villagers over any gorge in 30 years" {
  set_time_limit(3m)
  dip = each(0.0, 10.0)
  expect woven_game(30, land: each(Gorge.all), dip: dip).crossing_years.size == 3
}

test "a shoot over a 1.75 m gap bears only its own years, so the dog waits until it's four" {
  var game = shoot_over_gap(70)
  report = game.end_season()
  expect report.route?.strength == 3 and report.walkers.is_empty()

  // The stubs end at 560 and 630.
  weakest = game.bridge.places_of(survey_of(game)?.weakest_knots else [])
  expect weakest.map(place => place.x.round()) == [580.0, 590.0, 600.0, 610.0]

  later = [game.end_season(), game.end_season(), game.end_season()]
  expect later.map(year => year.route?.strength else 0) == [6, 9, 12]
  expect later.map(year => year.walkers.size) == [0, 0, 1] and game.crossing_years == [46]
}

test "old stubs carry a shoot over a gap only if each of its knots is within 0.4 m of one" {
  // In a gap of a meter, the middle knot is half a meter from both.
  (gap, is_braced, kilograms, walker_count) =
    each((40, false, 3, 0), (30, false, 60, 3), (30, true, 129, 6))
  var game = shoot_over_gap(gap, is_braced: is_braced)
  report = game.end_season()
  expect report.route?.strength == kilograms and report.walkers.size == walker_count
}

test "a player who adds two rails and two hangers gets the village across in 16, 17 and 18 years" {
  set_time_limit(2m)
  (gorge, years) = each(
    (Gorge.brook, [7, 8, 10, 14, 14, 16]),
    (Gorge.falls, [8, 10, 12, 15, 15, 17]),
    (Gorge.chasm, [10, 11, 13, 16, 16, 18]),
  )
  expect braced_game(gorge, years[5]).crossing_years.map(year => Int(year)) == years
}

// What the bridge bears once the season ends, and who crosses then.
fn outcome(edit game: Game) -> (Int, List<Villager>) {
  report = game.end_season()
  (report.route?.strength else 0, report.walkers)
}

test "a footway alone bears 60 kg, unless its wood bears less" {
  (age, kilograms) = each((49, 60), (18, 57))
  var game = game_of([(:footway, age)])
  expect outcome(edit game) == (kilograms, [:dog, :child, :grandmother])
}

test "once its handrail is three years old it bears 100 kg, and Bah Phrang and Daphi cross" {
  var game = game_of([(:footway, 49), (handrail, 1)])
  expect outcome(edit game) == (60, [:dog, :child, :grandmother])
  expect outcome(edit game) == (100, [:teacher, :farmer])
}

test "once both its hangers are three years old it bears what its wood does, and Kynsai crosses" {
  var game = game_of([(:footway, 49), (handrail, 9), (west_hanger, 2), (east_hanger, 1)])
  expect outcome(edit game) == (100, [:dog, :child, :grandmother, :teacher, :farmer])
  expect outcome(edit game) == (153, [:mason])
}

// What the bridge bears, and the percentages that are railed and hung.
fn figures(game: Game) -> (Int, Int, Int)? {
  survey = try survey_of(game)
  braced = survey.bracing
  (survey.route.strength, bracing.percent(braced.rails), bracing.percent(braced.hangers))
}

// Those figures for the 49-year footway and these roots, once they're all a year older.
fn figures_next_year(roots: [(Root, Int)]) -> (Int, Int, Int)? {
  var game = game_of([(Root.footway, 49)] + roots)
  kilograms = outcome(edit game).0
  expect figures(game)?.0 == kilograms
  figures(game)
}

test figures_next_year {
  []                                   => (60, 0, 0)
  [(handrail, 1)]                      => (60, 0, 0)
  [(handrail, 2)]                      => (100, 100, 0)
  [(:rail(40, [480, 720]), 9)]         => (60, 68, 0)
  [(:rail(20, [480, 600, 720]), 9)]    => (60, 0, 0)
  [(:rail(30, [480, 600, 720]), 9)]    => (100, 100, 0)
  [(:rail(70, [480, 600, 720]), 9)]    => (60, 42, 0)
  [(handrail, 9), (west_hanger, 2), (east_hanger, 1)] => (100, 100, 71)
  [(handrail, 9), (:hanger(:west_bough, 600), 3)] => (100, 100, 88)
  [(west_hanger, 3), (east_hanger, 2)] => (60, 28, 100)
}

test "villagers leave an older root that sways for a younger one that's railed" {
  // The arch's wood bears 177 kg, but it's far above the rail.
  var bridge = Bridge(:brook)
  lay(edit bridge, :east_foot, [(860, 200), (340, 200), (340, 360)])
  add_years(edit bridge, 30)
  first = bridge.knots.size
  for root in [Root.footway, handrail] {
    lay_root(edit bridge, root)
    add_years(edit bridge, 14)
  }

  var game = game_with(bridge)
  expect game.end_season().route == Route { knots: stretch(first, first + 52), strength: 87 }
}

test "with its rail cut, the footway bears 60 kg at once, and only three cross that year" {
  var game = year_fifty()
  expect figures(game) == (100, 100, 71)
  game.cut(1)
  expect figures(game) == (60, 14, 71) and survey_of(game)?.need?.part == Part.handrail
  expect game.years_passed == 49 and game.crossing_years.is_empty()
  expect game.end_season().walkers == [:dog, :child, :grandmother]
  expect figures(game) == (60, 28, 100)
}

test "the crossings stand, whichever root of the finished bridge is cut" {
  (strand, left) = each((2, some((100, 100, 71))), (0, none))
  var game = year_fifty()
  expect outcome(edit game).0 == 150
  game.cut(strand)
  expect figures(game) == left
  expect game.crossing_years == List.filled(6, 50) and game.braced_finish == 50
}

test "a cut root lends no years to the one that was fused to it" {
  var game = lone_span(5)
  weave(edit game, dip: 0.0)
  expect outcome(edit game).0 == 21
  game.cut(0)
  expect survey_of(game)?.route.strength == 3
}

// The places of a root that's led level from the west foot, and how many times it fuses.
fn course(take game: Game) -> (List<Point>, Int) {
  (first, join_count) = (game.bridge.knots.size, game.bridge.joins.size)
  lead(edit game, :west_foot, 0.0)
  places = game.bridge.places_of(stretch(first, game.bridge.knots.size - 1))
  (places, game.bridge.joins.size - join_count - (places.size - 1))
}

test "a root that's led along a cut footway goes as a game's first does, and fuses with nothing" {
  var game = lone_span(5)
  expect course(game).1 > 0
  game.cut(0)
  expect course(game) == (course(Game(:brook)).0, 0)
}
