import ./helpers/laid {
  Root, bridge_of, fuse_here, game_of, game_with, handrail, lay, lay_on, lay_root, stretch,
  west_hanger,
}
import ./helpers/played { Plan, follow, weave, woven_game }

test "a survey names the knots that hold the route back" {
  var bridge = Bridge(:brook)
  lay(edit bridge, :west_foot, [(860, 360)])
  bridge.add_a_year()
  lay(edit bridge, :west_bough, [(350, 355)])
  bridge.fuse(1)
  bridge.add_a_year()
  expect survey_of(game_with(bridge))?.weakest_knots == stretch(3, 52)
}

test "a root that has only just reached across isn't surveyed as a span" {
  var bridge = Bridge(:brook)
  lay(edit bridge, :west_foot, [(600, 380), (860, 370)])
  expect survey_of(game_with(bridge)) is none
}

test "a root that's still growing doesn't raise what the bridge is said to bear" {
  var game = woven_game(9, land: :chasm)
  expect survey_of(game)?.route.strength == 3
  weave(edit game)
  expect survey_of(game)?.route.strength == 3
}

test "all through a season, the survey shows the route that the villagers last chose" (
  plans: [Plan; 4],
) {
  set_time_limit(2m)
  var game = woven_game(3)
  for plan in plans {
    chosen = game.end_season().route
    survey = survey_of(game)
    expect survey?.route == chosen
    follow(edit game, plan)
    expect survey_of(game) == survey
  }
}

test "the weakest knots are those that a limit holds, and the need points into their midst" {
  (roots, weakest, knot) = each<(List<(Root, Int)>, List<Size>, Int)>(
    ([], stretch(9, 43), 26),
    ([(:rail(40, [480, 720]), 10)], stretch(21, 31), 26),
    ([(handrail, 10), (west_hanger, 3)], stretch(34, 43), 39),
    // Up to knot 20 the rail only needs time, so the need is for the rest.
    ([(:rail(40, [480]), 2)], stretch(9, 43), 32),
  )
  survey = survey_of(game_of([(Root.footway, 50)] + roots))
  expect survey?.weakest_knots == weakest and survey?.need?.knot == knot
}

test "one held knot among the weakest is enough for a need" {
  // A young hanger lends its year to knots 25 to 27, and the rest bear 60 kg by their own wood.
  var bridge = bridge_of([(:footway, 19)])
  lay_root(edit bridge, :hanger(:west_bough, 600))
  bridge.add_a_year()
  survey = survey_of(game_with(bridge))
  expect survey?.weakest_knots == stretch(0, 52) and survey?.need?.part == Part.handrail
}

test "a tie that's grown this season braces nothing until the season ends" {
  var bridge = bridge_of([(:footway, 50), (:rail(40, [480, 720]), 10)])
  lay(edit bridge, :west_bough, [(600, 210), (600, 320)])
  fuse_here(edit bridge)
  lay_on(edit bridge, [(600, 360)])
  fuse_here(edit bridge)
  var game = game_with(bridge)
  expect survey_of(game)?.route.strength == 60
  expect survey_of(game)?.bracing.rails[21..=31] == List.filled(11, Brace.missing)
  expect game.end_season().route?.strength == 100
}
