import ./helpers/laid {
  Root, add_years, bridge_of, east_hanger, game_of, game_with, handrail, lay, lay_rail, stretch,
  west_hanger, year_fifty,
}
import ./helpers/played { braced_game, woven_game }
import ./survey { survey_of }

test "the advice moves on as a span is made, and is then raised above the floods" {
  (years, opening) = each((1, "Lead a new root"), (3, "The span dips"), (8, "Weave a new root"))
  game = woven_game(years)
  expect advice(game, survey_of(game)).starts_with(opening)
}

// The weak stretch's label, and how the advice begins.
fn said_of(roots: [(Root, Int)]) -> (Text, Text) {
  game = game_of(roots)
  (weak_label(survey_of(game)?.need?.part), advice(game, survey_of(game)).cut(':').0.cut('.').0)
}

test said_of {
  [(:footway, 19)]                                     => ("Weakest", "Weave a new root through the weakest stretch")
  // At 20 years, the wood itself bears just 60 kg.
  [(:footway, 20)]                                     => ("Weakest", "Weave a new root through the weakest stretch")
  [(:footway, 21)]                                     => ("Needs a handrail", "Grow a handrail")
  [(:footway, 50), (handrail, 2)]                      => ("Needs a handrail", "The handrail is in place, and only needs time")
  [(:footway, 50), (:rail(40, [480, 720]), 2)]         => ("Needs a handrail", "Grow a handrail")
  [(:footway, 50), (west_hanger, 4), (east_hanger, 3)] => ("Needs a handrail", "Grow a handrail")
  [(:footway, 33), (handrail, 3)]                      => ("Weakest", "Weave a new root through the weakest stretch")
  [(:footway, 50), (handrail, 3)]                      => ("Needs a hanger", "Grow a hanger")
  [(:footway, 50), (handrail, 10), (west_hanger, 2)]   => ("Needs a hanger", "Grow a hanger")
  [(:footway, 50), (handrail, 10), (west_hanger, 3), (east_hanger, 2)] => ("Needs a hanger", "The hanger is in place, and only needs time")
  [(:footway, 51), (handrail, 11), (west_hanger, 4), (east_hanger, 3)] => ("Weakest", "Weave a new root through the weakest stretch")
}

test "a player whose rails only need time is told so, though the chosen path has a bare knot" {
  set_time_limit(2m)
  (year, opening) = each(
    (11, "Grow a handrail"),
    (12, "Grow a handrail"),
    (13, "The handrail is in place, and only needs time"),
    (14, "The handrail is in place, and only needs time"),
    (15, "Grow a hanger"),
  )
  game = braced_game(:brook, year - 1)
  expect advice(game, survey_of(game)).starts_with(opening)
}

// A bare 50-year footway, and a slightly longer way of this age, which has a one-year handrail.
fn footway_and_detour(age: Int) -> Game {
  var bridge = bridge_of([(:footway, 50 - age)])
  lay(edit bridge, :west_foot, [(340, 350), (860, 350), (860, 360)])
  add_years(edit bridge, age - 1)
  lay_rail(edit bridge, 350, 40, [480, 600, 720])
  bridge.add_a_year()
  game_with(bridge)
}

test "a young rail on another path only needs time if that path's wood bears over 60 kg" {
  (age, opening) = each((20, "Grow a handrail"), (21, "The handrail is in place"))
  game = footway_and_detour(age)
  expect advice(game, survey_of(game)).starts_with(opening)

  // The marks and the label are still the bare footway's.
  survey = survey_of(game) else panic("the footway is a span")
  expect survey.route.knots == stretch(0, 52) and survey.need?.knot == 26
  expect survey.bracing.rails[9..=43] == List.filled(35, bracing.Brace.missing)
}

test "a warning of a flood comes before the want of a handrail" {
  var bridge = Bridge(:brook)
  lay(edit bridge, :west_foot, [(600, 470), (860, 360)])
  add_years(edit bridge, 30)
  game = game_with(bridge)
  expect survey_of(game)?.need?.part == Part.handrail
  expect advice(game, survey_of(game)).starts_with("The span dips")
}

test "the summary counts only the wood and the grafts that are alive" {
  var bridge = Bridge(:brook)
  lay(edit bridge, :west_foot, [(450, 360), (450, 520)])
  lay(edit bridge, :west_bough, [(360, 360)])
  bridge.fuse(2)
  lay(edit bridge, :east_foot, [(460, 360), (460, 520)])
  bridge.fuse(27)
  bridge.flood(495.0)

  // The three roots keep 24, 15 and 53 steps.
  expect summary(bridge) == "3 roots, with 23.0 m of living wood, fused in 1 place."
}

test "the summary doesn't count a cut root, or the places where it was fused" {
  var game = year_fifty()
  game.cut(2)
  expect summary(game.bridge) == "3 roots, with 40.8 m of living wood, fused in 4 places."
  for strand in [0, 1, 3] { game.cut(strand) }
  expect summary(game.bridge) == "0 roots, with 0.0 m of living wood, fused in 0 places."
}

test "once every root is cut, the next is advised on as a game's first is" {
  var game = woven_game(2)
  game.cut(0)
  expect advice(game, survey_of(game)).starts_with("Lead a new root along the old ones")
  game.cut(1)
  expect advice(game, survey_of(game)).starts_with("Press a glowing bud")
  for _ in 0..16 { game.grow(:west_foot, 0.0) }
  expect advice(game, survey_of(game)).starts_with("It droops, as a first root must")
}

test "a great flood is announced by the year that the page will show" {
  expect flood_warnings(:brook, 0) == [(0, "Next flood"), (4, "Year 5 flood")]
  expect flood_warnings(:brook, 4) == [(4, "Great flood!")]
}

test "three who cross in one year are listed with their weights, and go one at a time" {
  var game = game_of([(:footway, 16)])
  expect crossing(game.end_season())
    == "Khlur (12 kg), Iba (27 kg) and Kong Rilin (48 kg) go one at a time along the strongest "
      + "path, which bears 51 kg."
}
