import ./helpers { game_with, lay, woven_game }

test "the advice moves on as a span is made, and is then raised above the floods" {
  (years, opening) = each((1, "Lead a new root"), (3, "The span dips"), (8, "Weave a new root"))
  game = woven_game(years)
  expect advice(game, game.survey()).starts_with(opening)
}

test "the summary counts only the wood and the grafts that are alive" {
  var bridge = Bridge(:brook)
  lay(edit bridge, :west_foot, [(450, 360), (450, 520)])
  lay(edit bridge, :west_bough, [(360, 360)])
  bridge.fuse(2)
  lay(edit bridge, :east_foot, [(460, 360), (460, 520)])
  bridge.fuse(27)
  bridge.flood(495.0)

  // The three roots keep 24, 15 and 53 steps.
  expect summary(bridge) == "3 roots, with 23.0 m of living wood, fused in 1 place."
}

test "a great flood is announced by the year that the page will show" {
  expect flood_warnings(:brook, 0) == [(0, "Next flood"), (4, "Year 5 flood")]
  expect flood_warnings(:brook, 4) == [(4, "Great flood!")]
}

test "three who cross in one year are listed with their weights, and go one at a time" {
  var bridge = Bridge(:brook)
  lay(edit bridge, :west_foot, [(860, 360)])
  for _ in 0..16 { bridge.add_a_year() }
  var game = game_with(bridge)
  expect crossing(game.end_season())
    == "Khlur (12 kg), Iba (27 kg) and Kong Rilin (48 kg) go one at a time along the strongest "
      + "path, which bears 51 kg."
}
