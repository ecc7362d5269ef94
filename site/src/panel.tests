import json
import test_tabs { css, wait }
import ./bridge { Bridge }
import ./helpers/laid {
  add_years, east_hanger, game_of, game_with, handrail, lay, lone_span, shoot_over_gap, west_hanger,
}
import ./helpers/tabs {
  best_times, color, figures, have_all_crossed, lead_across, open_game, pass_years, resume, status,
  store_save, text, village, wait_for_frames,
}

with test_tabs

test "at first there's no span, and everyone is waiting" {
  tab = open_game()
  expect figures(tab) == "No span | 2.0 m | – | –"
  expect village(tab) == "12 kg | 27 kg | 48 kg | 69 kg | 93 kg | 126 kg"
  pass_years(tab, 1)
  expect figures(tab) == "No span | 3.0 m | – | –"
}

test "three roots span the brook, but so low that the great flood takes the span" {
  set_time_limit(3m)
  tab = open_game()
  for season in 0..3 {
    lead_across(tab, season)
    tab.click("Skip")
  }

  expect figures(tab) == "3 kg | 3.5 m | 0% | 0%" and status(tab).starts_with("The span dips")
  pass_years(tab, 2)
  expect figures(tab) == "No span | 2.0 m | – | –"
}

test "the dog waits at 9 kg, crosses at 12, and stays on the far bank" {
  set_time_limit(2m)
  tab = resume(lone_span(3))
  expect figures(tab) == "9 kg | 3.5 m | 0% | 0%"
  tab.click("Let a year pass")
  expect village(tab).starts_with("12 kg | 27 kg")
  wait(6s)
  expect status(tab) == "Khlur (12 kg) sets out along the strongest path, which bears 12 kg."
  expect village(tab).starts_with("Crossing | 27 kg")

  // He has walked for 2.4 seconds, from 295 to 571, and the path ahead of him is lit.
  expect color(tab, 568.0, 346.0).r == 0xe0 and color(tab, 700.0, 360.0).r == 0xff
  expect color(tab, 1040.0, 346.0).a == 0
  wait(5s)
  expect village(tab).starts_with("✓ Year 4 | 27 kg")
  expect color(tab, 1040.0, 346.0).r == 0xe0 and not tab.is_visible("Skip")
}

test "two who cross in one year take turns on the root, and climb the ladder from its end" {
  set_time_limit(2m)
  var bridge = Bridge(:brook)
  lay(edit bridge, :west_foot, [(400, 440), (852, 440)])
  add_years(edit bridge, 8)
  tab = resume(game_with(bridge))
  tab.click("Let a year pass")
  wait(8s)
  expect status(tab)
    == "Khlur (12 kg) and Iba (27 kg) go one at a time along the strongest path, which bears 27 kg."
  expect village(tab).starts_with("Crossing | 27 kg | 48 kg")

  // After 4.4 seconds of walking, the dog is near 761, and the child still waits at 268.
  expect color(tab, 756.0, 426.0).r == 0xe0 and color(tab, 268.0, 340.0).r == 0xee

  // The root ends after 597 units of his walk, so after 650 his feet are 53 up the ladder.
  wait(1250ms)
  expect color(tab, 857.0, 373.0).r == 0xe0

  // His walk is 858 units, or 7.5 seconds. After 3.2 seconds of hers, she's near 596.
  wait(5s)
  expect village(tab).starts_with("✓ Year 9 | Crossing | 48 kg")
  expect color(tab, 592.0, 420.0).r == 0xee
  wait(5s)
  expect village(tab).starts_with("✓ Year 9 | ✓ Year 9 | 48 kg")
}

test "Skip, while the first of six is walking, leaves them all across in that year" {
  set_time_limit(2m)
  tab = resume(shoot_over_gap(30, is_braced: true))
  tab.click("End the season")
  wait(5s)
  expect figures(tab).starts_with("129 kg")
  expect village(tab) == "Crossing | 27 kg | 48 kg | 69 kg | 93 kg | 126 kg"
  tab.click("Skip")
  expect have_all_crossed(tab, 43)
  expect text(tab, ".finale h2") == "A living bridge, in 43 years"
}

test "a shoot over a gap is shown to bear 3 kg, and is marked as weak there" {
  set_time_limit(2m)
  tab = resume(shoot_over_gap(70))
  tab.click("End the season")
  tab.click("Skip")
  wait_for_frames()
  expect figures(tab).starts_with("3 kg") and village(tab).starts_with("12 kg")

  // The label is over the gap, which is from 560 to 630, and the stubs don't glow.
  expect color(tab, 600.0, 287.0).a > 190 and color(tab, 590.0, 353.0).r > 240
  expect color(tab, 500.0, 346.0).a < 20 and color(tab, 690.0, 346.0).a < 20
}

test "those who crossed on a bridge that now bears less stay across, and the best time stands" {
  set_time_limit(2m)
  var game = shoot_over_gap(70)
  _ = game.end_season()
  tab = open_game()
  crossed = `"crossing_years":[43,43,43,43,43,43]`
  store_save(tab, json.encode(game).replace(`"crossing_years":[]`, crossed))
  tab.store(:local, "records", `[{"gorge":"brook","years":43}]`)
  tab.reload()
  expect figures(tab).starts_with("3 kg")
  tab.click("Keep growing")
  pass_years(tab, 1)
  expect have_all_crossed(tab, 43)
  expect best_times(tab).starts_with("Before bracing: 43 years | Not")
}

test "the panel shows how much of the path is railed and hung, as each season leaves it" {
  set_time_limit(2m)
  tab = resume(game_of([(:footway, 49), (handrail, 9), (west_hanger, 2), (east_hanger, 1)]))
  expect text(tab, "dt").ends_with("Railed | Hung")
  expect figures(tab) == "100 kg | 6.0 m | 100% | 0%"
  pass_years(tab, 1)
  expect figures(tab) == "100 kg | 2.0 m | 100% | 71%"
  tab.click("Let a year pass")
  expect figures(tab) == "153 kg | 2.0 m | 100% | 100%"
}

test "the village list says who needs a handrail, and who needs hangers too" {
  expect open_game().texts(css(".villagers div")) == [
    "Khlur the village dog",
    "Iba late for school",
    "Kong Rilin visiting her sister",
    "Bah Phrang with the books needs a handrail",
    "Daphi with her oranges needs a handrail",
    "Kynsai with a paving stone needs a handrail and hangers",
  ]
}

test "those who are across need nothing more" {
  tab = resume(game_of([(:footway, 49), (handrail, 9)]))
  pass_years(tab, 1)
  expect text(tab, ".needs") == "needs a handrail and hangers"
}
