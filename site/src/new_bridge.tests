import json
import test_tabs { BrowserTab, css }
import ./helpers/laid { brace, bridge_of, footway_with_braces, game_with, lone_span }
import ./helpers/played { last_braced_season, woven_game }
import ./helpers/tabs {
  best_times, choose_gorge, figures, listed_times, open_game, pass_years, resume, store_best_time,
  store_game, store_save, village, year,
}

with test_tabs

test "Cancel keeps the bridge, and choosing a gorge replaces it, even in the monsoon" {
  tab = resume(lone_span(5))
  tab.click("New bridge")
  tab.click("Cancel")
  expect year(tab) == "Year 6"
  tab.click("Let a year pass")
  choose_gorge(tab, "Thunder Gorge")
  expect year(tab) == "Year 1" and not tab.is_visible("Skip")
  tab.reload()
  expect figures(tab) == "No span | 3.5 m | – | –" and village(tab).starts_with("12 kg")
}

test "a gorge's record is its quickest bridge" {
  set_time_limit(2m)
  tab = resume(lone_span(0))
  for (game, best) in [
    (footway_with_braces(41), 42), (last_braced_season(), 16), (footway_with_braces(41), 16),
  ] {
    store_game(tab, game)
    tab.press("e")
    tab.click("Skip")
    tab.click("Try another gorge")
    expect listed_times(tab) == "Best: {best} years | Not bridged | Not bridged"
    tab.click("Cancel")
  }
}

test "a slower bridge doesn't replace a record that this tab hasn't heard of" {
  set_time_limit(2m)
  tab = resume(footway_with_braces(41))
  tab.click("New bridge")
  tab.click("Cancel")
  store_best_time(tab, :brook, 13, is_heard: false)
  pass_years(tab, 1)
  tab.reload()
  tab.click("Try another gorge")
  expect listed_times(tab) == "Best: 13 years | Not bridged | Not bridged"
}

test "a best time that couldn't be saved is saved with a later year" {
  set_time_limit(2m)
  tab = resume(footway_with_braces(41))
  tab.set_storage_full(true)
  pass_years(tab, 1)
  tab.set_storage_full(false)
  tab.click("Keep growing")
  pass_years(tab, 1)
  tab.reload()
  expect best_times(tab) == "Best: 42 years | Not bridged | Not bridged"
}

// What the page saved before bracing, once a player who aims at bank height had finished the brook.
fn old_finished_game() -> Text {
  game = woven_game(13, dip: 0.0)
  json.encode(game).replace(`"crossing_years":[7,8,10]`, `"crossing_years":[7,8,10,11,12,13]`)
}

const old_records = `[{"gorge":"brook","years":13}]`

test "a game that was finished before bracing keeps its crossings and its time, but sets no best" {
  set_time_limit(2m)
  tab = open_game()
  store_save(tab, old_finished_game())
  tab.store(:local, "records", old_records)
  tab.reload()
  expect village(tab) == "✓ Year 7 | ✓ Year 8 | ✓ Year 10 | ✓ Year 11 | ✓ Year 12 | ✓ Year 13"
  expect figures(tab).starts_with("60 kg")
  tab.click("Keep growing")
  pass_years(tab, 1)
  tab.reload()
  expect best_times(tab) == "Before bracing: 13 years | Not bridged | Not bridged"

  store_game(tab, last_braced_season())
  tab.click("End the season")
  tab.reload()
  expect best_times(tab) == "Best: 16 years | Before bracing: 13 years | Not bridged | Not bridged"
  expect tab.stored(:local, "records") == old_records
}

test "nor does it set one when a tab that slept takes it up, in place of a finish of its own" {
  set_time_limit(2m)
  tab = resume(footway_with_braces(41))
  store_save(tab, old_finished_game(), is_heard: false)
  tab.click("Let a year pass")
  expect year(tab) == "Year 13" and best_times(tab) == "Not bridged | Not bridged | Not bridged"
}

test "a game that was begun before bracing sets a best when it's finished" {
  set_time_limit(2m)
  var bridge = bridge_of([(:footway, 36)])
  brace(edit bridge)

  // Two of these five crossed with no handrail, as they could then.
  crossed = `"crossing_years":[4,9,16,23,31]`
  tab = open_game()
  saved = json.encode(game_with(bridge)).replace(`"crossing_years":[]`, crossed)
  store_save(tab, saved)
  pass_years(tab, 1)
  expect best_times(tab) == "Best: 42 years | Not bridged | Not bridged"
}
