import json
import test_tabs { css }
import ./helpers { braced_span, last_braced_season, lone_span }
import ./page_helpers { pass_years, resume, text, year }

with test_tabs

test "Cancel keeps the bridge, and choosing a gorge replaces it, even in the monsoon" {
  tab = resume(lone_span(5))
  tab.click("New bridge")
  tab.click("Cancel")
  expect year(tab) == "Year 6"
  tab.click("Let a year pass")
  tab.click("New bridge")
  tab.click(css("b", text: "Thunder Gorge"))
  expect year(tab) == "Year 1" and not tab.is_visible("Skip")
  tab.reload()
  expect text(tab, "dd") == "No span | 3.5 m" and text(tab, ".villagers b").starts_with("12 kg")
}

test "a gorge's record is its quickest bridge" {
  set_time_limit(2m)
  tab = resume(lone_span(0))
  for (game, best) in [(braced_span(41), 42), (last_braced_season(), 16), (braced_span(41), 16)] {
    tab.store(:local, "game", json.encode(game))
    tab.press("e")
    tab.click("Skip")
    tab.click("Try another gorge")
    expect text(tab, ".gorges em") == "Best: {best} years | Not bridged | Not bridged"
    tab.click("Cancel")
  }
}

test "a slower bridge doesn't replace a record that this tab hasn't heard of" {
  set_time_limit(2m)
  tab = resume(braced_span(41))
  tab.click("New bridge")
  tab.click("Cancel")
  tab.store(:local, "records", `[{"gorge":"brook","years":13}]`, is_heard: false)
  pass_years(tab, 1)
  tab.reload()
  tab.click("Try another gorge")
  expect text(tab, ".gorges em") == "Best: 13 years | Not bridged | Not bridged"
}
