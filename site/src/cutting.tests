// Cutting a root on the page, from the key of ages.
import json
import test_tabs { BrowserTab, becomes_true, css, role, wait }
import ./helpers/laid { lone_span, year_fifty }
import ./helpers/played { woven_game }
import ./helpers/tabs {
  ask, color, cut, figures, have_all_crossed, key_ages, lead_east, listed_times, meters_left,
  open_key, pass_years, resume, status, store_game, store_save, stored_save, text, time_to_grow,
  village, wait_for_frames, wait_out_double_click, year,
}

with test_tabs

const question = "Cut the 9-year-old root? It won't grow back. Keep Cut"

test "a picked root is cut only after a yes, and Keep and Escape change nothing" {
  set_time_limit(2m)
  tab = open_key(resume(year_fifty()))
  expect not tab.is_visible("Cut this root")
  tab.click("9 years old")
  (shown, saved) = (tab.screen(), stored_save(tab))
  tab.click("Cut this root")
  expect text(tab, "dialog") == question
  if each(true, false) { tab.click("Keep") } else { tab.press("escape") }
  expect tab.screen() == shown and stored_save(tab) == saved
  expect key_ages(tab) == "49 | 9 | 3 | 2"
  expect figures(tab) == "100 kg | 6.0 m | 100% | 71%"
}

// The rail is drawn at 320, and the label over the footway reaches 672 only for a handrail.
fn expect_no_rail(tab: BrowserTab) {
  wait_for_frames()
  expect key_ages(tab) == "49 | 3 | 2"
  expect figures(tab) == "60 kg | 6.0 m | 14% | 71%"
  expect status(tab).starts_with("Grow a handrail") and color(tab, 800.0, 320.0).a < 255
  expect color(tab, 672.0, 290.0).a > color(tab, 695.0, 290.0).a + 50
  expect year(tab) == "Year 50" and meters_left(tab) == 18.0
  expect village(tab) == "12 kg | 27 kg | 48 kg | 69 kg | 93 kg | 126 kg"
}

test "a cut rail is gone at once and after a reload, and only three cross that year" {
  set_time_limit(2m)
  tab = open_key(resume(year_fifty()))
  wait_for_frames()
  expect color(tab, 800.0, 320.0).a == 255
  cut(tab, 9)
  expect_no_rail(tab)
  expect not tab.is_visible("Cut this root")
  tab.reload()
  expect_no_rail(open_key(tab))
  pass_years(tab, 1)
  expect village(tab) == "✓ Year 50 | ✓ Year 50 | ✓ Year 50 | 69 kg | 93 kg | 126 kg"
  expect key_ages(tab) == "50 | 4 | 3"
  expect figures(tab) == "60 kg | 2.0 m | 28% | 100%"
}

test "a root that's cut in the finale leaves its figures, and the crossings and the time stand" {
  set_time_limit(2m)
  tab = resume(year_fifty())
  pass_years(tab, 1)
  expect text(tab, ".finale p") == "4 roots, with 48.5 m of living wood, fused in 5 places."
  expect figures(tab).starts_with("150 kg")
  cut(tab, 4)
  expect text(tab, ".finale p") == "3 roots, with 40.8 m of living wood, fused in 4 places."
  expect figures(tab) == "100 kg | 6.0 m | 100% | 71%"
  expect have_all_crossed(tab, 50)
  tab.click("Try another gorge")
  expect listed_times(tab).starts_with("Best: 50 years")
}

test "with the footway cut there's no span, and all six are still across" {
  set_time_limit(2m)
  tab = resume(year_fifty())
  pass_years(tab, 1)
  tab.click("Keep growing")
  cut(open_key(tab), 50)
  expect figures(tab) == "No span | 2.0 m | – | –" and year(tab) == "Year 51"
  expect have_all_crossed(tab, 50)
}

test "nothing can be cut from when a root sprouts until the monsoon and the crossing are over" {
  set_time_limit(3m)
  tab = open_key(resume(year_fifty()))
  lead_east(tab, time_to_grow(1))
  tab.pointer_up()
  tab.click("9 years old")
  expect meters_left(tab) == 17.0 and tab.is_disabled("Cut this root")
  tab.click("End the season")
  expect status(tab).contains("The flood rises") and tab.is_disabled("Cut this root")
  tab.set_frame_rate(4)
  wait(5s)
  expect status(tab).contains("go one at a time") and tab.is_disabled("Cut this root")
  if each(true, false) { tab.click("Skip") }
  expect becomes_true(60s, () => not tab.is_visible("Skip"))
  expect tab.is_enabled("Cut this root")
}

test "once the only root is cut, none is drawn, the key is empty, and its bud grows another" {
  set_time_limit(2m)
  tab = open_key(resume(lone_span(5)))
  wait_for_frames()
  expect color(tab, 700.0, 360.0).a == 255
  cut(tab, 5)
  wait_out_double_click()
  expect color(tab, 700.0, 360.0).a < 255 and tab.count(css(".key button")) == 0
  expect tab.is_visible("All have been cut.") and status(tab).starts_with("Press a glowing bud")
  lead_east(tab, time_to_grow(2))
  expect year(tab) == "Year 6" and meters_left(tab) == 16.0 and key_ages(tab) == "0"
}

test "several roots can be cut with the keys alone" {
  set_time_limit(2m)
  tab = resume(year_fifty())
  tab.press("c")
  tab.focus("2 years old")
  for key in ["enter", "tab", "enter"] { tab.press(key) }
  expect tab.is_focused("Keep")
  for key in ["tab", "enter"] { tab.press(key) }
  expect key_ages(tab) == "49 | 9 | 3" and tab.is_focused(css(".roots"))

  // The switch comes first, and then the key.
  for key in ["tab", "tab", "space", "tab", "tab", "tab", "space", "tab", "space"] {
    tab.press(key)
  }

  expect key_ages(tab) == "9 | 3"
}

test "no root sprouts and no year passes behind the question" {
  set_time_limit(2m)
  tab = open_key(resume(year_fifty()))
  tab.click("9 years old")
  tab.key_down("shift")
  tab.key_down("right")
  tab.click("Cut this root")
  tab.key_up("shift")
  tab.press("e")
  wait(1s)
  tab.click("Cut")
  expect_no_rail(tab)
}

test "on a phone, the button and the question fit, and a finger can cut" {
  set_time_limit(2m)
  tab = resume(year_fifty())
  tab.resize(360, 740)

  // Scrolling brings each to the same spot, where an instant tap would count as a double one.
  for target in ["Color by age", "9 years old", "Cut this root"] {
    tab.tap(target)
    wait(1s)
  }

  box = tab.bounding_box(css("dialog"))
  expect box.x >= 0.0 and box.x + box.width <= 360.0 and not tab.overflows_horizontally(css("html"))
  tab.tap("Cut")
  expect key_ages(tab) == "49 | 3 | 2"
}

test "the question goes when another tab changes the game, even to one with as many roots" {
  set_time_limit(2m)
  tab = open_key(resume(year_fifty()))
  ask(tab, 9)
  expect tab.is_visible(role(:button, "Cut"))
  other = json.encode(woven_game(4))
  store_save(tab, other)
  wait_for_frames()
  expect not tab.is_visible(role(:button, "Cut")) and stored_save(tab) == other
}

test "a tab that slept through a cut can't bring the root back, by a year or a cut of its own" {
  set_time_limit(2m)
  var game = year_fifty()
  tab = open_key(resume(game))
  game.cut(1)
  store_game(tab, game, is_heard: false)
  if each(true, false) { tab.click("Let a year pass") } else { cut(tab, 2) }
  expect_no_rail(tab)
  expect stored_save(tab) == json.encode(game)
}
