import test_tabs { BrowserTab, TestColor, css }
import ./helpers/laid { year_fifty }
import ./helpers/played { woven_game }
import ./helpers/tabs {
  color, key_ages, open_key, pass_years, resume, store_game, text, wait_for_frames,
}

with test_tabs

// These are hsl(210 90% 68%) and hsl(335 90% 68%).
const blue = TestColor { r: 100, g: 173, b: 247, a: 255 }
const pink = TestColor { r: 247, g: 100, b: 161, a: 255 }

test "each strand is drawn in the color that the key gives for its age" {
  tab = open_key(resume(woven_game(2)))
  wait_for_frames()
  expect key_ages(tab) == "2 | 1"
  expect tab.attribute(css(".key > :first-child"), "style")
    == "background-color: rgb(100, 173, 247);"
  expect tab.attribute(css(".key > :last-child"), "style")
    == "background-color: rgb(247, 100, 161);"
  expect color(tab, 389.0, 368.0) == blue and color(tab, 811.0, 368.0) == pink

  tab.click("1 year old")
  wait_for_frames()
  expect color(tab, 389.0, 368.0).b < 150 and color(tab, 811.0, 368.0) == pink
}

test "every age goes up by one when a year passes" {
  tab = open_key(resume(woven_game(3)))
  pass_years(tab, 1)
  expect key_ages(tab) == "4 | 3 | 2"
}

test "strands that were led along the same line don't all hide behind the newest" {
  set_time_limit(2m)
  tab = resume(woven_game(13))
  wait_for_frames()

  // The newest is lime, and only strands that are several years older have so little green.
  above_line = List.filled_by(20, i => color(tab, 500.0 + 10.0 * F64(i), 365.0))
  expect above_line.count(pixel => pixel.a == 255 and pixel.r > 200 and pixel.g < 170) >= 2
}

test "a cut root leaves the picture and the key, and the oldest that's left is blue" {
  var game = woven_game(2)
  tab = open_key(resume(game))
  tab.click("2 years old")

  // Another tab cuts the root that this one has picked, and the other isn't left dimmed.
  game.cut(0)
  store_game(tab, game)
  wait_for_frames()
  expect key_ages(tab) == "1"
  expect tab.attribute(css(".key button"), "style") == "background-color: rgb(100, 173, 247);"
  expect color(tab, 389.0, 368.0).a < 255 and color(tab, 811.0, 368.0) == blue
}

fn picked_age(tab: BrowserTab) -> Text { text(tab, ".key [aria-pressed=true]") }

// Whether each of the laid bridge's roots is drawn at full strength, oldest first. They wind a
// little, so this looks across each.
fn bright_roots(tab: BrowserTab) -> List<Bool> {
  wait_for_frames()
  [(800.0, 360.0), (800.0, 320.0), (450.0, 210.0), (750.0, 210.0)].map(
    ((x, y)) => [0.0, -4.0, 4.0, -8.0, 8.0].any(offset => color(tab, x, y + offset).a == 255)
  )
}

test "a pick that was put away doesn't fade the finale, or come back after it" {
  set_time_limit(2m)
  tab = open_key(resume(year_fifty()))
  tab.click("3 years old")
  tab.click("Color by age")
  pass_years(tab, 1)
  expect bright_roots(tab) == [true, true, true, true]
  expect key_ages(tab) == "50 | 10 | 4 | 3" and picked_age(tab) == ""
  expect not tab.is_visible("Cut this root")
  tab.click("10 years old")
  tab.click("Keep growing")
  expect key_ages(open_key(tab)) == "50 | 10 | 4 | 3" and picked_age(tab) == ""
}

test "a pick that stays on show is traced in the finale, and after it" {
  set_time_limit(2m)
  tab = open_key(resume(year_fifty()))
  tab.click("3 years old")
  pass_years(tab, 1)
  expect picked_age(tab) == "4" and bright_roots(tab) == [false, false, true, false]
  tab.click("Keep growing")
  expect picked_age(tab) == "4"
}
