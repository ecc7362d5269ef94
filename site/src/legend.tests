import json
import test_tabs { TestColor, css, wait }
import ./helpers { woven_game }
import ./page_helpers { color, pass_years, resume, text }

with test_tabs

// These are hsl(210 90% 68%) and hsl(335 90% 68%).
const blue = TestColor { r: 100, g: 173, b: 247, a: 255 }
const pink = TestColor { r: 247, g: 100, b: 161, a: 255 }

test "each strand is drawn in the color that the key gives for its age" {
  tab = resume(woven_game(2))
  tab.click("Color by age")
  wait(300ms)
  expect text(tab, ".key button") == "2 | 1"
  expect tab.attribute(css(".key > :first-child"), "style")
    == "background-color: rgb(100, 173, 247);"
  expect tab.attribute(css(".key > :last-child"), "style")
    == "background-color: rgb(247, 100, 161);"
  expect color(tab, 389.0, 368.0) == blue and color(tab, 811.0, 368.0) == pink

  tab.click("1 year old")
  wait(300ms)
  expect color(tab, 389.0, 368.0).b < 150 and color(tab, 811.0, 368.0) == pink
}

test "every age goes up by one when a year passes" {
  tab = resume(woven_game(3))
  tab.click("Color by age")
  pass_years(tab, 1)
  expect text(tab, ".key button") == "4 | 3 | 2"
}

test "strands that were led along the same line don't all hide behind the newest" {
  set_time_limit(2m)
  tab = resume(woven_game(13))
  wait(300ms)

  // The newest is lime, and only strands that are several years older have so little green.
  above_line = List.filled_by(20, i => color(tab, 500.0 + 10.0 * F64(i), 365.0))
  expect above_line.count(pixel => pixel.a == 255 and pixel.r > 200 and pixel.g < 170) >= 2
}

test "a cut root leaves the picture and the key, and the oldest that's left is blue" {
  var game = woven_game(2)
  tab = resume(game)
  tab.click("Color by age")
  tab.click("2 years old")

  // Another tab cuts the root that this one has picked, and the other isn't left dimmed.
  game.cut(0)
  tab.store(:local, "game", json.encode(game))
  wait(300ms)
  expect text(tab, ".key button") == "1"
  expect tab.attribute(css(".key button"), "style") == "background-color: rgb(100, 173, 247);"
  expect color(tab, 389.0, 368.0).a < 255 and color(tab, 811.0, 368.0) == blue
}
