import test_tabs { BrowserTab, TestColor, wait }
import ./helpers/laid {
  bridge_of, east_hanger, game_of, game_with, handrail, lay_root, lone_span, west_hanger,
}
import ./helpers/tabs {
  color, lead_east, open_game, pass_years, point, resume, status, store_game, wait_for_frames,
}

with test_tabs

// A flood's label is on the east cliff, level with its line.
fn has_flood_mark(tab: BrowserTab, y: F64) -> Bool {
  color(tab, 930.0, y + 9.0).a > 190 and color(tab, 930.0, y - 9.0).a > 190
}

test "the brook's first marks are 2 and 5.5 meters above the river" {
  tab = open_game()
  wait_for_frames()
  expect has_flood_mark(tab, 600.0) and has_flood_mark(tab, 460.0)
  expect not has_flood_mark(tab, 560.0)
  expect color(tab, 600.0, 690.0).a > 200 and color(tab, 600.0, 670.0).a < 100
}

test "dots show where the root will go, and it then grows there" {
  tab = open_game()
  point(tab, 590.0, 360.0)
  wait_for_frames()

  // Step n drops by about (n - 1)² / 22.5, so the eighth ends 6 lower than the bud.
  expect color(tab, 419.5, 366.0).b > 200 and color(tab, 425.0, 367.0).a < 100
  tab.pointer_down()
  wait(2s)
  expect color(tab, 419.5, 366.0).a == 255 and color(tab, 425.0, 367.0).a == 255
}

test "in the year of a great flood there's one mark, and the river rises to it" {
  tab = open_game()
  pass_years(tab, 4)
  wait_for_frames()
  expect has_flood_mark(tab, 460.0) and not has_flood_mark(tab, 600.0)
  tab.click("Let a year pass")

  // The river is at its height from 1.3 to 2 seconds into the monsoon.
  wait(1700ms)
  expect color(tab, 600.0, 472.0).a > 220 and color(tab, 600.0, 448.0).a < 160
}

test "a root is drawn thicker as it ages" {
  (age, is_covered) = each((1, false), (30, true))
  tab = resume(lone_span(age))
  wait_for_frames()
  expect (color(tab, 500.0, 364.5).a == 255) == is_covered
}

test "a lone root is weakest all along, so its middle is labeled" {
  tab = resume(lone_span(1))
  wait_for_frames()
  expect color(tab, 600.0, 287.0).a > 190 and color(tab, 500.0, 287.0).a == 0
  expect color(tab, 450.0, 353.0).r > 240
}

test "the label grows with its words, from Weakest to a hanger and a handrail" {
  set_time_limit(2m)
  (game, advice, inside, outside) = each(
    (lone_span(19), "Weave", 635.0, 655.0),
    (game_of([(:footway, 50), (handrail, 3)]), "Grow a hanger", 660.0, 680.0),
    (lone_span(50), "Grow a handrail", 675.0, 695.0),
  )
  tab = resume(game)
  wait_for_frames()
  expect status(tab).starts_with(advice)
  expect color(tab, inside, 290.0).a > 190 and color(tab, outside, 290.0).a < 20
}

// The band is pale, where the mist and the river are blue.
fn has_band(tab: BrowserTab, x: F64, y: F64) -> Bool {
  pixel = color(tab, x, y)
  50 < pixel.a < 100 and pixel.r > pixel.b + 20
}

test "a band from 0.75 to 1.5 m high covers just the unrailed stretch, while a root can be grown" {
  set_time_limit(2m)
  tab = resume(game_of([(:footway, 50), (:rail(40, [480, 720]), 10)]))
  wait_for_frames()

  // The knots from 550 to 650 are unrailed.
  expect has_band(tab, 550.0, 306.0) and has_band(tab, 650.0, 306.0)
  for x in [440.0, 540.0, 660.0, 760.0] { expect not has_band(tab, x, 306.0) }
  lead_east(tab, 500ms)
  expect has_band(tab, 550.0, 306.0)
  tab.pointer_up()
  tab.click("End the season")
  wait_for_frames()
  expect not has_band(tab, 550.0, 306.0)
}

test "a bare footway has the band over all that sways" {
  tab = resume(lone_span(5))
  wait_for_frames()
  for x in [430.0, 770.0] {
    expect has_band(tab, x, 303.0) and has_band(tab, x, 327.0)
    expect not has_band(tab, x, 296.0) and not has_band(tab, x, 334.0)
  }

  expect not has_band(tab, 420.0, 315.0) and not has_band(tab, 780.0, 315.0)
}

// A clock's face is dark, to the left of its hands.
fn has_clock(tab: BrowserTab, x: F64, y: F64) -> Bool {
  pixel = color(tab, x - 5.0, y)
  pixel.a > 190 and pixel.r < 50 and color(tab, x, y - 3.0).g > 150
}

// Which of the footway's knots have an arrow under them.
fn arrows(tab: BrowserTab) -> List<Int> {
  blue = TestColor { r: 170, g: 225, b: 255, a: 255 }
  List.filled_by(53, i => 340 + 10 * i).filter(x => color(tab, F64(x) + 3.0, 393.0) == blue)
}

test "a rail that's too young has clocks in place of the band, until it holds" {
  set_time_limit(2m)
  tab = resume(game_of([(:footway, 50), (handrail, 2)]))
  wait_for_frames()
  expect has_clock(tab, 510.0, 315.0) and not has_band(tab, 550.0, 306.0)
  expect status(tab).contains("only needs time")
  pass_years(tab, 1)
  wait_for_frames()
  expect not has_clock(tab, 510.0, 315.0) and not has_band(tab, 550.0, 306.0)
}

test "arrows mark just the stretch that isn't hung, and a clock one whose hanger is too young" {
  set_time_limit(2m)
  var bridge = bridge_of([(:footway, 50), (handrail, 10), (west_hanger, 3)])
  tab = resume(game_with(bridge))
  wait_for_frames()

  // The knots from 680 to 770 aren't hung.
  expect arrows(tab) == [700, 750] and not has_clock(tab, 730.0, 390.0)
  lay_root(edit bridge, east_hanger)
  bridge.add_a_year()
  store_game(tab, game_with(bridge))
  wait_for_frames()
  expect arrows(tab).is_empty() and has_clock(tab, 730.0, 390.0)
  pass_years(tab, 2)
  wait_for_frames()
  expect arrows(tab).is_empty() and not has_clock(tab, 730.0, 390.0)
}

// Pixels on the river's surface, in the mist, and on the chosen bud's ring.
fn restless_pixels(tab: BrowserTab) -> List<TestColor> {
  [(500.0, 680.0), (700.0, 680.0), (470.0, 470.0), (340.0, 341.0)].map(((x, y)) => color(tab, x, y))
}

// This is long enough for all of those to have moved.
const time_to_move = 1500ms

test "with reduced motion the scenery is still, and a root still grows" {
  is_reloaded = each(true, false)
  tab = open_game()
  wait_for_frames()
  moving = restless_pixels(tab)
  wait(time_to_move)
  for i, pixel in restless_pixels(tab) { expect pixel != moving[i] }

  tab.set_reduced_motion(true)
  if is_reloaded { tab.reload() }
  wait_for_frames()
  still = restless_pixels(tab)
  wait(time_to_move)
  expect restless_pixels(tab) == still and color(tab, 419.5, 366.0).a < 100
  lead_east(tab, 2s)
  expect color(tab, 419.5, 366.0).a == 255
}
