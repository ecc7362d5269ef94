import test_tabs { BrowserTab, becomes_true, css, wait }
import ./footpath { resting_place }
import ./gorge { Gorge }
import ./helpers/laid { footway_with_braces, year_fifty }
import ./helpers/played { braced_game }
import ./helpers/tabs {
  canvas, color, figures, lead_east, meters_left, pass_years, resume, scale, status, stored_save,
  text, time_to_grow, wait_for_frames, wait_out_double_click, year,
}
import ./villagers { Villager }

with test_tabs

test "once the last villager is across, the bridge is shown by age, with its figures" {
  tab = resume(footway_with_braces(41))
  tab.click("Let a year pass")
  expect not tab.is_visible("Keep growing")
  tab.click("Skip")
  expect text(tab, ".finale h2") == "A living bridge, in 42 years" and year(tab) == "Year 42"

  // The footway is 13 m long, the rail with its posts 20, and each hanger 7.75.
  expect text(tab, ".finale p") == "4 roots, with 48.5 m of living wood, fused in 5 places."
  wait_for_frames()
  expect color(tab, 560.0, 360.0).b == 247
}

test "nothing grows during the finale, and the game goes on after it" {
  tab = resume(footway_with_braces(42))
  lead_east(tab, 1s)
  tab.pointer_up()
  tab.click("Keep growing")
  expect year(tab) == "Year 43" and meters_left(tab) == 18.0 and not tab.is_checked("Color by age")
  pass_years(tab, 1)
  expect not tab.is_visible("Keep growing") and figures(tab).starts_with("129 kg")
}

test "C and E do nothing in the finale, which a reload brings back until a root has sprouted" {
  set_time_limit(2m)
  tab = resume(year_fifty())
  pass_years(tab, 1)
  expect status(tab)
    == "The whole village has crossed. The bridge will go on growing long after you."
  (shown, saved) = (tab.screen(), stored_save(tab))
  tab.press("c")
  tab.press("e")
  expect tab.screen() == shown and stored_save(tab) == saved
  tab.click("Keep growing")
  expect year(tab) == "Year 51" and not tab.is_checked("Color by age")

  tab.reload()
  expect year(tab) == "Year 50" and text(tab, ".finale h2") == "A living bridge, in 50 years"
  tab.click("Keep growing")
  wait_out_double_click()
  lead_east(tab, time_to_grow(1))
  tab.pointer_up()
  tab.reload()
  expect year(tab) == "Year 51" and not tab.is_visible("Keep growing")
}

test "on a phone, the finale shows the whole bridge and all six, at every gorge" {
  set_time_limit(3m)
  (land, years) = each((Gorge.brook, 16), (Gorge.falls, 17), (Gorge.chasm, 18))
  game = braced_game(land, years)
  tab = resume(game)
  tab.resize(390, 800)
  wait_for_frames()
  (picture, scene) = (tab.bounding_box(canvas()), tab.bounding_box(css(".scene")))
  expect picture.x <= scene.x + 0.5 and picture.x + picture.width >= scene.x + scene.width - 0.5
  expect picture.y >= 0.0 and picture.y + picture.height <= tab.bounding_box(css(".finale")).y + 0.5
  expect not tab.overflows_horizontally(css("html"))

  // Nobody reaches more than 25 units from their feet, and no root more than 10 from its knots.
  first = (scene.x - picture.x) / scale(tab)
  last = first + scene.width / scale(tab)
  for villager in Villager.all {
    expect first + 25.0 < resting_place(land, villager).x < last - 25.0
  }

  for place in game.bridge.places_of(game.bridge.living_knots()) {
    expect first + 10.0 < place.x < last - 10.0
  }

  // Afterward the gorge is in the middle again.
  tab.click("Keep growing")
  after = tab.bounding_box(canvas())
  expect (after.x + after.width / 2.0).is_near(scene.x + scene.width / 2.0, 1.0)
}

// Lets the laid bridge's last year pass, and scrolls toward having the picture's top at this
// height.
fn watch_last_crossing(width: Int, height: Int, top: F64) -> BrowserTab {
  tab = resume(year_fifty())
  tab.resize(width, height)
  tab.press("e")
  tab.scroll_by(css("h1"), 0.0, tab.bounding_box(canvas()).y - top)
  tab
}

test "on a phone that's on its side, the finale leaves the bridge in the window" {
  set_time_limit(3m)
  (width, height) = each((844, 390), (667, 375))
  tab = watch_last_crossing(width, height, 0.0)
  before = tab.bounding_box(canvas())
  expect before.y.abs() < 1.0
  tab.set_frame_rate(4)
  expect becomes_true(60s, () => tab.is_visible("Keep growing"))
  wait(1s)
  expect tab.bounding_box(canvas()) == before

  // The boughs' buds are at 210, and the footway at 360.
  tab.visit("/?afresh")
  wait(1s)
  top = tab.bounding_box(canvas()).y
  expect top + 200.0 * scale(tab) > 0.0 and top + 370.0 * scale(tab) < F64(height)
  tab.press("enter")
  expect year(tab) == "Year 51"
}

test "in any window, the finale scrolls nothing, and the keyboard reaches both its buttons" {
  set_time_limit(5m)
  (width, height) = each((844, 340), (568, 320), (390, 500), (390, 844), (1280, 500), (1280, 800))
  tab = watch_last_crossing(width, height, each(200.0, -150.0))
  before = tab.bounding_box(css("main")).y
  tab.press("s")
  wait(500ms)
  expect tab.bounding_box(css("main")).y == before and tab.is_focused("Keep growing")
  tab.press("tab")
  expect tab.is_focused("Try another gorge")
}
