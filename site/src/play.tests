import test_tabs { BrowserTab, becomes_true, wait }
import ./helpers/tabs { color, lead_east, meters_left, open_game, point, status, year }

with test_tabs

fn has_root_at_depth(tab: BrowserTab, y: F64) -> Bool {
  List.filled_by(45, i => 370.0 + F64(i)).any(x => color(tab, x, y).a > 200)
}

test "a flood takes the part of a root that hangs under its mark" {
  tab = open_game()
  point(tab, 340.0, 360.0)
  tab.pointer_down()
  point(tab, 410.0, 750.0)
  expect becomes_true(6s, () => tab.is_visible("Skip"))

  // The root hangs straight down through 2 m of flood, and its last knot is in the river.
  expect status(tab)
    == "The root trails in the river. The flood rises 2.0 m, and takes 2.3 m of root."
  expect year(tab) == "Year 1"
  expect has_root_at_depth(tab, 620.0)

  // The monsoon lasts 3.6 seconds.
  wait(4s)
  expect has_root_at_depth(tab, 520.0) and not has_root_at_depth(tab, 620.0)
  expect year(tab) == "Year 2" and color(tab, 349.0, 363.0).a == 255
}

test "a double click passes one year, and so does one on Skip" {
  tab = open_game()
  tab.double_click("Let a year pass")
  expect status(tab) == "The rains come. The flood rises 2.0 m, and takes nothing."
  tab.double_click("Skip")
  expect year(tab) == "Year 2" and not tab.is_visible("Skip")
}

test "a press during the monsoon grows nothing, then or afterward" {
  tab = open_game()
  tab.click("Let a year pass")
  lead_east(tab, 5s)
  expect year(tab) == "Year 2" and meters_left(tab) == 18.0
}

test "the advice follows the first root as it starts to droop" {
  tab = open_game()
  expect status(tab).starts_with("Press a glowing bud")
  lead_east(tab, 1s)
  expect status(tab).starts_with("Hold to grow")
  wait(1s)
  expect status(tab).starts_with("It droops")
}
