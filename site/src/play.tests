import test_tabs { BrowserTab, becomes_true, wait }
import ./bridge { Bridge }
import ./helpers/laid { add_years, game_with, lay, year_fifty }
import ./helpers/tabs {
  color, lead_east, meters_left, open_game, point, resume, status, stored_root, time_to_grow, year,
}

with test_tabs

fn has_root_at_depth(tab: BrowserTab, y: F64) -> Bool {
  List.filled_by(45, i => 370.0 + F64(i)).any(x => color(tab, x, y).a > 200)
}

test "a flood takes the part of a root that hangs under its mark" {
  tab = open_game()
  point(tab, 340.0, 360.0)
  tab.pointer_down()
  point(tab, 410.0, 750.0)
  expect becomes_true(6s, () => tab.is_visible("Skip"))

  // The root hangs straight down through 2 m of flood, and its last knot is in the river.
  expect status(tab)
    == "The root trails in the river. The flood rises 2.0 m, and takes 2.3 m of root."
  expect year(tab) == "Year 1"
  expect has_root_at_depth(tab, 620.0)

  // The monsoon lasts 3.6 seconds.
  wait(4s)
  expect has_root_at_depth(tab, 520.0) and not has_root_at_depth(tab, 620.0)
  expect year(tab) == "Year 2" and color(tab, 349.0, 363.0).a == 255
}

// Year 5 at Thunder Gorge, with one level root from bank to bank.
fn spanned_chasm() -> Game {
  var bridge = Bridge(:chasm)
  lay(edit bridge, :west_foot, [(980, 360)])
  add_years(edit bridge, 4)
  game_with(bridge)
}

test "a season ends by itself in a bank, in the trees or after 18 m, and the page says which" {
  set_time_limit(2m)
  (start, bud_key, arrow, root, ending, flood) = each(
    (year_fifty(), "1", "right", (Bud.west_foot, 52), "takes hold in the bank", "6.0"),
    (Game(:brook), "2", "left", (Bud.west_bough, 16), "winds itself into the trees", "2.0"),
    (spanned_chasm(), "1", "right", (Bud.west_foot, 72), "has grown all it can", "4.0"),
  )
  tab = resume(start)
  tab.press(bud_key)
  tab.key_down(arrow)
  expect becomes_true(time_to_grow(19), () => tab.is_visible("Skip"))
  expect stored_root(tab) == root
  expect status(tab) == "The root {ending}. The flood rises {flood} m, and takes nothing."
}

test "a double click passes one year, and so does one on Skip" {
  tab = open_game()
  tab.double_click("Let a year pass")
  expect status(tab) == "The rains come. The flood rises 2.0 m, and takes nothing."
  tab.double_click("Skip")
  expect year(tab) == "Year 2" and not tab.is_visible("Skip")
}

test "a press during the monsoon grows nothing, then or afterward" {
  tab = open_game()
  tab.click("Let a year pass")
  lead_east(tab, 5s)
  expect year(tab) == "Year 2" and meters_left(tab) == 18.0
}

test "the advice follows the first root as it starts to droop" {
  tab = open_game()
  expect status(tab).starts_with("Press a glowing bud")
  lead_east(tab, 1s)
  expect status(tab).starts_with("Hold to grow")
  wait(1s)
  expect status(tab).starts_with("It droops")
}
