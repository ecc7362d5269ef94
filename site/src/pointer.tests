// Whose press counts. Above all, the second half of a double click mustn't.
import test_tabs { BrowserTab, css, wait }
import ./helpers/laid { east_hanger, game_of, handrail, west_hanger, year_fifty }
import ./helpers/tabs {
  ask, canvas, color, figures, key_ages, lead_east, meters_left, open_game, open_key, pass_years,
  point, resume, scale, stored_game, stored_root, stored_save, time_to_grow, wait_out_double_click,
  year,
}

with test_tabs

test "a click on a bud, or with the other button, grows nothing" {
  tab = open_game()
  point(tab, 345.0, 355.0)
  tab.pointer_down()
  wait(1s)
  tab.pointer_up()
  point(tab, 500.0, 355.0)
  tab.right_click(canvas())
  wait(1s)
  expect tab.is_visible("Let a year pass")
}

test "a second finger neither takes the root nor stops it" {
  tab = open_game()
  tab.finger_down(canvas(), 440.0 * scale(tab), 360.0 * scale(tab))
  tab.finger_down(canvas(), 800.0 * scale(tab), 600.0 * scale(tab), finger: 2)
  tab.finger_up(finger: 2)
  wait(3s)
  expect meters_left(tab) == 16.0 and color(tab, 365.0, 360.0).a == 255
}

// Presses twice without moving, with 80 ms in between.
fn press_twice(tab: BrowserTab, target: Str, first: Duration, second: Duration) {
  tab.hover(target)
  for time in [first, second] {
    tab.pointer_down()
    wait(time)
    tab.pointer_up()
    wait(80ms)
  }
}

test "double clicks on Cut leave the year's root ungrown, and another root can be cut" {
  set_time_limit(3m)
  (first, second) = each((160ms, 160ms), (80ms, 80ms), (160ms, 2s))
  tab = open_key(resume(year_fifty()))
  tab.set_frame_rate(if second < 1s { 25 } else { 8 })
  for age in [2, 3] {
    ask(tab, age)
    press_twice(tab, "Cut", first, second)
  }

  expect meters_left(tab) == 18.0 and key_ages(tab) == "49 | 9"
  expect figures(tab) == "100 kg | 6.0 m | 100% | 0%"
  tab.click("9 years old")
  expect tab.is_enabled("Cut this root")
}

// Every way in which a click can close a dialog or the finale's card, and the year that it leaves.
table Closer   | label: Str          | year: Int {
  cut          | "Cut"               | 50
  keep         | "Keep"              | 50
  cancel       | "Cancel"            | 50
  gorge        | "Cloud Falls"       | 1
  back         | "Back to the gorge" | 50
  keep_growing | "Keep growing"      | 51
  outside      | ""                  | 50
}

// Opens the laid bridge with that on show, and returns what to click.
fn open_before(closer: Closer) -> (BrowserTab, Text) {
  tab = resume(year_fifty())
  match closer {
    :cut | :keep => ask(open_key(tab), 2)
    :cancel | :gorge | :outside => tab.click("New bridge")
    :back => tab.click("How to play")
    :keep_growing => pass_years(tab, 1)
  }

  wait_out_double_click()
  (tab, if closer == :gorge { css("b", text: closer.label) } else { closer.label })
}

test "a button that's pressed twice does its job once, and only a later press grows a root" {
  set_time_limit(5m)
  closer = each(Closer.all.filter(it => it != :outside))
  (tab, target) = open_before(closer)
  press_twice(tab, target, 160ms, 500ms)
  expect tab.count(css("dialog, .finale")) == 0
  expect year(tab) == "Year {closer.year}" and meters_left(tab) == 18.0
  expect stored_game(tab).bridge.cut_strands.size == Int(closer == :cut)
  wait(1s)
  lead_east(tab, time_to_grow(2))
  tab.pointer_up()
  expect meters_left(tab) == 16.0 and stored_root(tab).0 == :west_foot
}

test "after a click or a tap closes anything, a press anywhere counts only from half a second on" {
  set_time_limit(5m)
  closer = each(Closer.all)
  (is_tap, delay) = each((false, 499ms), (true, 499ms), (true, 500ms))
  (tab, target) = open_before(closer)
  if closer == :outside {
    // This is the dialog's backdrop, over the picture.
    tab.point_at(css("dialog"), -100.0, 50.0)
    tab.pointer_down()
    tab.pointer_up()
  } else if is_tap {
    tab.tap(target)
  } else {
    tab.click(target)
  }

  wait(delay)
  tab.finger_down(canvas(), 700.0 * scale(tab), 330.0 * scale(tab))
  wait(1s)
  expect (meters_left(tab) < 18.0) == (delay >= 500ms)
}

test "a press that's ignored chooses no bud, and doesn't stop a later finger" {
  set_time_limit(2m)
  (tab, target) = open_before(:cancel)
  tab.press("escape")
  tab.press("2")
  tab.click("New bridge")
  tab.tap(target)
  tab.finger_down(canvas(), 800.0 * scale(tab), 360.0 * scale(tab))
  tab.finger_move(canvas(), 750.0 * scale(tab), 360.0 * scale(tab))
  if each(true, false) {
    tab.key_down("right")
    wait(500ms)
    tab.key_up("right")
    expect stored_root(tab).0 == :west_bough
  } else {
    wait_out_double_click()
    tab.finger_down(canvas(), 500.0 * scale(tab), 360.0 * scale(tab), finger: 2)
    wait(time_to_grow(2))
    expect meters_left(tab) == 16.0
  }
}

test "a press works at once after a key has closed a dialog" {
  set_time_limit(2m)
  (tab, _) = open_before(:cancel)
  tab.press(each("escape", "enter"))
  lead_east(tab, time_to_grow(2))
  expect meters_left(tab) == 16.0
}

// Skip shortens the village's list. On a page that's scrolled to its end, all the rest moves down.
test "a double click on Skip grows no root, though the picture slides under it" {
  set_time_limit(3m)
  (width, height) = each((390, 844), (360, 740))
  tab = resume(game_of([(:footway, 49), (handrail, 9), (west_hanger, 2), (east_hanger, 1)]))
  tab.resize(width, height)
  tab.click("Let a year pass")
  wait(3s)
  tab.scroll_by(css(".season-bar"), 0.0, 2000.0)
  skip = tab.bounding_box("Skip")
  press_twice(tab, "Skip", 160ms, 500ms)
  expect tab.bounding_box(canvas()).overlaps(skip)
  expect year(tab) == "Year 51" and meters_left(tab) == 18.0
}

test "just after a click on any other button, a press counts only from over 40 pixels away" {
  (distance, does_grow) = each((35.0, false), (45.0, true))
  tab = open_game()
  (button, picture) = (tab.bounding_box("Sound"), tab.bounding_box(canvas()))
  tab.click("Sound")
  wait(100ms)
  (x, y) = (button.x + button.width / 2.0, button.y + button.height / 2.0 + distance)
  tab.point_at(canvas(), x - picture.x, y - picture.y)
  tab.pointer_down()
  wait(1s)
  tab.pointer_up()
  if does_grow {
    expect stored_root(tab).0 == :east_bough
  } else {
    expect meters_left(tab) == 18.0 and stored_save(tab) is none
  }
}
