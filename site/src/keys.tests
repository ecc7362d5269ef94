import test_tabs { BrowserTab, becomes_true, role, wait }
import ./helpers/laid { lone_span }
import ./helpers/tabs {
  color, lead_east, meters_left, open_game, point, resume, status, stored_root, stored_save,
  time_to_grow, wait_for_frames, year,
}

with test_tabs

test "a season can be played with the keys alone" {
  tab = open_game()
  tab.press("3")
  tab.key_down("left")
  wait(time_to_grow(2))
  tab.key_up("left")
  wait(1s)
  expect meters_left(tab) == 16.0 and color(tab, 820.0, 210.0).a == 255
  tab.press("e")
  tab.press("e")
  tab.press("s")
  tab.press("c")
  expect year(tab) == "Year 2" and tab.is_checked("Color by age")
}

test "the up arrow lifts a root from the east tree out over the river" {
  tab = open_game()
  tab.press("4")
  tab.key_down("up")
  wait(time_to_grow(4))
  tab.key_up("up")
  expect not tab.is_visible("Skip")
  expect meters_left(tab) == 14.0 and color(tab, 716.0, 317.0).a == 255
}

test "opposite arrows cancel out" {
  tab = open_game()
  tab.key_down("left")
  tab.key_down("right")
  wait(1s)
  expect meters_left(tab) == 18.0
}

test "an arrow with Alt, Ctrl or Meta grows nothing, and S and 4 do nothing to a growing root" {
  set_time_limit(2m)
  tab = open_game()
  for modifier in ["alt", "ctrl", "meta"] {
    tab.key_down(modifier)
    tab.key_down("up")
    wait(1s)
    tab.key_up("up")
    tab.key_up(modifier)
  }

  expect meters_left(tab) == 18.0 and stored_save(tab) is none
  tab.key_down("right")
  wait(time_to_grow(1))
  tab.press("s")
  tab.press("4")
  expect becomes_true(time_to_grow(18), () => tab.is_visible("Skip"))
  expect stored_root(tab) == (:west_foot, 46)
  expect status(tab).starts_with("The root trails in the river.")
}

test "nothing grows behind the help, even if an arrow was held as it opened" {
  tab = open_game()
  tab.key_down("right")
  wait(time_to_grow(1))
  tab.press("?")
  tab.press("e")
  wait(1s)
  tab.key_up("right")
  tab.click("Back to the gorge")
  wait(1s)
  expect meters_left(tab) == 17.0 and year(tab) == "Year 1"
}

test "holding E passes one year" {
  set_time_limit(2m)
  tab = open_game()
  tab.key_down("e")
  for _ in 0..9 {
    wait(1s)
    tab.key_repeat("e")
  }

  expect year(tab) == "Year 2" and not tab.is_visible("Skip")
}

test "no shortcut acts again when its key repeats" {
  set_time_limit(2m)
  tab = open_game()
  tab.set_frame_rate(4)
  for command in commands {
    tab.key_down(command.keys)
    expect becomes_true(5s, () => not tab.is_visible(role(:button, "Skip")))
    before = tab.screen()
    tab.key_repeat(command.keys)
    expect tab.screen() == before
    tab.key_up(command.keys)
    tab.press("escape")
  }
}

// A level root's eighth knot is 2 m out from its foot, and 6 units lower.
fn has_dot(tab: BrowserTab, x: F64) -> Bool {
  wait_for_frames()
  color(tab, x, 366.0).b > 200 and color(tab, x, 366.0).a > 150
}

test "Shift and an arrow show the dots, and the root grows along them when Shift is let go" {
  set_time_limit(2m)
  tab = open_game()
  tab.key_down("shift")
  expect not has_dot(tab, 419.5)
  tab.key_down("right")
  wait(3s)
  expect has_dot(tab, 419.5) and color(tab, 425.0, 367.0).a < 100
  expect meters_left(tab) == 18.0 and tab.is_visible("Let a year pass")

  // Another bud can still be chosen, by its key or by the pointer.
  tab.press("4")
  expect not has_dot(tab, 419.5)
  point(tab, 340.0, 400.0)
  expect has_dot(tab, 419.5) and stored_save(tab) is none

  tab.key_up("shift")
  wait(time_to_grow(2))
  tab.key_up("right")
  expect meters_left(tab) == 16.0
  wait(1s)
  expect color(tab, 375.0, 360.5).a == 255 and color(tab, 415.0, 365.0).a == 255
}

test "with Shift, 1 to 4 are known by their keys, and the help by its sign" {
  expect unshifted(KeyEvent { key: "@", code: "Digit2", shift: true }).key == "2"
  expect unshifted(KeyEvent { key: "?", code: "Digit7", shift: true }).key == "?"
  expect unshifted(KeyEvent { key: "é", code: "Digit2" }).key == "é"
}

test "Shift pauses a growing root, which goes on only if an arrow is still held" {
  set_time_limit(2m)
  tab = open_game()
  tab.key_down("right")
  wait(time_to_grow(2))
  tab.key_down("shift")
  wait(1s)
  expect meters_left(tab) == 16.0
  tab.key_up("shift")
  wait(1s)
  tab.key_down("shift")
  left = meters_left(tab)
  expect left < 14.5
  tab.key_up("right")
  tab.key_up("shift")
  wait(1s)
  expect meters_left(tab) == left
  tab.reload()
  expect meters_left(tab) == left
}

test "the pointer grows a root with Shift down, unless an arrow takes over from it" {
  tab = open_game()
  tab.key_down("shift")
  lead_east(tab, time_to_grow(2))
  expect meters_left(tab) == 16.0
  tab.key_down("up")
  wait(1s)
  expect meters_left(tab) == 16.0
}

test "however the arrows are held with Shift, neither the game nor its save changes" {
  set_time_limit(3m)
  tab = resume(lone_span(3))
  if each(false, true) {
    lead_east(tab, time_to_grow(1))
    tab.pointer_up()
  }

  tab.key_down("shift")
  wait_for_frames()
  (shown, saved) = (tab.screen(), stored_save(tab))
  arrows = ["right", "up", "left", "down"]
  for arrow in arrows {
    tab.key_down(arrow)
    wait_for_frames()
    tab.key_repeat(arrow)
    wait_for_frames()
  }

  for arrow in arrows {
    tab.key_up(arrow)
    wait_for_frames()
  }

  expect tab.screen() == shown and stored_save(tab) == saved
}

test "a Shift that's let go behind the help neither starts a root nor holds the next one back" {
  set_time_limit(2m)
  tab = open_game()
  tab.key_down("shift")
  tab.key_down("right")
  tab.click("How to play")
  expect tab.screen().contains("Hold Shift with them to see the dots without growing.")
  tab.key_up("shift")
  tab.click("Back to the gorge")
  wait(500ms)
  expect meters_left(tab) == 18.0
  tab.key_up("right")
  tab.key_down("right")
  wait(time_to_grow(2))
  expect meters_left(tab) == 16.0
}
