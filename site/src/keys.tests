import test_tabs { becomes_true, role, wait }
import ./page_helpers { color, meters_left, open_game, year }

with test_tabs

test "a season can be played with the keys alone" {
  tab = open_game()
  tab.press("3")
  tab.key_down("left")
  wait(1060ms)
  tab.key_up("left")
  wait(1s)
  expect meters_left(tab) == 16.0 and color(tab, 820.0, 210.0).a == 255
  tab.press("e")
  tab.press("e")
  tab.press("s")
  tab.press("c")
  expect year(tab) == "Year 2" and tab.is_checked("Color by age")
}

test "the up arrow lifts a root from the east tree out over the river" {
  tab = open_game()
  tab.press("4")
  tab.key_down("up")
  wait(2060ms)
  tab.key_up("up")
  expect not tab.is_visible("Skip")
  expect meters_left(tab) == 14.0 and color(tab, 716.0, 317.0).a == 255
}

test "opposite arrows cancel out" {
  tab = open_game()
  tab.key_down("left")
  tab.key_down("right")
  wait(1s)
  expect meters_left(tab) == 18.0
}

test "nothing grows behind the help, even if an arrow was held as it opened" {
  tab = open_game()
  tab.key_down("right")
  wait(560ms)
  tab.press("?")
  tab.press("e")
  wait(1s)
  tab.key_up("right")
  tab.click("Back to the gorge")
  wait(1s)
  expect meters_left(tab) == 17.0 and year(tab) == "Year 1"
}

test "holding E passes one year" {
  set_time_limit(2m)
  tab = open_game()
  tab.key_down("e")
  for _ in 0..9 {
    wait(1s)
    tab.key_repeat("e")
  }

  expect year(tab) == "Year 2" and not tab.is_visible("Skip")
}

test "no shortcut acts again when its key repeats" {
  set_time_limit(2m)
  tab = open_game()
  tab.set_frame_rate(4)
  for command in commands {
    tab.key_down(command.keys)
    expect becomes_true(5s, () => not tab.is_visible(role(:button, "Skip")))
    before = tab.screen()
    tab.key_repeat(command.keys)
    expect tab.screen() == before
    tab.key_up(command.keys)
    tab.press("escape")
  }
}
