import test_tabs { wait }
import ./helpers/tabs { color, lead_east, meters_left, open_game, point, time_to_grow, year }

with test_tabs

test "a root grows two meters a second while the pointer is held, and waits when it's let go" {
  tab = open_game()
  point(tab, 500.0, 360.0)
  wait(1s)
  expect meters_left(tab) == 18.0
  lead_east(tab, time_to_grow(2))
  tab.pointer_up()
  wait(1s)
  expect meters_left(tab) == 16.0
  expect color(tab, 365.0, 360.0).g > 180 and color(tab, 365.0, 360.0).a == 255
  expect color(tab, 835.0, 360.0).a < 200
}

test "a press starts from the nearest bud, and the tip waits when it reaches the pointer" {
  tab = open_game()
  point(tab, 800.0, 360.0)
  tab.pointer_down()
  wait(2s)
  expect meters_left(tab) == 17.0 and color(tab, 850.0, 360.0).a == 255
}

test "a pointer that's still held when the season ends doesn't start another root" {
  tab = open_game()

  // That's longer than a whole root and its monsoon take.
  lead_east(tab, 14s)
  expect year(tab) == "Year 2" and meters_left(tab) == 18.0
}

test "leaving the tab lets go of the root" {
  tab = open_game()
  tab.key_down("right")
  wait(time_to_grow(1))
  tab.hide()
  wait(1s)
  tab.show()
  wait(1s)
  expect meters_left(tab) == 17.0
}
