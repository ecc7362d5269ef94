// The second half of a double click can land on the picture, once the first has uncovered it.
import test_tabs { BrowserTab, css, wait }
import ./helpers { year_fifty }
import ./page_helpers { ask, meters_left, open_key, resume, text }

with test_tabs

// Presses twice without moving, with 80 ms in between.
fn press_twice(tab: BrowserTab, target: Str, first: Duration, second: Duration) {
  tab.hover(target)
  for time in [first, second] {
    tab.pointer_down()
    wait(time)
    tab.pointer_up()
    wait(80ms)
  }
}

test "double clicks on Cut leave the year's root ungrown, and another root can be cut" {
  set_time_limit(3m)
  (first, second) = each((160ms, 160ms), (80ms, 80ms), (160ms, 2s))
  tab = open_key(resume(year_fifty()))
  tab.set_frame_rate(if second < 1s { 25 } else { 8 })
  for age in [2, 3] {
    ask(tab, age)
    press_twice(tab, "Cut", first, second)
  }

  expect meters_left(tab) == 18.0 and text(tab, ".key button") == "49 | 9"
  expect text(tab, "dd") == "100 kg | 6.0 m | 100% | 0%"
  tab.click("9 years old")
  expect tab.is_enabled("Cut this root")
}
