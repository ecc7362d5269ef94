// A click can uncover the picture, or move it under the pointer. The press that follows may then be
// the rest of a double click, which mustn't grow a root.
import browser
import ./point { Point }

// This is in milliseconds.
const double_click_time = 500.0

// How far a finger may stray between two taps, in the window's pixels.
const double_click_reach = 40.0

data Click { time: F64, place: Point }

// When a dialog or the finale's card was last clicked. No root grows while either is open, so the
// only click that matters is the one that closes it.
var closing_time: F64? = none

var button_click: Click? = none

// The pointers whose presses count for nothing, until they're lifted.
var ignored_ids = Set<Int>()

pub fn watch(page: HTMLElement) { page.on_click(event => note(event), capture: true) }

fn note(click: browser.PointerEvent) {
  // A key can click a button too.
  if click.detail == 0 { return }

  target = click.target?.as<Element>() else return

  // This is on the same clock as a press's time stamp. In a test, the click's own isn't.
  time = window.performance.now()
  if target.closest("dialog, .finale") is not none { @closing_time = time }
  if target.closest("button, label") is not none {
    @button_click = Click { time, place: Point(click.client_x, click.client_y) }
  }
}

// A press goes by when it began, since a slow cut can keep the page from hearing of it until later.
fn is_too_soon(event: PointerEvent) -> Bool {
  if @closing_time is some(time) and event.time_stamp - time < double_click_time { return true }

  click = @button_click else return false
  event.time_stamp - click.time < double_click_time
    and click.place.distance_to(Point(event.client_x, event.client_y)) <= double_click_reach
}

pub fn press(event: PointerEvent) {
  if is_too_soon(event) { @ignored_ids.add(event.id) } else { lift(event) }
}

pub fn lift(event: PointerEvent) { @ignored_ids.swap_remove(event.id) }

pub fn is_ignored(event: PointerEvent) -> Bool { @ignored_ids.has(event.id) }
