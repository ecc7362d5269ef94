// The mouse and the fingers on the picture, and whose press counts.
//
// - Just one leads the root. It's the first to press, until it's lifted or the game lets go of it.
// - A click can uncover the picture, or move it under the pointer. A press that may be the rest of
//   a double click counts for nothing, however long it's held.
import browser
import ./gorge
import ./play
import ./point { Point }
import ./steering

// This is in milliseconds.
const double_click_time = 500.0

// What a click was on, and how many of the window's pixels away a press may be the rest of it. No
// root grows under a cover, so the only click on one that matters is the one that closes it. On a
// button, a finger may stray a little between two taps.
table Clicked | selector: Str     | reach: F64 {
  cover       | "dialog, .finale" | F64.infinity()
  button      | "button, label"   | 40.0
}

data Click { time: F64, place: Point }

var latest_clicks = Map<Clicked, Click>()

// The pointers whose presses count for nothing, until they're lifted.
var ignored_ids = Set<Int>()

pub fn watch_clicks(page: HTMLElement) { page.on_click(event => note(event), capture: true) }

fn note(event: browser.PointerEvent) {
  // A key can click a button too.
  if event.detail == 0 { return }

  target = event.target?.as<Element>() else return

  // This is on the same clock as a press's time stamp. In a test, the click's own isn't.
  click = Click { time: window.performance.now(), place: Point(event.client_x, event.client_y) }
  for clicked in Clicked.all {
    if target.closest(clicked.selector) is not none { @latest_clicks[clicked] = click }
  }
}

// A press goes by when it began, since a slow cut can keep the page from hearing of it until later.
fn is_double_click(event: PointerEvent) -> Bool {
  @latest_clicks.any(
    (clicked, click) => event.time_stamp - click.time < double_click_time
      and click.place.distance_to(Point(event.client_x, event.client_y)) <= clicked.reach
  )
}

pub fn press(event: PointerEvent) {
  if is_double_click(event) {
    @ignored_ids.add(event.id)
    return
  }

  // A mouse keeps its id, and the end of its last press may have gone unheard.
  @ignored_ids.swap_remove(event.id)
  choose_nearest_bud(event)
  if event.button == 0 and steering.holder is none {
    steering.point_at(place_of(event))
    steering.hold_pointer(event.id)
  }
}

pub fn move(event: PointerEvent) {
  if @ignored_ids.has(event.id) { return }

  choose_nearest_bud(event)
  if steering.holder is none or steering.holder == event.id { steering.point_at(place_of(event)) }
}

pub fn lift(event: PointerEvent) {
  @ignored_ids.swap_remove(event.id)
  if steering.holder == event.id { steering.lift_pointer() }
}

pub fn leave() {
  if steering.holder is none { steering.point_at(none) }
}

fn choose_nearest_bud(event: PointerEvent) {
  if not steering.is_leading {
    play.choose_bud(play.game.bridge.gorge.nearest_bud(place_of(event)))
  }
}

fn place_of(event: PointerEvent) -> Point { Point(event.x, event.y) * (gorge.width / event.width) }
