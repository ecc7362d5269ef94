// Where the player is leading the root. It grows only while the pointer or an arrow is held down.
// With Shift, the arrows only aim.
import ./point { Point }

// A tip that's this near the pointer waits for it to move on.
const slack = 26.0

// Where the pointer is, and its id while it's held down. pointer.stet decides which one that is.
var target: Point? = none
pub var holder: Int? = none

var held_arrows = Set<Text>()
var is_shift_down = false

// Arrows that are held take over from the pointer, as in `aim_from`.
pub live is_leading = if @held_arrows.is_empty() { @holder is not none } else { not @is_shift_down }

// The angle in which the player is pointing from this place.
pub fn aim_from(place: Point) -> F64? {
  if not @held_arrows.is_empty() {
    direction = Point(axis("ArrowLeft", "ArrowRight"), axis("ArrowUp", "ArrowDown"))
    return if direction == Point {} { none } else { direction.angle() }
  }

  goal = try @target
  if goal.distance_to(place) < slack { none } else { (goal - place).angle() }
}

fn axis(backward: Str, forward: Str) -> F64 {
  F64(Int(@held_arrows.has(forward)) - Int(@held_arrows.has(backward)))
}

pub fn press_key(event: KeyEvent) {
  @is_shift_down = event.shift
  if not event.key.starts_with("Arrow") or event.alt or event.ctrl or event.meta { return }
  event.prevent_default()

  // A key that's been down since last season still repeats, and mustn't start a new root.
  if not event.repeat { @held_arrows.add(event.key) }
}

pub fn lift_key(event: KeyEvent) {
  @is_shift_down = event.shift
  @held_arrows.swap_remove(event.key)
}

pub fn point_at(place: Point?) { @target = place }
pub fn hold_pointer(id: Int) { @holder = id }
pub fn lift_pointer() { @holder = none }

pub fn let_go() {
  @holder = none
  @held_arrows.clear()
}

// Whatever is let go in another window, or once the page has gone, is never reported.
task let_go_on_leaving {
  loop {
    await Window.wait_for(["blur", "pagehide"])
    let_go()
  }
}
