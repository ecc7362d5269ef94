// Marks for the stretches of the path that lack a handrail or a hanger. What's still to be grown is
// dashed. What only needs time is solid, and has a clock if there's room for one.
import browser
import ../bracing { Brace, highest_rail, lowest_rail }
import ../point { Point }
import ../tip { step_length }
import ./pen { Pen, disc, ink, line, outline }

const rail_rgb = "255 246 205"
const hanger_rgb = "170 225 255"
const shadow = "rgb(10 24 22 / 0.8)"

// How far under the path a hanger's mark runs.
const hanger_drop = 30.0

// A band over these knots, which covers the heights at which a rail counts.
pub fn rail_band(pen: Pen, places: [Point], brace: Brace) {
  edge = widened(places)
  outline(pen, raised(edge, lowest_rail) + raised(edge, highest_rail).reversed())
  pen.close_path()
  if brace == :young {
    return ink_as_young(pen, raised(places, (lowest_rail + highest_rail) / 2.0), rail_rgb)
  }

  pen.fill_style = "rgb({rail_rgb} / 0.24)"
  pen.fill()
  ink_as_missing(pen, rail_rgb)
}

// A bracket under these knots, with arrows that would lift them.
pub fn hanger_bracket(pen: Pen, places: [Point], brace: Brace) {
  under = raised(widened(places), -hanger_drop)
  outline(pen, raised(under[..1], 8.0) + under + raised(under[under.size - 1..], 8.0))
  if brace == :young {
    return ink_as_young(pen, raised(places, -hanger_drop), hanger_rgb)
  }

  ink_as_missing(pen, hanger_rgb)
  for place in raised(spread(places, places.size.ceil_div(8)), -hanger_drop) { arrow(pen, place) }
}

fn ink_as_missing(pen: Pen, rgb: Str) {
  pen.set_line_dash([6.0, 6.0])
  ink(pen, 1.6, "rgb({rgb} / 0.9)")
  pen.set_line_dash(List<F64>())
}

// A stretch has a clock from a meter long, and another for each 6 m more.
fn ink_as_young(pen: Pen, middle_line: [Point], rgb: Str) {
  ink(pen, 1.4, "rgb({rgb} / 0.8)")
  for place in spread(middle_line, (middle_line.size + 20) / 24) { clock(pen, place, rgb) }
}

fn clock(pen: Pen, center: Point, rgb: Str) {
  disc(pen, center, 10.0, shadow)
  ink(pen, 1.8, "rgb({rgb})")
  line(pen, [center + Point(0.0, -6.0), center, center + Point(4.5, 2.0)], 1.8, "rgb({rgb})")
}

fn arrow(pen: Pen, center: Point) {
  outline(pen, [center + Point(-8.0, 5.0), center + Point(0.0, -10.0), center + Point(8.0, 5.0)])
  pen.close_path()
  pen.fill_style = "rgb({hanger_rgb})"
  pen.fill()
  ink(pen, 1.0, shadow)
}

fn raised(places: [Point], rise: F64) -> List<Point> {
  places.map(place => place - Point(0.0, rise))
}

// Goes on for half a step at each end, so that even one knot has a mark.
fn widened(places: [Point]) -> List<Point> {
  half_step = Point(step_length / 2.0, 0.0)
  var wider: List<Point> = [places[0] - half_step]
  wider.extend(places)
  wider.push(places[places.size - 1] + half_step)
  wider
}

// This many of the places, evenly spaced.
fn spread(places: [Point], count: Int) -> List<Point> {
  List.filled_by(count, i => places[(2 * i + 1) * places.size / (2 * count)])
}
