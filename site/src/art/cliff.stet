// One bank. It's drawn with the cliff's top corner at the origin, and the gorge to the right.
import browser
import random { Rng }
import ../gorge { cliff_lean }
import ../point { Point }
import ./pen { Pen, between, curve, fade, line, outline, oval, shape, tapered }

const breadth = 360.0
const depth = 400.0

fn face_at(y: F64) -> Point { Point(y * cliff_lean, y) }

pub fn draw_rock(pen: Pen, edit rng: Rng) {
  var edge: List<Point> = [Point(-breadth, depth), Point(-breadth, 0.0)]
  for i in 0..=25 {
    edge.push(face_at(F64(i) * 16.0) + Point(between(edit rng, -1.0, 7.0), 0.0))
  }

  pen.save()
  outline(pen, edge)
  pen.fill_style = "#33413c"
  pen.fill()
  pen.clip()
  for _ in 0..260 { slab(pen, edit rng) }
  for _ in 0..70 {
    moss(pen, edit rng, Point(between(edit rng, -breadth, 40.0), rng.float().powi(2) * depth))
  }

  pen.fill_style = fade(pen, 0.0, "rgb(8 22 22 / 0)", depth, "rgb(8 22 22 / 0.8)")
  pen.fill_rect(-breadth, 0, 2.0 * breadth, depth)
  pen.restore()
}

// Slabs catch more light near the open gorge.
fn slab(pen: Pen, edit rng: Rng) {
  corner = Point(between(edit rng, -breadth - 60.0, 40.0), between(edit rng, 0.0, depth))
  (wide, tall) = (between(edit rng, 35.0, 110.0), between(edit rng, 12.0, 34.0))
  lightness = between(edit rng, 26.0, 33.0) + corner.x / 30.0
  corners = [
    Point(6.0, 0.0),
    Point(wide - 4.0, 3.0),
    Point(wide, tall * 0.5),
    Point(wide - 9.0, tall + 2.0),
    Point(0.0, tall - 2.0),
  ]
  shape(pen, corners.map(offset => corner + offset + Point(-1.0, 3.0)), "rgb(8 18 18 / 0.35)")
  shape(
    pen,
    corners.map(offset => corner + offset),
    "hsl({between(edit rng, 90.0, 160.0)} 9% {lightness}%)",
  )
}

fn moss(pen: Pen, edit rng: Rng, center: Point) {
  for _ in 0..26 {
    offset = Point(rng.normal() * 11.0, rng.normal() * 3.0)
    oval(pen, center + offset, 4.0, 2.2, rng.float(), green(edit rng, 17.0, 29.0))
  }
}

fn green(edit rng: Rng, darkest: F64, lightest: F64) -> Text {
  "hsl({between(edit rng, 85.0, 125.0)} 38% {between(edit rng, darkest, lightest)}%)"
}

// A root that lands low on a cliff is reached by this ladder.
pub fn draw_ladder(pen: Pen) {
  for rail in [-17.0, -3.0] {
    line(pen, [face_at(0.0) + Point(rail, 0.0), face_at(325.0) + Point(rail, 0.0)], 2.0, "#8a7d4e")
  }

  for rung in 1..24 {
    place = face_at(F64(rung) * 13.5)
    line(pen, [place + Point(-19.0, 0.5), place + Point(-1.0, 0.0)], 1.5, "#776b42")
  }
}

pub fn draw_greenery(pen: Pen, edit rng: Rng) {
  for i in 0..30 { moss(pen, edit rng, Point(-22.0 - F64(i) * 12.0, 6.0)) }
  for _ in 0..420 {
    foot = Point(between(edit rng, -breadth, -2.0), between(edit rng, 1.0, 6.0))
    blade = Point(between(edit rng, -4.0, 4.0), between(edit rng, -10.0, -3.0))
    line(pen, [foot, foot + blade], 1.3, green(edit rng, 26.0, 44.0))
  }

  for _ in 0..13 {
    fern(pen, edit rng, Point(between(edit rng, -breadth, -35.0), between(edit rng, 45.0, 290.0)))
  }
}

fn fern(pen: Pen, edit rng: Rng, foot: Point) {
  for i in -3..=3 {
    color = green(edit rng, 27.0 - foot.y / 25.0, 38.0 - foot.y / 25.0)
    frond(pen, foot, F64(i) * 0.42 - 1.57, between(edit rng, 22.0, 38.0), color)
  }
}

// The leaf of a fern or a palm, which sets out at this angle and then droops.
pub fn frond(pen: Pen, foot: Point, angle: F64, length: F64, color: Str) {
  reach = Point.at_angle(angle) * length
  rib = curve([foot, foot + reach * 0.8, foot + reach + Point(reach.x * 0.25, length * 0.35)])
  tapered(pen, rib, 1.5, 0.5, color)
  for i in 3..rib.size by 2 {
    heading = (rib[i] - rib[i - 1]).angle()
    size = length * (0.27 - F64(i) * 0.01)
    (left, right) = (Point.at_angle(heading - 1.0) * size, Point.at_angle(heading + 1.0) * size)
    line(pen, [rib[i] + left, rib[i], rib[i] + right], 1.5, color)
  }
}
