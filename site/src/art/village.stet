// A thatched house among betel palms, drawn from the same origin as its cliff.
import random { Rng }
import ../point { Point }
import ./cliff { frond }
import ./pen { Pen, between, curve, line, shape, tapered }

pub fn draw(pen: Pen, edit rng: Rng) {
  for x in [-325.0, -292.0, -215.0] { palm(pen, edit rng, x) }
  house(pen, edit rng, Point(-268.0, 0.0))
}

fn palm(pen: Pen, edit rng: Rng, x: F64) {
  crown = Point(x + between(edit rng, -14.0, 14.0), between(edit rng, -200.0, -135.0))
  tapered(pen, curve([Point(x, 0.0), Point(x, -80.0), crown]), 4.5, 2.5, "#35564a")
  for i in -4..=4 { frond(pen, crown, F64(i) * 0.45 - 1.57, 34.0, "#2c5a44") }
}

fn house(pen: Pen, edit rng: Rng, foot: Point) {
  block(pen, foot, 42.0, 62.0, "#8d7a52")
  for slat in -6..=6 {
    x = foot.x + F64(slat) * 6.5
    line(pen, [Point(x, 0.0), Point(x, -60.0)], 1.0, "#6f5e3c")
  }

  block(pen, foot + Point(-14.0, 0.0), 11.0, 48.0, "#2b2318")
  block(pen, foot + Point(20.0, -26.0), 7.0, 14.0, "#f2c46b")

  for _ in 0..260 {
    across = between(edit rng, -1.0, 1.0)
    ridge = foot + Point(across * 26.0, -100.0 + across * across * 7.0)
    eave = foot + Point(across * 55.0, between(edit rng, -56.0, -48.0))
    straw = "hsl(38 30% {between(edit rng, 24.0, 38.0) + across * 5.0}%)"
    line(pen, curve([ridge, foot + Point(across * 48.0, -84.0), eave]), 2.0, straw)
  }
}

fn block(pen: Pen, foot: Point, half_width: F64, height: F64, color: Str) {
  corners = [(-1.0, 0.0), (-1.0, -1.0), (1.0, -1.0), (1.0, 0.0)]
  shape(pen, corners.map(((x, y)) => foot + Point(x * half_width, y * height)), color)
}
