// A rubber fig, drawn from the same origin as its cliff. Its trunk is a bundle of old roots.
import random { Rng }
import ../point { Point }
import ./pen { Pen, between, curve, line, oval, tapered }

const fork = Point { x: -72.0, y: -150.0 }

pub fn draw(pen: Pen, edit rng: Rng) {
  for _ in 0..46 { foliage(pen, edit rng, in_crown(edit rng), 15.0) }
  for _ in 0..16 { hanging_root(pen, edit rng) }
  for _ in 0..9 { clinging_root(pen, edit rng) }
  for i in 0..7 {
    end = Point(-220.0 + F64(i) * 52.0, between(edit rng, -300.0, -255.0))
    wood(pen, edit rng, [fork + Point(0.0, 50.0), fork, Point(end.x, -205.0), end], 17.0, 4.0)
  }

  // These two carry the buds.
  wood(
    pen,
    edit rng,
    [Point(-70.0, -90.0), Point(-55.0, -165.0), Point(-20.0, -140.0), Point(20.0, -152.0)],
    22.0,
    13.0,
  )
  wood(
    pen,
    edit rng,
    [Point(20.0, -152.0), Point(70.0, -165.0), Point(60.0, -215.0), Point(110.0, -250.0)],
    13.0,
    4.0,
  )
  for _ in 0..30 { stem(pen, edit rng, between(edit rng, -1.0, 1.0)) }
  wood(pen, edit rng, [Point(-60.0, -110.0), Point(-58.0, -10.0), Point(0.0, 0.0)], 10.0, 15.0)

  for _ in 0..30 {
    foliage(pen, edit rng, in_crown(edit rng) + Point(0.0, -12.0), 23.0)
  }

  for _ in 0..16 {
    foliage(pen, edit rng, in_crown(edit rng) + Point(14.0, -24.0), 32.0)
  }
}

fn wood(pen: Pen, edit rng: Rng, controls: [Point], first_width: F64, last_width: F64) {
  points = curve(controls)
  lightness = between(edit rng, 25.0, 36.0)
  tapered(pen, points[1..], first_width + 1.5, last_width + 1.5, "#241d15")
  tapered(pen, points, first_width, last_width, "hsl(34 22% {lightness}%)")
  lit_side = points.map(point => point + Point(1.2, -1.2))
  tapered(pen, lit_side, first_width * 0.3, last_width * 0.3, "hsl(42 22% {lightness + 8.0}%)")
}

// `across` runs from -1 at one side of the trunk to 1 at the other.
fn stem(pen: Pen, edit rng: Rng, across: F64) {
  top = fork + Point(between(edit rng, -22.0, 22.0), between(edit rng, -40.0, 0.0))
  waist = Point(fork.x + between(edit rng, -22.0, 22.0), -90.0)
  foot = Point(fork.x + across * 66.0, 3.0)
  wood(pen, edit rng, [top, waist, Point(fork.x + across * 22.0, -25.0), foot], 5.0, 8.0)
}

fn clinging_root(pen: Pen, edit rng: Rng) {
  var controls: List<Point> = [Point(between(edit rng, -125.0, -25.0), 0.0)]
  for i in 0..4 {
    controls.push(
      controls[i] + Point(between(edit rng, -42.0, 32.0), between(edit rng, 15.0, 55.0))
    )
  }

  wood(pen, edit rng, controls, 7.0, 0.5)
}

fn hanging_root(pen: Pen, edit rng: Rng) {
  top = Point(between(edit rng, -200.0, -5.0), -245.0)
  end = top + Point(between(edit rng, -4.0, 4.0), between(edit rng, 60.0, 170.0))
  line(pen, curve([top, top + Point(5.0, 50.0), end]), 1.1, "rgb(62 52 36 / 0.7)")
}

fn in_crown(edit rng: Rng) -> Point {
  direction = Point.at_angle(between(edit rng, -3.2, 0.05)) * rng.float().sqrt()
  Point(-62.0 + direction.x * 195.0, -245.0 + direction.y * 80.0)
}

fn foliage(pen: Pen, edit rng: Rng, center: Point, lightness: F64) {
  oval(pen, center, 28.0, 13.0, 0.0, "hsl(145 36% {lightness - 2.0}%)")
  for _ in 0..48 {
    offset = Point(between(edit rng, -36.0, 36.0), rng.normal() * 8.5)
    lit = lightness - offset.y * 0.35 + between(edit rng, 0.0, 4.0)
    oval(
      pen,
      center + offset,
      7.0,
      3.0,
      offset.x / 45.0 + rng.normal() * 0.4,
      "hsl({178.0 - lit * 2.2} 38% {lit}%)",
    )
  }
}
