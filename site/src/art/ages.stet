// The strands colored by age, from lime for the youngest, through orange and pink, to blue.
import browser
import ../bridge { Bridge }
import ./pen { Pen, line }
import ./roots

pub fn hue(age: Size, oldest: Size) -> Int { (100 - 250 * age / max(oldest, 1)).floor_mod(360) }

expect hue(0, 0) == 100 and hue(10, 10) == 210

// They're drawn slimmer and looser than they are, so that fewer are hidden. One that's picked is
// drawn in front.
pub fn draw(pen: Pen, bridge: Bridge, knots: [Size], picked: Size?) {
  pen.save()
  if picked is not none { pen.global_alpha = pen.global_alpha * 0.2 }
  strands(pen, bridge, knots)
  pen.restore()
  strands(pen, bridge, knots.filter(knot => bridge.knots[knot].strand == picked))
}

fn strands(pen: Pen, bridge: Bridge, knots: [Size]) {
  pieces = bridge.pieces(knots)
  for piece in pieces {
    line(pen, bridge.places_of(piece), 18.0, "rgb(255 190 170 / 0.045)")
  }

  oldest = bridge.oldest_uncut_age()
  for piece in pieces {
    age = bridge.age_at(piece[0])
    color = "hsl({hue(age, oldest)} 90% 68%)"
    places = roots.twined(bridge, piece, F64(age), looseness: 2.0)
    roots.body(pen, bridge, piece, places, min(4.0 + F64(age) * 0.25, 8.0), color)
  }
}
