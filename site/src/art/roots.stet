// The strands, which go from pale shoots to mossy wood.
import browser
import ../bridge { Bridge }
import ../point { Point }
import ../tip { thickness }
import ./pen { Pen, disc, ink, line, oval, scatter, shape }

// `years_back` draws them a little younger than they are, so that they can be seen to thicken.
pub fn draw(pen: Pen, bridge: Bridge, knots: [Size], years_back: F64 = 0.0) {
  for piece in bridge.pieces(knots) {
    age = max(F64(bridge.age_at(piece[0])) - years_back, 0.0)
    places = twined(bridge, piece, age)
    rootlets(pen, piece, places, age)
    body(pen, bridge, piece, places, thickness(age), bark(age, 0.0))
    lit_side = places.map(place => place + Point(0.0, -0.2 * thickness(age)))
    line(pen, lit_side[..max(piece.size - 3, 0)], thickness(age) * 0.22, bark(age, 11.0))
    if age > 4.0 { moss(pen, piece, places, age) }
  }
}

// Where a piece's knots are drawn. Later strands wind a little as they harden, so that those which
// were led along the same line can all be seen.
pub fn twined(bridge: Bridge, piece: [Size], age: F64, looseness: F64 = 1.0) -> List<Point> {
  strand = F64(bridge.knots[piece[0]].strand)
  sway = (strand - 1.0).clamp(0.0, 7.0) * min(age, 1.0) * looseness
  var places = bridge.places_of(piece)
  for i, knot in piece {
    freedom = F64(min(min(i, piece.size - 1 - i), 4)) / 4.0
    places[i].y += sway * freedom * (F64(knot) * 0.45 + strand * 2.4).sin()
  }

  places
}

fn bark(age: F64, extra_light: F64) -> Text {
  youth = (-age / 3.5).exp()
  "hsl({27.0 + 50.0 * youth.powi(4)} {27.0 + 55.0 * youth.powi(3)}% {27.0 + 53.0 * youth + extra_light}%)"
}

// A knobbly ribbon, which narrows to a point unless it ends in a bank.
pub fn body(pen: Pen, bridge: Bridge, piece: [Size], places: [Point], width: F64, color: Str) {
  last = piece.size - 1
  is_rooted = bridge.knots[piece[last]].bank is not none
  var one_side = List<Point>(), other_side = List<Point>()
  for i, place in places {
    heading = (places[min(i + 1, last)] - places[max(i - 1, 0)]).angle()
    taper = if is_rooted { 1.0 } else { min(0.4 + F64(last - i) / 8.0, 1.0) }
    half =
      Point(-heading.sin(), heading.cos()) * (width * taper * (0.44 + 0.12 * scatter(piece[i])))
    one_side.push(place + half)
    other_side.push(place - half)
  }

  shape(pen, one_side + other_side.reversed(), color)
  ink(pen, 0.9, "rgb(28 20 12 / 0.75)")
  disc(pen, places[0], width / 2.0, color)
}

// Threads that hang from a strand, and lengthen with the years. They're only decoration.
fn rootlets(pen: Pen, piece: [Size], places: [Point], age: F64) {
  pen.begin_path()
  for i, knot in piece {
    if scatter(knot) > 0.09 { continue }
    top = places[i]
    length = min(age, 12.0) * (1.5 + 5.0 * scatter(-knot))
    pen.move_to(top.x, top.y)
    pen.quadratic_curve_to(top.x + 4.0, top.y + length / 2.0, top.x - 1.0, top.y + length)
  }

  ink(pen, 0.9, "rgb(70 52 32 / 0.8)")
}

fn moss(pen: Pen, piece: [Size], places: [Point], age: F64) {
  size = min(age - 4.0, 5.0)
  for i, knot in piece {
    if scatter(knot) < 0.8 { continue }
    top = places[i] + Point(0.0, -0.4 * thickness(age))
    oval(pen, top, size * 1.2, size * 0.45, scatter(-knot) - 0.5, "#5f8a3a")
  }
}

// A lashing of cane marks each graft of this season and the last. Older ones are grown over.
pub fn draw_grafts(pen: Pen, bridge: Bridge) {
  for join in bridge.joins {
    age = bridge.age_at(join.newer)
    if age > 1 or not bridge.is_graft(join) { continue }
    ends = [bridge.knots[join.older].place, bridge.knots[join.newer].place]
    if age == 0 { line(pen, ends, 2.2, "#ffe08a") } else { line(pen, ends, 1.6, bark(2.0, 0.0)) }
  }
}
