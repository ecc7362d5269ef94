import ../helpers/laid { lay }

test "a root is drawn within 7 units of the line that's walked, and its ends don't move" {
  var bridge = Bridge(:brook)
  for _ in 0..20 { lay(edit bridge, :west_foot, [(860, 360)]) }
  for piece in bridge.pieces(bridge.living_knots()) {
    places = twined(bridge, piece, 30.0)
    expect places.all(place => place.y.is_near(360.0, 7.0))
    expect places.first() == Point(340.0, 360.0) and places.last() == Point(860.0, 360.0)
  }
}
