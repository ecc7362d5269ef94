import ./bridge { Bridge }
import ./gorge { Bud }
import ./point { Point }

// Grows a strand through exactly these places, without fusing it to anything.
pub fn lay(edit bridge: Bridge, bud: Bud, places: [(Int, Int)]) {
  bridge.sprout(bud)
  for (x, y) in places { bridge.extend(Point(F64(x), F64(y))) }
}

pub fn living_knots(bridge: Bridge) -> List<Int> {
  List.filled_by(bridge.knots.size, knot => Int(knot)).filter(knot => bridge.is_alive(knot))
}
