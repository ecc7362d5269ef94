// Where the villagers stand, and the line that their feet follow.
import ./bridge { Bridge }
import ./gorge { Bank, Gorge, ground_y }
import ./point { Point }
import ./route { Route }
import ./villagers { Villager }

const elbow_room = 27.0

pub fn waiting_place(gorge: Gorge, villager: Villager) -> Point {
  gorge.cliff_at(:west, ground_y) - Point(45.0 + F64(Int(villager)) * elbow_room, 0.0)
}

// The first to cross go furthest, which leaves room for the rest.
pub fn resting_place(gorge: Gorge, villager: Villager) -> Point {
  gorge.cliff_at(:east, ground_y) + Point(180.0 - F64(Int(villager)) * elbow_room, 0.0)
}

pub data Footpath { places: List<Point> }

pub fn Footpath.new(bridge: Bridge, route: Route, villager: Villager) -> Footpath {
  // Between two places on each bank, it has the route's knots, in order.
  claim result.places.size == route.knots.size + 4
  claim every i, knot in route.knots {
    bridge.knots.get(knot) is some(step) and identical(result.places[i + 2], step.place)
  }

  land = bridge.gorge
  roots = bridge.places_of(route.knots)
  var places: List<Point> = [waiting_place(land, villager), above(land, :west, roots[0])]
  places += roots
  places += [above(land, :east, roots[roots.size - 1]), resting_place(land, villager)]
  Footpath { places }
}

// The ground over a root's hold. For a hold on a cliff's face, that's the top of the ladder.
fn above(gorge: Gorge, bank: Bank, hold: Point) -> Point {
  edge = gorge.cliff_at(bank, ground_y)
  if (hold.x - edge.x) * bank.side > 0.0 { Point(hold.x, ground_y) } else { edge }
}

expect above(:brook, :east, Point(850.0, 460.0)) == Point(860.0, 360.0)
expect above(:brook, :west, Point(320.0, 364.0)) == Point(320.0, 360.0)

pub fn Footpath.length(self) -> F64 {
  var total = 0.0
  for i in 1..@places.size { total += @places[i - 1].distance_to(@places[i]) }
  total
}

// Where someone is who has walked this far, and who stops at the end.
pub fn Footpath.place_after(self, distance: F64) -> Point {
  var left = distance
  for i in 1..@places.size {
    length = @places[i - 1].distance_to(@places[i])
    if left < length { return @places[i - 1].toward(@places[i], left / length) }
    left -= length
  }

  @places[@places.size - 1]
}
