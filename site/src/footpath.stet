// Where the villagers stand, and the line that their feet follow.
import ./bridge { Bridge }
import ./gorge { Gorge, ground_y }
import ./point { Point }
import ./route { Route }
import ./villagers { Villager }

const elbow_room = 27.0

pub fn waiting_place(gorge: Gorge, villager: Villager) -> Point {
  gorge.cliff_at(:west, ground_y) - Point(45.0 + F64(Int(villager)) * elbow_room, 0.0)
}

// The first to cross go furthest, which leaves room for the rest.
pub fn resting_place(gorge: Gorge, villager: Villager) -> Point {
  gorge.cliff_at(:east, ground_y) + Point(180.0 - F64(Int(villager)) * elbow_room, 0.0)
}

pub data Footpath { places: List<Point> }

// It goes by the top of each cliff, where the ladders are.
pub fn Footpath.new(bridge: Bridge, route: Route, villager: Villager) -> Footpath {
  land = bridge.gorge
  var places: List<Point> = [waiting_place(land, villager), land.cliff_at(:west, ground_y)]
  places += route.knots.map(knot => bridge.knots[knot].place)
  places += [land.cliff_at(:east, ground_y), resting_place(land, villager)]
  Footpath { places }
}

// Where someone is who has walked this far, or none once they've arrived.
pub fn Footpath.place_after(self, distance: F64) -> Point? {
  var left = distance
  for i in 1..@places.size {
    length = @places[i - 1].distance_to(@places[i])
    if left < length { return @places[i - 1].toward(@places[i], left / length) }
    left -= length
  }

  none
}
