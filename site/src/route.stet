// Finds the strongest way across. A way is only as strong as its weakest knot.
import ./bridge { Bridge }
import ./gorge { Bank }
import ./network { Access, Mark, is_marked, is_walk, steps_to }

// The knots to step on, from west to east, and the load in kilograms that all of them can bear.
pub data Route { knots: List<Size>, strength: Int }

// A continuous path of living knots, from the west bank to the east.
pub spec fn is_crossing(bridge: Bridge, walk: [Size]) -> Bool {
  is_walk(bridge.joins, walk)
    and (every knot in walk { bridge.is_alive(knot) })
    and bridge.knots[walk[0]].bank == Bank.west
    and bridge.knots[walk[walk.size - 1]].bank == Bank.east
}

pub spec fn bears(strengths: [Size], walk: [Size], load: Int) -> Bool {
  every knot in walk { strengths[knot] >= load }
}

pub spec fn is_shortest(bridge: Bridge, strengths: [Size], route: Route) -> Bool {
  every walk: List<Size> {
    if is_crossing(bridge, walk) and bears(strengths, walk, route.strength) {
      route.knots.size <= walk.size
    }
  }
}

pub fn strongest(bridge: Bridge, strengths: [Size]) -> Route? {
  proved require strengths.size == bridge.knots.size
  claim terminates
  claim never panics
  claim if result is some(route) {
    is_crossing(bridge, route.knots) and bears(strengths, route.knots, route.strength)
  }

  // If there's any way across, one is found, and no other could bear a kilogram more.
  claim every walk: List<Size> {
    if is_crossing(bridge, walk) {
      result is some(route) and not bears(strengths, walk, route.strength + 1)
    }
  }

  // No way that's as strong has fewer steps.
  claim if result is some(route) { is_shortest(bridge, strengths, route) }

  // Each search asks for a kilogram more than the last route bore, until there's none to find.
  var best = try route_for(bridge, strengths, 0)
  loop {
    decreases (strengths.max() else 0) - best.strength

    best = route_for(bridge, strengths, best.strength + 1) else return best
  }
}

// The shortest route that can bear this load.
pub fn route_for(bridge: Bridge, strengths: [Size], load: Int) -> Route? {
  proved require strengths.size == bridge.knots.size
  claim terminates
  claim if result is some(route) {
    is_crossing(bridge, route.knots)
      and bears(strengths, route.knots, route.strength)
      and route.strength >= load
      and is_shortest(bridge, strengths, route)
  }

  claim every walk: List<Size> {
    if is_crossing(bridge, walk) and bears(strengths, walk, load) { result is not none }
  }

  access = List.filled_by(strengths.size, knot => access_for(bridge, knot, strengths[knot] >= load))
  marks = network.explore(bridge.joins, access)
  prove every walk: List<Size> {
    if is_crossing(bridge, walk) and bears(strengths, walk, load) {
      is_marked(marks, walk[walk.size - 1]) and steps_to(marks, walk[walk.size - 1]) < walk.size
    }
  } by {
    network.marks_cover(bridge.joins, access, marks, walk)
  }

  knots = network.walk_to(bridge.joins, marks, try nearest_landing(bridge, marks))
  Route { knots, strength: weakest(strengths, knots) }
}

fn access_for(bridge: Bridge, knot: Size, is_strong_enough: Bool) -> Access {
  if not (bridge.is_alive(knot) and is_strong_enough) { return :closed }
  if bridge.knots[knot].bank == Bank.west { :start } else { :open }
}

// The knot on the east bank that was reached in the fewest steps.
fn nearest_landing(bridge: Bridge, marks: [Mark?]) -> Size? {
  proved require marks.size == bridge.knots.size
  claim if result is some(knot) {
    is_marked(marks, knot) and bridge.knots[knot].bank == Bank.east
  }

  claim every knot in 0..marks.size {
    if is_marked(marks, knot) and bridge.knots[knot].bank == Bank.east {
      result is some(nearest) and steps_to(marks, nearest) <= steps_to(marks, knot)
    }
  }

  var nearest: Size? = none, fewest_steps = 0
  for knot in 0..marks.size {
    invariant if nearest is some(best) { fewest_steps == steps_to(marks, best) }

    mark = marks[knot] else continue
    if bridge.knots[knot].bank == Bank.east and (nearest is none or mark.steps < fewest_steps) {
      nearest = knot
      fewest_steps = mark.steps
    }
  }

  nearest
}

fn weakest(strengths: [Size], walk: [Size]) -> Int {
  proved require walk.size > 0 and every knot in walk { knot < strengths.size }
  claim never panics
  claim bears(strengths, walk, result) and any knot in walk { strengths[knot] == result }

  walk.map(knot => strengths[knot]).min() else panic("a walk has at least one knot")
}
