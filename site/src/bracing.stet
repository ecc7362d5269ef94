// Out over the river a bridge sways. To bear much there, it needs a handrail to steady it, and
// hangers from the boughs to hold it up.
import ./bridge { Bridge }
import ./gorge { Bank, ground_y, meter }
import ./network { is_walk, is_within }
import ./point { Point }

part proofs/bracing

// The most kilograms that a swaying knot bears with no handrail, and with a handrail but no hanger.
pub const unrailed_limit = 60
pub const unhung_limit = 100

// How many years old a root has to be to brace anything.
pub const bracing_age = 3

// With this in its place, every living root counts. That shows what would be braced, given time.
pub const any_age = 0

// A knot that's no further than this from a cliff top is steady.
const steady_reach: F64 = 2.0 * meter

// Where a handrail has to be, from the knot that it steadies.
pub const lowest_rail: F64 = 0.75 * meter
pub const highest_rail: F64 = 1.5 * meter
const rail_reach: F64 = 0.5 * meter
const rail_joins = 16

// How far above the cliff tops a hanger has to come from.
const lowest_hanger: F64 = 2.0 * meter
const hanger_joins = 24

// Places are in tenths, so a knot can be exactly on a limit. That mustn't be settled by how a
// subtraction was rounded.
const rounding_error = 1e-9

// Whether a knot is more than 2 m from both cliff tops, measured level.
pub spec fn is_swaying(bridge: Bridge, knot: Size) -> Bool {
  x = bridge.knots.get(knot)?.place.x else return false
  (x - bridge.gorge.cliff_at(:west, ground_y).x).abs() > 2.0 * meter + 1e-9
    and (x - bridge.gorge.cliff_at(:east, ground_y).x).abs() > 2.0 * meter + 1e-9
}

// A way between two knots that's alive, and has at most this many recorded joins.
pub spec fn is_tie(bridge: Bridge, walk: [Size], from: Size, to: Size, joins: Int) -> Bool {
  is_walk(bridge.joins, walk)
    and (every knot in walk { bridge.is_alive(knot) })
    and walk[0] == from
    and walk[walk.size - 1] == to
    and walk.size - 1 <= joins
}

pub spec fn is_tied(bridge: Bridge, from: Size, to: Size, joins: Int) -> Bool {
  any walk: List<Size> { is_tie(bridge, walk, from, to, joins) }
}

// Whether `rail` is a living knot of this age or more, from 0.75 to 1.5 m higher than `knot`, at
// most 0.5 m to either side, and at most 16 joins away.
pub spec fn is_rail_of(bridge: Bridge, rail: Size, knot: Size, age: Int) -> Bool {
  upper = bridge.knots.get(rail)?.place else return false
  lower = bridge.knots.get(knot)?.place else return false
  bridge.is_alive(rail)
    and bridge.age_at(rail) >= age
    and 0.75 * meter - 1e-9 <= lower.y - upper.y <= 1.5 * meter + 1e-9
    and (lower.x - upper.x).abs() <= 0.5 * meter + 1e-9
    and is_tied(bridge, rail, knot, 16)
}

// Whether `hanger` is a living knot of a root from a bough, of this age or more, at least 2 m above
// the cliff tops, and at most 24 joins from `knot`.
pub spec fn is_hanger_of(bridge: Bridge, hanger: Size, knot: Size, age: Int) -> Bool {
  bridge.is_alive(hanger)
    and bridge.age_at(hanger) >= age
    and bridge.strands[bridge.knots[hanger].strand].bud is :west_bough | :east_bough
    and ground_y - bridge.knots[hanger].place.y >= 2.0 * meter - 1e-9
    and is_tied(bridge, hanger, knot, 24)
}

pub spec fn is_railed(bridge: Bridge, knot: Size, age: Int) -> Bool {
  any rail in 0..bridge.knots.size { is_rail_of(bridge, rail, knot, age) }
}

pub spec fn is_hung(bridge: Bridge, knot: Size, age: Int) -> Bool {
  any hanger in 0..bridge.knots.size { is_hanger_of(bridge, hanger, knot, age) }
}

// What a living knot bears, if its wood bears this much, and roots brace from this age.
pub spec fn limited(bridge: Bridge, knot: Size, wood: Int, age: Int) -> Int {
  if not is_swaying(bridge, knot) { return wood }
  if not is_railed(bridge, knot, age) { return min(wood, 60) }
  if is_hung(bridge, knot, age) { wood } else { min(wood, 100) }
}

// What each knot bears, given what its wood does, if roots brace from this age.
pub fn limit(bridge: Bridge, wood: [Size], least_age: Size) -> List<Size> {
  proved require wood.size == bridge.knots.size
  claim result.size == wood.size
  claim every knot in 0..result.size {
    result[knot]
      == if bridge.is_alive(knot) {
        limited(bridge, knot, wood[knot], least_age)
      } else {
        wood[knot]
      }
  }

  swaying = bridge.living_knots().filter(knot => sways(bridge, knot))
  prove every knot in 0..wood.size {
    swaying.has(knot) == (bridge.is_alive(knot) and is_swaying(bridge, knot))
  }

  var strengths: List<Size> = wood
  cap(edit strengths, unrailed(bridge, swaying, least_age), unrailed_limit)
  cap(edit strengths, unhung(bridge, swaying, least_age), unhung_limit)
  strengths
}

fn cap(edit strengths: List<Size>, knots: [Size], kilograms: Size) {
  claim strengths.size == old strengths.size
  claim every knot in 0..strengths.size {
    before = (old strengths)[knot]
    strengths[knot] == if knots.has(knot) { min(before, kilograms) } else { before }
  }

  for knot in knots { strengths[knot] = min(strengths[knot], kilograms) }
}

// How a knot stands for one kind of brace. One that's `young` is in place, and only needs time.
pub type Brace = needless | missing | young | sound

// How each knot of a path is braced, in the path's order.
pub data Bracing { rails: List<Brace>, hangers: List<Brace> }

spec fn brace_for(is_needed: Bool, does_hold: Bool, is_in_place: Bool) -> Brace {
  if not is_needed { return :needless }
  if does_hold { :sound } else if is_in_place { :young } else { :missing }
}

pub fn of_path(bridge: Bridge, path: [Size]) -> Bracing {
  claim result.rails.size == path.size and result.hangers.size == path.size

  // A brace holds from 3 years old, and is in place from 0. The claims spell those ages out, so
  // that they'd catch a slip in `bracing_age` or `any_age`.
  claim every i, knot in path {
    result.rails[i]
      == brace_for(is_swaying(bridge, knot), is_railed(bridge, knot, 3), is_railed(bridge, knot, 0))
  }

  claim every i, knot in path {
    result.hangers[i]
      == brace_for(is_swaying(bridge, knot), is_hung(bridge, knot, 3), is_hung(bridge, knot, 0))
  }

  swaying = path.filter(knot => sways(bridge, knot))
  no_rail = unrailed(bridge, swaying, bracing_age)
  no_hanger = unhung(bridge, swaying, bracing_age)
  Bracing {
    rails: braces_along(path, swaying, no_rail, unrailed(bridge, no_rail, any_age)),
    hangers: braces_along(path, swaying, no_hanger, unhung(bridge, no_hanger, any_age)),
  }
}

// `bare` has those of the unbraced knots that haven't even young wood in place.
fn braces_along(path: [Size], swaying: [Size], unbraced: [Size], bare: [Size]) -> List<Brace> {
  path.map(knot => {
    if not swaying.has(knot) { return Brace.needless }
    if bare.has(knot) { :missing } else if unbraced.has(knot) { :young } else { :sound }
  })
}

// The share of a span's swaying knots that are braced, rounded down. Every span has some that sway.
pub fn percent(braces: [Brace]) -> Int {
  100 * braces.count(brace => brace == :sound) / braces.count(brace => brace != :needless)
}

// The unbroken stretches of a path whose knots all have this brace.
pub fn stretches(path: [Size], braces: [Brace], brace: Brace) -> List<List<Size>> {
  var found = List<List<Size>>()
  for i, knot in path {
    if braces[i] != brace { continue }
    if i > 0 and braces[i - 1] == brace {
      found[found.size - 1].push(knot)
    } else {
      found.push([knot])
    }
  }

  found
}

fn sways(bridge: Bridge, knot: Size) -> Bool {
  claim result == is_swaying(bridge, knot)

  x = bridge.knots[knot].place.x
  Bank.all.all(
    bank => (x - bridge.gorge.cliff_at(bank, ground_y).x).abs() > steady_reach + rounding_error
  )
}

// Those of these knots that have no handrail of at least this age.
fn unrailed(bridge: Bridge, knots: [Size], least_age: Size) -> List<Size> {
  claim every knot: Size {
    result.has(knot) == (knots.has(knot) and not is_railed(bridge, knot, least_age))
  }

  neighbors = bridge.neighbors()
  var left: List<Size> = knots
  for rail in 0..bridge.knots.size {
    invariant every knot: Size {
      left.has(knot)
        == (knots.has(knot)
          and not any done in 0..rail { is_rail_of(bridge, done, knot, least_age) })
    }

    if not is_grown(bridge, rail, least_age) { continue }
    place = bridge.knots[rail].place

    // One search serves all the knots under a rail, and most knots have none under them.
    if not left.any(knot => is_over(place, bridge.knots[knot].place)) { continue }
    is_near = tied_to(bridge, neighbors, [rail], rail_joins)
    left.retain(knot => not (is_near[knot] and is_over(place, bridge.knots[knot].place)))
  }

  left
}

// Those of these knots that have no hanger of at least this age.
fn unhung(bridge: Bridge, knots: [Size], least_age: Size) -> List<Size> {
  claim every knot: Size {
    result.has(knot) == (knots.has(knot) and not is_hung(bridge, knot, least_age))
  }

  hangers = bridge.living_knots()
    .filter(knot => is_grown(bridge, knot, least_age) and is_aloft(bridge, knot))
  prove every hanger: Size {
    hangers.has(hanger) == (is_grown(bridge, hanger, least_age) and is_aloft(bridge, hanger))
  }

  is_near = tied_to(bridge, bridge.neighbors(), hangers, hanger_joins)
  prove every knot in 0..is_near.size { is_near[knot] == is_hung(bridge, knot, least_age) }
  knots.filter(knot => not is_near[knot])
}

// For each knot, whether it's at most this many joins from one of these.
fn tied_to(bridge: Bridge, neighbors: [List<Size>], starts: [Size], joins: u8) -> List<Bool> {
  proved require bridge.has_neighbors(neighbors)
    and every start in starts { bridge.is_alive(start) }
  claim result.size == bridge.knots.size
  claim every knot in 0..result.size {
    result[knot] == any start in starts { is_tied(bridge, start, knot, joins) }
  }

  prove every knot in 0..bridge.knots.size {
    is_within(neighbors, starts, joins, knot)
      == any start in starts { is_tied(bridge, start, knot, joins) }
  } by {
    finds_just_ties(bridge, neighbors, starts, joins, knot)
  }

  network.within(neighbors, starts, joins)
}

fn is_grown(bridge: Bridge, knot: Size, least_age: Size) -> Bool {
  bridge.is_alive(knot) and bridge.age_at(knot) >= least_age
}

// Whether `rail` is where a handrail for `foot` has to be.
fn is_over(rail: Point, foot: Point) -> Bool {
  lowest_rail - rounding_error <= foot.y - rail.y <= highest_rail + rounding_error
    and (foot.x - rail.x).abs() <= rail_reach + rounding_error
}

// Whether a knot is on a root from a bough, and high enough to hang from.
fn is_aloft(bridge: Bridge, knot: Size) -> Bool {
  not bridge.strands[bridge.knots[knot].strand].bud.is_on_ground
    and ground_y - bridge.knots[knot].place.y >= lowest_hanger - rounding_error
}
