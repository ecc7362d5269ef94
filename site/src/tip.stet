// How a root's tip grows: it turns toward where it's led, sags, and fuses with older roots.
import json { Json }
import math { pi, tau }
import ./bridge { Bridge, are_close }
import ./gorge { Bud, meter }
import ./point { Point }

// The distance between knots. A root grows, and its overhang is counted, in these steps.
pub const step_length: F64 = meter / 4.0
pub const steps_in_a_season = 72

const sharpest_turn = 0.36
const steepest_climb = 0.62

// The arrow keys give exact ties, which mustn't be settled by how an angle was rounded.
const rounding_error = 1e-9

// At this overhang, a root's weight pulls on it as hard as the player does.
const limp_overhang = 15.0

// Two strands that run side by side are joined once in this many steps.
const graft_spacing = 4

// Each such join stands for the older strand's knots within this many steps of it.
const graft_cover = 8

pub type Ending = spent | rooted | drowned | strayed

// `overhang` is how far the tip is from support.
pub data Tip { place: Point, heading: F64, overhang: Size = 0, steps: Size = 0 }
pub Tip is Json

pub fn Tip.at_bud(bridge: Bridge, bud: Bud) -> Tip {
  Tip { place: bridge.gorge.place_of(bud), heading: if bud.bank == :west { 0.0 } else { pi } }
}

// Whether this tip is at the newest knot, and its steps count back from there to that strand's bud.
pub fn Tip.is_at_end_of(self, bridge: Bridge) -> Bool {
  newest = bridge.knots.last() else return false
  first = bridge.knots.get(bridge.knots.size - 1 - @steps) else return false
  @place == newest.place
    and first.is_on_tree
    and first.strand == newest.strand
    and @overhang <= @steps <= steps_in_a_season
}

pub fn sag(overhang: Size) -> F64 { (F64(overhang) / limp_overhang).powi(2) }

// A young root bends under a tip that rests on it, which counts as this much overhang.
table give(age: Size) -> Size {
  0..=1 => 5
  2     => 3
  3     => 1
  else  => 0
}

pub fn thickness(age: F64) -> F64 { 3.8 + 14.0 * age / (age + 12.0) }

pub fn Tip.can_climb(self) -> Bool { sag(@overhang) < steepest_climb }

// Why this tip can grow no more this season, if it can't.
pub fn Tip.ending(self, bridge: Bridge) -> Ending? {
  if @steps > 0 and bridge.gorge.bank_at(@place) is not none { return :rooted }
  if @place.y >= gorge.river_y { return :drowned }
  if not bridge.gorge.is_in_clearing(@place) { return :strayed }
  if @steps >= steps_in_a_season { :spent } else { none }
}

// This is 1 for east and -1 for west. A tip that hangs straight down faces the gorge's middle.
fn Tip.facing(self) -> F64 {
  across = @heading.cos()
  1.0.copysign(if across.abs() < rounding_error { gorge.middle - @place.x } else { across })
}

// The direction of the player's pull and the root's own weight together. A tip can't go straight
// up, so it then climbs the way that it faces.
fn Tip.pull(self, aim: F64) -> F64 {
  wanted = Point.at_angle(aim)
  down = max(wanted.y, -steepest_climb)
  side = if wanted.x.abs() < rounding_error { @facing() } else { wanted.x }
  Point((1.0 - down * down).sqrt().copysign(side), down + sag(@overhang)).angle()
}

// The shorter turn toward an angle. If that's right behind the tip, it turns over the top.
fn Tip.turn_toward(self, angle: F64) -> F64 {
  turn = (angle - @heading + pi).floor_mod(tau) - pi
  if pi - turn.abs() < rounding_error { -@facing() * pi } else { turn }
}

// Whether a tip at this place presses on a living knot from an earlier season. It reaches further
// than half the diagonal of a step, so a tip can't slip through a strand between two knots.
pub fn presses_on(bridge: Bridge, place: Point, knot: Size) -> Bool {
  // It presses on all such knots within a fifth of a meter, and on none that's too far to join.
  spec is_older_wood = bridge.is_alive(knot) and bridge.age_at(knot) > 0
  claim if is_older_wood and place.distance_to(bridge.knots[knot].place) <= 0.2 * meter { result }
  claim if result { is_older_wood and are_close(bridge.knots[knot].place, place) }

  age = bridge.age_at(knot)
  bridge.is_alive(knot)
    and age > 0
    and place.distance_to(bridge.knots[knot].place) <= 0.7 * step_length + thickness(F64(age)) / 2.0
}

fn pressed_knots(bridge: Bridge, place: Point) -> List<Size> {
  claim every knot in 0..bridge.knots.size { result.has(knot) == presses_on(bridge, place, knot) }
  claim every knot in result { knot < bridge.knots.size }

  List
    .filled_by(bridge.knots.size, knot => Size(knot))
    .filter(knot => presses_on(bridge, place, knot))
}

// Where the tip is after one more step toward the angle `aim`.
pub fn Tip.stepped(self, bridge: Bridge, aim: F64) -> Tip {
  claim result.steps == @steps + 1 and result.overhang <= @overhang + 1

  // Only wood that it presses on holds it up.
  claim result.overhang == @overhang + 1
    or any knot in 0..bridge.knots.size { presses_on(bridge, result.place, knot) }

  heading = @heading + @turn_toward(@pull(aim)).clamp(-sharpest_turn, sharpest_turn)
  exact = @place + Point.at_angle(heading) * step_length

  // Rounding keeps a saved game small.
  place = Point(exact.x.round_to(1), exact.y.round_to(1))
  var overhang = @overhang + 1
  for knot in pressed_knots(bridge, place) { overhang = min(overhang, give(bridge.age_at(knot))) }
  Tip { place, heading, overhang, steps: @steps + 1 }
}

// Whether two knots are at most two meters apart on one strand, which is alive all the way between.
pub spec fn are_one_stretch(bridge: Bridge, one: Size, other: Size) -> Bool {
  max(one, other) < bridge.knots.size
    and -8 <= one - other <= 8
    and every between in min(one, other)..=max(one, other) {
      bridge.is_alive(between) and bridge.knots[between].strand == bridge.knots[other].strand
    }
}

// Takes that step, and records it in the bridge.
pub fn Tip.grow(edit self, edit bridge: Bridge, aim: F64) {
  claim identical(bridge.strands, old bridge.strands) and bridge.has_living_tip()
  claim if (old self).is_at_end_of(old bridge) and old @steps < steps_in_a_season {
    @is_at_end_of(bridge)
  }

  claim bridge.has_grown_from(old bridge) and bridge.knots.size == old bridge.knots.size + 1

  // The tip is joined, within its last meter, to the wood around every knot that it presses on.
  claim every knot in 0..old bridge.knots.size {
    if presses_on(old bridge, @place, knot) {
      any join in bridge.joins {
        join.newer >= bridge.knots.size - min(4, @steps)
          and are_one_stretch(old bridge, join.older, knot)
      }
    }
  }

  // The new knot is joined to the one before it, and otherwise only to knots that it presses on.
  claim bridge.joins.get(old bridge.joins.size) is some(stem) and stem.older == stem.newer - 1
  claim every i in old bridge.joins.size..bridge.joins.size {
    bridge.joins[i].newer == old bridge.knots.size
      and (i == old bridge.joins.size or presses_on(old bridge, @place, bridge.joins[i].older))
  }

  self = @stepped(bridge, aim)
  first_recent = bridge.knots.size + 1 - min(graft_spacing, @steps)
  pressed = pressed_knots(bridge, @place)
  grafts = new_grafts(bridge, pressed, first_recent)
  bridge.extend(@place)
  fuse_with(edit bridge, grafts)

  prove every knot in pressed {
    any join in bridge.joins {
      join.newer >= first_recent and are_one_stretch(old bridge, join.older, knot)
    }
  }
}

// One pressed knot from each stretch of wood that no knot from `first_recent` on is joined to.
fn new_grafts(bridge: Bridge, pressed: [Size], first_recent: Int) -> List<Size> {
  proved require every knot in pressed { bridge.is_alive(knot) }
  claim every graft in result { pressed.has(graft) }
  claim every knot in pressed {
    (any graft in result { are_one_stretch(bridge, graft, knot) }) or any join in bridge.joins {
      join.newer >= first_recent and are_one_stretch(bridge, join.older, knot)
    }
  }

  recent = bridge.joins.filter(join => join.newer >= first_recent)
  var grafts = List<Size>()
  for knot in pressed {
    (first, last) = stretch_around(bridge, knot)
    is_joined =
      recent.any(join => first <= join.older <= last) or grafts.any(graft => first <= graft <= last)
    if not is_joined { grafts.push(knot) }
  }

  grafts
}

// The ends of the wood that goes on from a knot, for two meters each way or as far as any break.
fn stretch_around(bridge: Bridge, knot: Size) -> (Size, Size) {
  proved require bridge.is_alive(knot)
  claim result.0 <= knot <= result.1
  claim every other in result.0..=result.1 { are_one_stretch(bridge, other, knot) }

  strand = bridge.knots[knot].strand
  var first = knot, last = knot
  while knot - first < graft_cover and is_wood_of(bridge, strand, first - 1) { first -= 1 }
  while last - knot < graft_cover and is_wood_of(bridge, strand, last + 1) { last += 1 }
  (first, last)
}

fn is_wood_of(bridge: Bridge, strand: Size, knot: Int) -> Bool {
  bridge.knots.get(knot)?.strand == strand and bridge.is_alive(knot)
}

fn fuse_with(edit bridge: Bridge, grafts: [Size]) {
  claim identical(bridge.knots, old bridge.knots) and identical(bridge.strands, old bridge.strands)
  claim bridge.has_grown_from(old bridge)
  claim every i in old bridge.joins.size..bridge.joins.size {
    bridge.joins[i].newer == bridge.knots.size - 1 and grafts.has(bridge.joins[i].older)
  }

  claim every knot in grafts {
    any join in bridge.joins { join.older == knot and join.newer == bridge.knots.size - 1 }
  }

  for knot in grafts { bridge.fuse(knot) }
}
