// What each knot can bear. Wood gets stronger every year, and fused strands share a load.
import ./bridge { Bridge }

pub const kilograms_a_year = 3

// A graft helps the knots within a meter of it, along each of its strands.
const graft_reach = 4

// The load in kilograms for each of the bridge's knots.
pub fn of_knots(bridge: Bridge) -> List<Size> {
  claim result.size == bridge.knots.size
  claim every knot in 0..result.size { bridge.is_alive(knot) or result[knot] == 0 }

  partners = partners_of_knots(bridge)
  List.filled_by(bridge.knots.size, knot => strength(bridge, knot, partners[knot]))
}

fn strength(bridge: Bridge, knot: Size, partners: [Size]) -> Size {
  if not bridge.is_alive(knot) { return 0 }
  kilograms_a_year * (bridge.age_at(knot) + partners.sum(strand => Int(bridge.strands[strand].age)))
}

// For each knot, the other strands that share its load.
fn partners_of_knots(bridge: Bridge) -> List<List<Size>> {
  var partners = List.filled(bridge.knots.size, List<Size>())
  for join in bridge.joins {
    if not bridge.is_graft(join) { continue }
    lend(bridge, edit partners, bridge.knots[join.older].strand, join.newer)
    lend(bridge, edit partners, bridge.knots[join.newer].strand, join.older)
  }

  partners
}

// Makes `strand` a partner of the knots on both sides of a graft, as far as any break.
fn lend(bridge: Bridge, edit partners: List<List<Size>>, strand: Size, graft: Size) {
  for direction in [-1, 1] {
    for distance in 0..=graft_reach {
      knot = graft + direction * distance
      is_same_strand = bridge.knots.get(knot)?.strand == bridge.knots[graft].strand
      if not (is_same_strand and bridge.is_alive(knot)) { break }
      if not partners[knot].has(strand) { partners[knot].push(strand) }
    }
  }
}
