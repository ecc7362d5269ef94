// What each knot can bear. Wood gets stronger every year, and fused strands share a load where they
// lie side by side. Where the bridge sways, it bears less unless it's braced.
import ./bracing { bracing_age, is_hung, is_railed, is_swaying, limited }
import ./bridge { Bridge, are_close }
import ./gorge { meter }
import ./network { Join }

part proofs/strength

pub const kilograms_a_year = 3

// A graft can help the knots within a meter of it, along each of its strands.
const graft_reach = 4

// Whether two knots are at most four steps apart on one strand, which is alive from one to the
// other.
pub spec fn are_within_a_meter(bridge: Bridge, graft: Int, knot: Int) -> Bool {
  0 <= graft < bridge.knots.size
    and 0 <= knot < bridge.knots.size
    and -4 <= knot - graft <= 4
    and every between in min(graft, knot)..=max(graft, knot) {
      bridge.is_alive(between) and bridge.knots[between].strand == bridge.knots[graft].strand
    }
}

// Whether this join fuses a living knot of another strand to this knot's, within a meter of it.
pub spec fn fuses(bridge: Bridge, join: Join, strand: Int, knot: Int) -> Bool {
  older = bridge.knots.get(join.older) else return false
  newer = bridge.knots.get(join.newer) else return false
  older.strand != newer.strand
    and bridge.is_alive(join.older)
    and bridge.is_alive(join.newer)
    and ((older.strand == strand and are_within_a_meter(bridge, join.newer, knot))
      or (newer.strand == strand and are_within_a_meter(bridge, join.older, knot)))
}

pub spec fn is_fused(bridge: Bridge, strand: Int, knot: Int) -> Bool {
  any join in bridge.joins { fuses(bridge, join, strand, knot) }
}

// Whether a strand has a living knot within 0.4 m of this one, in a straight line.
pub spec fn lies_beside(bridge: Bridge, strand: Int, knot: Int) -> Bool {
  place = bridge.knots.get(knot)?.place else return false
  any other in 0..bridge.knots.size {
    bridge.is_alive(other)
      and bridge.knots[other].strand == strand
      and place.distance_to(bridge.knots[other].place) <= 0.4 * meter
  }
}

pub spec fn is_partner(bridge: Bridge, strand: Int, knot: Int) -> Bool {
  is_fused(bridge, strand, knot) and lies_beside(bridge, strand, knot)
}

// The ages of this knot's partners, added up.
pub spec fn lent_years(bridge: Bridge, knot: Int) -> Int {
  range_list(0, bridge.strands.size)
    .sum(strand => if is_partner(bridge, strand, knot) { age_of(bridge, strand) } else { 0 })
}

pub spec fn age_of(bridge: Bridge, strand: Int) -> Int { bridge.strands.get(strand)?.age else 0 }

// The load in kilograms for each of the bridge's knots.
pub fn of_knots(bridge: Bridge) -> List<Size> {
  claim result.size == bridge.knots.size
  claim every knot in 0..result.size { bridge.is_alive(knot) or result[knot] == 0 }

  // A living knot bears what its wood does, within the limit that its bracing sets.
  claim every knot in 0..result.size {
    wood = 3 * (bridge.age_at(knot) + lent_years(bridge, knot))
    if bridge.is_alive(knot) { result[knot] == limited(bridge, knot, wood, 3) }
  }

  // Bracing never makes a knot bear more than its wood does.
  claim every knot in 0..result.size { result[knot] <= of_wood(bridge)[knot] }

  // No swaying knot bears over 60 kg without a handrail, or over 100 kg without a hanger too.
  claim every knot in 0..result.size {
    if is_swaying(bridge, knot) {
      (result[knot] <= 60 or is_railed(bridge, knot, 3))
        and (result[knot] <= 100 or is_hung(bridge, knot, 3))
    }
  }

  bracing.limit(bridge, of_wood(bridge), bracing_age)
}

// What each knot's wood would bear if nothing swayed.
pub fn of_wood(bridge: Bridge) -> List<Size> {
  claim result.size == bridge.knots.size
  claim every knot in 0..result.size { bridge.is_alive(knot) or result[knot] == 0 }

  // Living wood bears 3 kg for each year of its own strand, and of each partner, counted once.
  claim every knot in 0..result.size {
    if bridge.is_alive(knot) {
      result[knot] == 3 * (bridge.age_at(knot) + lent_years(bridge, knot))
    }
  }

  // Where a root hangs alone, it bears no more than its own years allow, however it's joined.
  claim every knot in 0..result.size {
    result[knot] <= 3 * bridge.age_at(knot) or any strand in 0..bridge.strands.size {
      strand != bridge.knots[knot].strand and lies_beside(bridge, strand, knot)
    }
  }

  partners = partners_of_knots(bridge)
  prove every knot in 0..partners.size {
    partners[knot].sum(strand => Int(bridge.strands[strand].age)) == lent_years(bridge, knot)
  } by {
    adds_each_once(bridge, partners[knot])
    sum_same(
      range_list(0, bridge.strands.size),
      strand => listed_age(bridge, partners[knot], strand),
      strand => if is_partner(bridge, strand, knot) { age_of(bridge, strand) } else { 0 },
    )
  }

  List.filled_by(bridge.knots.size, knot => strength(bridge, knot, partners[knot]))
}

fn strength(bridge: Bridge, knot: Size, partners: [Size]) -> Size {
  if not bridge.is_alive(knot) { return 0 }
  kilograms_a_year * (bridge.age_at(knot) + partners.sum(strand => Int(bridge.strands[strand].age)))
}

// For each knot, the other strands that share its load.
fn partners_of_knots(bridge: Bridge) -> List<List<Size>> {
  claim result.size == bridge.knots.size and every strands in result { has_no_repeats(strands) }
  claim every knot in 0..result.size {
    every strand: Size { result[knot].has(strand) == is_partner(bridge, strand, knot) }
  }

  wood = wood_of_strands(bridge)
  var partners = List.filled(bridge.knots.size, List<Size>())
  for number, join in bridge.joins {
    invariant every knot in 0..partners.size {
      every strand: Size {
        partners[knot].has(strand)
          == (lies_beside(bridge, strand, knot)
            and any done in 0..number { fuses(bridge, bridge.joins[done], strand, knot) })
      }
    }

    if not bridge.is_graft(join) { continue }
    lend(bridge, wood, edit partners, join.older, join.newer, -1)
    lend(bridge, wood, edit partners, join.older, join.newer, 1)
    lend(bridge, wood, edit partners, join.newer, join.older, -1)
    lend(bridge, wood, edit partners, join.newer, join.older, 1)
  }

  partners
}

// For each strand, its living knots.
fn wood_of_strands(bridge: Bridge) -> List<List<Size>> {
  claim is_all_wood(bridge, result)

  var wood = List.filled(bridge.strands.size, List<Size>())
  for knot in 0..bridge.knots.size {
    if bridge.is_alive(knot) { wood[bridge.knots[knot].strand].push(knot) }
  }

  wood
}

// Makes the strand that `lender` is on a partner of the knots on one side of a graft, as far as any
// break, wherever it lies beside them.
fn lend(
  bridge: Bridge,
  wood: [List<Size>],
  edit partners: List<List<Size>>,
  lender: Size,
  graft: Size,
  direction: Int,
) {
  proved require partners.size == bridge.knots.size and is_all_wood(bridge, wood)
  proved require lender < bridge.knots.size and graft < bridge.knots.size
  proved require direction == 1 or direction == -1
  proved require every strands in partners { has_no_repeats(strands) }
  claim partners.size == old partners.size and every strands in partners { has_no_repeats(strands) }
  claim every knot in 0..partners.size {
    strand = bridge.knots[lender].strand
    is_helped = away_from(graft, knot, direction) >= 0
      and are_within_a_meter(bridge, graft, knot)
      and lies_beside(bridge, strand, knot)
    has_gained(partners[knot], (old partners)[knot], strand, is_helped)
  }

  strand = bridge.knots[lender].strand
  for distance in 0..=graft_reach {
    invariant distance == 0
      or are_within_a_meter(
        bridge,
        graft,
        if direction == 1 { graft + distance - 1 } else { graft - distance + 1 },
      )
    invariant every knot in 0..partners.size {
      is_helped = 0 <= away_from(graft, knot, direction) < distance
        and are_within_a_meter(bridge, graft, knot)
        and lies_beside(bridge, strand, knot)
      has_gained(partners[knot], (old partners)[knot], strand, is_helped)
    }

    knot = graft + direction * distance
    is_same_strand = bridge.knots.get(knot)?.strand == bridge.knots[graft].strand
    if not (is_same_strand and bridge.is_alive(knot)) { break }
    if partners[knot].has(strand) { continue }

    // Where two strands run together, the wood beside a knot is as far from the graft as it is. So
    // looking there first saves most searches.
    is_beside = is_wood_beside(bridge, strand, lender + distance, knot)
      or is_wood_beside(bridge, strand, lender - distance, knot)
      or wood[strand].any(other => are_close(bridge.knots[other].place, bridge.knots[knot].place))
    if is_beside { partners[knot].push(strand) }
  }
}

// Whether `other` is a living knot of this strand, within 0.4 m of `knot`.
fn is_wood_beside(bridge: Bridge, strand: Size, other: Int, knot: Size) -> Bool {
  bridge.knots.get(other)?.strand == strand
    and bridge.is_alive(other)
    and are_close(bridge.knots[other].place, bridge.knots[knot].place)
}
