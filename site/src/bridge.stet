// The roots that have been grown. Each season's strand is a row of knots, and a join is recorded
// between each knot and the next, and wherever two strands have fused.
import json { Json }
import ./gorge { Bank, Bud, Gorge, meter }
import ./network { Access, Join, Mark, is_marked, is_walk, leads_back }
import ./point { Point }

// No join is longer than this, even between the middles of two thick roots.
pub const longest_join: F64 = 0.4 * meter

pub data Strand { bud: Bud, age: Size = 0 }

// `bank` is the one that the knot has rooted in, where someone could step on or off it.
pub data Knot { place: Point, strand: Size, is_on_tree: Bool = false, bank: Bank? = none }

// A knot is never removed, so it keeps its number. It's alive for as long as it has a lifeline,
// which is its first step toward a tree. A strand that's been cut keeps its number too.
pub type Bridge {
  pub readonly gorge: Gorge,
  pub readonly strands: List<Strand> = [],
  pub readonly knots: List<Knot> = [],
  pub readonly joins: List<Join> = [],
  lifelines: List<Mark?> = [],
  pub readonly cut_strands: List<Size> = [],
}
  claim @lifelines.size == @knots.size
  claim every knot in @knots { knot.strand < @strands.size }
  claim every join in @joins { join.older < join.newer < @knots.size }
  // A knot is on a tree only if it's at its strand's bud, and in a bank just if that's where it
  // lies.
  claim every knot in @knots {
    if knot.is_on_tree { knot.place == @gorge.place_of(@strands[knot.strand].bud) }
  }
  claim every knot in @knots { knot.bank == @gorge.bank_at(knot.place) }
  // No join leaps a gap.
  claim every join in @joins {
    are_close(@knots[join.older].place, @knots[join.newer].place)
  }
  // Each strand is one unbroken row of knots, of which just the first is on a tree.
  claim if @knots.size == 0 {
    @strands.size == 0
  } else {
    @knots[0].is_on_tree
      and @knots[0].strand == 0
      and @knots[@knots.size - 1].strand == @strands.size - 1
  }
  claim every knot in 1..@knots.size { @knots[knot].can_follow(@knots[knot - 1]) }
  // Every living knot is on a tree, or has a recorded join to a living knot that's nearer to one.
  claim every knot in 0..@knots.size {
    if @lifelines[knot] is some(mark) {
      if mark.steps == 0 {
        @knots[knot].is_on_tree
      } else {
        leads_back(@joins, @lifelines, knot, mark)
      }
    }
  }
  // No way to a tree has as many steps as there are knots.
  claim every lifeline in @lifelines {
    if lifeline is some(mark) { mark.steps < @knots.size }
  }
  claim every strand in @cut_strands { strand < @strands.size }
  // No knot of a cut strand is alive.
  // allow(slow-guard): one root grows a year, so a save that a browser can keep has few to cut.
  claim every knot in 0..@knots.size {
    if @cut_strands.has(@knots[knot].strand) { @lifelines[knot] is none }
  }

pub Strand is Json
pub Knot is Json
pub Bridge is Json { omits_defaults = true }

pub fn are_close(older: Point, newer: Point) -> Bool { newer.distance_to(older) <= longest_join }

fn Knot.can_follow(self, before: Knot) -> Bool {
  if @is_on_tree { return @strand - 1 == before.strand }
  @strand == before.strand and are_close(before.place, @place)
}

pub fn Bridge.new(gorge: Gorge) -> Bridge { Bridge { gorge } }

pub fn Bridge.is_alive(self, knot: Size) -> Bool { is_marked(@lifelines, knot) }

pub fn Bridge.living_knots(self) -> List<Size> {
  List.filled_by(@knots.size, knot => Size(knot)).filter(knot => @is_alive(knot))
}

// Splits knots that are in order into the unbroken lengths of each strand.
pub fn Bridge.pieces(self, knots: [Size]) -> List<List<Size>> {
  var pieces = List<List<Size>>()
  for i, knot in knots {
    follows_on =
      i > 0 and knots[i - 1] == knot - 1 and @knots[knot - 1].strand == @knots[knot].strand
    if follows_on { pieces[pieces.size - 1].push(knot) } else { pieces.push([knot]) }
  }

  pieces
}

pub fn Bridge.places_of(self, knots: [Size]) -> List<Point> {
  knots.map(knot => @knots[knot].place)
}

pub fn Bridge.age_at(self, knot: Size) -> Size { @strands[@knots[knot].strand].age }

// This counts cut strands too, whose records go on ageing.
pub fn Bridge.oldest_age(self) -> Size { @strands.first()?.age else 0 }

// The numbers of the strands that haven't been cut, oldest first.
pub fn Bridge.uncut_strands(self) -> List<Size> {
  List
    .filled_by(@strands.size, strand => Size(strand))
    .filter(strand => not @cut_strands.has(strand))
}

pub fn Bridge.oldest_uncut_age(self) -> Size {
  @strands[@uncut_strands().first() else return 0].age
}

// Whether this join is where two living strands have fused.
pub fn Bridge.is_graft(self, join: Join) -> Bool {
  @knots[join.older].strand != @knots[join.newer].strand
    and @is_alive(join.older)
    and @is_alive(join.newer)
}

// Whether these lists have, for each living knot, just the living knots that are joined to it.
pub spec fn Bridge.has_neighbors(self, neighbors: [List<Size>]) -> Bool {
  neighbors.size == @knots.size and every knot in 0..neighbors.size {
    every other: Size {
      neighbors[knot].has(other)
        == (@is_alive(knot) and @is_alive(other) and any join in @joins { join.links(knot, other) })
    }
  }
}

pub fn Bridge.neighbors(self) -> List<List<Size>> {
  claim @has_neighbors(result)

  var neighbors = List.filled(@knots.size, List<Size>())
  for number, join in @joins {
    invariant every knot in 0..neighbors.size {
      every other: Size {
        neighbors[knot].has(other)
          == (@is_alive(knot)
            and @is_alive(other)
            and any done in 0..number { @joins[done].links(knot, other) })
      }
    }

    if not (@is_alive(join.older) and @is_alive(join.newer)) { continue }
    neighbors[join.older].push(join.newer)
    neighbors[join.newer].push(join.older)
  }

  neighbors
}

// The way that sap takes from a tree to a living knot. These claims show that there always is one.
pub fn Bridge.sap_line(self, knot: Size) -> List<Size> {
  require @is_alive(knot)
  claim terminates
  claim is_walk(@joins, result) and every step in result { @is_alive(step) }
  claim @knots[result[0]].is_on_tree and result[result.size - 1] == knot

  network.walk_to(@joins, @lifelines, knot)
}

// Whether this has all of an earlier bridge as it was, and whatever has been added is alive.
pub spec fn Bridge.has_grown_from(self, before: Bridge) -> Bool {
  @gorge == before.gorge
    and @cut_strands == before.cut_strands
    and @knots.size >= before.knots.size
    and @joins.size >= before.joins.size
    and (every knot in 0..before.knots.size { identical(@knots[knot], before.knots[knot]) })
    and (every join in 0..before.joins.size { @joins[join] == before.joins[join] })
    and every knot in 0..@knots.size {
      @is_alive(knot) == (knot >= before.knots.size or before.is_alive(knot))
    }
}

// Starts a new strand.
pub fn Bridge.sprout(edit self, bud: Bud) {
  claim @strands == old @strands + [Strand { bud, age: 0 }]

  place = @gorge.place_of(bud)
  @knots.push(Knot { place, strand: @strands.size, is_on_tree: true, bank: @gorge.bank_at(place) })
  @strands.push(Strand { bud })
  @lifelines.push(Mark {})
}

pub fn Bridge.has_living_tip(self) -> Bool { @knots.size > 0 and @is_alive(@knots.size - 1) }

// Adds a knot to the end of the newest strand.
pub fn Bridge.extend(edit self, place: Point) {
  require @has_living_tip()
  require not place.x.is_nan() and not place.y.is_nan()
  require are_close(@knots[@knots.size - 1].place, place)

  tip = @knots.size - 1
  lifeline = @lifelines[tip] else panic("the tip is alive")
  @lifelines.push(Mark { previous: tip, join: @joins.size, steps: lifeline.steps + 1 })
  @knots.push(Knot { place, strand: @knots[tip].strand, bank: @gorge.bank_at(place) })
  @joins.push(Join { older: tip, newer: tip + 1 })
}

// Records that the newest knot has fused with an older one.
pub fn Bridge.fuse(edit self, older: Size) {
  require older < @knots.size - 1
  require are_close(@knots[older].place, @knots[@knots.size - 1].place)

  @joins.push(Join { older, newer: @knots.size - 1 })
}

// A way from a tree that's alive, and all above the flood.
pub spec fn Bridge.is_dry_line(self, walk: [Size], flood_y: F64) -> Bool {
  is_walk(@joins, walk)
    and (every knot in walk { @is_alive(knot) and @knots[knot].place.y < flood_y })
    and @knots[walk[0]].is_on_tree
}

// The flood takes every knot that it reaches, and whatever then has no way to a tree.
pub fn Bridge.flood(edit self, flood_y: F64) {
  claim never panics
  claim identical(self, Bridge { ..old self, lifelines: @lifelines })

  // Nothing survives under water, and nothing comes back to life.
  claim every knot in 0..@knots.size {
    if @is_alive(knot) { (old self).is_alive(knot) and @knots[knot].place.y < flood_y }
  }

  // No root is lost while it has a dry way to either tree.
  claim every walk: List<Size> {
    if (old self).is_dry_line(walk, flood_y) {
      every knot in walk { @is_alive(knot) }
    }
  }

  access =
    List.filled_by(@knots.size, knot => @access_for_sap(knot, @knots[knot].place.y < flood_y))
  marks = network.explore(@joins, access)
  prove every walk: List<Size> {
    if @is_dry_line(walk, flood_y) {
      every knot in walk { is_marked(marks, knot) }
    }
  } by {
    network.marks_cover(@joins, access, marks, walk)
  }

  @lifelines = marks
}

// A way from a tree that's alive, and keeps off this strand.
pub spec fn Bridge.is_line_without(self, walk: [Size], strand: Size) -> Bool {
  is_walk(@joins, walk)
    and (every knot in walk { @is_alive(knot) and @knots[knot].strand != strand })
    and @knots[walk[0]].is_on_tree
}

// Takes away a whole strand, and whatever then has no way to a tree.
pub fn Bridge.cut(edit self, strand: Size) {
  require strand < @strands.size
  claim identical(self, Bridge { ..old self, lifelines: @lifelines, cut_strands: @cut_strands })
  claim @cut_strands == old @cut_strands + [strand]

  // Nothing comes back to life, and no other wood is lost while it has a way to either tree.
  claim every knot in 0..@knots.size {
    if @is_alive(knot) { (old self).is_alive(knot) }
  }

  claim every walk: List<Size> {
    if (old self).is_line_without(walk, strand) {
      every knot in walk { @is_alive(knot) }
    }
  }

  access = List.filled_by(@knots.size, knot => @access_for_sap(knot, @knots[knot].strand != strand))
  @lifelines = network.explore(@joins, access)
  @cut_strands.push(strand)
}

fn Bridge.access_for_sap(self, knot: Size, is_spared: Bool) -> Access {
  if not (@is_alive(knot) and is_spared) { return :closed }
  if @knots[knot].is_on_tree { :start } else { :open }
}

// The bridge as it would be if this season's root had died.
pub fn Bridge.without_new_growth(self) -> Bridge {
  claim identical(result, Bridge { ..self, lifelines: result.lifelines })
  claim every knot in 0..@knots.size {
    if result.is_alive(knot) { @is_alive(knot) and @age_at(knot) > 0 }
  }

  access = List.filled_by(@knots.size, knot => @access_for_sap(knot, @age_at(knot) > 0))
  Bridge { ..self, lifelines: network.explore(@joins, access) }
}

pub fn Bridge.add_a_year(edit self) {
  claim identical(self, Bridge { ..old self, strands: @strands })
  claim @strands.size == old @strands.size
  claim every i in 0..@strands.size {
    @strands[i].age == (old @strands)[i].age + 1 and @strands[i].bud == (old @strands)[i].bud
  }

  for edit strand in @strands { strand.age += 1 }
}
