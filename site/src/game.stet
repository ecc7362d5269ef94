// A whole game: a root grows, the year turns, and the villagers see whether they can cross.
import json { Json }
import ./bracing { is_hung, is_railed, is_swaying }
import ./bridge { Bridge, Strand }
import ./gorge { Bud, Gorge }
import ./point { Point }
import ./route { Route, bears, is_crossing, is_shortest }
import ./strength
import ./tip { Ending, Tip }
import ./villagers { Villager }

// No real game comes near this many years, and no tip turns through this many radians.
const largest_saved_number = 1e9

pub type Game {
  pub readonly bridge: Bridge,
  // This season's root, once it has sprouted.
  pub readonly tip: Tip? = none,
  pub readonly years_passed: Size = 0,
  // The year in which each villager crossed. They go in order, since the lightest is first.
  pub readonly crossing_years: List<Size> = [],
  // The year in which the last villager crossed, unless that was before bridges needed bracing.
  pub readonly braced_finish: Size? = none,
}
  claim @tip is none or @bridge.has_living_tip()
  // The tip is at the end of the newest strand, which has grown no more than a season allows.
  claim if @tip is some(tip) { tip.is_at_end_of(@bridge) }
  // No strand is older than the game, and no two sprouted in the same year.
  claim every strand in @bridge.strands { strand.age <= @years_passed }
  claim every i in 1..@bridge.strands.size { @bridge.strands[i].age < @bridge.strands[i - 1].age }
  claim (@tip is not none) == (@bridge.strands.last()?.age == 0)
  // Each villager has crossed at most once, in turn, in a year that has ended and that had a root.
  claim @crossing_years.size <= Villager.all.size
  claim every i in 1..@crossing_years.size { @crossing_years[i - 1] <= @crossing_years[i] }
  claim every year in @crossing_years {
    @years_passed - @bridge.oldest_age() < year <= @years_passed
  }
  claim @braced_finish is none or @braced_finish == @crossing_years.get(Villager.all.size - 1)

pub Game is Json

// What happened as a season ended.
pub data Report { ending: Ending?, swept_knots: List<Size>, route: Route?, walkers: List<Villager> }

pub fn Game.new(gorge: Gorge) -> Game { Game { bridge: Bridge(gorge) } }

// Reading JSON checks the claims. This also refuses numbers that are too large to work with.
pub fn Game.from_save(text: Str) -> Game? {
  game = try json.try_decode<Game>(text)
  heading = game.tip?.heading else 0.0
  if max(F64(game.years_passed), heading.abs()) <= largest_saved_number { game } else { none }
}

pub fn Game.ending(self) -> Ending? { (try @tip).ending(@bridge) }

// Whether this season's root, sprouted or not, is the first, or all those before it have been cut.
pub fn Game.is_first_root(self) -> Bool { @bridge.oldest_uncut_age() == 0 }

// The year in which the last villager crossed.
pub fn Game.finishing_year(self) -> Size? { @crossing_years.get(Villager.all.size - 1) }

// Grows this season's root by a step, toward the angle `aim`. Its first step is from `bud`.
pub fn Game.grow(edit self, bud: Bud, aim: F64) {
  claim terminates

  // No time passes within a season.
  claim @years_passed == old @years_passed and @crossing_years == old @crossing_years
  claim @braced_finish == old @braced_finish
  claim every i, strand in old @bridge.strands { @bridge.strands.get(i) == strand }

  // Nothing that was there moves, comes apart, dies or comes back to life.
  claim @bridge.has_grown_from(old @bridge)

  // A root starts at the chosen bud, and gains a knot with each call, until it has ended.
  claim if old @tip is none {
    @bridge.strands == old @bridge.strands + [Strand { bud, age: 0 }]
      and @bridge.knots.size == old @bridge.knots.size + 2
  } else if (old self).ending() is none {
    @bridge.strands == old @bridge.strands and @bridge.knots.size == old @bridge.knots.size + 1
  } else {
    identical(self, old self)
  }

  if @tip is none { @bridge.sprout(bud) }
  var tip = @tip else Tip.at_bud(@bridge, bud)
  if tip.ending(@bridge) is none { tip.grow(edit @bridge, aim) }
  @tip = tip
}

// Cuts a root away, which can't be done once this season's has sprouted.
pub fn Game.cut(edit self, strand: Size) {
  require @tip is none and strand < @bridge.strands.size
  claim terminates

  // Cutting passes no year, ages no root and undoes no crossing. This year's root can still grow.
  claim @years_passed == old @years_passed and identical(@bridge.strands, old @bridge.strands)
  claim @crossing_years == old @crossing_years and @braced_finish == old @braced_finish
  claim @tip is none

  // The whole root goes, and no other is cut. No knot or join moves, or comes back to life.
  claim @bridge.cut_strands == old @bridge.cut_strands + [strand]
  claim identical(@bridge.knots, old @bridge.knots) and identical(@bridge.joins, old @bridge.joins)
  claim @bridge.gorge == old @bridge.gorge
  claim every knot in 0..@bridge.knots.size {
    if @bridge.is_alive(knot) {
      (old @bridge).is_alive(knot) and @bridge.knots[knot].strand != strand
    }
  }

  // Other wood dies only if that was its last way to a tree.
  claim every walk: List<Size> {
    if (old @bridge).is_line_without(walk, strand) {
      every knot in walk { @bridge.is_alive(knot) }
    }
  }

  @bridge.cut(strand)
}

// In any bridge, a knot of a cut root bears nothing, lends nothing, braces nothing and ties no
// brace on, and no tip presses on it.
pub proof fn cut_root_does_nothing(bridge: Bridge, cut: Size, other: Size, place: Point, age: Int) {
  require cut < bridge.knots.size and bridge.cut_strands.has(bridge.knots[cut].strand)
  claim if strength.of_knots(bridge) returns strengths { strengths[cut] == 0 }
  claim not strength.is_partner(bridge, bridge.knots[cut].strand, other)
  claim not bracing.is_rail_of(bridge, cut, other, age)
  claim not bracing.is_hanger_of(bridge, cut, other, age)
  claim every walk: List<Size> {
    if walk.has(cut) { not bracing.is_tie(bridge, walk, walk[0], other, walk.size) }
  }

  claim not tip.presses_on(bridge, place, cut)
}

// The roots that were cut when a game was saved are cut when it's read.
pub proof fn cuts_are_saved(game: Game) {
  claim if Game.from_save(json.encode(game)) is some(saved) {
    saved.bridge.cut_strands == game.bridge.cut_strands
  }
}

pub fn Game.end_season(edit self) -> Report {
  claim terminates

  // Each season adds exactly one year to every strand.
  claim @years_passed == old @years_passed + 1 and @bridge.strands.size == old @bridge.strands.size
  claim every i, strand in old @bridge.strands { @bridge.strands[i].age == strand.age + 1 }

  // No knot or join is added, lost or moved, and the next root starts afresh.
  claim identical(@bridge.knots, old @bridge.knots) and identical(@bridge.joins, old @bridge.joins)
  claim every i, strand in old @bridge.strands { @bridge.strands[i].bud == strand.bud }
  claim @bridge.gorge == old @bridge.gorge and @tip is none
  claim @bridge.cut_strands == old @bridge.cut_strands

  // The report has just the knots that died this year, each once and in order.
  claim every knot: Size {
    result.swept_knots.has(knot) == ((old @bridge).is_alive(knot) and not @bridge.is_alive(knot))
  }

  claim every i in 1..result.swept_knots.size { result.swept_knots[i - 1] < result.swept_knots[i] }

  // The year's flood takes just the roots that are low, or that it cuts off from both trees.
  spec flood_y = (old @bridge).gorge.flood_y(old @years_passed)
  claim every knot in 0..@bridge.knots.size {
    if @bridge.is_alive(knot) {
      (old @bridge).is_alive(knot) and @bridge.knots[knot].place.y < flood_y
    }
  }

  claim every walk: List<Size> {
    if (old @bridge).is_dry_line(walk, flood_y) {
      every knot in walk { @bridge.is_alive(knot) }
    }
  }

  // The villagers' route is continuous, and no way across is stronger.
  claim if result.route is some(route) {
    is_crossing(@bridge, route.knots)
      and bears(strength.of_knots(@bridge), route.knots, route.strength)
  }

  claim every walk: List<Size> {
    if is_crossing(@bridge, walk) {
      result.route is some(route)
        and not bears(strength.of_knots(@bridge), walk, route.strength + 1)
    }
  }

  // Nobody steps on a root that's been cut.
  claim if result.route is some(route) {
    every knot in route.knots { not @bridge.cut_strands.has(@bridge.knots[knot].strand) }
  }

  // Of the ways that are as strong, none has fewer steps.
  claim if result.route is some(route) { is_shortest(@bridge, strength.of_knots(@bridge), route) }

  // Nobody steps on a knot that's too weak for them, or gets over in any other way.
  claim every walker in result.walkers {
    result.route is some(route) and bears(strength.of_knots(@bridge), route.knots, walker.kilograms)
  }

  // Where the bridge sways, the three heaviest step only where it's railed, and Kynsai only where
  // it's hung too.
  claim if result.route is some(route) {
    every walker in result.walkers {
      every knot in route.knots {
        if is_swaying(@bridge, knot) and walker is :teacher | :farmer | :mason {
          is_railed(@bridge, knot, 3) and (walker != :mason or is_hung(@bridge, knot, 3))
        }
      }
    }
  }

  claim @crossing_years.size == old @crossing_years.size + result.walkers.size

  // The walkers are the next in line, and are recorded under this year. Earlier crossings stand.
  claim every turn, walker in result.walkers {
    Int(walker) == old @crossing_years.size + turn and @crossing_years[Int(walker)] == @years_passed
  }

  claim every i, year in old @crossing_years { @crossing_years[i] == year }

  // Nobody is kept waiting by a bridge that would bear them.
  claim every villager: Villager {
    if Int(villager) >= old @crossing_years.size and result.route is some(route) {
      result.walkers.has(villager) == (villager.kilograms <= route.strength)
    }
  }

  // A game gets its time as it's finished, so one that was finished before bracing never has one.
  claim if (old self).finishing_year() is none {
    @braced_finish == @finishing_year()
  } else {
    @braced_finish == old @braced_finish
  }

  ending = @ending()
  @tip = none
  were_alive = @bridge.living_knots()
  @bridge.flood(@bridge.gorge.flood_y(@years_passed))
  @bridge.add_a_year()
  @years_passed += 1

  best = route.strongest(@bridge, strength.of_knots(@bridge))
  walkers = borne_by(best?.strength else 0, @crossing_years.size)
  @crossing_years.grow_by(walkers.size, @years_passed)
  if walkers.has(:mason) { @braced_finish = @years_passed }
  swept_knots = were_alive.filter(knot => not @bridge.is_alive(knot))
  Report { ending, swept_knots, route: best, walkers }
}

// Those who are still waiting, and weigh no more than this.
fn borne_by(kilograms: Int, crossed_count: Size) -> List<Villager> {
  Villager.all.filter(one => Int(one) >= crossed_count and one.kilograms <= kilograms)
}
