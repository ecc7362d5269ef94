// What the player is told about the bridge: its strongest path, what holds that back, and what to
// do about it. This is only advice, and no rule of the game depends on it.
import ./bracing { Brace, Bracing, any_age, bracing_age, limited, stretches }
import ./bridge { Bridge }
import ./game { Game }
import ./route { Route, is_crossing }
import ./strength

// The strongest route, the knots on it that keep it from bearing more, and how it's braced. It
// has a need if a limit holds any of those knots below what its wood bears.
pub data Survey { route: Route, weakest_knots: List<Size>, bracing: Bracing, need: Need? }

pub type Part = handrail | hanger

// The part that a path lacks, and a knot in the midst of those that lack it.
pub data Need { part: Part, only_needs_time: Bool, knot: Size }

pub fn survey_of(game: Game) -> Survey? {
  claim terminates

  // A way over this season's own root isn't a span yet.
  claim if result is some(survey) {
    is_crossing(game.bridge, survey.route.knots)
      and every knot in survey.route.knots { game.bridge.age_at(knot) > 0 }
  }

  if game.tip is none {
    of_bridge(game.bridge)
  } else {
    of_bridge(game.bridge.without_new_growth())
  }
}

fn of_bridge(bridge: Bridge) -> Survey? {
  // So this season's root isn't taken for a brace that only needs time.
  proved require every knot in 0..bridge.knots.size {
    if bridge.is_alive(knot) { bridge.age_at(knot) > 0 }
  }

  wood = strength.of_wood(bridge)
  strengths = bracing.limit(bridge, wood, bracing_age)
  best = try route.strongest(bridge, strengths)
  weakest_knots = best.knots.filter(knot => strengths[knot] == best.strength)
  braced = bracing.of_path(bridge, best.knots)
  is_held = weakest_knots.any(knot => strengths[knot] < wood[knot])
  need = if is_held { some(need_of(bridge, wood, best, braced)) } else { none }
  Survey { route: best, weakest_knots, bracing: braced, need }
}

// What a path needs, given that a limit holds it back.
fn need_of(bridge: Bridge, wood: [Size], path: Route, braced: Bracing) -> Need {
  proved require wood.size == bridge.knots.size

  // The limit without a handrail is the lower, so a hanger helps only a path that's fully railed.
  is_railed = braced.rails.all(rail => rail is :needless | :sound)
  part: Part = if is_railed { :hanger } else { :handrail }
  braces = if is_railed { braced.hangers[..] } else { braced.rails[..] }

  worst: Brace = if braces.has(:missing) { :missing } else { :young }
  longest = stretches(path.knots, braces, worst).max_by(knots => knots.size)
    else panic("a limit holds only an unbraced knot")

  // Many paths tie at a limit, and young braces may be in place along another than this one.
  only_needs_time = worst == :young or would_bear_more(bridge, wood, path.strength)
  Need { part, only_needs_time, knot: longest[longest.size / 2] }
}

// Whether some way across would bear more than this, if every living root were old enough to brace.
fn would_bear_more(bridge: Bridge, wood: [Size], kilograms: Int) -> Bool {
  proved require wood.size == bridge.knots.size

  // This spells out `any_age` as 0, from which every living root braces.
  claim result == any walk: List<Size> {
    is_crossing(bridge, walk)
      and every knot in walk { limited(bridge, knot, wood[knot], 0) > kilograms }
  }

  route.route_for(bridge, bracing.limit(bridge, wood, any_age), kilograms + 1) is not none
}
