// What the page says about the season.
import ./bracing { unhung_limit, unrailed_limit }
import ./bridge { Bridge }
import ./game { Game, Report }
import ./gorge { Gorge, meter }
import ./phase { Phase }
import ./survey { Part, Survey }
import ./tip { Ending, step_length }
import ./villagers { Villager }

pub fn length_of(steps: Int) -> Text { "{(F64(steps) * step_length / meter).to_fixed(1)} m" }

// The line under the picture.
pub fn status(game: Game, phase: Phase, survey: Survey?, has_lost_bridge: Bool) -> Text {
  match phase {
    :growing if has_lost_bridge => "Your saved bridge couldn't be read, so this is a new one."
    :growing => advice(game, survey)
    :monsoon(interlude) => monsoon(game, interlude.report)
    :crossing(interlude) => crossing(interlude.report)
    :finale => "The whole village has crossed. The bridge will go on growing long after you."
  }
}

fn advice(game: Game, survey: Survey?) -> Text {
  match game.tip {
    some(tip) if tip.can_climb() =>
      "Hold to grow, and let go to think. Aim a little high, since the root will sag."
    some(_) if game.is_first_root() =>
      "It droops, as a first root must. Next year’s can lean on it."
    some(_) => "The tip is drooping. Press it against an older root to hold it up."
    none if game.is_first_root() => "Press a glowing bud, and lead its root out over the river."
    none if hangs_low(game, survey) =>
      "The span dips under a flood mark. Lead the next root over it, higher up."
    none if survey?.need is some(need) => bracing_advice(need.part, need.only_needs_time)
    none if survey is not none =>
      "Weave a new root through the weakest stretch. Fused roots share the load."
    none => "Lead a new root along the old ones, and it will reach further. Use both trees."
  }
}

table bracing_advice(part: Part, only_needs_time: Bool) -> Str {
  :handrail | false => "Grow a handrail: lead a root along the band, and dip to touch the path every 3 m."
  :handrail | true  => "The handrail is in place, and only needs time. It holds at three years old."
  :hanger   | false => "Grow a hanger: lead a root out high from a bough, then drop it to the path at the arrows."
  :hanger   | true  => "The hanger is in place, and only needs time. It holds at three years old."
}

pub table weak_label(need: Part?) -> Str {
  some(:handrail) => "Needs a handrail"
  some(:hanger)   => "Needs a hanger"
  none            => "Weakest"
}

// Whether the next great flood would cut the strongest route.
fn hangs_low(game: Game, survey: Survey?) -> Bool {
  land = game.bridge.gorge
  flood_y = land.flood_y(land.next_great_flood(game.years_passed))
  (survey?.route.knots else []).any(knot => game.bridge.knots[knot].place.y >= flood_y)
}

pub fn needs_of(villager: Villager) -> Text? {
  if villager.kilograms > unhung_limit { return "needs a handrail and hangers" }
  if villager.kilograms > unrailed_limit { "needs a handrail" } else { none }
}

// This year's flood, and the next great one if that's later, each with the years passed by then.
pub fn flood_warnings(gorge: Gorge, years_passed: Size) -> List<(Size, Text)> {
  great = gorge.next_great_flood(years_passed)
  if great == years_passed { return [(great, "Great flood!")] }
  [(years_passed, "Next flood"), (great, "Year {great + 1} flood")]
}

table ending_words(ending: Ending?) -> Str {
  some(:spent)   => "The root has grown all it can."
  some(:rooted)  => "The root takes hold in the bank."
  some(:drowned) => "The root trails in the river."
  some(:strayed) => "The root winds itself into the trees."
  none           => "The rains come."
}

// `game` is as the report's season left it.
fn monsoon(game: Game, report: Report) -> Text {
  rise = game.bridge.gorge.flood_meters(game.years_passed - 1)
  taken = if report.swept_knots.is_empty() {
    "nothing"
  } else {
    "{length_of(report.swept_knots.size)} of root"
  }

  "{ending_words(report.ending)} The flood rises {rise.to_fixed(1)} m, and takes {taken}."
}

fn crossing(report: Report) -> Text {
  names = report.walkers.map(walker => "{walker.label} ({walker.kilograms} kg)")
  verb = if names.size == 1 { "sets out" } else { "go one at a time" }
  strength = report.route?.strength else 0
  "{listed(names)} {verb} along the strongest path, which bears {strength} kg."
}

// As in "A, B and C".
fn listed(names: [Text]) -> Text {
  if names.size <= 2 { return names.join(" and ") }
  "{names[..names.size - 1].join(", ")} and {names[names.size - 1]}"
}

pub fn summary(bridge: Bridge) -> Text {
  roots = bridge.uncut_strands().size.with_noun("root", "roots")
  length = length_of(bridge.living_knots().count(knot => not bridge.knots[knot].is_on_tree))
  grafts = bridge.joins.count(join => bridge.is_graft(join)).with_noun("place", "places")
  "{roots}, with {length} of living wood, fused in {grafts}."
}
