// Draws one frame of everything that moves, over the scenery.
import browser
import ./art/ages
import ./art/braces
import ./art/guides
import ./art/pen { Pen }
import ./art/people
import ./art/roots
import ./art/weather
import ./bracing { Brace }
import ./gorge { height, river_y, width }
import ./interlude { Interlude, pose_of }
import ./legend
import ./play
import ./point { Point }
import ./survey { Survey }
import ./villagers { Villager }
import ./words

// `seconds` moves the water, the mist and the birds.
pub fn draw(pen: Pen, seconds: F64) {
  pen.clear_rect(0, 0, width, height)
  weather.birds(pen, seconds)
  weather.mist(pen, seconds)
  if legend.is_showing { weather.dusk(pen, seconds) }

  match play.phase {
    :growing => draw_growing_season(pen, seconds)
    :monsoon(interlude) => draw_monsoon(pen, interlude, seconds)
    :crossing(interlude) => draw_crossing(pen, interlude, seconds)
    :finale => draw_finale(pen, seconds)
  }

  for villager in Villager.all {
    people.draw(pen, villager, pose_of(villager, play.game, play.interlude))
  }
}

fn draw_roots(pen: Pen, knots: [Size], years_back: F64 = 0.0) {
  if legend.is_showing {
    ages.draw(pen, play.game.bridge, knots, legend.picked)
  } else {
    roots.draw(pen, play.game.bridge, knots, years_back: years_back)
  }
}

// The village looks back at the bridge by lantern light.
fn draw_finale(pen: Pen, seconds: F64) {
  draw_roots(pen, play.game.bridge.living_knots())
  weather.river(pen, river_y, legend.is_showing, seconds)
  for villager in [Villager.child, Villager.teacher, Villager.mason] {
    people.lantern(pen, pose_of(villager, play.game, none).place, seconds)
  }
}

fn draw_monsoon(pen: Pen, interlude: Interlude, seconds: F64) {
  bridge = play.game.bridge
  swept = interlude.report.swept_knots
  aftermath = interlude.aftermath()
  if aftermath == 0.0 {
    draw_roots(pen, (bridge.living_knots() + swept).sorted(), years_back: 1.0)
  } else {
    draw_roots(pen, bridge.living_knots(), years_back: 1.0 - aftermath)
    pen.save()
    pen.translate(0, 150.0 * aftermath)
    pen.global_alpha = 1.0 - aftermath
    draw_roots(pen, swept, years_back: 1.0)
    pen.restore()
  }

  crest = bridge.gorge.flood_y(play.game.years_passed - 1)
  weather.river(
    pen,
    river_y + (crest - river_y) * interlude.flood_share(),
    legend.is_showing,
    seconds,
  )
  weather.rain(pen, interlude.flood_share(), seconds)
}

fn draw_crossing(pen: Pen, interlude: Interlude, seconds: F64) {
  bridge = play.game.bridge
  draw_roots(pen, bridge.living_knots())
  if interlude.report.route is some(route) {
    guides.chosen_route(pen, bridge.places_of(route.knots))
  }

  weather.river(pen, river_y, legend.is_showing, seconds)
}

fn draw_growing_season(pen: Pen, seconds: F64) {
  bridge = play.game.bridge
  draw_roots(pen, bridge.living_knots())
  if not legend.is_showing { roots.draw_grafts(pen, bridge) }
  if play.survey is some(survey) { draw_survey(pen, survey) }
  weather.river(pen, river_y, legend.is_showing, seconds)
  guides.flood_marks(pen, bridge.gorge, play.game.years_passed)
  draw_steering(pen, seconds)
}

fn draw_survey(pen: Pen, survey: Survey) {
  bridge = play.game.bridge
  for brace in [Brace.missing, Brace.young] {
    for knots in bracing.stretches(survey.route.knots, survey.bracing.rails, brace) {
      braces.rail_band(pen, bridge.places_of(knots), brace)
    }

    for knots in bracing.stretches(survey.route.knots, survey.bracing.hangers, brace) {
      braces.hanger_bracket(pen, bridge.places_of(knots), brace)
    }
  }

  weakest = survey.weakest_knots
  labeled = bridge.knots[survey.need?.knot else weakest[weakest.size / 2]].place
  guides.weak_stretch(pen, bridge.places_of(weakest), labeled, words.weak_label(survey.need?.part))
}

fn draw_steering(pen: Pen, seconds: F64) {
  ahead = play.forecast()
  place = play.leading_tip.place
  guides.forecast(pen, ahead)
  if play.game.tip is not none {
    return guides.tip(pen, place, place.toward(ahead.first()?.place else place, play.step_share))
  }

  guides.buds(pen, play.game.bridge.gorge, play.bud, seconds)
  if play.game.is_first_root() {
    guides.label(
      pen,
      place + Point(-play.bud.bank.side * 125.0, -46.0),
      "Press here, and lead the root out",
      "#f5ffd6",
    )
  }
}
