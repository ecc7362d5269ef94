// Marks that help the player to steer and to plan.
import browser
import math { tau }
import ../gorge { Bud, Gorge }
import ../point { Point }
import ../tip { Tip }
import ../words
import ./pen { Pen, disc, glow, ink, line }

pub fn label(pen: Pen, center: Point, text: Str, color: Str) {
  pen.font = "600 15px system-ui, sans-serif"
  pen.text_align = :center
  pen.text_baseline = :middle
  half_width = pen.measure_text(text).width / 2.0 + 9.0
  pen.fill_style = "rgb(10 24 22 / 0.8)"
  pen.begin_path()
  pen.round_rect(center.x - half_width, center.y - 13.0, 2.0 * half_width, 25.0, 12.5)
  pen.fill()
  pen.fill_style = color
  pen.fill_text(text, center.x, center.y)
}

pub fn buds(pen: Pen, gorge: Gorge, chosen: Bud, seconds: F64) {
  for bud in Bud.all {
    place = gorge.place_of(bud)
    radius = if bud == chosen { 19.0 + 2.5 * (seconds * 3.0).sin() } else { 11.0 }
    glow(pen, place, radius * 1.9, radius * 1.9, "240 255 170", 0.55)
    disc(pen, place, 5.0, "#efffb8")
    pen.begin_path()
    pen.arc(place.x, place.y, radius, 0, tau)
    ink(pen, if bud == chosen { 2.5 } else { 1.2 }, "#f5ffd6")
  }
}

pub fn tip(pen: Pen, last_knot: Point, place: Point) {
  line(pen, [last_knot, place], 2.0, "#e3f7a6")
  glow(pen, place, 22.0, 22.0, "245 255 190", 0.7)
  disc(pen, place, 3.2, "#fffff0")
}

// The dots turn amber where the root will be too far from support to climb.
pub fn forecast(pen: Pen, tips: [Tip]) {
  for i, tip in tips {
    pen.global_alpha = 1.0 - 0.7 * F64(i) / F64(tips.size)
    disc(pen, tip.place, 3.2, "rgb(10 30 26 / 0.45)")
    disc(pen, tip.place, 2.2, if tip.can_climb() { "#ffffff" } else { "#ffb347" })
  }

  pen.global_alpha = 1.0
}

pub fn flood_marks(pen: Pen, gorge: Gorge, years_passed: Size) {
  for (years, text) in words.flood_warnings(gorge, years_passed) {
    flood_mark(
      pen,
      gorge,
      years,
      text,
      if gorge.is_great_flood(years) { "#ffc4b0" } else { "#bfe9f5" },
    )
  }
}

fn flood_mark(pen: Pen, gorge: Gorge, years: Size, text: Str, color: Str) {
  y = gorge.flood_y(years)
  pen.set_line_dash([5.0, 9.0])
  line(pen, [gorge.cliff_at(:west, y), gorge.cliff_at(:east, y)], 1.2, color)
  pen.set_line_dash(List<F64>())
  label(pen, gorge.cliff_at(:east, y) + Point(90.0, 0.0), text, color)
}

// The label points at `center`, from above where a handrail goes.
pub fn weak_stretch(pen: Pen, places: [Point], center: Point, text: Str) {
  for place in places { glow(pen, place, 17.0, 17.0, "255 110 80", 0.4) }
  pen.begin_path()
  pen.arc(center.x, center.y, 12, 0, tau)
  ink(pen, 2.0, "#ff9c80")
  line(pen, [center + Point(0.0, -12.0), center + Point(0.0, -66.0)], 1.2, "#ffc0ab")
  label(pen, center + Point(0.0, -78.0), text, "#ffc0ab")
}

pub fn chosen_route(pen: Pen, places: [Point]) {
  line(pen, places, 9.0, "rgb(255 225 130 / 0.3)")
  line(pen, places, 2.5, "#ffeaa6")
}
