// The river and the air above it.
import browser
import ../gorge { height, river_y, width }
import ../point { Point }
import ./pen { Pen, disc, fade, glow, ink, line, outline, scatter }

// The river runs clear when it's low, and brown as it rises.
pub fn river(pen: Pen, level: F64, is_dusk: Bool, seconds: F64) {
  silt = min((river_y - level) / 70.0, 1.0)
  surface = List.filled_by(101, i => {
    x = F64(i) * 12.0
    wave = (x / 41.0 + seconds * 1.9).sin() + 0.6 * (x / 17.0 - seconds * 2.7).sin()
    Point(x, level + wave * (1.2 + 3.0 * silt))
  })

  tint = "{174.0 - 125.0 * silt} {46.0 - 20.0 * silt}%"
  lightness = if is_dusk { 20 } else { 47 }
  pen.fill_style =
    fade(pen, level, "hsl({tint} {lightness}% / 0.88)", height, "hsl({tint} {lightness / 3}%)")
  outline(pen, surface + [Point(width, height), Point(0.0, height)])
  pen.fill()
  line(pen, surface, 1.5 + 2.0 * silt, "rgb(235 252 245 / 0.6)")
  ripples(pen, level, seconds)
}

fn ripples(pen: Pen, level: F64, seconds: F64) {
  for i in 1..50 {
    x = (scatter(i) * width + seconds * (8.0 + 14.0 * scatter(i + 50))).floor_mod(width + 60.0)
      - 60.0
    y = level + 10.0 + scatter(-i) * (height - level)
    shine = 0.13 + 0.12 * (seconds * 1.3 + F64(i)).sin()
    line(
      pen,
      [Point(x, y), Point(x + 14.0 + 40.0 * scatter(i + 99), y)],
      1.6,
      "rgb(235 252 245 / {shine})",
    )
  }
}

pub fn mist(pen: Pen, seconds: F64) {
  for i in 0..3 {
    drift = 110.0 * (seconds / 11.0 + F64(i) * 2.1).sin()
    glow(pen, Point(600.0 + drift, 470.0 + F64(i) * 90.0), 270.0, 45.0, "225 242 236", 0.2)
  }
}

pub fn birds(pen: Pen, seconds: F64) {
  for i in 1..5 {
    turn = seconds * 0.16 + F64(i) * 0.5
    place = Point(600.0 + 85.0 * turn.cos(), 75.0 + 50.0 * scatter(i) + 14.0 * turn.sin())
    lift = -2.0 + 2.0 * (seconds * 5.0 + F64(i)).sin()
    line(
      pen,
      [place + Point(-5.0, lift), place, place + Point(5.0, lift)],
      1.1,
      "rgb(50 75 70 / 0.6)",
    )
  }
}

// `force` is from 0 to 1.
pub fn rain(pen: Pen, force: F64, seconds: F64) {
  pen.fill_style =
    fade(pen, 0.0, "rgb(22 32 52 / {0.68 * force})", height, "rgb(22 32 52 / {0.1 * force})")
  pen.fill_rect(0, 0, width, height)
  pen.begin_path()
  for i in 1..220 {
    y = (scatter(i) * height + seconds * (750.0 + 400.0 * scatter(i + 7))).floor_mod(height)
    x = scatter(-i) * (width + 150.0) - y * 0.2
    pen.move_to(x, y)
    pen.line_to(x + 5.0, y - 25.0)
  }

  ink(pen, 1.0, "rgb(220 235 245 / {0.4 * force})")
}

pub fn dusk(pen: Pen, seconds: F64) {
  pen.fill_style = fade(pen, 0.0, "rgb(26 18 66 / 0.76)", 460.0, "rgb(8 14 38 / 0.7)")
  pen.fill_rect(0, 0, width, height)
  glow(pen, Point(590.0, 72.0), 110.0, 110.0, "255 244 214", 0.25)
  disc(pen, Point(590.0, 72.0), 19.0, "#fdf3d6")
  for i in 1..40 {
    phase = seconds * 0.4 + F64(i)
    firefly = Point(
      scatter(i) * width + 18.0 * phase.cos(),
      130.0 + scatter(-i) * 500.0 + 12.0 * (phase * 1.7).sin(),
    )
    glow(pen, firefly, 5.0, 5.0, "230 255 140", max((phase * 3.0).sin(), 0.0))
  }
}
