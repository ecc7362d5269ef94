// The distance: the sky, the wooded ridges and a waterfall.
import browser
import math { tau }
import random { Rng }
import ../gorge { Gorge, height, middle, width }
import ../point { Point }
import ./pen { Pen, between, fade, glow, line, outline }

// Each gorge is seen in its own light. This gives the sky's color, and the hue of the hills.
table light(gorge: Gorge) -> (Str, Int) {
  :brook => ("#f7dfa5", 158)
  :falls => ("#cfe8ee", 178)
  :chasm => ("#e9bfae", 204)
}

pub fn draw(pen: Pen, gorge: Gorge, edit rng: Rng) {
  (sky, hue) = light(gorge)
  pen.fill_style = fade(pen, 0.0, sky, 260.0, "hsl({hue} 30% 84%)")
  pen.fill_rect(0, 0, width, height)
  glow(pen, Point(530.0, 70.0), 260.0, 200.0, "255 252 232", 0.95)

  for nearness in 0..5 {
    skyline = ridge(pen, edit rng, F64(nearness), hue)
    if nearness == 1 {
      waterfall(pen, edit rng, skyline[108], if gorge == :falls { 22.0 } else { 7.0 })
    }
  }
}

// Nearer ridges are darker and more deeply cut, and each fades into the mist at its foot.
// This returns the ridge's skyline.
fn ridge(pen: Pen, edit rng: Rng, nearness: F64, hue: Int) -> List<Point> {
  notch = Point(
    middle + between(edit rng, -50.0, 50.0),
    150.0 + nearness * nearness * 29.0 + nearness * 20.0,
  )
  phase = between(edit rng, 0.0, 6.0)
  var skyline = List<Point>()
  for i in 0..=200 {
    x = F64(i) * 6.0
    rise = (x - notch.x).abs() * (0.06 + nearness * nearness * 0.05)
    skyline.push(
      Point(x, notch.y - rise + 11.0 * (x / 75.0 + phase).sin() + 4.0 * (x / 23.0).sin())
    )
  }

  lightness = 72.0 - nearness * 13.0
  pen.fill_style = fade(
    pen,
    notch.y - 90.0,
    "hsl({hue} 21% {lightness}%)",
    notch.y + 190.0,
    "hsl({hue + 8} 22% {lightness + 7.0}%)",
  )
  outline(pen, skyline + [Point(width, height), Point(0.0, height)])
  pen.fill()
  for crest in skyline {
    size = between(edit rng, 1.0, 3.0 + nearness * 3.4)
    pen.begin_path()
    pen.arc(crest.x, crest.y + between(edit rng, -2.0, 5.0), size, 0, tau)
    pen.fill()
  }

  skyline
}

fn waterfall(pen: Pen, edit rng: Rng, lip: Point, half_width: F64) {
  for _ in 0..40 {
    offset = between(edit rng, -half_width, half_width)
    foot = lip + Point(offset * 1.6, between(edit rng, 60.0, 170.0))
    line(pen, [lip + Point(offset, -1.0), foot], half_width / 5.0, "rgb(245 252 250 / 0.2)")
  }

  glow(pen, lip + Point(0.0, 110.0), 120.0, 40.0, "240 250 246", 0.6)
}
