// Shapes that all the drawings use.
import browser
import math { tau }
import random { Rng }
import ../point { Point }

pub type Pen = CanvasRenderingContext2D

pub fn between(edit rng: Rng, low: F64, high: F64) -> F64 { low + rng.float() * (high - low) }

// A number from 0 to 1 that looks random, and is the same in every frame.
pub fn scatter(index: Int) -> F64 {
  ((F64(index) * 12.9898 + 1.0).sin() * 43758.5453).floor_mod(1.0)
}

pub fn disc(pen: Pen, center: Point, radius: F64, color: Str) {
  oval(pen, center, radius, radius, 0.0, color)
}

pub fn oval(pen: Pen, center: Point, long: F64, short: F64, angle: F64, color: Str) {
  pen.fill_style = color
  pen.begin_path()
  pen.ellipse(center.x, center.y, long, short, angle, 0, tau)
  pen.fill()
}

// A patch of light or mist that fades out toward its edge. `rgb` is like "255 240 200".
pub fn glow(pen: Pen, center: Point, wide: F64, tall: F64, rgb: Str, opacity: F64) {
  pen.save()
  pen.translate(center.x, center.y)
  pen.scale(wide, tall)
  light = pen.create_radial_gradient(0, 0, 0, 0, 0, 1)
  light.add_color_stop(0, "rgb({rgb} / {opacity})")
  light.add_color_stop(1, "rgb({rgb} / 0)")
  pen.fill_style = light
  pen.fill_rect(-1, -1, 2, 2)
  pen.restore()
}

pub fn fade(pen: Pen, top: F64, top_color: Str, bottom: F64, bottom_color: Str) -> CanvasGradient {
  colors = pen.create_linear_gradient(0, top, 0, bottom)
  colors.add_color_stop(0, top_color)
  colors.add_color_stop(1, bottom_color)
  colors
}

pub fn outline(pen: Pen, points: [Point]) {
  pen.begin_path()
  for point in points { pen.line_to(point.x, point.y) }
}

// Strokes the path that the pen already has.
pub fn ink(pen: Pen, width: F64, color: Str) {
  pen.line_width = width
  pen.stroke_style = color
  pen.stroke()
}

pub fn line(pen: Pen, points: [Point], width: F64, color: Str) {
  outline(pen, points)
  ink(pen, width, color)
}

pub fn shape(pen: Pen, points: [Point], color: Str) {
  outline(pen, points)
  pen.fill_style = color
  pen.fill()
}

// Points along the Bézier curve that has these control points.
pub fn curve(controls: [Point]) -> List<Point> {
  List.filled_by(21, i => along_curve(controls, F64(i) / 20.0))
}

fn along_curve(controls: [Point], share: F64) -> Point {
  if controls.size == 1 { return controls[0] }
  earlier = along_curve(controls[..controls.size - 1], share)
  earlier.toward(along_curve(controls[1..], share), share)
}

pub fn tapered(pen: Pen, points: [Point], first_width: F64, last_width: F64, color: Str) {
  for i in 1..points.size {
    width = first_width + (last_width - first_width) * F64(i) / F64(points.size)
    line(pen, points[i - 1..=i], width, color)
  }
}
