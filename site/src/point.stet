import json { Json }

// A place or a direction in the picture, with y pointing down.
pub data Point { x: F64 = 0.0, y: F64 = 0.0 }
pub Point is vector
pub Point is Json

pub fn Point.new(x: F64, y: F64) -> Point { Point { x, y } }

// A direction of length one. Angles are in radians, clockwise from east.
pub fn Point.at_angle(angle: F64) -> Point { Point(angle.cos(), angle.sin()) }

pub fn Point.angle(self) -> F64 { @y.atan2(@x) }

pub fn Point.distance_to(self, other: Point) -> F64 {
  (across, down) = (other.x - @x, other.y - @y)
  (across * across + down * down).sqrt()
}

// The point that's `share` of the way from this one to another.
pub fn Point.toward(self, other: Point, share: F64) -> Point { self + (other - self) * share }

expect Point(1.0, 1.0).distance_to(Point(4.0, 5.0)) == 5.0
expect Point(0.0, 8.0).toward(Point(4.0, 0.0), 0.25) == Point(1.0, 6.0)
