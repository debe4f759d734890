import math { pi, tau }

// A place or a velocity on the paper. The middle of the figure is the origin, and y points down.
pub data Vector { x: F64 = 0.0, y: F64 = 0.0 }
pub Vector is vector

pub fn Vector.new(x: F64, y: F64) -> Vector { Vector { x, y } }

pub fn Vector.polar(length: F64, angle: F64) -> Vector {
  Vector(length * angle.cos(), length * angle.sin())
}

pub fn Vector.length(self) -> F64 { (@x * @x + @y * @y).sqrt() }
pub fn Vector.angle(self) -> F64 { @y.atan2(@x) }
pub fn Vector.distance_to(self, other: Vector) -> F64 { (other - self).length() }
pub fn Vector.dot(self, other: Vector) -> F64 { @x * other.x + @y * other.y }

// A vector of zero has no direction, and stays zero.
pub fn Vector.with_length(self, length: F64) -> Vector {
  if @length() == 0.0 { self } else { self * (length / @length()) }
}

pub fn Vector.limited_to(self, length: F64) -> Vector { @with_length(min(@length(), length)) }

pub fn Vector.rotated(self, angle: F64) -> Vector {
  (sine, cosine) = (angle.sin(), angle.cos())
  Vector(@x * cosine - @y * sine, @x * sine + @y * cosine)
}

pub fn Vector.toward(self, target: Vector, share: F64) -> Vector { self + (target - self) * share }

// A quarter turn clockwise.
pub fn Vector.perpendicular(self) -> Vector { Vector(-@y, @x) }

// The distance to the nearest point between the line's two ends.
pub fn Vector.distance_to_line(self, from: Vector, to: Vector) -> F64 {
  line = to - from
  if line.dot(line) == 0.0 { return @distance_to(from) }
  @distance_to(from.toward(to, ((self - from).dot(line) / line.dot(line)).clamp(0.0, 1.0)))
}

// How far to turn from one angle to reach another, by the shorter way round.
pub fn shortest_turn(from: F64, to: F64) -> F64 { (to - from + pi).floor_mod(tau) - pi }
