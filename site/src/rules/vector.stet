// A place or a direction in the sky. The origin is the middle of the letter, and y points down.
import math { pi, tau }

pub data Vector { x: F64 = 0.0, y: F64 = 0.0 }
pub Vector is vector

pub fn Vector.new(x: F64, y: F64) -> Vector { Vector { x, y } }

// An angle is in radians, clockwise from the right.
pub fn Vector.polar(angle: F64, length: F64) -> Vector {
  Vector(angle.cos() * length, angle.sin() * length)
}

pub fn Vector.length(self) -> F64 { (@x * @x + @y * @y).sqrt() }
pub fn Vector.distance_to(self, other: Vector) -> F64 { (other - self).length() }
pub fn Vector.angle_to(self, other: Vector) -> F64 { (other.y - @y).atan2(other.x - @x) }

// The place that's this share of the way to `other`.
pub fn Vector.toward(self, other: Vector, share: F64) -> Vector { self + (other - self) * share }

// This is infinite if there are no places.
pub fn Vector.distance_to_nearest(self, places: [Vector]) -> F64 {
  claim result.is_nan() or every place in places { result <= @distance_to(place) }

  var nearest = F64.infinity()
  for place in places { nearest = min(nearest, @distance_to(place)) }
  nearest
}

// The shorter way round from one angle to another, where clockwise is positive.
pub fn turn_between(from: F64, to: F64) -> F64 { (to - from + pi).floor_mod(tau) - pi }

expect Vector(1.0, 1.0).distance_to_nearest([Vector(9.0, 9.0), Vector(4.0, 5.0)]) == 5.0
expect turn_between(0.1, tau - 0.1).is_near(-0.2, 0.0001)
