import json { Json }

// A position or a velocity. The tank's middle is the origin, its radius is 1, and y points down.
pub data Vector { x: F64 = 0.0, y: F64 = 0.0 }
pub Vector is vector
pub Vector is Json

// The unit vector at a bearing, which is in radians clockwise from straight up.
pub fn Vector.toward(bearing: F64) -> Vector { Vector { x: bearing.sin(), y: -bearing.cos() } }

pub fn Vector.bearing(self) -> F64 { @x.atan2(-@y) }

pub fn Vector.dot(self, other: Vector) -> F64 { @x * other.x + @y * other.y }

// This is positive if `other` points to the right of this vector, and negative if to its left.
pub fn Vector.cross(self, other: Vector) -> F64 { @x * other.y - @y * other.x }

pub fn Vector.length(self) -> F64 { (@x * @x + @y * @y).sqrt() }

pub fn Vector.distance_to(self, other: Vector) -> F64 { (other - self).length() }

// A quarter turn clockwise.
pub fn Vector.turned_right(self) -> Vector { Vector { x: -@y, y: @x } }

// The same direction at a length of 1. A vector of zero has no direction, and stays zero.
pub fn Vector.direction(self) -> Vector {
  length = @length()
  if length == 0.0 { self } else { self / length }
}
