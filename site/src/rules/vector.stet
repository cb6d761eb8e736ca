// A position in meters, or a velocity. As on the screen, y points down and angles go clockwise.
pub data Vector { x: F64 = 0.0, y: F64 = 0.0 }
pub Vector is vector

pub fn Vector.new(x: F64, y: F64) -> Vector { Vector { x, y } }

// The unit vector at this many radians.
pub fn Vector.toward(angle: F64) -> Vector { Vector(angle.cos(), angle.sin()) }

pub fn Vector.dot(self, other: Vector) -> F64 { @x * other.x + @y * other.y }
pub fn Vector.cross(self, other: Vector) -> F64 { @x * other.y - @y * other.x }
pub fn Vector.length(self) -> F64 { @dot(self).sqrt() }
pub fn Vector.unit(self) -> Vector { self / @length() }
pub fn Vector.quarter_turn(self) -> Vector { Vector(-@y, @x) }

// Turns by the angle of a unit vector, so that a whole outline needs only one sine and cosine.
pub fn Vector.turned(self, heading: Vector) -> Vector {
  Vector(@x * heading.x - @y * heading.y, @x * heading.y + @y * heading.x)
}
