// A place or a step on the table, in cells from the middle of the glass. y points at the player.
pub data Vector { x: F64 = 0.0, y: F64 = 0.0 }
pub Vector is vector

pub fn Vector.length(self) -> F64 { (@x * @x + @y * @y).sqrt() }

pub fn Vector.distance_to(self, other: Vector) -> F64 { (other - self).length() }

// The same direction at another length. A vector of zero has no direction, and stays zero.
pub fn Vector.with_length(self, length: F64) -> Vector {
  if @length() == 0.0 { self } else { self * (length / @length()) }
}
