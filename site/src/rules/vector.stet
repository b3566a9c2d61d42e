// A position or a velocity on the hillside, with y pointing downhill.
pub data Vector { x: F64 = 0.0, y: F64 = 0.0 }
pub Vector is vector

pub fn Vector.length(self) -> F64 { (@x * @x + @y * @y).sqrt() }

pub fn Vector.distance_to(self, other: Vector) -> F64 { (other - self).length() }

pub fn Vector.is_within(self, range: F64, other: Vector) -> Bool {
  (across, down) = (other.x - @x, other.y - @y)
  across * across + down * down <= range * range
}

// The same direction at another length. A vector of zero has no direction, and stays zero.
pub fn Vector.with_length(self, length: F64) -> Vector {
  current = @length()
  if current == 0.0 { self } else { self * (length / current) }
}

pub fn Vector.limited_to(self, length: F64) -> Vector {
  if @length() <= length { self } else { @with_length(length) }
}

// A position in whole units, for things that have to be at exactly the same place.
pub data Spot { x: Int, y: Int }

pub fn Spot.vector(self) -> Vector { Vector { x: F64(@x), y: F64(@y) } }
