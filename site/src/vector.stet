// A position or a velocity in the plane, with y pointing down.
pub data Vector { x: F64 = 0.0, y: F64 = 0.0 }
pub Vector is vector

pub fn Vector.dot(self, other: Vector) -> F64 { @x * other.x + @y * other.y }
pub fn Vector.length(self) -> F64 { @dot(self).sqrt() }
pub fn Vector.degrees(self) -> F64 { @y.atan2(@x).to_degrees() }
pub fn Vector.distance_to(self, other: Vector) -> F64 { (other - self).length() }

// A vector of zero has no direction, so it stays zero.
pub fn Vector.with_length(self, length: F64) -> Vector {
  if @length() == 0.0 { self } else { self * (length / @length()) }
}

pub fn Vector.at_most(self, length: F64) -> Vector {
  if @length() <= length { self } else { @with_length(length) }
}

pub fn Vector.distance_to_segment(self, start: Vector, end: Vector) -> F64 {
  along = end - start
  if along.dot(along) == 0.0 { return @distance_to(start) }
  share = ((self - start).dot(along) / along.dot(along)).clamp(0.0, 1.0)
  @distance_to(start + along * share)
}
