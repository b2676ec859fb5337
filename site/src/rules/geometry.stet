// Positions on a flat grid such as UTM, in meters.

// A billion meters is far beyond any grid, and keeps every distance finite.
pub type Coordinate = F64 where -1.0e9 <= it <= 1.0e9

pub data Point { east: Coordinate, north: Coordinate }
pub data Vector { east: F64, north: F64 }

pub fn Point.to(self, other: Point) -> Vector {
  Vector { east: other.east - @east, north: other.north - @north }
}

pub fn Point.distance_to(self, other: Point) -> F64 { @to(other).length() }

pub fn Vector.length(self) -> F64 { @dot(self).sqrt() }

pub fn Vector.dot(self, other: Vector) -> F64 { @east * other.east + @north * other.north }

// This is positive if `other` points to the left of this vector.
pub fn Vector.cross(self, other: Vector) -> F64 { @east * other.north - @north * other.east }
