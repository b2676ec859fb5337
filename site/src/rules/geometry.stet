// Positions on a flat grid such as UTM, in meters.

// A billion meters is far beyond any grid, and keeps every distance finite.
pub type Coordinate = F64 where -1.0e9 <= it <= 1.0e9

pub data Point { east: Coordinate, north: Coordinate }
pub data Vector { east: F64, north: F64 }

pub fn Point.to(self, other: Point) -> Vector {
  Vector { east: other.east - @east, north: other.north - @north }
}

pub fn Point.distance_to(self, other: Point) -> F64 { @to(other).length() }

pub fn Vector.length(self) -> F64 { @dot(self).sqrt() }

pub fn Vector.dot(self, other: Vector) -> F64 { @east * other.east + @north * other.north }

// This is positive if `other` points to the left of this vector.
pub fn Vector.cross(self, other: Vector) -> F64 { @east * other.north - @north * other.east }

// The smallest box that holds some points.
pub data Bounds { west: F64, east: F64, south: F64, north: F64 }

pub fn Bounds.around(points: [Point]) -> Bounds? {
  eastings = points.map(point => F64(point.east))
  northings = points.map(point => F64(point.north))
  Bounds {
    west: try eastings.min(),
    east: try eastings.max(),
    south: try northings.min(),
    north: try northings.max(),
  }
}

pub fn Bounds.overlaps(self, other: Bounds) -> Bool {
  @west <= other.east and other.west <= @east and @south <= other.north and other.south <= @north
}
