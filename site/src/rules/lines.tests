fn at(east: F64, north: F64) -> Point { Point { east, north } }

test "chainage runs from the start, and offset is positive to the right" {
  line = Line { name: "A", start: at(100.0, 200.0), end: at(130.0, 240.0) }
  expect line.length() == 50.0
  expect line.chainage(at(110.0, 205.0)) == 10.0
  expect line.offset(at(110.0, 205.0)) == 5.0
  expect line.offset(at(102.0, 211.0)) == -5.0
  expect line.distance_to(at(102.0, 211.0)) == 5.0
}

test "past either end, the distance is to that end" {
  line = Line { name: "A", start: at(0.0, 0.0), end: at(100.0, 0.0) }
  expect line.distance_to(at(-3.0, 4.0)) == 5.0
  expect line.distance_to(at(112.0, -5.0)) == 13.0
  expect line.chainage(at(-3.0, 4.0)) == -3.0
}

test "a position belongs to the nearest line, or the first of two that tie" {
  plan = [
    Line { name: "A", start: at(0.0, 0.0), end: at(100.0, 0.0) },
    Line { name: "B", start: at(50.0, -50.0), end: at(50.0, 50.0) },
  ]

  expect nearest(plan, at(51.0, 2.0)) == Nearest { line: 1, distance: 1.0 }
  expect nearest(plan, at(52.0, 2.0)) == Nearest { line: 0, distance: 2.0 }
  expect nearest([], at(0.0, 0.0)) is none
}

fn toward(degrees: F64, length: F64) -> Vector {
  Vector { east: degrees.to_radians().sin() * length, north: degrees.to_radians().cos() * length }
}

test "a heading is along a line to within 30 degrees, on either side and either way" (
  bearing: u16,
) {
  end = toward(F64(bearing), 100.0)
  line = Line { name: "A", start: at(0.0, 0.0), end: at(end.east, end.north) }
  for turn in [0.0, 29.99, -29.99, 150.01, 180.0, 209.99] {
    expect line.is_along(toward(F64(bearing) + turn, 7.0))
  }

  for turn in [30.01, -30.01, 90.0, -90.0, 149.99, 210.01] {
    expect not line.is_along(toward(F64(bearing) + turn, 7.0))
  }

  expect not line.is_along(Vector { east: 0.0, north: 0.0 })
}

test "a point that was set out from a line is measured as it was set out" (
  degrees: u16,
  length: u8,
  along: i16,
  across: i8,
) {
  // The line has any bearing, far from the grid's origin. Lengths are in decimeters.
  (east, north) = (F64(degrees).to_radians().sin(), F64(degrees).to_radians().cos())
  end = Int(length) * 10 + 10
  line = Line { name: "A", start: set_out(east, north, 0, 0), end: set_out(east, north, end, 0) }
  position = set_out(east, north, along, across)
  expect to_meters(line.chainage(position)).units == Int(along) * 100
  expect to_meters(line.offset(position)).units == Int(across) * 100

  beyond = max(0, max(-Int(along), along - end))
  distance = F64(beyond * beyond + Int(across) * across).sqrt() * 100.0
  expect (F64(line.distance_to(position).units) - distance).abs() <= 0.501
}

fn set_out(east: F64, north: F64, along: Int, across: Int) -> Point {
  at(
    412_000.0 + (F64(along) * east + F64(across) * north) / 10.0,
    5_621_000.0 + (F64(along) * north - F64(across) * east) / 10.0,
  )
}
