fn at(east: F64, north: F64) -> Point { Point { east, north } }

test "chainage runs from the start, and offset is positive to the right" {
  line = Line { name: "A", start: at(100.0, 200.0), end: at(130.0, 240.0) }
  expect line.length() == 50.0
  expect line.chainage(at(110.0, 205.0)) == 10.0
  expect line.offset(at(110.0, 205.0)) == 5.0
  expect line.offset(at(102.0, 211.0)) == -5.0
  expect line.distance_to(at(102.0, 211.0)) == 5.0
}

test "past either end, the distance is to that end" {
  line = Line { name: "A", start: at(0.0, 0.0), end: at(100.0, 0.0) }
  expect line.distance_to(at(-3.0, 4.0)) == 5.0
  expect line.distance_to(at(112.0, -5.0)) == 13.0
  expect line.chainage(at(-3.0, 4.0)) == -3.0
}

test "a position belongs to the nearest line, or the first of two that tie" {
  plan = [
    Line { name: "A", start: at(0.0, 0.0), end: at(100.0, 0.0) },
    Line { name: "B", start: at(50.0, -50.0), end: at(50.0, 50.0) },
  ]

  expect nearest(plan, at(51.0, 2.0)) == Nearest { line: 1, distance: 1.0 }
  expect nearest(plan, at(52.0, 2.0)) == Nearest { line: 0, distance: 2.0 }
  expect nearest([], at(0.0, 0.0)) is none
}
