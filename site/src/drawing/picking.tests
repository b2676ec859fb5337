// The chart is 500 by 100 pixels, so these are at 0, 100, 102, 103 and 500 pixels across.
const spots: List<Spot> = [
  Spot { x: 0.0, y: 900.0 },
  Spot { x: 200.0, y: 900.0 },
  Spot { x: 204.0, y: 100.0 },
  Spot { x: 206.0, y: 900.0 },
  Spot { x: 1000.0, y: 900.0 },
]

fn picked(x: F64, y: F64, moves: [F64] = []) -> List<F64> {
  var gesture = Gesture { width: 500.0, height: 100.0, start: Spot { x, y }, end_x: x }
  for to in moves { gesture.move_to(to) }
  gesture.pick(spots, spot => spot).map(spot => spot.x)
}

test "a click picks the spot that it's on, or else the nearest across" {
  expect picked(100.0, 12.0) == [204.0]
  expect picked(102.0, 88.0) == [206.0]
  expect picked(100.0, 45.0) == [200.0]
  expect picked(400.0, 10.0, [402.0]) == [1000.0]
}

test "a drag picks all along its stretch, either way and beyond the edges" {
  expect picked(100.0, 50.0, [150.0]) == [200.0, 204.0, 206.0]
  expect picked(100.0, 50.0, [-30.0]) == [0.0, 200.0]
  expect picked(300.0, 50.0, [900.0]) == [1000.0]
  expect picked(300.0, 50.0, [350.0, 301.0]) == []
}
