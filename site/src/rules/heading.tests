import ./geometry { Point }

// Each fix is a time in milliseconds, an easting and a northing.
fn track_of(fixes: [(Int, F64, F64)]) -> List<Sounding> {
  List.filled_by(fixes.size, i => {
    (time, east, north) = fixes[i]
    Sounding { row: i + 1, time, position: Point { east, north }, depth: 5 }
  })
}

test "the heading takes in positions just 5 seconds away, and none further" {
  track = track_of([
    (4999, -90.0, 0.0),
    (5000, 1.0, 2.0),
    (10_000, 50.0, 50.0),
    (15_000, 4.0, 9.0),
    (15_001, 0.0, -90.0),
  ])

  expect heading_at(track, track[2]) == Vector { east: 3.0, north: 7.0 }
}

test "the heading takes in positions just 100 m away, and none further" {
  // In floating point, the second position is a hair over 100 m from the third.
  track = track_of([
    (0, 28.299, 0.0),
    (1000, 28.3, 0.0),
    (2000, 128.3, 0.0),
    (3000, 188.3, 80.0),
    (4000, 188.3, 80.001),
  ])

  expect heading_at(track, track[2]) == track[1].position.to(track[3].position)
}

test "at the ends of a pass, the heading starts or ends at the sounding itself" {
  track = track_of([(0, 0.0, 0.0), (4000, 8.0, 0.0), (8000, 8.0, 6.0), (60_000, 90.0, 90.0)])
  expect heading_at(track, track[0]) == Vector { east: 8.0, north: 0.0 }
  expect heading_at(track, track[2]) == Vector { east: 0.0, north: 6.0 }
}

test "positions that share a time give a heading from the first to the last" {
  track = track_of([(0, 1.0, 1.0), (0, 9.0, 9.0), (0, 3.0, 0.0)])
  expect heading_at(track, track[0]) == Vector { east: 2.0, north: -1.0 }
}

test "there's no heading for a lone sounding, or for a boat that's back where it was" {
  sparse = track_of([(0, 0.0, 0.0), (6000, 9.0, 0.0)])
  expect heading_at([], sparse[0]) is none
  expect heading_at(sparse, sparse[1]) is none

  there_and_back = track_of([(0, 1.0, 1.0), (1000, 3.0, 1.0), (2000, 1.0, 1.0)])
  expect heading_at(there_and_back, there_and_back[1]) is none
}
