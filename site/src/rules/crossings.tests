import random

// A sounding every ten seconds, each a meter deeper than the last.
fn track_through(points: [(F64, F64)]) -> List<Sounding> {
  List.filled_by(points.size, i => Sounding {
    row: i + 1,
    time: i * 10_000,
    position: Point { east: points[i].0, north: points[i].1 },
    depth: to_meters(F64(i + 1)),
  })
}

fn one_loop() -> List<Sounding> {
  track_through([(0.0, 0.0), (100.0, 0.0), (25.0, 40.0), (25.0, -10.0)])
}

test "a crossing has each pass's time and depth at that very spot" {
  expect find_crossings(one_loop(), 10) == [
    Crossing {
      position: Point { east: 25.0, north: 0.0 },
      first: Pass { time: 2500, depth: 1.25 },
      second: Pass { time: 28_000, depth: 3.8 },
    },
  ]
}

test "no path is assumed across a pause" { expect find_crossings(one_loop(), 9).is_empty() }

test "no path is assumed over a step that's too fast for a boat" {
  // Ten seconds, and one more for a coarse clock, allow 165 m.
  end = each(165.0, 165.1)
  track = track_through([(0.0, 0.0), (end, 0.0), (25.0, 40.0), (25.0, -10.0)])
  expect find_crossings(track, 30).size == if end == 165.0 { 1 } else { 0 }
}

test "a crossing right on a sounding of each pass counts once" {
  track =
    track_through([(0.0, 0.0), (50.0, 0.0), (100.0, 0.0), (50.0, 50.0), (50.0, 0.0), (50.0, -50.0)])
  expect find_crossings(track, 30).map(found => (found.first.time, found.second.time))
    == [(10_000, 40_000)]
}

test "a boat lying still makes no crossings" {
  var rng = random.new(1)
  expect find_crossings(
    track_through(List.filled_by(500, _ => (rng.float() * 4.0, rng.float() * 4.0))),
    30,
  ).is_empty()
  expect find_crossings([], 30).is_empty()
}

test "the sweep finds what trying every pair of steps would" (seed: u16) {
  // Each step is longer than a stretch, so no two crossings are merged.
  var rng = random.new(seed), east = 0.0, north = 0.0
  track = track_through(List.filled_by(40, _ => {
    (heading, length) = (rng.float() * 6.28, 11.0 + rng.float() * 50.0)
    east += length * heading.sin()
    north += length * heading.cos()
    (east, north)
  }))

  var expected = 0
  for i in 1..track.size {
    for j in i + 2..track.size {
      (p, q) = (track[i - 1].position, track[j - 1].position)
      (r, s) = (p.to(track[i].position), q.to(track[j].position))
      (t, u) = (p.to(q).cross(s) / r.cross(s), p.to(q).cross(r) / r.cross(s))
      if 0.0 < t < 1.0 and 0.0 < u < 1.0 { expected += 1 }
    }
  }

  expect find_crossings(track, 30).size == expected
}

// A boat that wanders at 2.5 m/s, with a sounding every ten seconds.
fn wander(edit rng: random.Rng) -> List<(F64, F64)> {
  var east = 412_000.0, north = 5_621_000.0
  List.filled_by(60, _ => {
    heading = rng.float() * 6.28
    east += 25.0 * heading.sin()
    north += 25.0 * heading.cos()
    (east, north)
  })
}

// The boat was within a few millimeters of the crossing at the time of each pass.
fn is_real(crossing: Crossing, voyage: [(F64, F64)]) -> Bool {
  [crossing.first, crossing.second].all(pass => {
    step = min(pass.time / 10_000, voyage.size - 2)
    (from, to, share) = (voyage[step], voyage[step + 1], F64(pass.time) / 10_000.0 - F64(step))
    east = from.0 + (to.0 - from.0) * share - crossing.position.east
    north = from.1 + (to.1 - from.1) * share - crossing.position.north
    east.hypot(north) < 0.005
  })
}

test "wild positions make no crossing, and lose only those right beside them" (
  seed: u16,
  faults: List<(u8, Bool)>,
) {
  var rng = random.new(seed)
  voyage = wander(edit rng)
  var logged = copy voyage
  for (pick, is_zero) in faults.first_items(8) {
    at = Int(pick) % voyage.size
    (heading, error) = (rng.float() * 6.28, 250.0 * F64(at + 1))
    thrown = (voyage[at].0 + error * heading.sin(), voyage[at].1 + error * heading.cos())
    logged[at] = if is_zero { (0.0, 0.0) } else { thrown }
  }

  found = find_crossings(track_through(logged), 30)
  expect found.all(crossing => is_real(crossing, voyage))
  for crossing in find_crossings(track_through(voyage), 30) {
    // A time that's right on a sounding may have been rounded up from the step before.
    steps = [crossing.first.time, crossing.second.time].flat_map(time => [
      (time - 1) / 10_000,
      time / 10_000,
    ])
    if steps.all(i => logged.get(i) == voyage.get(i) and logged.get(i + 1) == voyage.get(i + 1)) {
      expect found.any(other => other.position.distance_to(crossing.position) < 0.001)
    }
  }
}

test "running back down the very same line doesn't compare one place with another" {
  // The bed falls by 0.1 m with each step out, and the way back is logged between those steps.
  track = List.filled_by(400, i => {
    steps = if i < 200 { F64(i) } else { F64(399 - i) + 0.5 }
    position = Point { east: (steps * 1.2).round_to(2), north: (steps * 1.9).round_to(2) }
    Sounding { row: i + 1, time: i * 1000, position, depth: to_meters(2.0 + steps * 0.1) }
  })

  expect find_crossings(track, 30)
      .filter(found => (found.first.depth - found.second.depth).abs() > 0.001)
      .map(found => found.second.depth - found.first.depth)
    == []
}

// This keeps to survey speeds, where a time to the millisecond is as exact as `is_real` needs.
type Decimeters = Int where -30 <= it <= 30

test "a boat that goes to and fro along one line was at each crossing both times" (
  east: Decimeters,
  north: Decimeters,
  seed: u16,
) {
  var rng = random.new(seed)
  origin = each(0.0, 1000.0, 5_621_000.0)
  voyage = List.filled_by(40, _ => {
    along = rng.below(12)
    (origin + F64(along * east) / 10.0, origin + F64(along * north) / 10.0)
  })

  expect find_crossings(track_through(voyage), 30).all(crossing => is_real(crossing, voyage))
}

// The boat lies at a quay, goes out and back, and lies there again two meters along. It logs ten
// soundings a second, and its position jitters by up to `jitter` meters.
fn day_with_quay(count: Int, jitter: F64) -> List<Sounding> {
  var rng = random.new(1)
  points = List.filled_by(count, _ => (rng.float() * jitter, rng.float() * jitter))
    + List.filled_by(100, i => (F64(i + 1), F64(i + 1)))
    + List.filled_by(100, i => (F64(102 - i), F64(100 - i)))
    + List.filled_by(count, _ => (2.0 + rng.float() * jitter, rng.float() * jitter))
  List.filled_by(points.size, i => Sounding {
    row: i + 1,
    time: i * 100,
    position: Point { east: points[i].0, north: points[i].1 },
    depth: 5.0,
  })
}

test "hours at the quay before and after a survey take no time to search" {
  expect find_crossings(day_with_quay(100_000, each(0.05, 0.0)), 30).is_empty()
}

test "a boat that lay still is still crossed where it came and where it went" {
  // It comes from the west, lies at 5,0, and goes on east. Later it passes on either side.
  points = List.filled_by(5, i => (F64(i), 0.0))
    + List.filled(5000, (5.0, 0.0))
    + List.filled_by(30, i => (F64(6 + i), 0.0))
  east = each(2.5, 7.5)
  voyage = points + [(east, 20.0), (east, -20.0)]
  track = List.filled_by(voyage.size, i => Sounding {
    row: i + 1,
    time: i * 10_000,
    position: Point { east: voyage[i].0, north: voyage[i].1 },
    depth: 5.0,
  })

  expect find_crossings(track, 30).map(found => found.position) == [Point { east, north: 0.0 }]
}
