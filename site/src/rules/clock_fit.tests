import ./crossings { Pass }
import ./geometry { Point }
import ./tide { Reading }
import ./units { Meters, minute, to_meters }

fn gauge_of(height_at: fn(Int) -> F64, from: Int = -400, to: Int = 400) -> TideRecord {
  var gauge = TideRecord()
  for minutes in from..=to {
    gauge.add(Reading { time: minutes * minute, height: to_meters(height_at(minutes)) })
  }

  gauge
}

// Crossings over a bed at -5 m, logged by a clock that's `slow` minutes behind the gauge's.
fn crossings_under(height_at: fn(Int) -> F64, slow: Int) -> List<Crossing> {
  [(-60, 20), (-40, 60), (-10, 50), (0, 70)].map(((first, second)) => Crossing {
    position: Point { east: 0.0, north: 0.0 },
    first: Pass { time: (first - slow) * minute, depth: to_meters(5.0 + height_at(first)) },
    second: Pass { time: (second - slow) * minute, depth: to_meters(5.0 + height_at(second)) },
  })
}

fn turning(minutes: Int) -> F64 { 2.0 * (F64(minutes) / 118.0).cos() }

fn rising(minutes: Int) -> F64 { F64(minutes) / 100.0 }

fn best(crossings: [Crossing], gauge: TideRecord) -> ClockOffset? {
  best_offset(try_offsets(crossings, gauge, 20, OffsetRange {}))
}

test "a slow clock needs a positive offset, and a fast one a negative" {
  expect best(crossings_under(turning, 17), gauge_of(turning)) == 1020
  expect best(crossings_under(turning, -60), gauge_of(turning)) == -3600
}

test "nothing is offered where the crossings can't tell" {
  expect best(crossings_under(rising, 17), gauge_of(rising)) is none
  expect best(crossings_under(turning, 150), gauge_of(turning)) is none
  expect best(crossings_under(turning, 17)[..2], gauge_of(turning)) is none
  expect best([], TideRecord()) is none
}

// The curve is at 1 m, but for a dip at 0 and another at this offset.
fn best_of_two(lowest: Meters, offset: ClockOffset, mismatch: Meters?) -> ClockOffset? {
  points: List<(ClockOffset, Meters?)> = [
    (-7200, 1.0),
    (0, lowest),
    (offset, mismatch),
    (7200, 1.0),
  ]
  best_offset(points
    .sorted_by(point => point.0)
    .map(point => Trial { offset: point.0, compared: 3, mismatch: point.1 }))
}

test "a second dip rules out the first if it's over 15 minutes off, and within a quarter and 5 mm" {
  side = each(-1, 1)
  expect best_of_two(0.1, side * 930, 0.13) is none
  expect best_of_two(0.1, side * 930, 0.131) == 0
  expect best_of_two(0.1, side * 900, 0.1) == 0
  expect best_of_two(0.1, side * 930, none) == 0

  // A quarter of 1 mm isn't rounded up.
  expect best_of_two(0.001, side * 930, 0.006) is none
  expect best_of_two(0.001, side * 930, 0.007) == 0
}

fn best_of_curve(mismatches: [Meters]) -> ClockOffset? {
  best_offset(List.filled_by(mismatches.size, i => Trial {
    offset: i * 30,
    compared: 3,
    mismatch: mismatches[i],
  }))
}

test "a dip is clear if the curve rises on both sides by over a quarter, rounded up, and 5 mm" {
  expect best_of_curve([0.007, 0.001, 0.008]) is none
  expect best_of_curve([0.008, 0.001, 0.007]) is none
  expect best_of_curve([0.008, 0.001, 0.008]) == 30
}

test "an offset that loses too many crossings isn't scored" {
  trials = try_offsets(
    crossings_under(turning, 0),
    gauge_of(turning, from: -60, to: 70),
    20,
    OffsetRange {},
  )
  scored = trials.filter(trial => trial.mismatch is not none).map(trial => Int(trial.offset))
  expect (scored.min(), scored.max()) == (some(-1200), some(600))
}

test "the range follows an offset that leaves it" {
  expect OffsetRange {}.holding(7200) == OffsetRange {}
  expect OffsetRange {}.holding(-18_010) == OffsetRange { low: -25_200, high: -10_800 }
  expect OffsetRange {}.holding(86_400) == OffsetRange { low: 72_000, high: 86_400 }
}

type SlowMinutes = Int where -40 <= it <= 40
type FalseMismatch = Meters where 1 <= it <= 1000
type FalseCount = Int where 1 <= it <= 3

test "a few false crossings, however far out, move the best fit by no more than a minute" (
  slow: SlowMinutes,
  mismatch: FalseMismatch,
  count: FalseCount,
  place: u8,
) {
  var crossings = List.filled(4, crossings_under(turning, slow)).flat_map(some_of => some_of)
  for i in 0..count {
    crossings[(place + i) % crossings.size].second.depth += mismatch
  }

  expect best(crossings, gauge_of(turning)) is some(offset) and (offset - slow * 60).abs() <= 60
}

// The point on the curve at an offset of 0, for crossings that are out by this much.
fn curve_for(differences: [Meters]) -> Meters? {
  crossings = differences.map(difference => Crossing {
    position: Point { east: 0.0, north: 0.0 },
    first: Pass { time: 0, depth: 50.0 },
    second: Pass { time: minute, depth: difference + 50.0 },
  })

  try_offsets(crossings, gauge_of(_ => 1.0), 20, OffsetRange { low: 0, high: 0 })[0].mismatch
}

test "in the curve, a mismatch counts for at most five times the median, or else 0.1 m" {
  expect curve_for([0.1, -0.2, 0.9]) == 0.535       // All count in full.
  expect curve_for([0.1, -0.2, -9.0]) == 0.592      // The last counts as 1.
  expect curve_for([9.0, 0.1, -0.2, 0.0]) == 0.512  // So does the first, as the median is 0.2.
  expect curve_for([0.0, 0.0, 0.0, 9.0]) == 0.05    // The last counts as 0.1.
}
