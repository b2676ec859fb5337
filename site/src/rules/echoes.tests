import random
import ./geometry { Point }
import ./settings { Neighbors, Settings }
import ./units { second }

// One sounding a second.
fn track_of(depths: [Meters], start: Int = 0) -> List<Sounding> {
  position = Point { east: 0.0, north: 0.0 }
  List.filled_by(depths.size, i => Sounding {
    row: i + 1,
    time: (start + i) * second,
    position,
    depth: depths[i],
  })
}

fn verdicts(depths: [Meters], settings: Settings = Settings {}) -> List<Verdict> {
  screen(track_of(depths), settings.spike_filter()).map(echo => echo.verdict)
}

test "a spike is found whether it's shallow or deep" {
  expect verdicts([5.0, 5.0, 2.0, 5.0, 10.0, 5.0, 5.0])
    == [:good, :good, :spike(5.0), :good, :spike(5.0), :good, :good]
}

test "a sounding just at the limit is kept" {
  expect verdicts([5.0, 5.0, 5.5, 5.0, 5.0])[2] == :good
  expect verdicts([5.0, 5.0, 5.501, 5.0, 5.0])[2] == :spike(5.0)
}

test "a spike at either end of a run is found" {
  expect verdicts([1.0, 5.0, 5.0, 5.0, 9.0]) == [:spike(5.0), :good, :good, :good, :spike(5.0)]
}

test "the wall of a dredged channel isn't a spike" {
  expect verdicts([3.0, 3.0, 3.0, 3.0, 9.0, 9.0, 9.0, 9.0]).all(verdict => verdict is :good)
}

test "a steady slope is kept to its ends, however steep" (
  step: i8,
  count: u8,
  neighbors: Neighbors,
) {
  depths = List.filled_by(count, i => Meters.units(4_000_000 + i * step * 100))
  expect verdicts(depths, Settings { spike_neighbors: neighbors }).all(verdict => verdict is :good)
}

test "a burst of false echoes takes as many neighbors as it's long" {
  depths: List<Meters> = [5.0, 5.0, 5.0, 2.0, 2.0, 5.0, 5.0, 5.0]
  expect verdicts(depths, Settings { spike_neighbors: 1 }).count(verdict => verdict is :spike(_))
    == 0
  expect verdicts(depths, Settings { spike_neighbors: 2 }).count(verdict => verdict is :spike(_))
    == 2
}

test "zeros are rejected, and don't condemn a good sounding among them" {
  expect verdicts([0.0, 0.0, 5.0, 0.0, -1.0])
    == [:no_bottom, :no_bottom, :good, :no_bottom, :no_bottom]
}

test "with spike removal off, only zeros are rejected" {
  expect verdicts([5.0, 1.0, 5.0, 0.0], Settings { removes_spikes: false })
    == [:good, :good, :good, :no_bottom]
}

test "soundings aren't compared across a pause" {
  before = track_of([5.0, 5.0, 5.0, 5.0])
  expect screen(before + track_of([9.0], start: 34), Settings {}.spike_filter())[4].verdict == :good
  expect screen(before + track_of([9.0], start: 33), Settings {}.spike_filter())[4].verdict
    == :spike(5.0)
}

fn spikes_among(depths: [Meters], settings: Settings = Settings {}) -> List<Int> {
  found = verdicts(depths, settings)
  List.filled_by(depths.size, i => i).filter(i => found[i] is :spike(_))
}

test "two false echoes near an end are both found, and the bed beyond them is kept" {
  depths: List<Meters> = [5.0, 1.0, 1.0, 5.0, 5.0, 5.0, 5.0, 5.0, 5.0]
  expected: List<Verdict> = [
    :good, :spike(5.0), :spike(5.0), :good, :good, :good, :good, :good, :good,
  ]
  expect verdicts(depths) == expected
  expect verdicts(depths.reversed()) == expected.reversed()
}

test "as many false echoes as there are neighbors are found wherever they fall" {
  // Each of a run's soundings is the bed, a fish or a second bounce.
  kinds: List<Meters> = [5.0, 1.0, 10.0]
  size = each(4..=9)
  for pattern in 0..3.pow(size) {
    picks = List.filled_by(size, i => pattern / 3.pow(i) % 3)
    false_ones = List.filled_by(size, i => i).filter(i => picks[i] > 0)
    if false_ones.size > min(3, (size - 1) / 2) { continue }
    expect spikes_among(picks.map(pick => kinds[pick])) == false_ones
  }
}

type Burst = Int where 1 <= it <= 5

test "a burst is found anywhere on a bed that's rough and slopes" (
  seed: u16,
  burst: Burst,
  is_shallow: Bool,
) {
  // The bed changes by up to 4 cm from one sounding to the next, and is 2 cm rough.
  var rng = random.new(seed)
  (slope, first) = (rng.below(81) - 40, rng.below(21 - burst))
  depths = List.filled_by(20, i => {
    error = if not first <= i < first + burst { 0 } else if is_shallow { -4000 } else { 8000 }
    Meters.units(8000 + slope * i + rng.below(21) + error)
  })

  expect spikes_among(depths, Settings { spike_neighbors: 5 })
    == List.filled_by(burst, i => first + i)
}

test "the expected depth doesn't drift towards a long burst" {
  depths: List<Meters> = [5.0, 9.0, 9.0, 9.0, 5.3, 5.1, 5.0, 5.0, 5.0, 5.0]
  expect spikes_among(depths) == [1, 2, 3]
}

test "a bank that rises at the end of a run is kept" {
  expect spikes_among([2.0, 3.0, 4.0, 5.0, 5.0, 5.0, 5.0, 5.0, 4.0, 3.0]).is_empty()
  expect spikes_among([0.5, 2.5, 3.8, 4.6, 5.0, 5.1, 5.1, 5.1]) == [0]
  expect spikes_among([1.1, 2.5, 3.8, 4.6, 5.0, 5.1, 5.1, 5.1]).is_empty()
}

test "false echoes that look like the foot of a bank are found if the bed comes back" {
  expect spikes_among([5.0, 3.0, 4.0, 5.0, 5.0, 5.0, 5.0, 5.0]) == [1, 2]
}

test "a run of three can only lose its middle, and a shorter one nothing" {
  expect spikes_among([5.0, 1.0, 5.0]) == [1]
  expect spikes_among([1.0, 5.0, 5.0]).is_empty() and spikes_among([1.0, 5.0]).is_empty()
}

// Running the line the other way has to reject the same soundings.
fn spikes_either_way(depths: [Meters], neighbors: Neighbors) -> List<Int> {
  settings = Settings { spike_neighbors: neighbors }
  forward = spikes_among(depths, settings)
  expect spikes_among(depths.reversed(), settings).map(i => depths.size - 1 - i).sorted() == forward
  forward
}

fn slope_to(last: Int) -> List<Meters> {
  List.filled_by(last - 1, i => Meters.units(2000 + i * 1000))
}

test "a false echo near the end of a steep slope is rejected, and the bed beyond it is kept" {
  // A good sounding that has all its neighbors is still outvoted, as the 5 is here.
  var short = slope_to(13)
  short[1] = 6.0
  expect spikes_either_way(short, 3) == [1, 3]

  var long = slope_to(25)
  long[7] = 3.6
  expect spikes_either_way(long, 8) == [7]
}

type RunSize = Int where 4 <= it <= 56
type StepMm = Int where -3000 <= it <= 3000

// The echo is just clear of both its neighbors, or is at the depth of the bed further along.
test "a lone false echo is found anywhere on a steady slope, and costs nothing at either end" (
  size: RunSize,
  step: StepMm,
  neighbors: Neighbors,
  seed: u16,
) {
  var rng = random.new(seed)
  roughness = min(step.abs() / 10, 80)
  bed = List.filled_by(size, i => Meters.units(400_000 + i * step + rng.below(roughness + 1)))
  reach = min(neighbors, (size - 1) / 2)
  for place in 1..size - 1 {
    error = step.abs() * (1 + rng.below(reach + 1)) + roughness + 501
    var depths = copy bed
    depths[place] += Meters.units(if rng.below(2) == 0 { error } else { -error })
    spikes = spikes_among(depths, Settings { spike_neighbors: neighbors })
    expect spikes.filter(i => i == place or i < reach or i >= size - reach) == [place]
  }
}

test "a false echo at each end of a slope is found, even if one window holds both" {
  var depths = slope_to(11)
  depths[1] = 6.0
  depths[7] = 0.5
  expect spikes_either_way(depths, 4).filter(i => i < 4 or i >= 6) == [1, 7]
}

test "a terrace on a slope is kept, but not a step at its very end" {
  expect spikes_either_way([2.0, 3.0, 5.0, 5.0, 6.0, 7.0, 8.0, 9.0], 1) == []
  expect spikes_either_way([2.0, 3.0, 4.0, 5.0, 6.0, 7.0, 8.0, 20.0], 3) == [7]
}

test "each end of a run is judged by the bed at that end, whether it slopes or is level" {
  depths: List<Meters> = [2, 3, 8, 5, 6, 7, 8, 9, 10, 10, 10, 10, 10, 6, 6]
  expected: List<Verdict> = [:good, :good, :spike(4), :spike(6), :spike(7), :spike(8)]
    + List.filled(7, Verdict.good)
    + [:spike(10), :spike(10)]
  expect verdicts(depths) == expected
  expect verdicts(depths.reversed()) == expected.reversed()
}
