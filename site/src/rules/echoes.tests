import ./geometry { Point }
import ./settings { Settings }
import ./units { second }

// One sounding a second.
fn track_of(depths: [Meters], start: Int = 0) -> List<Sounding> {
  position = Point { east: 0.0, north: 0.0 }
  List.filled_by(depths.size, i => Sounding {
    row: i + 1,
    time: (start + i) * second,
    position,
    depth: depths[i],
  })
}

fn verdicts(depths: [Meters], settings: Settings = Settings {}) -> List<Verdict> {
  screen(track_of(depths), settings.spike_filter()).map(echo => echo.verdict)
}

test "a spike is found whether it's shallow or deep" {
  expect verdicts([5.0, 5.0, 2.0, 5.0, 10.0, 5.0, 5.0])
    == [:good, :good, :spike(5.0), :good, :spike(5.0), :good, :good]
}

test "a sounding just at the limit is kept" {
  expect verdicts([5.0, 5.0, 5.5, 5.0, 5.0])[2] == :good
  expect verdicts([5.0, 5.0, 5.501, 5.0, 5.0])[2] == :spike(5.0)
}

test "a spike at either end of a run is found" {
  expect verdicts([1.0, 5.0, 5.0, 5.0, 9.0]) == [:spike(5.0), :good, :good, :good, :spike(5.0)]
}

test "the wall of a dredged channel isn't a spike" {
  expect verdicts([3.0, 3.0, 3.0, 3.0, 9.0, 9.0, 9.0, 9.0]).all(verdict => verdict is :good)
}

test "a steady slope is kept to its ends, however steep" (
  step: i8,
  count: u8,
  neighbors: Neighbors,
) {
  depths = List.filled_by(count, i => Meters.units(4_000_000 + i * step * 100))
  expect verdicts(depths, Settings { spike_neighbors: neighbors }).all(verdict => verdict is :good)
}

test "a burst of false echoes takes as many neighbors as it's long" {
  depths: List<Meters> = [5.0, 5.0, 5.0, 2.0, 2.0, 5.0, 5.0, 5.0]
  expect verdicts(depths, Settings { spike_neighbors: 1 }).count(verdict => verdict is :spike(_))
    == 0
  expect verdicts(depths, Settings { spike_neighbors: 2 }).count(verdict => verdict is :spike(_))
    == 2
}

test "zeros are rejected, and don't condemn a good sounding among them" {
  expect verdicts([0.0, 0.0, 5.0, 0.0, -1.0])
    == [:no_bottom, :no_bottom, :good, :no_bottom, :no_bottom]
}

test "with spike removal off, only zeros are rejected" {
  expect verdicts([5.0, 1.0, 5.0, 0.0], Settings { removes_spikes: false })
    == [:good, :good, :good, :no_bottom]
}

test "soundings aren't compared across a pause" {
  before = track_of([5.0, 5.0, 5.0, 5.0])
  expect screen(before + track_of([9.0], start: 34), Settings {}.spike_filter())[4].verdict == :good
  expect screen(before + track_of([9.0], start: 33), Settings {}.spike_filter())[4].verdict
    == :spike(5.0)
}
