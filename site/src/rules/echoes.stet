// Tells the seabed's echoes from false ones, such as those off fish, weed and bubbles.
import ./settings { Limit, SpikeFilter }
import ./soundings { Sounding, runs }
import ./units { Meters }

// A spike has the depth that its neighbors led us to expect.
pub type Verdict = good | no_bottom | spike(expected: Meters)
pub data Echo { sounding: Sounding, verdict: Verdict }

// Judges soundings that are in order of time. It goes by their raw depths, so no correction can
// change a verdict.
pub fn screen(track: [Sounding], filter: SpikeFilter) -> List<Echo> {
  claim result.map(echo => echo.sounding) == track
  claim every echo in result { (echo.verdict is :no_bottom) == (echo.sounding.depth <= 0) }
  claim every echo in result {
    if echo.verdict is :spike(depth) {
      filter.is_on and (echo.sounding.depth - depth).abs() > filter.limit
    }
  }

  // A sounder logs zero when it hears nothing, and those zeros mustn't sway their neighbors.
  heard = track.filter(sounding => sounding.depth > 0)
  expected = runs(heard, filter.longest_pause)
    .flat_map(run => expected_depths(run.map(sounding => Meters(sounding.depth)), filter))

  var echoes = List<Echo>(), heard_so_far = 0
  for sounding in track {
    if sounding.depth > 0 {
      echoes.push(Echo { sounding, verdict: judge(sounding.depth, expected[heard_so_far], filter) })

      heard_so_far += 1
    } else {
      echoes.push(Echo { sounding, verdict: :no_bottom })
    }
  }

  echoes
}

pub fn good_soundings(echoes: [Echo]) -> List<Sounding> {
  echoes.filter_map(echo => if echo.verdict is :good { some(echo.sounding) } else { none })
}

fn judge(depth: Meters, expected: Meters, filter: SpikeFilter) -> Verdict {
  is_spike = filter.is_on and (depth - expected).abs() > filter.limit
  if is_spike { :spike(expected) } else { :good }
}

// A running median follows a slope or a step exactly, where a mean would round it off.
fn expected_depths(depths: [Meters], filter: SpikeFilter) -> List<Meters> {
  // Three soundings can't show that one at an end is wrong, since they may be on a slope.
  if depths.size < 3 { return depths }
  if depths.size == 3 { return [depths[0], median(depths), depths[2]] }

  reach = min(filter.neighbors, (depths.size - 1) / 2)
  middle = List.filled_by(depths.size - 2 * reach, i => median(depths[i..i + 2 * reach + 1]))
  start = expected_near_start(depths, middle, reach, filter.limit)
  end = expected_near_start(depths.reversed(), middle.reversed(), reach, filter.limit).reversed()
  start + middle + end
}

// Near an end the window shrinks to stay centered, since a lopsided one takes a slope for a spike.
// But a few false echoes can outvote the bed in so small a window, so the bed is followed out from
// the middle, and only a steady slope may lead away from it.
fn expected_near_start(
  depths: [Meters],
  middle: [Meters],
  reach: Size,
  limit: Limit,
) -> List<Meters> {
  var expected = List<Meters>.filled(reach, 0)
  var next = middle[0], next_but_one = middle.get(1) else middle[0]
  for i in reverse 0..reach {
    nearby = median(depths[..2 * i + 1])
    carries_on = (nearby - carried_on(nearby, next, next_but_one)).abs() <= limit
    starts_slope = i > 0
      and is_halfway(depths[i], depths[i - 1], next, limit)
      and (depths[i] - nearby).abs() <= limit
    expected[i] = if carries_on or starts_slope { nearby } else { next }
    next_but_one = next
    next = expected[i]
  }

  expected
}

fn is_halfway(depth: Meters, one: Meters, other: Meters, limit: Limit) -> Bool {
  (depth * 2 - one - other).abs() <= limit * 2
}

// The nearest depth to this one at which the bed levels off, keeps its slope, or is in between.
fn carried_on(depth: Meters, next: Meters, next_but_one: Meters) -> Meters {
  median([depth, next, next * 2 - next_but_one])
}

fn median(depths: [Meters]) -> Meters { depths.sorted()[depths.size / 2] }
