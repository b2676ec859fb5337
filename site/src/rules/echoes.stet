// Tells the seabed's echoes from false ones, such as those off fish, weed and bubbles.
import ./settings { Neighbors, SpikeFilter }
import ./soundings { Sounding, runs }
import ./units { Meters }

// A spike has the depth that its neighbors led us to expect.
pub type Verdict = good | no_bottom | spike(expected: Meters)
pub data Echo { sounding: Sounding, verdict: Verdict }

// Judges soundings that are in order of time. It goes by their raw depths, so no correction can
// change a verdict.
pub fn screen(track: [Sounding], filter: SpikeFilter) -> List<Echo> {
  claim result.map(echo => echo.sounding) == track
  claim every echo in result { (echo.verdict is :no_bottom) == (echo.sounding.depth <= 0) }
  claim every echo in result {
    if echo.verdict is :spike(depth) {
      filter.is_on and (echo.sounding.depth - depth).abs() > filter.limit
    }
  }

  // A sounder logs zero when it hears nothing, and those zeros mustn't sway their neighbors.
  heard = track.filter(sounding => sounding.depth > 0)
  expected = runs(heard, filter.longest_pause)
    .flat_map(run => expected_depths(run.map(sounding => Meters(sounding.depth)), filter.neighbors))

  var echoes = List<Echo>(), heard_so_far = 0
  for sounding in track {
    if sounding.depth > 0 {
      echoes.push(Echo { sounding, verdict: judge(sounding.depth, expected[heard_so_far], filter) })

      heard_so_far += 1
    } else {
      echoes.push(Echo { sounding, verdict: :no_bottom })
    }
  }

  echoes
}

pub fn good_soundings(echoes: [Echo]) -> List<Sounding> {
  echoes.filter_map(echo => if echo.verdict is :good { some(echo.sounding) } else { none })
}

fn judge(depth: Meters, expected: Meters, filter: SpikeFilter) -> Verdict {
  is_spike = filter.is_on and (depth - expected).abs() > filter.limit
  if is_spike { :spike(expected) } else { :good }
}

// A running median follows a slope or a step exactly, where a mean would round it off.
fn expected_depths(depths: [Meters], neighbors: Neighbors) -> List<Meters> {
  last = depths.size - 1
  var expected = List.filled_by(depths.size, i => {
    // The window shrinks near the ends to stay centered. A lopsided one takes a slope for a spike.
    reach = min(neighbors, min(i, last - i))
    median(depths[i - reach..i + reach + 1])
  })

  if depths.size >= 4 {
    expected[0] = expected_at_end(depths[0], expected[1], expected[2])
    expected[last] = expected_at_end(depths[last], expected[last - 1], expected[last - 2])
  }

  expected
}

// At the end of a run, the bed may level off, keep its slope, or do anything in between.
fn expected_at_end(depth: Meters, next: Meters, next_but_one: Meters) -> Meters {
  median([depth, next, next * 2 - next_but_one])
}

fn median(depths: [Meters]) -> Meters { depths.sorted()[depths.size / 2] }
