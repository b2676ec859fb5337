// Tells the seabed's echoes from false ones, such as those off fish, weed and bubbles.
import ./median { is_median_of }
import ./running_median { LevelBed, expected_depths }
import ./settings { SpikeFilter }
import ./soundings { Sounding, runs }
import ./units { Meters }

// A spike has the depth that its neighbors led us to expect. Only an edit rejects one by hand.
pub type Verdict = good | no_bottom | by_hand(note: Text) | spike(expected: Meters)
pub data Echo { sounding: Sounding, verdict: Verdict }

// Judges soundings that are in order of time. It goes by their raw depths, so no correction can
// change a verdict.
pub fn screen(track: [Sounding], filter: SpikeFilter) -> List<Echo> {
  claim identical(result.map(echo => echo.sounding), track)
  claim every echo in result { (echo.verdict is :no_bottom) == (echo.sounding.depth <= 0) }
  claim every echo in result { echo.verdict is not :by_hand(_) }
  claim every echo in result {
    if echo.verdict is :spike(depth) {
      filter.is_on and (echo.sounding.depth.units - depth.units).abs() > filter.limit.units
    }
  }

  // The rest are judged run by run, as if those with no bottom weren't there.
  claim identical(
    result.filter(echo => echo.sounding.depth > 0),
    runs(track.filter(sounding => sounding.depth > 0), filter.longest_pause)
      .flat_map(run => screen_run(run, filter)),
  )

  // A sounder logs zero when it hears nothing, and those zeros mustn't sway their neighbors.
  heard = track.filter(sounding => sounding.depth > 0)
  judged = screen_runs(runs(heard, filter.longest_pause), filter)
  prove identical(judged.map(echo => echo.sounding), heard)

  var echoes = List<Echo>(), heard_so_far = 0
  for done, sounding in track {
    invariant heard_so_far == track[..done].count(each => each.depth > 0)
    invariant identical(echoes.filter(echo => echo.sounding.depth > 0), judged[..heard_so_far])

    if sounding.depth > 0 {
      proof filter_join(track[..done], track[done..], each => each.depth > 0)
      prove identical(heard[heard_so_far], sounding)
      echoes.push(judged[heard_so_far])
      heard_so_far += 1
    } else {
      echoes.push(Echo { sounding, verdict: :no_bottom })
    }
  }

  echoes
}

fn screen_runs(all: [[Sounding]], filter: SpikeFilter) -> List<Echo> {
  claim identical(result, all.flat_map(run => screen_run(run, filter)))
  claim identical(result.map(echo => echo.sounding), all.flat_map(run => run))
  claim every echo in result { is_fair(echo, filter) }

  var echoes = List<Echo>()
  for run in all { echoes.append(screen_run(run, filter)) }
  echoes
}

fn screen_run(run: [Sounding], filter: SpikeFilter) -> List<Echo> {
  spec n = filter.neighbors
  spec depths = run.map(sounding => Meters(sounding.depth))
  claim identical(result.map(echo => echo.sounding), run)
  claim every echo in result { is_fair(echo, filter) }

  // With all its neighbors in the run, a sounding is a spike just when they outvote it.
  claim every i in n..run.size - n {
    (result[i].verdict is :spike(_))
      == (filter.is_on and is_outvoted(depths[i], depths[i - n..i + n + 1], filter))
  }

  // Over a level bed, right to the ends of the run, no false echo is kept and no true one is lost.
  claim every bed: LevelBed {
    if filter.is_on and bed.is_under(depths, filter) {
      every echo in result { (echo.verdict is :good) == bed.has(echo.sounding.depth) }
    }
  }

  expected = expected_depths(run.map(sounding => Meters(sounding.depth)), filter)
  prove every i in n..run.size - n {
    is_outvoted(depths[i], depths[i - n..i + n + 1], filter)
      == ((depths[i].units - expected[i].units).abs() > filter.limit.units)
  } by {
    median_has_the_casting_vote(depths[i], depths[i - n..i + n + 1], expected[i], filter)
  }

  List.filled_by(run.size, i => Echo {
    sounding: run[i],
    verdict: judge(run[i].depth, expected[i], filter),
  })
}

spec fn is_fair(echo: Echo, filter: SpikeFilter) -> Bool {
  match echo.verdict {
    :good => true
    :no_bottom | :by_hand(_) => false
    :spike(expected) =>
      filter.is_on and (echo.sounding.depth.units - expected.units).abs() > filter.limit.units
  }
}

// Most of the window is deeper by more than the limit, or most of it is shallower.
spec fn is_outvoted(depth: Meters, window: [Meters], filter: SpikeFilter) -> Bool {
  window.count(other => other.units > depth.units + filter.limit.units) > filter.neighbors
    or window.count(other => other.units < depth.units - filter.limit.units) > filter.neighbors
}

proof fn median_has_the_casting_vote(
  depth: Meters,
  window: [Meters],
  median: Meters,
  filter: SpikeFilter,
) {
  require window.size == 2 * filter.neighbors + 1, is_median_of(window, median)
  claim is_outvoted(depth, window, filter)
    == ((depth.units - median.units).abs() > filter.limit.units)

  spec deep = depth.units + filter.limit.units
  spec shallow = depth.units - filter.limit.units
  prove if median.units > deep {
    window.count(other => other.units > deep) + window.count(other => other < median) >= window.size
  }

  prove if median.units < shallow {
    window.count(other => other.units < shallow) + window.count(other => other > median)
      >= window.size
  }
}

pub fn good_soundings(echoes: [Echo]) -> List<Sounding> {
  claim identical(result, echoes.filter(echo => echo.verdict is :good).map(echo => echo.sounding))

  echoes.filter_map(echo => if echo.verdict is :good { some(echo.sounding) } else { none })
}

fn judge(depth: Meters, expected: Meters, filter: SpikeFilter) -> Verdict {
  is_spike = filter.is_on and (depth - expected).abs() > filter.limit
  if is_spike { :spike(expected) } else { :good }
}
