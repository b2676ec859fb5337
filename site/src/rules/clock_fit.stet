// Tries many clock offsets, to find the one at which the crossings agree best.
import ./agreement { check_all, mismatch_sizes, root_mean_square }
import ./crossings { Crossing }
import ./median { median }
import ./settings { ClockOffset, Settings, longest_clock_offset }
import ./tide { GapMinutes, TideRecord }
import ./units { Meters }

const hour = 3600
const reach = 2 * hour
pub const trial_step = 30

// With fewer crossings than this, some offset would fit them by chance.
const fewest_crossings = 3

// An offset that's more than this many seconds from the best is a rival answer.
const dip_reach = 15 * 60

// The four hours of offsets that the slider covers and that are tried.
pub data OffsetRange { low: ClockOffset = -reach, high: ClockOffset = reach }
pub data Trial { offset: ClockOffset, compared: Int, mismatch: Meters? }

// The range moves only for an offset outside it, so it never shifts under a dragged slider.
pub fn OffsetRange.holding(self, offset: ClockOffset) -> OffsetRange {
  claim result.low <= offset <= result.high

  if @low <= offset <= @high { return self }
  middle = (offset / hour * hour).clamp(reach - longest_clock_offset, longest_clock_offset - reach)
  OffsetRange { low: middle - reach, high: middle + reach }
}

// An offset could look good just by pushing most crossings out of the tide record. So a trial has
// no mismatch unless it compares at least half as many as the fullest trial does.
pub fn try_offsets(
  crossings: [Crossing],
  gauge: TideRecord,
  longest_gap: GapMinutes,
  range: OffsetRange,
) -> List<Trial> {
  var trials = List<Trial>()
  for offset in range.low..=range.high by trial_step {
    settings = Settings { clock_offset: offset, longest_gap }
    sizes = mismatch_sizes(check_all(crossings, gauge, settings))
    trials.push(Trial { offset, compared: sizes.size, mismatch: capped_mismatch(sizes) })
  }

  most = trials.map(trial => trial.compared).max() else 0
  for edit trial in trials {
    if trial.compared < max(fewest_crossings, most.ceil_div(2)) { trial.mismatch = none }
  }

  trials
}

// A position that jumps makes false crossings, whose mismatches would outweigh all the true ones.
fn capped_mismatch(sizes: [Meters]) -> Meters? {
  if sizes.is_empty() { return none }
  cap = max(median(sizes) * 5, 0.1)
  root_mean_square(sizes.map(size => min(size, cap)))
}

// Only the bottom of a clear dip is offered. If the tide rose steadily throughout, every offset
// fits equally well, and if the curve is still falling where it ends, the answer may lie beyond.
// The tide can also rise alike at two times, which gives a second dip that's as good as the first.
pub fn best_offset(trials: [Trial]) -> ClockOffset? {
  claim if result is some(best) {
    any trial in trials { trial.offset == best and is_singled_out(trial, trials) }
  }

  curve = trials.filter_map(trial => trial.mismatch.map(mismatch => (trial.offset, mismatch)))
  bottom = try curve.find_min_by(((offset, mismatch)) => (mismatch, offset.abs()))
  (best, lowest) = curve[bottom]
  rim = nearly_as_good(lowest, :ceiling)
  if not curve[..bottom].any(point => point.1 > rim)
      or not curve[bottom..].any(point => point.1 > rim) {
    return none
  }

  rivals = curve.filter(point => (point.0 - best).abs() > dip_reach)
  if rivals.any(point => point.1 <= nearly_as_good(lowest, :floor)) { none } else { best }
}

// The largest mismatch that's nearly as good as the lowest, which is a quarter plus 5 mm more.
// Mismatches are whole millimeters, so rounding the quarter down gives the exact rule, which rivals
// are held to. A dip's rim rounds it up, and so may be a millimeter higher.
fn nearly_as_good(lowest: Meters, rounding: Round) -> Meters {
  lowest + lowest.div(4, rounding) + 0.005
}

// No offset does better, and any that's over 15 minutes off does worse by over a quarter plus 5 mm.
spec fn is_singled_out(best: Trial, trials: [Trial]) -> Bool {
  best.mismatch is some(lowest) and every other in trials {
    if other.mismatch is some(mismatch) {
      mismatch >= lowest
        and if (other.offset - best.offset).abs() > 900 {
          4 * mismatch.units > 5 * lowest.units + 20
        }
    }
  }
}
