// The depth that each sounding of a run is expected to have, going by its neighbors.
import ./median { is_median_of, median }
import ./settings { Limit, SpikeFilter }
import ./units { Meters }

// A running median follows a slope or a step exactly, where a mean would round it off.
pub fn expected_depths(depths: [Meters], filter: SpikeFilter) -> List<Meters> {
  spec n = filter.neighbors
  claim result.size == depths.size
  claim every i in n..depths.size - n { is_median_of(depths[i - n..i + n + 1], result[i]) }
  claim every bed: LevelBed {
    if bed.is_under(depths, filter) {
      every depth in result { bed.has(depth) }
    }
  }

  // Three soundings can't show that one at an end is wrong, since they may be on a slope.
  if depths.size < 3 { return depths }
  if depths.size == 3 { return [depths[0], median(depths), depths[2]] }

  reach = min(filter.neighbors, (depths.size - 1) / 2)
  middle = List.filled_by(depths.size - 2 * reach, i => median(depths[i..i + 2 * reach + 1]))
  prove every bed: LevelBed {
    if bed.is_under(depths, filter) {
      every i in 0..middle.size { bed.has(middle[i]) }
    }
  } by {
    prove every i in 0..middle.size { bed.has(middle[i]) } by {
      majority_holds_the_median(bed, depths[i..i + 2 * reach + 1], middle[i])
    }
  }

  // A run's end is the start of the same run taken backward.
  prove identical(
    depths.reversed()[..2 * reach + 1],
    depths[depths.size - 2 * reach - 1..].reversed(),
  )

  start = expected_near_start(depths, middle, reach, filter.limit)
  end = expected_near_start(depths.reversed(), middle.reversed(), reach, filter.limit)
  start + middle + end.reversed()
}

// The first `reach` soundings lack some of their neighbors, and one of two rules applies to them.
// If the run starts on a slope with lone false echoes, they're expected on that slope. On a level
// bed, a clean slope or anything else, the bed is followed out from the middle.
fn expected_near_start(
  depths: [Meters],
  middle: [Meters],
  reach: Size,
  limit: Limit,
) -> List<Meters> {
  require 2 * reach < depths.size, reach > 0, not middle.is_empty()
  claim result.size == reach
  claim every bed: LevelBed {
    if bed.stands_out_in(depths, limit)
        and bed.has_no_ramp(depths, reach, limit)
        and depths[..2 * reach + 1].count(depth => bed.has(depth)) > reach
        and every depth in middle { bed.has(depth) } {
      every depth in result { bed.has(depth) }
    }
  }

  if not is_level(depths[..2 * reach + 1], limit)
      and slope_past_lone_echoes(depths, reach, limit) is some(slope) {
    return slope
  }

  followed_from_middle(depths, middle, reach, limit)
}

// Most of the window varies by no more than the limit, and the rest is well clear of that.
fn is_level(window: [Meters], limit: Limit) -> Bool {
  claim every bed: LevelBed {
    if bed.stands_out_in(window, limit)
        and window.count(depth => bed.has(depth)) > window.size / 2 {
      result
    }
  }

  middle = median(window)
  prove every bed: LevelBed {
    if window.count(depth => bed.has(depth)) > window.size / 2 { bed.has(middle) }
  } by {
    majority_holds_the_median(bed, window, middle)
  }

  near = window.filter(depth => (depth - middle).abs() <= limit)
  (some(low), some(high)) = (near.min(), near.max()) else panic("the median is near itself")
  spread = high - low
  near.size > window.size / 2
    and spread <= limit
    and not window.any(depth => limit < (depth - middle).abs() <= limit + spread)
}

// On a slope, one false echo moves every median around it by a step, and following those out to the
// end loses the bed. So if the start is a steady slope but for lone false echoes, this gives that
// slope. It looks as far as the two windows that the bed would be followed out from.
fn slope_past_lone_echoes(depths: [Meters], reach: Size, limit: Limit) -> List<Meters>? {
  require 2 * reach < depths.size, reach > 0
  claim if result is some(bed) { bed.size == reach }

  steps = List.filled_by(min(2 * reach + 1, depths.size - 1), i => depths[i + 1] - depths[i])
  step = median(steps)
  leeway = min(step.abs(), limit)
  var bed: List<Meters> = [depths[0]]
  for i in 1..steps.size + 1 {
    ahead = bed[i - 1] + step
    if (depths[i] - ahead).abs() <= leeway {
      bed.push(depths[i])
      continue
    }

    next = try depths.get(i + 1)
    stands_clear = (depths[i] - median([bed[i - 1], depths[i], next])).abs() > limit
    if not stands_clear or (next - ahead - step).abs() > leeway { return none }
    bed.push(ahead)
  }

  if bed == depths[..bed.size] { none } else { bed[..reach] }
}

// Near an end the window shrinks to stay centered, since a lopsided one takes a slope for a spike.
// But a few false echoes can outvote the bed in so small a window, so the bed is followed out from
// the middle, and only a steady slope may lead away from it.
fn followed_from_middle(
  depths: [Meters],
  middle: [Meters],
  reach: Size,
  limit: Limit,
) -> List<Meters> {
  require 2 * reach < depths.size, not middle.is_empty()
  claim result.size == reach
  claim every bed: LevelBed {
    if bed.stands_out_in(depths, limit)
        and bed.has_no_ramp(depths, reach, limit)
        and every depth in middle { bed.has(depth) } {
      every depth in result { bed.has(depth) }
    }
  }

  var expected = List<Meters>.filled(reach, 0)
  var next = middle[0], next_but_one = middle.get(1) else middle[0]
  for i in reverse 0..reach {
    invariant every bed: LevelBed {
      if bed.stands_out_in(depths, limit)
          and bed.has_no_ramp(depths, reach, limit)
          and every depth in middle { bed.has(depth) } {
        bed.has(next) and bed.has(next_but_one) and every j in i..reach { bed.has(expected[j]) }
      }
    }

    nearby = median(depths[..2 * i + 1])
    carries_on = (nearby - carried_on(nearby, next, next_but_one)).abs() <= limit
    starts_slope = i > 0
      and is_halfway(depths[i], depths[i - 1], next, limit)
      and (depths[i] - nearby).abs() <= limit
    expected[i] = if carries_on or starts_slope { nearby } else { next }
    next_but_one = next
    next = expected[i]
  }

  expected
}

fn is_halfway(depth: Meters, one: Meters, other: Meters, limit: Limit) -> Bool {
  (depth * 2 - one - other).abs() <= limit * 2
}

// The nearest depth to this one at which the bed levels off, keeps its slope, or is in between.
fn carried_on(depth: Meters, next: Meters, next_but_one: Meters) -> Meters {
  median([depth, next, next * 2 - next_but_one])
}

// A seabed that stays within `roughness` of one depth. Both are in millimeters.
pub spec data LevelBed { depth: Int, roughness: Int }

pub spec fn LevelBed.has(self, depth: Meters) -> Bool { (depth.units - @depth).abs() <= @roughness }

// The run is over this bed, and its false echoes can be told from it. They're too few to be half of
// any window, and those at its ends don't line up as a slope would.
pub spec fn LevelBed.is_under(self, depths: [Meters], filter: SpikeFilter) -> Bool {
  reach = min(filter.neighbors, (depths.size - 1) / 2)
  depths.size >= 4
    and @stands_out_in(depths, filter.limit)
    and @has_no_ramp(depths, reach, filter.limit)
    and @has_no_ramp(depths.reversed(), reach, filter.limit)
    and every i in 0..depths.size - 2 * reach {
      depths[i..i + 2 * reach + 1].count(depth => @has(depth)) > reach
    }
}

// The bed is smoother than the limit, and every other echo is well clear of it.
pub spec fn LevelBed.stands_out_in(self, depths: [Meters], limit: Limit) -> Bool {
  0 <= 2 * @roughness <= limit.units and every depth in depths {
    @has(depth) or (depth.units - @depth).abs() > limit.units + 3 * @roughness
  }
}

// Among the first few, no false echo is about halfway between the one before it and the bed.
pub spec fn LevelBed.has_no_ramp(self, depths: [Meters], count: Int, limit: Limit) -> Bool {
  every i in 1..min(count, depths.size) {
    @has(depths[i])
      or (2 * depths[i].units - depths[i - 1].units - @depth).abs() > 2 * limit.units + @roughness
  }
}

proof fn majority_holds_the_median(bed: LevelBed, window: [Meters], middle: Meters) {
  require is_median_of(window, middle), window.count(depth => bed.has(depth)) > window.size / 2
  claim bed.has(middle)

  spec on_bed = window.count(depth => bed.has(depth))

  // A median below the bed would have the whole majority above it.
  prove if middle.units > bed.depth + bed.roughness {
    on_bed <= window.count(depth => depth < middle)
  }

  // And one above the bed would have it below.
  prove if middle.units < bed.depth - bed.roughness {
    on_bed <= window.count(depth => depth > middle)
  }
}

// The conditions above can be met, as by two false echoes at the start of a slightly rough bed.
pub proof fn a_burst_at_the_start_qualifies(depths: [Meters], filter: SpikeFilter) {
  require depths == [5.0, 1.0, 1.0, 5.1, 4.9, 5.0], filter.limit == 0.5, filter.neighbors == 3
  claim LevelBed { depth: 5000, roughness: 100 }.is_under(depths, filter)
}
