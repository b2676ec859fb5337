// Which way the boat was going when it took a sounding.
import ./geometry { Vector }
import ./soundings { Sounding, is_in_order }
import ./units { second }

// Long enough that a position's jitter doesn't turn the heading.
pub const heading_seconds = 5

// A position that's further than this from a sounding is taken for a lost fix. It's 100 m, to the
// nearest millimeter.
const heading_reach = 100.0005

// The step from the earliest to the latest position that was logged around this sounding. There's
// none if they're the same. The track has to be in order of time.
pub fn heading_at(track: [Sounding], sounding: Sounding) -> Vector? {
  claim if is_in_order(track) and result is some(step) { is_heading(step, track, sounding) }
  claim if is_in_order(track) and result is none {
    (every each in track { not is_around(each, sounding) }) or any first in track {
      any last in track {
        are_the_ends(first, last, track, sounding) and first.position == last.position
      }
    }
  }

  start = track.partition_point(each => each.time < sounding.time - heading_seconds * second)
  end = track.partition_point(each => each.time <= sounding.time + heading_seconds * second)
  if start >= end { return none }

  from = (try track[start..end].first_where(each => is_in_reach(each, sounding))).position
  to = (try track[start..end].last_where(each => is_in_reach(each, sounding))).position
  if from == to { none } else { from.to(to) }
}

// This has to be quick, since many rows may share one time.
fn is_in_reach(fix: Sounding, sounding: Sounding) -> Bool {
  east = fix.position.east - sounding.position.east
  north = fix.position.north - sounding.position.north
  east * east + north * north <= heading_reach * heading_reach
}

pub spec fn is_heading(step: Vector, track: [Sounding], sounding: Sounding) -> Bool {
  any first in track {
    any last in track {
      are_the_ends(first, last, track, sounding)
        and first.position != last.position
        and identical(step, first.position.to(last.position))
    }
  }
}

// These are the earliest and the latest around it. Of two at one time, the upper row is earlier.
spec fn are_the_ends(
  first: Sounding,
  last: Sounding,
  track: [Sounding],
  sounding: Sounding,
) -> Bool {
  is_around(first, sounding) and is_around(last, sounding) and every other in track {
    if is_around(other, sounding) {
      (first.time, first.row) <= (other.time, other.row)
        and (other.time, other.row) <= (last.time, last.row)
    }
  }
}

spec fn is_around(other: Sounding, sounding: Sounding) -> Bool {
  step = sounding.position.to(other.position)
  (other.time - sounding.time).abs() <= 5000 and step.dot(step) <= 100.0005 * 100.0005
}
