// Which way the boat was going when it took a sounding.
import ./geometry { Vector }
import ./soundings { Sounding, is_in_order }
import ./units { Time, second }

// Long enough that a position's jitter doesn't turn the heading.
pub const heading_seconds = 5

// The step from the earliest to the latest position that was logged around this time. There's none
// if they're the same. The track has to be in order of time.
pub fn heading_at(track: [Sounding], time: Time) -> Vector? {
  claim if is_in_order(track) and result is some(step) { is_heading(step, track, time) }
  claim if is_in_order(track) and result is none {
    (every each in track { (each.time - time).abs() > 5000 }) or any first in track {
      any last in track {
        are_the_ends(first, last, track, time) and first.position == last.position
      }
    }
  }

  start = track.partition_point(each => each.time < time - heading_seconds * second)
  end = track.partition_point(each => each.time <= time + heading_seconds * second)
  if start >= end { return none }

  (from, to) = (track[start].position, track[end - 1].position)
  if from == to { none } else { from.to(to) }
}

pub spec fn is_heading(step: Vector, track: [Sounding], time: Time) -> Bool {
  any first in track {
    any last in track {
      are_the_ends(first, last, track, time)
        and first.position != last.position
        and identical(step, first.position.to(last.position))
    }
  }
}

// These are the earliest and the latest within 5 seconds. Of two at one time, the upper row is
// earlier.
spec fn are_the_ends(first: Sounding, last: Sounding, track: [Sounding], time: Time) -> Bool {
  (first.time - time).abs() <= 5000 and (last.time - time).abs() <= 5000 and every other in track {
    if (other.time - time).abs() <= 5000 {
      (first.time, first.row) <= (other.time, other.row)
        and (other.time, other.row) <= (last.time, last.row)
    }
  }
}
