// Which way the boat was going when it took a sounding.
import ./geometry { Vector }
import ./soundings { Sounding }
import ./units { Time, second }

// Long enough that a position's jitter doesn't turn the heading.
pub const heading_seconds = 5

// The step from the earliest to the latest position that was logged around this time. There's none
// if they're the same. The track has to be in order of time.
pub fn heading_at(track: [Sounding], time: Time) -> Vector? {
  start = track.partition_point(each => each.time < time - heading_seconds * second)
  end = track.partition_point(each => each.time <= time + heading_seconds * second)
  if start >= end { return none }

  (from, to) = (track[start].position, track[end - 1].position)
  if from == to { none } else { from.to(to) }
}
