// Finds where the boat crossed its own path. That depends on no correction.
import ./geometry { Bounds, Point }
import ./settings { PauseSeconds }
import ./soundings { Depth, Sounding, runs }
import ./units { Time, to_float, to_meters }

// When the boat went over a crossing, and the raw depth there, from the soundings on either side.
pub data Pass { time: Time, depth: Depth }
pub data Crossing { position: Point, first: Pass, second: Pass }

// The track is cut into stretches of about this many meters, and two that don't adjoin can cross
// once. Otherwise a boat lying still, with its position jittering, would cross itself thousands of
// times, and always agree.
const stretch_length = 10.0

// In meters a second, which is about 30 knots.
const top_speed = 15.0

// A boat that takes more steps than this over one stretch is lying still.
const most_steps = 1000

type Stretch { soundings: [Sounding], bounds: Bounds }

// The track has to be in order of time. The crossings come back in the order that they were made.
pub fn find_crossings(track: [Sounding], longest_pause: PauseSeconds) -> List<Crossing> {
  var stretches = List<Stretch>()
  for run in runs(track, longest_pause) {
    for leg in legs_of(run) { stretches.append(stretches_of(leg)) }
  }

  stretches.sort_by(stretch => stretch.bounds.west)

  var found = List<Crossing>()
  for i, one in stretches {
    for other in stretches[i + 1..] {
      if other.bounds.west > one.bounds.east { break }
      if one.crossing_with(other) is some(crossing) { found.push(crossing) }
    }
  }

  found.sorted_by(crossing => (crossing.second.time, crossing.first.time))
}

// A receiver that loses its fix may log 0,0 or anywhere else. The boat never went there and back,
// so the path breaks at each step that it couldn't have sailed.
fn legs_of(run: [Sounding]) -> List<[Sounding]> {
  var legs = List<[Sounding]>(), start = 0
  for end in 1..run.size + 1 {
    if end == run.size or not could_sail(run[end - 1], run[end]) {
      legs.push(run[start..end])
      start = end
    }
  }

  legs
}

// The extra second allows for times that are only logged to the second.
fn could_sail(from: Sounding, to: Sounding) -> Bool {
  seconds = F64(to.time - from.time) / 1000.0 + 1.0
  from.position.distance_to(to.position) <= top_speed * seconds
}

// Each stretch begins with the sounding that ended the one before.
fn stretches_of(leg: [Sounding]) -> List<Stretch> {
  var stretches = List<Stretch>(), start = 0
  for end in 1..leg.size {
    if end == leg.size - 1 or leg[start].position.distance_to(leg[end].position) >= stretch_length {
      part = leg[start..end + 1]
      bounds =
        Bounds.around(part.map(sounding => sounding.position)) else panic("a stretch has two ends")
      stretches.push(Stretch { soundings: part, bounds })
      start = end
    }
  }

  stretches
}

fn Stretch.crossing_with(self, other: Stretch) -> Crossing? {
  // However long the boat lingered, two stretches are quick to compare.
  claim intersect.calls.size <= 1_000_000

  if not @bounds.overlaps(other.bounds) or @leads_into(other) or other.leads_into(self) {
    return none
  }

  (steps, other_steps) = (@steps_under_way(), other.steps_under_way())
  for done, i in steps {
    invariant intersect.calls.size <= done * most_steps

    for tried, j in other_steps {
      invariant intersect.calls.size <= done * most_steps + tried

      crossing =
        intersect(@soundings[i - 1], @soundings[i], other.soundings[j - 1], other.soundings[j])
      if crossing is not none { return crossing }
    }
  }

  none
}

// Each step is given by the sounding that ends it. If the boat lay still, only those by which it
// came and went count.
fn Stretch.steps_under_way(self) -> List<Int> {
  all = @soundings.size - 1
  left_out = max(all - most_steps, 0)
  List.filled_by(all - left_out, i => if i < most_steps / 2 { i + 1 } else { i + 1 + left_out })
}

fn Stretch.leads_into(self, next: Stretch) -> Bool {
  @soundings[@soundings.size - 1].row == next.soundings[0].row
}

// Where the step from a to b crosses the one from c to d.
fn intersect(a: Sounding, b: Sounding, c: Sounding, d: Sounding) -> Crossing? {
  along_ab = try share_before_line(a.position, b.position, c.position, d.position)
  along_cd = try share_before_line(c.position, d.position, a.position, b.position)
  position = point_between(a.position, b.position, along_ab)

  // For two steps in line the shares are only rounding error, and may lead to different places.
  if position.distance_to(point_between(c.position, d.position, along_cd)) > 0.001 { return none }

  (one, other) = (pass_between(a, b, along_ab), pass_between(c, d, along_cd))
  (first, second) = if one.time <= other.time { (one, other) } else { (other, one) }
  Crossing { position, first, second }
}

// How much of a step comes before it crosses the endless line through p and q. A point that's right
// on the line counts as being to one side, so that only one of its two steps crosses.
fn share_before_line(from: Point, to: Point, p: Point, q: Point) -> F64? {
  (before, after) = (p.to(q).cross(p.to(from)), p.to(q).cross(p.to(to)))
  if (before > 0.0) == (after > 0.0) { none } else { before / (before - after) }
}

fn point_between(from: Point, to: Point, share: F64) -> Point {
  Point { east: mix(from.east, to.east, share), north: mix(from.north, to.north, share) }
}

fn pass_between(from: Sounding, to: Sounding, share: F64) -> Pass {
  Pass {
    time: mix(F64(from.time), F64(to.time), share).round().to_int_clamped(),
    depth: to_meters(mix(to_float(from.depth), to_float(to.depth), share)),
  }
}

fn mix(from: F64, to: F64, share: F64) -> F64 { from + (to - from) * share }
