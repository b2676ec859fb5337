// What becomes of one sounding: a bed level on a line, or a reason for having none.
import ./echoes { Echo }
import ./heading { heading_at }
import ./lines { Line, can_be_set_out, leads_to, nearest }
import ./settings { Settings }
import ./soundings { Depth, Sounding }
import ./tide { Gap, Height, TideRecord, is_covered, is_gap_around, is_outside }
import ./units { Meters, to_meters }

// A corrected sounding. Only this file can make one, and only from a raw Sounding, so there's no
// way to correct one again.
pub type Level {
  pub readonly sounding: Sounding,
  pub readonly line: Size,
  pub readonly chainage: Meters,
  pub readonly offset: Meters,
  pub readonly tide: Height,
  pub readonly bed: Meters,
}

pub type Reason =
  | no_bottom
  | by_hand(note: Text)
  | spike(expected: Meters)
  | tide_gap(Gap)
  | outside_tide_record
  | off_line(nearest: Text, distance: Meters)
  | no_lines
  | no_heading
  | off_heading(corridor: Meters)

pub type Outcome = placed(Level) | rejected(Reason)

// A line's place in the plan, or why no line takes the sounding.
pub type Destination = on_line(Size) | nowhere(Reason)

// The bed's height above the reference. All three vertical corrections are made here alone.
pub fn bed_level(depth: Depth, tide: Height, settings: Settings) -> Meters {
  water = settings.gauge_zero + tide
  sensor = water - settings.sensor_depth
  sensor - depth
}

// `track` is every readable sounding in order of time, which gives the boat's heading.
pub fn outcome_of(
  echo: Echo,
  track: [Sounding],
  gauge: TideRecord,
  plan: [Line],
  settings: Settings,
) -> Outcome {
  claim (result is :placed(_)) == is_usable(echo, track, gauge, plan, settings)
  claim if result is :placed(level) {
    identical(level.sounding, echo.sounding)
      and is_corrected_once(level, gauge, settings)
      and is_on_its_line(level, track, plan, settings)
  }

  claim if result is :rejected(reason) { is_true_of(reason, echo, track, gauge, plan, settings) }

  sounding = echo.sounding
  if echo.verdict is :no_bottom { return :rejected(:no_bottom) }
  if echo.verdict is :by_hand(note) { return :rejected(:by_hand(note)) }
  if echo.verdict is :spike(expected) { return :rejected(:spike(expected)) }

  height = match gauge.at(settings.gauge_time(sounding.time), settings.longest_gap) {
    :known(height) => height
    :in_gap(gap) => return :rejected(:tide_gap(gap))
    :outside_record => return :rejected(:outside_tide_record)
  }

  index = match destination_of(sounding, track, plan, settings) {
    :on_line(index) => index
    :nowhere(reason) => return :rejected(reason)
  }

  line = plan[index]
  proof can_be_set_out(line, sounding.position)
  :placed(Level {
    sounding,
    line: index,
    chainage: to_meters(line.chainage(sounding.position)),
    offset: to_meters(line.offset(sounding.position)),
    tide: height,
    bed: bed_level(sounding.depth, height, settings),
  })
}

// This takes no notice of the depth or the tide, so it also says where a reject's mark is drawn.
pub fn destination_of(
  sounding: Sounding,
  track: [Sounding],
  plan: [Line],
  settings: Settings,
) -> Destination {
  closest = nearest(plan, sounding.position) else return :nowhere(:no_lines)
  if closest.distance > settings.corridor {
    return :nowhere(:off_line(plan[closest.line].name, closest.distance))
  }

  if not settings.follows_heading { return :on_line(closest.line) }

  // The closest line is never a fallback, since the boat may have been crossing it.
  heading = heading_at(track, sounding) else return :nowhere(:no_heading)
  match nearest(plan, sounding.position, heading: heading) {
    some(found) if found.distance <= settings.corridor => :on_line(found.line)
    else => :nowhere(:off_heading(settings.corridor))
  }
}

// The line is near enough, and the boat was heading along it if that's asked for.
spec fn may_take(line: Line, sounding: Sounding, track: [Sounding], settings: Settings) -> Bool {
  line.distance_to(sounding.position) <= settings.corridor
    and if settings.follows_heading {
      heading_at(track, sounding) is some(heading) and line.is_along(heading)
    }
}

// It's the nearest line that may take the sounding, or the first listed of those that tie.
spec fn is_line_for(
  chosen: Size,
  sounding: Sounding,
  track: [Sounding],
  plan: [Line],
  settings: Settings,
) -> Bool {
  position = sounding.position
  chosen < plan.size
    and may_take(plan[chosen], sounding, track, settings)
    and every other in 0..plan.size {
      if may_take(plan[other], sounding, track, settings) {
        (plan[chosen].distance_to(position), chosen) <= (plan[other].distance_to(position), other)
      }
    }
}

// It's a true echo, the gauge was being read when it was taken, and some line may take it.
pub spec fn is_usable(
  echo: Echo,
  track: [Sounding],
  gauge: TideRecord,
  plan: [Line],
  settings: Settings,
) -> Bool {
  echo.verdict is :good
    and is_covered(gauge, echo.sounding.time + settings.clock_offset * 1000, settings.longest_gap)
    and any line in plan { may_take(line, echo.sounding, track, settings) }
}

// The clock offset, the tide, the gauge's zero and the sensor's depth each count exactly once.
pub spec fn is_corrected_once(level: Level, gauge: TideRecord, settings: Settings) -> Bool {
  raw = level.sounding
  gauge.at(raw.time + settings.clock_offset * 1000, settings.longest_gap) is :known(height)
    and level.tide == height
    and level.bed == height + settings.gauge_zero - settings.sensor_depth - raw.depth
}

pub spec fn is_on_its_line(
  level: Level,
  track: [Sounding],
  plan: [Line],
  settings: Settings,
) -> Bool {
  position = level.sounding.position
  is_line_for(level.line, level.sounding, track, plan, settings)
    and level.chainage == to_meters(plan[level.line].chainage(position))
    and level.offset == to_meters(plan[level.line].offset(position))
    and if plan[level.line].length() >= 1.0 {
      leads_to(plan[level.line], level.chainage, level.offset, position)
    }
}

// The reason and its figures are right, and no earlier reason applies.
pub spec fn is_true_of(
  reason: Reason,
  echo: Echo,
  track: [Sounding],
  gauge: TideRecord,
  plan: [Line],
  settings: Settings,
) -> Bool {
  raw = echo.sounding
  time = raw.time + settings.clock_offset * 1000
  has_tide = is_covered(gauge, time, settings.longest_gap)
  is_down_to_heading = echo.verdict is :good
    and has_tide
    and settings.follows_heading
    and any line in plan { line.distance_to(raw.position) <= settings.corridor }

  match reason {
    :no_bottom => echo.verdict is :no_bottom
    :by_hand(note) => echo.verdict == :by_hand(note)
    :spike(expected) => echo.verdict == :spike(expected)
    :tide_gap(gap) => echo.verdict is :good
      and not has_tide
      and is_gap_around(gauge, gap, time, settings.longest_gap)
    :outside_tide_record => echo.verdict is :good and not has_tide and is_outside(gauge, time)
    :off_line(name, distance) => echo.verdict is :good
      and has_tide
      and distance > settings.corridor
      and (every line in plan { line.distance_to(raw.position) >= distance })
      and any line in plan {
        line.name == name and line.distance_to(raw.position) == distance
      }
    :no_lines => echo.verdict is :good and has_tide and plan.is_empty()
    :no_heading => is_down_to_heading and heading_at(track, raw) is none
    :off_heading(corridor) => is_down_to_heading
      and heading_at(track, raw) is not none
      and corridor == settings.corridor
      and every line in plan { not may_take(line, raw, track, settings) }
  }
}

// This is worded from the sea's side, so that it would catch a wrong sign. Wherever the water and
// the bed really are, what the gauge and the sounder would read leads back to that bed.
pub proof fn finds_the_true_bed(
  water: Meters,
  bed: Meters,
  depth: Depth,
  tide: Height,
  settings: Settings,
) {
  require tide == water - settings.gauge_zero
  require bed + depth + settings.sensor_depth == water

  claim bed_level(depth, tide, settings) == bed
}
