// A made-up survey of a harbor entrance, with the faults that real ones have. It's given as text,
// so that it takes the same path as anything that's pasted.
import random { Rng }
import ./input/pasted { Pasted }
import ./output/wording { full_time }
import ./rules/geometry { Point }
import ./rules/lines { Line }
import ./rules/units { minute, second }

pub const sensor_depth = 0.6

const clock_lead = 23 * minute
const departure = 1_789_372_800_000  // This is 08:00 on 14 September 2026.
const high_water = departure + 55 * minute
const ping_interval = 2 * second
const meters_per_ping = 2.2

// The crew stops after the sixth line, and sets off again just before the gauge comes back to life.
const lines_before_break = 6
const break_end = departure + 86 * minute
const gauge_failure = departure + 60 * minute
const gauge_repair = departure + 90 * minute

// Positions are worked out from this corner of the grid.
const origin = Point { east: 412_000.0, north: 5_621_000.0 }

pub fn survey() -> Pasted {
  Pasted { soundings: soundings_text(), tide: tide_text(), lines: lines_text() }
}

// A winding channel, with a bar on its north side and sand waves over both.
fn true_bed(at: Point) -> F64 {
  channel = 150.0 + 50.0 * (at.east / 130.0).sin()
  -1.8
    - (5.5 + at.east / 150.0) * bell(at.north - channel, 62.0 + at.east / 20.0)
    + 2.3 * bell(at.north - 290.0, 45.0) * bell(at.east - 330.0, 220.0)
    + 0.16 * (at.north / 7.0 + at.east / 40.0).sin()
}

fn bell(distance: F64, width: F64) -> F64 { (-(distance / width).powi(2)).exp() }

fn true_tide(time: Int) -> F64 {
  2.6 + 2.2 * (F64(time - high_water) / F64(118 * minute)).cos()
}

// Ten cross sections, and then three tie lines that run across them all.
fn plan() -> List<Line> {
  sections = List.filled_by(10, i => {
    east = 60.0 * F64(i)
    Line {
      name: "S{i + 1}",
      start: Point { east, north: 0.0 },
      end: Point { east: east + 40.0, north: 360.0 },
    }
  })

  ties = List.filled_by(3, i => {
    north = 80.0 + 105.0 * F64(i)
    Line {
      name: "T{i + 1}",
      start: Point { east: -25.0, north },
      end: Point { east: 605.0, north: north - 20.0 },
    }
  })

  sections + ties
}

// The boat runs the lines in alternate directions, and keeps logging from each to the next.
fn voyage() -> List<(Int, Point)> {
  var fixes = List<(Int, Point)>(), time = departure
  for i, line in plan() {
    is_forward = (i % 2 == 0) == line.name.starts_with("S")
    (start, end) = if is_forward { (line.start, line.end) } else { (line.end, line.start) }
    var path = steer(start, end)
    if i == lines_before_break {
      time = break_end
    } else if fixes.last() is some((_, last)) {
      path = steer(last, start) + path
    }

    for position in path {
      fixes.push((time, position))
      time += ping_interval
    }
  }

  fixes
}

// No helm holds a line exactly, so the path weaves a few meters to each side.
fn steer(start: Point, end: Point) -> List<Point> {
  course = start.to(end)
  pings = (course.length() / meters_per_ping).to_int_clamped()
  List.filled_by(pings, i => {
    share = F64(i) / F64(pings)
    weave = 4.0 * (share * 3.14).sin() * (F64(i) / 11.0 + start.east).sin() / course.length()
    Point {
      east: start.east + course.east * share + course.north * weave,
      north: start.north + course.north * share - course.east * weave,
    }
  })
}

// What the sounder logs: now and then nothing, a fish or a second bounce, and otherwise the bed.
fn logged_depth(depth: F64, edit rng: Rng) -> F64 {
  match rng.below(400) {
    0 | 1 => 0.0
    2..=9 => depth * (0.35 + 0.45 * rng.float())
    10 => depth * 2.0
    else => depth + 0.02 * rng.normal()
  }
}

fn grid_text(at: Point) -> Text {
  "{(origin.east + at.east).to_fixed(2)},{(origin.north + at.north).to_fixed(2)}"
}

fn soundings_text() -> Text {
  var rng = random.new(7)
  var rows = voyage().map(((time, position)) => {
    depth = logged_depth(true_tide(time) - sensor_depth - true_bed(position), edit rng)
    "{full_time(time + clock_lead)},{grid_text(position)},{depth.to_fixed(2)}\n"
  })

  rows[8] = "{rows[8].first_bytes(24)}\n"  // The logger cut this row short.
  "time,easting,northing,depth\n" + rows.join("")
}

fn tide_text() -> Text {
  var text = "time,height\n"
  for time in departure - 150 * minute..=departure + 300 * minute by 5 * minute {
    if gauge_failure < time < gauge_repair { continue }
    text.add("{full_time(time)},{true_tide(time).to_fixed(3)}\n")
  }

  text
}

fn lines_text() -> Text {
  rows = plan().map(line => "{line.name},{grid_text(line.start)},{grid_text(line.end)}\n")
  "name,start easting,start northing,end easting,end northing\n" + rows.join("")
}
