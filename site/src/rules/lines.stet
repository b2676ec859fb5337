// The planned survey lines, and which of them a position belongs to. A line's own direction is its
// course, and the boat's is its heading.
import ./geometry { Point, Vector }
import ./units { Meters, to_float, to_meters }

// How far from a line's direction, in degrees, the boat may head and still be running it.
pub const widest_angle = 30

const widest_tangent = F64(widest_angle).to_radians().tan()

pub data Line { name: Text, start: Point, end: Point }

// The line's place in the plan, and how far a position is from it.
pub data Nearest { line: Size, distance: Meters }

pub fn Line.length(self) -> F64 { @start.distance_to(@end) }

// How far along the line a position is. It's negative before the start.
pub fn Line.chainage(self, position: Point) -> F64 {
  @start.to(@end).dot(@start.to(position)) / @length()
}

// How far to the right of the line a position is, looking from its start to its end.
pub fn Line.offset(self, position: Point) -> F64 {
  @start.to(position).cross(@start.to(@end)) / @length()
}

// The distance to the nearest part of the line, which may be one of its ends.
pub fn Line.distance_to(self, position: Point) -> Meters {
  course = @start.to(@end)
  if course.dot(@start.to(position)) <= 0.0 { return to_meters(@start.distance_to(position)) }
  if course.dot(@end.to(position)) >= 0.0 { return to_meters(@end.distance_to(position)) }
  to_meters(@offset(position).abs())
}

// Whether a boat with this heading is going along the line, in either direction.
pub fn Line.is_along(self, heading: Vector) -> Bool {
  claim if result { not is_across(self, heading) }

  course = @start.to(@end)
  (along, across) = (course.dot(heading).abs(), course.cross(heading).abs())
  along > 0.0 and across <= along * widest_tangent
}

// The boat makes more way across the line than along it.
pub spec fn is_across(line: Line, heading: Vector) -> Bool {
  course = line.start.to(line.end)
  course.cross(heading).abs() > course.dot(heading).abs()
}

// Given a heading, this passes over the lines that aren't along it.
pub fn nearest(lines: [Line], position: Point, heading: Vector? = none) -> Nearest? {
  claim (result is none) == every line in lines { not suits(line, heading) }
  claim if result is some(found) {
    is_nearest(lines, found.line, position, heading)
      and found.distance == lines[found.line].distance_to(position)
  }

  var best: Nearest? = none
  for index, line in lines {
    if heading is some(step) and not line.is_along(step) { continue }
    distance = line.distance_to(position)
    if best is some(so_far) and so_far.distance <= distance { continue }
    best = Nearest { line: index, distance }
  }

  best
}

spec fn suits(line: Line, heading: Vector?) -> Bool {
  if heading is some(step) { line.is_along(step) } else { true }
}

// No line that suits is nearer than the chosen one, and a tie goes to the one that's listed first.
spec fn is_nearest(lines: [Line], chosen: Size, position: Point, heading: Vector?) -> Bool {
  chosen < lines.size and suits(lines[chosen], heading) and every other in 0..lines.size {
    if suits(lines[other], heading) {
      (lines[chosen].distance_to(position), chosen) <= (lines[other].distance_to(position), other)
    }
  }
}

// This is worded as a surveyor would set a point out. Walk the chainage from the start towards the
// end, turn right and walk the offset, and you're within 2 mm of the position on each axis.
pub spec fn leads_to(line: Line, chainage: Meters, offset: Meters, position: Point) -> Bool {
  opaque
  (east, north) = (line.end.east - line.start.east, line.end.north - line.start.north)
  length = (east * east + north * north).sqrt()
  (along, across) = (F64(chainage.units) / 1000.0, F64(offset.units) / 1000.0)
  (along * (east / length) + across * (north / length) - (position.east - line.start.east)).abs()
      <= 0.002
    and (
      along * (north / length) - across * (east / length) - (position.north - line.start.north)
    ).abs() <= 0.002
}

// A line under a meter long is never read into the plan.
pub proof fn can_be_set_out(line: Line, position: Point) {
  spec (along, across) = (line.chainage(position), line.offset(position))
  claim if line.length() >= 1.0 {
    leads_to(line, to_meters(along), to_meters(across), position)
  }

  if line.length() >= 1.0 {
    (course, step) = (line.start.to(line.end), line.start.to(position))
    turns_back(course, step)
    unit = Vector { east: course.east / line.length(), north: course.north / line.length() }
    survives_rounding(
      unit,
      step,
      along,
      across,
      to_float(to_meters(along)),
      to_float(to_meters(across)),
    )
  }
}

// Turning a step into the line's frame and back again loses under half a millimeter.
proof fn turns_back(course: Vector, step: Vector) {
  spec unit = Vector { east: course.east / course.length(), north: course.north / course.length() }

  spec along = course.dot(step) / course.length()
  spec across = step.cross(course) / course.length()

  require is_within(course, 2.1e9), is_within(step, 2.1e9), course.length() >= 1.0

  claim is_within(unit, 1.01) and along.abs() <= 5.0e9 and across.abs() <= 5.0e9
  claim is_within(miss(unit, along, across, step), 0.0005)
}

proof fn survives_rounding(
  unit: Vector,
  step: Vector,
  along: F64,
  across: F64,
  rounded_along: F64,
  rounded_across: F64,
) {
  require is_within(unit, 1.01), is_within(step, 2.1e9), along.abs() <= 5.0e9, across.abs() <= 5.0e9
  require (rounded_along - along).abs() <= 0.00051, (rounded_across - across).abs() <= 0.00051
  require is_within(miss(unit, along, across, step), 0.0005)

  claim is_within(miss(unit, rounded_along, rounded_across, step), 0.002)
}

spec fn miss(unit: Vector, along: F64, across: F64, step: Vector) -> Vector {
  Vector {
    east: along * unit.east + across * unit.north - step.east,
    north: along * unit.north - across * unit.east - step.north,
  }
}

spec fn is_within(vector: Vector, limit: F64) -> Bool {
  vector.east.abs() <= limit and vector.north.abs() <= limit
}
