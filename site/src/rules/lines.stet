// The planned survey lines, and which of them a position belongs to.
import ./geometry { Point }
import ./units { Meters, to_meters }

pub data Line { name: Text, start: Point, end: Point }

// The line's place in the plan, and how far a position is from it.
pub data Nearest { line: Size, distance: Meters }

pub fn Line.length(self) -> F64 { @start.distance_to(@end) }

// How far along the line a position is. It's negative before the start.
pub fn Line.chainage(self, position: Point) -> F64 {
  @start.to(@end).dot(@start.to(position)) / @length()
}

// How far to the right of the line a position is, looking from its start to its end.
pub fn Line.offset(self, position: Point) -> F64 {
  @start.to(position).cross(@start.to(@end)) / @length()
}

// The distance to the nearest part of the line, which may be one of its ends.
pub fn Line.distance_to(self, position: Point) -> Meters {
  heading = @start.to(@end)
  if heading.dot(@start.to(position)) <= 0.0 { return to_meters(@start.distance_to(position)) }
  if heading.dot(@end.to(position)) >= 0.0 { return to_meters(@end.distance_to(position)) }
  to_meters(@offset(position).abs())
}

pub fn nearest(lines: [Line], position: Point) -> Nearest? {
  claim (result is none) == lines.is_empty()
  claim if result is some(found) {
    is_nearest(lines, found.line, position)
      and found.distance == lines[found.line].distance_to(position)
  }

  var best: Nearest? = none
  for index, line in lines {
    distance = line.distance_to(position)
    if best is some(so_far) and so_far.distance <= distance { continue }
    best = Nearest { line: index, distance }
  }

  best
}

// No line is nearer than the chosen one, and a tie goes to the one that's listed first.
pub spec fn is_nearest(lines: [Line], chosen: Size, position: Point) -> Bool {
  chosen < lines.size and every other in 0..lines.size {
    (lines[chosen].distance_to(position), chosen) <= (lines[other].distance_to(position), other)
  }
}
