// The drawing of the survey from above, with north at the top.
import ../rules/geometry { Bounds, Point }
import ../rules/lines { Line }
import ../rules/reduction { Reduction }
import ../rules/units { to_float }
import ./axis { Axis }
import ./paths { Spot, dots_path }

pub const width = 640.0
pub const height = 400.0

const margin = 30.0

// `scale` is the map's units to a meter, which is the same both ways.
pub data Projection { middle_east: F64, middle_north: F64, scale: F64 }

// The soundings whose bed is in one range of levels. The deepest band's `shade` is 1.
pub data Band { lowest: Text, shade: F64, dots: Text }

pub fn Projection.fitting(points: [Point]) -> Projection? {
  box = try Bounds.around(points)
  Projection {
    middle_east: (box.west + box.east) / 2.0,
    middle_north: (box.south + box.north) / 2.0,
    scale: min(
      (width - 2.0 * margin) / max(box.east - box.west, 1.0),
      (height - 2.0 * margin) / max(box.north - box.south, 1.0),
    ),
  }
}

pub fn Projection.spot(self, point: Point) -> Spot {
  Spot {
    x: width / 2.0 + (point.east - @middle_east) * @scale,
    y: height / 2.0 - (point.north - @middle_north) * @scale,
  }
}

// The name stands a little before the start, which shows which way the profile runs.
pub fn Projection.name_spot(self, line: Line) -> Spot {
  (start, end) = (@spot(line.start), @spot(line.end))
  lead = 15.0 / (line.length() * @scale)
  Spot { x: start.x - (end.x - start.x) * lead, y: start.y - (end.y - start.y) * lead }
}

pub fn Projection.bands(self, reduction: Reduction) -> List<Band> {
  beds = reduction.profiles.flat_map(profile => profile.levels.map(level => to_float(level.bed)))
  if beds.is_empty() { return [] }

  range = Axis.around(beds, 12)
  count = range.ticks.size - 1
  var spots = List.filled(count, List<Spot>())
  for profile in reduction.profiles {
    for level in profile.levels {
      band = range.ticks.partition_point(tick => tick.value <= to_float(level.bed)) - 1
      spots[band].push(@spot(level.sounding.position))
    }
  }

  List.filled_by(count, i => Band {
    lowest: range.ticks[i].label,
    shade: 1.0 - F64(i) / F64(max(count - 1, 1)),
    dots: dots_path(spots[i]),
  })
}

pub fn Projection.rejected_dots(self, reduction: Reduction) -> Text {
  dots_path(reduction.rejects.filter_map(reject => {
    :refused(sounding, _) = reject else return none
    some(@spot(sounding.position))
  }))
}
