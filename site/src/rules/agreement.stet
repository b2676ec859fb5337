// Whether the two passes over each crossing give the same bed level.
import ./crossings { Crossing, Pass }
import ./outcome { bed_level }
import ./settings { SensorDepth, Settings }
import ./tide { TideRecord, is_covered }
import ./units { Meters, to_float, to_meters }

// Crossings are numbered from 1. A pass has no bed level if its tide isn't known.
pub data Check { key number: Int, crossing: Crossing, first_bed: Meters?, second_bed: Meters? }

pub table Standing | label: Str {
  agrees           | "Agrees"
  disagrees        | "Disagrees"
  no_tide          | "No tide"
}

// `typical` is the root mean square of the differences.
pub data Agreement { compared: Int, agreeing: Int, typical: Meters, worst: Meters }

pub fn check_all(crossings: [Crossing], gauge: TideRecord, settings: Settings) -> List<Check> {
  claim identical(result.map(check => check.crossing), crossings)
  claim every check in result {
    check.first_bed == bed_under(check.crossing.first, gauge, settings)
      and check.second_bed == bed_under(check.crossing.second, gauge, settings)
  }

  List.filled_by(crossings.size, i => Check {
    number: i + 1,
    crossing: crossings[i],
    first_bed: bed_under(crossings[i].first, gauge, settings),
    second_bed: bed_under(crossings[i].second, gauge, settings),
  })
}

fn bed_under(pass: Pass, gauge: TideRecord, settings: Settings) -> Meters? {
  claim (result is not none)
    == is_covered(gauge, pass.time + settings.clock_offset * 1000, settings.longest_gap)
  claim if result is some(bed) {
    gauge.at(pass.time + settings.clock_offset * 1000, settings.longest_gap) is :known(height)
      and bed == height + settings.gauge_zero - settings.sensor_depth - pass.depth
  }

  :known(height) = gauge.at(settings.gauge_time(pass.time), settings.longest_gap) else return none
  bed_level(pass.depth, height, settings)
}

// How much higher the second pass found the bed.
pub fn Check.difference(self) -> Meters? { (try @second_bed) - (try @first_bed) }

pub fn Check.standing(self, tolerance: Meters) -> Standing {
  difference = @difference() else return :no_tide
  if difference.abs() <= tolerance { :agrees } else { :disagrees }
}

// This is none if no crossing has a tide for both of its passes.
pub fn summarize(checks: [Check], tolerance: Meters) -> Agreement? {
  sizes = mismatch_sizes(checks)
  worst = try sizes.max()
  agreeing = checks.count(check => check.standing(tolerance) is :agrees)
  Agreement { compared: sizes.size, agreeing, typical: root_mean_square(sizes), worst }
}

// There's one for each crossing that has a tide for both of its passes.
pub fn mismatch_sizes(checks: [Check]) -> List<Meters> {
  checks.filter_map(check => check.difference()?.abs())
}

pub fn root_mean_square(sizes: [Meters]) -> Meters {
  require not sizes.is_empty()

  to_meters((sizes.sum(size => to_float(size) * to_float(size)) / F64(sizes.size)).sqrt())
}

// The page tells the engineer that crossings can't reveal a wrong sensor depth. This is why.
pub proof fn sensor_depth_cancels(
  crossing: Crossing,
  gauge: TideRecord,
  settings: Settings,
  other_depth: SensorDepth,
) {
  spec changed = Settings { ..settings, sensor_depth: other_depth }
  claim if bed_under(crossing.first, gauge, settings) is some(first)
      and bed_under(crossing.second, gauge, settings) is some(second) {
    bed_under(crossing.first, gauge, changed) is some(new_first)
      and bed_under(crossing.second, gauge, changed) is some(new_second)
      and new_second - new_first == second - first
  }
}
