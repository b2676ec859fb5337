// The drawing of the tide record, with the soundings set on it by the gauge's clock.
import ../rules/reduction { Reduction }
import ../rules/settings { Settings }
import ../rules/tide { Reading, TideRecord }
import ../rules/units { Meters, minute, to_float }
import ./axis { Axis, extent }
import ./paths { Spot, dots_path, line_path }

const hour = 60 * minute

pub data Period { from: Int, to: Int }

pub data TideCurve {
  time: Axis,
  height: Axis,
  water: Text = "",
  gaps: Text = "",
  corrected: Text = "",
  tideless: Text = "",
  struck: Text = "",
  dots: List<(Reading, Spot)> = [],  // The readings that can be picked.
}

pub fn Period.overlaps(self, other: Period) -> Bool { @from <= other.to and other.from <= @to }

fn Period.has(self, reading: Reading) -> Bool { @from <= reading.time <= @to }

// A record may run for months, so the chart keeps to the hours around the survey.
pub fn period_to_show(record: Period, survey: Period?) -> Period {
  whole = Period { from: record.from - 10 * minute, to: record.to + 10 * minute }
  afloat = survey else return whole
  if not afloat.overlaps(record) { return whole }
  Period {
    from: max((afloat.from - 2 * hour).round_down(hour), whole.from),
    to: min((afloat.to + 2 * hour).round_up(hour), whole.to),
  }
}

pub fn draw_tide(
  gauge: TideRecord,
  struck: [Reading],
  shown: Period,
  reduction: Reduction,
  settings: Settings,
) -> TideCurve {
  readings = readings_around(gauge, shown)
  marked = struck.filter(reading => shown.has(reading))
  scaled_to = if readings.is_empty() { marked[..] } else { readings }
  var curve = TideCurve {
    time: Axis.of_times(shown.from, shown.to),
    height: Axis.around(scaled_to.map(reading => to_float(reading.height)), 4),
  }

  gap_starts = Set.of(gauge.long_gaps(settings.longest_gap).map(gap => gap.from))
  spots = readings.map(reading => curve.spot(reading.time, reading.height))
  var start = 0
  for i in 1..readings.size {
    if not gap_starts.has(readings[i - 1].time) { continue }
    curve.water.add(line_path(spots[start..i]))
    curve.gaps.add(
      "M{spots[i - 1].x.round()},0H{spots[i].x.round()}V{extent}H{spots[i - 1].x.round()}Z"
    )
    start = i
  }

  curve.water.add(line_path(spots[start..]))
  curve.add_soundings(reduction, settings)
  curve.add_readings(readings.filter(reading => shown.has(reading)), marked)
  curve
}

// The reading beyond each end is included, so that the line runs to the chart's edges.
fn readings_around(gauge: TideRecord, shown: Period) -> [Reading] {
  first = gauge.readings.partition_point(reading => reading.time < shown.from)
  end = gauge.readings.partition_point(reading => reading.time <= shown.to)
  gauge.readings[max(first - 1, 0)..min(end + 1, gauge.readings.size)]
}

fn TideCurve.add_soundings(edit self, reduction: Reduction, settings: Settings) {
  @corrected = dots_path(reduction.profiles.flat_map(profile => {
    profile.levels.map(level => @spot(settings.gauge_time(level.sounding.time), level.tide))
  }))

  // These have no height, so they lie along the bottom.
  @tideless = dots_path(reduction.rejects.filter_map(reject => {
    :refused(sounding, :tide_gap(_) | :outside_tide_record) = reject else return none
    some(Spot { x: @time.x(F64(settings.gauge_time(sounding.time))), y: 0.95 * extent })
  }))
}

// A struck reading is pinned inside the chart's edge, so that it doesn't flatten the tide.
fn TideCurve.add_readings(edit self, used: [Reading], struck: [Reading]) {
  pinned = struck.map(reading => {
    spot = @spot(reading.time, reading.height)
    (reading, Spot { x: spot.x, y: spot.y.clamp(0.05 * extent, 0.95 * extent) })
  })

  @struck = dots_path(pinned.map(dot => dot.1))
  @dots = used.map(reading => (reading, @spot(reading.time, reading.height))) + pinned
}

fn TideCurve.spot(self, time: Int, height: Meters) -> Spot {
  Spot { x: @time.x(F64(time)), y: @height.y(to_float(height)) }
}
