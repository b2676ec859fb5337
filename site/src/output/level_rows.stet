// The bed levels with their working, for their table and their file.
import csv
import fields
import ../rules/outcome { Level, is_corrected_once }
import ../rules/reduction { Profile, Reduction, times_placed }
import ../rules/settings { Settings }
import ../rules/tide { TideRecord }
import ../rules/units { Meters, to_meters }
import ./wording { full_time, inert }

// These names are the file's header.
pub data LevelRow {
  line: Text,
  chainage_m: Meters,
  bed_level_m: Meters,
  offset_m: Meters,
  easting: Meters,
  northing: Meters,
  source_row: Int,
  boat_time: Text,
  clock_offset_s: Int,
  gauge_time: Text,
  gauge_zero_m: Meters,
  tide_m: Meters,
  sensor_depth_m: Meters,
  raw_depth_m: Meters,
}

pub LevelRow is fields.Fields, csv.Csv

pub fn level_rows(reduction: Reduction, settings: Settings) -> List<LevelRow> {
  claim every number: Size {
    result.count(row => row.source_row == number) == times_placed(reduction.profiles, number)
  }

  claim every row in result {
    any profile in reduction.profiles {
      any level in profile.levels { describes(row, profile.line.name, level, settings) }
    }
  }

  var rows = List<LevelRow>()
  for profile in reduction.profiles { rows.append(rows_along(profile, settings)) }
  rows
}

fn rows_along(profile: Profile, settings: Settings) -> List<LevelRow> {
  claim every number: Size {
    result.count(row => row.source_row == number)
      == profile.levels.count(level => level.sounding.row == number)
  }

  claim result.size == profile.levels.size and every i, row in result {
    describes(row, profile.line.name, profile.levels[i], settings)
  }

  profile.levels.map(level => level_row(profile.line.name, level, settings))
}

// The row is under the line's name, and has the level's own figures and the corrections in force.
pub spec fn describes(row: LevelRow, line: Str, level: Level, settings: Settings) -> Bool {
  raw = level.sounding
  (row.line == line or row.line == "'{line}")
    and (row.source_row, row.raw_depth_m) == (raw.row, raw.depth)
    and (row.easting, row.northing) == (to_meters(raw.position.east), to_meters(raw.position.north))
    and (row.chainage_m, row.offset_m) == (level.chainage, level.offset)
    and (row.tide_m, row.bed_level_m) == (level.tide, level.bed)
    and (row.gauge_zero_m, row.sensor_depth_m) == (settings.gauge_zero, settings.sensor_depth)
    and row.clock_offset_s == settings.clock_offset
}

fn level_row(line: Str, level: Level, settings: Settings) -> LevelRow {
  claim describes(result, line, level, settings)

  // Whoever checks a row by hand gets its bed level, to the millimeter.
  claim every gauge: TideRecord {
    if is_corrected_once(level, gauge, settings) {
      result.bed_level_m
        == result.gauge_zero_m + result.tide_m - result.sensor_depth_m - result.raw_depth_m
    }
  }

  raw = level.sounding
  LevelRow {
    line: inert(line),
    chainage_m: level.chainage,
    bed_level_m: level.bed,
    offset_m: level.offset,
    easting: to_meters(raw.position.east),
    northing: to_meters(raw.position.north),
    source_row: raw.row,
    boat_time: full_time(raw.time),
    clock_offset_s: settings.clock_offset,
    gauge_time: full_time(settings.gauge_time(raw.time)),
    gauge_zero_m: settings.gauge_zero,
    tide_m: level.tide,
    sensor_depth_m: settings.sensor_depth,
    raw_depth_m: raw.depth,
  }
}
