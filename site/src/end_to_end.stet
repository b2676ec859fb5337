// The rules, proved from the pasted text to the rows of the two files. The page takes these same
// steps one live value at a time, so that a slider only redoes the last few. end_to_end.tests
// checks that it downloads these rows.
import ./input/pasted { Pasted }
import ./input/readers { is_pasted_sounding, read_lines, read_soundings, read_tide, tide_record }
import ./output/level_rows { LevelRow, level_rows }
import ./output/reject_rows { RejectRow, reject_rows }
import ./rules/echoes { screen }
import ./rules/edits { Edit, key_of, last_word, overrule, rulings_of, struck_readings }
import ./rules/heading { heading_at, is_heading }
import ./rules/lines { Line, is_across, leads_to }
import ./rules/reduction { reduce }
import ./rules/settings { Settings }
import ./rules/soundings { Sounding }
import ./rules/tide { TideRecord, is_covered }

pub data Exported { levels: List<LevelRow>, rejects: List<RejectRow> }

pub fn exported(pasted: Pasted, settings: Settings, edits: [Edit] = []) -> Exported {
  // The two files together hold each pasted sounding exactly once, and nothing else.
  claim every number: Size {
    result.levels.count(level => level.source_row == number)
        + result.rejects.count(reject => reject.row == number)
      == Int(is_pasted_sounding(pasted.soundings, number))
  }

  spec soundings = read_soundings(pasted.soundings).items
  spec record = tide_record(read_tide(pasted.tide, struck_readings(edits)))
  claim every level in result.levels {
    any raw in soundings {
      raw.row == level.source_row
        and last_word(edits, key_of(raw)) is not some(:rejected(_))
        and is_worked_from(level, raw, record, settings)
        and any line in read_lines(pasted.lines).items {
          is_measured_from(level, raw, line)
            and if settings.follows_heading { was_being_run(line, raw, soundings) }
        }
    }
  }

  log = read_soundings(pasted.soundings)
  echoes = overrule(screen(log.items, settings.spike_filter()), rulings_of(edits))
  gauge = tide_record(read_tide(pasted.tide, struck_readings(edits)))
  reduction =
    reduce(echoes, log.bad_rows, log.items, gauge, read_lines(pasted.lines).items, settings)
  prove every profile in reduction.profiles {
    every level in profile.levels {
      if settings.follows_heading { was_being_run(profile.line, level.sounding, soundings) }
    }
  }

  Exported { levels: level_rows(reduction, settings), rejects: reject_rows(reduction) }
}

// The tide isn't guessed, and each correction is made to the pasted depth exactly once.
spec fn is_worked_from(
  level: LevelRow,
  raw: Sounding,
  gauge: TideRecord,
  settings: Settings,
) -> Bool {
  time = raw.time + settings.clock_offset * 1000
  is_covered(gauge, time, settings.longest_gap)
    and gauge.at(time, settings.longest_gap) is :known(tide)
    and level.bed_level_m == settings.gauge_zero + tide - settings.sensor_depth - raw.depth
}

// The chainage and the offset lead from the line that the row names to the pasted position.
spec fn is_measured_from(level: LevelRow, raw: Sounding, line: Line) -> Bool {
  (level.line == line.name or level.line == "'{line.name}")
    and leads_to(line, level.chainage_m, level.offset_m, raw.position)
}

// The boat had a heading when it took the sounding, which was along the line and not across it.
spec fn was_being_run(line: Line, raw: Sounding, log: [Sounding]) -> Bool {
  opaque
  heading_at(log, raw) is some(step)
    and is_heading(step, log, raw)
    and line.is_along(step)
    and not is_across(line, step)
}

// Following the heading may move a sounding to another line, but never changes its bed level.
pub proof fn the_heading_changes_no_level(pasted: Pasted, settings: Settings, edits: [Edit]) {
  claim if exported(pasted, Settings { ..settings, follows_heading: true }, edits) returns followed
      and exported(pasted, Settings { ..settings, follows_heading: false }, edits) returns plain {
    every on in followed.levels {
      every off in plain.levels {
        if on.source_row == off.source_row { on.bed_level_m == off.bed_level_m }
      }
    }
  }
}
