// The whole survey, reduced to a profile for each line and a list of rejects.
import ./echoes { Echo }
import ./lines { Line }
import ./outcome {
  Level, Reason, is_corrected_once, is_on_its_line, is_true_of, is_usable, outcome_of,
}
import ./settings { Settings }
import ./soundings { BadRow, Sounding }
import ./tide { TideRecord, is_covered }

pub data Profile { line: Line, levels: List<Level> }
pub type Reject = unreadable(BadRow) | refused(Sounding, Reason)
pub data Reduction { profiles: List<Profile>, rejects: List<Reject> }

pub fn Reject.row(self) -> Size {
  match self {
    :unreadable(bad) => bad.row
    :refused(sounding, _) => sounding.row
  }
}

pub fn Reduction.placed_count(self) -> Int { @profiles.sum(profile => profile.levels.size) }

pub fn reduce(
  echoes: [Echo],
  unreadable: [BadRow],
  track: [Sounding],
  gauge: TideRecord,
  plan: [Line],
  settings: Settings,
) -> Reduction {
  // Each row comes out just as often as it went in, whether on a line or among the rejects.
  claim every row: Size {
    times_placed(result.profiles, row) + result.rejects.count(reject => reject.row() == row)
      == echoes.count(echo => echo.sounding.row == row) + unreadable.count(bad => bad.row == row)
  }

  // The rows that are placed are exactly the usable ones.
  claim every row: Size {
    times_placed(result.profiles, row) == echoes.count(
      echo => echo.sounding.row == row and is_usable(echo, track, gauge, plan, settings)
    )
  }

  // A level's raw sounding is just as it came in, so nothing was corrected along the way.
  claim every profile in result.profiles {
    every level in profile.levels {
      any echo in echoes {
        identical(level.sounding, echo.sounding) and echo.verdict is :good
      }
    }
  }

  claim every reject in result.rejects {
    if reject is :refused(sounding, reason) {
      any echo in echoes {
        identical(sounding, echo.sounding)
          and is_true_of(reason, echo, track, gauge, plan, settings)
      }
    }
  }

  claim every profile in result.profiles { runs_along_its_line(profile) }
  claim result.profiles.size == plan.size
  claim every index, profile in result.profiles {
    identical(profile.line, plan[index]) and every level in profile.levels {
      level.line == index and is_sound(level, track, gauge, plan, settings)
    }
  }

  var profiles = plan.map(line => Profile { line, levels: [] })
  var rejects = unreadable.map(bad => Reject.unreadable(bad))
  for done, echo in echoes {
    invariant every row: Size {
      times_placed(profiles, row) + rejects.count(reject => reject.row() == row)
        == echoes[..done].count(each => each.sounding.row == row)
          + unreadable.count(bad => bad.row == row)
    }

    invariant every row: Size {
      times_placed(profiles, row) == echoes[..done].count(
        each => each.sounding.row == row and is_usable(each, track, gauge, plan, settings)
      )
    }

    match outcome_of(echo, track, gauge, plan, settings) {
      :placed(level) => profiles[level.line].levels.push(level)
      :rejected(reason) => rejects.push(:refused(echo.sounding, reason))
    }
  }

  sort_along_lines(edit profiles)
  rejects.sort_by(reject => reject.row())
  Reduction { profiles, rejects }
}

fn sort_along_lines(edit profiles: List<Profile>) {
  for index in 0..profiles.size {
    invariant every row: Size {
      times_placed(profiles, row) == times_placed(old profiles, row)
    }

    profiles[index].levels.sort_by(level => level.chainage)
  }
}

spec fn runs_along_its_line(profile: Profile) -> Bool {
  every i in 1..profile.levels.size { profile.levels[i - 1].chainage <= profile.levels[i].chainage }
}

pub spec fn times_placed(profiles: [Profile], row: Size) -> Int {
  profiles.sum(profile => profile.levels.count(level => level.sounding.row == row))
}

pub spec fn is_sound(
  level: Level,
  track: [Sounding],
  gauge: TideRecord,
  plan: [Line],
  settings: Settings,
) -> Bool {
  is_covered(gauge, level.sounding.time + settings.clock_offset * 1000, settings.longest_gap)
    and is_corrected_once(level, gauge, settings)
    and is_on_its_line(level, track, plan, settings)
}
