// What was left out of one line's profile, so that its drawing can explain the holes.
import ./echoes { Echo }
import ./lines { Line, nearest }
import ./outcome { Level, outcome_of }
import ./reduction { Reject }
import ./settings { Settings }
import ./tide { TideRecord }

pub data Omissions {
  spikes: List<Level> = [],  // Where each would have put the bed, had it been kept.
  tideless: List<F64> = [],  // These have no bed level, so this is only how far along each was.
}

pub fn omitted_from(
  line: Size,
  rejects: [Reject],
  gauge: TideRecord,
  plan: [Line],
  settings: Settings,
) -> Omissions {
  var omissions = Omissions {}
  for reject in rejects {
    match reject {
      :refused(sounding, :spike(_)) => {
        kept = outcome_of(Echo { sounding, verdict: :good }, gauge, plan, settings)
        if kept is :placed(level) and level.line == line { omissions.spikes.push(level) }
      }
      :refused(sounding, :tide_gap(_) | :outside_tide_record) => {
        found = nearest(plan, sounding.position) else continue
        if found.line == line and found.distance <= settings.corridor {
          omissions.tideless.push(plan[line].chainage(sounding.position))
        }
      }
      else => continue
    }
  }

  omissions
}
