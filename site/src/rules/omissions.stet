// What was left out of one line's profile, so that its drawing can explain the holes.
import ./echoes { Echo }
import ./lines { Line }
import ./outcome { destination_of, outcome_of }
import ./reduction { Reject }
import ./settings { Settings }
import ./soundings { Sounding }
import ./tide { TideRecord }
import ./units { Meters, to_meters }

// Where a sounding would have put the bed, had it been kept. With no tide, there's no bed level.
pub data Omitted { sounding: Sounding, chainage: Meters, bed: Meters? = none }

pub data Omissions {
  spikes: List<Omitted> = [],
  tideless: List<Omitted> = [],
  by_hand: List<Omitted> = [],
}

pub fn omitted_from(
  line: Size,
  rejects: [Reject],
  track: [Sounding],
  gauge: TideRecord,
  plan: [Line],
  settings: Settings,
) -> Omissions {
  var omissions = Omissions {}
  for reject in rejects {
    :refused(sounding, reason) = reject else continue
    if reason is :no_bottom | :off_line(_, _) | :no_lines | :no_heading | :off_heading(_) {
      continue
    }

    if destination_of(sounding, track, plan, settings) != :on_line(line) { continue }

    kept = outcome_of(Echo { sounding, verdict: :good }, track, gauge, plan, settings)
    bed = if kept is :placed(level) { some(level.bed) } else { none }
    omitted = Omitted { sounding, chainage: to_meters(plan[line].chainage(sounding.position)), bed }
    match reason {
      :spike(_) => if bed is not none { omissions.spikes.push(omitted) }
      :by_hand(_) => omissions.by_hand.push(omitted)
      else => omissions.tideless.push(omitted)
    }
  }

  omissions
}
