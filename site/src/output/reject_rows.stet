// The rejects in words, for their table and their file.
import csv
import fields
import ../rules/heading { heading_seconds }
import ../rules/outcome { Reason }
import ../rules/reduction { Reduction, Reject }
import ../rules/soundings { Sounding }
import ../rules/units { Meters, second }
import ./wording { brief, duration, full_time, inert }

pub table Cause | label: Str {
  unreadable    | "Unreadable"
  no_bottom     | "No bottom"
  by_hand       | "By hand"
  spike         | "Spike"
  tide_gap      | "Tide gap"
  outside_tide  | "Outside tide record"
  off_line      | "Off line"
}

pub data RejectRow { row: Int, time: Text = "", depth: Meters? = none, reason: Text, detail: Text }
pub RejectRow is fields.Fields

pub RejectRow is csv.Csv {
  row as "source_row", time as "boat_time", depth as "raw_depth_m"
}

pub fn cause_of(reject: Reject) -> Cause {
  match reject {
    :unreadable(_) => :unreadable
    :refused(_, :no_bottom) => :no_bottom
    :refused(_, :by_hand(_)) => :by_hand
    :refused(_, :spike(_)) => :spike
    :refused(_, :tide_gap(_)) => :tide_gap
    :refused(_, :outside_tide_record) => :outside_tide
    :refused(_, :off_line(_, _) | :no_lines | :no_heading | :off_heading(_)) => :off_line
  }
}

pub fn reject_rows(reduction: Reduction) -> List<RejectRow> {
  claim every number: Size {
    result.count(each => each.row == number)
      == reduction.rejects.count(reject => reject.row() == number)
  }

  claim every each in result { not each.reason.is_empty() }

  reduction.rejects.map(reject_row)
}

fn reject_row(reject: Reject) -> RejectRow {
  claim result.row == reject.row() and not result.reason.is_empty()

  reason = cause_of(reject).label
  match reject {
    :unreadable(bad) => RejectRow { row: bad.row, reason, detail: bad.problem }
    :refused(sounding, why) => RejectRow {
      row: sounding.row,
      time: full_time(sounding.time),
      depth: sounding.depth,
      reason,
      detail: explain(sounding, why),
    }
  }
}

fn explain(sounding: Sounding, reason: Reason) -> Text {
  match reason {
    :no_bottom => "A depth has to be more than zero."
    :by_hand(note) => inert(note)
    :spike(expected) if sounding.depth < expected =>
      "{expected - sounding.depth} m shallower than its neighbors."
    :spike(expected) => "{sounding.depth - expected} m deeper than its neighbors."
    :tide_gap(gap) => "The gauge was silent for {duration((gap.to - gap.from) / second)} from {full_time(gap.from)}."
    :outside_tide_record => "The gauge wasn't read both before and after it."
    :off_line(nearest, distance) => "{distance} m from the nearest line, {nearest}."
    :no_lines => "There are no planned lines."
    :no_heading => "The positions within {heading_seconds} s of it give no heading."
    :off_heading(corridor) => "The boat wasn't heading along any line within {brief(corridor)} m."
  }
}
