// How times and lengths are written, on the page and in its files.
import time
import ../rules/units { Meters }

fn moment(at: Int) -> Moment {
  Moment.checked_from_ms(at) else panic("every Time is a Moment")
}

// Gives "08:30".
pub fn short_time(at: Int) -> Text {
  clock = time.time_of_day(moment(at))
  "{clock.hour.zero_pad(2)}:{clock.minute.zero_pad(2)}"
}

// Gives "08:30:05", with the milliseconds if there are any.
pub fn clock_time(at: Int) -> Text {
  clock = time.time_of_day(moment(at))
  fraction = if clock.ms == 0 { "" } else { ".{clock.ms.zero_pad(3)}" }
  "{short_time(at)}:{clock.second.zero_pad(2)}{fraction}"
}

pub fn date(at: Int) -> Text { "{time.date(moment(at))}" }

pub fn full_time(at: Int) -> Text { "{date(at)} {clock_time(at)}" }

// Gives "1 h 5 min", leaving out the parts that are zero.
pub fn duration(seconds: Int) -> Text {
  parts = [(seconds / 3600, "h"), (seconds / 60 % 60, "min"), (seconds % 60, "s")]
  if seconds == 0 {
    "0 s"
  } else {
    parts.filter(part => part.0 > 0).map(((count, unit)) => "{count} {unit}").join(" ")
  }
}

pub fn signed(length: Meters) -> Text {
  if length > 0 { "+{length}" } else { "{length}" }
}

// Gives "0.5" for a setting that would otherwise print as "0.500".
pub fn brief(length: Meters) -> Text { "{length}".without_trailing_zeros() }

// Gives "12 40-43" for rows that are in rising order.
pub fn row_ranges(rows: [Size]) -> Text {
  var ranges = List<Text>(), start = 0
  for i, row in rows {
    if rows.get(i + 1) == row + 1 { continue }
    ranges.push(if start == i { "{row}" } else { "{rows[start]}-{row}" })
    start = i + 1
  }

  ranges.join(" ")
}

pub fn clock_error(offset: Int) -> Text {
  if offset == 0 { return "Boat's clock taken as right." }
  "Boat's clock taken as {duration(offset.abs())} {if offset > 0 { "slow" } else { "fast" }}."
}

// A line's name or a note begins a cell, where it mustn't pass for a formula or for a comment.
pub fn inert(text: Str) -> Text {
  is_risky = text.get(0) is some('=' | '+' | '-' | '@' | '#') and text.to_float() is none
  if is_risky { "'{text}" } else { text }
}

expect full_time(86_461_250) == "1970-01-02 00:01:01.250"
expect full_time(-1000) == "1969-12-31 23:59:59"
expect row_ranges([1, 3, 4, 12, 40, 41, 42, 43]) == "1 3-4 12 40-43"
expect duration(3605) == "1 h 5 s"

expect [signed(0.5), signed(0), signed(-0.5), brief(10), brief(0.25)]
  == ["+0.500", "0.000", "-0.500", "10", "0.25"]

expect clock_error(-90) == "Boat's clock taken as 1 min 30 s fast."

expect [inert("=A1()"), inert("#3"), inert("-50"), inert("0+100")]
  == ["'=A1()", "'#3", "-50", "0+100"]
