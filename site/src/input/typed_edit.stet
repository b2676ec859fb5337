// Reads an edit that's given as a row or a range of rows.
import ../rules/edits { Action, Change, key_of }
import ../rules/soundings { Sounding }
import ../rules/tide { GaugeRow }
import ./problem { Problem }

// The change covers the readable rows in the range, and fails if that would be none.
pub fn read_change(action: Action, range: Str, soundings: [Sounding], gauge: [GaugeRow]) -> Change {
  (first, last) = read_range(range)
    else fail Problem { sentence: "Type a row such as 12, or a range such as 40-43." }
  if first > last {
    fail Problem { sentence: "The range {first} to {last} is backward." }
  }

  keys = soundings.filter(sounding => first <= sounding.row <= last).map(key_of)
  readings = gauge.filter(each => first <= each.row <= last).map(each => each.reading)
  match action {
    :keep if not keys.is_empty() => :keep(keys)
    :reject if not keys.is_empty() => :reject(keys)
    :strike_out if not readings.is_empty() => :strike_out(readings)
    else => {
      place = if first == last { "row {first}" } else { "rows {first} to {last}" }
      fail Problem { sentence: "There's no readable {action.noun} in {place}." }
    }
  }
}

fn read_range(text: Str) -> (Int, Int)? {
  plain = text.lower_ascii().replace("to", "-").replace("–", "-")
  (first, last) = plain.cut('-')
  (try first.trim().parse_digits(10), try (last else first).trim().parse_digits(10))
}

expect read_range(" 12 ") == (12, 12)
expect read_range(each("40-43", "40 - 43", "40–43", "40 To 43")) == (40, 43)
expect read_range(each("", "-5", "5-", "1-2-3", "1.5", "4 5", "4,5", "five")) is none
