// One row of pasted text, and the times and numbers in it.
import csv
import time
import ../rules/units { Time }

// Tabs and semicolons come before commas, which beside them are decimal marks.
const separators: List<csv.Separator> = ['\t', ';', ',']

const offset_starts = ascii_set("+-Zz")

// Splits a row from a spreadsheet, a CSV file or a logger. A date and its time make one cell.
pub fn split_cells(row: Str) -> List<Text> { with_date_joined(cells_as_written(row)) }

// A remark or a name may hold another separator, so the right one is the first that lays bare a
// time, or else the most numbers.
pub fn cells_as_written(row: Str) -> List<Text> {
  found = separators.filter(separator => row.has(separator))
  if found.is_empty() { return row.words().list().map(word => Text(word)) }

  for separator in found {
    cells = split_by(row, separator)
    if found.size == 1 or with_date_joined(cells).any(cell => read_time(cell) is not none) {
      return cells
    }
  }

  best = found.max_by(separator => fit_of(row, separator)) else panic("there's a separator")
  split_by(row, best)
}

// Only spaces divide a row that has none.
pub fn has_separator(row: Str) -> Bool { separators.any(separator => row.has(separator)) }

// How many numbers the separator sets apart, and whether it divides the row at all. Those in a row
// with a stray quote count too, or another separator could make a header of that row.
fn fit_of(row: Str, separator: csv.Separator) -> (Int, Bool) {
  cells = split_by(row, separator)
  numbers = if cells.size > 1 {
    cells.count(cell => read_number(cell) is not none)
  } else {
    row.split(separator).list().count(part => read_number(part.trim()) is not none)
  }

  (numbers, cells.count(cell => not cell.is_empty()) > 1)
}

fn split_by(row: Str, separator: csv.Separator) -> List<Text> {
  // A row with a stray quote stays in one piece, and so is reported as having too few columns.
  rows = csv.rows(row, separator) catch _ { return [row] }
  rows.flat_map(cells => cells.map(cell => Text(cell.trim())))
}

fn with_date_joined(take cells: List<Text>) -> List<Text> {
  if find_date(cells) is some(at) { join_to_next(edit cells, at) }
  cells
}

// Many loggers give the date and the time a column each. This finds such a date, or its name.
pub fn find_date(cells: [Text]) -> Size? {
  for i in 1..cells.size {
    is_named = cells[i].first_bytes(4).equals_no_case_ascii("time")
      and plain_name(cells[i - 1]) is "date" | "dateutc"
    if is_named or (cells[i].has(':') and read_date(cells[i - 1]) is not none) { return i - 1 }
  }

  none
}

pub fn join_to_next(edit cells: List<Text>, at: Size) {
  next = cells.remove(at + 1)
  cells[at].add(" {next}")
}

// Gives "dateutc" for both "Date (UTC)" and "date_utc".
pub fn plain_name(cell: Str) -> Text {
  cell.lower_ascii().bytes.filter(c => c is 'a'..='z' | '0'..='9').utf8_lossy()
}

// The year has to come first, since nobody can tell whether 03/04/2026 is in March or April.
fn read_date(text: Str) -> time.Date? { time.Date.parse(text.replace("/", "-")) }

// A time that names its offset is converted to UTC, and any other is taken as it's written.
pub fn read_time(text: Str) -> Time? {
  (day, rest) = if text.has('T') { text.cut('T') } else { text.cut(' ') }
  date = try read_date(day)
  given = (try rest).trim()
  written = if given.get(1) is some(':') { "0{given}" } else { Text(given) }
  offset_at = written.bytes.find_in(offset_starts) else written.size
  (clock, offset) = (written[..offset_at].trim(), written[offset_at..])
  if offset.is_empty() { return date.at(try time.TimeOfDay.parse(clock)).ms() }

  // In "08:30 +04,25", what follows the space is half of a height.
  if clock.size < offset_at and offset.size < "+0400".size { return none }
  seconds = if clock.size == "08:30".size { ":00" } else { "" }
  (try time.parse("{date}T{clock}{seconds}{offset}")).ms()
}

pub fn read_number(text: Str) -> F64? {
  number = try text.replace(",", ".").replace("−", "-").to_float()
  if number.is_finite() { number } else { none }
}

// The header, if it has as many columns as the row. Either may end in spare separators.
pub fn fitted(header: [Text], row: [Text]) -> List<Text>? {
  width = min(header.size, row.size)
  if (header[width..] + row[width..]).any(cell => not cell.is_empty()) { return none }
  header[..width]
}
