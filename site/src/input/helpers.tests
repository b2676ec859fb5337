// What the tests of reading share.
import ../rules/soundings { Sounding }
import ./columns { Column }
import ./readers { read_soundings, read_tide }
import ./sheet { Sheet, read_sheet }

pub const says_feet = "The heading says feet, but lengths have to be in meters."

pub const easting_and_depth: List<Column> = [
  Column { label: "easting", names: [["easting", "x"]] },
  Column { label: "depth", names: [["depth"]] },
]

// Each row that's read is given as its number, its easting and its depth, as in "2: 7|5".
pub fn read_pairs(text: Str) -> Sheet<Text> {
  sheet = read_sheet(text, easting_and_depth)
  items = sheet.items.map(row => "{row.number}: {row.cells.join("|")}")
  Sheet { items, bad_rows: sheet.bad_rows, notes: sheet.notes }
}

pub fn problems<T>(sheet: Sheet<T>) -> List<Text> {
  sheet.bad_rows.map(bad => "{bad.row}: {bad.problem}")
}

// The gauge's text gives a reading of 4.5.
pub fn has_the_reading(text: Str) -> Bool {
  read_tide(text).items.any(reading => reading.height == 4.5)
}

// The soundings without their rows' numbers, which move when a row is put in above them.
pub fn figures_in(text: Str) -> List<Sounding> {
  read_soundings(text).items.map(sounding => Sounding { ..sounding, row: 0 })
}

// With so few values to draw from, rows often share one.
pub type Few = Int where 0 <= it <= 3
