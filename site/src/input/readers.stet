// Reads the three things that the engineer pastes.
import ../rules/geometry { Coordinate, Point }
import ../rules/lines { Line }
import ../rules/soundings { BadRow, Depth, Sounding }
import ../rules/tide { Height, Reading, TideRecord }
import ../rules/units { Time, to_meters }
import ./cells { read_number, read_time }
import ./sheet { Column, Problem, Sheet, read_sheet }

const time_column = Column { label: "time", names: ["time", "datetime", "timestamp", "boattime"] }

const sounding_columns: List<Column> = [
  time_column,
  Column { label: "easting", names: ["easting", "east", "e", "x"] },
  Column { label: "northing", names: ["northing", "north", "n", "y"] },
  Column { label: "depth", names: ["depth", "rawdepth"] },
]

const tide_columns: List<Column> = [
  time_column,
  Column { label: "height", names: ["height", "tide", "level", "waterlevel"] },
]

const line_columns: List<Column> = [
  Column { label: "name", names: ["name", "line", "id"] },
  Column { label: "start easting", names: ["starteasting", "startx", "e1", "x1"] },
  Column { label: "start northing", names: ["startnorthing", "starty", "n1", "y1"] },
  Column { label: "end easting", names: ["endeasting", "endx", "e2", "x2"] },
  Column { label: "end northing", names: ["endnorthing", "endy", "n2", "y2"] },
]

// The soundings come back in order of time.
pub fn read_soundings(text: Str) -> Sheet<Sounding> {
  var sheet = read_sheet(text, sounding_columns, (row, cells) => {
    time = time_in(cells[0])
    position = point_in(cells[1], cells[2])
    depth = Depth.of(to_meters(number_in(cells[3], "depth")))
      else fail Problem { sentence: "No sea has a depth of {cells[3]} m." }
    Sounding { row, time, position, depth }
  })

  sheet.items.sort_by(sounding => sounding.time)
  sheet
}

// The readings come back in order, with one for each time. Where rows disagree about a time, none
// of them is used, since choosing one would be a guess.
pub fn read_tide(text: Str) -> Sheet<Reading> {
  numbered = read_sheet(text, tide_columns, (row, cells) => (row, reading_in(cells)))
  rows = text.lines()
  var sheet = Sheet<Reading> { bad_rows: numbered.bad_rows, notes: numbered.notes }
  for _, rivals in numbered.items.group_by(((_, reading)) => reading.time) {
    (_, first) = rivals[0]
    if rivals.all(((_, reading)) => reading == first) {
      sheet.items.push(first)
      continue
    }

    for (row, _) in rivals {
      sheet.bad_rows.push(BadRow {
        row,
        text: rows[row - 1],
        problem: "Another row has a different height for this time.",
      })
    }
  }

  sheet.items.sort_by(reading => reading.time)
  sheet.bad_rows.sort_by(bad => bad.row)
  sheet
}

pub fn tide_record(sheet: Sheet<Reading>) -> TideRecord {
  var record = TideRecord()
  for reading in sheet.items { record.add(reading) }
  record
}

pub fn read_lines(text: Str) -> Sheet<Line> {
  var names = Set<Text>()
  read_sheet(text, line_columns, (_, cells) => {
    line = Line {
      name: cells[0],
      start: point_in(cells[1], cells[2]),
      end: point_in(cells[3], cells[4]),
    }

    if line.name.is_empty() { fail Problem { sentence: "The line has no name." } }
    if line.length() < 1.0 {
      fail Problem { sentence: "The line is under 1 m long. Are its ends in degrees?" }
    }

    if names.has(line.name) {
      fail Problem { sentence: "There's already a line called “{line.name}”." }
    }

    names.add(line.name)
    line
  })
}

fn reading_in(cells: [Text]) -> Reading {
  time = time_in(cells[0])
  height = Height.of(to_meters(number_in(cells[1], "height"))) else fail Problem {
    sentence: "A height of {cells[1]} m is more than 50 m from the gauge's zero.",
  }

  Reading { time, height }
}

fn time_in(cell: Str) -> Time {
  read_time(cell) else fail Problem { sentence: "“{cell}” isn't a time like 2026-09-14 08:30:00." }
}

fn point_in(east: Str, north: Str) -> Point {
  Point { east: coordinate_in(east, "easting"), north: coordinate_in(north, "northing") }
}

fn coordinate_in(cell: Str, label: Str) -> Coordinate {
  Coordinate.of(number_in(cell, label))
    else fail Problem { sentence: "The {label} {cell} is off any grid." }
}

fn number_in(cell: Str, label: Str) -> F64 {
  if cell.is_empty() { fail Problem { sentence: "The {label} is missing." } }
  read_number(cell) else fail Problem { sentence: "The {label} “{cell}” isn't a number." }
}
