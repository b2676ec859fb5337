// Reads the three things that the engineer pastes.
import ../rules/geometry { Coordinate, Point }
import ../rules/lines { Line }
import ../rules/soundings { BadRow, Depth, Sounding, is_in_order }
import ../rules/tide { GaugeRow, Height, Reading, TideRecord, undisputed }
import ../rules/units { Time, to_meters }
import ./cells { read_number, read_time }
import ./columns { Column }
import ./problem { Problem }
import ./row_kinds { is_entry }
import ./sheet { Row, Sheet, is_warned_of, read_sheet, sheet_of, with_line_feeds }

const time_column = Column {
  label: "time",
  names: [["time", "datetime", "dateutctime", "timestamp", "boattime"]],
  content: :time,
}

const sounding_columns: List<Column> = [
  time_column,
  Column { label: "easting", names: [["easting", "east"], ["e", "x"]], other_axis: "north" },
  Column { label: "northing", names: [["northing", "north"], ["n", "y"]], other_axis: "east" },
  Column { label: "depth", names: [["rawdepth"], ["depth"]] },
]

const tide_columns: List<Column> = [
  time_column,
  Column { label: "height", names: [["height", "tide", "level", "waterlevel"]] },
]

const line_columns: List<Column> = [
  Column { label: "name", names: [["name"], ["line"], ["id"]], content: :name },
  Column {
    label: "start easting",
    names: [["starteasting", "startx", "e1", "x1"]],
    other_axis: "north",
  },
  Column {
    label: "start northing",
    names: [["startnorthing", "starty", "n1", "y1"]],
    other_axis: "east",
  },
  Column { label: "end easting", names: [["endeasting", "endx", "e2", "x2"]], other_axis: "north" },
  Column {
    label: "end northing",
    names: [["endnorthing", "endy", "n2", "y2"]],
    other_axis: "east",
  },
]

pub fn read_soundings(text: Str) -> Sheet<Sounding> {
  spec rows = read_sheet(text, sounding_columns).items
  claim every number: Size {
    result.items.count(sounding => sounding.row == number)
        + result.bad_rows.count(bad => bad.row == number)
      == Int(is_pasted_sounding(text, number))
  }

  // The soundings are just those that the rows spell, in order of time.
  claim every sounding in result.items {
    any row in rows {
      sounding_in(row) returns spelled and identical(spelled, sounding)
    }
  }

  claim every bad in result.bad_rows {
    read_sheet(text, sounding_columns).bad_rows.has(bad)
      or any row in rows { row.number == bad.row and sounding_in(row) fails _ }
  }

  claim is_in_order(result.items)
  claim every one in result.items {
    every other in result.items {
      if one.row == other.row { identical(one, other) }
    }
  }

  claim every sounding in result.items { is_warned_of(text, sounding.row, result.feet_row) }

  table = read_sheet(text, sounding_columns)
  var soundings = List<Sounding>(), refused = List<BadRow>()
  for done, row in table.items {
    invariant every number: Size {
      soundings.count(sounding => sounding.row == number) + refused.count(bad => bad.row == number)
        == table.items[..done].count(each => each.number == number)
    }

    invariant every each in soundings {
      every later in table.items[done..] { each.row < later.number }
    }

    invariant every bad in refused {
      every later in table.items[done..] { bad.row < later.number }
    }

    invariant every each in soundings {
      (any source in table.items { source.number == each.row })
        and every bad in refused { bad.row != each.row }
    }

    soundings.push(sounding_in(row)) catch problem { refused.push(row.refused(problem.sentence)) }
  }

  soundings.sort_by(sounding => (sounding.time, sounding.row))
  sheet_of(text, table, soundings, refused)
}

// The text has a row with this number, which isn't blank, a comment or a header.
pub spec fn is_pasted_sounding(text: Str, number: Int) -> Bool {
  is_entry(with_line_feeds(text).lines(), number, sounding_columns)
}

// The readings come back in order, with one for each time.
pub fn read_tide(text: Str, struck: Set<Reading> = Set()) -> Sheet<Reading> {
  claim every reading: Reading {
    result.items.has(reading) == is_pasted_reading(text, struck, reading)
  }

  claim every later in 1..result.items.size {
    result.items[later - 1].time < result.items[later].time
  }

  // A row that was left out is listed.
  claim every bad in read_sheet(text, tide_columns).bad_rows { result.bad_rows.has(bad) }
  claim every row in read_sheet(text, tide_columns).items {
    (reading_in(row.cells) returns reading and result.items.has(reading))
      or any bad in result.bad_rows { bad.row == row.number }
  }

  claim every row in read_sheet(text, tide_columns).items {
    if reading_in(row.cells) returns reading and result.items.has(reading) {
      is_warned_of(text, row.number, result.feet_row)
    }
  }

  table = read_sheet(text, tide_columns)
  gauge = gauge_in(table.items)
  readings = gauge.readings_except(struck)
  prove every reading: Reading {
    readings.has(reading) == (spells(table.items, reading) and not struck.has(reading))
  }

  items = undisputed(readings)
  refused = gauge.refused(struck, Set.of(items))
  sheet_of(text, table, items, refused)
}

// These are what an edit can strike out, so they include the disputed and the struck.
pub fn read_gauge_rows(text: Str) -> List<GaugeRow> {
  table = read_sheet(text, tide_columns)
  gauge_in(table.items).readable
    .map(each => GaugeRow { row: each.row.number, reading: each.reading })
}

// The gauge's rows, before any is struck out or disputed.
type ReadableRow { row: read Row, reading: Reading }
type Gauge { readable: List<ReadableRow> = [], unreadable: List<BadRow> = [] }

fn gauge_in(rows: [Row]) -> Gauge {
  claim result.is_from(rows)

  var gauge = Gauge {}
  for row in rows {
    gauge.readable.push(ReadableRow { row, reading: reading_in(row.cells) }) catch problem {
      gauge.unreadable.push(row.refused(problem.sentence))
    }
  }

  gauge
}

// Each row is among the readable or the unreadable, as it should be, and nothing else is.
spec fn Gauge.is_from(self, rows: [Row]) -> Bool {
  (every row in rows {
    if reading_in(row.cells) returns reading {
      any each in @readable { each.row.number == row.number and each.reading == reading }
    } else {
      any bad in @unreadable { bad.row == row.number }
    }
  })
    and (every each in @readable {
      any row in rows {
        row.number == each.row.number
          and reading_in(row.cells) returns reading
          and reading == each.reading
      }
    })
    and every bad in @unreadable {
      any row in rows { row.number == bad.row and reading_in(row.cells) fails _ }
    }
}

fn Gauge.readings_except(self, struck: Set<Reading>) -> List<Reading> {
  claim every reading: Reading {
    result.has(reading)
      == (not struck.has(reading) and any each in @readable { each.reading == reading })
  }

  @readable.map(each => each.reading).filter(reading => not struck.has(reading))
}

// A readable row that's neither struck nor kept was disputed.
fn Gauge.refused(self, struck: Set<Reading>, kept: Set<Reading>) -> List<BadRow> {
  claim every bad in @unreadable { result.has(bad) }
  claim every each in @readable {
    kept.has(each.reading) or any bad in result { bad.row == each.row.number }
  }

  claim every bad in result {
    @unreadable.has(bad) or any each in @readable {
      each.row.number == bad.row and (struck.has(each.reading) or not kept.has(each.reading))
    }
  }

  var refused = copy @unreadable
  for each in @readable {
    if struck.has(each.reading) {
      refused.push(BadRow { ..each.row.refused("Struck out by hand."), is_struck: true })
    } else if not kept.has(each.reading) {
      refused.push(each.row.refused("Another row has a different height for this time."))
    }
  }

  refused
}

// Some row spells this reading, and none gives another height for its time. A row that's struck out
// counts for neither.
pub spec fn is_pasted_reading(text: Str, struck: Set<Reading>, reading: Reading) -> Bool {
  rows = read_sheet(text, tide_columns).items
  spells(rows, reading) and not struck.has(reading) and every rival: Reading {
    if spells(rows, rival) and not struck.has(rival) and rival.time == reading.time {
      rival.height == reading.height
    }
  }
}

spec fn spells(rows: [Row], reading: Reading) -> Bool {
  any row in rows { reading_in(row.cells) returns spelled and spelled == reading }
}

pub fn tide_record(sheet: Sheet<Reading>) -> TideRecord {
  claim result.readings == sheet.items

  var record = TideRecord()
  for reading in sheet.items { record.add(reading) }
  record
}

pub fn read_lines(text: Str) -> Sheet<Line> {
  spec rows = read_sheet(text, line_columns).items
  claim every line in result.items {
    line.length() >= 1.0 and any row in rows {
      line_in(row.cells) returns spelled
        and identical(spelled, line)
        and is_warned_of(text, row.number, result.feet_row)
    }
  }

  claim every later in 0..result.items.size {
    every earlier in 0..later { result.items[earlier].name != result.items[later].name }
  }

  // A good line is only left out for another of the same name.
  claim every row in rows {
    if line_in(row.cells) returns spelled {
      any line in result.items { line.name == spelled.name }
    }
  }

  claim result.items.size + result.bad_rows.size
    == rows.size + read_sheet(text, line_columns).bad_rows.size

  table = read_sheet(text, line_columns)
  var lines = List<Line>(), names = Set<Text>(), refused = List<BadRow>()
  for done, row in table.items {
    invariant every earlier in lines { names.has(earlier.name) }
    invariant every name in names {
      any earlier in lines { earlier.name == name }
    }

    invariant every earlier in table.items[..done] {
      if line_in(earlier.cells) returns spelled { names.has(spelled.name) }
    }

    invariant every later in 0..lines.size {
      every earlier in 0..later { lines[earlier].name != lines[later].name }
    }

    invariant lines.size + refused.size == done
    invariant every bad in refused {
      every later in table.items[done..] { bad.row < later.number }
    }

    invariant every earlier in lines { earlier.length() >= 1.0 }
    invariant every earlier in lines {
      any at in 0..done {
        line_in(rows[at].cells) returns spelled
          and identical(spelled, earlier)
          and every bad in refused { bad.row != rows[at].number }
      }
    }

    line = line_in(row.cells) catch problem {
      refused.push(row.refused(problem.sentence))
      continue
    }

    if names.has(line.name) {
      refused.push(row.refused("There's already a line called “{line.name}”."))
      continue
    }

    names.add(line.name)
    lines.push(line)
  }

  sheet_of(text, table, lines, refused)
}

fn sounding_in(row: Row) -> Sounding {
  claim if succeeds { result.row == row.number }

  cells = row.cells
  time = time_in(cells[0])
  position = point_in(cells[1], cells[2])
  depth = Depth.of(to_meters(number_in(cells[3], "depth")))
    else fail Problem { sentence: "No sea has a depth of {cells[3]} m." }
  Sounding { row: row.number, time, position, depth }
}

fn line_in(cells: [Text]) -> Line {
  line = Line {
    name: cells[0],
    start: point_in(cells[1], cells[2]),
    end: point_in(cells[3], cells[4]),
  }

  if line.name.is_empty() { fail Problem { sentence: "The line has no name." } }
  if line.length() < 1.0 {
    fail Problem { sentence: "The line is under 1 m long. Are its ends in degrees?" }
  }

  line
}

fn reading_in(cells: [Text]) -> Reading {
  time = time_in(cells[0])
  given = to_meters(number_in(cells[1], "height"))
  if Height.of(given) is some(height) { return Reading { time, height } }

  fault = if -50 <= given < 0 {
    "is taken for a code for “no reading”, as is any of -9 m or lower"
  } else {
    "is more than 50 m from the gauge's zero"
  }

  fail Problem { sentence: "A height of {cells[1]} m {fault}." }
}

fn time_in(cell: Str) -> Time {
  read_time(cell) else fail Problem { sentence: "“{cell}” isn't a time like 2026-09-14 08:30:00." }
}

fn point_in(east: Str, north: Str) -> Point {
  Point { east: coordinate_in(east, "easting"), north: coordinate_in(north, "northing") }
}

fn coordinate_in(cell: Str, label: Str) -> Coordinate {
  Coordinate.of(number_in(cell, label))
    else fail Problem { sentence: "The {label} {cell} is off any grid." }
}

fn number_in(cell: Str, label: Str) -> F64 {
  if cell.is_empty() { fail Problem { sentence: "The {label} is missing." } }
  read_number(cell) else fail Problem { sentence: "The {label} “{cell}” isn't a number." }
}
