import random
import ../output/wording { full_time }
import ../rules/units { Meters }
import ./helpers { Few, problems }

test "soundings are put in order of time, and keep their rows" {
  sheet = read_soundings("1970-01-01 00:00:02,10,20,5.0006\n1970-01-01 00:00:01,11,21,6")
  expect sheet.items == [
    Sounding { row: 2, time: 1000, position: Point { east: 11.0, north: 21.0 }, depth: 6.0 },
    Sounding { row: 1, time: 2000, position: Point { east: 10.0, north: 20.0 }, depth: 5.001 },
  ]
}

test "a sounding that can't be read says why" {
  text = """
    08:30,1,2,3
    2026-09-14 08:30,east,2,3
    2026-09-14 08:30,1,1e30,3
    2026-09-14 08:30,1,2,
    2026-09-14 08:30,1,2,1e300
    """
  expect problems(read_soundings(text)) == [
    "1: “08:30” isn't a time like 2026-09-14 08:30:00.",
    "2: The easting “east” isn't a number.",
    "3: The northing 1e30 is off any grid.",
    "4: The depth is missing.",
    "5: No sea has a depth of 1e300 m.",
  ]
}

test "tide readings may be unsorted or repeated, but not at odds" {
  text = """
    1970-01-01 00:02,3
    1970-01-01 00:01,2
    1970-01-01 00:00,1
    1970-01-01 00:03,-99
    1970-01-01 00:01,2.5
    1970-01-01 00:02,3.0
    """
  sheet = read_tide(text)
  expect tide_record(sheet).readings
    == [Reading { time: 0, height: 1.0 }, Reading { time: 120_000, height: 3.0 }]
  expect problems(sheet) == [
    "2: Another row has a different height for this time.",
    "4: A height of -99 m is more than 50 m from the gauge's zero.",
    "5: Another row has a different height for this time.",
  ]
}

test "a line needs a length and a name of its own" {
  sheet = read_lines("A,1,2,3,4\nA,0,0,5,5\n,0,0,5,5\nB,7,7,7,7\nC,-1.83,50.71,-1.82,50.72")
  expect sheet.items == [
    Line {
      name: "A",
      start: Point { east: 1.0, north: 2.0 },
      end: Point { east: 3.0, north: 4.0 },
    },
  ]
  expect problems(sheet) == [
    "2: There's already a line called “A”.",
    "3: The line has no name.",
    "4: The line is under 1 m long. Are its ends in degrees?",
    "5: The line is under 1 m long. Are its ends in degrees?",
  ]
}

test "the record holds just the readings that no row disputes, and the rest are listed" (
  rows: List<(Few, Few)>,
) {
  sheet =
    read_tide(rows.map(((minutes, height)) => "1970-01-01 00:0{minutes},{height}.25").join("\n"))
  var expected = List<Reading>()
  for minutes in 0..=3 {
    heights = Set.of(rows.filter(row => row.0 == minutes).map(row => Int(row.1)))
    for height in heights {
      if heights.size == 1 {
        expected.push(Reading { time: minutes * 60_000, height: Meters.units(height * 1000 + 250) })
      }
    }
  }

  expect tide_record(sheet).readings == expected
  expect sheet.bad_rows.map(bad => Int(bad.row)) == List
    .filled_by(rows.size, i => i + 1)
    .filter(row => not expected.any(reading => reading.time == rows[row - 1].0 * 60_000))
}

// The claims take a row's cells as they're read, so this checks that they're read as written.
test "a sounding reads back as it was written, whatever the separator and the order of columns" (
  seconds: u32,
  east: i32,
  north: i32,
  depth: i16,
  seed: u16,
) {
  time = Int(seconds) * 1000 + seed % 1000
  var columns: List<(Text, Text)> = [
    ("Time", full_time(time).replace(" ", "T")),
    ("Easting", "{Meters.units(east)}"),
    ("Northing", "{Meters.units(north)}"),
    ("Depth", "{Meters.units(depth)}"),
    ("Speed", "4.5"),
  ]

  var rng = random.new(seed)
  rng.shuffle(edit columns)
  separator = each(",", "\t", ";", " ")
  header = columns.map(column => column.0).join(separator)
  row = columns.map(column => column.1).join(separator)
  position = Point { east: F64(east) / 1000.0, north: F64(north) / 1000.0 }
  expect read_soundings("{header}\n{row}").items
    == [Sounding { row: 2, time, position, depth: Meters.units(depth) }]
}

type Code = Meters where -100 <= it <= -9

test "a code for no reading is listed, and the rest are read as if it weren't there" (
  rows: List<(Few, Few, Code?)>,
) {
  var with_codes = "", without = ""
  for (minutes, height, code) in rows {
    row = "1970-01-01 00:0{minutes},{code else Meters.units(height * 3000 - 8999)}\n"
    with_codes.add(row)
    without.add(if code is none { row } else { "\n" })
  }

  (sheet, plain) = (read_tide(with_codes), read_tide(without))
  coded = List.filled_by(rows.size, i => i + 1).filter(row => rows[row - 1].2 is not none)
  expect sheet.items == plain.items
  expect sheet.bad_rows.map(bad => Int(bad.row))
    == (coded + plain.bad_rows.map(bad => Int(bad.row))).sorted()
}

test "a struck row is listed, and the rest are read as if it weren't there" (
  rows: List<(Few, Few)>,
  chosen: List<(Few, Few)>,
) {
  var whole = "", without = ""
  for (minutes, height) in rows {
    row = "1970-01-01 00:0{minutes},{height}\n"
    whole.add(row)
    without.add(if chosen.has((minutes, height)) { "\n" } else { row })
  }

  struck = chosen.map(((minutes, height)) => Reading {
    time: minutes * 60_000,
    height: Meters.units(height * 1000),
  })

  (sheet, plain) = (read_tide(whole, Set.of(struck)), read_tide(without))
  expect sheet.items == plain.items
  expect sheet.bad_rows.all(bad => bad.is_struck == (bad.problem == "Struck out by hand."))
  expect sheet.bad_rows.filter(bad => not bad.is_struck) == plain.bad_rows
  expect sheet.bad_rows.filter(bad => bad.is_struck).map(bad => Int(bad.row))
    == List.filled_by(rows.size, i => i + 1).filter(row => chosen.has(rows[row - 1]))
}
