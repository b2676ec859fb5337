import random
import ../output/wording { full_time }
import ../rules/units { Meters }
import ./helpers { Few, figures_in, has_the_reading, problems }

test "soundings are put in order of time, and keep their rows" {
  sheet = read_soundings("1970-01-01 00:00:02,10,20,5.0006\n1970-01-01 00:00:01,11,21,6")
  expect sheet.items == [
    Sounding { row: 2, time: 1000, position: Point { east: 11.0, north: 21.0 }, depth: 6.0 },
    Sounding { row: 1, time: 2000, position: Point { east: 10.0, north: 20.0 }, depth: 5.001 },
  ]
}

test "a sounding that can't be read says why" {
  text = """
    08:30,1,2,3
    2026-09-14 08:30,east,2,3
    2026-09-14 08:30,1,1e30,3
    2026-09-14 08:30,1,2,
    2026-09-14 08:30,1,2,1e300
    """
  expect problems(read_soundings(text)) == [
    "1: “08:30” isn't a time like 2026-09-14 08:30:00.",
    "2: The easting “east” isn't a number.",
    "3: The northing 1e30 is off any grid.",
    "4: The depth is missing.",
    "5: No sea has a depth of 1e300 m.",
  ]
}

test "tide readings may be unsorted or repeated, but not at odds" {
  text = """
    1970-01-01 00:02,3
    1970-01-01 00:01,2
    1970-01-01 00:00,1
    1970-01-01 00:03,-99
    1970-01-01 00:01,2.5
    1970-01-01 00:02,3.0
    """
  sheet = read_tide(text)
  expect tide_record(sheet).readings
    == [Reading { time: 0, height: 1.0 }, Reading { time: 120_000, height: 3.0 }]
  expect problems(sheet) == [
    "2: Another row has a different height for this time.",
    "4: A height of -99 m is more than 50 m from the gauge's zero.",
    "5: Another row has a different height for this time.",
  ]
}

test "a line needs a length and a name of its own" {
  sheet = read_lines("A,1,2,3,4\nA,0,0,5,5\n,0,0,5,5\nB,7,7,7,7\nC,-1.83,50.71,-1.82,50.72")
  expect sheet.items == [
    Line {
      name: "A",
      start: Point { east: 1.0, north: 2.0 },
      end: Point { east: 3.0, north: 4.0 },
    },
  ]
  expect problems(sheet) == [
    "2: There's already a line called “A”.",
    "3: The line has no name.",
    "4: The line is under 1 m long. Are its ends in degrees?",
    "5: The line is under 1 m long. Are its ends in degrees?",
  ]
}

test "a first line with only negative numbers isn't taken for a heading" {
  expect read_lines("A,-1,-2,-3,-4").items.size == 1
}

test "a sounding that looks like a comment or a heading is still listed" {
  sheet = read_soundings("NaN,NaN,NaN,NaN\n2026-09-14 08:30,1,2,3\n#VALUE!,12,0,5")
  expect sheet.items.map(sounding => sounding.row) == [2]
  expect problems(sheet) == [
    "1: “NaN” isn't a time like 2026-09-14 08:30:00.",
    "3: It starts with #, but looks like data. For a comment, put a space after the #.",
  ]
}

test "a line that was struck out with a # stays out of the plan" {
  expect read_lines("#A,0,0,9,9\n# B,0,0,9,9").items.is_empty()
}

test "the record holds just the readings that no row disputes, and the rest are listed" (
  rows: List<(Few, Few)>,
) {
  sheet =
    read_tide(rows.map(((minutes, height)) => "1970-01-01 00:0{minutes},{height}.25").join("\n"))
  var expected = List<Reading>()
  for minutes in 0..=3 {
    heights = Set.of(rows.filter(row => row.0 == minutes).map(row => Int(row.1)))
    for height in heights {
      if heights.size == 1 {
        expected.push(Reading { time: minutes * 60_000, height: Meters.units(height * 1000 + 250) })
      }
    }
  }

  expect tide_record(sheet).readings == expected
  expect sheet.bad_rows.map(bad => Int(bad.row)) == List
    .filled_by(rows.size, i => i + 1)
    .filter(row => not expected.any(reading => reading.time == rows[row - 1].0 * 60_000))
}

// The claims take a row's cells as they're read, so this checks that they're read as written.
test "a sounding reads back as it was written, whatever the separator and the order of columns" (
  seconds: u32,
  east: i32,
  north: i32,
  depth: i16,
  seed: u16,
) {
  time = Int(seconds) * 1000 + seed % 1000
  var columns: List<(Text, Text)> = [
    ("Time", full_time(time).replace(" ", "T")),
    ("Easting", "{Meters.units(east)}"),
    ("Northing", "{Meters.units(north)}"),
    ("Depth", "{Meters.units(depth)}"),
    ("Speed", "4.5"),
  ]

  var rng = random.new(seed)
  rng.shuffle(edit columns)
  separator = each(",", "\t", ";", " ")
  heading = columns.map(column => column.0).join(separator)
  row = columns.map(column => column.1).join(separator)
  position = Point { east: F64(east) / 1000.0, north: F64(north) / 1000.0 }
  expect read_soundings("{heading}\n{row}").items
    == [Sounding { row: 2, time, position, depth: Meters.units(depth) }]
}

type Code = Meters where -100 <= it <= -9

test "a code for no reading is listed, and the rest are read as if it weren't there" (
  rows: List<(Few, Few, Code?)>,
) {
  var with_codes = "", without = ""
  for (minutes, height, code) in rows {
    row = "1970-01-01 00:0{minutes},{code else Meters.units(height * 3000 - 8999)}\n"
    with_codes.add(row)
    without.add(if code is none { row } else { "\n" })
  }

  (sheet, plain) = (read_tide(with_codes), read_tide(without))
  coded = List.filled_by(rows.size, i => i + 1).filter(row => rows[row - 1].2 is not none)
  expect sheet.items == plain.items
  expect sheet.bad_rows.map(bad => Int(bad.row))
    == (coded + plain.bad_rows.map(bad => Int(bad.row))).sorted()
}

test "a heading in a comment puts each column in its place" (seed: u16, has_spare: Bool) {
  set_time_limit(120s)
  unit = each("", "_m", "(meters)")
  var columns: List<(Text, Text)> = [
    ("time", "1970-01-01T00:00"),
    ("x{unit}", "10"),
    ("y{unit}", "20"),
    ("depth{unit}", "5"),
  ]

  if has_spare { columns.push(("200kHz", "4.5")) }
  var rng = random.new(seed)
  rng.shuffle(edit columns)
  separator = each(",", "\t", ";", " ")
  heading = columns.map(column => column.0).join(separator)
  row = columns.map(column => column.1).join(separator)
  mark = if has_spare { "# " } else { each("# ", "#", "#\t") }
  sheet = read_soundings("{mark}{heading}{each("", separator)}\n{row}{each("", separator)}")
  expect sheet.items
    == [Sounding { row: 2, time: 0, position: Point { east: 10.0, north: 20.0 }, depth: 5.0 }]
  expect sheet.bad_rows == [] and sheet.notes == []
}

test "a comment changes nothing unless it names every column and is as wide as the data" (
  picks: List<u8>,
) {
  words = ["time", "tide", "height_ft", "at", "survey"]
  cells = picks.first_items(4).map(pick => words[pick % words.size])
  if cells.size == 2 and cells.has("time") and (cells.has("tide") or cells.has("height_ft")) {
    return
  }

  comment = "# {cells.join(each(",", " "))}"
  (above, row) = each(("", "2026-09-14 08:30,4.5"), ("height,time", "4.5,2026-09-14 08:30"))
  expect has_the_reading("{above}\n{comment}\n{row}")
}

test "a struck row is listed, and the rest are read as if it weren't there" (
  rows: List<(Few, Few)>,
  chosen: List<(Few, Few)>,
) {
  var whole = "", without = ""
  for (minutes, height) in rows {
    row = "1970-01-01 00:0{minutes},{height}\n"
    whole.add(row)
    without.add(if chosen.has((minutes, height)) { "\n" } else { row })
  }

  struck = chosen.map(((minutes, height)) => Reading {
    time: minutes * 60_000,
    height: Meters.units(height * 1000),
  })

  (sheet, plain) = (read_tide(whole, Set.of(struck)), read_tide(without))
  expect sheet.items == plain.items
  expect sheet.bad_rows.filter(bad => bad.problem != struck_out) == plain.bad_rows
  expect sheet.bad_rows.filter(bad => bad.problem == struck_out).map(bad => Int(bad.row))
    == List.filled_by(rows.size, i => i + 1).filter(row => chosen.has(rows[row - 1]))
}

test "any heading is read under titles just as it is on top" (seed: u16, picks: List<u8>) {
  var rng = random.new(seed)
  var columns: List<(Text, Text)> = [
    (["Time", "Zeit"][rng.below(2)], "2026-09-14T10:00"),
    (["Easting", "Rechts"][rng.below(2)], "10"),
    (["Northing", "Hoch"][rng.below(2)], "20"),
    (["Depth", "Z", "Z(ft)"][rng.below(3)], "5"),
  ]

  rng.shuffle(edit columns)
  separator = [",", "\t", ";", " "][rng.below(4)]
  heading = columns.map(column => column.0).join(separator)
  text = "{heading}\n{columns.map(column => column.1).join(separator)}"

  known = ["Harbour", "Harbour,,,", "Portland, Dorset", "Survey of 14 September 2026", "2026-09-14"]
  titles = picks.first_items(3).map(pick => "{known[pick % known.size]}\n")
  titled = "{titles.join("")}{text}"
  expect figures_in(titled) == figures_in(text)
  expect read_soundings(titled).notes == read_soundings(text).notes
  expect read_soundings(titled).bad_rows.size == read_soundings(text).bad_rows.size + titles.size
}

// It starts with an ordinary word, and names no more than one column of any text.
fn drawn_note(edit rng: random.Rng) -> Text {
  var words = [
    "in",
    "the",
    "channel",
    "back",
    "metres",
    "at",
    "2nd",
    "14",
    "plug-in",
    ["Tide", "depth", "time", "north", "line"][rng.below(5)],
  ]

  rng.shuffle(edit words)
  start = ["Weed", "GAUGE", "Survey"][rng.below(3)]
  ([start] + words[..rng.below(6)]).join(" ") + ["", "."][rng.below(2)]
}

// Any run of these rows, first as it is and then with a note put in at the row that's given.
fn with_a_note(kinds: [Str], picks: [u8], seed: u16) -> (Text, Text, Int) {
  var rng = random.new(seed)
  separator = [",", "\t", ";"][rng.below(3)]
  var rows = (picks.first_items(6).map(pick => kinds[pick % kinds.size]) + [kinds[0]]).map(
    row => row.replace(",", separator)
  )
  plain = rows.join("\n")
  place = rng.below(rows.size + 1)
  rows.insert(place, drawn_note(edit rng))
  (plain, rows.join("\n"), place + 1)
}

fn expect_only_the_note<T>(noted: Sheet<T>, plain: Sheet<T>, note: Int) {
  expect noted.notes == plain.notes and noted.bad_rows.any(bad => bad.row == note)
  expect noted.bad_rows.filter(bad => bad.row != note).map(bad => (bad.text, bad.problem))
    == plain.bad_rows.map(bad => (bad.text, bad.problem))
}

test "a note anywhere among the soundings changes no other row" (picks: List<u8>, seed: u16) {
  kinds = [
    "2026-09-14 10:00,10,20,5", "2026-09-14 10:01,10,20,5,3", "Time,Northing,Easting,Z",
    "time,x,y,depth,heave", "# time,y,x,depth", "UTC,m,m,ft", "UTC,m,m,m,cm", "m m ft", "",
  ]

  (plain, noted, note) = with_a_note(kinds, picks, seed)
  expect figures_in(noted) == figures_in(plain)
  expect_only_the_note(read_soundings(noted), read_soundings(plain), note)
}

test "a note anywhere in the gauge's text changes no other row" (picks: List<u8>, seed: u16) {
  kinds = [
    "2026-09-14 10:00,1", "2,2026-09-14 10:20", "time,height", "Level,Zeit", "# height,time",
    "UTC,ft,", "UTC,m", "# Calm",
  ]

  (plain, noted, note) = with_a_note(kinds, picks, seed)
  expect read_tide(noted).items == read_tide(plain).items
  expect_only_the_note(read_tide(noted), read_tide(plain), note)
}

test "a note anywhere in the plan changes no other row" (picks: List<u8>, seed: u16) {
  kinds = ["A,0,1,50,2", "B,5,6,7,80", "name,y1,x1,y2,x2", "# name,x2,y2,x1,y1", "-,ft,ft"]
  (plain, noted, note) = with_a_note(kinds, picks, seed)
  expect read_lines(noted).items == read_lines(plain).items
  expect_only_the_note(read_lines(noted), read_lines(plain), note)
}

test "a heading with spaces isn't a note if its own rows have them too" {
  log = "2026-09-14 09:00,10,20,5\nZeit north_osgb east_osgb Tiefe\n2026-09-14 10:00 20 10 5"
  expect read_soundings(log).items.map(sounding => sounding.row) == [1]
}
