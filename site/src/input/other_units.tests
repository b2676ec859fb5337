// Which words give another unit than meters, in a header or in a column of units.
import ../fates { fates_of }
import ../small_survey { on_line_a }
import ./helpers { Few, has_the_reading, problems, read_pairs, says_feet }
import ./readers { read_lines, read_soundings, read_tide }

test "feet are never taken for meters" {
  expect problems(read_pairs("x,Depth (ft)\n1,2")) == ["2: {says_feet}"]
  expect read_pairs("x,depth,draft_ft\n1,2,3").items == ["2: 1|2"]
}

test "a header that says feet counts even if its names aren't known" {
  expect problems(read_pairs("Ost,Tiefe (ft)\n1,2")) == ["2: {says_feet}"]
  expect problems(read_pairs("1,2\nx,dpt_ft\n3,4")) == ["3: {says_feet}"]
}

test "a length that's headed with another unit isn't read as meters" {
  expect read_tide("time,Height (cm)\n2026-09-14 08:30,45").items == []
  expect read_tide("time,height\nUTC,ft\n2026-09-14 08:30,4.5").items == []
  name = each("Depth (fathoms)", "DepthFt", "Depth (ftUS)", "200kHz (ft)")
  expect read_soundings("time,easting,northing,{name}\n2026-09-14 08:30,10,20,6").items.is_empty()
}

// The ways that a file can say what unit its tide is in, above a reading of 4.5.
fn tides_in(unit: Str) -> List<Text> {
  capital = "{unit[..1].upper_ascii()}{unit[1..]}"
  names = [
    "Height ({unit})", "height_{unit}", "Height{capital}", "height{unit}", "HEIGHT:{capital}",
    "Pegel NHN [{unit}]", "Pegel{capital}", "1-minute level ({unit})",
  ]

  headers: List<Text> = names.flat_map(name => [
    "time,{name}",
    "Harbor gauge\ntime,{name}",
    "Harbor gauge\nZeit,{name}",
    "time,height (m)\n2026-09-14 08:00,1\ntime,{name}",
  ])

  comments = [
    "# time,Height ({unit})",
    "#time,height_{unit}",
    "## Date,Time,Level{capital}",
    "# time height{unit}",
    "Harbor gauge\n# time;Water level [{unit}]\n\n# Calm",
    "time,height (m)\n2026-09-14 08:00,1\n# time,tide in {unit}",
  ]

  unit_rows = ["time,height\nUTC,{unit}", "Date,Time,Height\nyyyy-mm-dd,hh:mm,{unit}"]
  unit_columns = ["time,height,unit", "# time,height,Units"]
  (headers + comments + unit_rows).map(header => "{header}\n2026-09-14,08:30,4.5")
    + unit_columns.map(header => "{header}\n2026-09-14,08:30,4.5,{unit}")
}

test "however a unit is given, a length is read just if it's meters" {
  unit = each("m", "meters", "metres")
  expect tides_in(unit).filter(text => not has_the_reading(text)) == []

  other = each(
    "ft",
    "feet",
    "foot",
    "ftUS",
    "usft",
    "in",
    "inches",
    "yd",
    "yards",
    "fm",
    "fathoms",
    "mm",
    "millimetres",
    "cm",
    "centimeters",
    "dm",
    "km",
  )
  expect tides_in(other).filter(text => has_the_reading(text)) == []
  expect not has_the_reading("time,Pegel [cm NHN]\n2026-09-14 08:30,4.5")
  expect not has_the_reading("# time,Level (US ft MLLW)\n2026-09-14 08:30,4.5")
}

test "a unit only matters in a length that's used" {
  header = each(
    "Time (yyyy-mm-dd hh:mm),Height",
    "Time (mm),Height in m",
    "Time,Height (left staff)",
    "Date,Time,Height",
    "Time,Height in Newlyn datum",
  )
  expect has_the_reading("{header}\n2026-09-14 08:30,4.5")
  expect has_the_reading("time,rain (mm),height\nUTC,mm,m\n2026-09-14 08:30,0,4.5")
  expect has_the_reading("2026-09-14 08:00,3 ft\n2026-09-14 08:30,4.5")
  expect read_lines("FM,0,0,9,9\nA,0,0,9,1").items.size == 2
}

test "a time's format isn't millimeters" {
  expect has_the_reading("time,height\n{each("h:mm", "mm:ss", "yyyy-mm")},m\n2026-09-14 08:30,4.5")
}

test "a row that gives its own unit as feet is left out, and the next is read" {
  log = "time,x,y,depth,unit\n2026-09-14 10:00:00,10,0,15,ft\n2026-09-14 10:00:01,12,0,5,m"
  expect fates_of(on_line_a(log)) == [
    "2: Unreadable. The row says feet, but lengths have to be in meters.",
    "3: -4.000 at 12.000",
  ]
}

test "a row in another unit is listed, and the rest are read as if it weren't there" (
  rows: List<(Few, Few, Bool)>,
) {
  var mixed = "unit,time,height\n", without = "unit,time,height\n"
  for (minutes, height, is_in_feet) in rows {
    row = "1970-01-01 00:0{minutes},{height}\n"
    mixed.add("{if is_in_feet { "ft" } else { "m" }},{row}")
    without.add(if is_in_feet { "\n" } else { ",{row}" })
  }

  (sheet, plain) = (read_tide(mixed), read_tide(without))
  expect sheet.items == plain.items
  expect sheet.bad_rows.size == plain.bad_rows.size + rows.count(row => row.2)
}

test "among ordinary words, in isn't inches, whatever separates the data" {
  note = each(
    "Gauge back in",
    "Gauge back in.",
    "Tide in",
    "Time in UTC",
    "Heights in m",
    "GPS in error",
    "BOAT IN",
    "LOST fix in channel",
    "UTC times in use",
    "Plug-in failed",
    "Calm, gauge back in",
  )

  separator = each(",", " ")
  expect has_the_reading("time{separator}height\n{note}\n2026-09-14 08:30{separator}4.5")
  expect has_the_reading("2026-09-14 08:00{separator}1\n{note}\n2026-09-14 08:30{separator}4.5")
}

test "in is inches beside the units of other columns" {
  units = each("UTC in knots m", "UTC in degC hPa", "GMT in - knots")
  expect not has_the_reading("time height wind swell\n{units}\n2026-09-14 08:30 4.5 1 1")
}

test "among units, in brackets or in a cell of its own, in is inches" {
  units = each(
    "UTC in",
    "AEST in",
    "local in",
    "time in",
    "yyyy-mm-dd hh:mm in",
    "Zeit Pegel (in)",
    "clock,in",
    "time,Pegel in",
    "Zeit,Height in",
  )

  sheet = read_tide("time height\n2026-09-14 08:00 1\n{units}\n2026-09-14 08:30 4.5")
  expect problems(sheet).last() == "4: The heading says inches, but lengths have to be in meters."
}
