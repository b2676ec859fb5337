// Units that are given in a row of their own, below the header.
import random
import ../fates { fates_of }
import ../small_survey { on_line_a }
import ./helpers { has_the_reading, problems, says_feet }
import ./readers { read_soundings, read_tide }

test "no reading is used under a row of units in feet" {
  sheet = read_tide(
    each(
      "time,height\nUTC,ft,\n2026-09-14 10:00,3.0,\n2026-09-14 10:20,3.0,",
      "Height,Date,Time\nft,yyyy-mm-dd,hh:mm\n3.0,2026-09-14,10:00\n3.0,2026-09-14,10:20",
    )
  )

  expect sheet.items == []
  expect problems(sheet) == ["2: {says_feet}", "3: {says_feet}", "4: {says_feet}"]
}

test "no sounding is used under a row of units in feet" {
  log = each(
    "Depth,Easting,Northing,Date,Time\nft,m,m,yyyy-mm-dd,hh:mm:ss\n15,10,0,2026-09-14,10:00:00",
    "Time,x,y,depth,remark\nUTC,m,m,ft\n2026-09-14 10:00:00,10,0,15,ok",
    "Date Time Easting Northing Depth\nm m ft\n2026-09-14 10:00:00 10 0 15",
  )

  expect fates_of(on_line_a(log)) == ["2: Unreadable. {says_feet}", "3: Unreadable. {says_feet}"]
}

test "a row of units may give centimeters for the heave, but not inches for the depth" {
  heave = """
    Easting,Northing,Depth,Heave,Date,Time
    m,m,m,cm,yyyy-mm-dd,hh:mm:ss
    10,0,5,3,2026-09-14,10:00:00
    """
  expect fates_of(on_line_a(heave), :in_brief) == ["2: Unreadable", "3: -4.000 at 10.000"]
  expect fates_of(on_line_a("time x y depth\nUTC m m in\n2026-09-14 10:00:00 10 0 150")).last()
    == "3: Unreadable. The heading says inches, but lengths have to be in meters."
}

// Each column is a name, a unit and a value. One of them, which is `in_cm`, is in centimeters.
fn drawn_columns(edit rng: random.Rng, in_cm: Str) -> List<(Text, Text, Text)> {
  var columns: List<(Text, Text, Text)> = [
    ("x", "10"), ("y", "20"), ("depth", "5"), ("heave", "3"),
  ].map(((name, value)) => (Text(name), Text(if name == in_cm { "cm" } else { "m" }), Text(value)))
  times: List<(Text, Text, Text)> = [
    ("Time", "UTC", "2026-09-14T10:00"),
    ("Time", "yyyy-mm-dd,hh:mm", "2026-09-14,10:00"),
    ("Date,Time", "yyyy-mm-dd,h:mm", "2026-09-14,10:00"),
    ("Date,Time", "UTC,UTC", "2026-09-14,10:00"),
    ("Date,Time", "date,time", "2026-09-14,10:00"),
  ]

  columns.push(times[rng.below(times.size)])
  rng.shuffle(edit columns)
  columns
}

test "under a row of units, a sounding is read just if the row lines up and its lengths are meters" (
  seed: u32,
) {
  var rng = random.new(seed)
  in_cm = each("x", "y", "depth", "heave")
  columns = drawn_columns(edit rng, in_cm)
  var units = columns.map(column => column.1)
  fault = each("none", "one short", "one over")
  if fault == "one short" {
    units.remove(units.find("m") else panic("three are in meters"))
  } else if fault == "one over" {
    units.insert(rng.below(units.size + 1), "m")
  }

  (mark, between) = (["", "# "][rng.below(2)], ["", "\n", "\n# Calm"][rng.below(3)])
  separator = [",", "\t", ";", " "][rng.below(4)]
  rows = [
    mark + columns.map(column => column.0).join(",") + between,
    units.join(",") + if fault == "one short" { "" } else { ["", ","][rng.below(2)] },
    columns.map(column => column.2).join(","),
  ]

  sheet = read_soundings(rows.join("\n").replace(",", separator))
  if in_cm == "heave" and fault == "none" {
    expect sheet.items.map(sounding => sounding.depth) == [5]
  } else {
    expect sheet.items == []
      and sheet.bad_rows.last()?.problem
        == "The heading says centimeters, but lengths have to be in meters."
  }
}

test "a sentence just under a header refuses the rows to the next header, if it gives a unit" {
  words = each("Tide in feet", "in feet", "feet", "Readings in feet", "Heights in feet,,")
  sheet = read_tide(
    "time,height,flag\nCalm\n{words}\n2026-09-14 08:00,1,ok\ntime,height\n2026-09-14 08:30,4.5"
  )

  expect sheet.items.map(reading => reading.height) == [4.5]
  expect problems(sheet).last() == "4: {says_feet}"
}

test "a sentence doesn't line up with a header just by having as many words" {
  text = "time,height,flag\nHeights in feet\n2026-09-14 08:30,4.5,ok"
  expect not has_the_reading(text.replace(",", each(",", " ")))
}

test "a row of units that's further down only counts for the lengths that it's over" {
  (top, row) = ("Rain,Height,Date,Time\n0,1,2026-09-14,08:00", "0,4.5,2026-09-14,08:30")
  expect has_the_reading(
    "{top}\n{each("mm,m,yyyy-mm-dd,hh:mm", "Lost my footing, foot wet")}\n{row}"
  )
  expect not has_the_reading("{top}\nm,ft,yyyy-mm-dd,hh:mm\n{row}")
}
