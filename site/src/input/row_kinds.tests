// Telling comments and headers from data, and from each other.
import random
import ../fates { fates_of }
import ../rules/geometry { Point }
import ../rules/soundings { Sounding }
import ../small_survey { on_line_a, one_sounding, steady_tide }
import ./helpers { has_the_reading, problems, read_pairs, says_feet }
import ./readers { read_lines, read_soundings }

test "a comment is passed over, and leaves room for a header" {
  comment = each("#", "#Tuesday", "#Calm, then windy", "########", "# 1,5", `"# Zero: 2 m, ODN"`)
  sheet = read_pairs("{comment}\ndpt,x\n5,7")
  expect sheet.items == ["3: 7|5"] and sheet.bad_rows.is_empty()
}

test "a spreadsheet's error isn't a comment, and a row that starts with # is never used" {
  row = each(
    "#VALUE!,5",
    `"#REF!",5`,
    " #N/A\t5",
    "########;5",
    "#WERT! 5",
    "#NAME?",
    "#N/A,",
    "#NV;#NV",
    "####,####",
    "\t#####",
    "#,5",
    "#1,5",
    `#VALUE!,5"`,
  )

  not_a_comment = "It starts with #, but looks like data. For a comment, put a space after the #."
  expect problems(read_pairs("{row}\n1,2\n{row}")) == ["1: {not_a_comment}", "3: {not_a_comment}"]
  expect read_pairs("{row}\n1,2\n{row}").items == ["2: 1|2"]
}

test "a line that was struck out with a # stays out of the plan" {
  expect read_lines("#A,0,0,9,9\n# B,0,0,9,9").items.is_empty()
}

test "a sounding that looks like a comment or a header is still listed" {
  sheet = read_soundings("NaN,NaN,NaN,NaN\n2026-09-14 08:30,1,2,3\n#VALUE!,12,0,5")
  expect sheet.items.map(sounding => sounding.row) == [2]
  expect problems(sheet) == [
    "1: “NaN” isn't a time like 2026-09-14 08:30:00.",
    "3: It starts with #, but looks like data. For a comment, put a space after the #.",
  ]
}

test "a first line with only negative numbers isn't taken for a header" {
  expect read_lines("A,-1,-2,-3,-4").items.size == 1
}

test "a first row that names no column isn't a header" {
  row = each("NaN,NaN", "nan,x", "x,#N/A", "x,x", "null,null", "no fix,no echo", "-,-", ",")
  expect read_pairs("{row}\n1,2").items == ["1: {row.replace(",", "|")}", "2: 1|2"]
}

test "further down, a header has to name every column" {
  expect read_pairs("1,2\ndpt,x\n3,4").items == ["1: 1|2", "2: dpt|x", "3: 3|4"]
}

test "a header in a comment gives the columns and their units" {
  row = "2026-09-14 10:00:00,0,10,5"
  expect fates_of(on_line_a("# time,y,x,depth\n{row}")) == ["2: -4.000 at 10.000"]
  expect fates_of(on_line_a("# time,y,x,depth_ft\n{row}")) == ["2: Unreadable. {says_feet}"]
}

test "a header in a comment puts each column in its place" (seed: u16, has_spare: Bool) {
  set_time_limit(120s)
  unit = each("", "_m", "(meters)")
  var columns: List<(Text, Text)> = [
    ("time", "1970-01-01T00:00"),
    ("x{unit}", "10"),
    ("y{unit}", "20"),
    ("depth{unit}", "5"),
  ]

  if has_spare { columns.push(("200kHz", "4.5")) }
  var rng = random.new(seed)
  rng.shuffle(edit columns)
  separator = each(",", "\t", ";", " ")
  header = columns.map(column => column.0).join(separator)
  row = columns.map(column => column.1).join(separator)
  mark = if has_spare { "# " } else { each("# ", "#", "#\t") }
  sheet = read_soundings("{mark}{header}{each("", separator)}\n{row}{each("", separator)}")
  expect sheet.items
    == [Sounding { row: 2, time: 0, position: Point { east: 10.0, north: 20.0 }, depth: 5.0 }]
  expect sheet.bad_rows == [] and sheet.notes == []
}

test "a comment changes nothing unless it names every column and is as wide as the data" (
  picks: List<u8>,
) {
  words = ["time", "tide", "height_ft", "at", "survey"]
  cells = picks.first_items(4).map(pick => words[pick % words.size])
  if cells.size == 2 and cells.has("time") and (cells.has("tide") or cells.has("height_ft")) {
    return
  }

  comment = "# {cells.join(each(",", " "))}"
  (above, row) = each(("", "2026-09-14 08:30,4.5"), ("height,time", "4.5,2026-09-14 08:30"))
  expect has_the_reading("{above}\n{comment}\n{row}")
}

test "a remark that happens to name the gauge's columns is still a comment" {
  tide = "# tide level at time of survey\n{steady_tide}"
  expect fates_of(on_line_a(one_sounding, gauge: tide)) == ["1: -4.000 at 10.000"]
}

test "a comment is measured against the next row of data, past any row of words" {
  expect read_pairs("# depth,x\n\n# Calm\nno fix yet\n5,7").items == ["5: 7|5"]
  expect read_pairs("# depth,x\n# x,depth,speed\n5,7").items == ["3: 7|5"]
  expect read_pairs("# depth,x\n5,7,1\n5,7").items == ["3: 5|7"]
  expect read_pairs("5,7\n# depth,x").notes == ["Passed over 1 row starting with #."]
  expect read_pairs("#\tdepth\tx\n1\t5\t7").items == ["2: 7|5"]
}

test "the row under a commented header is no more a header than under any other" {
  expect read_pairs("{each("", "# ")}depth,x,rain\nm,m,mm\n5,7,0").items == ["2: m|m", "3: 7|5"]
}

test "a second log is read in the first one's order, unless its header names every column" {
  log = "time,x,y,depth\n{one_sounding}\nTime,Northing,Easting,Z\n2026-09-14 10:05:00,0,20,5"
  expect fates_of(on_line_a(log)) == [
    "2: -4.000 at 10.000",
    "3: Unreadable. “Time” isn't a time like 2026-09-14 08:30:00.",
    "4: Off line. 20.000 m from the nearest line, A.",
  ]
  expect fates_of(on_line_a(log.replace(",Z", ",Depth")))
    == ["2: -4.000 at 10.000", "4: -4.000 at 20.000"]
}
