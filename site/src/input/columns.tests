// Which column a name in a header stands for.
import random
import ../end_to_end { exported }
import ../fates { fates_of }
import ../rules/geometry { Point }
import ../rules/settings { Settings }
import ../rules/soundings { Sounding }
import ../rules/tide { Reading }
import ../small_survey { on_line_a, one_sounding }
import ./cells { read_time }
import ./helpers { problems, read_pairs }
import ./pasted { Pasted }
import ./readers { read_lines, read_soundings, read_tide }

test "a header says which column is which, until the next one" {
  expect read_pairs("Depth (m),quality,Easting\n5,good,7\nx,depth\n8,6").items
    == ["2: 7|5", "4: 8|6"]
}

test "a column with an unknown name is used only if it's the one left, and that's said" {
  sheet = read_pairs("dpt,x\n5,7")
  expect sheet.items == ["2: 7|5"]
  expect sheet.notes == ["The column “dpt” is taken to be the depth."]
  expect problems(read_pairs("dpt,x,speed\n5,7,2"))
    == ["2: The heading has no column called “depth”."]
}

test "of two columns that could be the same thing, the first isn't just taken" {
  row = "2026-09-14 08:30,10,20"
  corrected = read_soundings("time,easting,northing,depth,raw depth\n{row},4.1,6.25")
  expect corrected.items.map(sounding => sounding.depth) == [6.25]

  numbered = read_soundings("N,time,easting,northing,depth\n1,{row},6.25")
  expect numbered.items.map(sounding => sounding.position) == [Point { east: 10.0, north: 20.0 }]

  expect problems(read_tide("time,tide,water level\n2026-09-14 08:30,4.0,4.6"))
    == ["2: Both “tide” and “water level” could be the height. Rename the one that isn't."]
}

test "a column of errors isn't taken for a coordinate" {
  row = "2026-09-14 08:30,0.1,0.2,10,20,6"
  sheet = read_soundings("\u{feff}time,ΔE,ΔN,east,north,depth\u{a0}(m)\n{row}")
  expect sheet.items.map(sounding => sounding.position) == [Point { east: 10.0, north: 20.0 }]
  expect problems(read_soundings("time,ΔE,ΔN,x,y,depth\n{row}"))
    == ["2: Both “ΔN” and “y” could be the northing. Rename the one that isn't."]
}

fn soundings_under(columns: [(Text, Text)]) -> List<Sounding> {
  header = columns.map(column => column.0).join(",")
  read_soundings("{header}\n{columns.map(column => column.1).join(",")}").items
}

test "what's read never depends on the order of the columns" (picks: List<u8>, seed: u16) {
  rivals = [
    "Time", "timestamp", "boat_time", "Easting", "East", "E", "x", "ΔE", "Northing", "N", "y",
    "Depth", "Depth (m)", "Raw depth", "Speed",
  ]

  // Each column has its own value, so it shows which one was used.
  names = ["time", "x", "y", "depth"] + picks.first_items(3).map(pick => rivals[pick % rivals.size])
  var columns = List.filled_by(names.size, i => {
    is_time = names[i].lower_ascii().contains("time")
    (Text(names[i]), if is_time { "2026-09-14 08:0{i}" } else { "{i}" })
  })

  as_listed = soundings_under(columns)
  var rng = random.new(seed)
  rng.shuffle(edit columns)
  expect soundings_under(columns) == as_listed
}

test "a name that's followed by meters is known" {
  expect fates_of(
    on_line_a("Time,Easting,Northing,Raw depth (meters),Depth\n2026-09-14 10:00:00,10,0,5,4")
  ) == ["2: -4.000 at 10.000"]
  expect fates_of(on_line_a("time,y (meters),x (meters),depth\n2026-09-14 10:00:00,0,10,5"))
    == ["2: -4.000 at 10.000"]

  rivals = read_tide("Time,Tide,Water level (metres)\n2026-09-14 10:00,1.0,1.2")
  expect rivals.items == []
    and rivals.bad_rows.map(bad => bad.problem)
      == ["Both “Tide” and “Water level (metres)” could be the height. Rename the one that isn't."]
}

test "any header reads the same however it spells meters" (picks: List<u8>, seed: u16) {
  rivals = ["East", "E", "Northing", "N", "Raw depth", "Depth", "Heave"]
  var names = ["x", "y", "depth"] + picks.first_items(3).map(pick => rivals[pick % rivals.size])
  var rng = random.new(seed)
  rng.shuffle(edit names)
  row = "2026-09-14 08:30,{List.filled_by(names.size, i => "{i + 1}").join(",")}"
  plain = read_soundings("time,{names.join(",")}\n{row}")

  units = ["", " (m)", " (meters)", "_metres", "Meters", " [METRES]"]
  header = names.map(name => "{name}{units[rng.below(units.size)]}").join(",")
  spelled = read_soundings("{each("", "# ")}time,{header}\n{row}")
  expect spelled.items == plain.items and spelled.notes == plain.notes
}

test "a date's column may be headed in any way that a time's may" {
  (date_zone, time_zone) = (each("", " (UTC)", "_utc", "UTC"), each("", " (UTC)", "_utc", "UTC"))
  header = "{each("", "# ")}Height,Date{date_zone},Time{time_zone},Flag"
  sheet = read_tide("{header}\n4.5,1970-01-01,00:01,good".replace(",", each(",", ";", "\t")))
  expect sheet.items == [Reading { time: 60_000, height: 4.5 }]
  expect sheet.bad_rows == [] and sheet.notes == []
}

test "an hour may have one digit, and the date and the time may both be headed as UTC" {
  files = exported(
    Pasted {
      soundings: "Date (UTC),Time (UTC),x,y,depth\n2026-09-14,8:30:00,10,0,5",
      tide: "2026-09-14 8:20,1\n2026-09-14 8:40,2",
      lines: "A,0,0,100,0",
    },
    Settings {},
  )
  expect files.levels.map(row => "{row.boat_time}: {row.bed_level_m}")
    == ["2026-09-14 08:30:00: -3.500"]
  expect files.rejects == []
}

test "a column that starts with north isn't taken for the easting" {
  expect fates_of(on_line_a("time,north_osgb,east_osgb,depth\n2026-09-14 10:00:00,0,10,5")) == [
    "2: Unreadable. “east_osgb” can't be taken for the northing. Rename that column to say what it is.",
  ]
  expect fates_of(on_line_a("time,east_osgb,north_osgb,depth\n{one_sounding}"))
    == ["2: -4.000 at 10.000"]
}

test "wherever its header is, no column of northings is read as eastings" (seed: u16) {
  var rng = random.new(seed)
  ending = ["_osgb", "ings", "(UTM30)"][rng.below(3)]
  var columns: List<(Text, Text)> = [
    (["Time", "Zeit"][rng.below(2)], "2026-09-14T10:00"),
    ("east{ending}", "10"),
    ("NORTH{ending}", "20"),
    (["Depth", "Tiefe"][rng.below(2)], "5"),
  ]

  rng.shuffle(edit columns[1..3])
  separator = [",", "\t", ";", " "][rng.below(4)]
  above = each("", "Harbour", "time,x,y,depth\n2026-09-14 09:00,10,20,5")
  header = columns.map(column => column.0).join(separator)
  sheet = read_soundings("{above}\n{header}\n{columns.map(column => column.1).join(separator)}")
  expect sheet.items.all(sounding => sounding.position == Point { east: 10.0, north: 20.0 })
  expect sheet.items.any(sounding => sounding.time == read_time("2026-09-14 10:00"))
    == columns[1].0.starts_with("east")
}

test "one name for the wrong axis is enough, in a line too, and Data doesn't say that it's taken" {
  sheet = read_soundings("time,{each("north_osgb,y", "x,east_osgb")},depth\n2026-09-14 10:00,1,2,5")
  expect sheet.items == [] and sheet.notes == []
  expect read_lines("name,north_a,east_a,north_b,east_b\nA,0,0,0,100").items == []
  expect read_lines("name,east_a,north_a,east_b,north_b\nA,0,0,100,0").items.size == 1
  expect read_soundings("Heading northwards along quay\n2026-09-14 10:00 1 2 5").items.size == 1
}

test "a name that's followed by meter, in the singular, is only known in a comment" {
  log = "time,x,y,Depth (meter),speed\n{one_sounding},2"
  expect fates_of(on_line_a(log)) == ["2: Unreadable. The heading has no column called “depth”."]
  expect fates_of(on_line_a("# {log}")) == ["2: -4.000 at 10.000"]
}
