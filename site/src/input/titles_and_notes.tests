// A title or a note costs its own row, and changes how no other is read.
import random
import ../fates { fates_of }
import ../small_survey { on_line_a, one_sounding, steady_tide }
import ./helpers { figures_in }
import ./readers { read_lines, read_soundings, read_tide }
import ./sheet { Sheet }

test "a title over the log is the only row that's lost" {
  title =
    each("Survey in Portland Harbour", "All depths in metres", "Depth survey of Portland harbour")
  expect fates_of(on_line_a("{title}\n{one_sounding}"), :in_brief)
    == ["1: Unreadable", "2: -4.000 at 10.000"]
}

test "a note in the log is the only row that's lost" {
  log = "2026-09-14 10:00:03,6,0,5\nWeed in the channel\n2026-09-14 10:00:04,8,0,5"
  expect fates_of(on_line_a(log.replace(",", each(",", " "))), :in_brief)
    == ["1: -4.000 at 6.000", "2: Unreadable", "3: -4.000 at 8.000"]
}

test "a title or a note costs the gauge no reading" {
  sheet = read_tide(
    each(
      "Tide gauge\n{steady_tide}",
      "Portland tide readings\n{steady_tide}",
      steady_tide.replace("\n", "\nGauge back in\n"),
    )
  )

  expect sheet.items.size == 2 and sheet.bad_rows.size == 1
}

test "a header under a title puts the northing first" {
  expect fates_of(on_line_a("Harbour\nTime,Northing,Easting,Z\n2026-09-14 10:00:00,0,10,5"))
    == ["1: Unreadable. Expected 4 columns, but found 1.", "3: -4.000 at 10.000"]
}

test "any header is read under titles just as it is on top" (seed: u16, picks: List<u8>) {
  var rng = random.new(seed)
  var columns: List<(Text, Text)> = [
    (["Time", "Zeit"][rng.below(2)], "2026-09-14T10:00"),
    (["Easting", "Rechts"][rng.below(2)], "10"),
    (["Northing", "Hoch"][rng.below(2)], "20"),
    (["Depth", "Z", "Z(ft)"][rng.below(3)], "5"),
  ]

  rng.shuffle(edit columns)
  separator = [",", "\t", ";", " "][rng.below(4)]
  header = columns.map(column => column.0).join(separator)
  text = "{header}\n{columns.map(column => column.1).join(separator)}"

  known = ["Harbour", "Harbour,,,", "Portland, Dorset", "Survey of 14 September 2026", "2026-09-14"]
  titles = picks.first_items(3).map(pick => "{known[pick % known.size]}\n")
  titled = "{titles.join("")}{text}"
  expect figures_in(titled) == figures_in(text)
  expect read_soundings(titled).notes == read_soundings(text).notes
  expect read_soundings(titled).bad_rows.size == read_soundings(text).bad_rows.size + titles.size
}

test "a header with spaces isn't a note if its own rows have them too" {
  log = "2026-09-14 09:00,10,20,5\nZeit north_osgb east_osgb Tiefe\n2026-09-14 10:00 20 10 5"
  expect read_soundings(log).items.map(sounding => sounding.row) == [1]
}

// It starts with an ordinary word, and names no more than one column of any text.
fn drawn_note(edit rng: random.Rng) -> Text {
  var words = [
    "in",
    "the",
    "channel",
    "back",
    "metres",
    "at",
    "2nd",
    "14",
    "plug-in",
    ["Tide", "depth", "time", "north", "line"][rng.below(5)],
  ]

  rng.shuffle(edit words)
  start = ["Weed", "GAUGE", "Survey"][rng.below(3)]
  ([start] + words[..rng.below(6)]).join(" ") + ["", "."][rng.below(2)]
}

// Any run of these rows, first as it is and then with a note put in at the row that's given.
fn with_a_note(kinds: [Str], picks: [u8], seed: u16) -> (Text, Text, Int) {
  var rng = random.new(seed)
  separator = [",", "\t", ";"][rng.below(3)]
  var rows = (picks.first_items(6).map(pick => kinds[pick % kinds.size]) + [kinds[0]]).map(
    row => row.replace(",", separator)
  )
  plain = rows.join("\n")
  place = rng.below(rows.size + 1)
  rows.insert(place, drawn_note(edit rng))
  (plain, rows.join("\n"), place + 1)
}

fn expect_only_the_note<T>(noted: Sheet<T>, plain: Sheet<T>, note: Int) {
  expect noted.notes == plain.notes and noted.bad_rows.any(bad => bad.row == note)
  expect noted.bad_rows.filter(bad => bad.row != note).map(bad => (bad.text, bad.problem))
    == plain.bad_rows.map(bad => (bad.text, bad.problem))
}

test "a note anywhere among the soundings changes no other row" (picks: List<u8>, seed: u16) {
  kinds = [
    "2026-09-14 10:00,10,20,5", "2026-09-14 10:01,10,20,5,3", "Time,Northing,Easting,Z",
    "time,x,y,depth,heave", "# time,y,x,depth", "UTC,m,m,ft", "UTC,m,m,m,cm", "m m ft", "",
  ]

  (plain, noted, note) = with_a_note(kinds, picks, seed)
  expect figures_in(noted) == figures_in(plain)
  expect_only_the_note(read_soundings(noted), read_soundings(plain), note)
}

test "a note anywhere in the gauge's text changes no other row" (picks: List<u8>, seed: u16) {
  kinds = [
    "2026-09-14 10:00,1", "2,2026-09-14 10:20", "time,height", "Level,Zeit", "# height,time",
    "UTC,ft,", "UTC,m", "# Calm",
  ]

  (plain, noted, note) = with_a_note(kinds, picks, seed)
  expect read_tide(noted).items == read_tide(plain).items
  expect_only_the_note(read_tide(noted), read_tide(plain), note)
}

test "a note anywhere in the plan changes no other row" (picks: List<u8>, seed: u16) {
  kinds = ["A,0,1,50,2", "B,5,6,7,80", "name,y1,x1,y2,x2", "# name,x2,y2,x1,y1", "-,ft,ft"]
  (plain, noted, note) = with_a_note(kinds, picks, seed)
  expect read_lines(noted).items == read_lines(plain).items
  expect_only_the_note(read_lines(noted), read_lines(plain), note)
}
