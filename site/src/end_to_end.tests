// The claims stop at the rows. These tests read the files' text, and download it from the page.
import csv
import random
import test_tabs { BrowserTab }
import ./by_hand { keys_in }
import ./example
import ./fates { fates_of }
import ./output/report { Entry, csv_file }
import ./page_steps { download, open_with, type_edit }
import ./small_survey { gauge_with, on_line_a }

// The tide rises a millimeter a second until 10:10, and then the gauge is silent for an hour.
const gauge_text =
  "2026-09-14 11:10,3\n2026-09-14 10:00,1\n2026-09-14 10:40,-99\n2026-09-14 10:10,1.6"

// The first runs east, and the second runs south. Both names need care in a CSV file.
const plan_text = "x1,y1,name,x2,y2\n0,0,#1,100,0\n200,50,\"B, \"\"old\"\"\",200,-50"

const adjusted = Settings {
  clock_offset: 60,
  sensor_depth: 0.4,
  gauge_zero: -2.0,
  removes_spikes: false,
}

// Each kind of pasted row, and how it has to turn up: on a line, with its chainage, bed level and
// offset, or as a reject.
table Kind     | text: Str                      | fate: Str? {
  on_first     | "2026-09-14 10:01,20,-2,5"     | "'#1|20.000|-6.280|2.000"
  on_second    | "2026-09-14 10:09,203,40,7.25" | `B, "old"|10.000|-8.050|-3.000`
  in_gap       | "2026-09-14 10:09:01,20,0,5"   | "Tide gap"
  too_early    | "2026-09-14 09:58:59,20,0,5"   | "Outside tide record"
  off_line     | "2026-09-14 10:01,150,0,5"     | "Off line"
  no_bottom    | "2026-09-14 10:01,20,0,0"      | "No bottom"
  excel_error  | "#VALUE!,12,0,5"               | "Unreadable"
  not_numbers  | "NaN,NaN,NaN,NaN"              | "Unreadable"
  cut_short    | "2026-09-14 10:01,2"           | "Unreadable"
  stray_quote  | `"2026-09-14 10:01,20,0,5`     | "Unreadable"
  quoted_comma | `"a, ""b""",20,0,5`            | "Unreadable"
  blank        | " "                            | none
  comment      | "# Tuesday, 14 September"      | none
  header       | "time,easting,northing,depth"  | none
}

fn survey_of(kinds: [Kind]) -> Pasted {
  Pasted {
    soundings: kinds.map(kind => kind.text).join("\r\n"),
    tide: gauge_text,
    lines: plan_text,
  }
}

fn expected_fates(kinds: [Kind]) -> List<(Int, Text)> {
  var fates = List<(Int, Text)>()
  for i, kind in kinds {
    if kind.fate is some(fate) { fates.push((i + 1, fate)) }
  }

  fates
}

// What someone finds who opens both files, and looks under their headers.
fn fates_in(levels_file: Str, rejects_file: Str) -> List<(Int, Text)> {
  levels = rows_under(levels_file, ["line", "chainage_m", "bed_level_m", "offset_m"])
  (levels + rows_under(rejects_file, ["reason"])).sorted()
}

fn rows_under(file: Str, columns: [Str]) -> List<(Int, Text)> {
  table = file.lines().filter(row => not row.starts_with("#")).join("\n")
  var reader = csv.named_reader(table, ','), rows = List<(Int, Text)>()
  while reader.next() {
    number = reader.get("source_row")?.to_int() else panic("a row has its number")
    rows.push((number, columns.map(name => Text(reader.get(name) else "?")).join("|")))
  }

  rows
}

test "the two files hold each pasted sounding once, with its figures or its reason" (
  kinds: List<Kind>,
) {
  rows = exported(survey_of(kinds), adjusted)
  corrections = [Entry { label: "Clock offset", text: "60 s" }]
  expect fates_in(csv_file(corrections, rows.levels), csv_file(corrections, rows.rejects))
    == expected_fates(kinds)
}

test "the page's downloads hold each pasted sounding once" with test_tabs {
  set_time_limit(120s)

  // There are more rows than a table shows at once.
  var rng = random.new(1)
  kinds = [Kind.not_numbers] + List.filled_by(600, _ => Kind.all[rng.below(Kind.all.size)])
  tab = open_with(survey_of(kinds), settings: adjusted)
  expect fates_in(download(tab, "Download bed levels"), download(tab, "Download rejects"))
    == expected_fates(kinds)
}

test "the page downloads the very rows that the claims are about" with test_tabs {
  set_time_limit(120s)

  // No setting that affects a row is left at its default.
  chosen = Settings {
    clock_offset: -1380,
    sensor_depth: 0.6,
    gauge_zero: 1.25,
    longest_gap: 30,
    spike_limit: 0.1,
    spike_neighbors: 5,
    longest_pause: 3600,
    corridor: 3.5,
    follows_heading: each(false, true),
  }

  tab = open_with(example.survey(), settings: chosen)
  expect_downloads(tab, exported(example.survey(), chosen))
}

fn expect_downloads(tab: BrowserTab, rows: Exported) {
  for (button, expected) in [
    ("Download bed levels", csv_file([], rows.levels)),
    ("Download rejects", csv_file([], rows.rejects)),
  ] {
    expect download(tab, button).lines().filter(row => not row.starts_with("#")) == expected.lines()
  }
}

test "the page downloads the very rows that the claims are about, after edits" with test_tabs {
  set_time_limit(120s)
  pasted = example.survey()
  tab = open_with(pasted)
  type_edit(tab, :keep, "1-900")
  type_edit(tab, :reject, "800-1200", note: "Weed")
  type_edit(tab, :strike_out, "39-40")

  // The gauge's text has a heading, so its rows 39 and 40 are the 38th and 39th readings.
  edits = [
    Edit { change: :keep(keys_in(pasted, 1, 900)) },
    Edit { change: :reject(keys_in(pasted, 800, 1200)), note: "Weed" },
    Edit { change: :strike_out(read_tide(pasted.tide).items[37..39]) },
  ]

  expect exported(pasted, Settings {}, edits) != exported(pasted, Settings {}, edits[..2])
  expect_downloads(tab, exported(pasted, Settings {}, edits))
}

type Ending = lf | cr_lf | cr

table spelling(ending: Ending) -> Str {
  :lf    => "\n"
  :cr_lf => "\r\n"
  :cr    => "\r"
}

test "every sounding has the same fate, however each row ends" (rows: List<(Kind, Ending)>) {
  kinds = rows.map(row => row.0)
  soundings = rows.map(((kind, ending)) => "{kind.text}{spelling(ending)}").join("")
  ending = spelling(rows.first()?.1 else :cr)
  (tide, lines) = (gauge_text.replace("\n", ending), plan_text.replace("\n", ending))
  files = exported(Pasted { soundings, tide, lines }, adjusted)
  expect fates_in(csv_file([], files.levels), csv_file([], files.rejects)) == expected_fates(kinds)
}

test "a gauge's code for no reading isn't a tide, and leaves a gap" {
  (sounding, tide) = ("2026-09-14 10:08,10,0,5", gauge_with(each("-9.99", "-9")))
  expect fates_of(on_line_a(sounding, gauge: tide)) == ["1: -3.920 at 10.000"]
  expect fates_of(on_line_a(sounding, gauge: tide), settings: Settings { longest_gap: 15 })
    == ["1: Tide gap. The gauge was silent for 20 min from 2026-09-14 10:00:00."]
  expect fates_of(on_line_a(sounding, gauge: gauge_with("-8.9"))) == ["1: -11.920 at 10.000"]
}
