// Which line a sounding goes to while the boat's heading is followed.
import json
import test_tabs { BrowserTab, css, open_blank_tab, role }
import ./end_to_end { exported }
import ./example
import ./fates { fates_of }
import ./input/pasted { Pasted }
import ./input/readers { read_soundings }
import ./page_steps { download, enter, open_screen, open_with, table_rows, type_edit }
import ./rules/edits { Edit, key_of }
import ./rules/settings { Settings }
import ./small_survey { steady_tide }

const off = Settings {}
const on = Settings { follows_heading: true }

// The soundings are a second apart, from this many minutes past ten.
fn pass(minute: Int, positions: [(Int, Int)], depth: Str = "5") -> List<Text> {
  List.filled_by(positions.size, i => {
    (east, north) = positions[i]
    "2026-09-14 10:{minute.zero_pad(2)}:{i.zero_pad(2)},{east},{north},{depth}"
  })
}

// Unless others are given, A runs east and B runs north across its middle.
fn survey_of(rows: [Text], lines: Str = "A,0,0,100,0\nB,50,-50,50,50") -> Pasted {
  Pasted { soundings: rows.join("\n"), tide: steady_tide, lines }
}

const eastward: List<(Int, Int)> = [(46, 3), (48, 3), (50, 3), (52, 3), (54, 3)]
const northward: List<(Int, Int)> = [(53, -4), (53, -2), (53, 0), (53, 2), (53, 4)]
const slanting: List<(Int, Int)> = [(46, -1), (48, 0), (50, 1), (52, 2), (54, 3)]

fn two_passes() -> List<Text> { pass(0, eastward) + pass(5, northward, depth: "5.2") }

// The letter of each row's line, in the order of the rows, with a dash for a reject.
fn lines_of(pasted: Pasted, settings: Settings, edits: [Edit] = []) -> Text {
  fates_of(pasted, :line_only, settings, edits).join("")
}

fn levels_of(pasted: Pasted) -> List<Text> {
  exported(pasted, on).levels
    .map(row => "{row.source_row}: {row.line} {row.chainage_m} {row.offset_m} {row.bed_level_m}")
}

fn rejects_of(pasted: Pasted, settings: Settings) -> List<Text> {
  exported(pasted, settings).rejects.map(reject => "{reject.reason}: {reject.detail}")
}

test "where lines cross, each keeps the soundings of its own pass" {
  crossed = survey_of(two_passes())
  expect lines_of(crossed, off) == "ABBBABAAAB"
  expect levels_of(crossed) == [
    "1: A 46.000 -3.000 -4.000",
    "2: A 48.000 -3.000 -4.000",
    "3: A 50.000 -3.000 -4.000",
    "4: A 52.000 -3.000 -4.000",
    "5: A 54.000 -3.000 -4.000",
    "6: B 46.000 3.000 -4.200",
    "7: B 48.000 3.000 -4.200",
    "8: B 50.000 3.000 -4.200",
    "9: B 52.000 3.000 -4.200",
    "10: B 54.000 3.000 -4.200",
  ]
}

test "a line can be run in either direction" {
  back = survey_of(pass(0, eastward.reversed()) + pass(5, northward.reversed(), depth: "5.2"))
  expect exported(back, on).levels.map(level => "{level.line}{level.source_row}").join(" ")
    == "A5 A4 A3 A2 A1 B10 B9 B8 B7 B6"
}

test "a pass that's 26.6 degrees off a line is running it" {
  slanted = survey_of(pass(0, slanting))
  expect lines_of(slanted, off) == "AABAA"
  expect lines_of(slanted, on) == "AAAAA"
  expect levels_of(slanted)[2] == "3: A 50.000 -1.000 -4.000"
}

test "a zigzag is running a line, though no single step is" {
  zigzag = survey_of(pass(0, List.filled_by(11, i => (45 + i, 3 + i % 2))))
  expect lines_of(zigzag, off) == "AAABBBBBAAA"
  expect lines_of(zigzag, on) == "AAAAAAAAAAA"
}

test "a pass that's near no line is off line as it always was" {
  far = survey_of(two_passes() + pass(10, List.filled_by(5, i => (10 + 2 * i, 20))))
  expect rejects_of(far, each(on, off))
    == List.filled(5, Text("Off line: 20.000 m from the nearest line, A."))
}

test "a sounding is rejected sooner than put on a line that the boat was crossing" {
  // The first pass crosses B where A is too far off, and the second is 45 degrees off both.
  crossing = survey_of(pass(0, [(49, 11), (51, 11)]) + pass(5, [(49, -1), (51, 1)]))
  expect lines_of(crossing, off) == "BBAA"
  expect rejects_of(crossing, on)
    == List.filled(4, Text("Off line: The boat wasn't heading along any line within 10 m."))
  expect lines_of(crossing, Settings { ..on, corridor: 11 }) == "AA--"
}

test "a sounding that's alone, or from a boat lying still, has no heading and so no line" {
  still = survey_of(pass(0, [(10, 0)]) + pass(5, [(20, 0), (20, 0)]))
  expect lines_of(still, off) == "AAA"
  expect rejects_of(still, on)
    == List.filled(3, Text("Off line: The positions within 5 s of it give no heading."))
}

test "of several lines along the heading, the nearest takes it, or the first of two that tie" {
  lines = "A,0,0,100,0\nB,50,-50,50,50\nC,100,6,0,6"
  expect lines_of(survey_of(pass(0, [(40, 2), (50, 3), (60, 4)]), lines: lines), on) == "AAC"
}

test "rows with no bottom, rejected by hand or past the longest pause still give the heading" {
  first = "2026-09-14 10:00:00,46,3,5"
  expect lines_of(survey_of([first, "2026-09-14 10:00:05,56,3,0"]), on) == "A-"
  expect lines_of(survey_of([first, "2026-09-14 10:00:05,56,3,deep"]), on) == "--"

  pair = survey_of([first, "2026-09-14 10:00:05,56,3,5"])
  rejected = Edit { change: :reject([key_of(read_soundings(pair.soundings).items[1])]) }
  expect lines_of(pair, on, edits: [rejected]) == "A-"
  expect lines_of(pair, Settings { ..on, longest_pause: 1 }) == "AA"
}

test "rows are taken in order of time, and those with one time as they were pasted" {
  (west, east, north) = ("46,3,5", "54,3,5", "46,9,5")
  (early, late) = ("2026-09-14 10:00:00", "2026-09-14 10:00:01")
  expect lines_of(survey_of(["{late},{north}", "{late},{east}", "{early},{west}"]), on) == "AAA"
  expect lines_of(survey_of(["{late},{east}", "{late},{north}", "{early},{west}"]), on) == "BBB"
}

test "a lost fix doesn't turn the heading of the soundings around it" {
  var positions = List.filled_by(21, i => (412_030 + 2 * i, 5_621_000))
  positions[15] = (0, 0)
  lines = "T,412000,5621000,412100,5621000\nS,412050,5620950,412050,5621050"
  lost = survey_of(pass(0, positions), lines: lines)
  expect lines_of(lost, on) == "TTTTTTTTTTTTTTT-TTTTT"
  expect levels_of(lost)[10] == "11: T 50.000 0.000 -4.000"
  expect levels_of(lost)[19] == "21: T 70.000 0.000 -4.000"
  expect exported(lost, on).levels.all(level => level.bed_level_m == -4.0)
  expect rejects_of(lost, on) == rejects_of(lost, off)
}

type Second = Int where 0 <= it <= 25
type Across = Int where -14 <= it <= 14
type Fixes = List<(Second, Across, Across)> where it.size <= 12

// The plain way, for a log that's in any order. Positions are measured from where A and B cross.
fn modeled_line(fixes: [(Second, Across, Across)], index: Size) -> Str {
  (time, east, north) = fixes[index]
  var first = index, last = index
  for i, (other, _, _) in fixes {
    if (other - time).abs() > 5 { continue }
    if (other, i) < (fixes[first].0, first) { first = i }
    if (other, i) > (fixes[last].0, last) { last = i }
  }

  (run, rise) = (fixes[last].1 - fixes[first].1, fixes[last].2 - fixes[first].2)
  if run == 0 and rise == 0 { return "-" }
  degrees = F64(rise.abs()).atan2(F64(run.abs())).to_degrees()
  if degrees <= 30.0 and north.abs() <= 10 { return "A" }
  if degrees >= 60.0 and east.abs() <= 10 { "B" } else { "-" }
}

test "any log near a crossing is placed as a plain model places it" (fixes: Fixes) {
  rows =
    fixes.map(((time, east, north)) => "2026-09-14 10:00:{time.zero_pad(2)},{50 + east},{north},5")
  expect lines_of(survey_of(rows), on)
    == List.filled_by(fixes.size, i => Text(modeled_line(fixes, i))).join("")
}

type Far = Int where 150 <= it <= 1_000_000

test "lost fixes, wherever they fall, leave every other sounding on its line" (
  fixes: Fixes,
  lost: List<(Second, Far)>,
) {
  rows =
    fixes.map(((time, east, north)) => "2026-09-14 10:00:{time.zero_pad(2)},{50 + east},{north},5")
  strays = lost.map(((time, north)) => "2026-09-14 10:00:{time.zero_pad(2)},50,{north},5")
  expect lines_of(survey_of(rows + strays), on)
    == lines_of(survey_of(rows), on) + "-".repeat(lost.size)
}

const switch = "Follow the boat's heading"

fn open_limits(pasted: Pasted) -> BrowserTab {
  tab = open_with(pasted)
  tab.click("Limits")
  tab
}

fn rows_starting(file: Str, start: Str) -> List<Text> {
  file.lines().filter(row => row.starts_with(start)).map(row => Text(row))
}

test "the switch changes the lines and their row in the file, and no other # row" with test_tabs {
  tab = open_limits(survey_of(two_passes()))
  before = rows_starting(download(tab, "Download bed levels"), "#")
  tab.click(switch)
  file = download(tab, "Download bed levels")
  after = rows_starting(file, "#")
  expect before[8] == "# Lines: each sounding goes to the nearest within 10 m"
  expect after[8] == "# Lines: by the boat's heading (within 30 degrees and 10 m)"
  expect after[9] == "# Crossings: 0 of 1 agree within 0.1 m (RMS 0.200 m)"
  expect after[..8] == before[..8] and after[9..] == before[9..]
  expect rows_starting(file, "A,50") == [
    "A,50.000,-4.000,-3.000,50.000,3.000,3,2026-09-14 10:00:02,0,2026-09-14 10:00:02,0.000,1.000,0.000,5.000",
  ]

  expect tab.texts(css("td.answer"))
    == List.filled(5, Text("-4.000")) + List.filled(5, Text("-4.200"))
}

test "both files give the distance that's set, and Rejects says why" with test_tabs {
  far = pass(10, List.filled_by(5, i => (10 + 2 * i, 20)))
  tab = open_limits(survey_of(two_passes() + far + pass(15, [(20, 0), (20, 1)])))
  tab.click(switch)
  enter(tab, "Furthest off line", "5")
  for button in ["Download bed levels", "Download rejects"] {
    expect rows_starting(download(tab, button), "# Lines")
      == ["# Lines: by the boat's heading (within 30 degrees and 5 m)"]
  }

  open_screen(tab, "Rejects")
  expect table_rows(tab)[4..6] == [
    "15|2026-09-14 10:10:04|5.000|Off line|20.000 m from the nearest line, A.|",
    "16|2026-09-14 10:15:00|5.000|Off line|The boat wasn't heading along any line within 5 m.|",
  ]
}

test "the switch leaves the example's spikes, crossings and best fit alone" with test_tabs {
  set_time_limit(120s)
  tab = open_limits(example.survey())
  tab.click("Crossings")
  crossings = table_rows(tab)
  rejects = download(tab, "Download rejects")
  expect crossings.size > 0 and rejects.contains(",Spike,")
  expect tab.is_visible("Use the best fit, -1380 s")

  tab.click(switch)
  tab.click("Crossings")
  expect table_rows(tab) == crossings and tab.is_visible("Use the best fit, -1380 s")
  expect spike_rows(download(tab, "Download rejects")) == spike_rows(rejects)
}

fn spike_rows(file: Str) -> List<Text> {
  file.lines().filter(row => row.contains(",Spike,")).map(row => Text(row))
}

// How many marks of one kind are drawn on A's profile, and on B's.
fn marks(tab: BrowserTab, kind: Str) -> List<Int> {
  tab.click("Survey")
  ["A", "B"].map(name => {
    tab.click(role(:button, name))
    path = tab.attribute(css(".section .{kind}"), "d") else panic("there's no profile")
    path.count("M")
  })
}

fn with_a_spike() -> List<Text> {
  var rows = two_passes()
  rows[2] = "2026-09-14 10:00:02,50,3,2"
  rows
}

test "a spike is drawn on the line that the boat was running, and is kept there" with test_tabs {
  tab = open_limits(survey_of(with_a_spike()))
  expect marks(tab, "spikes") == [0, 1]
  tab.click(switch)
  expect marks(tab, "spikes") == [1, 0]

  type_edit(tab, :keep, "3")
  expect marks(tab, "spikes") == [0, 0] and marks(tab, "kept") == [1, 0]
  expect download(tab, "Download bed levels").contains("\nA,50.000,-1.000,-3.000,50.000,3.000,3,")
}

test "the other marks follow the heading too, and one from a boat that ran no line isn't drawn"
    with test_tabs {
  // The last two passes are after the tide record, and the last of all is 45 degrees off both
  // lines.
  late = pass(30, slanting) + pass(35, [(49, -1), (51, 1)])
  tab = open_limits(survey_of(two_passes() + late))
  type_edit(tab, :reject, "8")
  expect marks(tab, "by-hand") == [1, 0] and marks(tab, "tideless") == [6, 1]
  tab.click(switch)
  expect marks(tab, "by-hand") == [0, 1] and marks(tab, "tideless") == [5, 0]
}

test "the switch outlasts a reload, leaves no trace, and is off in a new survey" with test_tabs {
  tab = open_limits(survey_of(two_passes()))
  at_first = download(tab, "Download bed levels")
  tab.click(switch)
  followed = download(tab, "Download bed levels")
  expect followed != at_first

  tab.reload()
  tab.click("Limits")
  expect tab.is_checked(switch) and download(tab, "Download bed levels") == followed
  tab.click(switch)
  expect download(tab, "Download bed levels") == at_first

  tab.click(switch)
  tab.click("Data")
  tab.click("Clear everything")
  tab.click("Discard")
  expect not tab.is_checked(switch)
}

const earlier_settings = `{"clock_offset":0,"sensor_depth":0.400,"gauge_zero":0.000,`
  + `"reference":"Chart Datum","longest_gap":20,"removes_spikes":true,"spike_limit":0.500,`
  + `"spike_neighbors":3,"longest_pause":30,"corridor":10.000,"tolerance":0.100}`

test "the switch is off in a survey that was saved before there was one" with test_tabs {
  tab = open_blank_tab()
  tab.store(:local, "pasted", json.encode(survey_of(two_passes())))
  tab.store(:local, "settings", earlier_settings)
  tab.visit("/")
  tab.click("Limits")
  expect not tab.is_checked(switch) and tab.value("Sensor depth") == "0.400"
}
