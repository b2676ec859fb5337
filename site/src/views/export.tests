import test_tabs { BrowserTab, css }
import ../input/pasted { Pasted }
import ../page_steps { download, enter, open_small_survey, open_with, table_rows, type_edit }
import ../small_survey { lines, soundings, tide }

with test_tabs

test "the file has every bed level, in order along its line, with every correction" {
  tab = open_small_survey()
  enter(tab, "Clock offset", "100")
  enter(tab, "Sensor depth", "0.4")
  enter(tab, "Neighbors each side", "2")
  tab.click("Reference height")
  tab.type("Name", "ODN")
  enter(tab, "Gauge zero above it", "-2")
  expect download(tab, "Download bed levels").lines()
    == """
      # Bed level: gauge zero + tide - sensor depth - raw depth
      # Reference: meters above ODN
      # Gauge zero: -2 m above the reference
      # Clock offset: 100 s added to the boat's times
      # Tide: linear between readings up to 20 min apart
      # Sensor depth: 0.4 m below the waterline
      # Spikes: rejected if over 0.5 m from a running median of 5
      # Track: broken at pauses of over 30 s
      # Lines: each sounding goes to the nearest within 10 m
      # Crossings: 0 of 1 agree within 0.1 m (RMS 0.300 m)
      # Soundings: 7 on a line and 6 rejected
      # Unchecked: 2 soundings were in runs too short to check for spikes
      line,chainage_m,bed_level_m,offset_m,easting,northing,source_row,boat_time,clock_offset_s,gauge_time,gauge_zero_m,tide_m,sensor_depth_m,raw_depth_m
      A,0.000,-6.300,0.000,0.000,0.000,1,2026-09-14 10:00:00,100,2026-09-14 10:01:40,-2.000,1.100,0.400,5.000
      A,20.000,-7.300,2.000,20.000,-2.000,2,2026-09-14 10:00:10,100,2026-09-14 10:01:50,-2.000,1.110,0.400,6.010
      A,40.000,-8.300,-2.000,40.000,2.000,3,2026-09-14 10:00:20,100,2026-09-14 10:02:00,-2.000,1.120,0.400,7.020
      A,80.000,-8.300,0.000,80.000,0.000,5,2026-09-14 10:00:40,100,2026-09-14 10:02:20,-2.000,1.140,0.400,7.040
      A,100.000,-8.300,0.000,100.000,0.000,6,2026-09-14 10:00:50,100,2026-09-14 10:02:30,-2.000,1.150,0.400,7.050
      B,30.000,-7.500,0.000,30.000,-20.000,7,2026-09-14 10:10:00,100,2026-09-14 10:11:40,-2.000,1.700,0.400,6.800
      B,70.000,-7.500,0.000,30.000,20.000,8,2026-09-14 10:10:20,100,2026-09-14 10:12:00,-2.000,1.720,0.400,6.820
      """.lines()
  expect table_rows(tab).size == 7
  expect table_rows(tab)[1] == "A|20.000|-7.300|-2.000|1.110|0.400|6.010|2026-09-14 10:01:50|2"
}

test "the rejects' file has all the other rows" {
  rows = download(open_small_survey(), "Download rejects").lines().map(row => Text(row))
  expect rows[12] == "source_row,boat_time,raw_depth_m,reason,detail"
  expect rows[13] == "4,2026-09-14 10:00:30,9.030,Spike,1.990 m deeper than its neighbors."
  expect rows[13..].map(row => Text(row.cut(',').0)) == ["4", "9", "10", "11", "12", "13"]
}

test "an export that's pasted back in isn't corrected a second time" {
  set_time_limit(120s)
  tab = open_small_survey()
  enter(tab, "Clock offset", "100")
  enter(tab, "Sensor depth", "0.4")
  exported = download(tab, "Download bed levels")
  tab.click("Data")
  tab.type("Soundings text", "")
  tab.paste("Soundings text", exported)
  tab.click("Export")
  expect tab.texts(css("td.answer"))
    == ["-4.300", "-5.300", "-6.300", "-6.300", "-6.300", "-5.500", "-5.500"]
}

test "a value that's typed but not entered still reaches the file" {
  tab = open_small_survey()
  tab.type("Sensor depth", "0.4")
  expect download(tab, "Download bed levels").contains("A,0.000,-4.400,")
}

test "a line's name can't run as a formula" {
  tab = open_with(Pasted { soundings, tide, lines: "=A1(),0,0,100,0" })
  expect download(tab, "Download bed levels").contains("\n'=A1(),0.000,")
}

test "the export warns of what was left undone, until it's done" {
  tab = open_small_survey()
  tab.click("Export")
  expect tab.texts(css(".alert")) == [
    "2 soundings were in runs too short to check for spikes. The sensor depth is still 0. Not all crossings agree.",
  ]
  enter(tab, "Sensor depth", "0.4")
  tab.click("Limits")
  enter(tab, "Crossing tolerance", "0.3")
  expect tab.texts(css(".alert")) == ["2 soundings were in runs too short to check for spikes."]
  enter(tab, "Longest pause", "600")
  expect tab.count(css(".alert")) == 0

  tab.click("Remove spikes")
  enter(tab, "Longest pause", "1")
  expect tab.texts(css(".alert"))
    == ["Spikes aren't being removed. No crossing has checked these levels."]
}

test "with no tide, there are only rejects to download" {
  tab = open_with(Pasted { soundings, lines })
  tab.click("Export")
  expect tab.is_disabled("Download bed levels") and not tab.is_disabled("Download rejects")
}

// Seven soundings a minute apart, and one with no echo so that there are rejects to download.
fn sparse_survey() -> Pasted {
  depths = [5, 5, 5, 1, 5, 5, 5, 0]
  rows = List.filled_by(depths.size, i => "2026-09-14 10:0{i}:00,{i * 10},0,{depths[i]}")
  Pasted { soundings: rows.join("\n"), tide, lines: "A,0,0,100,0" }
}

fn remarks_on_short_runs(tab: BrowserTab) -> List<Text> {
  files = [download(tab, "Download bed levels"), download(tab, "Download rejects")]
  said = tab.texts(css(".alert")) + files.flat_map(file => file.lines().map(row => Text(row)))
  said.filter(each => each.contains("too short"))
}

test "the page and both files say how many soundings were too sparse to check for spikes" {
  tab = open_with(sparse_survey())
  remark = "7 soundings were in runs too short to check for spikes"
  expect remarks_on_short_runs(tab) == [
    "{remark}. The sensor depth is still 0. No crossing has checked these levels.",
    "# Unchecked: {remark}",
    "# Unchecked: {remark}",
  ]
  expect table_rows(tab).size == 7

  tab.click("Remove spikes")
  expect remarks_on_short_runs(tab) == []

  tab.click("Remove spikes")
  tab.click("Limits")
  enter(tab, "Longest pause", "60")
  expect remarks_on_short_runs(tab) == []
  expect download(tab, "Download rejects").contains("\n4,2026-09-14 10:03:00,1.000,Spike,")
}

test "the count of unchecked soundings follows the edits" {
  tab = open_with(sparse_survey())
  type_edit(tab, :reject, "3-4")
  type_edit(tab, :keep, "1")
  expect remarks_on_short_runs(tab)[1]
    == "# Unchecked: 5 soundings were in runs too short to check for spikes"
}
