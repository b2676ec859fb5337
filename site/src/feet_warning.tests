// The warning that a text may not be in meters.
import test_tabs { BrowserTab, css }
import ./input/pasted { Pasted }
import ./page_steps { download, open_with }
import ./small_survey { on_line_a, one_sounding }

with test_tabs

// Data and Export each warn of just these rows, and the one level is as it would be without them.
fn expect_warnings(tab: BrowserTab, rows: [Str]) {
  sentences =
    rows.map(row => "Row {row} mentions feet or fathoms, so that text may not be in meters.")
  tab.click("Data")
  expect tab.texts(css(".findings li")).filter(text => text.contains("meters")) == sentences

  tab.click("Export")
  others = [
    "1 sounding was in a run too short to check for spikes.",
    "The sensor depth is still 0.",
    "No crossing has checked these levels.",
  ]

  expect tab.texts(css(".alert")) == [(sentences + others.map(text => Text(text))).join(" ")]
  expect tab.texts(css("td.answer")) == ["-4.000"]
}

test "Data and Export warn of soundings that may be in feet" {
  set_time_limit(120s)
  (soundings, row) = each(
    ("# Depths in feet\n{one_sounding}", 1),
    ("UTC,m,m,ft\ntime,x,y,depth\n{one_sounding}", 1),
    ("time,x,y,depth,depth_unit\n{one_sounding},ft", 2),
    ("Harbour\nDepths in fathoms\n# Or feet\n{one_sounding}", 2),
  )

  expect_warnings(open_with(on_line_a(soundings)), ["{row} of the soundings"])
}

test "the gauge and the plan get a warning each, and the file doesn't change" {
  set_time_limit(120s)
  plain = on_line_a(one_sounding)
  tab = open_with(Pasted {
    ..plain,
    tide: "# Heights in FEET\n{plain.tide}",
    lines: "\n# US survey ft\n{plain.lines}",
  })

  expect_warnings(tab, ["1 of the tide gauge", "2 of the planned lines"])
  file = download(tab, "Download bed levels")
  tab.close()
  expect file == download(open_with(plain), "Download bed levels")
}

test "there's no warning for a draft, or if no row at or below the word is used" {
  set_time_limit(120s)
  soundings = each(
    "# Depths in meters, draft not applied\n{one_sounding}",
    "{one_sounding}\n# Now in feet\n2026-09-14 10:00:01,12,0,deep",
  )

  expect_warnings(open_with(on_line_a(soundings)), [])
}
