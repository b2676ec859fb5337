import test_tabs { css }
import ../page_steps { click_in, edit_rows, enter, open_small_survey, open_with, type_edit }
import ../small_survey { gauge_with, on_line_a }

with test_tabs

// The chart runs from 09:50 to 11:10, and from 0 to 4 m.
test "the tide's line stops at a gap, and the sounding in it has no height" {
  tab = open_small_survey()
  expect tab.attribute(css(".tide .water"), "d") == "M125.0,750.0L375.0,450.0h0M875.0,150.0h0"
  expect tab.attribute(css(".tide .gaps"), "d") == "M375,0H875V1000H375Z"
  expect tab.attribute(css(".tide .tideless"), "d") == "M500.0,950.0h0M1250.0,950.0h0"
  expect tab.is_visible("The gauge was silent for 40 min from 10:20 on 2026-09-14.")

  tab.click("Limits")
  enter(tab, "Longest tide gap", "40")
  expect tab.is_visible("No gap here is longer than 40 min.")
  expect tab.attribute(css(".tide .corrected"), "d")?.ends_with("M500.0,375.0h0") == true
}

test "the clock offset slides the soundings along the record" {
  tab = open_small_survey()
  enter(tab, "Clock offset", "600")
  expect tab.attribute(css(".tide .corrected"), "d")?.starts_with("M250.0,600.0h0") == true

  enter(tab, "Clock offset", "86400")
  expect tab.texts(css(".tide .alert")) == [
    "The record misses the survey. It starts at 2026-09-14 10:00:00, and the soundings at 2026-09-15 10:00:00.",
  ]
}

test "a reading that's clicked can be struck out, and is then marked" {
  set_time_limit(120s)
  tab = open_with(on_line_a("2026-09-14 10:08,10,0,5", gauge: gauge_with("0")))
  expect tab.texts(css(".total dd")) == ["-4.800"] and not tab.is_visible("Struck out")
  click_in(tab, ".tide .chart", 520, 700)
  expect tab.texts(css(".pick-bar p")) == ["1 gauge reading picked: row 2"]
  enter(tab, "Note on the gauge readings", "False zero")
  expect tab.texts(css(".total dd")) == ["-3.920"] and tab.is_visible("Struck out")
  expect tab.attribute(css(".tide .struck"), "d") == "M500.0,950.0h0"
  expect edit_rows(tab) == ["# Edit: struck out gauge readings 2 (False zero)"]
}

test "struck readings are marked beyond the end of the record, and when none of it is left" {
  tab = open_small_survey()
  type_edit(tab, :strike_out, "3")
  tab.click("Survey")
  expect tab.attribute(css(".tide .struck"), "d") == "M875.0,50.0h0"

  type_edit(tab, :strike_out, "1-2")
  tab.click("Survey")
  expect tab.attribute(css(".tide .struck"), "d") == "M125.0,750.0h0M375.0,450.0h0M875.0,150.0h0"
  expect tab.texts(css(".tide .alert")) == ["No reading is left to give a tide."]
}
