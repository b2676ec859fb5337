import test_tabs { css, role }
import ../input/pasted { Pasted }
import ../page_steps { edit_rows, enter, open_small_survey, open_with, table_rows }

with test_tabs

test "every sounding is counted, and each reject has its reason" {
  tab = open_small_survey()
  tab.click(role(:tab, "Rejects 6"))
  expect tab.is_visible("13 soundings: 7 on a line, and 6 rejected")
  expect table_rows(tab) == [
    "4|2026-09-14 10:00:30|9.030|Spike|1.990 m deeper than its neighbors.|Keep",
    "9|2026-09-14 10:15:00|7.000|Off line|25.000 m from the nearest line, A.|",
    "10|2026-09-14 10:16:00|0.000|No bottom|A depth has to be more than zero.|",
    "11|||Unreadable|The depth “deep” isn't a number.|",
    "12|2026-09-14 10:30:00|7.500|Tide gap|The gauge was silent for 40 min from 2026-09-14 10:20:00.|",
    "13|2026-09-14 11:30:00|7.500|Outside tide record|The gauge wasn't read both before and after it.|",
  ]
}

test "the tally follows the settings" {
  tab = open_small_survey()
  tab.click(role(:tab, "Rejects 6"))
  expect tab.texts(css(".tally dd")) == ["7", "1", "1", "0", "1", "1", "1", "1"]
  tab.click("Limits")
  enter(tab, "Longest tide gap", "40")
  expect tab.texts(css(".tally dd")) == ["8", "1", "1", "0", "1", "0", "1", "1"]
  enter(tab, "Furthest off line", "25")
  enter(tab, "Clock offset", "-15")
  expect tab.texts(css(".tally dd")) == ["7", "1", "1", "0", "1", "0", "3", "0"]
}

test "a shallow spike says how much shallower it is" {
  rows = [5, 5, 2, 5, 5].map(depth => "2026-09-14 10:00,0,0,{depth}").join("\n")
  tab = open_with(Pasted { soundings: rows })
  tab.click(role(:tab, "Rejects 5"))
  expect tab.is_visible("3.000 m shallower than its neighbors.")
}

test "an empty survey has no rejects" {
  tab = open_with(Pasted {})
  tab.click(role(:tab, "Rejects 0"))
  expect tab.is_visible("No sounding was rejected.")
}

test "a spike can be kept from its row, with a note" {
  tab = open_small_survey()
  tab.click(role(:tab, "Rejects 6"))
  tab.click("Keep row 4")
  tab.click("Cancel")
  expect table_rows(tab).size == 6

  tab.click("Keep row 4")
  tab.type("Note on the soundings", "Scour hole")
  tab.click(css("dialog button", text: "Keep"))
  expect tab.is_visible("13 soundings: 8 on a line, and 5 rejected")
  expect edit_rows(tab) == ["# Edit: kept soundings 4 (Scour hole)"]
}
