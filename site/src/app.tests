import test_tabs { css, open_tab, role }
import ./input/pasted { Pasted }
import ./small_survey { open_small_survey, open_with }

with test_tabs

test "a first visit shows the example" { expect open_tab("/").is_visible("Seabed along S1") }

test "a tide reading or a line that wasn't used is pointed out from every screen" {
  tab = open_with(Pasted { tide: "2026-09-14 10:00,-99", lines: "A,1,1,1,1" })
  expect tab.is_visible(role(:tab, "Data 2 problems"))
}

test "every screen fits a phone, where the corrections unfold" {
  set_time_limit(120s)
  tab = open_small_survey()
  tab.resize(390, 800)
  for title in ["Data", "Survey", "Crossings", "Rejects 6", "Export"] {
    tab.click(role(:tab, title))
    expect not tab.overflows_horizontally(css("html"))
  }

  expect not tab.is_visible("Clock offset slider")
  tab.click("Adjust")
  expect tab.is_visible("Clock offset slider")
}
