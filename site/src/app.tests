import test_tabs { css, open_tab, role }
import ./input/pasted { Pasted }
import ./output/wording { full_time }
import ./small_survey { open_small_survey, open_with }

with test_tabs

test "a first visit shows the example" { expect open_tab("/").is_visible("Seabed along S1") }

test "a tide reading or a line that wasn't used is pointed out from every screen" {
  tab = open_with(Pasted { tide: "2026-09-14 10:00,-99", lines: "A,1,1,1,1" })
  expect tab.is_visible(role(:tab, "Data 2 problems"))
}

test "every screen fits a phone, where the corrections unfold" {
  set_time_limit(120s)
  tab = open_small_survey()
  tab.resize(390, 800)
  for title in ["Data", "Survey", "Crossings", "Rejects 6", "Export"] {
    tab.click(role(:tab, title))
    expect not tab.overflows_horizontally(css("html"))
  }

  expect not tab.is_visible("Clock offset slider")
  tab.click("Adjust")
  expect tab.is_visible("Clock offset slider")
}

// Forty lines and ten ties, each a kilometer long with a sounding every meter, over a bed at -5 m.
fn long_day() -> Pasted {
  var day = Pasted {}
  for line in 0..50 {
    across = if line < 40 { F64(line) * 24.0 + 20.5 } else { F64(line - 40) * 96.0 + 50.5 }
    day.lines.add(
      if line < 40 {
        "L{line},{across},0,{across},999\n"
      } else {
        "L{line},0,{across},999,{across}\n"
      }
    )
    for along in 0..1000 {
      position = if line < 40 { "{across},{along}" } else { "{along},{across}" }
      day.soundings.add("{full_time(line * 600_000 + along * 500)},{position},6\n")
    }
  }

  for reading in 0..=50 { day.tide.add("{full_time(reading * 600_000)},1\n") }
  day
}

test "a long day's survey of 50,000 soundings is all accounted for" {
  set_time_limit(300s)
  tab = open_with(long_day())
  expect tab.is_visible("400 of 400 agree within 0.1 m. Worst: 0.000 m.")
  tab.click("Data")
  expect tab.is_visible("50,000 soundings read")
  tab.click("Export")
  expect tab.is_visible("50000 on a line and 0 rejected")
  tab.click("Survey")
  tab.type("Sensor depth slider", "0.5")
  expect tab.texts(css(".total dd")) == ["-5.500"]
}
