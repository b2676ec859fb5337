// What a reload brings back when the browser had no room to save.
import test_tabs { BrowserTab, css }
import ./input/pasted { Pasted }
import ./small_survey { enter, lines, open_with, tide }

with test_tabs

const one_sounding = "2026-09-14 10:00:00,10,0,5"

fn losses(tab: BrowserTab) -> List<Text> { tab.texts(css(".alert.lost")) }

test "after a log that's too big to save, a reload says that it was lost, and keeps the rest" {
  set_time_limit(300s)
  tab = open_with(Pasted { soundings: one_sounding, tide, lines })
  enter(tab, "Sensor depth", "0.5")
  tab.click("Data")
  log = "# {"padding ".repeat(100)}\n".repeat(7000) + "2026-09-14 10:00:00,20,0,7"
  tab.add_file("big.csv", "text/csv", log.bytes)
  tab.drop_files(css(".source-soundings"), ["big.csv"])
  enter(tab, "Sensor depth", "2")
  tab.type("Planned lines text", "C,0,0,50,0")
  tab.click("Export")
  expect tab.texts(css("td.answer")) == ["-8.000"]
  expect tab.has_text(css(".alert[role=alert]"), "no room to keep the survey") and losses(tab) == []

  tab.reload()
  tab.click("Data")
  expect tab.value("Soundings text") == ""
  expect tab.value("Tide gauge text") == tide and tab.value("Planned lines text") == "C,0,0,50,0"
  expect losses(tab) == [
    "The soundings were lost, since this browser had no room to keep them. Paste them again under Data.",
  ]

  tab.click("Export")
  expect tab.is_disabled("Download bed levels") and tab.value("Sensor depth") == "2.000"
}
