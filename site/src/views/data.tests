import test_tabs { css, open_tab }
import ../page_steps { enter, open_small_survey }
import ../small_survey { gauge_with, lines, soundings, tide }

with test_tabs

test "a survey of one's own replaces the example and its corrections, and outlasts a reload" {
  set_time_limit(120s)
  tab = open_tab("/")
  enter(tab, "Sensor depth", "0.6")
  tab.click("Use my own data")
  expect tab.value("Sensor depth") == "0.000" and tab.value("Soundings text") == ""

  tab.paste("Soundings text", soundings)
  tab.paste("Tide gauge text", tide)
  tab.paste("Planned lines text", lines)
  expect tab.texts(css(".findings li")) == [
    "12 soundings read, 1 row not used",
    "Row 11: The depth “deep” isn't a number.",
    "3 readings read",
    "2 lines read",
  ]

  tab.reload()
  expect tab.is_visible("Seabed along A") and not tab.is_visible("Use my own data")
}

test "one's own work is only discarded after a question" {
  tab = open_small_survey()
  tab.click("Data")
  tab.click("Load the example")
  tab.click("Cancel")
  expect tab.value("Planned lines text") == lines

  tab.click("Clear everything")
  tab.click("Discard")
  expect tab.value("Planned lines text") == ""
  tab.click("Survey")
  expect tab.count(css(".empty")) == 4
}

test "a dropped file replaces one text, unless it isn't text" {
  tab = open_small_survey()
  tab.click("Data")
  tab.add_file("photo.jpg", "image/jpeg", [0xff, 0xd8, 0xff])
  tab.drop_files(css(".source-lines"), ["photo.jpg"])
  expect tab.is_visible("That file isn't UTF-8 text.") and tab.value("Planned lines text") == lines

  tab.add_file("plan.csv", "text/csv", "C,0,0,9,9".bytes)
  tab.drop_files(css(".source-lines"), ["plan.csv"])
  expect tab.value("Planned lines text") == "C,0,0,9,9" and tab.value("Tide gauge text") == tide
  tab.click("Undo")
  expect tab.value("Planned lines text") == lines
}

test "Undo never erases what was typed after a file was opened" {
  tab = open_small_survey()
  tab.click("Data")
  tab.add_file("plan.csv", "text/csv", "C,0,0,9,9".bytes)
  tab.drop_files(css(".source-lines"), ["plan.csv"])
  tab.type("Planned lines text", "D")
  tab.click("Undo")
  expect tab.value("Planned lines text") == "D"
}

test "a survey that's too large to keep can still be worked on" {
  tab = open_small_survey()
  tab.set_storage_full(true)
  tab.click("Data")
  tab.type("Soundings text", "2026-09-14 10:00,5,0,5")
  tab.type("Planned lines text", "C,0,0,9,0")
  enter(tab, "Sensor depth", "0.5")
  expect tab.has_text(css(".alert"), "no room to keep the survey")
  tab.click("Survey")
  expect tab.is_visible("Seabed along C") and tab.is_visible("Row 1, 5.0 m along")
  expect tab.texts(css(".total dd")) == ["-4.500"]
}

test "two tabs keep each other's changes" {
  (first, second) = (open_small_survey(), open_tab("/"))
  first.click("Data")
  second.click("Data")
  first.type("Planned lines text", "C,0,0,9,9")
  second.type("Tide gauge text", "")
  expect second.value("Planned lines text") == "C,0,0,9,9" and first.value("Tide gauge text") == ""
}

test "a file whose rows end in a bare CR has all of its soundings read, and shown a row each" {
  tab = open_small_survey()
  tab.click("Data")
  tab.add_file("mac.csv", "text/csv", soundings.replace("\n", "\r").bytes)
  tab.drop_files(css(".source-soundings"), ["mac.csv"])
  expect tab.texts(css(".source-soundings .findings li"))
    == ["12 soundings read, 1 row not used", "Row 11: The depth “deep” isn't a number."]
  expect tab.value("Soundings text") == soundings
}

test "a gauge's code for no reading is listed with its reason" {
  tab = open_small_survey()
  tab.click("Data")
  tab.type("Tide gauge text", gauge_with("-9.99"))
  expect tab.texts(css(".source-tide .findings li")) == [
    "2 readings read, 1 row not used",
    "Row 2: A height of -9.99 m is taken for a code for “no reading”, as is any of -9 m or lower.",
  ]
}
