import test_tabs { BrowserTab, css, open_tab, role }
import ../fates { fates_of }
import ../input/helpers { says_feet }
import ../page_steps { enter, levels, open_screen, open_small_survey, open_with, type_edit }
import ../small_survey { gauge_with, lines, on_line_a, one_sounding, soundings, steady_tide, tide }

with test_tabs

test "a survey of one's own replaces the example and its corrections, and outlasts a reload" {
  set_time_limit(120s)
  tab = open_tab("/")
  enter(tab, "Sensor depth", "0.6")
  tab.click("Use my own data")
  expect tab.value("Sensor depth") == "0.000" and tab.value("Soundings text") == ""

  tab.paste("Soundings text", soundings)
  tab.paste("Tide gauge text", tide)
  tab.paste("Planned lines text", lines)
  expect tab.texts(css(".findings li")) == [
    "12 soundings read, 1 row not used",
    "Row 11: The depth “deep” isn't a number.",
    "3 readings read",
    "2 lines read",
  ]

  tab.reload()
  expect tab.is_visible("Seabed along A") and not tab.is_visible("Use my own data")
}

test "one's own work is only discarded after a question" {
  tab = open_small_survey()
  tab.click("Data")
  tab.click("Load the example")
  tab.click("Cancel")
  expect tab.value("Planned lines text") == lines

  tab.click("Clear everything")
  tab.click("Discard")
  expect tab.value("Planned lines text") == ""
  tab.click("Survey")
  expect tab.count(css(".empty")) == 4
}

test "a dropped file replaces one text, unless it isn't text" {
  tab = open_small_survey()
  tab.click("Data")
  tab.add_file("photo.jpg", "image/jpeg", [0xff, 0xd8, 0xff])
  tab.drop_files(css(".source-lines"), ["photo.jpg"])
  expect tab.is_visible("That file isn't UTF-8 text.") and tab.value("Planned lines text") == lines

  tab.add_file("plan.csv", "text/csv", "C,0,0,9,9".bytes)
  tab.drop_files(css(".source-lines"), ["plan.csv"])
  expect tab.value("Planned lines text") == "C,0,0,9,9" and tab.value("Tide gauge text") == tide
  tab.click("Undo")
  expect tab.value("Planned lines text") == lines
}

test "Undo never erases what was typed after a file was opened" {
  tab = open_small_survey()
  tab.click("Data")
  tab.add_file("plan.csv", "text/csv", "C,0,0,9,9".bytes)
  tab.drop_files(css(".source-lines"), ["plan.csv"])
  tab.type("Planned lines text", "D")
  tab.click("Undo")
  expect tab.value("Planned lines text") == "D"
}

test "a survey that's too large to keep can still be worked on" {
  tab = open_small_survey()
  tab.set_storage_full(true)
  tab.click("Data")
  tab.type("Soundings text", "2026-09-14 10:00,5,0,5")
  tab.type("Planned lines text", "C,0,0,9,0")
  enter(tab, "Sensor depth", "0.5")
  expect tab.has_text(css(".alert"), "no room to keep the survey")
  tab.click("Survey")
  expect tab.is_visible("Seabed along C") and tab.is_visible("Row 1, 5.0 m along")
  expect tab.texts(css(".total dd")) == ["-4.500"]
}

test "two tabs keep each other's changes" {
  (first, second) = (open_small_survey(), open_tab("/"))
  first.click("Data")
  second.click("Data")
  first.type("Planned lines text", "C,0,0,9,9")
  second.type("Tide gauge text", "")
  expect second.value("Planned lines text") == "C,0,0,9,9" and first.value("Tide gauge text") == ""
}

test "a file whose rows end in a bare CR has all of its soundings read, and shown a row each" {
  tab = open_small_survey()
  tab.click("Data")
  tab.add_file("mac.csv", "text/csv", soundings.replace("\n", "\r").bytes)
  tab.drop_files(css(".source-soundings"), ["mac.csv"])
  expect tab.texts(css(".source-soundings .findings li"))
    == ["12 soundings read, 1 row not used", "Row 11: The depth “deep” isn't a number."]
  expect tab.value("Soundings text") == soundings
}

test "a gauge's code for no reading is listed with its reason" {
  tab = open_small_survey()
  tab.click("Data")
  tab.type("Tide gauge text", gauge_with("-9.99"))
  expect tab.texts(css(".source-tide .findings li")) == [
    "2 readings read, 1 row not used",
    "Row 2: A height of -9.99 m is taken for a code for “no reading”, as is any of -9 m or lower.",
  ]
}

// What Data says under one of the texts.
fn findings(tab: BrowserTab, source: Source) -> List<Text> {
  open_screen(tab, "Data")
  tab.texts(css(".source-{source.name} .findings li"))
}

fn expect_feet_warning(tab: BrowserTab, source: Source, place: Str) {
  warning = "Row {place} mentions feet or fathoms, so that text may not be in meters."
  expect findings(tab, source)[1] == warning
  tab.click("Export")
  expect tab.has_text(css(".alert"), warning)
}

test "a log with every kind of row has each accounted for" {
  set_time_limit(120s)
  log = """
    time,x,y,depth
    # Calm
    Weed at the quay

    UTC,m,m,ft
    2026-09-14 10:00:00,10,0,15
    # time,y,x,depth
    2026-09-14 10:05:00,0,20,5
    """
  tab = open_with(on_line_a(log))
  expect findings(tab, :soundings) == [
    "1 sounding read, 3 rows not used",
    "Row 5 of the soundings mentions feet or fathoms, so that text may not be in meters.",
    "Passed over 1 row starting with #.",
    "Row 3: “Weed” isn't a time like 2026-09-14 08:30:00.",
    "Row 5: {says_feet}",
    "Row 6: {says_feet}",
  ]
  expect fates_of(on_line_a(log), :in_brief)
    == ["3: Unreadable", "5: Unreadable", "6: Unreadable", "8: -4.000 at 20.000"]
}

test "a title with separators is taken for a header, unless it's made a comment" {
  titled = "Station,Portland\nLevel,Chart Datum\n{steady_tide}"
  tab = open_with(on_line_a(one_sounding, gauge: titled))
  expect findings(tab, :tide)[..2]
    == ["0 readings read, 3 rows not used", "The column “Chart Datum” is taken to be the time."]

  tab.type("Tide gauge text", titled.replace("Level", "# Level"))
  expect findings(tab, :tide) == [
    "2 readings read, 1 row not used",
    "Passed over 1 row starting with #.",
    "Row 1: “Station” isn't a time like 2026-09-14 08:30:00.",
  ]
}

test "striking out one of two rivals leaves the gauge's other problem, and its warning of feet" {
  set_time_limit(120s)
  gauge = """
    2026-09-14 10:00,1.0
    2026-09-14 10:10,2
    2026-09-14 10:10,3
    # feet
    2026-09-14 10:15,-9.99
    2026-09-14 10:20,1.0
    """
  tab = open_with(on_line_a("2026-09-14 10:05:00,10,0,5", gauge: gauge))
  expect levels(tab) == ["-4.000"] and tab.is_visible(role(:tab, "Data 3 problems"))
  expect_feet_warning(tab, :tide, "4 of the tide gauge")

  type_edit(tab, :strike_out, "2")
  expect levels(tab) == ["-3.000"] and tab.is_visible(role(:tab, "Data 1 problem"))
  expect findings(tab, :tide).has("Row 2: Struck out by hand.")
  expect_feet_warning(tab, :tide, "4 of the tide gauge")
}

test "the plan's problems are listed in the order of its rows" {
  set_time_limit(120s)
  plan = "# feet\nA,0,0,100,0\nB,0,0,0.5,0\nA,0,5,100,5\nC,0,x,1,1"
  tab = open_with(Pasted { ..on_line_a(one_sounding), lines: plan })
  expect findings(tab, :lines)[0] == "1 line read, 3 rows not used" and levels(tab) == ["-4.000"]
  expect findings(tab, :lines)[3..] == [
    "Row 3: The line is under 1 m long. Are its ends in degrees?",
    "Row 4: There's already a line called “A”.",
    "Row 5: The northing “x” isn't a number.",
  ]
  expect_feet_warning(tab, :lines, "1 of the planned lines")
}
