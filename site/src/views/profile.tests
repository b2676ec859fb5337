import test_tabs { css, role }
import ../input/pasted { Pasted }
import ../page_steps {
  click_in, download, edit_rows, enter, listed_edits, open_screen, open_small_survey, open_with,
  table_rows, type_edit,
}
import ../small_survey { lines, over_a_pipe, over_weed, soundings, tide }

with test_tabs

test "the profile draws the corrected bed, the raw depths and the spike" {
  tab = open_small_survey()
  expect tab.texts(css(".section .up span"))
    == ["-7.5", "-7.0", "-6.5", "-6.0", "-5.5", "-5.0", "-4.5", "-4.0", "-3.5"]
  expect tab.texts(css(".section .across span")) == ["0", "20", "40", "60", "80", "100"]
  expect tab.attribute(css(".section .bed"), "d")
    == "M0.0,125.0L200.0,375.0L400.0,625.0L800.0,625.0L1000.0,625.0h0"
  expect tab.attribute(css(".section .raw"), "d")
    == "M0.0,375.0L200.0,627.5L400.0,880.0L800.0,885.0L1000.0,887.5h0"
  expect tab.attribute(css(".section .spikes"), "d") == "M600.0,1000.0h0"
  expect tab.is_visible("5 bed levels") and tab.is_visible("1 spike removed")
  expect tab.attribute(css(".section .tideless"), "d") == ""

  tab.click("Raw depths")
  expect tab.attribute(css(".section .raw"), "d") == ""
}

test "another line has its own levels and spikes" {
  tab = open_small_survey()
  tab.click(role(:button, "B"))
  expect tab.is_visible("Seabed along B")
  expect tab.is_visible("2 bed levels") and tab.is_visible("0 spikes removed")
  expect tab.is_visible("2 with no tide")
  expect tab.attribute(css(".section .tideless"), "d") == "M900.0,980.0h0M950.0,980.0h0"
}

test "no seabed is drawn across a hole in the soundings" {
  rows = [0, 1, 2, 90, 91].map(east => "2026-09-14 10:00,{east},0,5").join("\n")
  tab = open_with(Pasted { soundings: rows, tide, lines })
  expect tab.attribute(css(".section .bed"), "d")?.count("M") == 2
}

test "a line that the boat only crossed isn't joined up into a seabed" {
  rows = "2026-09-14 10:00,10,0,5\n2026-09-14 10:05,50,0,6\n2026-09-14 10:10,90,0,5"
  tab = open_with(Pasted { soundings: rows, tide, lines })
  expect tab.attribute(css(".section .bed"), "d")?.count("M") == 3
}

test "an empty profile says what's missing" {
  expect open_with(Pasted { soundings, tide }).has_text(css(".profile"), "Paste the planned lines")
  expect open_with(Pasted { soundings, lines }).has_text(css(".profile"), "No sounding was placed")
}

test "pointing at the profile shows that sounding's working, and the arrow keys move on" {
  tab = open_small_survey()
  enter(tab, "Clock offset", "100")
  enter(tab, "Sensor depth", "0.4")
  tab.click("Reference height")
  enter(tab, "Gauge zero above it", "-2")
  tab.point_at(css(".section svg"), 1, 50)
  expect tab.is_visible("Row 1, 0.0 m along")

  tab.press_in("Sounding to inspect", "left")
  tab.press("right")
  expect tab.is_visible("Row 2, 20.0 m along")
  expect tab.is_visible("Boat 10:00:10 → gauge 10:01:50")
  expect tab.texts(css(".working dd")) == ["-2.000", "+1.110", "-0.400", "-6.010", "-7.300"]
}

test "if the picked sounding is rejected, the deepest takes its place" {
  tab = open_small_survey()
  tab.press_in("Sounding to inspect", "left")
  expect tab.is_visible("Row 2, 20.0 m along")
  tab.click("Limits")
  enter(tab, "Furthest off line", "1.5")
  expect tab.is_visible("Row 5, 80.0 m along")
}

test "soundings that were kept or rejected by hand have their own marks and counts" {
  tab = open_small_survey()
  type_edit(tab, :reject, "2-12")
  type_edit(tab, :keep, "3-6")
  type_edit(tab, :reject, "4")
  tab.click("Survey")
  expect tab.attribute(css(".section .kept"), "d") == "M400.0,625.0h0M800.0,625.0h0M1000.0,625.0h0"
  expect tab.attribute(css(".section .by-hand"), "d") == "M200.0,375.0h0M600.0,1000.0h0"
  expect tab.attribute(css(".section .spikes"), "d") == ""
  expect tab.texts(css(".profile .legend > .key"))
    == ["4 bed levels", "0 spikes removed", "3 kept by hand", "2 rejected by hand"]

  // All of B's levels are rejected, and so is row 12, which has no tide.
  tab.click(role(:button, "B"))
  expect tab.attribute(css(".section .by-hand"), "d")?.count("M") == 3
  expect tab.attribute(css(".section .by-hand"), "d")?.ends_with("M900.0,980.0h0") == true
  expect tab.texts(css(".profile .legend > .key"))
    == ["0 bed levels", "0 spikes removed", "1 with no tide", "3 rejected by hand"]
}

test "a drag picks the spikes on a pipe, which are kept until the edit is removed" {
  set_time_limit(120s)
  tab = open_with(over_a_pipe())
  untouched = [download(tab, "Download bed levels"), download(tab, "Download rejects")]
  tab.click("Survey")
  tab.point_at(css(".section svg"), 80, 500)
  tab.pointer_down()
  tab.point_at(css(".section svg"), 100, 500)
  tab.pointer_up()
  expect tab.texts(css(".pick-bar p")) == ["2 soundings picked: rows 5-6"]
  tab.type("Note on the soundings", "Outfall pipe")
  tab.click("Keep")
  expect tab.is_visible("10 bed levels") and tab.count(css(".pick-bar")) == 0
  expect edit_rows(tab) == ["# Edit: kept soundings 5-6 (Outfall pipe)"]
  expect table_rows(tab)[4].starts_with("A|8.000|-3.000|")
    and table_rows(tab)[5].starts_with("A|10.000|-3.000|")

  enter(tab, "Spike limit", "0.1")
  enter(tab, "Sensor depth", "0.5")
  expect tab.texts(css("td.answer"))[3..7] == ["-4.500", "-3.500", "-3.500", "-4.500"]

  open_screen(tab, "Edits")
  tab.click("Remove edit 1")
  enter(tab, "Spike limit", "0.5")
  enter(tab, "Sensor depth", "0")
  expect [download(tab, "Download bed levels"), download(tab, "Download rejects")] == untouched
}

test "a click picks one sounding, and picks it again once it's been edited" {
  set_time_limit(120s)
  tab = open_with(over_weed())
  for button in ["Cancel", "Reject", "Keep", "Reject"] {
    click_in(tab, ".section", 102, 500)
    tab.point_at(css(".section svg"), 200, 500)
    expect tab.texts(css(".pick-bar p")) == ["1 sounding picked: row 6"]
    tab.click(button)
  }

  expect listed_edits(tab) == ["Rejected soundings 6", "Kept soundings 6", "Rejected soundings 6"]
}

test "a finger can drag along a profile, and what it picks stays with that line" {
  set_time_limit(120s)
  tab = open_small_survey()
  tab.finger_down(css(".section svg"), 700, 500)
  tab.finger_move(css(".section svg"), 300, 500)
  tab.finger_up()
  expect tab.texts(css(".pick-bar p")) == ["2 soundings picked: rows 3-4"]
  tab.click(role(:button, "B"))
  expect tab.count(css(".pick-bar")) == 0
}
