import test_tabs { BrowserTab, css, role }
import ../example
import ../rules/settings { Settings }
import ../small_survey {
  download, edit_rows, enter, listed_edits, open_screen, open_with, over_a_pipe, over_weed,
  table_rows, type_edit,
}

with test_tabs

fn levels(tab: BrowserTab) -> List<Text> {
  tab.click("Export")
  tab.texts(css("td.answer"))
}

fn rejects(tab: BrowserTab) -> List<Text> {
  open_screen(tab, "Rejects")
  table_rows(tab).map(row => {
    cells = row.split('|').list()
    "{cells[0]}|{cells[3]}|{cells[4]}"
  })
}

test "edits are listed in the order made, on the page and in both files, until they're removed" {
  set_time_limit(120s)
  tab = open_with(over_weed())
  untouched = download(tab, "Download bed levels")
  type_edit(tab, :reject, "5-7", note: " Weed ")
  expect rejects(tab) == ["5|By hand|Weed", "6|By hand|Weed", "7|By hand|Weed"]
  expect tab.texts(css(".tally dd")) == ["9", "0", "0", "3", "0", "0", "0", "0"]
  expect levels(tab)[3..6] == ["-4.000", "-1.000", "-4.000"]

  type_edit(tab, :keep, "6")
  expect listed_edits(tab) == ["rejected soundings 5-7", "Weed", "kept soundings 6"]
  expect levels(tab)[3..7] == ["-4.000", "-1.000", "-1.000", "-4.000"]
  expect edit_rows(tab) == ["# Edit: rejected soundings 5-7 (Weed)", "# Edit: kept soundings 6"]

  open_screen(tab, "Edits")
  tab.click("Remove edit 2")
  expect rejects(tab)[1] == "6|By hand|Weed"
  open_screen(tab, "Edits")
  tab.click("Remove edit 1")
  expect download(tab, "Download bed levels") == untouched
}

test "a range that's backward or has no readable row is refused" {
  set_time_limit(120s)
  var pasted = over_a_pipe()
  pasted.soundings.add("\n2026-09-14 10:00:10,20,0,deep")
  tab = open_with(pasted)
  for (action, range, notice) in [
    (Action.keep, "7 to 5", "The range 7 to 5 is backward."),
    (:reject, "40-50", "There's no readable sounding in rows 40 to 50."),
    (:keep, "11", "There's no readable sounding in row 11."),
    (:strike_out, "3-9", "There's no readable gauge reading in rows 3 to 9."),
    (:reject, "", "Type a row such as 12, or a range such as 40-43."),
  ] {
    type_edit(tab, action, range)
    expect tab.texts(role(:alert)) == [notice] and listed_edits(tab) == []
  }

  type_edit(tab, :reject, "9-50")
  expect tab.texts(role(:alert)) == [] and listed_edits(tab) == ["rejected soundings 9-10"]
}

test "a note with a comma and a quote takes one row, and the levels can be pasted back" {
  set_time_limit(120s)
  tab = open_with(over_a_pipe())
  type_edit(tab, :reject, "9-50", note: `Wake, 2" chop`)
  expect edit_rows(tab) == [`"# Edit: rejected soundings 9-10 (Wake, 2"" chop)"`]

  exported = download(tab, "Download bed levels")
  tab.click("Data")
  tab.type("Soundings text", "")
  tab.paste("Soundings text", exported)
  expect tab.texts(css(".source-soundings .count")) == ["6 soundings read"]
}

test "identical rows are edited together" {
  var pasted = over_a_pipe()
  pasted.soundings.add("\n2026-09-14 10:00:04,8,0,4")
  tab = open_with(pasted)
  type_edit(tab, :reject, "5")
  expect rejects(tab).filter(row => row.contains("By hand")) == ["5|By hand|", "11|By hand|"]
  expect edit_rows(tab) == ["# Edit: rejected soundings 5 11"]
}

test "a wild position leaves the boat's path once it's rejected" {
  set_time_limit(120s)
  var pasted = example.survey()
  pasted.soundings = pasted.soundings.replace("5621094.11", "5621134.11")
  tab = open_with(pasted, settings: Settings { clock_offset: -1380 })
  expect tab.is_visible("0.540 m") and tab.has_text(css(".score"), "28 of 30 agree")

  type_edit(tab, :reject, "314")
  expect tab.is_visible("0.018 m") and tab.has_text(css(".score"), "28 of 28 agree")
  for button in ["Download bed levels", "Download rejects"] {
    expect download(tab, button).contains("# Crossings: 28 of 28 agree within 0.1 m (RMS 0.018 m)")
  }
}

// The second pass crosses a quarter of the way from row 5, on the pipe, to row 7.
test "a kept spike rejoins the boat's path" {
  var pasted = over_a_pipe()
  pasted.soundings.add("\n2026-09-14 10:05:00,9,-12,5\n2026-09-14 10:05:10,9,12,5")
  tab = open_with(pasted)
  expect tab.has_text(css(".score"), "1 of 1 agree within 0.1 m. Worst: 0.000 m.")
  type_edit(tab, :keep, "5")
  expect tab.has_text(css(".score"), "0 of 1 agree within 0.1 m. Worst: 0.750 m.")
}
