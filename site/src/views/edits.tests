import test_tabs { BrowserTab, css, open_tab, role }
import ../example
import ../input/pasted { Source }
import ../page_steps {
  download, edit_rows, levels, listed_edits, open_screen, open_with, table_rows, type_edit,
}
import ../rules/settings { Settings }
import ../small_survey { gauge_with, on_line_a, over_a_pipe, over_weed }

with test_tabs

fn rejects(tab: BrowserTab) -> List<Text> {
  open_screen(tab, "Rejects")
  table_rows(tab).map(row => {
    cells = row.split('|').list()
    "{cells[0]}|{cells[3]}|{cells[4]}"
  })
}

test "edits are listed in the order made, on the page and in both files, until they're removed" {
  set_time_limit(120s)
  tab = open_with(over_weed())
  untouched = download(tab, "Download bed levels")
  type_edit(tab, :reject, "5-7", note: " Weed ")
  expect rejects(tab) == ["5|By hand|Weed", "6|By hand|Weed", "7|By hand|Weed"]
  expect tab.texts(css(".tally dd")) == ["9", "0", "0", "3", "0", "0", "0", "0"]
  expect levels(tab)[3..6] == ["-4.000", "-1.000", "-4.000"]

  type_edit(tab, :keep, "6")
  expect listed_edits(tab) == ["Rejected soundings 5-7", "Weed", "Kept soundings 6"]
  expect levels(tab)[3..7] == ["-4.000", "-1.000", "-1.000", "-4.000"]
  expect edit_rows(tab) == ["# Edit: rejected soundings 5-7 (Weed)", "# Edit: kept soundings 6"]

  open_screen(tab, "Edits")
  tab.click("Remove edit 2")
  expect rejects(tab)[1] == "6|By hand|Weed"
  open_screen(tab, "Edits")
  tab.click("Remove edit 1")
  expect download(tab, "Download bed levels") == untouched
}

test "a range that's backward or has no readable row is refused" {
  set_time_limit(120s)
  var pasted = over_a_pipe()
  pasted.soundings.add("\n2026-09-14 10:00:10,20,0,deep")
  tab = open_with(pasted)
  for (action, range, notice) in [
    (Action.keep, "7 to 5", "The range 7 to 5 is backward."),
    (:reject, "40-50", "There's no readable sounding in rows 40 to 50."),
    (:keep, "11", "There's no readable sounding in row 11."),
    (:strike_out, "3-9", "There's no readable gauge reading in rows 3 to 9."),
    (:reject, "", "Type a row such as 12, or a range such as 40-43."),
  ] {
    type_edit(tab, action, range)
    expect tab.texts(role(:alert)) == [notice] and listed_edits(tab) == []
  }

  type_edit(tab, :reject, "9-50")
  expect tab.texts(role(:alert)) == [] and listed_edits(tab) == ["Rejected soundings 9-10"]
}

test "a note with a comma and a quote takes one row, and the levels can be pasted back" {
  set_time_limit(120s)
  tab = open_with(over_a_pipe())
  type_edit(tab, :reject, "9-50", note: `Wake, 2" chop`)
  expect edit_rows(tab) == [`"# Edit: rejected soundings 9-10 (Wake, 2"" chop)"`]

  exported = download(tab, "Download bed levels")
  tab.click("Data")
  tab.type("Soundings text", "")
  tab.paste("Soundings text", exported)
  expect tab.texts(css(".source-soundings .count")) == ["6 soundings read"]
}

test "identical rows are edited together" {
  var pasted = over_a_pipe()
  pasted.soundings.add("\n2026-09-14 10:00:04,8,0,4")
  tab = open_with(pasted)
  type_edit(tab, :reject, "5")
  expect rejects(tab).filter(row => row.contains("By hand")) == ["5|By hand|", "11|By hand|"]
  expect edit_rows(tab) == ["# Edit: rejected soundings 5 11"]
}

test "a wild position leaves the boat's path once it's rejected" {
  set_time_limit(120s)
  var pasted = example.survey()
  pasted.soundings = pasted.soundings.replace("5621094.11", "5621134.11")
  tab = open_with(pasted, settings: Settings { clock_offset: -1380 })
  expect tab.is_visible("0.540 m") and tab.has_text(css(".score"), "28 of 30 agree")

  type_edit(tab, :reject, "314")
  expect tab.is_visible("0.018 m") and tab.has_text(css(".score"), "28 of 28 agree")
  for button in ["Download bed levels", "Download rejects"] {
    expect download(tab, button).contains("# Crossings: 28 of 28 agree within 0.1 m (RMS 0.018 m)")
  }
}

// The second pass crosses a quarter of the way from row 5, on the pipe, to row 7.
test "a kept spike rejoins the boat's path" {
  var pasted = over_a_pipe()
  pasted.soundings.add("\n2026-09-14 10:05:00,9,-12,5\n2026-09-14 10:05:10,9,12,5")
  tab = open_with(pasted)
  expect tab.has_text(css(".score"), "1 of 1 agree within 0.1 m. Worst: 0.000 m.")
  type_edit(tab, :keep, "5")
  expect tab.has_text(css(".score"), "0 of 1 agree within 0.1 m. Worst: 0.750 m.")
}

fn retype(tab: BrowserTab, field: Str, text: Str) {
  open_screen(tab, "Data")
  tab.type(field, "")
  tab.paste(field, text)
}

fn missing_on_export(tab: BrowserTab) -> List<Text> {
  tab.click("Export")
  tab.texts(css(".alert"))
    .filter(text => text.contains("missing"))
    .map(text => Text(text.cut('.').0))
}

test "a struck reading is listed under Data, and its rival is used in its place" {
  set_time_limit(120s)
  tide = gauge_with("0")
  tab = open_with(on_line_a("2026-09-14 10:08,10,0,5", gauge: tide))
  type_edit(tab, :strike_out, "2")
  expect levels(tab) == ["-3.920"] and edit_rows(tab) == ["# Edit: struck out gauge readings 2"]

  retype(tab, "Tide gauge text", "{tide}\n2026-09-14 10:10,1.5")
  expect tab.texts(css(".source-tide .findings li"))
    == ["3 readings read, 1 row not used", "Row 2: Struck out by hand."]
  expect tab.is_visible(role(:tab, "Data")) and levels(tab) == ["-3.600"]

  open_screen(tab, "Edits")
  tab.click("Remove edit 1")
  expect tab.is_visible(role(:tab, "Data 2 problems")) and levels(tab) == ["-3.920"]

  // A disputed row can be read, so it can be struck out.
  type_edit(tab, :strike_out, "4")
  expect levels(tab) == ["-4.800"]

  // Export warns even when there's no bed level.
  retype(tab, "Tide gauge text", "")
  expect missing_on_export(tab) == ["Edit 1: 1 of its gauge readings is missing from the text"]
  expect edit_rows(tab) == [] and listed_edits(tab)[0] == "Struck out gauge readings (no rows)"
}

test "an edit follows its soundings when the text changes, and says if some are missing" {
  set_time_limit(120s)
  tab = open_with(over_a_pipe())
  type_edit(tab, :keep, "5-6", note: "Outfall pipe")
  headed = "time,x,y,depth\n{over_a_pipe().soundings}"
  retype(tab, "Soundings text", headed)
  expect edit_rows(tab) == ["# Edit: kept soundings 6-7 (Outfall pipe)"]

  retype(tab, "Soundings text", headed.replace(",8,0,4", ",8,0,3.9"))
  tab.reload()
  expect rejects(tab) == ["6|Spike|1.100 m shallower than its neighbors."]
  expect edit_rows(tab) == ["# Edit: kept soundings 7 (Outfall pipe)"]
  expect missing_on_export(tab) == ["Edit 1: 1 of its soundings is missing from the text"]
  expect listed_edits(tab)
    == ["Kept soundings 7", "Outfall pipe", "1 of its soundings is missing from the text."]

  retype(tab, "Soundings text", headed)
  expect levels(tab)[4..6] == ["-3.000", "-3.000"] and missing_on_export(tab) == []
  expect listed_edits(tab) == ["Kept soundings 6-7", "Outfall pipe"]
}

test "after clearing everything, the same texts have no edits" {
  set_time_limit(120s)
  pasted = over_a_pipe()
  tab = open_with(pasted)
  type_edit(tab, :keep, "5-6")
  tab.click("Data")
  tab.click("Clear everything")
  tab.click("Discard")
  for source in Source.all { tab.paste("{source.title} text", pasted.text_of(source)) }
  expect listed_edits(tab) == [] and rejects(tab).size == 2
  tab.reload()
  expect listed_edits(tab) == [] and tab.count(css(".lost")) == 0
}

test "edits to the example are only cleared after a question" {
  set_time_limit(120s)
  button = each("Use my own data", "Load the example", "Clear everything")
  tab = open_tab("/")
  type_edit(tab, :reject, "20")
  tab.click("Data")
  tab.click(button)
  expect tab.has_text(css("dialog"), "Your edits are cleared too.")
  tab.click("Cancel")
  expect listed_edits(tab) == ["Rejected soundings 20"]

  tab.click("Data")
  tab.click(button)
  tab.click("Discard")
  expect tab.is_visible("Paste your survey") and listed_edits(tab) == []
}

test "a double click removes just one edit" {
  tab = open_with(over_a_pipe())
  type_edit(tab, :keep, "5")
  type_edit(tab, :keep, "6")
  tab.double_click("Remove edit 1")
  expect listed_edits(tab) == ["Kept soundings 6"]
}
