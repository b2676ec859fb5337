// The steps by which tests drive the page and read it back.
import json
import test_tabs { BrowserTab, css, open_blank_tab, role }
import ./input/pasted { Pasted }
import ./rules/edits { Action }
import ./rules/settings { Settings }
import ./small_survey { lines, soundings, tide }

pub fn open_with(pasted: Pasted, settings: Settings? = none) -> BrowserTab {
  tab = open_blank_tab()
  tab.store(:local, "pasted", json.encode(pasted))
  if settings is some(chosen) { tab.store(:local, "settings", json.encode(chosen)) }
  tab.visit("/")
  tab
}

pub fn open_small_survey() -> BrowserTab { open_with(Pasted { soundings, tide, lines }) }

pub fn enter(tab: BrowserTab, field: Str, value: Str) {
  tab.type(field, value)
  tab.press("enter")
}

pub fn download(tab: BrowserTab, button: Str) -> Text {
  tab.click("Export")
  tab.click(button)
  file = tab.downloads().last() else panic("nothing was downloaded")
  file.body.utf8_lossy().trim_prefix("\u{feff}")
}

// A chart is 1000 units each way.
pub fn click_in(tab: BrowserTab, chart: Str, x: F64, y: F64) {
  tab.point_at(css("{chart} svg"), x, y)
  tab.pointer_down()
  tab.pointer_up()
}

// A tab's label may end in a count.
pub fn open_screen(tab: BrowserTab, title: Str) {
  label =
    tab.texts(role(:tab)).first_where(text => text.starts_with(title)) else panic("no such tab")
  tab.click(role(:tab, label))
}

pub fn type_edit(tab: BrowserTab, action: Action, rows: Str, note: Str = "") {
  open_screen(tab, "Edits")
  tab.type("Kind of edit", "{action.label} {action.noun}s")
  tab.type("Note", note)
  enter(tab, "Rows", rows)
}

// Each edit's rows, and then any note and any count of what's missing.
pub fn listed_edits(tab: BrowserTab) -> List<Text> {
  open_screen(tab, "Edits")
  tab.texts(css(".edits p"))
}

// The rows that list the edits, which have to be the same in each file that can be downloaded.
pub fn edit_rows(tab: BrowserTab) -> List<Text> {
  tab.click("Export")
  buttons =
    ["Download bed levels", "Download rejects"].filter(button => not tab.is_disabled(button))
  found = buttons.map(button => {
    file = download(tab, button)
    file.lines().filter(row => row.contains("# Edit:")).map(row => Text(row))
  })

  expect found.all(rows => rows == found[0])
  found[0]
}

// Each row of the table on the screen, with bars between its cells.
pub fn table_rows(tab: BrowserTab) -> List<Text> {
  cells = tab.texts(css("tbody :is(td, th)"))
  cells.chunks(tab.count(css("thead th"))).list().map(row => row.join("|"))
}

// The bed levels that Export shows.
pub fn levels(tab: BrowserTab) -> List<Text> {
  tab.click("Export")
  tab.texts(css("td.answer"))
}
