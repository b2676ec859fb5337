// A survey that's small enough to work out by hand, for the page tests.
import json
import test_tabs { BrowserTab, css, open_blank_tab, role }
import ./input/pasted { Pasted }
import ./rules/edits { Action }
import ./rules/settings { Settings }

// The tide rises a millimeter a second until 10:20, and then the gauge is silent for 40 minutes.
pub const tide = """
  2026-09-14 10:00,1.0
  2026-09-14 10:20,2.2
  2026-09-14 11:00,3.4
  """

// A runs east, and B runs north across it.
pub const lines = """
  A,0,0,100,0
  B,30,-50,30,50
  """

// Rows 1 to 6 run along A, where the bed is at -4, -5, -6, a spike, -6 and -6.
// Rows 7 and 8 run along B, and find -5.2 where the first pass found -5.5.
// The rest are off line, without an echo, unreadable, in the gap, and after the tide record.
pub const soundings = """
  2026-09-14 10:00:00,0,0,5.00
  2026-09-14 10:00:10,20,-2,6.01
  2026-09-14 10:00:20,40,2,7.02
  2026-09-14 10:00:30,60,0,9.03
  2026-09-14 10:00:40,80,0,7.04
  2026-09-14 10:00:50,100,0,7.05
  2026-09-14 10:10:00,30,-20,6.80
  2026-09-14 10:10:20,30,20,6.82
  2026-09-14 10:15:00,70,25,7.00
  2026-09-14 10:16:00,70,0,0
  2026-09-14 10:17:00,70,0,deep
  2026-09-14 10:30:00,30,40,7.50
  2026-09-14 11:30:00,30,45,7.50
  """

// The soundings are a second and 2 m apart along one line, under a steady tide of 1 m.
pub fn along_a(depths: [Int]) -> Pasted {
  rows = List.filled_by(depths.size, i => "2026-09-14 10:00:{i.zero_pad(2)},{i * 2},0,{depths[i]}")
  Pasted {
    soundings: rows.join("\n"),
    tide: "2026-09-14 10:00,1.0\n2026-09-14 10:20,1.0",
    lines: "A,0,0,100,0",
  }
}

// Rows 5 and 6 are taken for spikes.
pub fn over_a_pipe() -> Pasted { along_a([5, 5, 5, 5, 4, 4, 5, 5, 5, 5]) }

// Rows 5 to 8 are taken for the seabed.
pub fn over_weed() -> Pasted { along_a([5, 5, 5, 5, 2, 2, 2, 2, 5, 5, 5, 5]) }

pub fn open_with(pasted: Pasted, settings: Settings? = none) -> BrowserTab {
  tab = open_blank_tab()
  tab.store(:local, "pasted", json.encode(pasted))
  if settings is some(chosen) { tab.store(:local, "settings", json.encode(chosen)) }
  tab.visit("/")
  tab
}

pub fn open_small_survey() -> BrowserTab { open_with(Pasted { soundings, tide, lines }) }

pub fn enter(tab: BrowserTab, field: Str, value: Str) {
  tab.type(field, value)
  tab.press("enter")
}

pub fn download(tab: BrowserTab, button: Str) -> Text {
  tab.click("Export")
  tab.click(button)
  file = tab.downloads().last() else panic("nothing was downloaded")
  file.body.utf8_lossy().trim_prefix("\u{feff}")
}

// A chart is 1000 units each way.
pub fn click_in(tab: BrowserTab, chart: Str, x: F64, y: F64) {
  tab.point_at(css("{chart} svg"), x, y)
  tab.pointer_down()
  tab.pointer_up()
}

// A tab's label may end in a count.
pub fn open_screen(tab: BrowserTab, title: Str) {
  label =
    tab.texts(role(:tab)).first_where(text => text.starts_with(title)) else panic("no such tab")
  tab.click(role(:tab, label))
}

pub fn type_edit(tab: BrowserTab, action: Action, rows: Str, note: Str = "") {
  open_screen(tab, "Edits")
  tab.type("Kind of edit", "{action.label} {action.noun}s")
  tab.type("Note", note)
  enter(tab, "Rows", rows)
}

// Each edit's rows, and then any note and any count of what's missing.
pub fn listed_edits(tab: BrowserTab) -> List<Text> {
  open_screen(tab, "Edits")
  tab.texts(css(".edits p"))
}

// The rows that list the edits, which have to be the same in each file that can be downloaded.
pub fn edit_rows(tab: BrowserTab) -> List<Text> {
  tab.click("Export")
  buttons =
    ["Download bed levels", "Download rejects"].filter(button => not tab.is_disabled(button))
  found = buttons.map(button => {
    file = download(tab, button)
    file.lines().filter(row => row.contains("# Edit:")).map(row => Text(row))
  })

  expect found.all(rows => rows == found[0])
  found[0]
}

// Each row of the table on the screen, with bars between its cells.
pub fn table_rows(tab: BrowserTab) -> List<Text> {
  cells = tab.texts(css("tbody :is(td, th)"))
  cells.chunks(tab.count(css("thead th"))).list().map(row => row.join("|"))
}
