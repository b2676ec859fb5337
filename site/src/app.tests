import test_tabs { css, open_tab, role }
import ./input/pasted { Pasted }
import ./output/wording { full_time }
import ./page_steps {
  download, enter, listed_edits, open_screen, open_small_survey, open_with, type_edit,
}

with test_tabs

test "a first visit shows the example" { expect open_tab("/").is_visible("Seabed along S1") }

test "a tide reading or a line that wasn't used is pointed out from every screen" {
  tab = open_with(Pasted { tide: "2026-09-14 10:00,-99", lines: "A,1,1,1,1" })
  expect tab.is_visible(role(:tab, "Data 2 problems"))
}

test "every screen fits a phone, where the corrections unfold" {
  set_time_limit(120s)
  tab = open_small_survey()
  tab.resize(390, 800)
  for title in ["Data", "Survey", "Crossings", "Rejects 6", "Edits", "Export"] {
    tab.click(role(:tab, title))
    expect not tab.overflows_horizontally(css("html"))
  }

  expect not tab.is_visible("Clock offset slider")
  tab.click("Adjust")
  expect tab.is_visible("Clock offset slider")
}

test "edits can be made and read on a phone, where every tab stays in sight" {
  set_time_limit(120s)
  tab = open_small_survey()
  tab.resize(390, 800)
  type_edit(tab, :reject, "1-2", note: "Weed".repeat(40))
  open_screen(tab, "Rejects")
  tab.click("Keep row 4")
  enter(tab, "Note on the soundings", "Hole")
  expect listed_edits(tab)[2..] == ["Kept soundings 4", "Hole"]
  for title in ["Survey", "Rejects", "Edits", "Export"] {
    open_screen(tab, title)
    expect not tab.overflows_horizontally(css("html, [role=tablist]"))
  }
}

test "the six tabs keep to one row on a phone, whatever their counts" {
  set_time_limit(120s)
  (rejects, problems) = each((6, 0), (12_000, 0), (12_000, 1200))
  tab = open_with(Pasted {
    soundings: "2026-09-14 10:00,0,0,5\n".repeat(rejects),
    tide: "2026-09-14 10:00,-99\n".repeat(problems),
  })

  type_edit(tab, :keep, "1")
  expect tab.is_visible(role(:tab, "Rejects {rejects.with_commas()}"))
    and tab.is_visible(role(:tab, "Edits 1"))
  tab.resize(375, 700)
  boxes = tab.bounding_boxes(role(:tab))
  expect boxes.size == 6 and boxes.all(box => box.y == boxes[0].y)
  expect not tab.overflows_horizontally(css("html, [role=tablist], [role=tab]"))
}

// Forty lines and ten ties, each a kilometer long with a sounding every meter, over a bed at -5 m.
fn long_day() -> Pasted {
  var day = Pasted {}
  for line in 0..50 {
    across = if line < 40 { F64(line) * 24.0 + 20.5 } else { F64(line - 40) * 96.0 + 50.5 }
    day.lines.add(
      if line < 40 {
        "L{line},{across},0,{across},999\n"
      } else {
        "L{line},0,{across},999,{across}\n"
      }
    )
    for along in 0..1000 {
      position = if line < 40 { "{across},{along}" } else { "{along},{across}" }
      day.soundings.add("{full_time(line * 600_000 + along * 500)},{position},6\n")
    }
  }

  for reading in 0..=50 { day.tide.add("{full_time(reading * 600_000)},1\n") }
  day
}

test "a long day's survey of 50,000 soundings is all accounted for" {
  set_time_limit(300s)
  tab = open_with(long_day())
  expect tab.is_visible("400 of 400 agree within 0.1 m. Worst: 0.000 m.")
  tab.click("Data")
  expect tab.is_visible("50,000 soundings read")
  tab.click("Export")
  expect tab.is_visible("50000 on a line and 0 rejected")
  tab.click("Survey")
  tab.type("Sensor depth slider", "0.5")
  expect tab.texts(css(".total dd")) == ["-5.500"]
}

test "by its heading, each of a long day's lines has just its own soundings" {
  set_time_limit(300s)
  tab = open_with(long_day())
  tab.click("Limits")
  tab.click("Follow the boat's heading")
  expect tab.is_visible("400 of 400 agree within 0.1 m. Worst: 0.000 m.")
  levels = download(tab, "Download bed levels").lines().filter(row => row.starts_with("L"))
  expect levels.size == 50_000
  for i, level in levels {
    expect level.starts_with("L{i / 1000},{i % 1000}.000,-5.000,0.000,")
  }
}

test "an edit can cover all of a long day's survey, and outlast a reload" {
  set_time_limit(300s)
  tab = open_with(long_day())
  type_edit(tab, :reject, "1-50000")
  type_edit(tab, :keep, "1001-2000")
  tab.reload()
  expect listed_edits(tab) == ["Rejected soundings 1-50000", "Kept soundings 1001-2000"]
  tab.click("Export")
  expect tab.is_visible("1000 on a line and 49000 rejected")
}

test "no sequence of clicks and keys breaks the page" {
  set_time_limit(300s)
  open_small_survey().run_random_steps(80)
}

test "the extremes of time and place are drawn and listed like anything else" {
  set_time_limit(120s)
  (first, last) = ("0000-01-01 00:00", "9999-12-31 23:59:59.999")
  tab = open_with(Pasted {
    soundings: "{last},1e9,1e9,12000\n{first},-1e9,-1e9,0.001\n{first},-1e9,-1e9,0.001",
    tide: each("{first},50\n{last},-8.999", "{first},50\n{last},-50", "{first},0", "{last},0"),
    lines: each("A,-1e9,-1e9,1e9,1e9", "A,0,0,1,0", ""),
  })

  for offset in ["0", "86400", "-86400"] {
    enter(tab, "Clock offset", offset)
    tab.click("Survey")
    expect tab.is_visible(css(".tide svg")) and tab.count(css(".map .scale")) == 1
    expect tab.count(css(".profile :is(.empty, .working)")) == 1
    tab.click(css("[role=tab]:nth-child(4)"))
    expect tab.has_text(css(".tally h2"), "3 soundings")
    tab.click("Export")

    // Any level here is from a short run, which takes one more entry.
    expect tab.count(css(".corrections dt"))
      == if tab.is_disabled("Download bed levels") { 11 } else { 12 }
  }
}
