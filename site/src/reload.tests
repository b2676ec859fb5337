// What a reload brings back when the browser had no room to save.
import random
import test_tabs { BrowserTab, css, open_tab }
import ./input/pasted { Pasted, Source }
import ./page_steps { edit_rows, enter, listed_edits, open_screen, open_with, type_edit }
import ./small_survey { lines, over_a_pipe, tide }

with test_tabs

const one_sounding = "2026-09-14 10:00:00,10,0,5"

fn losses(tab: BrowserTab) -> List<Text> { tab.texts(css(".alert.lost")) }

test "after a log that's too big to save, a reload says that it was lost, and keeps the rest" {
  set_time_limit(300s)
  tab = open_with(Pasted { soundings: one_sounding, tide, lines })
  enter(tab, "Sensor depth", "0.5")
  tab.click("Data")
  log = "# {"padding ".repeat(100)}\n".repeat(7000) + "2026-09-14 10:00:00,20,0,7"
  tab.add_file("big.csv", "text/csv", log.bytes)
  tab.drop_files(css(".source-soundings"), ["big.csv"])
  enter(tab, "Sensor depth", "2")
  tab.type("Planned lines text", "C,0,0,50,0")
  tab.click("Export")
  expect tab.texts(css("td.answer")) == ["-8.000"]
  expect tab.has_text(css(".alert[role=alert]"), "no room to keep the survey") and losses(tab) == []

  tab.reload()
  tab.click("Data")
  expect tab.value("Soundings text") == ""
  expect tab.value("Tide gauge text") == tide and tab.value("Planned lines text") == "C,0,0,50,0"
  expect losses(tab) == [
    "The soundings were lost, since this browser had no room to keep them. Paste them again under Data.",
  ]

  tab.click("Export")
  expect tab.is_disabled("Download bed levels") and tab.value("Sensor depth") == "2.000"
}

type Step = retype(Source) | clear_everything | fill_storage | free_storage | reload

fn noun(source: Source) -> Str {
  match source {
    :soundings => "soundings"
    :tide => "tide readings"
    :lines => "planned lines"
  }
}

fn check_steps(steps: [Step]) {
  var left = Pasted { soundings: one_sounding, tide, lines }
  var is_full = false, at_risk = Set<Source>()
  tab = open_with(left)
  tab.click("Data")
  for i, step in steps + [Step.reload] {
    var changed = List<Source>()
    match step {
      :retype(source) => {
        left.set(source, "# Version {i}")
        tab.type("{source.title} text", left.text_of(source))
        changed = [source]
      }
      :clear_everything => {
        tab.click("Clear everything")
        if left != Pasted {} { tab.click("Discard") }
        left = Pasted {}
        changed = Source.all
      }
      :fill_storage | :free_storage => {
        is_full = step is :fill_storage
        tab.set_storage_full(is_full)
      }
      :reload => {
        tab.reload()
        tab.click("Data")
        for source in Source.all {
          if not losses(tab).any(notice => notice.contains(noun(source))) { continue }
          expect at_risk.has(source)
          left.set(source, "")
        }
      }
    }

    for source in changed {
      if is_full { at_risk.add(source) } else { _ = at_risk.swap_remove(source) }
    }

    for source in Source.all {
      expect tab.value("{source.title} text") == left.text_of(source)
    }
  }
}

test "each text comes back as it was left, or if there was no room, empty and said to be lost" {
  set_time_limit(300s)

  // Each session has to start a browser, so a few long ones cost less than many short ones.
  kinds = Source.all.map(source => Step.retype(source))
    + [Step.clear_everything, :fill_storage, :free_storage, :reload]
  var rng = random.new(each(1, 2, 3))
  check_steps(List.filled_by(30, _ => kinds[rng.below(kinds.size)]))
}

test "a text stays lost until it's replaced, even once there's room again" {
  set_time_limit(300s)
  check_steps([
    :fill_storage, :retype(:soundings), :reload, :free_storage, :retype(:tide), :reload,
    :retype(:soundings), :reload, :fill_storage, :clear_everything,
  ])
}

test "another tab never shows the older text, and what it pastes in its place wins" {
  set_time_limit(120s)
  (first, second) = (open_with(Pasted { soundings: one_sounding, tide, lines }), open_tab("/"))
  first.click("Data")
  second.click("Data")
  first.set_storage_full(true)
  first.type("Soundings text", "# Too big")
  expect second.value("Soundings text") == "" and losses(second).size == 1

  first.set_storage_full(false)
  second.type("Planned lines text", "C,0,0,9,9")
  expect first.value("Soundings text") == "# Too big"
  expect first.value("Planned lines text") == "C,0,0,9,9"

  second.type("Soundings text", "# Smaller")
  expect first.value("Soundings text") == "# Smaller"
  expect first.count(css(".alert")) == 0 and second.count(css(".alert")) == 0
}

const no_room_for_edits = "This browser has no room to keep the edits"

fn says_edits_were_lost(tab: BrowserTab) -> Bool {
  losses(tab).any(text => text.starts_with("The edits were lost"))
}

test "every kind of edit outlasts a reload, with its note" {
  var pasted = over_a_pipe()
  pasted.soundings = pasted.soundings.replace(",0,", ",-0.12345,")
  tab = open_with(pasted)
  type_edit(tab, :keep, "5-6", note: "Ø 600 pipe")
  type_edit(tab, :reject, "9")
  type_edit(tab, :strike_out, "2")
  tab.reload()
  expect edit_rows(tab) == [
    "# Edit: kept soundings 5-6 (Ø 600 pipe)",
    "# Edit: rejected soundings 9",
    "# Edit: struck out gauge readings 2",
  ]
  expect losses(tab) == []
}

type EditStep = make | remove | fill | free | reopen | dismiss

test "the edits come back as they were left, or if there was no room, are said to be lost" {
  set_time_limit(300s)
  var rng = random.new(each(1, 2, 3))
  var left = List<Text>(), is_full = false, is_unsaved = false, is_lost = false
  tab = open_with(over_a_pipe())
  for i in 0..40 {
    var has_changed = false
    match EditStep.all[rng.below(EditStep.all.size)] {
      :make => {
        type_edit(tab, :reject, "{i % 10 + 1}")
        left.push("Rejected soundings {i % 10 + 1}")
        has_changed = true
      }
      :remove => if not left.is_empty() {
        tab.click("Remove edit 1")
        _ = left.remove(0)
        has_changed = true
      }
      :dismiss => if is_lost {
        tab.click("Dismiss")
        has_changed = true
      }
      :fill => is_full = true
      :free => is_full = false
      :reopen => {
        tab.reload()
        if is_unsaved { (left, is_unsaved, is_lost) = ([], false, true) }
      }
    }

    if has_changed { (is_unsaved, is_lost) = (is_full, false) }
    tab.set_storage_full(is_full)
    expect listed_edits(tab) == left and says_edits_were_lost(tab) == is_lost
    expect tab.screen().contains(no_room_for_edits) == is_unsaved
  }
}

test "a failed save doesn't bring back older edits, and is tried again when a text changes" {
  set_time_limit(120s)
  tab = open_with(over_a_pipe())
  type_edit(tab, :keep, "5")
  tab.set_storage_full(true)
  type_edit(tab, :reject, "5")
  expect tab.screen().contains(no_room_for_edits)
  tab.reload()
  expect says_edits_were_lost(tab) and listed_edits(tab) == []

  type_edit(tab, :keep, "6")
  tab.set_storage_full(false)
  open_screen(tab, "Data")
  tab.type("Planned lines text", "C,0,0,50,0")
  tab.reload()
  expect losses(tab) == [] and listed_edits(tab) == ["Kept soundings 6"]
}

test "two tabs keep each other's edits, even if one had no room" {
  (first, second) = (open_with(over_a_pipe()), open_tab("/"))
  type_edit(first, :keep, "5")
  type_edit(second, :keep, "6")
  both: List<Text> = ["Kept soundings 5", "Kept soundings 6"]
  expect listed_edits(first) == both and listed_edits(second) == both

  first.set_storage_full(true)
  type_edit(first, :reject, "1")
  expect says_edits_were_lost(second) and listed_edits(second) == []

  first.set_storage_full(false)
  type_edit(second, :reject, "2")
  type_edit(first, :reject, "3")
  expect listed_edits(second) == both + [1, 2, 3].map(row => "Rejected soundings {row}")
}
