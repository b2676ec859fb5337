import test_tabs { css }
import ../page_steps { enter, open_small_survey }

with test_tabs

test "a slider that's moved there and back leaves the bed as it was" {
  tab = open_small_survey()
  before = tab.attribute(css(".section .bed"), "d")
  tab.type("Sensor depth slider", "0.25")
  expect tab.value("Sensor depth") == "0.250"
  expect tab.attribute(css(".section .bed"), "d") != before
  tab.type("Sensor depth slider", "0")
  expect tab.attribute(css(".section .bed"), "d") == before
}

test "a spike comes back if the limit reaches it, or removal is off" {
  tab = open_small_survey()
  enter(tab, "Spike limit", "1.99")
  expect tab.is_visible("6 bed levels")
  tab.type("Spike limit slider", "1.98")
  expect tab.is_visible("5 bed levels")
  tab.click("Remove spikes")
  expect tab.is_visible("6 bed levels") and tab.is_disabled("Spike limit")
}

test "a value that's blank, out of range or not a number changes nothing" {
  tab = open_small_survey()
  enter(tab, "Sensor depth", "7.4")
  before = tab.attribute(css(".section .bed"), "d")
  for typed in ["", "-1", "21", "deep"] {
    enter(tab, "Sensor depth", typed)
    expect tab.attribute(css(".section .bed"), "d") == before
  }

  tab.reload()
  expect tab.value("Sensor depth") == "7.400"
}

// The notice is the browser runtime's own, which takes the field's name from its label.
fn notice_for(field: Str) -> Text? {
  tab = open_small_survey()
  for section in ["Reference height", "Limits"] { tab.click(section) }
  enter(tab, field, "-99999")
  Text(try tab.screen().lines().first_where(line => line.contains("isn't valid")))
}

test "the notice for a bad entry names its field without the unit" {
  expect notice_for("Sensor depth") is some(notice) and notice.starts_with("Sensor depth: ")
}

test "every field that takes a number is named in its notice just as it's labeled" {
  fields = [
    "Clock offset", "Sensor depth", "Spike limit", "Neighbors each side", "Gauge zero above it",
    "Longest tide gap", "Furthest off line", "Crossing tolerance", "Longest pause",
  ]

  tab = open_small_survey()
  for section in ["Reference height", "Limits"] { tab.click(section) }
  expect tab.count(css("aside .input input")) == fields.size
  expect fields.map(field => notice_for(field).map(notice => Text(notice.cut(':').0)))
    == fields.map(field => some(Text(field)))
}
