import test_tabs { css }
import ../small_survey { enter, open_small_survey }

with test_tabs

test "a slider that's moved there and back leaves the bed as it was" {
  tab = open_small_survey()
  before = tab.attribute(css(".section .bed"), "d")
  tab.type("Sensor depth slider", "0.25")
  expect tab.value("Sensor depth") == "0.250"
  expect tab.attribute(css(".section .bed"), "d") != before
  tab.type("Sensor depth slider", "0")
  expect tab.attribute(css(".section .bed"), "d") == before
}

test "a spike comes back if the limit reaches it, or removal is off" {
  tab = open_small_survey()
  enter(tab, "Spike limit", "1.99")
  expect tab.is_visible("6 bed levels")
  tab.type("Spike limit slider", "1.98")
  expect tab.is_visible("5 bed levels")
  tab.click("Remove spikes")
  expect tab.is_visible("6 bed levels") and tab.is_disabled("Spike limit")
}

test "a value that's blank, out of range or not a number changes nothing" {
  tab = open_small_survey()
  enter(tab, "Sensor depth", "7.4")
  before = tab.attribute(css(".section .bed"), "d")
  for typed in ["", "-1", "21", "deep"] {
    enter(tab, "Sensor depth", typed)
    expect tab.attribute(css(".section .bed"), "d") == before
  }

  tab.reload()
  expect tab.value("Sensor depth") == "7.400"
}
