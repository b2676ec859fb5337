import test_tabs { css }
import ../input/pasted { Pasted }
import ../page_steps { enter, open_small_survey, open_with }
import ../small_survey { lines, soundings, tide }

with test_tabs

test "a crossing's mismatch is scored and drawn against the tolerance" {
  tab = open_small_survey()
  expect tab.texts(css(".score p")) == ["0.300 m RMS", "0 of 1 agree within 0.1 m. Worst: 0.300 m."]
  expect tab.texts(css(".differences .key"))
    == ["0 within tolerance", "1 outside", "0 without tide"]
  expect tab.texts(css(".differences .up span")) == ["-0.5", "0.0", "0.5"]
  expect tab.attribute(css(".standing-disagrees .tips"), "d") == "M500.0,200.0h0"
  expect tab.attribute(css(".band"), "d") == "M0,400H1000V600H0Z"

  tab.click("Limits")
  enter(tab, "Crossing tolerance", "0.3")
  expect tab.is_visible("1 of 1 agree within 0.3 m. Worst: 0.300 m.")
  expect tab.attribute(css(".standing-disagrees .tips"), "d") == ""
}

test "a false echo at a crossing only counts if spikes are left in" {
  tab = open_with(Pasted { soundings: "{soundings}\n2026-09-14 10:10:10,30,0,3.11", tide, lines })
  expect tab.texts(css(".figure")) == ["0.300 m RMS"]
  tab.click("Remove spikes")
  expect tab.texts(css(".figure")) == ["4.000 m RMS"]
}

test "the path breaks at a pause that's longer than the limit" {
  tab = open_small_survey()
  tab.click("Limits")
  enter(tab, "Longest pause", "19")
  expect tab.is_visible("The boat never crossed its own path.")
}

test "with nothing to compare, the score says why" {
  expect open_with(Pasted { tide, lines }).is_visible("There are no soundings yet.")
  tab = open_with(Pasted { soundings, lines })
  expect tab.is_visible("No crossing has a known tide for both passes.")
  expect tab.is_visible("1 without tide")
}
