import test_tabs { css, open_tab }
import ../example
import ../input/pasted { Pasted }
import ../page_steps { download, enter, open_small_survey, open_with }

with test_tabs

test "the best fit makes the example's crossings agree, and using it twice changes nothing" {
  set_time_limit(120s)
  tab = open_tab("/")
  expect not tab.is_visible(css(".figure.agrees"))
  tab.click(css("aside button.primary"))
  fitted = tab.value("Clock offset")
  expect fitted.to_int() is some(-1440..=-1320)
  expect tab.is_visible(css(".figure.agrees"))

  tab.click("At the best fit")
  expect tab.value("Clock offset") == fitted

  tab.type("Clock offset slider", "3600")
  expect tab.attribute(css(".chosen-offset"), "d") == "M750,0V1000"
  expect tab.is_visible("Boat's clock taken as 1 h slow.")
}

test "a fit comes with a word on which offsets were tried, before and after it's used" {
  set_time_limit(120s)
  caveat =
    "Only this slider's offsets were tried. A clock that's further out can still get a false fit."
  tab = open_tab("/")
  expect tab.is_visible(caveat)
  tab.click("Use the best fit, -1380 s")
  expect tab.is_visible("At the best fit") and tab.is_visible(caveat)
}

test "the curve dips at the example's true offset" {
  set_time_limit(120s)
  path = open_tab("/").attribute(css(".curve"), "d") else ""
  spots = path.split_in(ascii_set("MLh")).filter_map(pair => {
    (x, y) = pair.cut(',')
    some((try x.to_float(), try y?.to_float()))
  })

  // An offset of -23 minutes is 97 of the slider's 240 from its left end.
  expect spots.max_by(spot => spot.1) is some((x, _)) and x.is_near(404.0, 5.0)
}

test "the slider follows a typed time zone, and then holds still while it's dragged" {
  tab = open_small_survey()
  enter(tab, "Clock offset", "-10800")
  expect tab.value("Clock offset slider") == "-10800"
  tab.type("Clock offset slider", "-3600")
  expect tab.attribute("Clock offset slider", "min") == "-18000"
  expect tab.value("Clock offset") == "-3600"
}

test "one crossing isn't enough for a fit" {
  expect open_small_survey()
    .is_visible("The crossings don't single out an offset in this slider's range.")
}

test "a position that jumped 40 m doesn't move the best fit, but its crossings count in full" {
  set_time_limit(120s)
  var pasted = example.survey()
  expect pasted.soundings.lines()[313] == "2026-09-14 08:33:24,412073.01,5621094.11,7.04"
  pasted.soundings = pasted.soundings.replace("412073.01,5621094.11", "412073.01,5621134.11")
  tab = open_with(pasted)
  expect tab.texts(css("aside button.primary")) == ["Use the best fit, -1380 s"]

  tab.click(css("aside button.primary"))
  expect tab.texts(css(".score p"))
    == ["0.540 m RMS", "28 of 30 agree within 0.1 m. Worst: 2.183 m."]
  expect download(tab, "Download bed levels")
    .contains("# Crossings: 28 of 30 agree within 0.1 m (RMS 0.540 m)")
}

// The clock is right and the bed is at -3.7. The tide rises by 0.3 m both from 10:00 to 10:20 and
// from 10:40 to 11:00, so the second pass fits either.
fn survey_with_two_dips(second_depth: Str) -> Pasted {
  tide = """
    2026-09-14 09:20,1.0
    2026-09-14 09:40,1.1
    2026-09-14 10:00,1.3
    2026-09-14 10:20,1.6
    2026-09-14 10:40,2.0
    2026-09-14 11:00,2.3
    2026-09-14 11:20,2.5
    2026-09-14 11:40,2.6
    """
  soundings = """
    2026-09-14 10:00:00,0,0,5
    2026-09-14 10:00:20,100,0,5
    2026-09-14 10:20:00,10,-10,{second_depth}
    2026-09-14 10:20:10,30,10,{second_depth}
    2026-09-14 10:20:20,50,-10,{second_depth}
    2026-09-14 10:20:30,70,10,{second_depth}
    """
  Pasted { soundings, tide, lines: "A,0,0,100,0" }
}

test "neither of two equal dips is offered" {
  tab = open_with(survey_with_two_dips(each("5.31", "5.30")))
  expect tab.texts(css("aside button.primary")) == []
  expect tab.is_visible("The crossings don't single out an offset in this slider's range.")
  expect download(tab, "Download bed levels").contains("\nA,0.000,-3.700,0.000,0.000,0.000,1,")
}
