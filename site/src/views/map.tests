import test_tabs { css }
import ../input/pasted { Pasted }
import ../small_survey { lines, open_small_survey, open_with, soundings, tide }

with test_tabs

// The plan is 100 m square, so there are 3.4 units to a meter, and (50, 0) is at (320, 200).
test "the map has each sounding and crossing in its place, with north at the top" {
  tab = open_small_survey()
  expect tab.attribute(css(".dots[data-lowest='-5.0']"), "d") == "M218.0,206.8h0"
  expect tab.attribute(css(".dots[data-lowest='-5.2']"), "d") == "M252.0,268.0h0M252.0,132.0h0"
  expect tab.attribute(css(".dots[data-lowest='-6.2']"), "style")?.contains("--shade: 1") == true
  expect tab.attribute(css(".dots.rejected"), "d")?.count("M") == 5
  expect tab.attribute(css(".ring-disagrees"), "cx") == "252"
  expect tab.attribute(css(".ring-disagrees"), "cy") == "200"
  expect tab.attribute(css(".scale path"), "d") == "M12,9v5h68v-5"
  expect tab.texts(css(".scale text"))[0] == "20 m"
}

test "a wild position doesn't shrink the map" {
  tab = open_with(Pasted { soundings: "{soundings}\n2026-09-14 10:19,900000,0,5", tide, lines })
  expect tab.attribute(css(".ring"), "cx") == "252"
}

test "clicking a line on the map shows its profile" {
  tab = open_small_survey()
  tab.click(css(".planned text", text: "B"))
  expect tab.is_visible("Seabed along B")
}
