import test_tabs { BrowserTab, css, role }
import ../input/pasted { Pasted }
import ../page_steps { open_small_survey, open_with }
import ../small_survey { lines, soundings, tide }

with test_tabs

// The plan is 100 m square, so there are 3.4 units to a meter, and (50, 0) is at (320, 200).
test "the map has each sounding and crossing in its place, with north at the top" {
  tab = open_small_survey()
  expect tab.attribute(css(".dots[data-lowest='-5.0']"), "d") == "M218.0,206.8h0"
  expect tab.attribute(css(".dots[data-lowest='-5.2']"), "d") == "M252.0,268.0h0M252.0,132.0h0"
  expect tab.attribute(css(".dots[data-lowest='-6.2']"), "style")?.contains("--shade: 1") == true
  expect tab.attribute(css(".dots.rejected"), "d")?.count("M") == 5
  expect tab.attribute(css(".ring-disagrees"), "cx") == "252"
  expect tab.attribute(css(".ring-disagrees"), "cy") == "200"
  expect tab.attribute(css(".scale path"), "d") == "M12,9v5h68v-5"
  expect tab.texts(css(".scale text"))[0] == "20 m"
}

test "a wild position doesn't shrink the map" {
  tab = open_with(Pasted { soundings: "{soundings}\n2026-09-14 10:19,900000,0,5", tide, lines })
  expect tab.attribute(css(".ring"), "cx") == "252"
}

test "clicking a line on the map shows its profile" {
  tab = open_small_survey()
  tab.click(css(".planned text", text: "B"))
  expect tab.is_visible("Seabed along B")
}

// Gives the names that show, and checks that none of them overlaps another.
fn names_shown(tab: BrowserTab) -> List<Text> {
  boxes = tab.bounding_boxes(css(".planned text"))
  for i, box in boxes { expect not boxes[..i].any(other => other.overlaps(box)) }
  tab.texts(css(".planned text"))
}

test "no line's name overlaps another, the chosen one shows, and zooming in shows the rest" {
  set_time_limit(120s)
  prefix = each("S", "WMW-", "断面")
  plan = List.filled_by(20, i => "{prefix}{i + 1},{i * 20},0,{i * 20},400").join("\n")
  tab = open_with(Pasted { lines: plan })
  for window in [1280, 390] {
    tab.resize(window, 800)
    expect 3 <= names_shown(tab).size < 20
    tab.click(role(:button, "{prefix}11"))
    expect names_shown(tab).has("{prefix}11")
    for _ in 0..3 {
      before = names_shown(tab).size
      tab.click("Zoom in")
      expect names_shown(tab).size >= before
    }

    expect names_shown(tab).size == 20
    tab.click("Show all")
  }
}
