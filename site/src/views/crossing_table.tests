import test_tabs { role }
import ../page_steps { enter, open_small_survey, table_rows }

with test_tabs

test "the sensor's depth lowers both passes, and leaves their difference" {
  tab = open_small_survey()
  tab.click(role(:tab, "Crossings"))
  expect table_rows(tab) == ["1|30.0|0.0|10:00:15|-5.500|10:10:10|-5.200|+0.300|Disagrees"]
  enter(tab, "Sensor depth", "1")
  expect table_rows(tab) == ["1|30.0|0.0|10:00:15|-6.500|10:10:10|-6.200|+0.300|Disagrees"]
}

test "a pass in a tide gap has no bed level" {
  tab = open_small_survey()
  tab.click(role(:tab, "Crossings"))
  enter(tab, "Clock offset", "600")
  expect table_rows(tab) == ["1|30.0|0.0|10:00:15|-4.900|10:10:10|||No tide"]
}
