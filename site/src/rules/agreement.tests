import ./geometry { Point }
import ./tide { Reading }
import ./units { minute }

// The first pass finds the bed at -4 m.
fn crossing(minutes: Int, depth: Meters) -> Crossing {
  Crossing {
    position: Point { east: 0.0, north: 0.0 },
    first: Pass { time: 0, depth: 5.0 },
    second: Pass { time: minutes * minute, depth },
  }
}

test "crossings are compared after the tide is removed, and only if it's known" {
  var gauge = TideRecord()
  gauge.add(Reading { time: 0, height: 1.0 })
  gauge.add(Reading { time: 10 * minute, height: 2.0 })
  checks = check_all([crossing(10, 5.9), crossing(5, 6.2), crossing(11, 6.0)], gauge, Settings {})
  expect checks.map(check => check.difference()) == [some(0.1), some(-0.7), none]
  expect checks.map(check => check.standing(0.1)) == [:agrees, :disagrees, :no_tide]
  expect summarize(checks, 0.1) == Agreement { compared: 2, agreeing: 1, typical: 0.5, worst: 0.7 }
  expect summarize(checks[2..], 0.1) is none
}
