// Which row the warning of feet names.
import ../rules/tide { Reading }
import ./readers { read_lines, read_tide }

test "feet and fathoms are noticed as words or in names, in any case, but not inside other words" {
  mention = each("ft", "FEET", "fEet", "Fathoms", "depth_ft", "DepthFt", "(ftUS)", "15ft", "“ft”")
  expect read_tide("# {mention}\n2026-09-14 08:30,4.5").feet_row == 1
  expect read_tide("# Draft, left, aft, feeted\n2026-09-14 08:30,4.5").feet_row is none
}

test "a reading or a line that's left out brings no warning of feet" {
  (tide, reading) =
    ("2026-09-14 08:30,4.5\n# feet\n1970-01-01 00:00,3", Reading { time: 0, height: 3 })
  expect read_tide(tide).feet_row == 2
  expect read_tide(tide, Set.of([reading])).feet_row is none
  expect read_tide("{tide}\n1970-01-01 00:00,4").feet_row is none
  expect read_lines("A,0,0,9,9\n# feet\nA,0,0,9,1").feet_row is none
}
