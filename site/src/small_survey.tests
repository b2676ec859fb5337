// Surveys that are small enough to work out by hand.
import ./input/pasted { Pasted }

// The tide rises a millimeter a second until 10:20, and then the gauge is silent for 40 minutes.
pub const tide = """
  2026-09-14 10:00,1.0
  2026-09-14 10:20,2.2
  2026-09-14 11:00,3.4
  """

// A runs east, and B runs north across it.
pub const lines = """
  A,0,0,100,0
  B,30,-50,30,50
  """

// Rows 1 to 6 run along A, where the bed is at -4, -5, -6, a spike, -6 and -6.
// Rows 7 and 8 run along B, and find -5.2 where the first pass found -5.5.
// The rest are off line, without an echo, unreadable, in the gap, and after the tide record.
pub const soundings = """
  2026-09-14 10:00:00,0,0,5.00
  2026-09-14 10:00:10,20,-2,6.01
  2026-09-14 10:00:20,40,2,7.02
  2026-09-14 10:00:30,60,0,9.03
  2026-09-14 10:00:40,80,0,7.04
  2026-09-14 10:00:50,100,0,7.05
  2026-09-14 10:10:00,30,-20,6.80
  2026-09-14 10:10:20,30,20,6.82
  2026-09-14 10:15:00,70,25,7.00
  2026-09-14 10:16:00,70,0,0
  2026-09-14 10:17:00,70,0,deep
  2026-09-14 10:30:00,30,40,7.50
  2026-09-14 11:30:00,30,45,7.50
  """

// The gauge stands at 1 m from 10:00 to 10:20.
pub const steady_tide = "2026-09-14 10:00,1.0\n2026-09-14 10:20,1.0"

// The gauge reads 1.0 at 10:00, this height at 10:10, and 1.2 at 10:20.
pub fn gauge_with(height: Str) -> Text {
  "2026-09-14 10:00,1.0\n2026-09-14 10:10,{height}\n2026-09-14 10:20,1.2"
}

// On line A under the steady tide, this is 10 m along with a bed level of -4.
pub const one_sounding = "2026-09-14 10:00:00,10,0,5"

// The only line is A, which runs east from 0,0.
pub fn on_line_a(log: Str, gauge: Str = steady_tide) -> Pasted {
  Pasted { soundings: log, tide: gauge, lines: "A,0,0,100,0" }
}

// The soundings are a second and 2 m apart.
pub fn along_a(depths: [Int]) -> Pasted {
  rows = List.filled_by(depths.size, i => "2026-09-14 10:00:{i.zero_pad(2)},{i * 2},0,{depths[i]}")
  on_line_a(rows.join("\n"))
}

// Rows 5 and 6 are taken for spikes.
pub fn over_a_pipe() -> Pasted { along_a([5, 5, 5, 5, 4, 4, 5, 5, 5, 5]) }

// Rows 5 to 8 are taken for the seabed.
pub fn over_weed() -> Pasted { along_a([5, 5, 5, 5, 2, 2, 2, 2, 5, 5, 5, 5]) }
