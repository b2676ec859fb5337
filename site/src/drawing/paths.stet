// SVG paths. One path holds a whole series, so a long survey needs few elements.

pub data Spot { x: F64, y: F64 }

fn Spot.text(self) -> Text { "{@x.to_fixed(1)},{@y.to_fixed(1)}" }

// The closing "h0" makes a line of one spot show as a dot.
pub fn line_path(spots: [Spot]) -> Text {
  if spots.is_empty() { "" } else { "M{spots.map(spot => spot.text()).join("L")}h0" }
}

// The shape between a line and the level `floor`.
pub fn area_path(spots: [Spot], floor: F64) -> Text {
  first = spots.first() else return ""
  "{line_path(spots)}V{floor.to_fixed(1)}H{first.x.to_fixed(1)}Z"
}

// Dots are strokes of no length with round ends. Any that would hide under another is left out.
pub fn dots_path(spots: [Spot]) -> Text {
  var taken = Set<(Int, Int)>(), path = ""
  for spot in spots {
    cell = ((spot.x * 2.0).to_int_clamped(), (spot.y * 2.0).to_int_clamped())
    if taken.has(cell) { continue }
    taken.add(cell)
    path.add("M{spot.text()}h0")
  }

  path
}

expect area_path([Spot { x: 1.0, y: 2.0 }, Spot { x: 3.0, y: 4.0 }], 9.0)
  == "M1.0,2.0L3.0,4.0h0V9.0H1.0Z"

expect dots_path([Spot { x: 1.0, y: 2.0 }, Spot { x: 1.1, y: 2.0 }]) == "M1.0,2.0h0"
