// Which of the lines' names the map has room for.
import ./paths { Spot }

// The width is in ems, and takes in a little space on each side.
pub data Name { middle: Spot, width: F64 }

const line_height = 1.4

// The font is the device's, so each letter is allowed as much as it takes in a wide, bold one.
pub fn Name.new(text: Str, middle: Spot) -> Name {
  var width = 0.3
  for c in text.chars {
    width += match c {
      'M' | 'W' | 'm' | 'w' | '@' | '%' => 1.11
      '0'..='9' | 'a'..='z' => 0.72
      ' '..='~' => 0.88
      else => 1.4
    }
  }

  Name { middle, width }
}

// Gives the positions of the names to show, where an em is this many of the map's units. The chosen
// one goes first, and then each that's clear of those before it.
pub fn legible(names: [Name], chosen: Size, em: F64) -> List<Int> {
  claim if chosen < names.size { result.has(chosen) }
  claim every later in 0..result.size {
    every earlier in 0..later {
      not overlap(names[result[earlier]], names[result[later]], em)
    }
  }

  var shown: List<Int> = if chosen < names.size { [chosen] } else { [] }
  for index, name in names {
    if index != chosen and not shown.any(other => overlap(names[other], name, em)) {
      shown.push(index)
    }
  }

  shown
}

fn overlap(one: Name, other: Name, em: F64) -> Bool {
  (one.middle.x - other.middle.x).abs() < (one.width + other.width) / 2.0 * em
    and (one.middle.y - other.middle.y).abs() < line_height * em
}
