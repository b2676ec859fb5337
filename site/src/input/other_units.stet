// The units besides meters that a heading may give. They're refused, and never converted.

pub table OtherUnit | spellings: Str {
  feet              | "ft feet foot usft ftus sft ift"
  inches            | "in inch inches"
  yards             | "yd yds yard yards"
  fathoms           | "fm fms fath fathom fathoms"
  millimeters       | "mm millimeter millimeters millimetre millimetres"
  centimeters       | "cm centimeter centimeters centimetre centimetres"
  decimeters        | "dm decimeter decimeters decimetre decimetres"
  kilometers        | "km kilometer kilometers kilometre kilometres"
}

const by_spelling: List<(Text, OtherUnit)> = OtherUnit.all.flat_map(unit => {
  unit.spellings.words().list().map(word => (Text(word), unit))
})

// The unit may be a word of its own, or run on from a name that `is_name` knows, as in "depthft".
pub fn other_unit_in(heading: Str, is_name: fn(Str) -> Bool) -> OtherUnit? {
  words = words_of(heading)
  is_time_format = words.has("hh") or words.has("dd")
  for i, word in words {
    for (spelling, unit) in by_spelling {
      before = word.strip_suffix(spelling) else continue
      if spelling == "mm" and is_time_format { continue }
      if spelling == "in" and i < words.size - 1 { continue }  // As in "depth in m".
      if before.is_empty() or is_name(before) { return unit }
    }
  }

  none
}

// This is true of what follows the name in "depth_ft", "Depth (meters)" and "Level (US ft MLLW)".
pub fn starts_with_unit(text: Str) -> Bool {
  word = words_of(text).first_where(each => each != "us" and each != "survey") else return false
  word is "m" | "meter" | "meters" | "metre" | "metres" or by_spelling.any(known => known.0 == word)
}

// Gives "depth" and "ft" for both "Depth (ft)" and "DepthFt".
fn words_of(heading: Str) -> List<Text> {
  var spaced = ""
  for i, c in heading.bytes {
    if i > 0 and c is 'A'..='Z' and heading[i - 1] is 'a'..='z' { spaced.push(' ') }
    spaced.push(if c is 'a'..='z' | 'A'..='Z' { c } else { ' ' })
  }

  spaced.lower_ascii().words().list().map(word => Text(word))
}
