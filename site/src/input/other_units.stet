// The units that a header may give. Any but meters is refused, and never converted.

// A name that's followed by a plain one of these is known in any header.
table MetersSpelling | is_plain: Bool {
  m                  | true
  meters             | true
  metres             | true
  meter              | false
  metre              | false
}

pub table OtherUnit | spellings: Str {
  feet              | "ft feet foot usft ftus sft ift"
  inches            | "in inch inches"
  yards             | "yd yds yard yards"
  fathoms           | "fm fms fath fathom fathoms"
  millimeters       | "mm millimeter millimeters millimetre millimetres"
  centimeters       | "cm centimeter centimeters centimetre centimetres"
  decimeters        | "dm decimeter decimeters decimetre decimetres"
  kilometers        | "km kilometer kilometers kilometre kilometres"
}

const by_spelling: List<(Text, OtherUnit)> = OtherUnit.all.flat_map(unit => {
  unit.spellings.words().list().map(word => (Text(word), unit))
})

// The unit may be a word of its own, or run on from a name that `is_name` knows, as in "depthft".
pub fn other_unit_in(cell: Str, is_name: fn(Str) -> Bool) -> OtherUnit? {
  words = words_of(cell)
  for i, word in words {
    for (spelling, unit) in by_spelling {
      before = word.strip_suffix(spelling) else continue
      if spelling == "mm" and is_time_format(cell) { continue }
      if spelling == "in" and i < words.size - 1 { continue }  // As in "depth in m".
      if before.is_empty() or is_name(before) { return unit }
    }
  }

  none
}

// The word may be part of a name, as in "depth_ft" or "DepthFt", but not of a word such as "draft".
pub fn mentions_feet(row: Str) -> Bool {
  lower = row.lower_ascii()
  ["ft", "feet", "fathoms"].any(word => {
    lower.contains(word) and (words_of(row) + words_of(lower)).has(word)
  })
}

pub fn is_plain_meters(word: Str) -> Bool {
  MetersSpelling.from_name(word) is some(spelling) and spelling.is_plain
}

// This is true of what follows the name in "depth_ft", "Depth (meters)" and "Level (US ft MLLW)".
pub fn starts_with_unit(text: Str) -> Bool {
  word = words_of(text).first_where(each => each != "us" and each != "survey") else return false
  MetersSpelling.from_name(word) is not none or by_spelling.any(known => known.0 == word)
}

pub fn is_time_format(text: Str) -> Bool {
  text.starts_with("h:mm") or words_of(text).any(word => word is "yyyy" | "dd" | "hh" | "ss")
}

// Tells "Gauge back in" and "Time in UTC" from rows of units, such as "UTC m m in" and "time in".
pub fn is_prose(cells: [Text]) -> Bool {
  row = cells.join(" ")
  words = row.words().list()
  first = words.first() else return false
  heads_a_time = ["date", "time", "local"].any(start => first.lower_ascii().starts_with(start))
  if heads_a_time and words.last() == "in" { return false }

  // A row of units usually starts with its time's, so that one counts twice.
  var units = Int(names_a_clock(first, row)), ordinary = 0
  for word in words {
    if words_of(word) == ["in"] { continue }
    if names_a_clock(word, row) or starts_with_unit(word) {
      units += 1
    } else if is_ordinary(word) {
      ordinary += 1
    }
  }

  ordinary >= max(1, units)
}

// Neither "x" nor "degC" is.
fn is_ordinary(word: Str) -> Bool {
  parts = words_of(word)
  parts.any(part => part.size > 1) and parts == words_of(word.lower_ascii())
}

// A zone such as BST only stands out if the rest of the row isn't in capitals too.
fn names_a_clock(word: Str, row: Str) -> Bool {
  is_zone = word.size is 3 | 4
    and word.ends_with("T")
    and word == word.upper_ascii()
    and row != row.upper_ascii()
  is_zone or is_time_format(word) or words_of(word).any(part => part is "utc" | "gmt")
}

// Drops "in" and "plug-in", but not "(in)" or "depth_in", which are units even in a sentence.
pub fn without_the_word_in(cell: Str) -> Text {
  cell.words().list().filter(word => not is_the_word_in(word)).map(word => Text(word)).join(" ")
}

fn is_the_word_in(word: Str) -> Bool {
  (parts, lower) = (words_of(word), word.lower_ascii())
  if parts.last() != "in" or lower.contains("(in)") or lower.contains("[in]") { return false }
  parts.size == 1 or lower.contains("-in")
}

// Gives "depth" and "ft" for both "Depth (ft)" and "DepthFt".
fn words_of(text: Str) -> List<Text> {
  var spaced = ""
  for i, c in text.bytes {
    if i > 0 and c is 'A'..='Z' and text[i - 1] is 'a'..='z' { spaced.push(' ') }
    spaced.push(if c is 'a'..='z' | 'A'..='Z' { c } else { ' ' })
  }

  spaced.lower_ascii().words().list().map(word => Text(word))
}
