// The three texts, just as the engineer pasted them.
import json { Json }

pub data Pasted { soundings: Text = "", tide: Text = "", lines: Text = "" }
pub Pasted is Json

pub table Source | title: Str      | columns: Str                               | sample: Str {
  soundings      | "Soundings"     | "Time, easting, northing, and depth below the sensor." | "2026-09-14 08:30:00, 412010.5, 5621044.2, 6.25"
  tide           | "Tide gauge"    | "Time, and height above the gauge's zero." | "2026-09-14 08:30, 4.75"
  lines          | "Planned lines" | "Name, start easting and northing, end easting and northing." | "S1, 412000, 5621000, 412040, 5621360"
}

pub fn Pasted.text_of(self, source: Source) -> Str {
  match source {
    :soundings => @soundings
    :tide => @tide
    :lines => @lines
  }
}

pub fn Pasted.set(edit self, source: Source, text: Str) {
  match source {
    :soundings => @soundings = text
    :tide => @tide = text
    :lines => @lines = text
  }
}
