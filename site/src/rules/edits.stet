// What the engineer has overruled by hand. An edit holds what it covered and not their rows, so it
// follows them when a text changes.
import json { Json }
import ./echoes { Echo, Verdict }
import ./soundings { Depth, Sounding }
import ./tide { Reading }
import ./units { Meters, Time, to_meters }

// A sounding's time, easting, northing and depth. An edit may have thousands to save, so they go
// without names.
pub type SoundingKey = (Time, Meters, Meters, Depth)

// A note has to fit in one row of a file.
pub type Note = Text where not it.has('\n') and not it.has('\r')

pub type Change = keep(List<SoundingKey>) | reject(List<SoundingKey>) | strike_out(List<Reading>)
pub data Edit { change: Change, note: Note = "" }

pub Change is Json
pub Edit is Json { is_saved = true }

pub table Action | label: Str   | done: Str    | noun: Str {
  keep           | "Keep"       | "Kept"       | "sounding"
  reject         | "Reject"     | "Rejected"   | "sounding"
  strike_out     | "Strike out" | "Struck out" | "gauge reading"
}

// What the edits come to for one sounding.
pub type Ruling = kept | rejected(note: Text)
pub type Rulings = Map<SoundingKey, Ruling>

pub fn note_from(typed: Str) -> Note { typed.trim().replace("\r", " ").replace("\n", " ") }

expect note_from(" Wake\nand chop\r\n") == "Wake and chop"

pub fn key_of(sounding: Sounding) -> SoundingKey {
  position = sounding.position
  (sounding.time, to_meters(position.east), to_meters(position.north), sounding.depth)
}

pub fn Edit.action(self) -> Action {
  match @change {
    :keep(_) => :keep
    :reject(_) => :reject
    :strike_out(_) => :strike_out
  }
}

pub fn Edit.soundings(self) -> [SoundingKey] {
  match @change {
    :keep(keys) | :reject(keys) => keys
    :strike_out(_) => []
  }
}

pub fn struck_readings(edits: [Edit]) -> Set<Reading> {
  claim every reading: Reading {
    result.has(reading) == any made in edits {
      made.change is :strike_out(readings) and readings.has(reading)
    }
  }

  var struck = Set<Reading>()
  for made in edits {
    if made.change is :strike_out(readings) { struck.extend(readings) }
  }

  struck
}

pub fn rulings_of(edits: [Edit]) -> Rulings {
  claim every key: SoundingKey { result.get(key) == last_word(edits, key) }

  var rulings = Rulings()
  for done, made in edits {
    invariant every key: SoundingKey { rulings.get(key) == last_word(edits[..done], key) }

    ruling = if made.change is :keep(_) { Ruling.kept } else { :rejected(made.note) }
    keys = made.soundings()
    for at, covered in keys {
      invariant every key: SoundingKey {
        rulings.get(key)
          == if keys[..at].has(key) { some(ruling) } else { last_word(edits[..done], key) }
      }

      rulings[covered] = ruling
    }
  }

  rulings
}

// Where edits overlap, the later wins.
pub spec fn last_word(edits: [Edit], key: SoundingKey) -> Ruling? {
  claim (result is none) == every made in edits { not made.soundings().has(key) }

  latest = try edits.last()
  match latest.change {
    :keep(keys) if keys.has(key) => :kept
    :reject(keys) if keys.has(key) => :rejected(latest.note)
    else => last_word(edits[..edits.size - 1], key)
  }
}

// This comes after the screening, so an edit changes no neighbor's verdict.
pub fn overrule(echoes: [Echo], rulings: Rulings) -> List<Echo> {
  claim identical(result.map(echo => echo.sounding), echoes.map(echo => echo.sounding))
  claim every i, echo in echoes {
    match rulings.get(key_of(echo.sounding)) {
      none => identical(result[i], echo)
      some(_) if echo.verdict is :no_bottom => result[i].verdict is :no_bottom
      some(:kept) => result[i].verdict is :good
      some(:rejected(note)) => result[i].verdict == :by_hand(note)
    }
  }

  echoes.map(echo => Echo { sounding: echo.sounding, verdict: final_verdict(echo, rulings) })
}

fn final_verdict(echo: Echo, rulings: Rulings) -> Verdict {
  if echo.verdict is :no_bottom { return :no_bottom }
  match rulings.get(key_of(echo.sounding)) {
    none => echo.verdict
    some(:kept) => :good
    some(:rejected(note)) => :by_hand(note)
  }
}

// This is worded from the engineer's side. Whatever she does to other soundings, this one keeps the
// verdict that the raw log gave it.
pub proof fn leaves_the_others_alone(echoes: [Echo], edits: [Edit], index: Size) {
  require index < echoes.size
  require every made in edits { not made.soundings().has(key_of(echoes[index].sounding)) }

  claim identical(overrule(echoes, rulings_of(edits))[index], echoes[index])
}
