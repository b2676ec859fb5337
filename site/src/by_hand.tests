// What becomes of the soundings after edits that were made by hand.
import ./end_to_end { exported }
import ./fates { fates_of }
import ./input/pasted { Pasted }
import ./input/readers { read_soundings, read_tide }
import ./rules/edits { Edit, SoundingKey, key_of }
import ./rules/settings { Settings }
import ./small_survey { along_a, gauge_with, on_line_a, over_a_pipe, over_weed }

pub fn keys_in(pasted: Pasted, first: Int, last: Int) -> List<SoundingKey> {
  log = read_soundings(pasted.soundings)
  log.items.filter(sounding => first <= sounding.row <= last).map(key_of)
}

test "kept soundings aren't spikes, whatever the settings" {
  pipe = over_a_pipe()
  kept = [Edit { change: :keep(keys_in(pipe, 5, 6)) }]
  expect fates_of(pipe, :level_only)[3..7] == ["-4.000", "Spike", "Spike", "-4.000"]
  expect fates_of(pipe, :level_only, edits: kept)[3..7] == ["-4.000", "-3.000", "-3.000", "-4.000"]
  expect fates_of(
    pipe,
    :level_only,
    settings: Settings { spike_limit: 0.1, sensor_depth: 0.5 },
    edits: kept,
  )[3..7] == ["-4.500", "-3.500", "-3.500", "-4.500"]
}

test "rejecting weed leaves its neighbor alone, and the later edit wins" {
  weed = over_weed()
  rejected = Edit { change: :reject(keys_in(weed, 5, 7)), note: "Weed" }
  kept = Edit { change: :keep(keys_in(weed, 6, 6)) }
  expect fates_of(weed, :level_only, edits: [rejected])[4..8]
    == ["By hand", "By hand", "By hand", "-1.000"]
  expect fates_of(weed, :level_only, edits: [rejected, kept])[4..8]
    == ["By hand", "-1.000", "By hand", "-1.000"]
  expect fates_of(weed, :level_only, edits: [kept, rejected])
    == fates_of(weed, :level_only, edits: [rejected])
}

test "a kept sounding can be rejected for any other reason, and by hand ranks after no bottom" {
  var pasted = along_a([5, 5, 5, 5, 4, 0, 5, 5, 5, 5])
  pasted.soundings = pasted.soundings.replace(",8,0,", ",8,12,")
  kept = Edit { change: :keep(keys_in(pasted, 1, 10)) }
  expect fates_of(pasted, :level_only)[4..6] == ["Spike", "No bottom"]
  expect fates_of(pasted, :level_only, edits: [kept])[4..6] == ["Off line", "No bottom"]

  pasted.tide = pasted.tide.replace("10:20", "10:30")
  expect fates_of(pasted, :level_only, edits: [kept]).join(",")
    == "-4.000,{"Tide gap,".repeat(4)}No bottom{",Tide gap".repeat(4)}"
  expect fates_of(pasted, :level_only, edits: [
    kept,
    Edit { change: :reject(keys_in(pasted, 5, 6)) },
  ])[4..6] == ["By hand", "No bottom"]
}

test "a reject's detail is its note, which can't run as a formula" {
  weed = over_weed()
  edits = [
    Edit { change: :reject(keys_in(weed, 5, 7)), note: "Weed" },
    Edit { change: :reject(keys_in(weed, 6, 6)), note: "=A1()" },
    Edit { change: :reject(keys_in(weed, 7, 7)) },
  ]

  expect exported(weed, Settings {}, edits).rejects.map(row => row.detail) == ["Weed", "'=A1()", ""]
}

test "a struck reading gives no tide, leaves a gap and disputes nothing" {
  var pasted = on_line_a("2026-09-14 10:08,10,0,5", gauge: gauge_with("0"))
  struck = [Edit { change: :strike_out([read_tide(pasted.tide).items[1]]) }]
  strict = Settings { longest_gap: 15 }
  expect fates_of(pasted, :level_only) == ["-4.800"]
  expect fates_of(pasted, :level_only, edits: struck) == ["-3.920"]
  expect fates_of(pasted, :level_only, settings: strict, edits: struck) == ["Tide gap"]

  pasted.tide.add("\n2026-09-14 10:10,1.5")
  expect fates_of(pasted, :level_only, settings: strict, edits: struck) == ["-3.600"]
  expect fates_of(pasted, :level_only) == ["-3.920"]
}

type Fathom = Int where 0 <= it <= 3
type Fathoms = List<Fathom> where it.size <= 12
type RowNumber = Int where 1 <= it <= 12

test "edits change only the rows that they cover, and the last to cover a row decides it" (
  depths: Fathoms,
  ranges: List<(RowNumber, RowNumber, Bool)>,
) {
  pasted = along_a(depths.map(depth => Int(depth)))
  var edits = List<Edit>(), model = fates_of(pasted, :level_only)
  for (first, last, keeps) in ranges {
    keys = keys_in(pasted, first, last)
    edits.push(Edit { change: if keeps { :keep(keys) } else { :reject(keys) } })
    for i, depth in depths {
      if first <= i + 1 <= last and depth > 0 {
        model[i] = if keeps { "{1 - depth}.000" } else { "By hand" }
      }
    }
  }

  expect fates_of(pasted, :level_only, edits: edits) == model
}
