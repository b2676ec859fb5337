// Which rows each edit covers, as the texts stand now.
import ./edits { Action, Edit, key_of }
import ./soundings { Sounding }
import ./tide { GaugeRow }

// The rows are in rising order. `missing` counts what the edit covered that no row now gives.
pub data Coverage { action: Action, note: Text, rows: List<Size>, missing: Int }

pub fn coverage_of(edits: [Edit], soundings: [Sounding], gauge: [GaugeRow]) -> List<Coverage> {
  claim result.size == edits.size
  claim every i, made in edits {
    every row: Size {
      result[i].rows.has(row) == covers(made, row, soundings, gauge)
    }
  }

  sounding_rows = rows_by_key(soundings.map(sounding => (key_of(sounding), sounding.row)))
  reading_rows = rows_by_key(gauge.map(each => (each.reading, each.row)))
  edits.map(made => {
    (rows, missing) = match made.change {
      :keep(keys) | :reject(keys) => look_up(keys, sounding_rows)
      :strike_out(readings) => look_up(readings, reading_rows)
    }

    Coverage { action: made.action(), note: made.note, rows, missing }
  })
}

pub spec fn covers(made: Edit, row: Size, soundings: [Sounding], gauge: [GaugeRow]) -> Bool {
  match made.change {
    :keep(keys) | :reject(keys) => any sounding in soundings {
      sounding.row == row and keys.has(key_of(sounding))
    }
    :strike_out(readings) => any each in gauge { each.row == row and readings.has(each.reading) }
  }
}

fn rows_by_key<K: Key + Copy + Owned>(pairs: [(K, Size)]) -> Map<K, List<Size>> {
  var index = Map<K, List<Size>>()
  for (key, row) in pairs { index.get_or_insert(key, []).push(row) }
  index
}

// Gives the rows that have these keys, and how many of the keys have none.
fn look_up<K: Key + Copy + Owned>(keys: [K], index: Map<K, List<Size>>) -> (List<Size>, Int) {
  var rows = List<Size>(), missing = 0
  for key in Set.of(keys) {
    if index.get(key) is some(found) { rows.extend(found) } else { missing += 1 }
  }

  (rows.sorted(), missing)
}
