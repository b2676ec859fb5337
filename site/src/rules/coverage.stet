// Which rows each edit covers, as the texts stand now.
import ./edits { Action, Edit, key_of }
import ./soundings { Sounding }
import ./tide { GaugeRow }

// The rows are in rising order. `missing` counts what the edit covered that no row now gives.
pub data Coverage { action: Action, note: Text, rows: List<Size>, missing: Int }

pub fn coverage_of(edits: [Edit], soundings: [Sounding], gauge: [GaugeRow]) -> List<Coverage> {
  claim result.size == edits.size
  claim every i, made in edits {
    every row: Size {
      result[i].rows.has(row) == covers(made, row, soundings, gauge)
    }
  }

  sounding_rows = rows_by_key(soundings.map(sounding => (key_of(sounding), sounding.row)))
  reading_rows = rows_by_key(gauge.map(each => (each.reading, each.row)))
  edits.map(made => {
    (rows, missing) = match made.change {
      :keep(keys) | :reject(keys) => look_up(keys, sounding_rows)
      :strike_out(readings) => look_up(readings, reading_rows)
    }

    Coverage { action: made.action(), note: made.note, rows, missing }
  })
}

pub spec fn covers(made: Edit, row: Size, soundings: [Sounding], gauge: [GaugeRow]) -> Bool {
  match made.change {
    :keep(keys) | :reject(keys) => any sounding in soundings {
      sounding.row == row and keys.has(key_of(sounding))
    }
    :strike_out(readings) => any each in gauge { each.row == row and readings.has(each.reading) }
  }
}

fn rows_by_key<K: Key + Copy + Owned>(pairs: [(K, Size)]) -> Map<K, List<Size>> {
  claim every key: K {
    every row: Size { lists(result, key, row) == pairs.has((key, row)) }
  }

  var index = Map<K, List<Size>>()
  for done, pair in pairs {
    invariant every key: K {
      every row: Size { lists(index, key, row) == pairs[..done].has((key, row)) }
    }

    index.get_or_insert(pair.0, []).push(pair.1)
  }

  index
}

// Gives the rows that have these keys, and how many of the keys have none.
fn look_up<K: Key + Copy + Owned>(keys: [K], index: Map<K, List<Size>>) -> (List<Size>, Int) {
  claim every row: Size {
    result.0.has(row) == any key in keys { lists(index, key, row) }
  }

  distinct = Set.of(keys).keys()
  var rows = List<Size>(), missing = 0
  for done, key in distinct {
    invariant every row: Size {
      rows.has(row) == any each in distinct[..done] { lists(index, each, row) }
    }

    if index.get(key) is some(found) { rows.extend(found) } else { missing += 1 }
  }

  (rows.sorted(), missing)
}

spec fn lists<K: Key + Copy + Owned>(index: Map<K, List<Size>>, key: K, row: Size) -> Bool {
  index.get(key) is some(rows) and rows.has(row)
}
