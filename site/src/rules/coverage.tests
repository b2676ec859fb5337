import ./geometry { Point }
import ./tide { Reading }
import ./units { Meters }

// With so few values, rows are often identical, or differ in just one of them.
type Bit = Int where 0 <= it <= 1
type Ping = (Bit, Bit, Bit, Bit)

fn sounding(row: Size, ping: Ping) -> Sounding {
  position = Point { east: F64(ping.1), north: F64(ping.2) }
  Sounding { row, time: ping.0, position, depth: Meters.units(ping.3) }
}

test "an edit covers each row that gives one of its soundings, and counts those that none gives" (
  edited: List<Ping>,
  log: List<Ping>,
) {
  made = Edit { change: :reject(edited.map(ping => key_of(sounding(999, ping)))) }
  soundings = List.filled_by(log.size, i => sounding(i + 1, log[i])).reversed()
  found = coverage_of([made], soundings, [])[0]
  expect found.rows.map(row => Int(row))
    == List.filled_by(log.size, i => i + 1).filter(row => edited.has(log[row - 1]))
  expect found.missing == Set.of(edited).count(ping => not log.has(ping))
}

test "a reading is known by both its time and its height" {
  (zero, other) = (Reading { time: 5, height: 0 }, Reading { time: 5, height: 1.5 })
  later = Reading { time: 6, height: 0 }
  gauge = [(2, zero), (3, other), (4, later), (7, zero)].map(((row, reading)) => GaugeRow {
    row,
    reading,
  })

  made = Edit { change: :strike_out([zero, Reading { time: 9, height: 0 }]), note: "Zero" }
  expect coverage_of([made], [], gauge)
    == [Coverage { action: :strike_out, note: "Zero", rows: [2, 7], missing: 1 }]
}
