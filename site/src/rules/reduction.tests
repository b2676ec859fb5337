import ./echoes { Verdict }
import ./geometry { Point }
import ./tide { Gap, Reading }
import ./units { minute }

fn at(east: F64, north: F64) -> Point { Point { east, north } }

const plan: List<Line> = [
  Line { name: "A", start: at(0.0, 0.0), end: at(100.0, 0.0) },
  Line { name: "B", start: at(50.0, -50.0), end: at(50.0, 50.0) },
]

// The tide rises 0.1 m a minute for ten minutes, and then the gauge is silent for fifty.
fn gauge() -> TideRecord {
  var record = TideRecord()
  record.add(Reading { time: 0, height: 1.0 })
  record.add(Reading { time: 10 * minute, height: 2.0 })
  record.add(Reading { time: 60 * minute, height: 3.0 })
  record
}

fn echo(row: Size, minutes: Int, position: Point, verdict: Verdict = :good) -> Echo {
  Echo { sounding: Sounding { row, time: minutes * minute, position, depth: 6.0 }, verdict }
}

fn reasons(reduction: Reduction) -> List<Reason> {
  reduction.rejects.filter_map(reject => if reject is :refused(_, reason) {
    some(reason)
  } else {
    none
  })
}

test "each correction is made once, and in the right direction" {
  settings = Settings { clock_offset: 120, sensor_depth: 0.45, gauge_zero: -2.0 }
  level =
    reduce([echo(1, 3, at(20.0, -3.0))], [], [], gauge(), plan, settings).profiles[0].levels[0]
  expect (level.tide, level.bed) == (1.5, -6.95)
  expect (level.chainage, level.offset) == (20.0, 3.0)
}

test "a profile runs along its line, whichever way the boat went" {
  echoes = [echo(1, 1, at(80.0, 0.0)), echo(2, 2, at(50.0, 0.0)), echo(3, 3, at(10.0, 0.0))]
  reduction = reduce(echoes, [], [], gauge(), plan, Settings {})
  expect reduction.profiles[0].levels.map(level => level.sounding.row) == [3, 2, 1]
  expect reduction.profiles[1].levels.is_empty()
}

test "each reject has the first reason that applies, and they're listed by row" {
  echoes = [
    echo(1, 30, at(10.0, 99.0), verdict: :no_bottom),
    echo(2, 30, at(10.0, 99.0), verdict: :spike(9.0)),
    echo(3, 30, at(10.0, 99.0)),
    echo(5, 61, at(10.0, 99.0)),
    echo(6, 5, at(10.0, 10.001)),
    echo(7, 5, at(10.0, 10.0)),
  ]

  reduction =
    reduce(echoes, [BadRow { row: 4, text: "?", problem: "" }], [], gauge(), plan, Settings {})
  gap = Gap { from: 10 * minute, to: 60 * minute }
  expect reasons(reduction)
    == [:no_bottom, :spike(9.0), :tide_gap(gap), :outside_tide_record, :off_line("A", 10.001)]
  expect reduction.rejects.map(reject => reject.row()) == [1, 2, 3, 4, 5, 6]
  expect reduction.placed_count() == 1
}

test "it's the corrected time that has to be clear of a gap" {
  echoes = [echo(1, 11, at(10.0, 0.0))]
  expect reduce(echoes, [], [], gauge(), plan, Settings { clock_offset: -60 }).placed_count() == 1
  expect reduce(echoes, [], [], gauge(), plan, Settings { clock_offset: -59 }).placed_count() == 0
}

test "with no lines or no tide, everything is rejected" {
  echoes = [echo(1, 5, at(10.0, 0.0))]
  expect reasons(reduce(echoes, [], [], gauge(), [], Settings {})) == [:no_lines]
  expect reasons(reduce(echoes, [], [], TideRecord(), plan, Settings {})) == [:outside_tide_record]
}
