import ./echoes { screen }
import ./geometry { Point }
import ./lines { Line }
import ./reduction { reduce }
import ./settings { Settings }
import ./tide { Reading, TideRecord }
import ./units { minute, second }

// Runs are made of the soundings with an echo, whether or not those end up on a line.
type Ping = on_line | off_line | no_echo | after_pause
type Pings = List<Ping> where it.size <= 14

test "the count of unchecked soundings is of just those on a line in runs under four" (
  pings: Pings,
) {
  var track = List<Sounding>(), model: List<List<Ping>> = [[]]
  for i, ping in pings {
    if ping is :after_pause { model.push([]) }
    if ping is not :no_echo { model[model.size - 1].push(ping) }
    track.push(Sounding {
      row: i + 1,
      time: model.size * minute + i * second,
      position: Point { east: F64(i), north: if ping is :off_line { 50.0 } else { 0.0 } },
      depth: if ping is :no_echo { 0 } else { 5 },
    })
  }

  var gauge = TideRecord()
  for minutes in [0, 20] { gauge.add(Reading { time: minutes * minute, height: 1.0 }) }
  line = Line {
    name: "A",
    start: Point { east: 0.0, north: 0.0 },
    end: Point { east: 100.0, north: 0.0 },
  }

  filter = Settings {}.spike_filter()
  reduction = reduce(screen(track, filter), [], track, gauge, [line], Settings {})
  expect count_unchecked(track, reduction, filter)
    == model.filter(run => run.size < 4).sum(run => run.count(ping => ping is not :off_line))
}
