// A chart's scales. Every chart is drawn in a square of `extent` units, which CSS then stretches.
import ../output/wording { date, short_time }
import ../rules/units { minute }

pub const extent = 1000.0

pub data Tick { value: F64, label: Text }
pub data Axis { low: F64, high: F64, ticks: List<Tick> }

// The axis covers just this range, with ticks at round numbers.
pub fn Axis.spanning(low: F64, high: F64, most_ticks: Int) -> Axis {
  require low < high

  stepped(low, high, round_step((high - low) / F64(most_ticks)))
}

// The axis ends at round numbers beyond the values, so it stays still while they move a little.
pub fn Axis.around(values: [F64], most_ticks: Int) -> Axis {
  (least, most) = (values.min() else 0.0, values.max() else 0.0)
  margin = max((most - least) * 0.04, 0.01)
  step = round_step((most - least + 2.0 * margin) / F64(most_ticks))
  stepped(((least - margin) / step).floor() * step, ((most + margin) / step).ceil() * step, step)
}

pub fn Axis.of_times(from: Int, to: Int) -> Axis {
  require from < to

  day = 1440
  rough = (to - from).ceil_div(6 * minute)
  minutes = [1, 2, 5, 10, 15, 30, 60, 120, 180, 360].first_where(step => step >= rough)
    else (rough * 2).round_up(day)

  var ticks = List<Tick>()
  for time in from.round_up(minutes * minute)..=to by minutes * minute {
    ticks.push(Tick {
      value: F64(time),
      label: if minutes < day { short_time(time) } else { date(time) },
    })
  }

  Axis { low: F64(from), high: F64(to), ticks }
}

fn stepped(low: F64, high: F64, step: F64) -> Axis {
  places = (-step.log10() - 0.001).ceil().to_int_clamped(0, 6)
  first = (low / step - 0.001).ceil().to_int_clamped()
  last = (high / step + 0.001).floor().to_int_clamped()
  ticks = List.filled_by(last - first + 1, i => {
    value = (F64(first + i) * step).round_to(places)
    Tick { value, label: value.to_fixed(places) }
  })

  Axis { low, high, ticks }
}

// The first of 1, 2, 5, 10, 20 and so on, or their fractions, that's no smaller than `rough`.
pub fn round_step(rough: F64) -> F64 {
  power = 10.0.pow(rough.log10().floor())
  power * ([1.0, 2.0, 5.0].first_where(factor => factor * power >= rough) else 10.0)
}

pub fn Axis.share(self, value: F64) -> F64 { (value - @low) / (@high - @low) }

pub fn Axis.value_at(self, share: F64) -> F64 { @low + share * (@high - @low) }

pub fn Axis.x(self, value: F64) -> F64 { @share(value) * extent }

pub fn Axis.y(self, value: F64) -> F64 { (1.0 - @share(value)) * extent }
