// Readings at 0, 10, 30 and 61 minutes.
fn record() -> TideRecord {
  var gauge = TideRecord()
  gauge.add(Reading { time: 0, height: 1.0 })
  gauge.add(Reading { time: 10 * minute, height: 1.4 })
  gauge.add(Reading { time: 30 * minute, height: -0.6 })
  gauge.add(Reading { time: 61 * minute, height: 2.0 })
  gauge
}

test "the tide runs straight from one reading to the next" {
  expect record().at(150_000, 20) == :known(1.1)
  expect record().at(25 * minute, 20) == :known(-0.1)
}

test "a gap is bridged up to the limit, and not beyond it" {
  gap = Gap { from: 30 * minute, to: 61 * minute }
  expect record().at(40 * minute, 31) is :known(_)
  expect record().at(40 * minute, 30) == :in_gap(gap)
  expect record().long_gaps(31).is_empty()
  expect record().long_gaps(30) == [gap]
}

test "a reading at the edge of a gap counts only for its own instant" {
  expect record().at(30 * minute, 5) == :known(-0.6)
  expect record().at(30 * minute + 1, 20) is :in_gap(_)
  expect record().at(61 * minute - 1, 20) is :in_gap(_)
}

test "the record is never extended past its ends" {
  expect record().at(-1, 360) == :outside_record
  expect record().at(61 * minute + 1, 360) == :outside_record
  expect TideRecord().at(0, 360) == :outside_record
  expect TideRecord().long_gaps(1).is_empty()
}
