// The tide gauge's record, and the height of the water between its readings.
import json { Json }
import ./units { Meters, Time, minute }

// The codes that gauges log for "no reading", such as -9.99 and 999, are outside these limits.
pub type Height = Meters where -9 < it <= 50
pub type GapMinutes = Int where 1 <= it <= 360, "Give a whole number of minutes from 1 to 360."

// The water's height above the gauge's zero, at a time on the gauge's clock.
pub data Reading { time: Time, height: Height }
pub Reading is Json

// A readable row of the gauge's text, whether or not its reading is used.
pub data GaugeRow { row: Size, reading: Reading }

pub data Gap { from: Time, to: Time }
pub type Tide = known(Height) | in_gap(Gap) | outside_record

pub type TideRecord { pub readonly readings: List<Reading> }
  claim every later in 0..@readings.size {
    every earlier in 0..later { @readings[earlier].time < @readings[later].time }
  }

pub fn TideRecord.new() -> TideRecord { TideRecord { readings: [] } }

pub fn TideRecord.add(edit self, reading: Reading) {
  require @readings.is_empty() or @readings[@readings.size - 1].time < reading.time
  claim @readings == old @readings + [reading]

  @readings.push(reading)
}

// Puts readings in order, with one for each time. Where they disagree about a time, none of them
// is used, since choosing one would be a guess.
pub fn undisputed(readings: [Reading]) -> List<Reading> {
  claim every reading: Reading {
    result.has(reading)
      == (readings.has(reading)
        and every rival in readings { rival.time != reading.time or rival == reading })
  }

  claim every i in 1..result.size { result[i - 1].time < result[i].time }

  sorted = readings.sorted_by(reading => (reading.time, reading.height))
  var kept = List<Reading>(), first = 0
  for i, reading in sorted {
    invariant 0 <= first <= i
    invariant every j in first..i { i < sorted.size and sorted[j].time == sorted[i].time }
    invariant every j in 0..first {
      every k in first..sorted.size { sorted[j].time < sorted[k].time }
    }

    invariant every each in kept {
      sorted[..first].has(each)
        and every rival in sorted { rival.time != each.time or rival == each }
    }

    invariant every j in 0..first {
      kept.has(sorted[j])
        or any rival in sorted { rival.time == sorted[j].time and rival != sorted[j] }
    }

    if sorted.get(i + 1)?.time == reading.time { continue }
    if sorted[first] == reading { kept.push(reading) }
    first = i + 1
  }

  kept
}

// Whether the gauge was read at this time, or on both sides of it with no long gap between.
pub spec fn is_covered(record: TideRecord, time: Int, longest_gap: GapMinutes) -> Bool {
  any before in record.readings {
    any after in record.readings {
      before.time <= time <= after.time and after.time - before.time <= longest_gap * 60_000
    }
  }
}

// The gap runs from the last reading before this time to the first one after it, and is long.
pub spec fn is_gap_around(
  record: TideRecord,
  gap: Gap,
  time: Int,
  longest_gap: GapMinutes,
) -> Bool {
  gap.from < time < gap.to
    and gap.to - gap.from > longest_gap * 60_000
    and any i in 1..record.readings.size {
      record.readings[i - 1].time == gap.from and record.readings[i].time == gap.to
    }
}

pub spec fn is_outside(record: TideRecord, time: Int) -> Bool {
  (every reading in record.readings { reading.time < time })
    or every reading in record.readings { reading.time > time }
}

pub fn TideRecord.at(self, time: Int, longest_gap: GapMinutes) -> Tide {
  claim (result is :known(_)) == is_covered(self, time, longest_gap)
  claim every reading in @readings {
    if reading.time == time { result == :known(reading.height) }
  }

  claim every i in 1..@readings.size {
    if result is :known(height) and @readings[i - 1].time < time < @readings[i].time {
      lies_between(@readings[i - 1], @readings[i], time, height)
    }
  }

  claim if result is :in_gap(gap) { is_gap_around(self, gap, time, longest_gap) }
  claim (result is :outside_record) == is_outside(self, time)

  next = @readings.partition_point(reading => reading.time < time)
  after = @readings.get(next) else return :outside_record
  if after.time == time { return :known(after.height) }
  if next == 0 { return :outside_record }

  before = @readings[next - 1]
  gap = Gap { from: before.time, to: after.time }
  if gap.is_longer_than(longest_gap) { return :in_gap(gap) }
  :known(interpolate(before, after, time))
}

pub fn TideRecord.long_gaps(self, longest_gap: GapMinutes) -> List<Gap> {
  var gaps = List<Gap>()
  for i in 1..@readings.size {
    gap = Gap { from: @readings[i - 1].time, to: @readings[i].time }
    if gap.is_longer_than(longest_gap) { gaps.push(gap) }
  }

  gaps
}

fn Gap.is_longer_than(self, minutes: GapMinutes) -> Bool { @to - @from > minutes * minute }

// The height is within a millimeter of the straight line between two readings, and is never higher
// or lower than both.
spec fn lies_between(before: Reading, after: Reading, time: Int, height: Height) -> Bool {
  span = after.time - before.time
  rise = after.height.units - before.height.units
  error = (height.units - before.height.units) * span - rise * (time - before.time)
  -span < error < span
    and (before.height <= height <= after.height or after.height <= height <= before.height)
}

fn interpolate(before: Reading, after: Reading, time: Int) -> Height {
  require before.time < time < after.time
  claim lies_between(before, after, time, result)

  rise = after.height.units - before.height.units
  Meters.units(before.height.units + rise * (time - before.time) / (after.time - before.time))
}
