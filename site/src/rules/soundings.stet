// The boat's raw readings. Nothing ever corrects one in place.
import ./geometry { Point }
import ./settings { PauseSeconds }
import ./units { Meters, Time, second }

// No sea is deeper than this.
pub type Depth = Meters where -12_000 <= it <= 12_000

// `row` is where it stands in the pasted text. The time is by the boat's clock, and the depth is
// measured down from the sensor.
pub data Sounding { row: Size, time: Time, position: Point, depth: Depth }

// A row of pasted text that couldn't be used, and a sentence that says why. One that was struck out
// by hand has nothing in it to mend.
pub data BadRow { row: Size, text: Text, problem: Text, is_struck: Bool = false }

// They're in order of time, and those with one time are as they were pasted.
pub spec fn is_in_order(track: [Sounding]) -> Bool {
  every later in 0..track.size {
    every earlier in 0..later {
      (track[earlier].time, track[earlier].row) <= (track[later].time, track[later].row)
    }
  }
}

// Splits soundings that are in order of time wherever the logging paused for too long. The boat
// could have gone anywhere meanwhile, so the soundings on either side aren't neighbors.
pub fn runs(track: [Sounding], longest_pause: PauseSeconds) -> List<[Sounding]> {
  spec pause = longest_pause * 1000
  claim identical(result.flat_map(run => run), track)
  claim every run in result {
    run.size > 0 and every i in 1..run.size { run[i].time - run[i - 1].time <= pause }
  }

  claim every i in 1..result.size {
    result[i][0].time - result[i - 1][result[i - 1].size - 1].time > pause
  }

  var found = List<[Sounding]>(), start = 0
  for end in 1..track.size + 1 {
    invariant identical(found.flat_map(run => run), track[..start])

    if end == track.size or track[end].time - track[end - 1].time > longest_pause * second {
      found.push(track[start..end])
      start = end
    }
  }

  found
}
