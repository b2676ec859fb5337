// Everything that the engineer can adjust.
import json { Json }
import ./tide { GapMinutes }
import ./units { Meters, second }

pub const longest_clock_offset = 86_400

pub type ClockOffset = Int
  where -longest_clock_offset <= it <= longest_clock_offset,
    "Give whole seconds, up to a day either way."

pub type SensorDepth = Meters where 0 <= it <= 20, "Give a depth from 0 to 20 m."
pub type GaugeZero = Meters where -5000 <= it <= 5000, "Give a height from -5000 to 5000 m."
pub type Limit = Meters where 0.01 <= it <= 1000, "Give a length from 0.01 to 1000 m."
pub type Neighbors = Int where 1 <= it <= 25, "Give a whole number from 1 to 25."
pub type PauseSeconds = Int where 1 <= it <= 3600, "Give whole seconds, from 1 to 3600."

pub data Settings {
  clock_offset: ClockOffset = 0,  // Seconds to add to the boat's clock to get the gauge's.
  sensor_depth: SensorDepth = 0,  // How far the sensor is below the waterline.
  gauge_zero: GaugeZero = 0,      // How far the gauge's zero is above the reference height.
  reference: Text = "Chart Datum",
  longest_gap: GapMinutes = 20,
  removes_spikes: Bool = true,
  spike_limit: Limit = 0.5,
  spike_neighbors: Neighbors = 3,  // On each side.
  longest_pause: PauseSeconds = 30,
  corridor: Limit = 10,    // How far a sounding may be from its line.
  tolerance: Limit = 0.1,  // How far two passes may differ at a crossing and still agree.
  follows_heading: Bool = false,
}

pub Settings is Json

// The settings that spike removal depends on. No correction is among them.
pub data SpikeFilter {
  is_on: Bool,
  limit: Limit,
  neighbors: Neighbors,
  longest_pause: PauseSeconds,
}

pub fn Settings.spike_filter(self) -> SpikeFilter {
  SpikeFilter {
    is_on: @removes_spikes,
    limit: @spike_limit,
    neighbors: @spike_neighbors,
    longest_pause: @longest_pause,
  }
}

// What the gauge's clock showed when the boat's showed this time.
pub fn Settings.gauge_time(self, boat_time: Int) -> Int { boat_time + @clock_offset * second }

pub fn Settings.reference_name(self) -> Str {
  if @reference.is_blank() { "the reference height" } else { @reference.trim() }
}
