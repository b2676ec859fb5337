// Heights and times are whole numbers underneath, so corrections add up exactly.

// A length or a height, to the millimeter.
pub type Meters = Decimal(3)

// Milliseconds since 1970 began. The range holds every four-digit year, with room to spare.
pub type Time = Int where -300_000_000_000_000 <= it <= 300_000_000_000_000

pub const second = 1000
pub const minute = 60_000

pub fn to_float(length: Meters) -> F64 { F64(length.units) / 1000.0 }

// Rounds to the nearest millimeter.
pub fn to_meters(length: F64) -> Meters {
  claim if length.abs() <= 1.0e10 { (F64(result.units) / 1000.0 - length).abs() <= 0.00051 }

  Meters.units((length * 1000.0).round().to_int_clamped())
}

expect to_meters(-1.2346) == -1.235
expect to_float(2.5) == 2.5
