// Positions and speeds, in the units that AIS uses.

const units_per_degree = 600_000  // AIS counts in ten-thousandths of a minute of arc.

pub type Latitude = Int where -90 * units_per_degree <= it <= 90 * units_per_degree
pub type Longitude = Int where -180 * units_per_degree <= it <= 180 * units_per_degree
pub type Speed = Int where 0 <= it <= 1022  // In tenths of a knot.

pub data Position { latitude: Latitude, longitude: Longitude }

// Where a vessel was at one moment.
pub data Fix { at: Moment, position: Position, speed: Speed }

pub fn degrees(units: Int) -> F64 { F64(units) / F64(units_per_degree) }

const metres_per_degree = 111_195.0

// Takes degrees. It treats the earth as flat, which is right to a metre over a few kilometres.
pub fn metres_between(
  latitude: F64,
  longitude: F64,
  other_latitude: F64,
  other_longitude: F64,
) -> Int {
  north = other_latitude - latitude
  east = (other_longitude - longitude) * latitude.to_radians().cos()
  metres = (north * north + east * east).sqrt() * metres_per_degree
  metres.round().to_int() else panic("the earth is small")
}

// From Kadıköy to Karaköy is 5,218 m along a great circle.
expect (metres_between(40.993, 29.023, 41.0217, 28.9738) - 5_218).abs() <= 1
