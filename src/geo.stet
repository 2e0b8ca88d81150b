// Positions and speeds, in the units that AIS uses.

const units_per_degree = 600_000  // AIS counts in ten-thousandths of a minute of arc.

pub type Latitude = Int where -90 * units_per_degree <= it <= 90 * units_per_degree
pub type Longitude = Int where -180 * units_per_degree <= it <= 180 * units_per_degree
pub type Speed = Int where 0 <= it <= 1022  // In tenths of a knot.

pub data Position { latitude: Latitude, longitude: Longitude }

// Where a vessel was at one moment.
pub data Fix { at: Moment, position: Position, speed: Speed }

pub fn degrees(units: Int) -> F64 { F64(units) / F64(units_per_degree) }
