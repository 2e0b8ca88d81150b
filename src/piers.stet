// The piers, and the circles around them.
import json { Json }
import ./fleet { Name }
import ./geo { Position }

// A ferry arrives within a pier's radius, but is still there until it's this many metres outside.
// The gap between the two circles absorbs jitter.
pub const margin = 100

pub type DegreesNorth = F64 where -90.0 <= it <= 90.0
pub type DegreesEast = F64 where -180.0 <= it <= 180.0
pub type Radius = Int where 10 <= it <= 500  // In metres.

pub data Pier is Json {
  name: Name,
  latitude: DegreesNorth,
  longitude: DegreesEast,
  radius: Radius = 100,
}

pub fn Pier.metres_to(self, position: Position) -> Int {
  geo.metres_between(
    @latitude,
    @longitude,
    geo.degrees(position.latitude),
    geo.degrees(position.longitude),
  )
}

// Whether a ferry could arrive at one pier without having left the other.
pub fn Pier.crowds(self, other: Pier) -> Bool {
  geo.metres_between(@latitude, @longitude, other.latitude, other.longitude)
    <= @radius + other.radius + margin
}
