// The piers, and the circles around them.
import json { Json }
import ./fleet { Name }
import ./geo { Position }

// A ferry arrives within a pier's radius, but is still there until it's this many metres outside.
// The ring between the two circles absorbs jitter.
pub const margin = 100

pub type DegreesNorth = F64 where -90.0 <= it <= 90.0
pub type DegreesEast = F64 where -180.0 <= it <= 180.0
pub type Radius = Int where 10 <= it <= 500  // In metres.

pub data Pier is Json {
  name: Name,
  latitude: DegreesNorth,
  longitude: DegreesEast,
  radius: Radius = 100,
  former_names: List<Name> = [],
}

// Whether this is its name, or once was.
pub fn Pier.goes_by(self, name: Name) -> Bool { @name == name or @former_names.has(name) }

// The log keeps the name that a pier had at the time. This says what that pier is called now.
pub type Renamings { current: Map<Name, Name> }

pub fn Renamings.new(piers: [Pier]) -> Renamings {
  var current = Map<Name, Name>()
  for pier in piers {
    for former in pier.former_names { current[former] = pier.name }
  }

  Renamings { current }
}

pub fn Renamings.update(self, edit name: Name) {
  if @current.get(name) is some(current) { name = current }
}

pub fn Pier.metres_to(self, position: Position) -> Int {
  metres_between(
    @latitude,
    @longitude,
    geo.degrees(position.latitude),
    geo.degrees(position.longitude),
  )
}

// Whether a ferry could arrive at one pier without having left the other.
pub fn Pier.crowds(self, other: Pier) -> Bool {
  metres_between(@latitude, @longitude, other.latitude, other.longitude)
    <= @radius + other.radius + margin
}

const metres_per_degree = 111_195.0

// Takes degrees. It treats the earth as flat, which is right to a metre over a few kilometres.
fn metres_between(latitude: F64, longitude: F64, other_latitude: F64, other_longitude: F64) -> Int {
  north = other_latitude - latitude
  east = (other_longitude - longitude) * latitude.to_radians().cos()
  metres = (north * north + east * east).sqrt() * metres_per_degree
  metres.round().to_int() else panic("the earth is small")
}

// From Kadıköy to Karaköy is 5,218 m along a great circle.
expect (metres_between(40.993, 29.023, 41.0217, 28.9738) - 5_218).abs() <= 1
