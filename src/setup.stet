// The operator's config file. README.md describes it.
import addr
import json { Json }
import time
import ./fleet { Mmsi, Name, Vessel }
import ./piers { Pier }
import ./timetable { Sailing, Service }

pub data Setup is Json {
  receivers: List<addr.Net>,
  require_tags: Bool = false,
  vessels: List<Vessel>,
  piers: List<Pier>,
  timetable: List<Service>,
}

pub fn Setup.is_receiver(self, sender: addr.Addr) -> Bool {
  @receivers.any(network => network.contains(sender))
}

// A vessel that has left the fleet goes by its MMSI.
pub fn Setup.vessel_name(self, mmsi: Mmsi) -> Text {
  vessel = @vessels.first_where(each => each.goes_by(mmsi)) else return "{mmsi}"
  vessel.name
}

pub fn Setup.renumbered(self) -> List<Vessel> {
  @vessels.filter(vessel => not vessel.former_mmsis.is_empty())
}

pub fn Setup.sailing(self, day: time.Date, name: Str) -> Sailing? {
  @sailing_of(try @timetable.first_where(each => each.name == name and each.runs_on(day)), day)
}

// In order of departure.
pub fn Setup.sailings_on(self, day: time.Date) -> List<Sailing> {
  var sailings = List<Sailing>()
  for service in @timetable {
    if service.runs_on(day) { sailings.push(@sailing_of(service, day)) }
  }

  sailings.sort_by(sailing => sailing.stops[0].due)
  sailings
}

fn Setup.sailing_of(self, service: Service, day: time.Date) -> Sailing {
  vessel = @vessels.first_where(each => each.name == service.vessel)
    else panic("the timetable was checked at startup")
  service.on(day, vessel.mmsi)
}

// Returns the first mistake that the types alone don't catch.
pub fn Setup.mistake(self) -> Text? {
  // No former number is one that reports are accepted under.
  claim if result is none {
    every one in @vessels {
      every other in @vessels { not one.former_mmsis.has(other.mmsi) }
    }
  }

  if repeated(@vessels.map(vessel => vessel.name)) is some(name) {
    return "two vessels are named {name}"
  }

  if repeated(@vessels.map(vessel => vessel.mmsi)) is some(mmsi) {
    return "two vessels have the MMSI {mmsi}"
  }

  former_mmsis = @vessels.flat_map(vessel => vessel.former_mmsis)
  if repeated(former_mmsis) is some(mmsi) { return "the former MMSI {mmsi} is listed twice" }
  if @vessels.first_where(vessel => former_mmsis.has(vessel.mmsi)) is some(vessel) {
    return "the former MMSI {vessel.mmsi} is {vessel.name}'s current one"
  }

  if repeated(@piers.map(pier => pier.name)) is some(name) { return "two piers are named {name}" }
  former_names = @piers.flat_map(pier => pier.former_names)
  if repeated(former_names) is some(name) { return "the former name {name} is listed twice" }
  if @piers.first_where(pier => former_names.has(pier.name)) is some(pier) {
    return "the former name {pier.name} is a pier's current name"
  }

  for at, pier in @piers {
    if @piers[..at].first_where(other => other.crowds(pier)) is some(other) {
      return "the circles of {other.name} and {pier.name} must be over {piers.margin} m apart"
    }
  }

  for at, service in @timetable {
    if @mistake_in(service, @timetable[..at]) is some(mistake) {
      return "sailing {service.name} {mistake}"
    }
  }

  none
}

fn Setup.mistake_in(self, service: Service, earlier: [Service]) -> Text? {
  if not @vessels.any(vessel => vessel.name == service.vessel) {
    return "has the unknown vessel {service.vessel}"
  }

  for stop in service.stops {
    if not @piers.any(pier => pier.name == stop.pier) { return "has the unknown pier {stop.pier}" }
  }

  if earlier.any(other => other.name == service.name and other.shares_days_with(service)) {
    return "is listed twice for the same days"
  }

  service.mistake()
}

fn repeated<T: Key + Copy + Owned>(items: [T]) -> T? {
  var seen = Set<T>()
  for item in items {
    if not seen.add(item) { return item }
  }

  none
}
