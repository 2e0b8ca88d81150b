// The operator's config file. README.md describes it.
import addr
import json { Json }
import ./fleet { Mmsi, Name, Vessel }
import ./piers { Pier }

pub data Setup is Json { receivers: List<addr.Net>, vessels: List<Vessel>, piers: List<Pier> }

pub fn Setup.is_receiver(self, sender: addr.Addr) -> Bool {
  @receivers.any(network => network.contains(sender))
}

// A vessel that has left the fleet goes by its MMSI.
pub fn Setup.vessel_name(self, mmsi: Mmsi) -> Text {
  vessel = @vessels.first_where(each => each.mmsi == mmsi) else return "{mmsi}"
  vessel.name
}

// Returns the first mistake that the types alone don't catch.
pub fn Setup.mistake(self) -> Text? {
  if repeated(@vessels.map(vessel => vessel.name)) is some(name) {
    return "two vessels are named {name}"
  }

  if repeated(@vessels.map(vessel => vessel.mmsi)) is some(mmsi) {
    return "two vessels have the MMSI {mmsi}"
  }

  if repeated(@piers.map(pier => pier.name)) is some(name) { return "two piers are named {name}" }
  for at, pier in @piers {
    if @piers[..at].first_where(other => other.crowds(pier)) is some(other) {
      return "the circles of {other.name} and {pier.name} must be over {piers.margin} m apart"
    }
  }

  none
}

fn repeated<T: Key + Copy + Owned>(items: [T]) -> T? {
  var seen = Set<T>()
  for item in items {
    if not seen.add(item) { return item }
  }

  none
}
