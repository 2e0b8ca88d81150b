// The operator's config file. README.md describes it.
import addr
import json { Json }
import ./fleet { Mmsi, Name, Vessel }

pub data Setup is Json { receivers: List<addr.Net>, vessels: List<Vessel> }

pub fn Setup.is_receiver(self, sender: addr.Addr) -> Bool {
  @receivers.any(network => network.contains(sender))
}

// Returns the first mistake that the types alone don't catch.
pub fn Setup.mistake(self) -> Text? {
  if repeated(@vessels.map(vessel => vessel.name)) is some(name) {
    return "two vessels are named {name}"
  }

  if repeated(@vessels.map(vessel => vessel.mmsi)) is some(mmsi) {
    return "two vessels have the MMSI {mmsi}"
  }

  none
}

fn repeated<T: Key + Copy + Owned>(items: [T]) -> T? {
  var seen = Set<T>()
  for item in items {
    if not seen.add(item) { return item }
  }

  none
}
