// The operator's config file. README.md describes it.
import json { Json }
import ./fleet { Mmsi, Name, Vessel }

pub data Setup is Json { vessels: List<Vessel> }

// Returns the first mistake that the types alone don't catch.
pub fn Setup.mistake(self) -> Text? {
  if repeated(@vessels.map(vessel => vessel.name)) is some(name) {
    return "two vessels are named {name}"
  }

  if repeated(@vessels.map(vessel => vessel.mmsi)) is some(mmsi) {
    return "two vessels have the MMSI {mmsi}"
  }

  none
}

fn repeated<T: Key + Copy + Owned>(items: [T]) -> T? {
  var seen = Set<T>()
  for item in items {
    if not seen.add(item) { return item }
  }

  none
}
