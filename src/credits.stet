// Which of the fleet's trips are credited to which sailing. A trip is a vessel's passage from one
// call to the next, and has the number of the first in the vessel's logbook. So the call that ends
// one sailing can also begin another.
import ./fleet { Mmsi }

// A stop of the sailing, and the call in the logbook that served it.
pub data Visit { stop: Size, call: Size }

pub data Run {
  mmsi: Mmsi,
  visits: List<Visit>,
  is_open: Bool,  // It's still under way, so the trip from its last call is its own.
} where visits.size >= 1

pub fn Run.last(self) -> Visit { @visits[@visits.size - 1] }

pub fn Run.first_trip(self) -> Int { @visits[0].call }

// One past its last trip.
pub fn Run.end_trip(self) -> Int {
  @last().call + if @is_open { 1 } else { 0 }
}

pub type Credits {
  pub readonly runs: Map<Int, Run> = Map(),  // By the number of the sailing.
  taken: Set<(Mmsi, Int)> = Set(),
}

pub fn Credits.new() -> Credits { Credits {} }

pub fn Credits.is_taken(self, mmsi: Mmsi, trip: Int) -> Bool { @taken.has((mmsi, trip)) }

// Returns false, and changes nothing, if one of the run's trips is taken.
pub fn Credits.grant(edit self, sailing: Int, run: Run) -> Bool {
  for trip in run.first_trip()..run.end_trip() {
    if @taken.has((run.mmsi, trip)) { return false }
  }

  for trip in run.first_trip()..run.end_trip() { @taken.add((run.mmsi, trip)) }
  @runs[sailing] = run
  true
}
