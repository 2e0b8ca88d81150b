// Which of the fleet's trips are credited to which sailing. A trip is a vessel's passage from one
// call to the next, and has the number of the first in the vessel's logbook. So the call that ends
// one sailing can also begin another.
import ./fleet { Mmsi }

// A stop of the sailing, and the call in the logbook that served it.
pub data Visit { stop: Size, call: Size }

pub data Run {
  mmsi: Mmsi,
  visits: List<Visit>,
  is_open: Bool,  // It's still under way, so the trip from its last call is its own.
} where visits.size >= 1 and is_in_order(visits)

fn is_in_order(visits: [Visit]) -> Bool {
  every later in 0..visits.size {
    every earlier in 0..later {
      visits[earlier].stop < visits[later].stop and visits[earlier].call < visits[later].call
    }
  }
}

pub fn Run.last(self) -> Visit { @visits[@visits.size - 1] }

pub fn Run.calls(self) -> List<Size> { @visits.map(visit => visit.call) }

pub fn Run.first_trip(self) -> Int { @visits[0].call }

// One past its last trip.
pub fn Run.end_trip(self) -> Int {
  @last().call + if @is_open { 1 } else { 0 }
}

// Whether it has every trip of another run by the same vessel.
pub fn Run.spans(self, other: Run) -> Bool {
  @first_trip() <= other.first_trip() and other.end_trip() <= @end_trip()
}

// Whether it has any trip of another run by the same vessel.
pub fn Run.overlaps(self, other: Run) -> Bool {
  @first_trip() < other.end_trip() and other.first_trip() < @end_trip()
}

pub type Credits {
  pub readonly runs: Map<Int, Run> = Map(),  // By the number of the sailing.
  owners: Map<(Mmsi, Int), Int> = Map(),     // The sailing that has each trip.
}
  // **One sailing for each trip.** Each trip of each run is down to that run's sailing alone.
  claim every sailing, run in @runs {
    every trip in run.first_trip()..run.end_trip() { @owners.get((run.mmsi, trip)) == sailing }
  }

// Whether the run takes the vessel from this call to its next.
spec fn Run.includes(self, trip: Int) -> Bool {
  last = @visits[@visits.size - 1].call
  @visits[0].call <= trip and (trip < last or (trip == last and @is_open))
}

pub proof fn no_trip_is_shared(credits: Credits, one: Int, another: Int, trip: Int) {
  require one != another

  claim if credits.runs.get(one) is some(a) and credits.runs.get(another) is some(b) {
    not (a.mmsi == b.mmsi and a.includes(trip) and b.includes(trip))
  }
}

pub fn Credits.new() -> Credits { Credits {} }

pub fn Credits.is_taken(self, mmsi: Mmsi, trip: Int) -> Bool { @owners.has((mmsi, trip)) }

pub fn Credits.owner(self, mmsi: Mmsi, trip: Int) -> Int? { @owners.get((mmsi, trip)) }

// Keeps a trip from every other sailing, whether or not this one gets a run.
pub fn Credits.reserve(edit self, sailing: Int, mmsi: Mmsi, trip: Int) {
  require not @is_taken(mmsi, trip)

  @owners[(mmsi, trip)] = sailing
}

// Returns false, and changes nothing, if another sailing has one of the run's trips.
pub fn Credits.grant(edit self, sailing: Int, run: Run) -> Bool {
  claim result == every trip in run.first_trip()..run.end_trip() {
    ((old self).owner(run.mmsi, trip) else sailing) == sailing
  }

  claim if result { @runs.get(sailing) == run } else { identical(self, old self) }
  claim every other: Int {
    other == sailing or @runs.get(other) == (old @runs).get(other)
  }

  claim every key, owner in old @owners { @owners.get(key) == owner }

  (first, end) = (run.first_trip(), run.end_trip())
  for trip in first..end {
    invariant every done in first..trip { (@owner(run.mmsi, done) else sailing) == sailing }

    if @owner(run.mmsi, trip) is some(owner) and owner != sailing { return false }
  }

  for trip in first..end {
    invariant every done in first..trip { @owners.get((run.mmsi, done)) == sailing }
    invariant every key, owner in old @owners { @owners.get(key) == owner }

    @owners[(run.mmsi, trip)] = sailing
  }

  @runs[sailing] = run
  true
}
