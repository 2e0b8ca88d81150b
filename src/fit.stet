// How well a run fits its sailing: what it has missed or added, and how far it is from the times.
part of runs

// A ferry is often late and seldom leaves early, so a minute early counts as this many late.
const weight_of_earliness = 4
const delay_for_missed_stop = 5m
const delay_for_substitute = 10m

pub fn is_whole(run: Run, sailing: Sailing) -> Bool { run.visits.size == sailing.stops.size }

// Stops that are still ahead of an open run aren't missed.
fn missed_stops(run: Run, sailing: Sailing) -> Int {
  (if run.is_open { run.last().stop + 1 } else { sailing.stops.size }) - run.visits.size
}

// A spare call serves no stop of the run. **An extra call** is a spare one that's no repeat.
fn is_extra_call(at: Size, run: Run, calls: [Call]) -> Bool {
  not is_repeat(calls, at) and not run.visits.any(visit => visit.call == at)
}

// Whether the run has a missed stop or an extra call.
pub fn is_rough(run: Run, sailing: Sailing, calls: [Call]) -> Bool {
  missed_stops(run, sailing) > 0
    or any at in run.visits[0].call + 1..run.last().call { is_extra_call(at, run, calls) }
}

// Whether the run has an extra call at one of the sailing's own piers.
pub fn doubles_back(run: Run, sailing: Sailing, calls: [Call]) -> Bool {
  any at in run.visits[0].call + 1..run.last().call {
    is_extra_call(at, run, calls) and has_pier(sailing.stops, calls[at].pier)
  }
}

// Whether the boat went unheard on her way to this call, or in the middle of the one before. A
// silence in the run's first call came before it began, and doesn't count.
fn follows_any_silence(at: Size, run: Run, calls: [Call]) -> Bool {
  calls[at].went_unheard or (at - 1 > run.first_trip() and calls[at].went_unheard_before_leaving)
}

pub fn has_silence(run: Run, calls: [Call]) -> Bool {
  any at in run.visits[0].call + 1..=run.last().call { follows_any_silence(at, run, calls) }
}

// **A break** between two visits is a missed stop, a silence or any spare call, even a repeat.
fn is_break(from: Visit, to: Visit, run: Run, calls: [Call]) -> Bool {
  to.stop > from.stop + 1 or to.call > from.call + 1 or follows_any_silence(to.call, run, calls)
}

// Whether the run shares a trip with another, and has a break before that one ends.
pub fn reaches_into(run: Run, other: Run, calls: [Call]) -> Bool {
  run.overlaps(other) and any leg in 0..run.visits.size - 1 {
    (from, to) = (run.visits[leg], run.visits[leg + 1])
    from.call < other.end_trip() and is_break(from, to, run, calls)
  }
}

// How far a time is from when the stop is due, either way.
fn deviation(stop: PlannedStop, at: Moment) -> Duration { max(at - stop.due, stop.due - at) }

// How far a call is from a stop's time. It goes by her departure if she was heard to go on from it.
fn call_deviation(stop: PlannedStop, call: Call, goes_further: Bool) -> Duration {
  if goes_further and call.departed is some(left) and left.unheard_since is none {
    deviation(stop, left.at)
  } else {
    deviation(stop, call.arrived.at)
  }
}

// How far from the sailing's time she was at one of the run's visits.
pub fn visit_deviation(visit: Visit, run: Run, sailing: Sailing, calls: [Call]) -> Duration {
  call_deviation(sailing.stops[visit.stop], calls[visit.call], goes_further: visit != run.last())
}

fn misfit(timing: Timing, stop: PlannedStop) -> Duration {
  if timing.at < stop.due {
    (stop.due - timing.at) * weight_of_earliness
  } else {
    timing.at - stop.due
  }
}

// How badly the run fits the sailing, as a delay in leaving that would be just as unlikely. If
// nobody heard her leave, it goes by her next arrival.
pub fn weighted_delay(run: Run, sailing: Sailing, logbook: Logbook) -> Duration {
  first = run.visits[0]
  left = logbook.calls[first.call].departed else panic("a run begins with a departure")
  for_timing = if left.unheard_since is not none and run.visits.get(1) is some(second) {
    misfit(logbook.calls[second.call].arrived, sailing.stops[second.stop])
  } else {
    misfit(left, sailing.stops[first.stop])
  }

  for_vessel = if run.mmsi == sailing.rostered { 0s } else { delay_for_substitute }
  for_timing + delay_for_missed_stop * missed_stops(run, sailing) + for_vessel
}
