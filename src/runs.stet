// Finds the runs of one vessel's calls that could be one sailing, and says how well each fits.
import ./calls { Call, Logbook, Timing }
import ./credits { Credits, Run, Visit }
import ./timetable { PlannedStop, Sailing }

// A run leaves its first pier within these limits, and reaches each later one within `max_drift`.
const max_early_start = 15m
const max_late_start = 60m
pub const max_drift = 2h

// A ferry is often late and seldom leaves early, so a minute early counts as this many late.
const weight_of_earliness = 4
const cost_of_missed_stop = 5m
const cost_of_substitute = 10m

// After this, no call can be part of the sailing.
pub fn deadline(sailing: Sailing) -> Moment {
  sailing.stops[sailing.stops.size - 1].due + max_drift
}

spec fn leaves_in_time(call: Call, stop: PlannedStop) -> Bool {
  call.pier == stop.pier
    and call.departed is some(left)
    and left.at >= stop.due - 15m
    and (left.unheard_since else left.at) <= stop.due + 60m
}

spec fn arrives_in_time(call: Call, stop: PlannedStop) -> Bool {
  call.pier == stop.pier and stop.due - 2h <= call.arrived.at <= stop.due + 2h
}

spec fn keeps_to(visits: [Visit], stops: [PlannedStop], calls: [Call]) -> Bool {
  every index, visit in visits {
    visit.stop < stops.size
      and visit.call < calls.size
      and if index == 0 {
        leaves_in_time(calls[visit.call], stops[visit.stop])
      } else {
        arrives_in_time(calls[visit.call], stops[visit.stop])
      }
  }
}

spec fn is_at_two_piers(visits: [Visit], calls: [Call]) -> Bool {
  any visit in visits { calls[visit.call].pier != calls[visits[0].call].pier }
}

spec fn has_just_set_out(run: Run) -> Bool {
  run.is_open and run.visits.size == 1 and run.visits[0].stop == 0
}

// The boat called at two different piers of the sailing, or has just left the first.
pub spec fn could_be(run: Run, sailing: Sailing, logbook: Logbook, now: Moment) -> Bool {
  run.mmsi == logbook.mmsi
    and keeps_to(run.visits, sailing.stops, logbook.calls)
    and (is_at_two_piers(run.visits, logbook.calls) or has_just_set_out(run))
    and if run.is_open {
      now <= sailing.stops[sailing.stops.size - 1].due + 2h
        and run.visits[run.visits.size - 1].call == logbook.calls.size - 1
    }
}

// Each run is as long as it can be, and uses no trip that's credited to another sailing.
pub fn find(sailing: Sailing, logbook: Logbook, credits: Credits, now: Moment) -> List<Run> {
  claim every run in result { could_be(run, sailing, logbook, now) }

  earliest = sailing.stops[0].due - max_early_start
  latest = sailing.stops[sailing.stops.size - 2].due + max_late_start
  var found = List<Run>()
  var start =
    logbook.calls.partition_point(call => call.departed is some(left) and left.at < earliest)
  while logbook.calls.get(start) is some(call) and call.arrived.at <= latest {
    if run_from(start, sailing, logbook, credits, now) is some(run) {
      start = max(run.last().call, start + 1)
      found.push(run)
    } else {
      start += 1
    }
  }

  found
}

fn run_from(
  start: Size,
  sailing: Sailing,
  logbook: Logbook,
  credits: Credits,
  now: Moment,
) -> Run? {
  claim if result is some(run) { could_be(run, sailing, logbook, now) }

  Logbook { mmsi, calls, .. } = logbook
  stops = sailing.stops
  var last = Visit { stop: try stop_left(stops, calls[start]), call: start }
  var visits: List<Visit> = [last]
  for at in start + 1..calls.size {
    invariant visits.last() == last and keeps_to(visits, stops, calls)

    call = calls[at]
    if last.stop == stops.size - 1 or credits.is_taken(mmsi, at - 1) { break }
    if call.arrived.at > deadline(sailing) { break }
    if stops[last.stop + 1..].find_where(stop => is_reached(stop, call)) is some(skipped) {
      last = Visit { stop: last.stop + 1 + skipped, call: at }
      visits.push(last)
    } else if has_turned_back(stops, last, call) {
      break
    }
  }

  is_open = last.stop < stops.size - 1
    and last.call == calls.size - 1
    and now <= deadline(sailing)
    and not credits.is_taken(mmsi, last.call)

  // One pier is enough only for a boat that has just set out. On a round trip, one that's back with
  // no other stop served has turned back, or was on another line.
  is_setting_out = is_open and visits.size == 1 and last.stop == 0
  has_served_another = visits.any(visit => calls[visit.call].pier != calls[visits[0].call].pier)
  if is_setting_out or has_served_another { Run { mmsi, visits, is_open } } else { none }
}

// Returns the stop that this call's departure could be. A route may come to one pier twice.
fn stop_left(stops: [PlannedStop], call: Call) -> Size? {
  claim if result is some(at) { at < stops.size and leaves_in_time(call, stops[at]) }

  left = try call.departed
  var best: Size? = none
  for at, stop in stops[..stops.size - 1] {
    fits = stop.pier == call.pier
      and left.at >= stop.due - max_early_start
      and (left.unheard_since else left.at) <= stop.due + max_late_start
    if fits and (best is not some(other) or misfit(left, stop) < misfit(left, stops[other])) {
      best = at
    }
  }

  best
}

fn is_reached(stop: PlannedStop, call: Call) -> Bool {
  stop.pier == call.pier and stop.due - max_drift <= call.arrived.at <= stop.due + max_drift
}

// An extra call at a pier that's off the route doesn't end a run, and nor does a second try at
// mooring. But a boat that's back where it began is starting again.
fn has_turned_back(stops: [PlannedStop], last: Visit, call: Call) -> Bool {
  is_second_try = last.stop > 0 and stops[last.stop].pier == call.pier
  not is_second_try and stops.any(stop => stop.pier == call.pier)
}

fn misfit(timing: Timing, stop: PlannedStop) -> Duration {
  if timing.at < stop.due {
    (stop.due - timing.at) * weight_of_earliness
  } else {
    timing.at - stop.due
  }
}

// How unlikely it is that the run was this sailing, as a delay that would be just as unlikely.
pub fn cost(run: Run, sailing: Sailing, logbook: Logbook) -> Duration {
  first = run.visits[0]
  left = logbook.calls[first.call].departed else panic("a run begins with a departure")
  timing_cost = if left.unheard_since is not none and run.visits.get(1) is some(second) {
    misfit(logbook.calls[second.call].arrived, sailing.stops[second.stop])
  } else {
    misfit(left, sailing.stops[first.stop])
  }

  stops_so_far = if run.is_open { run.last().stop + 1 } else { sailing.stops.size }
  vessel_cost = if run.mmsi == sailing.rostered { 0s } else { cost_of_substitute }
  timing_cost + cost_of_missed_stop * (stops_so_far - run.visits.size) + vessel_cost
}
