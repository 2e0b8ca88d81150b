// Finds the runs of one vessel's calls that could be one sailing.
part endings, fit, search

import ./calls { Call, Logbook, Timing, is_repeat }
import ./credits { Credits, Run, Visit }
import ./fleet { Name }
import ./timetable { PlannedStop, Sailing }

// A run leaves its first pier within these limits, and reaches each later one within `max_drift`.
const max_early_start = 15m
const max_late_start = 60m
pub const max_drift = 2h

// After this, no call can be part of the sailing.
pub fn deadline(sailing: Sailing) -> Moment {
  sailing.stops[sailing.stops.size - 1].due + max_drift
}

spec fn leaves_in_time(call: Call, stop: PlannedStop) -> Bool {
  call.pier == stop.pier
    and call.departed is some(left)
    and left.at >= stop.due - 15m
    and (left.unheard_since else left.at) <= stop.due + 60m
}

spec fn arrives_in_time(call: Call, stop: PlannedStop) -> Bool {
  call.pier == stop.pier and stop.due - 2h <= call.arrived.at <= stop.due + 2h
}

spec fn keeps_to(visits: [Visit], stops: [PlannedStop], calls: [Call]) -> Bool {
  every index, visit in visits {
    visit.stop < stops.size
      and visit.call < calls.size
      and if index > 0 { arrives_in_time(calls[visit.call], stops[visit.stop]) }
  }
}

spec fn ends_at_new_pier(stops: [PlannedStop]) -> Bool {
  every at in 0..stops.size - 1 { stops[at].pier != stops[stops.size - 1].pier }
}

// **A sailing ends at its last pier.** If its route comes there only once, any call there from
// `from` until before `end` was made before the boat was due.
spec fn is_not_ended(stops: [PlannedStop], calls: [Call], from: Int, end: Int) -> Bool {
  last = stops[stops.size - 1]
  if ends_at_new_pier(stops) {
    every at in from..end {
      calls[at].pier != last.pier or calls[at].arrived.at < last.due
    }
  }
}

spec fn is_at_two_piers(visits: [Visit], calls: [Call]) -> Bool {
  any visit in visits { calls[visit.call].pier != calls[visits[0].call].pier }
}

spec fn has_just_set_out(run: Run) -> Bool {
  run.is_open and run.visits.size == 1 and run.visits[0].stop == 0
}

// However it began, the boat called at a second pier of the sailing, or has just left the first.
// She makes no trip of it once it has ended.
pub spec fn goes_on(run: Run, sailing: Sailing, logbook: Logbook, now: Moment) -> Bool {
  run.mmsi == logbook.mmsi
    and keeps_to(run.visits, sailing.stops, logbook.calls)
    and is_not_ended(sailing.stops, logbook.calls, run.first_trip() + 1, run.end_trip())
    and (is_at_two_piers(run.visits, logbook.calls) or has_just_set_out(run))
    and if run.is_open {
      now <= sailing.stops[sailing.stops.size - 1].due + 2h
        and run.visits[run.visits.size - 1].call == logbook.calls.size - 1
    }
}

pub spec fn could_be(run: Run, sailing: Sailing, logbook: Logbook, now: Moment) -> Bool {
  goes_on(run, sailing, logbook, now)
    and leaves_in_time(logbook.calls[run.visits[0].call], sailing.stops[run.visits[0].stop])
}

// Each run serves as many stops as it can, and uses no trip that's credited to another sailing.
pub fn find(sailing: Sailing, logbook: Logbook, credits: Credits, now: Moment) -> List<Run> {
  claim every run in result { could_be(run, sailing, logbook, now) }

  earliest = sailing.stops[0].due - max_early_start
  latest = sailing.stops[sailing.stops.size - 2].due + max_late_start
  var found = List<Run>()
  first_call =
    logbook.calls.partition_point(call => call.departed is some(left) and left.at < earliest)
  for at in first_call..logbook.calls.size {
    invariant every run in found { could_be(run, sailing, logbook, now) }

    call = logbook.calls[at]
    if call.arrived.at > latest { break }
    if credits.is_taken(logbook.mmsi, at) { continue }

    // A route may come to one pier twice, so a departure may fit several stops.
    for stop in 0..sailing.stops.size - 1 {
      first = Visit { stop, call: at }
      if not is_left(sailing.stops[stop], call) { continue }

      // There's no need to search from here if a run that has this trip is sure to explain more.
      most = min(sailing.stops.size - stop, logbook.calls.size - at)
      is_explained = found.any(run => {
        (at < run.end_trip() and run.visits.size > most) or run.visits.has(first)
      })

      if is_explained { continue }
      found.push(run_from(first, logbook.calls.size, sailing, logbook, credits, now) else continue)
    }
  }

  kept =
    found.filter(run => not found.any(other => explains_more(other, run, sailing, logbook.calls)))
  kept.filter(
    run => not kept.any(ended => is_resumed_by(ended, run, sailing, logbook.calls, credits))
  )
}

// Of two runs that share a trip, the one that serves more stops is believed. Or else it's the one
// that begins nearer in time with the same call, or that begins with an earlier one and includes
// the other.
fn explains_more(run: Run, other: Run, sailing: Sailing, calls: [Call]) -> Bool {
  if not run.overlaps(other) { return false }
  if run.visits.size != other.visits.size { return run.visits.size > other.visits.size }
  (first, rival) = (run.visits[0], other.visits[0])
  if first.call != rival.call { return run.spans(other) }
  (visit_deviation(first, run, sailing, calls), first.stop)
    < (visit_deviation(rival, other, sailing, calls), rival.stop)
}

spec fn time_off(stop: PlannedStop, left: Moment) -> Duration {
  if left < stop.due { stop.due - left } else { left - stop.due }
}

spec fn fits(stop: PlannedStop, pier: Name, left: Moment) -> Bool {
  stop.pier == pier and stop.due - 2h <= left <= stop.due + 2h
}

// Whether it's the nearest that fits of the stops before `end`, and the earlier on a tie.
spec fn is_nearest(
  chosen: Size?,
  stops: [PlannedStop],
  end: Int,
  pier: Name,
  left: Moment,
) -> Bool {
  best = chosen else return every at in 0..end { not fits(stops[at], pier, left) }
  best < end and fits(stops[best], pier, left) and every at in 0..end {
    (own, other) = (time_off(stops[best], left), time_off(stops[at], left))
    if fits(stops[at], pier, left) { own < other or (own == other and best <= at) }
  }
}

// The stop that a departure serves if a manager assigns it to this sailing, or none if it doesn't
// fit.
pub fn assigned_stop(sailing: Sailing, pier: Name, left: Moment) -> Size? {
  claim is_nearest(result, sailing.stops, sailing.stops.size - 1, pier, left)

  var nearest: Size? = none
  for at, stop in sailing.stops[..sailing.stops.size - 1] {
    if stop.pier != pier or deviation(stop, left) > max_drift { continue }
    if nearest is some(best) and deviation(sailing.stops[best], left) <= deviation(stop, left) {
      continue
    }

    nearest = at
  }

  nearest
}

// The trip from the first call has to be this sailing's to take. The run ends before any later one
// that's taken, and uses no call from `end` on.
pub fn run_from(
  first: Visit,
  end: Size,
  sailing: Sailing,
  logbook: Logbook,
  credits: Credits,
  now: Moment,
) -> Run? {
  require first.stop < sailing.stops.size and first.call < end <= logbook.calls.size

  claim if result is some(run) {
    run.visits[0] == first and goes_on(run, sailing, logbook, now)
  }

  Logbook { mmsi, calls, .. } = logbook
  stops = sailing.stops
  search = Search { stops, logbook, credits, first, end, deadline: deadline(sailing) }
  var last = first, known = Map<Visit, Size>()
  var visits: List<Visit> = [last]
  while search.best_after(last, edit known) is some(step) {
    invariant visits.first() == first and visits.last() == last and keeps_to(visits, stops, calls)

    last = step.visit
    visits.push(last)
  }

  is_open = last.stop < stops.size - 1
    and last.call == calls.size - 1
    and now <= deadline(sailing)
    and (last == first or not credits.is_taken(mmsi, last.call))

  // One pier is enough only for a boat that has just set out. On a round trip, one that's back with
  // no other stop served has turned back, or was on another line.
  is_setting_out = is_open and visits.size == 1 and last.stop == 0
  has_served_another = visits.any(visit => calls[visit.call].pier != calls[visits[0].call].pier)
  if is_setting_out or has_served_another { Run { mmsi, visits, is_open } } else { none }
}

fn is_left(stop: PlannedStop, call: Call) -> Bool {
  stop.pier == call.pier
    and call.departed is some(left)
    and left.at >= stop.due - max_early_start
    and (left.unheard_since else left.at) <= stop.due + max_late_start
}

fn is_reached(stop: PlannedStop, call: Call) -> Bool {
  stop.pier == call.pier and stop.due - max_drift <= call.arrived.at <= stop.due + max_drift
}
