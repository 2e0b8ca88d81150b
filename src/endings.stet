// The ways in which a run ends: at the sailing's last pier, by turning back, or by running out of
// time or of free trips.
part of runs

// What her calls at the last pier, since the last stop that she served, mean for the run.
type Ending =
  | not_reached
  | early(margin: Duration)  // It has ended, unless the call that serves its next stop does better.
  | ended                    // She was there once she was due, and no later call could do better.

// Takes her next call, which isn't a second try, for one that serves no stop.
fn Ending.after(self, at: Size, stops: [PlannedStop], calls: [Call]) -> Ending {
  (call, last_stop) = (calls[at], stops[stops.size - 1])
  if call.pier != last_stop.pier { return self }
  if is_due_by(last_stop, call) { return :ended }

  // If she has only moored there again, it's the first call that times her arrival.
  is_timed = self is :early(_) and is_repeat(calls, at)
  if is_timed or not is_reached(last_stop, call) { return self }
  :early(deviation(last_stop, call.arrived.at))
}

// Whether the run may go on to serve this stop by this call.
fn Ending.allows(self, stop: PlannedStop, call: Call) -> Bool {
  match self {
    :not_reached => true
    :early(margin) => deviation(stop, call.arrived.at) < margin
    :ended => false
  }
}

fn is_due_by(stop: PlannedStop, call: Call) -> Bool { call.arrived.at >= stop.due }

// Whether a later run takes the sailing up again partway, after this one has reached its last stop.
// It does if she was there once she was due, or if only that call kept her from serving more.
fn is_resumed_by(
  ended: Run,
  later: Run,
  sailing: Sailing,
  calls: [Call],
  credits: Credits,
) -> Bool {
  (first, end, start) = (ended.visits[0], ended.last(), later.visits[0])
  if end.stop < sailing.stops.size - 1 or start.call <= end.call { return false }
  kept = ended.visits.find_last_where(visit => visit.stop < start.stop) else return false
  if is_due_by(sailing.stops[end.stop], calls[end.call]) { return true }

  // The two would make one run, of this one's visits as far as `kept` and then all of the later's.
  kept + 1 + later.visits.size > ended.visits.size and every at in end.call..start.call {
    not has_turned_back(first, ended.visits[kept], at, sailing.stops, calls)
      and not credits.is_taken(ended.mmsi, at)
  }
}

// Whether the call ends the run unless it serves a stop, since the boat is back where it began, or
// further back than that. Coming back to the pier that it last served doesn't, except at the
// sailing's first stop.
fn has_turned_back(
  first: Visit,
  last: Visit,
  at: Size,
  stops: [PlannedStop],
  calls: [Call],
) -> Bool {
  if last.stop > 0 and is_back(last, at, stops, calls) { return false }
  pier = calls[at].pier
  pier == stops[first.stop].pier
    or (has_pier(stops[..first.stop], pier) and not has_pier(stops[first.stop..], pier))
}

// Whether the boat is back at the pier that it last served, and has been at no other of the route.
fn is_back(last: Visit, at: Size, stops: [PlannedStop], calls: [Call]) -> Bool {
  pier = stops[last.stop].pier
  calls[at].pier == pier
    and calls[last.call + 1..at].all(call => call.pier == pier or not has_pier(stops, call.pier))
}

// Whether the call is too late for the sailing, or the trip to it is another's.
fn Search.is_out_of_reach(self, at: Size) -> Bool {
  @logbook.calls[at].arrived.at > @deadline
    or (at - 1 > @first.call and @credits.is_taken(@logbook.mmsi, at - 1))
}
