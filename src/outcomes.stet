// Says how a sailing went, stop by stop.
import ./calls { Call, Logbook, Timing, Trip }
import ./credits { Run, Visit }
import ./fleet { Mmsi, Name }
import ./runs
import ./timetable { PlannedStop, Sailing }

const max_early = 1m
const max_late = 5m

// A boat that goes unheard on a leg, and loses more than this, may have made other trips meanwhile.
const max_unheard_loss = 15m

pub type Status =
  | completed  // A boat ran it from its first pier to its last, though it may have skipped others.
  | partial    // A boat ran it, but not from its first pier, or not to its last.
  | not_seen   // No boat was heard to run it.
  | running
  | pending
  | canceled  // By a manager.

pub type Mark =
  | on_time
  | early
  | late
  | untimed   // The boat called, but hasn't left yet, or a silence puts the time in doubt.
  | skipped   // The boat was heard all the way, and was never slow here.
  | not_seen  // A call may have been missed, or was too late or out of order to be matched.
  | pending
  | canceled

pub data StopOutcome {
  planned: PlannedStop,
  mark: Mark,
  call: Call? = none,
  delay: Duration? = none,
}

pub data Outcome {
  sailing: Sailing,
  status: Status,
  vessel: Mmsi?,
  stops: List<StopOutcome>,
  trips: List<Trip> = [],  // The ones that are credited to it.
}

pub fn Outcome.is_substituted(self) -> Bool { @vessel is some(mmsi) and mmsi != @sailing.rostered }

pub fn without_run(sailing: Sailing, now: Moment) -> Outcome {
  // No pier is skipped by a boat that nobody heard.
  claim every stop in result.stops { stop.mark is :not_seen | :pending and stop.call is none }
  claim result.sailing == sailing and result.vessel is none and result.trips.is_empty()
  claim result.status is :not_seen | :pending

  is_over = now > runs.deadline(sailing)
  stops = sailing.stops.map(planned => StopOutcome {
    planned,
    mark: if is_over { :not_seen } else { :pending },
  })

  Outcome { sailing, status: if is_over { :not_seen } else { :pending }, vessel: none, stops }
}

pub spec fn Outcome.is_canceled(self) -> Bool {
  @status is :canceled
    and @vessel is none
    and @trips.is_empty()
    and @stops.size == @sailing.stops.size
    and every stop in @stops { stop.mark is :canceled }
}

pub fn canceled(sailing: Sailing) -> Outcome {
  claim result.sailing == sailing and result.is_canceled()

  stops = sailing.stops.map(planned => StopOutcome { planned, mark: :canceled })
  Outcome { sailing, status: :canceled, vessel: none, stops }
}

// Whether the boat went unheard, or was heard slow at the pier, on its way to this call.
spec fn has_doubt_before(call: Call, pier: Name) -> Bool {
  call.went_unheard or call.slowed_at.has(pier)
}

// The same from leaving one call to reaching a later one, with any extra calls between them.
spec fn has_doubt_between(calls: [Call], from: Int, to: Int, pier: Name) -> Bool {
  any at in 0..calls.size {
    from < at <= to
      and (has_doubt_before(calls[at], pier) or (at - 1 > from and calls[at].strayed_to.has(pier)))
  }
}

// The same from leaving a call to reaching the next. A boat with no next call also has to have been
// heard after the sailing's deadline.
spec fn has_doubt_after(logbook: Logbook, at: Int, pier: Name, deadline: Moment) -> Bool {
  if logbook.calls.get(at + 1) is some(next) { return has_doubt_before(next, pier) }
  is_heard_out = logbook.last_heard is some(heard) and heard > deadline
  not is_heard_out or logbook.went_unheard or logbook.slowed_at.has(pier)
}

// Whether a call that serves no stop had the boat at this one's pier, at any time from when it was
// due until the boat reached the last stop that it served.
spec fn has_spare_call(stop: PlannedStop, run: Run, calls: [Call]) -> Bool {
  reached = calls[run.last().call].arrived.at
  any at, call in calls {
    call.pier == stop.pier
      and (every visit in run.visits { visit.call != at })
      and max(call.arrived.at, stop.due) <= min(call.departed?.at else reached, reached)
  }
}

spec fn missed(stop: PlannedStop, run: Run, calls: [Call], has_doubt: Bool) -> Mark {
  if has_doubt or has_spare_call(stop, run, calls) { :not_seen } else { :skipped }
}

// Whether the boat went unheard between serving these two stops, and took over 15 minutes longer
// than the timetable allows.
spec fn is_long_and_unheard(from: Visit, to: Visit, sailing: Sailing, calls: [Call]) -> Bool {
  (any at in from.call + 1..=to.call { calls[at].went_unheard })
    and calls[from.call].departed is some(left)
    and calls[to.call].arrived.at - left.at
      > sailing.stops[to.stop].due - sailing.stops[from.stop].due + 15m
}

// A time that nobody heard is held neither for the boat nor against it.
spec fn is_judged_by(stop: StopOutcome, timing: Timing?, is_arrival: Bool) -> Bool {
  if timing is some(known) and known.unheard_since is none {
    delay = known.at - stop.planned.due
    stop.delay == delay
      and stop.mark
        == if delay > 5m { :late } else if delay >= -1m or is_arrival { :on_time } else { :early }
  } else {
    stop.delay is none and stop.mark is :untimed
  }
}

// `sails_on` says that the boat left the last pier that it served on another sailing.
pub fn of_run(
  sailing: Sailing,
  run: Run,
  logbook: Logbook,
  sails_on: Bool,
  now: Moment,
) -> Outcome {
  require run.last().stop < sailing.stops.size and run.last().call < logbook.calls.size

  claim result.sailing == sailing and result.vessel == run.mmsi
  claim result.stops.size == sailing.stops.size
  claim every at, planned in sailing.stops { result.stops[at].planned == planned }

  // **Skipping.** A stop with no call is skipped exactly if the boat has no spare call there, and
  // nothing on that part of the way puts it in doubt: before the first stop that was served,
  // between two, or after the last.
  claim every at in 0..run.visits[0].stop {
    has_doubt = has_doubt_before(logbook.calls[run.visits[0].call], sailing.stops[at].pier)
    result.stops[at].mark == missed(sailing.stops[at], run, logbook.calls, has_doubt)
  }

  claim every next in 1..run.visits.size {
    (from, to) = (run.visits[next - 1], run.visits[next])
    every at in from.stop + 1..to.stop {
      has_doubt = has_doubt_between(logbook.calls, from.call, to.call, sailing.stops[at].pier)
      result.stops[at].mark == missed(sailing.stops[at], run, logbook.calls, has_doubt)
    }
  }

  claim every at in run.last().stop + 1..sailing.stops.size {
    deadline = sailing.stops[sailing.stops.size - 1].due + 2h
    has_doubt = has_doubt_after(logbook, run.last().call, sailing.stops[at].pier, deadline)
      or (sails_on and result.stops[run.last().stop].mark is :untimed)
    result.stops[at].mark
      == if now <= deadline {
        :pending
      } else {
        missed(sailing.stops[at], run, logbook.calls, has_doubt)
      }
  }

  // **Delays.** A stop that was served is judged by its call's departure, or where the run has
  // ended, by its arrival. After a long leg with a silence in it, none is judged.
  claim every index, visit in run.visits {
    (stop, call) = (result.stops[visit.stop], logbook.calls[visit.call])
    is_end = index == run.visits.size - 1 and not run.is_open
    follows_long_unheard_leg = any leg in 0..index {
      is_long_and_unheard(run.visits[leg], run.visits[leg + 1], sailing, logbook.calls)
    }

    stop.call == call
      and if follows_long_unheard_leg {
        stop.delay is none and stop.mark is :untimed
      } else {
        is_judged_by(stop, if is_end { call.arrived } else { call.departed }, is_end)
      }
  }

  claim every at, stop in result.stops {
    if not run.visits.any(visit => visit.stop == at) { stop.call is none and stop.delay is none }
  }

  // Its trips leave from each call of the run but the last, and from that too while it's open.
  claim result.trips.size == run.last().call - run.visits[0].call + if run.is_open { 1 } else { 0 }
  claim every index, trip in result.trips {
    trip.mmsi == run.mmsi and trip.from_call == logbook.calls[run.visits[0].call + index].arrived.at
  }

  claim result.status is not :canceled
  claim (result.status is :completed)
    == (run.visits[0].stop == 0 and run.last().stop == sailing.stops.size - 1)

  is_over = now > runs.deadline(sailing)
  untimed_from = end_of_long_unheard_leg(sailing, run, logbook.calls)

  // The silence may have hidden the rest of the sailing, and this call be on her way back.
  may_have_turned =
    sails_on and visited(run.last(), sailing, run, logbook.calls, untimed_from).mark is :untimed
  stops = List.filled_by(sailing.stops.size, at => {
    planned = sailing.stops[at]
    if run.visits.first_where(visit => visit.stop == at) is some(visit) {
      return visited(visit, sailing, run, logbook.calls, untimed_from)
    }

    mark: Mark = if at > run.last().stop and not is_over {
      :pending
    } else if at > run.last().stop and may_have_turned {
      :not_seen
    } else if may_have_called(at, sailing, run, logbook)
        or has_called(planned, run, logbook.calls) {
      :not_seen
    } else {
      :skipped
    }

    StopOutcome { planned, mark }
  })

  status: Status = if run.last().stop < sailing.stops.size - 1 {
    if is_over { :partial } else { :running }
  } else {
    if run.visits[0].stop == 0 { :completed } else { :partial }
  }

  trips = logbook.calls[run.first_trip()..run.end_trip()].map(call => Trip {
    mmsi: run.mmsi,
    from_call: call.arrived.at,
  })

  Outcome { sailing, status, vessel: run.mmsi, stops, trips }
}

// The stop that ends the first leg on which the boat went unheard under way and lost much time.
// From there on, she may have been on a later sailing.
fn end_of_long_unheard_leg(sailing: Sailing, run: Run, calls: [Call]) -> Size? {
  require run.last().stop < sailing.stops.size and run.last().call < calls.size

  claim every leg in 0..run.visits.size - 1 {
    if is_long_and_unheard(run.visits[leg], run.visits[leg + 1], sailing, calls) {
      result is some(first) and first <= run.visits[leg + 1].stop
    }
  }

  claim if result is some(first) {
    any leg in 0..run.visits.size - 1 {
      first == run.visits[leg + 1].stop
        and is_long_and_unheard(run.visits[leg], run.visits[leg + 1], sailing, calls)
    }
  }

  for leg in 0..run.visits.size - 1 {
    (from, to) = (run.visits[leg], run.visits[leg + 1])
    if not calls[from.call + 1..=to.call].any(call => call.went_unheard) { continue }
    left = calls[from.call].departed else panic("only a vessel's latest call has no departure")
    planned = sailing.stops[to.stop].due - sailing.stops[from.stop].due
    if calls[to.call].arrived.at - left.at > planned + max_unheard_loss { return to.stop }
  }

  none
}

fn visited(
  visit: Visit,
  sailing: Sailing,
  run: Run,
  calls: [Call],
  untimed_from: Size?,
) -> StopOutcome {
  (planned, call) = (sailing.stops[visit.stop], calls[visit.call])
  if untimed_from is some(first) and visit.stop >= first {
    return StopOutcome { planned, mark: :untimed, call }
  }

  served(planned, call, is_end: visit == run.last() and not run.is_open)
}

// A stop is timed by its departure, except where the run ends.
fn served(planned: PlannedStop, call: Call, is_end: Bool) -> StopOutcome {
  timing: Timing? = if is_end { call.arrived } else { call.departed }
  if timing is some(known) and known.unheard_since is none {
    delay = known.at - planned.due
    return StopOutcome { planned, mark: mark_for(delay, is_end), call, delay }
  }

  StopOutcome { planned, mark: :untimed, call }
}

// Nobody is left behind by a boat that arrives early.
fn mark_for(delay: Duration, is_arrival: Bool) -> Mark {
  if delay > max_late { return :late }
  if delay < -max_early and not is_arrival { :early } else { :on_time }
}

// Whether the boat went unheard, or was heard slow at the pier, on the part of its way where it
// would have made this stop.
fn may_have_called(stop: Size, sailing: Sailing, run: Run, logbook: Logbook) -> Bool {
  (pier, calls) = (sailing.stops[stop].pier, logbook.calls)
  before = run.visits.last_where(visit => visit.stop < stop)
    else return logbook.may_hide_call(pier, run.visits[0].call)
  if run.visits.first_where(visit => visit.stop > stop) is some(after) {
    // This way includes the time that it spent at any extra calls.
    return (any at in before.call + 1..=after.call { logbook.may_hide_call(pier, at) })
      or calls[before.call + 2..=after.call].any(call => call.strayed_to.has(pier))
  }

  // With no next call, she also has to have been heard until the sailing was over.
  last_heard = logbook.last_heard else panic("a vessel that has called was heard")
  is_cut_off = before.call == calls.size - 1 and last_heard <= runs.deadline(sailing)
  is_cut_off or logbook.may_hide_call(pier, before.call + 1)
}

// Whether the boat was at this stop's pier, between its due time and the run's last arrival, in a
// call that the matching left over.
fn has_called(stop: PlannedStop, run: Run, calls: [Call]) -> Bool {
  claim result == has_spare_call(stop, run, calls)

  reached = calls[run.last().call].arrived.at
  for at, call in calls {
    if call.pier != stop.pier or run.visits.any(visit => visit.call == at) { continue }
    from = max(call.arrived.at, stop.due)
    if from <= reached and from <= (call.departed?.at else from) { return true }
  }

  false
}
