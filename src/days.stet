// Sets one day's calls beside its timetable. This is worked out afresh for each request, so that a
// correction to the timetable also corrects the figures.
import time
import ./calls { Call, Logbook, Trip, is_repeat }
import ./corrections { Departure, Standing }
import ./credits { Credits, Run, Visit }
import ./fleet { Mmsi, Name }
import ./istanbul
import ./matching { Ruling, Start }
import ./outcomes { Outcome }
import ./runs
import ./setup { Setup }
import ./timetable { Sailing }

// How a day's sailings went, by that day's own matching. The only way to read one is to settle it.
pub type Draft { pub readonly day: time.Date, now: Moment, sailings: List<Outcome> }

// The days on either side are matched too, so that a trip near midnight goes to the sailing that it
// fits best.
pub fn matched_with(day: time.Date) -> List<time.Date> {
  [-1, 0, 1].filter_map(offset => day.plus_days(offset))
}

// The period whose calls `draft` needs.
pub fn period(day: time.Date) -> (Moment, Moment) {
  midnight = istanbul.midnight(day)
  (
    midnight - 24h - runs.max_drift,
    midnight + 24h + 1h * timetable.service_day_hours + runs.max_drift,
  )
}

spec fn is_canceled(sailing: Sailing, standing: Standing) -> Bool {
  standing.get((sailing.day, sailing.name)) is some(:cancel(_))
}

spec fn follows_cancellation(outcome: Outcome, standing: Standing) -> Bool {
  if is_canceled(outcome.sailing, standing) {
    outcome.is_canceled()
  } else {
    outcome.status is not :canceled
  }
}

pub fn draft(
  day: time.Date,
  setup: Setup,
  logbooks: [Logbook],
  standing: Standing,
  now: Moment,
) -> Draft {
  // A sailing is canceled exactly if that's its standing correction.
  claim every outcome in result.sailings { follows_cancellation(outcome, standing) }

  sailings = matched_with(day).flat_map(each => setup.sailings_on(each))
  var rulings = Map<Int, Ruling>(), assigned = Set<(Size, Size)>()
  for at, sailing in sailings {
    invariant every done in 0..sailings.size {
      (rulings.get(done) is some(:canceled))
        == (done < at and is_canceled(sailings[done], standing))
    }

    ruling = ruling_on(sailing, standing, setup, logbooks) else continue

    // One departure may have been assigned under each of two numbers, before both were hers.
    if ruling is :assigned(start) and not assigned.add((start.logbook, start.visit.call)) {
      continue
    }

    rulings[at] = ruling
  }

  credits = matching.assign(sailings, logbooks, now, rulings)
  var judged = List<Outcome>()
  for at, sailing in sailings {
    invariant every outcome in judged { follows_cancellation(outcome, standing) }

    if sailing.day != day { continue }
    if rulings.get(at) is some(:canceled) {
      judged.push(outcomes.canceled(sailing))
    } else if credits.runs.get(at) is some(run) {
      logbook =
        logbooks.first_where(each => each.mmsi == run.mmsi) else panic("a run comes from a logbook")
      judged.push(outcomes.of_run(sailing, run, logbook, sails_on(run, logbook, credits), now))
    } else {
      judged.push(outcomes.without_run(sailing, now))
    }
  }

  Draft { day, now, sailings: judged }
}

// Whether a sailing has her trip from the pier where this run ended, after any repeat calls.
fn sails_on(run: Run, logbook: Logbook, credits: Credits) -> Bool {
  last = run.last().call
  for at in last..logbook.calls.size {
    if at > last and not is_repeat(logbook.calls, at) { break }
    if credits.is_taken(run.mmsi, at) { return true }
  }

  false
}

fn ruling_on(sailing: Sailing, standing: Standing, setup: Setup, logbooks: [Logbook]) -> Ruling? {
  match try standing.get((sailing.day, sailing.name)) {
    :cancel(_) => :canceled
    :assign(departure) => :assigned(try start_of(sailing, departure, setup, logbooks))
    :restore => none
  }
}

// Returns none if the config has changed, so that it lacks the vessel or the departure doesn't fit.
// One that fits is always in the period of the logbooks.
fn start_of(sailing: Sailing, departure: Departure, setup: Setup, logbooks: [Logbook]) -> Start? {
  claim if result is some(start) {
    logbook = logbooks[start.logbook]
    call = logbook.calls[start.visit.call]
    setup.vessels.any(vessel => vessel.mmsi == logbook.mmsi and vessel.goes_by(departure.mmsi))
      and call.departed?.at == departure.at
      and start.visit.stop == runs.assigned_stop(sailing, call.pier, departure.at)
  }

  vessel = try setup.vessels.first_where(each => each.goes_by(departure.mmsi))
  logbook = try logbooks.find_where(each => each.mmsi == vessel.mmsi)
  calls = logbooks[logbook].calls
  call = try calls.find_last_where(each => each.departed?.at == departure.at)
  stop = try runs.assigned_stop(sailing, calls[call].pier, departure.at)
  Start { logbook, visit: Visit { stop, call } }
}

spec fn shares_a_trip(one: Outcome, others: [Outcome]) -> Bool {
  any other in others {
    any trip in one.trips { other.trips.has(trip) }
  }
}

// On a line that runs all night, each choice of a trip can force the next, so the matchings of two
// days may disagree about one. The earlier day then keeps it.
pub fn Draft.settle(self, day_before: Draft?) -> List<Outcome> {
  require day_before?.day == @day.plus_days(-1)

  // A sailing loses its run exactly if the day before has one of its trips.
  claim result.size == @sailings.size
  claim every at, drafted in @sailings {
    if day_before is some(earlier) and shares_a_trip(drafted, earlier.sailings) {
      result[at].sailing == drafted.sailing
        and result[at].vessel is none
        and result[at].trips.is_empty()
    } else {
      result[at] == drafted
    }
  }

  earlier = day_before else return @sailings
  taken = Set.of(earlier.sailings.flat_map(outcome => outcome.trips))
  @sailings.map(outcome => {
    if outcome.trips.any(trip => taken.has(trip)) {
      outcomes.without_run(outcome.sailing, @now)
    } else {
      outcome
    }
  })
}

// **One sailing for each trip,** across the replies for one day and the next.
pub proof fn no_trip_is_on_both_days(day_before: Draft?, first: Draft, second: Draft) {
  require day_before?.day == first.day.plus_days(-1) and second.day.plus_days(-1) == first.day

  claim every outcome in second.settle(first) {
    not shares_a_trip(outcome, first.settle(day_before))
  }
}

// A call, with the sailings that the vessel came and went on.
pub data MatchedCall { mmsi: Mmsi, call: Call, arrived_on: Name?, departed_on: Name? }

// Returns, in order, each day whose sailings may have begun or ended one of this day's calls. A
// boat that's laid up may have come weeks before, and may go weeks after.
pub fn reached_by_calls(day: time.Date, logbooks: [Logbook]) -> List<time.Date> {
  midnight = istanbul.midnight(day)
  overrun = 1h * (timetable.service_day_hours - 24) + runs.max_drift
  var reached = Set<time.Date>()
  for logbook in logbooks {
    for call in logbook.calls {
      if not call.overlaps(midnight, midnight + 24h) { continue }
      for at in [call.arrived.at, call.departed?.at else call.arrived.at] {
        reached.add(istanbul.date(at - overrun))
        reached.add(istanbul.date(at + runs.max_drift))
      }
    }
  }

  reached.keys().sorted()
}

// Returns the day's calls in order of arrival. `settled` has the sailings of the days that
// `reached_by_calls` gives.
pub fn matched_calls(day: time.Date, logbooks: [Logbook], settled: [Outcome]) -> List<MatchedCall> {
  // Here a call is known by the trip that leaves it.
  var arrivals = Map<Trip, Name>(), departures = Map<Trip, Name>()
  for outcome in settled {
    mmsi = outcome.vessel else continue
    for index, call in outcome.stops.filter_map(stop => stop.call) {
      onward = Trip { mmsi, from_call: call.arrived.at }
      if index > 0 { arrivals[onward] = outcome.sailing.name }
      if outcome.trips.has(onward) { departures[onward] = outcome.sailing.name }
    }
  }

  midnight = istanbul.midnight(day)
  var matched = List<MatchedCall>()
  for logbook in logbooks {
    for call in logbook.calls {
      if not call.overlaps(midnight, midnight + 24h) { continue }
      onward = Trip { mmsi: logbook.mmsi, from_call: call.arrived.at }
      matched.push(MatchedCall {
        mmsi: logbook.mmsi,
        call,
        arrived_on: arrivals.get(onward),
        departed_on: if call.departed is none { none } else { departures.get(onward) },
      })
    }
  }

  matched.sort_by(each => each.call.arrived.at)
  matched
}
