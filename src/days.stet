// Sets one day's calls beside its timetable. This is worked out afresh for each request, so that a
// correction to the timetable also corrects the figures.
import time
import ./calls { Call, Logbook }
import ./credits { Credits }
import ./fleet { Mmsi, Name }
import ./istanbul
import ./matching
import ./outcomes { Outcome }
import ./runs
import ./setup { Setup }
import ./timetable { Sailing }

// A call, with the sailings that the vessel came and went on.
pub data MatchedCall { mmsi: Mmsi, call: Call, arrived_on: Name?, departed_on: Name? }

pub data DayReport { day: time.Date, sailings: List<Outcome>, calls: List<MatchedCall> }

// The period whose calls `report` needs. The days on either side are matched too, or a trip near
// midnight could be credited to a sailing on each.
pub fn period(day: time.Date) -> (Moment, Moment) {
  midnight = istanbul.midnight(day)
  (
    midnight - 24h - runs.max_drift,
    midnight + 24h + 1h * timetable.service_day_hours + runs.max_drift,
  )
}

pub fn report(day: time.Date, setup: Setup, logbooks: [Logbook], now: Moment) -> DayReport {
  sailings =
    [-1, 0, 1].filter_map(offset => day.plus_days(offset)).flat_map(each => setup.sailings_on(each))
  credits = matching.assign(sailings, logbooks, now)
  var judged = List<Outcome>()
  for at, sailing in sailings {
    if sailing.day != day { continue }
    if credits.runs.get(at) is some(run) {
      logbook =
        logbooks.first_where(each => each.mmsi == run.mmsi) else panic("a run comes from a logbook")
      judged.push(outcomes.of_run(sailing, run, logbook, now))
    } else {
      judged.push(outcomes.without_run(sailing, now))
    }
  }

  DayReport { day, sailings: judged, calls: matched_calls(day, sailings, logbooks, credits) }
}

// In order of arrival.
fn matched_calls(
  day: time.Date,
  sailings: [Sailing],
  logbooks: [Logbook],
  credits: Credits,
) -> List<MatchedCall> {
  var arrivals = Map<(Mmsi, Int), Name>(), departures = Map<(Mmsi, Int), Name>()
  for at, run in credits.runs {
    for index, visit in run.visits {
      if index > 0 { arrivals[(run.mmsi, visit.call)] = sailings[at].name }
      if visit.call < run.end_trip() { departures[(run.mmsi, visit.call)] = sailings[at].name }
    }
  }

  midnight = istanbul.midnight(day)
  var matched = List<MatchedCall>()
  for logbook in logbooks {
    for at, call in logbook.calls {
      if not call.overlaps(midnight, midnight + 24h) { continue }
      matched.push(MatchedCall {
        mmsi: logbook.mmsi,
        call,
        arrived_on: arrivals.get((logbook.mmsi, at)),
        departed_on: if call.departed is none { none } else { departures.get((logbook.mmsi, at)) },
      })
    }
  }

  matched.sort_by(each => each.call.arrived.at)
  matched
}
