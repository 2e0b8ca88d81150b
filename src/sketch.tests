// A short way for tests to write sailings and logbooks, and to settle a day from them. Times are in
// minutes after `noon`.
import time
import ./calls { Call, Logbook, Timing }
import ./corrections { Standing }
import ./days { Draft }
import ./fleet { Mmsi, Vessel }
import ./geo { Position }
import ./istanbul
import ./outcomes { Outcome }
import ./piers { Pier }
import ./setup { Setup }
import ./timetable { PlannedStop, Sailing, Service, ServiceTime, Stop }

// A scene's clock starts just after this noon, which is Istanbul's.
pub const day = time.Date { year: 2027, month: 3, day: 1 }
pub const noon = istanbul.midnight(day) + 12h
pub const far_future = noon + 1_000h

fn moment(minutes: Str) -> Moment { noon + 1m * (minutes.to_int() else panic("not a number")) }

// "5", or "2<5" for some time in a silence between the two.
fn timing(text: Str) -> Timing {
  (first, second) = text.cut('<')
  heard_again = second else return Timing { at: moment(first) }
  Timing { at: moment(heard_again), unheard_since: moment(first) }
}

// Each stop is a pier and a time, as in "a:0 b:10".
pub fn sailing(rostered: Mmsi, route: Str, name: Str = "s") -> Sailing {
  stops = route.words().map(word => {
    [pier, due] = word.split(':').list()[..] else panic("not a stop")
    PlannedStop { pier, due: moment(due) }
  })

  Sailing { day, name, rostered, stops }
}

// Each call is a pier, an arrival and perhaps a departure, as in "a:-5:0 b:10". A ? before the pier
// means that the boat went unheard on its way there. A boat is still heard at its last pier, but
// isn't heard after leaving it.
pub fn logbook(mmsi: Mmsi, text: Str) -> Logbook {
  calls = text.words().map(word => {
    parts = word.trim_prefix("?").split(':').list()
    Call {
      pier: parts[0],
      arrived: timing(parts[1]),
      departed: parts.get(2).map(part => timing(part)),
      went_unheard: word.starts_with("?"),
    }
  })

  Logbook { mmsi, calls, last_heard: calls.last().map(call => call.departed?.at else far_future) }
}

// Places lie on a line that runs north. A boat may sway a few units east of it, so that no report
// repeats the bits of another.
pub fn along(metres: Int, sway: Int = 0) -> Position {
  Position { latitude: 24_600_000 + metres * 600_000 / 111_195, longitude: 17_400_000 + sway }
}

// A pier on that line, with a radius of 100 m.
pub fn pier_along(name: Str, metres: Int) -> Pier {
  Pier { name, latitude: 41.0 + F64(metres) / 111_195.0, longitude: 29.0 }
}

// A config in which these sailings run every day. Its boats are numbered from 1.
pub fn setup_of(sailings: [Sailing], boats: Size = 1, piers: [Pier] = []) -> Setup {
  Setup {
    receivers: [],
    vessels: List.filled_by(boats, at => Vessel { name: "boat{at + 1}", mmsi: at + 1 }),
    piers,
    timetable: sailings.map(each => daily(each)),
  }
}

fn daily(planned: Sailing) -> Service {
  stops = planned.stops.map(stop => Stop {
    pier: stop.pier,
    time: ServiceTime { minutes: (stop.due - istanbul.midnight(day)).seconds() / 60 },
  })

  Service { name: planned.name, vessel: "boat{planned.rostered}", stops }
}

pub fn day_at(offset: Int) -> time.Date { day.plus_days(offset) else panic("it's near 2027") }

// What managers read of a day's sailings, which are over unless `now` says otherwise.
pub fn settled(
  setup: Setup,
  logbooks: [Logbook],
  offset: Int = 0,
  standing: Standing = Map(),
  now: Moment = far_future,
) -> List<Outcome> {
  day_before = draft_on(day_at(offset - 1), setup, logbooks, standing, now)
  draft_on(day_at(offset), setup, logbooks, standing, now).settle(day_before)
}

// Each draft sees only the calls of its own period, as it does in the server.
fn draft_on(
  date: time.Date,
  setup: Setup,
  logbooks: [Logbook],
  standing: Standing,
  now: Moment,
) -> Draft {
  (from, until) = days.period(date)
  seen = logbooks.map(whole => Logbook { ..whole, calls: around(whole.calls, from, until) })
  days.draft(date, setup, seen, standing, now)
}

// The calls that began in the period, and the nearest on either side.
pub fn around(calls: [Call], from: Moment, until: Moment) -> List<Call> {
  first = max(calls.count(call => call.arrived.at < from) - 1, 0)
  end = min(calls.count(call => call.arrived.at < until) + 1, calls.size)
  copy calls[first..end]
}
