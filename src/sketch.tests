// A short way for tests to write sailings and logbooks. Times are in minutes after `noon`.
import time
import ./calls { Call, Logbook, Timing }
import ./fleet { Mmsi }
import ./timetable { PlannedStop, Sailing }

pub const day = time.Date { year: 2027, month: 3, day: 1 }
pub const noon = Moment.from_seconds(1_803_891_600)

fn moment(minutes: Str) -> Moment { noon + 1m * (minutes.to_int() else panic("not a number")) }

// "5", or "2<5" for some time in a silence between the two.
fn timing(text: Str) -> Timing {
  (first, second) = text.cut('<')
  heard_again = second else return Timing { at: moment(first) }
  Timing { at: moment(heard_again), unheard_since: moment(first) }
}

// Each stop is a pier and a time, as in "a:0 b:10".
pub fn sailing(rostered: Mmsi, route: Str, name: Str = "s") -> Sailing {
  stops = route.words().map(word => {
    [pier, due] = word.split(':').list()[..] else panic("not a stop")
    PlannedStop { pier, due: moment(due) }
  })

  Sailing { day, name, rostered, stops }
}

// Each call is a pier, an arrival and perhaps a departure, as in "a:-5:0 b:10". A ? before the pier
// means that the boat went unheard on its way there. A boat is still heard at its last pier, but
// isn't heard after leaving it.
pub fn logbook(mmsi: Mmsi, text: Str) -> Logbook {
  calls = text.words().map(word => {
    parts = word.trim_prefix("?").split(':').list()
    Call {
      pier: parts[0],
      arrived: timing(parts[1]),
      departed: parts.get(2).map(part => timing(part)),
      follows_silence: word.starts_with("?"),
    }
  })

  Logbook {
    mmsi,
    calls,
    last_heard: calls.last().map(call => call.departed?.at else noon + 1_000h),
  }
}
