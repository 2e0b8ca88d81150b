// What boats do in a scene, as the positions that they report. Times are Istanbul's.
import time
import /src/geo { Fix, Position, Speed }
import /src/istanbul

// Scenes take place on this day, which is long over, unless they depend on the server's clock.
pub const october_5 = "2026-10-05"

// The server's clock starts just after noon on this day, which is a Monday.
pub const today = "2027-03-01"

// The piers are where the configs have them, in the units of AIS.
table place_named(name: Str) -> (Int, Int)? {
  "Kadıköy"    => (24_595_680, 17_413_800)
  "Haydarpaşa" => (24_598_020, 17_410_800)
  "Karaköy"    => (24_613_020, 17_385_000)
  "Harem"      => (24_606_000, 17_406_000)
  "Üsküdar"    => (24_616_500, 17_409_000)
  "Beşiktaş"   => (24_624_600, 17_404_500)
  "Ortaköy"    => (24_628_200, 17_415_600)
  "midway"     => (24_604_350, 17_399_400)  // Between Kadıköy and Karaköy.
  "anchorage"  => (24_623_820, 17_385_000)  // Two kilometres north of Karaköy.
  else         => none
}

pub fn position_of(place: Str, metres_north: Int = 0) -> Position {
  (latitude, longitude) = place_named(place) else panic("not a place")
  Position { latitude: latitude + metres_north * 54 / 10, longitude }
}

// Reads "08:03" or "08:03:30". The hours may run past 24, into the following days.
pub fn moment(clock: Str, day: Str = october_5) -> Moment {
  parts = clock.split(':').map(part => part.to_int() else panic("not a time"))
  midnight = istanbul.midnight(time.Date.parse(day) else panic("not a date"))
  midnight + 1h * parts[0] + 1m * parts[1] + 1s * (parts.get(2) else 0)
}

// Writes a time after midnight as `moment` reads it.
pub fn clock_of(since_midnight: Duration) -> Text {
  seconds = since_midnight.seconds()
  [seconds / 3_600, seconds / 60 % 60, seconds % 60].map(part => part.zero_pad(2)).join(":")
}

data Stay { position: Position, from: Moment, until: Moment }

// A boat's reports, one every ten seconds, from a plan such as
// "Kadıköy 07:55-08:00, Haydarpaşa 08:03, Karaköy 08:20-08:22". She lies still at each place from
// the first time until the second, and only passes a place that has one time. She goes straight to
// the next at ten knots.
//
// While she lies still, her bits repeat each minute, so the server counts one minute in three.
pub fn voyage(plan: Str, day: Str = october_5) -> List<Fix> {
  stays = plan.words().list().chunks(2).map(words => {
    (from, until) = words[1].trim_suffix(",").cut('-')
    Stay {
      position: position_of(words[0]),
      from: moment(from, day),
      until: moment(until else from, day),
    }
  })

  var fixes = List<Fix>()
  for at, stay in stays {
    fixes += going(stay.from, stay.until, stay.position, stay.position, speed: 0)
    if stays.get(at + 1) is some(next) {
      fixes += going(stay.until, next.from, stay.position, next.position, speed: 100)
    }
  }

  fixes
}

fn going(from: Moment, until: Moment, origin: Position, goal: Position, speed: Speed) -> List<Fix> {
  count = (until - from).seconds() / 10
  List.filled_by(count, step => Fix {
    at: from + 10s * step,
    position: Position {
      latitude: origin.latitude + (goal.latitude - origin.latitude) * step / count,
      longitude: origin.longitude + (goal.longitude - origin.longitude) * step / count,
    },
    speed,
  })
}

// A single report, to go between two voyages. Its speed is in tenths of a knot.
pub fn one_report(clock: Str, place: Str, speed: Speed = 0, metres_north: Int = 0) -> List<Fix> {
  [Fix { at: moment(clock), position: position_of(place, metres_north), speed }]
}

// The reports from the first time to the last, inclusive, are lost.
pub fn losing(fixes: [Fix], first: Str, last: Str) -> List<Fix> {
  fixes.filter(fix => not (moment(first) <= fix.at <= moment(last)))
}

// From the first time until the second, a swell keeps her at 1.2 knots, which is too fast to call.
pub fn in_swell(fixes: [Fix], from: Str, until: Str) -> List<Fix> {
  fixes.map(fix => if moment(from) <= fix.at < moment(until) {
    Fix { ..fix, speed: 12 }
  } else {
    fix
  })
}

pub fn delayed(fixes: [Fix], delay: Duration) -> List<Fix> {
  fixes.map(fix => Fix { ..fix, at: fix.at + delay })
}

// She makes the example's K1 at its planned pace, and leaves at this time.
pub fn k1_way(leaves: Str) -> List<Fix> {
  on_time = voyage("Kadıköy 07:55-08:00, Haydarpaşa 08:03-08:04, Karaköy 08:20-08:22")
  delayed(on_time, moment(leaves) - moment("08:00"))
}

// The two halves of that, for scenes about what she does at Haydarpaşa from 08:03.
pub fn to_haydarpasa() -> List<Fix> { voyage("Kadıköy 07:55-08:00, Haydarpaşa 08:03") }

pub fn on_to_karakoy(from: Str) -> List<Fix> { voyage("Haydarpaşa {from}, Karaköy 08:20-08:22") }

// The K1 of `noon_and_night`, on which she passes right by Haydarpaşa.
pub fn crossing() -> List<Fix> {
  voyage("Kadıköy 11:30-11:32, Haydarpaşa 11:34:40, Karaköy 11:40-11:41", today)
}

pub const crossing_calls: List<Text> = [
  "OK 3",
  "vessel pier arrived departed arrived_on departed_on",
  "Moda Kadıköy <11:30:00 11:32:00 - K1",
  "Moda Karaköy 11:40:00 - K1 -",
]

// She reports from Kadıköy every three minutes, but twice from 250 m off, first at this speed.
pub fn moored_with_strays(speed: Speed) -> List<Fix> {
  List.filled_by(9, step => Fix {
    at: moment("07:30") + 3m * step,
    position: position_of("Kadıköy", metres_north: if step is 4 | 5 { 250 } else { 0 }),
    speed: if step == 4 { speed } else { 0 },
  })
}

// The piers of `via_harem`, and a new name for each.
pub table Landing | former: Str  | current: Str {
  first           | "Kadıköy"    | "Rıhtım"
  second          | "Haydarpaşa" | "Gar"
  third           | "Harem"      | "Salacak"
  last            | "Karaköy"    | "Galata"
}

// Each takes a minute, or ten seconds to touch a pier.
pub type Move = call(Landing) | touch(Landing) | sail

// She leaves Kadıköy on K1 and makes these moves. Then she lies at anchor until K1 is over, and
// reports every three minutes.
pub fn drawn_voyage(moves: [Move]) -> List<Fix> {
  var fixes = voyage("Kadıköy 07:59-08:00") + voyage("anchorage 08:00, anchorage 08:01")
  var at = 8h + 1m
  for move in moves {
    from = clock_of(at)
    at += if move is :touch(_) { 10s } else { 1m }
    fixes += match move {
      :call(landing) | :touch(landing) => voyage("{landing.former} {from}-{clock_of(at)}")
      :sail => voyage("anchorage {from}, anchorage {clock_of(at)}")
    }
  }

  fixes + List.filled_by(48, step => one_report(clock_of(at + 3m * step), "anchorage")[0])
}
