import ./corrections { Action }
import ./sketch { day, day_at, logbook, noon, sailing, settled, setup_of }

fn statuses(offset: Int, sailings: [Sailing], calls: Str) -> Text {
  settled(setup_of(sailings), [logbook(1, calls)], offset)
    .map(outcome => "{outcome.sailing.name} {outcome.status.name}")
    .join(", ")
}

test "a trip near midnight goes to the sailing that it fits best, on either day" {
  sailings = [sailing(1, "a:-715 b:-705", "first"), sailing(1, "a:715 b:725", "last")]
  expect statuses(0, sailings, "a:700:716 b:726") == "first not_seen, last completed"
  expect statuses(1, sailings, "a:700:716 b:726") == "first not_seen, last not_seen"
  expect statuses(0, sailings, "a:700:725 b:735") == "first not_seen, last not_seen"
  expect statuses(1, sailings, "a:700:725 b:735") == "first completed, last not_seen"
}

test "the day's latest sailing may end two hours late" {
  sailings = [sailing(1, "a:1020 b:1079", "night")]
  expect statuses(0, sailings, "a:1000:1020 b:1199") == "night completed"
}

test "an untimed last stop puts the later piers in doubt, if she goes on from it on another sailing" {
  setup = setup_of([sailing(1, "a:0 b:10 c:20", "out"), sailing(1, "c:25 b:35 a:45", "back")])
  (calls, mark) = each(
    ("a:-5:0 ?b:34:35 a:45", "not_seen"),
    ("a:-5:0 ?b:5<24:35 a:45", "not_seen"),
    ("a:-5:0 ?b:30:31 b:34:35 a:45", "not_seen"),
    ("a:-5:0 ?b:25:35 a:45", "skipped"),  // This stop is timed.
    ("a:-5:0 ?b:34:35 x:45", "skipped"),  // This boat goes on on no sailing.
  )
  expect settled(setup, [logbook(1, calls)])[0].stops[2].mark.name == mark
}

fn listed(logbooks: [Logbook], sailings: [Outcome] = []) -> List<Text> {
  matched_calls(day, logbooks, sailings)
    .map(each => "{each.call.pier} {each.arrived_on else "-"} {each.departed_on else "-"}")
}

test "a day lists the calls that fall in it, in order of arrival" {
  expect listed([logbook(1, "a:-800:-721 b:-720:0 d:719:730"), logbook(2, "c:5:6 e:720")])
    == ["b - -", "c - -", "d - -"]
  expect listed([logbook(1, "a:-5000"), logbook(2, "b:-800:-720")]) == ["a - -", "b - -"]
}

test "a boat that's still at a pier hasn't departed on its sailing" {
  setup = setup_of([sailing(1, "a:0 b:10 c:20")])
  logbooks = [logbook(1, "a:-5:0 b:9")]
  expect listed(logbooks, settled(setup, logbooks, now: noon + 10m)) == ["a - s", "b s -"]
}

type Lateness = Int where 44 <= it <= 50  // At 48 minutes, it fits the next sailing just as well.
type Hour = Int where 0 <= it < 96

// A boat's hourly round trips, from some hour until the end of the fourth day.
data Duty { first_hour: Hour, lateness: Lateness, missed: List<Hour> }

fn logbook_of(mmsi: Mmsi, duty: Duty) -> Logbook {
  hours = List
    .filled_by(96, hour => hour)
    .filter(hour => hour >= duty.first_hour and not duty.missed.has(hour))
  calls = hours.map(hour => {
    left = 60 * hour - 720 + duty.lateness
    "a:{left - 5}:{left} b:{left + 20}:{left + 25}"
  })

  logbook(mmsi, calls.join(" "))
}

// Vessel 1 is rostered to cross at each of 24 hours.
fn hourly_from(first_hour: Int) -> Setup {
  sailings = List.filled_by(24, at => {
    leaves = 60 * (first_hour + at) - 720
    sailing(1, "a:{leaves} b:{leaves + 20}", "s{at}")
  })

  setup_of(sailings, boats: 2)
}

fn check_days(duties: [Duty], first_hour: Int) {
  setup = hourly_from(first_hour)
  logbooks = List.filled_by(duties.size, at => logbook_of(at + 1, duties[at]))
  var departures = Set<(Mmsi, Moment)>()
  for offset in -1..=4 {
    for outcome in settled(setup, logbooks, offset) {
      if outcome.vessel is some(mmsi) and outcome.stops[0].call?.departed is some(left) {
        expect departures.add((mmsi, left.at))
      }
    }
  }
}

test "on a line that never stops, no departure is credited twice, on whatever days" (
  duties: [Duty; 2],
  runs_past_midnight: Bool,
) {
  check_days(duties, first_hour: if runs_past_midnight { 6 } else { 0 })
}

test "no departure is credited twice when every trip fits two sailings equally well" {
  check_days(
    [Duty { first_hour: each(0, 10, 30), lateness: 48, missed: [] }],
    first_hour: each(0, 6),
  )
}

test "an assigned departure is found at either end of its day's reach" {
  (leaves, left, calls) =
    each((-720, -840, "a:-5000:-840 b:-839"), (1_078, 1_198, "a:0:1198 b:1199"))
  setup = setup_of([sailing(2, "a:{leaves} b:{leaves + 1}")], boats: 2)
  standing: Standing =
    Map.of_pairs([((day, "s"), :assign(Departure { mmsi: 1, at: noon + 1m * left }))])
  logbooks = [logbook(1, calls)]
  expect settled(setup, logbooks, standing: standing)[0].status is :completed
  expect reached_by_calls(istanbul.date(noon + 1m * left), logbooks).has(day)
}

type Night = Int where 1 <= it <= 3
type NearMidnight = Int where -3 <= it <= 2  // In hours.
type Boat = Int where 1 <= it <= 2
type Shift = Int where -2 <= it <= 1  // From the sailing's hour to the departure's.

// It cancels the sailing unless it names a departure.
data Drawn { night: Night, hour: NearMidnight, departure: (Boat, Shift)? }

test "whatever is corrected around midnight, each day's replies follow it and share no trip" (
  duties: [Duty; 2],
  drawn: List<Drawn>,
  runs_past_midnight: Bool,
) {
  first_hour = if runs_past_midnight { 6 } else { 0 }
  setup = hourly_from(first_hour)
  logbooks = List.filled_by(2, at => logbook_of(at + 1, duties[at]))
  var standing: Standing = Map()
  for each in drawn {
    hour = 24 * each.night + each.hour
    key: (time.Date, Name) = (day_at((hour - first_hour) / 24), "s{(hour - first_hour) % 24}")
    (mmsi, shift) = each.departure else {
      standing[key] = :cancel("fog")
      continue
    }

    at = noon - 12h + 1h * (hour + shift) + 1m * duties[mmsi - 1].lateness
    action = Action.assign(Departure { mmsi, at })
    is_logged = logbooks[mmsi - 1].calls.any(call => call.departed?.at == at)
    if is_logged and not standing.values().has(action) { standing[key] = action }
  }

  var trips = Set<Trip>()
  for offset in 0..=3 {
    for outcome in settled(setup, logbooks, offset, standing) {
      for trip in outcome.trips { expect trips.add(trip) }
      action = standing.get((outcome.sailing.day, outcome.sailing.name))
      expect (outcome.status is :canceled) == (action is some(:cancel(_)))
      if action is some(:assign(departure)) {
        expect outcome.status is :completed and outcome.vessel == departure.mmsi
        expect outcome.stops[0].call?.departed?.at == departure.at
      }
    }
  }
}
