import ./calls { Call, Timing }
import ./sketch { logbook, noon, sailing }
import ./timetable { PlannedStop }

// For each sailing, the vessel that ran it and the calls that it made.
fn matched(
  sailings: [Sailing],
  logbooks: [Logbook],
  now: Moment = noon + 24h,
  rulings: [(Int, Ruling)] = [],
) -> List<Text> {
  credits = assign(sailings, logbooks, now, Map.of_pairs(rulings))
  List.filled_by(sailings.size, at => {
    run = credits.runs.get(at) else return "-"
    "{run.mmsi}: {run.visits.map(visit => visit.call)}"
  })
}

test "the call that ends one sailing begins the next" {
  expect matched(
    [sailing(1, "a:0 b:10"), sailing(1, "b:15 a:25")],
    [logbook(1, "a:-5:0 b:10:15 a:25")],
  ) == ["1: [0, 1]", "1: [1, 2]"]
}

test "a spare boat covers for one that stays at the pier" {
  expect matched([sailing(1, "a:0 b:10")], [logbook(1, "a:-5"), logbook(2, "a:-5:4 b:14")])
    == ["2: [0, 1]"]
}

test "a spare that joins partway is found, and a tie between spares goes to the first" {
  spares = [logbook(2, "x:-5:0 y:9"), logbook(3, "b:5:10 c:20"), logbook(4, "a:-5:0 b:10")]
  expect matched([sailing(1, "a:0 b:10 c:20")], spares) == ["3: [0, 1]"]
}

test "a late boat keeps its sailing, unless another fits over ten minutes better" {
  spare = logbook(2, "a:-5:0 b:10")
  expect matched([sailing(1, "a:0 b:10")], [logbook(1, "a:-5:9 b:19"), spare]) == ["1: [0, 1]"]
  expect matched([sailing(1, "a:0 b:10")], [logbook(1, "a:-5:11 b:21"), spare]) == ["2: [0, 1]"]
}

test "a boat on its own sailing doesn't also cover one that was canceled" {
  expect matched([sailing(2, "a:0 b:10"), sailing(1, "a:5 b:15")], [logbook(1, "a:-5:5 b:15")])
    == ["-", "1: [0, 1]"]
}

test "two boats that swap duties are each other's substitutes" {
  expect matched(
    [sailing(1, "a:0 b:10"), sailing(2, "a:15 b:25")],
    [logbook(1, "a:-5:15 b:25"), logbook(2, "a:-5:0 b:10")],
  ) == ["2: [0, 1]", "1: [0, 1]"]
}

test "two boats that swap round trips from one pier are each other's substitutes" {
  expect matched(
    [sailing(1, "a:0 b:10 a:20"), sailing(2, "a:0 c:10 a:20")],
    [logbook(1, "a:-5:0 c:9:10 a:20"), logbook(2, "a:-5:0 b:9:10 a:20")],
  ) == ["2: [0, 1, 2]", "1: [0, 1, 2]"]
}

test "a shuttle that's late all day isn't taken to be early for the next sailing" {
  expect matched(
    [sailing(1, "a:0 b:8"), sailing(1, "a:20 b:28"), sailing(1, "a:40 b:48")],
    [logbook(1, "a:0:13 b:21:23 a:31:33 b:41:43 a:51:53 b:61")],
  ) == ["1: [0, 1]", "1: [2, 3]", "1: [4, 5]"]
}

test "a shuttle that drops one round is on time for the others" {
  expect matched(
    [sailing(1, "a:0 b:8"), sailing(1, "a:20 b:28"), sailing(1, "a:40 b:48")],
    [logbook(1, "a:-5:0 b:8:10 a:18:40 b:48")],
  ) == ["1: [0, 1]", "-", "1: [2, 3]"]
}

test "a sailing of several laps isn't cut short by the laps before it" {
  expect matched(
    [sailing(1, "c:0 a:2 c:4 a:6"), sailing(1, "a:6 c:8 a:10 c:12")],
    [logbook(1, "c:-1:0 a:1:2 c:3:4 a:5:6 c:7:8 a:9:10 c:11")],
  ) == ["1: [0, 1, 2, 3]", "1: [3, 4, 5, 6]"]
}

test "a late long sailing isn't broken up to cover a short one" {
  expect matched(
    [sailing(1, "a:0 b:10 c:20 d:30"), sailing(2, "b:25 c:35")],
    [logbook(1, "a:0:15 b:24:25 c:34:35 d:45")],
  ) == ["1: [0, 1, 2, 3]", "-"]
}

test "a canceled long sailing doesn't take a boat's own short ones" {
  expect matched(
    [sailing(2, "a:0 b:10 c:20"), sailing(1, "a:0 b:10"), sailing(1, "b:10 c:20")],
    [logbook(1, "a:-5:0 b:9:10 c:20")],
  ) == ["-", "1: [0, 1]", "1: [1, 2]"]
}

test "a boat's own sailing goes before another's that she fits only with an extra call or a missed stop" {
  route = each("a:20 c:40", "a:20 b:30 x:35 c:40", "x:10 a:20 b:30 c:40")
  expect matched(
    [sailing(2, route), sailing(1, "a:0 b:10"), sailing(1, "b:10 c:20")],
    [logbook(1, "a:0:20 b:29:30 c:40")],
  ) == ["-", "1: [0, 1]", "1: [1, 2]"]
}

test "a rough fit with another boat's sailing doesn't get her trips, even if her own are misread" {
  expect matched(
    [sailing(2, "b:10 c:13"), sailing(1, "a:1 b:4 a:7"), sailing(1, "a:8 c:11 b:14")],
    [logbook(1, "a:5:11 b:13:14 a:17:18 c:20:21 b:24")],
  )[0] == "-"
}

test "a rough fit doesn't get her own sailing's trips, though that fits an earlier, taken trip as well" {
  expect matched(
    [sailing(1, "a:1 b:16"), sailing(1, "a:31 b:34"), sailing(2, "a:55 c:58 b:61")],
    [logbook(1, "a:19:25 b:40:42 a:46:55 b:58")],
  ) == ["1: [0, 1]", "1: [2, 3]", "-"]
}

test "a repeat call at one pier doesn't make a fit with another boat's sailing rough" {
  expect matched(
    [sailing(2, "a:20 b:30 c:40"), sailing(1, "a:0 b:10 c:20")],
    [logbook(1, "a:0:20 b:27:28 b:29:30 c:40")],
  ) == ["1: [0, 1, 3]", "-"]
}

test "a rough fit with another boat's sailing gets her trips if a substitute ran her own" {
  expect matched(
    [sailing(2, "a:30 b:40 c:50"), sailing(1, "a:0 c:20")],
    [logbook(1, "a:0:30 c:50"), logbook(2, "a:-5:0 c:20")],
  ) == ["1: [0, 1]", "2: [0, 1]"]
}

test "a boat that skips a pier doesn't serve it by the next sailings of her duty, or of one she covers" {
  rostered = each(1, 2)
  expect matched(
    [
      sailing(rostered, "a:0 b:10 c:20"),
      sailing(rostered, "c:25 b:35"),
      sailing(rostered, "b:40 c:50"),
    ],
    [logbook(1, "a:-5:0 c:20:26 b:36:41 c:51")],
  ) == ["1: [0, 1]", "1: [1, 2]", "1: [2, 3]"]
}

test "a departure that nobody heard goes to the sailing that its arrival fits" {
  expect matched(
    [sailing(1, "a:0 b:10"), sailing(1, "a:30 b:40")],
    [logbook(1, "a:-600:-500<39 ?b:-500<39")],
  ) == ["-", "1: [0, 1]"]
}

test "a boat that has just left is on one sailing only" {
  expect matched(
    [sailing(1, "a:-20 b:-10"), sailing(1, "a:0 c:10")],
    [logbook(1, "a:-25:1")],
    noon + 3m,
  ) == ["-", "1: [0]"]
}

test "a long sailing that a manager canceled doesn't hold its boat back from a short one" {
  sailings = [sailing(1, "a:0 b:10 c:20"), sailing(2, "b:40 c:50")]
  logbooks = [logbook(1, "a:0:30 b:39:40 c:50"), logbook(3, "b:39:45 c:55")]
  expect matched(sailings, logbooks, rulings: [(0, :canceled)]) == ["-", "1: [1, 2]"]
}

// The first logbook's departure from this call began the sailing, at this stop.
fn begun_by(call: Size, stop: Size = 0) -> Ruling {
  :assigned(Start { logbook: 0, visit: Visit { stop, call } })
}

test "an assigned sailing gets all its trips, though others fit them better" {
  expect matched(
    [sailing(1, "a:90 b:100"), sailing(1, "b:100 c:110"), sailing(2, "a:0 b:10 c:20")],
    [logbook(1, "a:0:90 b:99:100 c:110"), logbook(2, "a:-5:0 b:9:10 c:20")],
    rulings: [(2, begun_by(0))],
  ) == ["-", "-", "1: [0, 1, 2]"]
}

test "an assigned run stops short of her later sailing that it would reach into" {
  expect matched(
    [sailing(1, "a:0 b:10 c:20"), sailing(1, "d:35 c:45")],
    [logbook(1, "a:-5:0 b:9:10 d:30:35 c:45")],
    rulings: [(0, begun_by(0))],
  ) == ["1: [0, 1]", "1: [2, 3]"]
}

test "a boat that's assigned another's sailing keeps her own later one only across an outage" {
  (calls, covered, own) =
    each(("a:-5:0 x:40:45 b:60", "1: [0, 2]", "-"), ("a:-5:0 ?x:40:45 b:60", "-", "1: [1, 2]"))
  sailings = [sailing(2, "a:0 b:20"), sailing(1, "x:45 b:60")]
  expect matched(sailings, [logbook(1, calls)], rulings: [(0, begun_by(0))]) == [covered, own]
}

test "an assigned run ends at the boat's next assigned departure, even one that leads nowhere" {
  (route, second_run) = each(("b:10 c:20", "1: [1, 2]"), ("b:10 d:20", "-"))
  expect matched(
    [sailing(1, "a:0 b:10 c:20"), sailing(2, route)],
    [logbook(1, "a:-5:0 b:9:10 c:20")],
    rulings: [(0, begun_by(0)), (1, begun_by(1))],
  ) == ["1: [0, 1]", second_run]
}

test "if an assigned boat serves no second pier, no other gets the sailing and no other sailing her trip" {
  expect matched(
    [sailing(2, "a:0 b:10"), sailing(1, "a:0 c:10"), sailing(1, "c:15 a:25")],
    [logbook(1, "a:-5:0 c:10:15 a:25"), logbook(2, "a:-5:0 b:10")],
    rulings: [(0, begun_by(0))],
  ) == ["-", "-", "1: [1, 2]"]
}

test "a boat that has just left on an assigned departure is running that sailing" {
  expect matched(
    [sailing(1, "a:0 b:10"), sailing(2, "a:100 c:110")],
    [logbook(1, "a:-5:0")],
    noon + 3m,
    [(1, begun_by(0))],
  ) == ["-", "1: [0]"]
}

type Place = a | b | c | d
type Boat = Int where 1 <= it <= 2
type Interval = Int where 1 <= it <= 20
type Legs = Int where 1 <= it <= 5

// Lays the steps end to end from noon, without repeating a pier.
fn stops_of(steps: [(Place, Interval)]) -> List<PlannedStop> {
  var stops = List<PlannedStop>(), due = noon
  for (place, interval) in steps {
    due = due + 1m * (interval + 1)
    if stops.last() is some(last) and last.pier == place.name { continue }
    stops.push(PlannedStop { pier: place.name, due })
  }

  stops
}

// The logbook of a boat that leaves each stop exactly when it's due, and stays at the last.
fn keeping_to(mmsi: Mmsi, stops: [PlannedStop]) -> Logbook {
  calls = List.filled_by(stops.size, at => Call {
    pier: stops[at].pier,
    arrived: Timing { at: stops[at].due - 1m },
    departed: if at < stops.size - 1 { Timing { at: stops[at].due } } else { none },
  })

  Logbook { mmsi, calls, last_heard: stops.last()?.due }
}

test "a fleet that keeps to its timetable has every sailing whole, by its own boat" (
  first: List<(Place, Interval)>,
  second: List<(Place, Interval)>,
  length: Legs,
) {
  var sailings = List<Sailing>(), logbooks = List<Logbook>()
  for (mmsi, duty) in [(1, stops_of(first)), (2, stops_of(second))] {
    logbooks.push(keeping_to(mmsi, duty))
    for at in 0..duty.size - length by length {
      sailings.push(Sailing {
        day: sketch.day,
        name: "s",
        rostered: mmsi,
        stops: duty[at..=at + length],
      })
    }
  }

  credits = assign(sailings, logbooks, noon + 1000h)
  for at, planned in sailings {
    expect credits.runs.get(at) is some(run)
      and run.mmsi == planned.rostered
      and run.visits.size == planned.stops.size
  }
}

test "whatever the boats do, runs follow their routes and no departure is used twice" (
  routes: List<(Boat, [(Place, Interval); 3])>,
  first: List<(Place, Interval)>,
  second: List<(Place, Interval)>,
  minutes: u8,
) {
  sailings = routes.filter_map(((rostered, steps)) => {
    stops = stops_of(steps)
    if stops.size < 2 { none } else { Sailing { day: sketch.day, name: "s", rostered, stops } }
  })

  logbooks = [keeping_to(1, stops_of(first)), keeping_to(2, stops_of(second))]
  var departures = Set<(Mmsi, Int)>()
  for at, run in assign(sailings, logbooks, noon + 1m * minutes).runs {
    for index, visit in run.visits {
      expect logbooks[run.mmsi - 1].calls[visit.call].pier == sailings[at].stops[visit.stop].pier
      if run.visits.get(index + 1) is some(next) {
        expect visit.stop < next.stop and visit.call < next.call
        expect departures.add((run.mmsi, visit.call))
      }
    }
  }
}

type Lateness = Int where 0 <= it <= 60
type Away = Int where 1 <= it <= 8

// What a boat does on leaving a stop, before it goes on to the next.
type Detour = straight | off_route | second_try(Away)

// The calls of a boat that makes every stop, as `logbook` reads them.
fn making_every_stop(stops: [PlannedStop], lateness: Lateness, detours: [Detour]) -> Text {
  var calls = "", delay: Int = lateness
  for at, stop in stops {
    leaves = (stop.due - noon).seconds() / 60 + delay
    call = " {stop.pier}:{leaves}:{leaves}"
    match detours[at] {
      :straight => calls += call
      :off_route => calls += "{call} x:{leaves + 1}:{leaves + 1}"
      :second_try(away) if at == 0 => calls += " {stop.pier}:-30:{leaves - away}{call}"
      :second_try(away) => {
        calls += "{call} {stop.pier}:{leaves + away}:{leaves + away}"
        delay += away
      }
    }
  }

  calls
}

test "a boat that makes every stop is credited with them all, whatever its route and detours" (
  steps: [(Place, Interval); 7],
  lateness: Lateness,
  drawn: [Detour; 7],
) {
  stops = stops_of(steps)
  if stops.size < 2 { return }

  // Where the route next comes to a pier as its last stop, only a quick second try can be told from
  // the boat's having finished.
  detours: List<Detour> = List.filled_by(stops.size, at => {
    is_ending =
      stops[at + 1..].find_where(stop => stop.pier == stops[at].pier) == stops.size - at - 2
    if at > 0 and is_ending and drawn[at] is :second_try(_) { :second_try(1) } else { drawn[at] }
  })

  planned = Sailing { day: sketch.day, name: "s", rostered: 1, stops }
  credits = assign([planned], [logbook(1, making_every_stop(stops, lateness, detours))], noon + 24h)
  expect credits.runs.get(0)?.visits.size == stops.size
}

test "a boat runs a sailing from end to end, whichever piers it takes between, in any order" (
  drawn: List<Place>,
  lateness: Lateness,
) {
  var piers: List<Text> = ["first"]
  for place in drawn { piers.push_unique(place.name) }
  piers.push("last")
  calls = List.filled_by(piers.size, at => {
    leaves = lateness + 10 * at
    "{piers[at]}:{leaves - 1}:{leaves}"
  })

  planned = sailing(1, "first:0 a:10 b:20 c:30 d:40 last:50")
  expect assign([planned], [logbook(1, calls.join(" "))], noon + 24h).runs.get(0) is some(run)
    and run.visits[0].stop == 0
    and run.last().stop == 5
}

type Back = Int where 0 <= it <= 3

test "a boat that makes every stop is credited with just those calls, wherever she puts back to" (
  steps_back: [List<Back>; 5],
  lateness: Lateness,
) {
  piers = ["first", "a", "b", "c", "d", "last"]
  var made = List<Text>(), served = List<Size>()
  for at, pier in piers {
    served.push(made.size)
    made.push(pier)
    for back in (steps_back.get(at) else continue).first_items(3) {
      if at - back > 0 { made.push(piers[at - back]) }
    }
  }

  calls = List.filled_by(made.size, at => "{made[at]}:{lateness + 3 * at - 1}:{lateness + 3 * at}")
  planned = sailing(1, "first:0 a:10 b:20 c:30 d:40 last:50")
  expect assign([planned], [logbook(1, calls.join(" "))], noon + 24h).runs.get(0)?.calls() == served
}

type Leaving = Int where -15 <= it <= 60

test "a boat that reaches her last pier once she's due has ended the sailing, whatever she does next" (
  leaves: Leaving,
  makes: [Bool; 3],
  lateness: Lateness,
  next: [(Place, Interval); 6],
  by_manager: Bool,
) {
  var made: List<Text> = ["first:-30:{leaves}"], minute: Int = leaves
  for at, pier in ["a", "b", "c"] {
    minute += 3
    if makes[at] { made.push("{pier}:{minute - 1}:{minute}") }
  }

  minute = max(minute + 3, 20 + lateness)
  made.push("d:{minute}:{minute + 1}")
  served = List.filled_by(made.size, at => at)
  for (place, interval) in next {
    minute += interval + 1
    made.push("{place.name}:{minute}:{minute + 1}")
  }

  rulings: Map<Int, Ruling> = if by_manager { Map.of_pairs([(0, begun_by(0))]) } else { Map() }
  planned = sailing(1, "first:0 a:5 b:10 c:15 d:20")
  credits = assign([planned], [logbook(1, made.join(" "))], noon + 24h, rulings)
  expect credits.runs.get(0)?.calls() == served
}

fn minutes_off(stop: PlannedStop, at: Moment) -> Int { (stop.due - at).seconds().abs() / 60 }

// Whether the later visit is nearer to its time than any call at the last pier since the earlier.
fn may_follow(from: Visit, to: Visit, stops: [PlannedStop], calls: [Call]) -> Bool {
  end = stops[stops.size - 1]
  calls[from.call + 1..to.call].filter(call => call.pier == end.pier).all(passed => {
    minutes_off(stops[to.stop], calls[to.call].arrived.at) < minutes_off(end, passed.arrived.at)
  })
}

// The most stops that these calls could serve in order from this visit on, by trying every way.
fn most_served(from: Visit, stops: [PlannedStop], calls: [Call]) -> Int {
  var most = 0
  for stop in from.stop + 1..stops.size {
    for call in from.call + 1..calls.size {
      to = Visit { stop, call }
      if stops[stop].pier == calls[call].pier and may_follow(from, to, stops, calls) {
        most = max(most, most_served(to, stops, calls))
      }
    }
  }

  1 + most
}

type Short = Int where 1 <= it <= 12

test "a boat's calls serve as many stops as passing the last pier allows, and each the nearest it can" (
  route: [(Place, Short); 7],
  made: [(Place, Short); 7],
  by_manager: Bool,
) {
  start: List<PlannedStop> = [PlannedStop { pier: "first", due: noon }]
  stops = start + stops_of(route.map(((place, interval)) => (place, Interval(interval))))
  boat =
    keeping_to(1, start + stops_of(made.map(((place, interval)) => (place, Interval(interval)))))

  // Second tries at mooring have rules of their own, which the tests above draw.
  calls = boat.calls.filter(call => stops.any(stop => stop.pier == call.pier))
  if calls.size < 2 or (any at in 1..calls.size { calls[at].pier == calls[at - 1].pier }) { return }

  rulings: Map<Int, Ruling> = if by_manager { Map.of_pairs([(0, begun_by(0))]) } else { Map() }
  planned = Sailing { day: sketch.day, name: "s", rostered: 1, stops }
  run = assign([planned], [boat], noon + 24h, rulings).runs.get(0) else panic("she made two stops")
  expect run.visits.size == most_served(run.visits[0], stops, boat.calls)

  // She's taken to have joined partway only if that serves more, and she hadn't yet ended it.
  outset = runs_of([(planned, begun_by(0))], [boat], noon + 24h)[0] else panic("she made two stops")
  expect run == outset or (run.visits.size > outset.visits.size and run.overlaps(outset))
  for at in 1..run.visits.size {
    (before, visit, next) = (run.visits[at - 1], run.visits[at], run.visits.get(at + 1))
    call = boat.calls[visit.call]
    timed = if next is not none and call.departed is some(left) { left.at } else { call.arrived.at }
    choices = List
      .filled_by(next?.stop else stops.size, stop => Visit { ..visit, stop })
      .filter(choice => choice.stop > before.stop and stops[choice.stop].pier == call.pier)
      .filter(choice => may_follow(before, choice, stops, boat.calls))
    expect choices.min_by(choice => minutes_off(stops[choice.stop], timed)) == visit
  }
}

type Nth = Int where 0 <= it <= 5

// A sailing, and whether it's canceled or else which call's departure it's assigned, if that fits.
data Corrected { rostered: Boat, steps: [(Place, Interval); 4], is_canceled: Bool, call: Nth? }

test "assigned runs owe nothing to any but her later sailings, and a canceled one may as well not be listed" (
  drawn: List<Corrected>,
  first: [(Place, Interval); 7],
  second: [(Place, Interval); 7],
  minutes: u8,
) {
  logbooks = [keeping_to(1, stops_of(first)), keeping_to(2, stops_of(second))]
  now = noon + 1m * minutes
  var all = List<(Sailing, Ruling?)>(), held = Set<Size>()
  for each in drawn {
    stops = stops_of(each.steps)
    if stops.size < 2 { continue }
    planned = Sailing { day: sketch.day, name: "s", rostered: each.rostered, stops }
    var ruling: Ruling? = if each.is_canceled { :canceled } else { none }
    if each.call is some(at)
        and logbooks[0].calls.get(at) is some(call)
        and call.departed is some(left)
        and runs.assigned_stop(planned, call.pier, left.at) is some(stop)
        and held.add(at) {
      ruling = begun_by(at, stop)
    }

    all.push((planned, ruling))
  }

  found = runs_of(all, logbooks, now)
  kept = List.filled_by(all.size, at => at).filter(at => all[at].1 is not some(:canceled))
  expect runs_of(kept.map(at => all[at]), logbooks, now) == kept.map(at => found[at])

  for at, (planned, ruling) in all {
    if is_assigned(ruling) {
      bearing = kept.filter(other => {
        is_later = all[other].0.rostered == 1 and all[other].0.stops[0].due > planned.stops[0].due
        other != at and (is_later or is_assigned(all[other].1))
      })

      expect runs_of([all[at]] + bearing.map(other => all[other]), logbooks, now)[0] == found[at]
    }

    run = found[at] else continue
    own: Size? = if ruling is some(:assigned(start)) { start.visit.call } else { none }
    expect ruling is not some(:canceled)
    expect own is none or (run.mmsi == 1 and run.visits[0].call == own)
    for trip in run.first_trip()..run.end_trip() {
      expect run.mmsi == 2 or not held.has(trip) or trip == own
    }
  }
}

fn is_assigned(ruling: Ruling?) -> Bool { ruling is some(:assigned(_)) }

fn runs_of(listed: [(Sailing, Ruling?)], logbooks: [Logbook], now: Moment) -> List<Run?> {
  var rulings = Map<Int, Ruling>()
  for at, (_, ruling) in listed { rulings[at] = ruling else continue }
  credits = assign(listed.map(each => each.0), logbooks, now, rulings)
  List.filled_by(listed.size, at => credits.runs.get(at))
}
