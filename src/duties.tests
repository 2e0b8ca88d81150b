// These tests draw whole duties, follow the boats report by report, and check the matching against
// what the boats really did.
import ./calls { Call, Logbook, Trip }
import ./fleet { Mmsi }
import ./geo { Fix }
import ./outcomes { Outcome }
import ./sketch { along, noon, pier_along, sailing, settled, setup_of }
import ./timetable { Sailing }
import ./track { Track }

// The piers are 2 km apart, so a boat that's stopped at one is never taken to be at another.
type Place = a | b | c | d | e

fn Place.metres(self) -> Int { 2_000 * Int(self) }

const at_sea = along(-18_000)

// Times are in minutes after noon. A route has the time at which each stop is due.
data Due { place: Place, minute: Int }
data Stay { place: Place, from: Int, until: Int }
data Outage { from: Int, length: Int }
type Minute = Int where 0 <= it <= 150
type Length = Int where 2 <= it <= 60

// A leg goes this many piers on, around the five, so that it never ends where it began.
data Leg { hop: Hop, minutes: Crossing }
data Plan { layover: Layover, legs: Legs }
type Hop = Int where 1 <= it <= 4
type Crossing = Int where 3 <= it <= 15
type Layover = Int where 1 <= it <= 10
type Legs = List<Leg> where 1 <= it.size <= 4

// Each sailing begins where the one before it ended.
fn routes_of(plans: [Plan]) -> List<List<Due>> {
  var routes = List<List<Due>>(), due = Due { place: :a, minute: 0 }
  for plan in plans {
    due.minute += plan.layover
    var route: List<Due> = [due]
    for leg in plan.legs {
      due = Due {
        place: Place.all[(Int(due.place) + leg.hop) % 5],
        minute: due.minute + leg.minutes,
      }

      route.push(due)
    }

    routes.push(route)
  }

  routes
}

// She leaves each pier when she's due to, and reaches a middle one a minute before that.
fn keeping_to(routes: [List<Due>]) -> List<Stay> {
  var stays: List<Stay> = [Stay { place: routes[0][0].place, from: -5, until: 0 }]
  for route in routes {
    stays[stays.size - 1].until = route[0].minute
    for due in route[1..route.size - 1] {
      stays.push(Stay { place: due.place, from: due.minute - 1, until: due.minute })
    }

    end = route[route.size - 1]
    stays.push(Stay { place: end.place, from: end.minute, until: end.minute + 5 })
  }

  stays
}

fn Outage.hides(self, from: Int, until: Int) -> Bool { @from <= until and from < @from + @length }

// She reports every 20 seconds.
fn logbook_of(mmsi: Mmsi, stays: [Stay], outages: [Outage] = []) -> Logbook {
  all_piers = Place.all.map(place => pier_along(place.name, place.metres()))
  var track = Track.new(), logged = List<Call>()
  for minute in stays[0].from..stays[stays.size - 1].until {
    if outages.any(outage => outage.hides(minute, minute)) { continue }
    stay = stays.first_where(each => each.from <= minute < each.until)
    (position, speed) = if stay is some(at) { (along(at.place.metres()), 0) } else { (at_sea, 100) }
    for second in [0s, 20s, 40s] {
      news = track.advance(Fix { at: noon + 1m * minute + second, position, speed }, all_piers)
      if news.departure is some(call) { logged[logged.size - 1] = call }
      if news.arrival is some(call) { logged.push(call) }
    }
  }

  Logbook { mmsi, calls: logged, last_heard: track.latest?.at, went_unheard: track.went_unheard }
}

// What managers read of each boat's sailings, in order, once they're over.
fn shown(duties: [List<List<Due>>], logbooks: [Logbook]) -> List<List<Outcome>> {
  var sailings = List<Sailing>()
  for boat, routes in duties {
    for at, route in routes {
      stops = route.map(due => "{due.place.name}:{due.minute}")
      sailings.push(sailing(boat + 1, stops.join(" "), "s{boat}-{at}"))
    }
  }

  all = settled(setup_of(sailings, boats: duties.size), logbooks)
  List.filled_by(duties.size, boat => all.filter(each => each.sailing.rostered == boat + 1))
}

fn is_run_on_time(outcome: Outcome) -> Bool {
  outcome.vessel == outcome.sailing.rostered and outcome.stops.all(stop => stop.delay == 0s)
}

fn check_heard_sailings(duties: [List<List<Due>>], outages: [Outage]) {
  logbooks =
    List.filled_by(duties.size, boat => logbook_of(boat + 1, keeping_to(duties[boat]), outages))
  for boat, outcomes in shown(duties, logbooks) {
    for at, route in duties[boat] {
      (leaves, arrives) = (route[0].minute, route[route.size - 1].minute)
      is_heard = not outages.any(outage => outage.hides(leaves - 1, arrives))
      if is_heard { expect is_run_on_time(outcomes[at]) }
    }
  }
}

test "when boats keep their timetables, no outage costs them a sailing that was heard end to end" (
  plans: [[Plan; 5]; 2],
  drawn: [(Minute, Length); 2],
) {
  outages = drawn.map(((from, length)) => Outage { from, length })
  check_heard_sailings(plans.map(each => routes_of(each)), outages)
}

test "an outage from one call to a later one at that pier costs a boat no sailing that was heard" (
  plans: [Plan; 4],
) {
  routes = routes_of(plans)
  stays = keeping_to(routes)
  for at, first in stays {
    for last in stays[at + 1..].filter(stay => stay.place == first.place) {
      outage = Outage { from: first.until, length: last.until - 1 - first.until }
      check_heard_sailings([routes], [outage])
    }
  }
}

// Out along four piers and back, and then out again.
fn shuttling() -> List<List<Due>> {
  routes_of([1, 4, 1].map(hop => Plan {
    layover: 5,
    legs: List.filled(3, Leg { hop, minutes: 10 }),
  }))
}

test "no outage that begins under way has a punctual boat skip a pier of her line" {
  routes = shuttling()
  stays = keeping_to(routes)
  outage = Outage { from: each(7, 17, 27, 42), length: each(2..=45) }
  outcomes = shown([routes], [logbook_of(1, stays, [outage])])[0]
  expect outcomes.all(outcome => outcome.stops.all(stop => stop.mark is not :skipped))
}

// Leaves out each leg that would come back to a pier, since the calls couldn't always show which
// stop there was skipped.
fn without_returns(layover: Layover, drawn: [Leg]) -> Plan {
  var legs = List<Leg>(), reached: List<Int> = [0]
  for leg in drawn {
    next = (reached[reached.size - 1] + leg.hop) % 5
    if reached.has(next) { continue }
    reached.push(next)
    legs.push(leg)
  }

  Plan { layover, legs }
}

test "a punctual boat that skips middle piers keeps every sailing, and skips just those" (
  drawn: [(Layover, [Leg; 4]); 10],
  passes: [[Bool; 3]; 10],
) {
  routes = routes_of(drawn.map(((layover, legs)) => without_returns(layover, legs)))
  made = List.filled_by(routes.size, at => {
    var route = copy routes[at]
    for stop in reverse 1..route.size - 1 {
      if passes[at][stop - 1] { _ = route.remove(stop) }
    }

    route
  })

  for at, outcome in shown([routes], [logbook_of(1, keeping_to(made))])[0] {
    expect outcome.status is :completed
    for stop, due in routes[at] {
      if made[at].has(due) {
        expect outcome.stops[stop].delay == 0s
      } else {
        expect outcome.stops[stop].mark is :skipped
      }
    }
  }
}

type Lateness = Int where 10 <= it <= 30

fn is_rough_fit(outcome: Outcome) -> Bool {
  outcome.stops.any(stop => stop.call is none) or outcome.trips.size >= outcome.stops.size
}

test "a boat that runs her own sailings, however late, loses none to a rough fit with another's" (
  plans: [[Plan; 4]; 3],
  lateness: [Lateness; 3],
) {
  duties = plans.map(each => routes_of(each))
  logbooks = List.filled_by(3, boat => {
    late = lateness[boat]
    stays = keeping_to(duties[boat])
    logbook_of(boat + 1, stays.map(stay => Stay {
      ..stay,
      from: stay.from + late,
      until: stay.until + late,
    }))
  })

  outcomes = shown(duties, logbooks)
  rough = outcomes.flat_map(own => own.filter(each => each.is_substituted() and is_rough_fit(each)))
  for boat, logbook in logbooks {
    var first = 0
    for outcome in outcomes[boat] {
      end = first + outcome.stops.size - 1
      trips = logbook.calls[first..end].map(call => Trip {
        mmsi: logbook.mmsi,
        from_call: call.arrived.at,
      })

      is_taken = rough.any(other => trips.any(trip => other.trips.has(trip)))
      expect outcome.vessel is not none or not is_taken
      first = end
    }
  }
}
