// These tests draw a boat's day, report by report, and check the marks of her stops against those
// reports. outcomes.tests starts from her calls instead.
import ./ais
import ./calls { Call }
import ./days
import ./geo { Fix }
import ./outcomes { Outcome }
import ./setup { Setup }
import ./sketch { along, day, far_future, noon, pier_along, sailing, settled, setup_of }
import ./state { empty_state }
import ./transmitter

// The piers lie on a line that runs north. Each has a radius of 100 m, and x is on no route.
table Place | metres: Int {
  a         | 0
  b         | 600
  x         | 1_200
  c         | 2_400
  d         | 4_000
}

table Spot | metres: Int {
  centre   | 0
  edge     | 100
  outside  | 101
  offshore | 300
}

table Pace | tenths: Int {
  still    | 0
  swell    | 12
  two      | 20
  over_two | 21
  full     | 100
}

type Step = call(Place) | report(Place, Spot, Pace) | report_stopped(Place) | sail | silence

// What a boat does before, at and after one pier of its route.
data Leg { before: Steps, calls: Bool, after: Steps }
type Steps = List<Step> where it.size <= 4

data Heard { at: Moment, metres: Int, tenths: Int }

fn reports_of(steps: [Step]) -> List<Heard> {
  var reports = List<Heard>(), at = noon
  for step in steps {
    (metres, tenths, count) = match step {
      :call(place) => (place.metres, 0, 4)
      :report(place, spot, pace) => (place.metres + spot.metres, pace.tenths, 1)
      :report_stopped(place) => (place.metres, 0, 1)
      :sail => (3_200, 100, 4)
      :silence => {
        at += 170s
        continue
      }
    }

    for _ in 0..count {
      reports.push(Heard { at, metres, tenths })
      at += 10s
    }
  }

  reports
}

// One boat is due at the route's piers three minutes apart, from noon and then each half hour.
fn setup_for(route: [Place], laps: Size = 1) -> Setup {
  sailings = List.filled_by(laps, lap => {
    stops = List.filled_by(route.size, at => "{route[at].name}:{30 * lap + 3 * at}")
    sailing(1, stops.join(" "), "s{lap}")
  })

  setup_of(sailings, piers: Place.all.map(place => pier_along(place.name, place.metres)))
}

// What managers are shown once the sailing is over, and the boat's calls.
fn shown(reports: [Heard], setup: Setup) -> (Outcome, List<Call>) {
  var saved = empty_state()
  for index, heard in reports {
    position = along(heard.metres, sway: index % 19)
    line = transmitter.sentence(1, Fix { at: heard.at, position, speed: heard.tenths })
    expect saved.hear(1, ais.read(line, heard.at), setup.piers) is :counted
  }

  (from, until) = days.period(day)
  logbooks = saved.logbooks(from, until, setup)
  sailings = settled(setup, logbooks)
  (sailings[0], days.matched_calls(day, logbooks, sailings).map(each => each.call))
}

// When the boat left a call. If no departure is logged, that's its first report since it was last
// heard stopped by the pier.
fn left(call: Call, reports: [Heard]) -> Moment? {
  if call.departed is some(departure) { return departure.at }
  place = Place.from_name(call.pier) else panic("not a pier")
  alongside = try reports.find_last_where(
    heard => heard.tenths <= 10 and (heard.metres - place.metres).abs() <= 200
  )
  reports.get(alongside + 1)?.at
}

// The calls on either side of the way on which the boat would have made this stop.
fn ends_of_way(stop: Size, stops: [outcomes.StopOutcome], calls: [Call]) -> (Call?, Call?) {
  earlier = stops[..stop].filter_map(each => each.call).last()
  later = stops[stop..].filter_map(each => each.call).first()
  match (earlier, later) {
    (none, some(first)) => (calls.last_where(call => call.arrived.at < first.arrived.at), later)
    (some(last), none) => (earlier, calls.first_where(call => call.arrived.at > last.arrived.at))
    else => (earlier, later)
  }
}

// Whether the boat went unheard on that way. A silence in the middle of a call doesn't count.
fn has_silence(reports: [Heard], calls: [Call], from: Moment, until: Moment) -> Bool {
  for at in 1..reports.size {
    (last, next) = (reports[at - 1], reports[at].at)
    max_interval = if last.tenths <= 10 { 4m } else { 90s }
    is_in_call = calls.any(call => call.arrived.at < next < (left(call, reports) else far_future))
    if next - last.at > max_interval and from <= next <= until and not is_in_call { return true }
  }

  false
}

// Whether a call that no stop shows had the boat at this one's pier, in any second from when it was
// due until the boat reached the last stop that it served.
fn was_there(stop: outcomes.StopOutcome, outcome: Outcome, calls: [Call]) -> Bool {
  served = outcome.stops.filter_map(each => each.call)
  spare = calls.filter(call => call.pier == stop.planned.pier and not served.has(call))
  for second in 0..=(served[served.size - 1].arrived.at - stop.planned.due).seconds() {
    at = stop.planned.due + 1s * second
    if spare.any(call => call.arrived.at <= at <= (call.departed?.at else far_future)) {
      return true
    }
  }

  false
}

// The boat repeats its last report, with no silence, until any of these sailings is over.
fn lingering(take reports: List<Heard>) -> List<Heard> {
  var last = reports[reports.size - 1]
  while last.at <= noon + 132m {
    last.at += if last.tenths <= 10 { 4m } else { 90s }
    reports.push(last)
  }

  reports
}

fn check_missed_stops(route: [Place], steps: [Step], lingers: Bool) {
  reports = if lingers { lingering(reports_of(steps)) } else { reports_of(steps) }
  (outcome, calls) = shown(reports, setup_for(route))
  if outcome.vessel is none { return }
  for at, stop in outcome.stops {
    if stop.call is not none { continue }
    (start, end) = ends_of_way(at, outcome.stops, calls)
    from = if start is some(call) { left(call, reports) else far_future } else { noon }
    until = end?.arrived.at else far_future
    was_slow_there = reports.any(heard => {
      from <= heard.at <= until
        and heard.tenths <= 20
        and (heard.metres - route[at].metres).abs() <= 100
    })

    // It can't have been heard all the way if its reports begin on that way, or if they end on it
    // while the boat could still have made the stop.
    is_cut_off = start is none or (end is none and not lingers)
    is_in_doubt = was_slow_there or is_cut_off or has_silence(reports, calls, from, until)
    expect stop.mark
      == if is_in_doubt or was_there(stop, outcome, calls) { :not_seen } else { :skipped }
  }
}

test "a missed pier is skipped exactly if the boat was heard all the way, and never slow or calling there" (
  legs: [Leg; 5],
  comes_back: Bool,
  lingers: Bool,
) {
  route: List<Place> = if comes_back { [:a, :b, :c, :b, :a] } else { [:a, :b, :c, :d] }
  var steps: List<Step> = [:call(:x), :sail]
  for at, place in route {
    steps += legs[at].before
    if legs[at].calls { steps.push(:call(place)) }
    steps += legs[at].after
    if at < route.size - 1 { steps.push(:sail) }
  }

  check_missed_stops(route, steps, lingers)
}

test "missed piers are marked rightly whichever piers a boat calls at, in whatever order" {
  var steps: List<Step> = [:call(:x), :sail, :call(:a), :sail]
  for _ in 0..4 { steps += [:call(each(Place.all)), :sail] }
  check_missed_stops([:a, :b, :c, :d], steps + [:call(:d)], lingers: true)
}

const few_steps: List<Step> = [
  :call(:x),
  :call(:d),
  :report_stopped(:b),
  :report_stopped(:c),
  :report_stopped(:x),
  :report(:d, :offshore, :full),
  :sail,
  :silence,
]

test "missed piers are marked rightly whichever four of a few steps follow a call" {
  ending = List.filled_by(4, _ => few_steps[each(0..few_steps.size)])
  start: List<Step> = [:call(:x), :sail, :call(:a), :sail, :call(:b)]
  check_missed_stops([:a, :b, :c, :d], start + ending, lingers: each(false, true))
}

// The marks of a sailing from a to d, by way of b and c, whose boat is heard until it's over.
fn marks(steps: [Step]) -> Text {
  stops = shown(lingering(reports_of(steps)), setup_for([:a, :b, :c, :d])).0.stops
  stops.map(stop => if stop.call is none { stop.mark.name } else { "called" }).join(" ")
}

test "a boat's way to a stop begins with the report that times her departure" {
  expect marks([:call(:a), :report_stopped(:b), :sail, :call(:d)])
    == "called not_seen skipped called"
  expect marks([:call(:a), :report_stopped(:b), :call(:a), :sail, :call(:d)])
    == "called skipped skipped called"
}

test "being slow at a pier on another part of the way doesn't excuse skipping it" {
  expect marks([:call(:a), :report_stopped(:c), :sail, :call(:b), :sail, :call(:d)])
    == "called called skipped called"
  expect marks([:call(:a), :sail, :call(:c), :sail, :report_stopped(:b), :call(:d)])
    == "called skipped called called"
}

test "the way between two stops includes an extra call" {
  expect marks([:call(:a), :sail, :call(:x), :report_stopped(:b), :call(:x), :sail, :call(:d)])
    == "called not_seen skipped called"
}

test "a boat that was last heard slow at a pier hasn't skipped it, unless it's back alongside" {
  steps: List<Step> = [:call(:a), :sail, :call(:b), :report(:d, :centre, :swell)]
  expect marks(steps) == "called called skipped not_seen"
  expect marks(steps + [:report_stopped(:b)]) == "called called skipped skipped"
}

test "a silence that begins once the boat has arrived doesn't excuse a skip" {
  steps: List<Step> = [:call(:a), :sail, :report_stopped(:d), :silence, :silence]
  expect marks(steps + [:call(:d)]) == "called skipped skipped called"

  // Here that stop came to nothing, so the silence was on its way.
  expect marks(steps + [:sail, :call(:d)]) == "called not_seen not_seen called"
}

test "a boat that has gone unheard since it was alongside hasn't skipped a pier, unless it's back" {
  steps: List<Step> = [
    :call(:a),
    :sail,
    :call(:b),
    :silence,
    :silence,
    :report(:d, :offshore, :full),
  ]
  expect marks(steps) == "called called not_seen not_seen"
  expect marks(steps + [:report_stopped(:b)]) == "called called skipped skipped"
}

test "a pier that was passed is skipped even if the boat's next call is days later" {
  passing = reports_of([:call(:a), :sail, :call(:b), :sail])
  set_out = passing[passing.size - 1].at
  at_anchor =
    List.filled_by(1_500, step => Heard { at: set_out + 1m + 3m * step, metres: 3_200, tenths: 0 })

  back =
    reports_of([:call(:x)]).map(heard => Heard { ..heard, at: set_out + 75h + (heard.at - noon) })
  stops = shown(passing + at_anchor + back, setup_for([:a, :b, :c])).0.stops
  expect stops[2].mark is :skipped
}

// A boat that leaves a, b, c and d just when `setup_for` has them due, and again each half hour.
fn punctual_laps() -> List<Heard> {
  route: List<Place> = [:a, :b, :c, :d]
  List.filled_by(4 * 180, step => {
    at = noon - 40s + 10s * step
    if route.get(step % 180 / 18) is some(place) and step % 18 < 4 {
      Heard { at, metres: place.metres, tenths: 0 }
    } else {
      Heard { at, metres: 3_200, tenths: 100 }
    }
  })
}

type Onset = Int where 4 <= it <= 60  // In reports. The fourth is the last one at a.
type Outage = Int where 1 <= it <= 500

test "no outage that begins under way makes a punctual boat late" (onset: Onset, outage: Outage) {
  reports = punctual_laps()
  if reports[onset].tenths == 0 { return }

  // A boat that's next heard at the same pier, with no departure logged yet, stayed there.
  (before, after) = (reports[..=onset], reports[onset + 1 + outage..])
  if after[0].tenths == 0 and before.last_items(4).any(heard => heard.metres == after[0].metres) {
    return
  }

  setup = setup_for([:a, :b, :c, :d], laps: 4)
  expect shown(before + after, setup).0.stops.all(stop => stop.mark is not :late)
}

test "a boat that goes unheard as she casts off, and is next heard at that pier, left it late" {
  reports = punctual_laps()
  stop = shown(reports[..=22] + reports[198..], setup_for([:a, :b, :c, :d])).0.stops[1]
  expect stop.mark is :late and stop.delay == 30m
}
