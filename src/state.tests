import ./ais
import ./geo { Fix }
import ./sketch { along, around, day, noon, pier_along, setup_of }
import ./transmitter

// For the tests in other files, which feed it reports.
pub fn empty_state() -> State { State {} }

// The first two tests break the rules in `State.rules` on purpose, which the server never does.
const key: (Mmsi, Moment) = (1, Moment.epoch())
const moored = Call { pier: "a", arrived: Timing { at: Moment.epoch() } }
const finished = Call { ..moored, departed: Timing { at: Moment.from_seconds(60) } }

fn is_allowed(was: Call?, now: Call?) -> Bool {
  var before = State {}
  if was is some(call) { before.calls.put(key, call) }
  var after = copy before, tx = saved_state.fake_tx("", Moment.epoch())
  if now is some(call) { after.calls.put(key, call) } else { after.calls.remove(key) }
  saved_state.run_rules(before, after, edit tx)
  tx.broken_rule is none
}

test "a call may be logged, and then gain its departure, and nothing else" {
  expect is_allowed(none, moored) and is_allowed(moored, finished)
  expect not is_allowed(moored, none)
  expect not is_allowed(moored, Call { ..finished, pier: "b" })
  expect not is_allowed(finished, moored)
  expect not is_allowed(finished, Call { ..finished, departed: moored.arrived })
}

test "a correction may be listed, and is then never changed or removed" {
  listed = Correction { made: noon, manager: "ayse", sailing: "s", action: :restore }
  var first = State {}
  first.corrections.put((day, 0), listed)
  var second = copy first, tx = saved_state.fake_tx("", noon)
  saved_state.run_rules(State {}, first, edit tx)
  expect tx.broken_rule is none

  if each(false, true) {
    second.corrections.remove((day, 0))
  } else {
    second.corrections.put((day, 0), Correction { ..listed, manager: "can" })
  }

  saved_state.run_rules(first, second, edit tx)
  expect tx.broken_rule is not none
}

type Boat = Int where 1 <= it <= 3
type Minute = Int where 0 <= it <= 9

test "a logbook has its vessel's calls in the period, and the nearest on either side" (
  logged: List<(Boat, Minute)>,
  first: Minute,
  length: Minute,
) {
  var state = State {}
  for (mmsi, minute) in logged {
    call = Call { pier: "p{mmsi}", arrived: Timing { at: noon + 1m * minute } }
    state.calls.put((mmsi, call.arrived.at), call)
    state.vessels.put(mmsi, state.vessel(mmsi))
  }

  logbooks = state.logbooks(noon + 1m * first, noon + 1m * (first + length), setup_of([]))
  expect logbooks.map(each => each.mmsi)
    == [1, 2, 3].filter(mmsi => logged.any(row => row.0 == mmsi))
  for logbook in logbooks {
    own = List.filled_by(10, minute => minute).filter(minute => logged.has((logbook.mmsi, minute)))
    last_before = own.last_where(minute => minute < first)
    first_after = own.first_where(minute => minute >= first + length)
    wanted = own.filter(
      minute => minute == last_before or minute == first_after or first <= minute < first + length
    )
    expect logbook.calls.map(call => "{call.pier} {(call.arrived.at - noon).seconds() / 60}")
      == wanted.map(minute => "p{logbook.mmsi} {minute}")
  }
}

// A boat makes a call each minute. The last under each of her numbers may have no departure.
data Stay { number: Boat, is_at_a: Bool, is_unheard: Bool }

test "a period's calls, and the nearest on either side, are joined as they are in the whole log" (
  stays: [Stay; 10],
  is_left_open: [Bool; 3],
  first: Minute,
  length: Minute,
) {
  var state = State {}, setup = setup_of([])
  setup.vessels[0].former_mmsis = [2, 3]
  for minute, stay in stays {
    at = noon + 1m * minute
    is_last = not stays[minute + 1..].any(later => later.number == stay.number)
    state.calls.put((stay.number, at), Call {
      pier: if stay.is_at_a { "a" } else { "b" },
      arrived: Timing { at, unheard_since: if stay.is_unheard { Moment.epoch() } else { none } },
      departed: if is_last and is_left_open[stay.number - 1] {
        none
      } else {
        Timing { at: at + 30s }
      },
    })

    state.vessels.put(stay.number, state.vessel(stay.number))
  }

  (from, until) = (noon + 1m * first, noon + 1m * (first + length))
  whole = state.logbooks(noon, noon + 1h, setup)[0].calls
  expect around(state.logbooks(from, until, setup)[0].calls, from, until)
    == around(whole, from, until)
}

// A report from a boat that's moored at a, some seconds after the one before.
data Stray { wait: Int, metres: Int, tenths: Int }
type Pause = Int where 1 <= it <= 300
type Drift = Int where -1_000 <= it <= 499  // Within a kilometre, and short of b.
type Slow = Int where 0 <= it <= 30
type Jitter = List<(Pause, Drift, Slow)> where it.size <= 5

fn strays(jitter: Jitter) -> List<Stray> {
  jitter.map(((wait, metres, tenths)) => Stray { wait, metres, tenths })
}

// Ways in which a report can be more than jitter.
table Beyond | metres: Int | tenths: Int {
  fast       | 0           | 31
  far        | -1_001      | 0
  elsewhere  | 600         | 15
}

// She takes number 2 at a, sends some reports, and is heard stopped there again. Her old number is
// listed from the given one of those reports on. Returns how many calls she's shown to have made.
fn calls_across_change(before: [Stray], after: [Stray], listed_from: Int) -> Int {
  stopped = List.filled(3, Stray { wait: 10, metres: 0, tenths: 0 })
  var setup = setup_of([], piers: [pier_along("a", 0), pier_along("b", 600)])
  var state = State {}, at = noon
  for index, stray in stopped + before + after + stopped {
    since_change = index - stopped.size - before.size
    if since_change >= 0 { setup.vessels[0].mmsi = 2 }
    if since_change >= listed_from { setup.vessels[0].former_mmsis = [1] }
    at += 1s * stray.wait
    position = along(stray.metres, sway: index)
    line = transmitter.sentence(setup.vessels[0].mmsi, Fix { at, position, speed: stray.tenths })
    expect state.hear_all([ais.read(line, at)], setup) == [:counted]
  }

  setup.vessels[0].former_mmsis = [1]
  state.logbooks(noon, at, setup)[0].calls.size
}

test "no jitter around a change of number gives a second arrival, whenever the old one is listed" (
  before: Jitter,
  after: Jitter,
  listed_from: Minute,
) {
  expect calls_across_change(strays(before), strays(after), listed_from) == 1
}

test "a boat that's heard beyond jitter has made two calls, if her old number was listed late" (
  first: Jitter,
  beyond: Beyond,
  rest: Jitter,
) {
  // A stop among the first reports would be the rest of her stay.
  moving = strays(first).map(stray => Stray { ..stray, tenths: max(stray.tenths, 11) })
  wild: List<Stray> = [Stray { wait: 10, metres: beyond.metres, tenths: beyond.tenths }]
  expect calls_across_change([], moving + wild + strays(rest), listed_from: 99) == 2

  // The same goes for her last reports under the old number, unless she's then alongside again.
  expect calls_across_change(wild + moving, [], listed_from: 99) == 2
}

type Choice = Int where 0 <= it <= 1
type Repeats = Int where 0 <= it <= 3
type Wait = Int where 0 <= it <= 190  // In seconds.

table Stamp | second: Int {
  first     | 0
  half_past | 30
  not_given | 60
}

// One hearing, some time after the one before. Few values are drawn, so that they often recur.
data Relayed {
  wait: Wait,
  north: Choice,
  east: Choice,
  speed: Choice,
  stamp: Stamp,
  repeats: Repeats,
}

fn says_the_same(one: Relayed, other: Relayed) -> Bool {
  Relayed { ..one, wait: other.wait, repeats: other.repeats } == other
}

test "a repeater's report is dropped if the same was counted in three minutes, and no other is" (
  hearings: List<Relayed>,
) {
  var state = State {}, now = noon, counted = List<(Moment, Relayed)>()
  for radio, heard in hearings {
    now += 1s * heard.wait
    Relayed { north, east, speed, stamp, repeats, .. } = heard
    report =
      ais.read(transmitter.raw_sentence(1, speed, north, east, stamp.second, repeats, radio), now)
    is_newest = state.track(1).latest is not some(last) or last.at < report.fix.at
    is_copy = repeats > 0
      and counted.any(((at, earlier)) => now - at < 3m and says_the_same(earlier, heard))
    is_counted = state.hear(1, report, []) is :counted
    expect is_counted == (is_newest and not is_copy)
    if is_counted { counted.push((now, heard)) }
  }
}
