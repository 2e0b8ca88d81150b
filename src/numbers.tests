import ./ais
import ./geo { Fix }
import ./sketch { along, around, noon, pier_along, setup_of }
import ./transmitter

type Number = Int where 1 <= it <= 3
type Digit = Int where 0 <= it <= 9

// A boat makes a call each minute. The last under each of her numbers may have no departure.
data Stay { number: Number, is_at_a: Bool, is_unheard: Bool }

test "a period's calls, and the nearest on either side, are joined as they are in the whole log" (
  stays: [Stay; 10],
  is_left_open: [Bool; 3],
  first: Digit,
  length: Digit,
) {
  var state = State {}, setup = setup_of([])
  setup.vessels[0].former_mmsis = [2, 3]
  for minute, stay in stays {
    at = noon + 1m * minute
    is_last = not stays[minute + 1..].any(later => later.number == stay.number)
    state.calls.put((stay.number, at), Call {
      pier: if stay.is_at_a { "a" } else { "b" },
      arrived: Timing { at, unheard_since: if stay.is_unheard { Moment.epoch() } else { none } },
      departed: if is_last and is_left_open[stay.number - 1] {
        none
      } else {
        Timing { at: at + 30s }
      },
    })

    state.vessels.put(stay.number, state.vessel(stay.number))
  }

  (from, until) = (noon + 1m * first, noon + 1m * (first + length))
  whole = state.logbooks(noon, noon + 1h, setup)[0].calls
  expect around(state.logbooks(from, until, setup)[0].calls, from, until)
    == around(whole, from, until)
}

// A report from a boat that's moored at a, some seconds after the one before.
data Stray { wait: Int, metres: Int, tenths: Int }
type Pause = Int where 1 <= it <= 300
type Drift = Int where -1_000 <= it <= 499  // Within a kilometre, and short of b.
type Slow = Int where 0 <= it <= 30
type Jitter = List<(Pause, Drift, Slow)> where it.size <= 5

fn strays(jitter: Jitter) -> List<Stray> {
  jitter.map(((wait, metres, tenths)) => Stray { wait, metres, tenths })
}

// Ways in which a report can be more than jitter.
table Beyond | metres: Int | tenths: Int {
  fast       | 0           | 31
  far        | -1_001      | 0
  elsewhere  | 600         | 15
}

// She takes number 2 at a, sends some reports, and is heard stopped there again. Her old number is
// listed from the given one of those reports on. Returns how many calls she's shown to have made.
fn calls_across_change(before: [Stray], after: [Stray], listed_from: Int) -> Int {
  stopped = List.filled(3, Stray { wait: 10, metres: 0, tenths: 0 })
  var setup = setup_of([], piers: [pier_along("a", 0), pier_along("b", 600)])
  var state = State {}, at = noon
  for index, stray in stopped + before + after + stopped {
    since_change = index - stopped.size - before.size
    if since_change >= 0 { setup.vessels[0].mmsi = 2 }
    if since_change >= listed_from { setup.vessels[0].former_mmsis = [1] }
    at += 1s * stray.wait
    position = along(stray.metres, sway: index)
    line = transmitter.sentence(setup.vessels[0].mmsi, Fix { at, position, speed: stray.tenths })
    expect state.hear_all([ais.read(line, at)], setup) == [:counted]
  }

  setup.vessels[0].former_mmsis = [1]
  state.logbooks(noon, at, setup)[0].calls.size
}

test "no jitter around a change of number gives a second arrival, whenever the old one is listed" (
  before: Jitter,
  after: Jitter,
  listed_from: Digit,
) {
  expect calls_across_change(strays(before), strays(after), listed_from) == 1
}

test "a boat that's heard beyond jitter has made two calls, if her old number was listed late" (
  first: Jitter,
  beyond: Beyond,
  rest: Jitter,
) {
  // A stop among the first reports would be the rest of her stay.
  moving = strays(first).map(stray => Stray { ..stray, tenths: max(stray.tenths, 11) })
  wild: List<Stray> = [Stray { wait: 10, metres: beyond.metres, tenths: beyond.tenths }]
  expect calls_across_change([], moving + wild + strays(rest), listed_from: 99) == 2

  // The same goes for her last reports under the old number, unless she's then alongside again.
  expect calls_across_change(wild + moving, [], listed_from: 99) == 2
}
