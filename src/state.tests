import ./sketch { day, noon, setup_of }

// For the tests in other files, which feed it reports.
pub fn empty_state() -> State { State {} }

// The first two tests break the rules in `State.rules` on purpose, which the server never does.
const key: (Mmsi, Moment) = (1, Moment.epoch())
const moored = Call { pier: "a", arrived: Timing { at: Moment.epoch() } }
const finished = Call { ..moored, departed: Timing { at: Moment.from_seconds(60) } }

fn is_allowed(was: Call?, now: Call?) -> Bool {
  var before = State {}
  if was is some(call) { before.calls.put(key, call) }
  var after = copy before, tx = saved_state.fake_tx("", Moment.epoch())
  if now is some(call) { after.calls.put(key, call) } else { after.calls.remove(key) }
  saved_state.run_rules(before, after, edit tx)
  tx.broken_rule is none
}

test "a call may be logged, and then gain its departure, and nothing else" {
  expect is_allowed(none, moored) and is_allowed(moored, finished)
  expect not is_allowed(moored, none)
  expect not is_allowed(moored, Call { ..finished, pier: "b" })
  expect not is_allowed(finished, moored)
  expect not is_allowed(finished, Call { ..finished, departed: moored.arrived })
}

test "a correction may be listed, and is then never changed or removed" {
  listed = Correction { made: noon, manager: "ayse", sailing: "s", action: :restore }
  var first = State {}
  first.corrections.put((day, 0), listed)
  var second = copy first, tx = saved_state.fake_tx("", noon)
  saved_state.run_rules(State {}, first, edit tx)
  expect tx.broken_rule is none

  if each(false, true) {
    second.corrections.remove((day, 0))
  } else {
    second.corrections.put((day, 0), Correction { ..listed, manager: "can" })
  }

  saved_state.run_rules(first, second, edit tx)
  expect tx.broken_rule is not none
}

type Boat = Int where 1 <= it <= 3
type Minute = Int where 0 <= it <= 9

test "a logbook has its vessel's calls in the period, and the nearest on either side" (
  logged: List<(Boat, Minute)>,
  first: Minute,
  length: Minute,
) {
  var state = State {}
  for (mmsi, minute) in logged {
    call = Call { pier: "p{mmsi}", arrived: Timing { at: noon + 1m * minute } }
    state.calls.put((mmsi, call.arrived.at), call)
    state.vessels.put(mmsi, state.vessel(mmsi))
  }

  logbooks = state.logbooks(noon + 1m * first, noon + 1m * (first + length), setup_of([]))
  expect logbooks.map(each => each.mmsi)
    == [1, 2, 3].filter(mmsi => logged.any(row => row.0 == mmsi))
  for logbook in logbooks {
    own = List.filled_by(10, minute => minute).filter(minute => logged.has((logbook.mmsi, minute)))
    last_before = own.last_where(minute => minute < first)
    first_after = own.first_where(minute => minute >= first + length)
    wanted = own.filter(
      minute => minute == last_before or minute == first_after or first <= minute < first + length
    )
    expect logbook.calls.map(call => "{call.pier} {(call.arrived.at - noon).seconds() / 60}")
      == wanted.map(minute => "p{logbook.mmsi} {minute}")
  }
}
