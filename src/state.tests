// These tests break the rule in `State.rules` on purpose, which the collector never does.
import ./calls { Timing }

const key: (Mmsi, Moment) = (1, Moment.epoch())
const moored = Call { pier: "a", arrived: Timing { at: Moment.epoch() } }
const finished = Call { ..moored, departed: Timing { at: Moment.from_seconds(60) } }

fn is_allowed(was: Call?, now: Call?) -> Bool {
  var before = State {}
  if was is some(call) { before.calls.put(key, call) }
  var after = copy before, tx = saved_state.fake_tx("", Moment.epoch())
  if now is some(call) { after.calls.put(key, call) } else { after.calls.remove(key) }
  saved_state.run_rules(before, after, edit tx)
  tx.broken_rule is none
}

test "a call may be logged, and then gain its departure, and nothing else" {
  expect is_allowed(none, moored) and is_allowed(moored, finished)
  expect not is_allowed(moored, none)
  expect not is_allowed(moored, Call { ..finished, pier: "b" })
  expect not is_allowed(finished, moored)
  expect not is_allowed(finished, Call { ..finished, departed: moored.arrived })
}
