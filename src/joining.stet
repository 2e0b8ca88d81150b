// Makes one logbook of those that a boat has under her different numbers.
import ./calls { Call, Logbook, Timing }
import ./fleet { Mmsi }

// A call, and when its number was last heard.
data Logged { call: Call, last_heard: Moment }

spec fn has_departure(calls: [Call], call: Call) -> Bool {
  any shown in calls { shown.pier == call.pier and shown.departed == call.departed }
}

pub fn join(mmsi: Mmsi, parts: [Logbook]) -> Logbook {
  // No logged departure is lost or changed, and only her latest call can be without one.
  claim every part in parts {
    every call in part.calls { call.departed is none or has_departure(result.calls, call) }
  }

  claim every at in 0..result.calls.size - 1 { result.calls[at].departed is not none }

  latest = parts.max_by(part => part.last_heard else Moment.epoch())
    else return Logbook { mmsi, calls: [], last_heard: none }
  under_way = parts.filter_map(part => if part.is_under_way { part.last_heard } else { none })
  Logbook { ..latest, mmsi, calls: one_for_each_stay(with_ends(in_order(parts), under_way)) }
}

fn in_order(parts: [Logbook]) -> List<Logged> {
  claim every part in parts {
    every call in part.calls { result.any(each => each.call == call) }
  }

  parts
    .flat_map(part => part.calls.map(call => Logged {
      call,
      last_heard: part.last_heard else call.arrived.at,
    }))
    .sorted_by(each => each.call.arrived.at)
}

// A call is open at the end only if all that follow it go on with it.
spec fn is_ended_or_continued(calls: [Call], at: Int) -> Bool {
  calls[at].departed is not none
    or at == calls.size - 1
    or (calls[at + 1].departed is none and may_continue(calls[at + 1], calls[at]))
}

// `under_way` has the times at which any of her numbers was last heard, if she was then under way.
fn with_ends(logged: [Logged], under_way: [Moment]) -> List<Call> {
  claim result.size == logged.size
  claim every at, each in logged { each.call.departed is none or result[at] == each.call }
  claim every at in 0..result.size { is_ended_or_continued(result, at) }

  var calls = logged.map(each => each.call)
  for at in reverse 0..logged.size {
    invariant every any_at, each in logged {
      each.call.departed is none or calls[any_at] == each.call
    }

    invariant every done in at..calls.size { is_ended_or_continued(calls, done) }

    if calls[at].departed is none {
      calls[at].departed =
        end_of(calls[at], logged[at].last_heard, calls[..at], calls.get(at + 1), under_way)
    }
  }

  calls
}

fn one_for_each_stay(calls: [Call]) -> List<Call> {
  claim every call in calls { has_departure(result, call) }
  claim if every at in 0..calls.size { is_ended_or_continued(calls, at) } {
    every at in 0..result.size - 1 { result[at].departed is not none }
  }

  var stays = List<Call>()
  for at, call in calls {
    invariant stays.last()?.pier == calls[..at].last()?.pier
      and stays.last()?.departed == calls[..at].last()?.departed

    is_same_stay = calls[..at].last() is some(last)
      and last.departed == call.departed
      and may_continue(call, last)
    if not is_same_stay { stays.push(call) }
  }

  stays
}

// Whether nothing but jitter at its pier was heard under the call's number, since the earlier
// began.
fn is_calm_since(call: Call, earlier: Call) -> Bool {
  (call.calm_since else call.arrived.unheard_since) is some(since) and since <= earlier.arrived.at
}

// Two calls that end together are one, unless she was heard to arrive for the second.
fn may_continue(call: Call, earlier: Call) -> Bool {
  call.pier == earlier.pier
    and (call.arrived.unheard_since is not none or is_calm_since(call, earlier))
}

// When she left a call that has no departure under its own number, if she has.
fn end_of(
  open: Call,
  last_heard: Moment,
  earlier: [Call],
  next: Call?,
  under_way: [Moment],
) -> Timing? {
  // She went back to an earlier number there, whose own call had seemed to go on meanwhile.
  resumed = earlier.last_where(call => {
    call.pier == open.pier and call.departed is some(left) and left.at > last_heard
  })

  if resumed?.departed is some(left) and left.at <= (next?.arrived.at else left.at) { return left }
  following = try next
  has_stayed = following.pier == open.pier
    and is_calm_since(following, open)
    and not under_way.any(at => open.arrived.at < at <= following.arrived.at)
  if has_stayed { return following.departed }
  Timing { at: max(following.arrived.at, last_heard), unheard_since: last_heard }
}
