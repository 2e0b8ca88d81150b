// Makes one logbook of those that a boat has under her different numbers.
import ./calls { Call, Logbook, Timing }
import ./fleet { Mmsi }

// A call, and when its number was last heard.
data Logged { call: Call, last_heard: Moment }

spec fn has_departure(calls: [Call], call: Call) -> Bool {
  any shown in calls { shown.pier == call.pier and shown.departed == call.departed }
}

pub fn join(mmsi: Mmsi, parts: [Logbook]) -> Logbook {
  // No logged departure is lost or changed, and only her latest call can be without one.
  claim every part in parts {
    every call in part.calls { call.departed is none or has_departure(result.calls, call) }
  }

  claim every at in 0..result.calls.size - 1 { result.calls[at].departed is not none }

  latest = parts.max_by(part => part.last_heard else Moment.epoch())
    else return Logbook { mmsi, calls: [], last_heard: none }
  under_way = parts.filter_map(part => if part.is_under_way { part.last_heard } else { none })
  Logbook { ..latest, mmsi, calls: one_for_each_stay(in_order(parts), under_way) }
}

fn in_order(parts: [Logbook]) -> List<Logged> {
  claim every part in parts {
    every call in part.calls { result.any(each => each.call == call) }
  }

  parts
    .flat_map(part => part.calls.map(call => Logged {
      call,
      last_heard: part.last_heard else call.arrived.at,
    }))
    .sorted_by(each => each.call.arrived.at)
}

// What the log shows of her between two calls in a row.
type Between =
  | stayed  // They're at one pier, and she was heard to do nothing but jitter between them.
  | may_have_stayed  // They're at one pier, and the second's own number wasn't heard to arrive.
  | moved

// `under_way` has the times at which any of her numbers was last heard, if she was then under way.
fn between(earlier: Call, later: Call, under_way: [Moment]) -> Between {
  claim if result is not :moved { earlier.pier == later.pier }

  if earlier.pier != later.pier { return :moved }

  // This covers only the later call's own number. `under_way` speaks for the others.
  is_calm = (later.calm_since else later.arrived.unheard_since) is some(since)
    and since <= earlier.arrived.at
  if is_calm and not under_way.any(at => earlier.arrived.at < at <= later.arrived.at) {
    return :stayed
  }

  if is_calm or later.arrived.unheard_since is not none { :may_have_stayed } else { :moved }
}

// Ends each call that was left open, and makes one of any two that end together, unless she moved
// between them. It works backwards, since an open call's end comes from the call after it.
fn one_for_each_stay(logged: [Logged], under_way: [Moment]) -> List<Call> {
  claim every each in logged {
    each.call.departed is none or has_departure(result, each.call)
  }

  claim every at in 0..result.size - 1 { result[at].departed is not none }

  var latest_first = List<Call>()
  for at in reverse 0..logged.size {
    next: read Call? = latest_first.last()
    link = if next is some(later) { between(logged[at].call, later, under_way) } else { :moved }
    call = with_end(logged[at], logged[..at], next, link)
    if link is not :moved and call.departed == next?.departed {
      latest_first[latest_first.size - 1] = call
    } else {
      latest_first.push(call)
    }
  }

  latest_first.reversed()
}

// Gives a departure to a call that has none under its own number, if she has left it.
fn with_end(logged: Logged, earlier: [Logged], next: read Call?, link: Between) -> Call {
  claim result == Call { ..logged.call, departed: result.departed }
  claim logged.call.departed is none or result == logged.call

  // It stays open only if it's her last, or her next is the rest of it.
  claim if result.departed is none and next is some(later) {
    link is :stayed and later.departed is none
  }

  Logged { call, last_heard } = logged
  if call.departed is not none { return call }

  // She went back to an earlier number there, whose own call had seemed to go on meanwhile.
  resumed = earlier.last_where(each => {
    each.call.pier == call.pier and each.call.departed is some(left) and left.at > last_heard
  })

  if resumed?.call.departed is some(left) and left.at <= (next?.arrived.at else left.at) {
    return Call { ..call, departed: left }
  }

  later = next else return call
  if link is :stayed { return Call { ..call, departed: later.departed } }
  unheard = Timing { at: max(later.arrived.at, last_heard), unheard_since: last_heard }
  Call { ..call, departed: unheard }
}
