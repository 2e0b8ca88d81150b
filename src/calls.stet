// A call is one stay of one vessel at one pier.
import ./fleet { Mmsi, Name }
import ./piers { Renamings }

// When something happened. `at` is the first report that shows it. If the vessel had gone unheard,
// it may have happened at any time since the report before.
pub data Timing { at: Moment, unheard_since: Moment? = none }

pub data Call {
  pier: Name,
  arrived: Timing,
  departed: Timing? = none,
  // It went unheard on its way here, so a call may have been missed.
  follows_silence: Bool = false,
  // The piers where it was heard slow, from leaving its previous call to reaching this one.
  slowed_at: List<Name> = [],
  // The piers where it was heard slow before leaving its previous call. They may be jitter.
  strayed_to: List<Name> = [],
  // It went unheard in the middle of its previous call, which may hide a round trip.
  follows_silent_call: Bool = false,
  // All that was heard under its number after this, until it arrived, would be jitter at this pier.
  // Earlier builds didn't note it.
  calm_since: Moment? = none,
}

// Whether any of the call falls in this period.
pub fn Call.overlaps(self, from: Moment, until: Moment) -> Bool {
  @arrived.at < until and (@departed?.at else from) >= from
}

// **A repeat call** is at the same pier as the call just before it.
pub fn is_repeat(calls: [Call], at: Size) -> Bool { calls[at].pier == calls[at - 1].pier }

// Whether the vessel may have made a call that wasn't logged, at this pier, on its way here.
pub fn Call.may_follow_call_at(self, pier: Name) -> Bool {
  @follows_silence or @slowed_at.has(pier)
}

// A vessel's passage from one call to the next. It's known by when the first of them began, which
// is the same in any logbook that has it.
pub data Trip { mmsi: Mmsi, from_call: Moment }

// A vessel's calls in and around some period, in order. None is left out between the last one
// before that period and the first one after it.
pub data Logbook {
  mmsi: Mmsi,
  calls: List<Call>,
  last_heard: Moment?,
  // Since it was last alongside: whether it has gone unheard, and the piers where it has been heard
  // slow. No call records these yet.
  went_unheard: Bool = false,
  slowed_at: List<Name> = [],
  is_under_way: Bool = false,  // When it was last heard.
}

pub fn Logbook.update_names(edit self, renamings: Renamings) {
  for edit pier in @slowed_at { renamings.update(edit pier) }
  for edit call in @calls {
    renamings.update(edit call.pier)
    for edit pier in call.slowed_at { renamings.update(edit pier) }
    for edit pier in call.strayed_to { renamings.update(edit pier) }
  }
}

// A call, and when its number was last heard.
data Logged { call: Call, last_heard: Moment }

spec fn has_departure(calls: [Call], call: Call) -> Bool {
  any shown in calls { shown.pier == call.pier and shown.departed == call.departed }
}

// Makes one logbook of those that a boat has under her different numbers.
pub fn Logbook.joined(mmsi: Mmsi, parts: [Logbook]) -> Logbook {
  // No logged departure is lost or changed, and only her latest call can be without one.
  claim every part in parts {
    every call in part.calls { call.departed is none or has_departure(result.calls, call) }
  }

  claim every at in 0..result.calls.size - 1 { result.calls[at].departed is not none }

  latest = parts.max_by(part => part.last_heard else Moment.epoch())
    else return Logbook { mmsi, calls: [], last_heard: none }
  under_way = parts.filter_map(part => if part.is_under_way { part.last_heard } else { none })
  Logbook { ..latest, mmsi, calls: one_for_each_stay(with_ends(in_order(parts), under_way)) }
}

fn in_order(parts: [Logbook]) -> List<Logged> {
  claim every part in parts {
    every call in part.calls { result.any(each => each.call == call) }
  }

  parts
    .flat_map(part => part.calls.map(call => Logged {
      call,
      last_heard: part.last_heard else call.arrived.at,
    }))
    .sorted_by(each => each.call.arrived.at)
}

// A call is open at the end only if all that follow it go on with it.
spec fn is_ended_or_continued(calls: [Call], at: Int) -> Bool {
  calls[at].departed is not none
    or at == calls.size - 1
    or (calls[at + 1].departed is none and calls[at + 1].may_continue(calls[at]))
}

// `under_way` has the times at which any of her numbers was last heard, if she was then under way.
fn with_ends(logged: [Logged], under_way: [Moment]) -> List<Call> {
  claim result.size == logged.size
  claim every at, each in logged { each.call.departed is none or result[at] == each.call }
  claim every at in 0..result.size { is_ended_or_continued(result, at) }

  var calls = logged.map(each => each.call)
  for at in reverse 0..logged.size {
    invariant every any_at, each in logged {
      each.call.departed is none or calls[any_at] == each.call
    }

    invariant every done in at..calls.size { is_ended_or_continued(calls, done) }

    if calls[at].departed is none {
      calls[at].departed =
        end_of(calls[at], logged[at].last_heard, calls[..at], calls.get(at + 1), under_way)
    }
  }

  calls
}

fn one_for_each_stay(calls: [Call]) -> List<Call> {
  claim every call in calls { has_departure(result, call) }
  claim if every at in 0..calls.size { is_ended_or_continued(calls, at) } {
    every at in 0..result.size - 1 { result[at].departed is not none }
  }

  var stays = List<Call>()
  for at, call in calls {
    invariant stays.last()?.pier == calls[..at].last()?.pier
      and stays.last()?.departed == calls[..at].last()?.departed

    is_same_stay = calls[..at].last() is some(last)
      and last.departed == call.departed
      and call.may_continue(last)
    if not is_same_stay { stays.push(call) }
  }

  stays
}

// Whether nothing but jitter at its pier was heard under this call's number, since the earlier
// began.
fn Call.is_calm_since(self, earlier: Call) -> Bool {
  (@calm_since else @arrived.unheard_since) is some(since) and since <= earlier.arrived.at
}

// Two calls that end together are one, unless she was heard to arrive for the second.
fn Call.may_continue(self, earlier: Call) -> Bool {
  @pier == earlier.pier and (@arrived.unheard_since is not none or @is_calm_since(earlier))
}

// When she left a call that has no departure under its own number, if she has.
fn end_of(
  open: Call,
  last_heard: Moment,
  earlier: [Call],
  next: Call?,
  under_way: [Moment],
) -> Timing? {
  // She went back to an earlier number there, whose own call had seemed to go on meanwhile.
  resumed = earlier.last_where(call => {
    call.pier == open.pier and call.departed is some(left) and left.at > last_heard
  })

  if resumed?.departed is some(left) and left.at <= (next?.arrived.at else left.at) { return left }
  following = try next
  has_stayed = following.pier == open.pier
    and following.is_calm_since(open)
    and not under_way.any(at => open.arrived.at < at <= following.arrived.at)
  if has_stayed { return following.departed }
  Timing { at: max(following.arrived.at, last_heard), unheard_since: last_heard }
}
