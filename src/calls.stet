// A call is one stay of one vessel at one pier.
import ./fleet { Mmsi, Name }
import ./piers { Renamings }

// When something happened. `at` is the first report that shows it. If the vessel had gone unheard,
// it may have happened at any time since the report before.
pub data Timing { at: Moment, unheard_since: Moment? = none }

pub data Call {
  pier: Name,
  arrived: Timing,
  departed: Timing? = none,
  // It went unheard on its way here, so a call may have been missed.
  follows_silence: Bool = false,
  // The piers where it was heard slow, from leaving its previous call to reaching this one.
  slowed_at: List<Name> = [],
  // The piers where it was heard slow before leaving its previous call. They may be jitter.
  strayed_to: List<Name> = [],
}

// Whether any of the call falls in this period.
pub fn Call.overlaps(self, from: Moment, until: Moment) -> Bool {
  @arrived.at < until and (@departed?.at else from) >= from
}

// Whether the vessel may have made a call that wasn't logged, at this pier, on its way here.
pub fn Call.may_follow_call_at(self, pier: Name) -> Bool {
  @follows_silence or @slowed_at.has(pier)
}

// A vessel's passage from one call to the next. It's known by when the first of them began, which
// is the same in any logbook that has it.
pub data Trip { mmsi: Mmsi, from_call: Moment }

// A vessel's calls in and around some period, in order. None is left out between the last one
// before that period and the first one after it.
pub data Logbook {
  mmsi: Mmsi,
  calls: List<Call>,
  last_heard: Moment?,
  // Since it was last alongside: whether it has gone unheard, and the piers where it has been heard
  // slow. No call records these yet.
  went_unheard: Bool = false,
  slowed_at: List<Name> = [],
}

pub fn Logbook.update_names(edit self, renamings: Renamings) {
  for edit pier in @slowed_at { renamings.update(edit pier) }
  for edit call in @calls {
    renamings.update(edit call.pier)
    for edit pier in call.slowed_at { renamings.update(edit pier) }
    for edit pier in call.strayed_to { renamings.update(edit pier) }
  }
}

// Makes one logbook of those that a boat has under her different numbers.
pub fn Logbook.joined(mmsi: Mmsi, parts: [Logbook]) -> Logbook {
  latest = parts.max_by(part => part.last_heard else Moment.epoch())
    else return Logbook { mmsi, calls: [], last_heard: none }
  logged = parts
    .flat_map(part => part.calls.map(call => (call, part.last_heard else call.arrived.at)))
    .sorted_by(((call, _)) => call.arrived.at)

  var ended = logged.map(((call, _)) => call)
  for at, (call, last_heard) in reverse logged {
    if call.departed is none {
      ended[at].departed = end_of(call, last_heard, ended[..at], ended.get(at + 1))
    }
  }

  var calls = List<Call>()
  for call in take ended {
    is_same_stay =
      calls.last() is some(last) and last.departed == call.departed and call.may_continue(last)
    if not is_same_stay { calls.push(call) }
  }

  Logbook { ..latest, mmsi, calls }
}

// A boat that's next heard at the same pier stayed there.
fn Call.may_continue(self, earlier: Call) -> Bool {
  @pier == earlier.pier and @arrived.unheard_since is not none
}

// When she left a call that has no departure under its own number, if she has.
fn end_of(open: Call, last_heard: Moment, earlier: [Call], next: Call?) -> Timing? {
  // She went back to an earlier number there, whose own call had seemed to go on meanwhile.
  resumed = earlier.last_where(call => {
    call.pier == open.pier and call.departed is some(left) and left.at > last_heard
  })

  if resumed?.departed is some(left) and left.at <= (next?.arrived.at else left.at) { return left }
  following = try next
  if following.may_continue(open) { return following.departed }
  Timing { at: max(following.arrived.at, last_heard), unheard_since: last_heard }
}
