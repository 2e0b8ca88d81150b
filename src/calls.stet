// A call is one stay of one vessel at one pier, and a logbook lists a vessel's calls.
import ./fleet { Mmsi, Name }
import ./piers { Renamings }

// When something happened. `at` is the first report that shows it. If the vessel had gone unheard,
// it may have happened at any time since the report before.
pub data Timing { at: Moment, unheard_since: Moment? = none }

pub data Call {
  pier: Name,
  arrived: Timing,
  departed: Timing? = none,
  // It went unheard on its way here, so a call may have been missed.
  follows_silence: Bool = false,
  // The piers where it was heard slow, from leaving its previous call to reaching this one.
  slowed_at: List<Name> = [],
  // The piers where it was heard slow before leaving its previous call. They may be jitter.
  strayed_to: List<Name> = [],
  // It went unheard in the middle of its previous call, which may hide a round trip.
  follows_silent_call: Bool = false,
  // All that was heard under its number after this, until it arrived, would be jitter at this pier.
  // Earlier builds didn't note it.
  calm_since: Moment? = none,
}

// Whether any of the call falls in this period.
pub fn Call.overlaps(self, from: Moment, until: Moment) -> Bool {
  @arrived.at < until and (@departed?.at else from) >= from
}

// **A repeat call** is at the same pier as the call just before it.
pub fn is_repeat(calls: [Call], at: Size) -> Bool { calls[at].pier == calls[at - 1].pier }

// Whether the vessel may have made a call that wasn't logged, at this pier, on its way here.
pub fn Call.may_follow_call_at(self, pier: Name) -> Bool {
  @follows_silence or @slowed_at.has(pier)
}

// A vessel's passage from one call to the next. It's known by when the first of them began, which
// is the same in any logbook that has it.
pub data Trip { mmsi: Mmsi, from_call: Moment }

// A vessel's calls in and around some period, in order. None is left out between the last one
// before that period and the first one after it.
pub data Logbook {
  mmsi: Mmsi,
  calls: List<Call>,
  last_heard: Moment?,
  // Since it was last alongside: whether it has gone unheard, and the piers where it has been heard
  // slow. No call records these yet.
  went_unheard: Bool = false,
  slowed_at: List<Name> = [],
  is_under_way: Bool = false,  // When it was last heard.
}

pub fn Logbook.update_names(edit self, renamings: Renamings) {
  for edit pier in @slowed_at { renamings.update(edit pier) }
  for edit call in @calls {
    renamings.update(edit call.pier)
    for edit pier in call.slowed_at { renamings.update(edit pier) }
    for edit pier in call.strayed_to { renamings.update(edit pier) }
  }
}
