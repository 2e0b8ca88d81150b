// A call is one stay of one vessel at one pier, and a logbook lists a vessel's calls.
import server/store
import ./fleet { Mmsi, Name }
import ./piers { Renamings }

// When something happened. `at` is the first report that shows it. If the vessel had gone unheard,
// it may have happened at any time since the report before.
pub data Timing { at: Moment, unheard_since: Moment? = none }

pub data Call {
  pier: Name,
  arrived: Timing,
  departed: Timing? = none,

  // The notes of its way here, from leaving its previous call: whether it went unheard, and the
  // piers where it was heard slow. `Track` gathers these and the next two, under the same names.
  went_unheard: Bool = false,
  slowed_at: List<Name> = [],

  // The same from the middle of its previous call. Those piers may be jitter, and that silence may
  // hide a round trip.
  strayed_to: List<Name> = [],
  went_unheard_before_leaving: Bool = false,

  // All that was heard under its number after this, until it arrived, would be jitter at this pier.
  // Earlier builds didn't note it.
  calm_since: Moment? = none,
}

// Saved calls keep the names that these fields first had.
pub Call is store.Row {
  went_unheard as "follows_silence", went_unheard_before_leaving as "follows_silent_call"
}

// Whether any of the call falls in this period.
pub fn Call.overlaps(self, from: Moment, until: Moment) -> Bool {
  @arrived.at < until and (@departed?.at else from) >= from
}

// **A repeat call** is at the same pier as the call just before it.
pub fn is_repeat(calls: [Call], at: Size) -> Bool { calls[at].pier == calls[at - 1].pier }

// A vessel's passage from one call to the next. It's known by when the first of them began, which
// is the same in any logbook that has it.
pub data Trip { mmsi: Mmsi, from_call: Moment }

// A vessel's calls in and around some period, in order. None is left out between the last one
// before that period and the first one after it.
pub data Logbook {
  mmsi: Mmsi,
  calls: List<Call>,
  last_heard: Moment?,
  // The notes of its way since it was last alongside, which no call has yet.
  went_unheard: Bool = false,
  slowed_at: List<Name> = [],
  is_under_way: Bool = false,  // When it was last heard.
}

// Whether the vessel may have made a call at this pier that wasn't logged, on its way to the given
// call. One past its last stands for the way that it has come since.
pub fn Logbook.may_hide_call(self, pier: Name, on_way_to: Size) -> Bool {
  (went_unheard, slowed_at) = if @calls.get(on_way_to) is some(call) {
    (call.went_unheard, call.slowed_at[..])
  } else {
    (@went_unheard, @slowed_at[..])
  }

  went_unheard or slowed_at.has(pier)
}

pub fn Logbook.update_names(edit self, renamings: Renamings) {
  for edit pier in @slowed_at { renamings.update(edit pier) }
  for edit call in @calls {
    renamings.update(edit call.pier)
    for edit pier in call.slowed_at { renamings.update(edit pier) }
    for edit pier in call.strayed_to { renamings.update(edit pier) }
  }
}
