// Follows one vessel from report to report, and recognizes its arrivals and departures.
must only panic explicitly

import server/store
import ./calls { Call, Timing }
import ./fleet { Name }
import ./geo { Fix }
import ./piers { Pier }

const max_stopped_speed = 10  // One knot.
const max_slow_speed = 20     // Two knots. A vessel that's this slow at a pier may have called.
const min_stop = 20s
const min_absence = 30s

// Jitter may put a moored vessel this many metres from its pier, and at three knots.
const max_jitter_distance = 1_000
const max_jitter_speed = 30

// A vessel counts as unheard if its reports are further apart than this. A moored one reports only
// every three minutes.
const max_interval_stopped = 4m
const max_interval_moving = 90s

// A stop that hasn't lasted long enough to be a call.
pub data Stop { pier: Pier, began: Timing, calm_since: Moment? = none }

// Every report after this time would be jitter, if the vessel were moored at this pier.
pub data Calm { pier: Name, since: Moment }

// A spell outside the pier's margin, which may yet turn out to be jitter.
pub data Absence {
  since: Moment,
  is_credible: Bool,               // It has been heard moving, or far away.
  is_beyond_jitter: Bool = false,  // It has been heard fast, far away, or stopped at another pier.
}

// A call in progress. It keeps its own pier, so it can end even if the config no longer has that.
pub data Berth {
  pier: Pier,
  call: Call,
  cast_off: Timing? = none,  // The departure, unless the vessel is heard alongside again.
  absence: Absence? = none,
}

pub type Track {
  pub readonly latest: Fix? = none,
  pub readonly berth: Berth? = none,
  stop: Stop? = none,
  pub readonly went_unheard: Bool = false,  // Since it was last heard alongside a pier.

  // The piers where it has been heard slow since then, and before then. Its next call takes both.
  pub readonly slowed_at: List<Name> = [],
  strayed_to: List<Name> = [],
  went_unheard_before_leaving: Bool = false,  // In its latest call. Its next takes this too.

  // Under another number, it may be moored at any pier where its last report would be jitter.
  calms: List<Calm> = [],
}

// Saved tracks keep the name that this field first had.
pub Track is store.Row { went_unheard_before_leaving as "went_unheard_in_call" }

// The calls that one report ended and began.
pub data News { departure: Call?, arrival: Call? }

pub fn Track.new() -> Track { Track {} }

// Whether it has neither a call in progress, nor a stop that may become one.
pub fn Track.is_between_piers(self) -> Bool { @berth is none and @stop is none }

// Whether it was last heard doing more than jitter, or has been since it was last alongside.
pub fn Track.is_under_way(self) -> Bool {
  if (@latest?.speed else 0) > max_jitter_speed { return true }
  berth = @berth else return false
  left = berth.cast_off else return false
  if calm_since(berth.pier, @calms) is some(since) { return since >= left.at }

  // An earlier build noted no calms, so having none doesn't say that it's far away.
  not @calms.is_empty() or (berth.absence?.is_beyond_jitter else false)
}

fn is_stopped(fix: Fix) -> Bool { fix.speed <= max_stopped_speed }

fn is_near(pier: Pier, fix: Fix) -> Bool {
  pier.metres_to(fix.position) <= pier.radius + piers.margin
}

fn timing_of(fix: Fix, previous: Fix?) -> Timing {
  before = previous else return Timing { at: fix.at, unheard_since: Moment.epoch() }
  max_interval = if is_stopped(before) { max_interval_stopped } else { max_interval_moving }
  Timing {
    at: fix.at,
    unheard_since: if fix.at - before.at > max_interval { before.at } else { none },
  }
}

spec fn is_within(pier: Pier, fix: Fix, metres: Int) -> Bool {
  pier.metres_to(fix.position) <= metres
}

spec fn is_in_margin(pier: Pier, fix: Fix) -> Bool { is_within(pier, fix, pier.radius + 100) }

spec fn is_credible_absence(pier: Pier, fix: Fix) -> Bool {
  fix.speed > 10 or not is_within(pier, fix, 1_000)
}

spec fn is_fast_or_far(pier: Pier, fix: Fix) -> Bool {
  fix.speed > 30 or not is_within(pier, fix, 1_000)
}

// A berth keeps its pier as it was, and the config may have renamed that since.
spec fn is_another(pier: Pier, berthed_at: Pier) -> Bool {
  pier.name != berthed_at.name and not pier.former_names.has(berthed_at.name)
}

// With this report, the vessel has been stopped for 20 seconds at another pier.
spec fn has_stopped_elsewhere(pier: Pier, current: Stop?, fix: Fix) -> Bool {
  current is some(stop)
    and is_another(stop.pier, pier)
    and fix.speed <= 10
    and is_in_margin(stop.pier, fix)
    and fix.at - stop.began.at >= 20s
}

spec fn is_alongside(berth: Berth?, fix: Fix) -> Bool {
  fix.speed <= 10 and berth is some(at) and is_in_margin(at.pier, fix)
}

// Whether the vessel went unheard between these two reports.
spec fn is_after_silence(previous: Fix?, fix: Fix) -> Bool {
  before = previous else return true
  fix.at - before.at > if before.speed <= 10 { 4m } else { 90s }
}

// The time is the report's own. After a silence, it also says when that began.
spec fn is_timed_by(timing: Timing, previous: Fix?, fix: Fix) -> Bool {
  timing.at == fix.at
    and if is_after_silence(previous, fix) {
      timing.unheard_since == (previous?.at else Moment.epoch())
    } else {
      timing.unheard_since is none
    }
}

// The config's circles never overlap, so the first that holds the vessel is the only one.
spec fn is_slow_at(name: Name, fix: Fix, all_piers: [Pier]) -> Bool {
  fix.speed <= 20
    and all_piers.first_where(pier => is_within(pier, fix, pier.radius)) is some(pier)
    and pier.name == name
}

// The times that it holds follow one another: arrival, casting off, the next stop, the last report.
pub spec fn Track.is_in_order(self) -> Bool {
  last = @latest else return @berth is none and @stop is none
  if @stop is some(stop) and stop.began.at > last.at { return false }
  berth = @berth else return true
  berth.call.departed is none
    and berth.call.arrived.at <= last.at
    and if berth.cast_off is some(left) {
      berth.call.arrived.at < left.at <= (@stop?.began.at else last.at)
    } else {
      @stop is none
    }
}

// Whether this is no later than the arrival of the call in progress, or of any call to come.
pub spec fn Track.is_past(self, at: Moment) -> Bool {
  @latest is some(last) and at <= (@berth?.call.arrived.at else @stop?.began.at else last.at)
}

// The vessel is moored, and nothing since it was last in the pier's margin says that it has left.
spec fn Track.lies_at(self, pier: Pier) -> Bool {
  @berth is some(berth)
    and berth.pier == pier
    and not (berth.absence?.is_beyond_jitter else false)
    and (@stop is not some(stop) or not is_another(stop.pier, pier))
}

// Takes the vessel's next report, which has to be later than the one before.
pub fn Track.advance(edit self, fix: Fix, all_piers: [Pier]) -> News {
  claim @latest == fix

  // **Passing.** A report of over one knot is no arrival, and wipes out a stop that had begun.
  claim if fix.speed > 10 { result.arrival is none and @stop is none }

  // A stop begins with a report inside a pier's radius, and is dropped if one is outside its
  // margin.
  claim if @stop is some(stop) and @stop != old @stop {
    is_timed_by(stop.began, old @latest, fix)
      and all_piers.has(stop.pier)
      and is_within(stop.pier, fix, stop.pier.radius)
  }

  claim if @stop is some(stop) { is_in_margin(stop.pier, fix) }

  // It becomes a call after 20 seconds, with a report that's still at that pier.
  claim if result.arrival is some(call) {
    old @stop is some(stop)
      and is_in_margin(stop.pier, fix)
      and call.pier == stop.pier.name
      and call.arrived == stop.began
      and call.departed is none
      and fix.at - stop.began.at >= 20s
      and @berth == Berth { pier: stop.pier, call }
      and @stop is none
  }

  // A vessel that stays stopped there does get its call, once it has departed from its last one.
  claim if fix.speed <= 10 and not is_alongside(old @berth, fix) {
    if old @stop is some(stop) and is_in_margin(stop.pier, fix) {
      if fix.at - stop.began.at >= 20s and (old @berth is none or result.departure is not none) {
        result.arrival is not none
      } else {
        @stop == stop
      }
    } else if all_piers.any(pier => is_within(pier, fix, pier.radius)) {
      @stop is not none
    }
  }

  // Only an arrival moors a vessel, and a stop elsewhere was jitter if it's then alongside again.
  claim if result.arrival is none and (old @berth is none or result.departure is not none) {
    @berth is none
  }

  claim if is_alongside(old @berth, fix) { @stop is none }

  // **Jitter.** Until a moored vessel departs, it stays in the same call and makes no other.
  claim if old @berth is some(was) and result.departure is none {
    result.arrival is none
      and @berth is some(berth)
      and berth.call == was.call
      and berth.pier == was.pier
  }

  // However many reports of three knots or less it sends, within a kilometre of its pier and inside
  // no other, it still lies there.
  claim if old @berth is some(was) and (old self).lies_at(was.pier) {
    is_at_another =
      all_piers.any(pier => is_another(pier, was.pier) and is_within(pier, fix, pier.radius))
    if fix.speed <= 30 and is_within(was.pier, fix, 1_000) and not is_at_another {
      result.departure is none and result.arrival is none and @lies_at(was.pier)
    }
  }

  // **Leaving.** It departs exactly when it has been outside the margin for 30 seconds, with a
  // credible report among them, and has meanwhile been fast, far away or stopped at another pier.
  claim (result.departure is not none)
    == (old @berth is some(was)
      and was.absence is some(absence)
      and fix.at - absence.since >= 30s
      and not is_in_margin(was.pier, fix)
      and (absence.is_credible or is_credible_absence(was.pier, fix))
      and (absence.is_beyond_jitter
        or is_fast_or_far(was.pier, fix)
        or has_stopped_elsewhere(was.pier, old @stop, fix)))

  claim if old @berth is some(was) and result.departure is none and @berth is some(berth) {
    if is_in_margin(was.pier, fix) {
      berth.absence is none
    } else {
      berth.absence is some(absence)
        and absence.since == (was.absence?.since else fix.at)
        and absence.is_credible
          == ((was.absence?.is_credible else false) or is_credible_absence(was.pier, fix))
        and absence.is_beyond_jitter
          == ((was.absence?.is_beyond_jitter else false)
            or is_fast_or_far(was.pier, fix)
            or has_stopped_elsewhere(was.pier, old @stop, fix))
    }
  }

  // The departure is timed by the first report after the last one that was alongside.
  claim if old @berth is some(was) {
    cast_off = if result.departure is some(call) { call.departed } else { @berth?.cast_off }
    if is_alongside(was, fix) {
      cast_off is none
    } else if was.cast_off is not none {
      cast_off == was.cast_off
    } else {
      cast_off is some(timing) and is_timed_by(timing, old @latest, fix)
    }
  }

  // Departing changes nothing else about the call.
  claim if result.departure is some(call) {
    old @berth is some(was) and call == Call { ..was.call, departed: call.departed }
  }

  // **Slowing.** Unless the vessel is alongside, a report of two knots or less inside a pier's
  // radius is noted. No other report makes a note, and the next call takes them all.
  claim every name: Name {
    (result.arrival?.slowed_at else @slowed_at).has(name)
      == (not is_alongside(old @berth, fix)
        and ((old @slowed_at).has(name) or is_slow_at(name, fix, all_piers)))
  }

  // A vessel that's alongside again hadn't set out, but its next call still keeps those notes.
  claim every name: Name {
    (result.arrival?.strayed_to else @strayed_to).has(name)
      == ((old @strayed_to).has(name)
        or (is_alongside(old @berth, fix) and (old @slowed_at).has(name)))
  }

  // **Silence.** It counts from when the vessel was last alongside. The next call takes
  // the note, but not for a silence that ends with this report, since the vessel had arrived by
  // then.
  claim if result.arrival is some(call) {
    call.went_unheard == old @went_unheard
  } else {
    @went_unheard
      == (not is_alongside(old @berth, fix)
        and (old @went_unheard or is_after_silence(old @latest, fix)))
  }

  // That silence, and any that came before it was alongside again, is in the middle of a call.
  claim if result.arrival is some(call) {
    call.went_unheard_before_leaving == old @went_unheard_before_leaving
      and @went_unheard_before_leaving == is_after_silence(old @latest, fix)
  } else {
    @went_unheard_before_leaving
      == (old @went_unheard_before_leaving
        or (is_alongside(old @berth, fix)
          and (old @went_unheard or is_after_silence(old @latest, fix))))
  }

  claim if result.arrival is not none {
    @slowed_at.is_empty() and @strayed_to.is_empty() and not @went_unheard
  }

  // **Order.** A vessel never departs before it has arrived, or arrives before it has departed.
  claim if (old self).is_in_order() and (old @latest is not some(last) or last.at < fix.at) {
    @is_in_order()
      and every at: Moment {
        if (old self).is_past(at) { @is_past(at) }
      }
      and if result.departure is some(call) {
        call.departed is some(left) and call.arrived.at < left.at and @is_past(left.at)
      }
  }

  timing = timing_of(fix, @latest)
  heard_before = @latest?.at else Moment.epoch()
  @latest = fix
  had_gone_unheard = @went_unheard

  var departure: Call? = none
  if edit @berth is some(berth) { departure = berth.follow(fix, timing, @stop) }
  if @berth is some(berth) and berth.cast_off is none {
    @restart_way(timing)
  } else {
    @note_way(fix, timing, all_piers)
    @calms = calms_after(@calms, heard_before, fix, all_piers)
  }

  if @berth is some(berth) and berth.absence is none {
    @stop = none
    return News { departure: none, arrival: none }
  }

  if departure is not none { @berth = none }

  // A stop at the next pier may begin while the departure from this one is still in doubt.
  @stop = next_stop(@stop, fix, timing, @calms, all_piers)
  if @berth is none and @stop is some(stop) and stop.is_confirmed_by(fix) {
    call = Call {
      pier: stop.pier.name,
      arrived: stop.began,
      calm_since: stop.calm_since,
      went_unheard: had_gone_unheard,
      slowed_at: replace(edit @slowed_at, []),
      strayed_to: replace(edit @strayed_to, []),
      went_unheard_before_leaving: replace(
        edit @went_unheard_before_leaving,
        timing.unheard_since is not none,
      ),
    }

    @berth = Berth { pier: stop.pier, call }
    @stop = none
    @went_unheard = false
    return News { departure, arrival: call }
  }

  News { departure, arrival: none }
}

// Notes any sign that the vessel has made a call that won't be logged.
fn Track.note_way(edit self, fix: Fix, timing: Timing, all_piers: [Pier]) {
  if timing.unheard_since is not none { @went_unheard = true }
  if fix.speed <= max_slow_speed and pier_at(fix, all_piers) is some(pier) {
    @slowed_at.push_unique(pier.name)
  }
}

// The vessel is alongside, so it hadn't set out after all.
fn Track.restart_way(edit self, timing: Timing) {
  if @went_unheard or timing.unheard_since is not none { @went_unheard_before_leaving = true }
  @went_unheard = false
  @calms.clear()
  for pier in replace(edit @slowed_at, []) { @strayed_to.push_unique(pier) }
}

// Returns the finished call, once it's sure that the vessel has left.
fn Berth.follow(edit self, fix: Fix, timing: Timing, current: Stop?) -> Call? {
  if is_near(@pier, fix) {
    @cast_off = if is_stopped(fix) { none } else { @cast_off else timing }
    @absence = none
    return none
  }

  @cast_off = @cast_off else timing
  since = @absence?.since else fix.at
  is_far = @pier.metres_to(fix.position) > max_jitter_distance
  is_credible = (@absence?.is_credible else false) or not is_stopped(fix) or is_far

  // The stop may be at this same pier, if the config has moved or widened its circle.
  is_beyond_jitter = (@absence?.is_beyond_jitter else false)
    or fix.speed > max_jitter_speed
    or is_far
    or (current is some(stop) and not stop.pier.goes_by(@pier.name) and stop.is_confirmed_by(fix))
  @absence = Absence { since, is_credible, is_beyond_jitter }
  if is_credible and is_beyond_jitter and fix.at - since >= min_absence {
    Call { ..@call, departed: @cast_off }
  } else {
    none
  }
}

// Whether this report finds the vessel still stopped there, and for long enough to be a call.
fn Stop.is_confirmed_by(self, fix: Fix) -> Bool {
  is_stopped(fix) and is_near(@pier, fix) and fix.at - @began.at >= min_stop
}

fn next_stop(current: Stop?, fix: Fix, timing: Timing, calms: [Calm], all_piers: [Pier]) -> Stop? {
  if not is_stopped(fix) { return none }
  if current is some(stop) and is_near(stop.pier, fix) { return stop }
  pier = try pier_at(fix, all_piers)
  Stop { pier, began: timing, calm_since: calm_since(pier, calms) }
}

// The piers where this report would be jitter, each with the last report that wouldn't have been.
fn calms_after(calms: [Calm], heard_before: Moment, fix: Fix, all_piers: [Pier]) -> List<Calm> {
  if fix.speed > max_jitter_speed { return [] }
  inside = pier_at(fix, all_piers)
  all_piers
    .filter(
      pier => (inside?.name else pier.name) == pier.name
        and pier.metres_to(fix.position) <= max_jitter_distance
    )
    .map(pier => Calm { pier: pier.name, since: calm_since(pier, calms) else heard_before })
}

fn calm_since(pier: Pier, calms: [Calm]) -> Moment? {
  calms.first_where(calm => pier.goes_by(calm.pier))?.since
}

fn pier_at(fix: Fix, all_piers: [Pier]) -> read Pier? {
  all_piers.first_where(pier => pier.metres_to(fix.position) <= pier.radius)
}
