// When one run has the better right to a boat's trips than another, however well that one fits.
// There are three rules, which NOTES.md gives under the same names: a part of a longer sailing, a
// rough cover and an overreach.
//
// A run gives way by taking its turn just after its rival's. So it can still have the trips if the
// rival's sailing turns out to have been run otherwise. An assigned run has no turn to wait for,
// and stops short instead.
part of matching

// What a candidate may do when its turn comes.
type Right = go | wait_until(turn: Duration) | refused

// Reports are dated in whole seconds, so this is the very next turn.
fn just_after(rival: Candidate) -> Duration { rival.delay + 1s }

// **A part of a longer sailing.** A boat that's late on a long sailing of her own may happen to
// keep another boat's times for part of the way. That's no reason to break hers up, so she counts
// as later on the part than on the whole. This holds from the start, whatever becomes of hers.
fn Matcher.delay_behind_longer_runs(self, cover: Run, delay: Duration) -> Duration {
  var raised = delay
  for own in @best_own_runs.get(cover.mmsi) else return delay {
    is_part = own.run.spans(cover) and cover.visits.size < own.run.visits.size
    if is_part { raised = max(raised, just_after(own)) }
  }

  raised
}

// The other two rules depend on what has been settled so far. An overreach only has to let its
// rivals go first, but a rough cover is refused for as long as her own sailing needs the trips.
fn Matcher.right_of(self, candidate: Candidate) -> Right {
  (run, sailing) = (candidate.run, @sailings[candidate.sailing])
  is_rough_cover = @is_rough_cover(candidate)
  own_rivals =
    @own_runs_at_stake(run).filter(own => is_rough_cover or @overreaches(run, sailing, own))
  rivals = own_rivals + @overreached_covers(candidate)
  if rivals.max_by(rival => rival.delay) is some(last) and last.delay >= @turn {
    return :wait_until(just_after(last))
  }

  if is_rough_cover and not own_rivals.is_empty() { :refused } else { :go }
}

// Her whole runs of her own sailings that share a trip with this one, and may still be wanted.
fn Matcher.own_runs_at_stake(self, run: Run) -> List<Candidate> {
  whole = @whole_own_runs.get(run.mmsi) else return []
  whole.filter(own => run.overlaps(own.run) and not @is_accounted_for(own.sailing))
}

// Whether the sailing has gone to a substitute, or has every stop already.
fn Matcher.is_accounted_for(self, at: Size) -> Bool {
  @credits.runs.get(at) is some(run)
    and (run.mmsi != @sailings[at].rostered or runs.is_whole(run, @sailings[at]))
}

// **A rough cover** is a run of another boat's sailing that has a missed stop or an extra call.
fn Matcher.is_rough_cover(self, candidate: Candidate) -> Bool {
  (run, sailing) = (candidate.run, @sailings[candidate.sailing])
  run.mmsi != sailing.rostered and runs.is_rough(run, sailing, @logbooks[candidate.logbook].calls)
}

// **An overreach.** The run reaches across a break to take a trip of her run of a later sailing,
// though she made every stop of that one and is nearer to its times. The later sailing may be her
// own, or one that she's covering.
fn Matcher.overreaches(self, run: Run, sailing: Sailing, rival: Candidate) -> Bool {
  (later, calls) = (@sailings[rival.sailing], @logbooks[rival.logbook].calls)
  if later.stops[0].due <= sailing.stops[0].due or not runs.is_whole(rival.run, later) {
    return false
  }

  // A break says nothing about which of two sailings she ran, if the same calls make up each.
  runs.reaches_into(run, rival.run, calls)
    and not (runs.is_whole(run, sailing) and run.calls() == rival.run.calls())
    and @is_nearer_to(rival, run, sailing)
}

// Whether she's nearer to the rival's times than to this sailing's, at the first stop that the run
// reaches by one of the rival's trips.
fn Matcher.is_nearer_to(self, rival: Candidate, run: Run, sailing: Sailing) -> Bool {
  calls = @logbooks[rival.logbook].calls
  taken =
    run.visits.first_where(visit => visit.call > rival.run.first_trip()) else panic("they overlap")
  kept =
    rival.run.visits.last_where(visit => visit.call <= taken.call) else panic("it began before")
  off_this = runs.visit_deviation(taken, run, sailing, calls)
  off_rival = runs.visit_deviation(kept, rival.run, @sailings[rival.sailing], calls)

  // She's near to the rival's times if she left on it with little delay, however soon she arrived.
  off_rival < off_this or rival.delay < off_this
}

// A substitute who seems to double back for a stop may be on the next sailings of the duty that
// she's covering. Returns her runs of those that this one overreaches.
fn Matcher.overreached_covers(self, candidate: Candidate) -> List<Candidate> {
  (run, sailing) = (candidate.run, @sailings[candidate.sailing])
  if run.mmsi == sailing.rostered
      or not runs.doubles_back(run, sailing, @logbooks[candidate.logbook].calls) {
    return []
  }

  duty = @duties.get(sailing.rostered) else panic("it has this sailing")
  duty
    .filter(at => sailing.stops[0].due < @sailings[at].stops[0].due <= runs.deadline(sailing))
    .filter(at => not @credits.runs.has(at))
    .flat_map(at => @candidates(candidate.logbook, at))
    .filter(cover => @overreaches(run, sailing, cover))
}

// If an assigned run overreaches one of her own, returns the last call that it may use. That's the
// one that the rival begins with, and the run has a trip from there or later.
fn Matcher.call_to_stop_at(self, run: Run, sailing: Sailing, logbook: Logbook) -> Size? {
  // A manager who says that she covered for another boat is believed, if she was heard all the way.
  if run.mmsi != sailing.rostered and not runs.has_silence(run, logbook.calls) { return none }
  own_runs = try @best_own_runs.get(run.mmsi)
  rival = try own_runs.first_where(own => @overreaches(run, sailing, own))
  rival.run.visits[0].call
}
