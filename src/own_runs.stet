// When a boat's own sailings have the better right to her trips, whatever the costs.
part of matching

// A boat that's late on a long sailing of its own may happen to keep a shorter one's times for part
// of the way. That's no reason to break up the long one, which therefore gets to go first.
fn Matcher.behind_own_runs(self, run: Run, cost: Duration) -> Duration {
  var raised = cost
  for own in @own_runs.get(run.mmsi) else return cost {
    is_part = own.run.spans(run) and run.visits.size < own.run.visits.size
    if is_part { raised = max(raised, own.cost + 1s) }
  }

  raised
}

// When its turn comes, a run that overreaches one of her own, or that covers another boat's sailing
// only roughly, has to wait for that own run. It can have the trips if that sailing turns out to
// have been run otherwise. Returns the cost at which it may go, or none if it may not.
fn Matcher.cost_in_turn(self, candidate: Candidate) -> Duration? {
  Candidate { run, cost, .. } = candidate
  if cost > @turn { return cost }
  (sailing, calls) = (@sailings[candidate.sailing], @logbooks[candidate.logbook].calls)
  is_rough_cover = run.mmsi != sailing.rostered and runs.is_rough(run, sailing, calls)
  rivals = @whole_runs_of(run.mmsi)
    .filter(own => run.overlaps(own.run) and not @is_accounted_for(own.sailing))
    .filter(own => is_rough_cover or @overreaches(run, sailing, own))
  last = (rivals + @later_covers(candidate)).map(rival => rival.cost).max() else return cost
  if last >= @turn { return last + 1s }
  if is_rough_cover and not rivals.is_empty() { none } else { cost }
}

fn Matcher.whole_runs_of(self, mmsi: Mmsi) -> [Candidate] { @whole_runs.get(mmsi) else return [] }

// A substitute who seems to double back for a stop may be on the next sailings of the duty that
// she's covering. Returns her runs of those that it would overreach.
fn Matcher.later_covers(self, candidate: Candidate) -> List<Candidate> {
  (run, sailing) = (candidate.run, @sailings[candidate.sailing])
  if run.mmsi == sailing.rostered
      or not runs.doubles_back(run, sailing, @logbooks[candidate.logbook].calls) {
    return []
  }

  duty = @duties.get(sailing.rostered) else panic("it has this sailing")
  duty
    .filter(at => sailing.stops[0].due < @sailings[at].stops[0].due <= runs.deadline(sailing))
    .filter(at => not @credits.runs.has(at))
    .flat_map(at => @candidates(candidate.logbook, at))
    .filter(cover => @overreaches(run, sailing, cover))
}

// Whether the sailing has gone to a substitute, or has every stop already.
fn Matcher.is_accounted_for(self, at: Size) -> Bool {
  @credits.runs.get(at) is some(run)
    and (run.mmsi != @sailings[at].rostered or runs.is_whole(run, @sailings[at]))
}

// Whether the run reaches across a gap to take a trip of a later sailing of her own, though she
// made every stop of that one and is nearer to its times.
fn Matcher.overreaches(self, run: Run, sailing: Sailing, own: Candidate) -> Bool {
  (later, calls) = (@sailings[own.sailing], @logbooks[own.logbook].calls)
  if later.stops[0].due <= sailing.stops[0].due or not runs.is_whole(own.run, later) {
    return false
  }

  if not runs.reaches_into(run, own.run, calls) { return false }

  // A gap says nothing about which of two sailings she ran, if the same calls make up each.
  if runs.is_whole(run, sailing) and run.calls() == own.run.calls() { return false }

  // They're compared where the run has taken a trip. A boat that left on the later one in good time
  // is near to its times, however soon she arrived.
  taken =
    run.visits.first_where(visit => visit.call > own.run.first_trip()) else panic("they overlap")
  kept = own.run.visits.last_where(visit => visit.call <= taken.call) else panic("it began before")
  min(runs.time_off_at(kept, own.run, later, calls), own.cost)
    < runs.time_off_at(taken, run, sailing, calls)
}
