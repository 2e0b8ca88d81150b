// Chooses the stop that each call serves, once a run has begun.
part of runs

type Search {
  stops: [PlannedStop],
  logbook: read Logbook,
  credits: read Credits,
  first: Visit,
  end: Size,  // No call from this one on may be used.
  deadline: Moment,
}

fn Search.new(
  first: Visit,
  end: Size,
  sailing: Sailing,
  logbook: Logbook,
  credits: Credits,
) -> Search {
  Search { stops: sailing.stops, logbook, credits, first, end, deadline: deadline(sailing) }
}

// A visit, and the most stops that can be served by it and those after it.
data Step { visit: Visit, count: Size }

// The next visit, of those that let the most stops be served. It's made by the earliest call that
// can, at the stop that's nearest in time, or the earlier on a tie. But it has to be nearer to its
// time than any call that it passes over is to ending the sailing. `known` saves repeating the
// work.
fn Search.best_after(self, last: Visit, edit known: Map<Visit, Size>) -> Step? {
  claim if result is some(Step { visit, .. }) {
    last.stop < visit.stop < @stops.size
      and last.call < visit.call < @logbook.calls.size
      and arrives_in_time(@logbook.calls[visit.call], @stops[visit.stop])
      and is_not_ended(@stops, @logbook.calls, last.call + 1, visit.call)
  }

  last_stop = @stops[@stops.size - 1]
  var best: Step? = none
  var to_beat: Duration? = none  // How early she was at the last pier, if she has been there.
  for at in last.call + 1..@end {
    invariant is_not_ended(@stops, @logbook.calls, last.call + 1, at)

    if (best?.count else 0) >= min(@stops.size - 1 - last.stop, @end - at) { break }
    if @is_out_of_reach(at) { break }
    (call, is_second_try) = (@logbook.calls[at], @is_second_try(last, at))
    for stop in last.stop + 1..@stops.size {
      if is_second_try or (best?.count else 0) > @stops.size - stop { break }
      if not is_reached(@stops[stop], call) { continue }
      if to_beat is some(limit) and deviation(@stops[stop], call.arrived.at) >= limit { continue }
      visit = Visit { stop, call: at }

      // allow(may-not-terminate): each level is at a later stop of the route.
      step = Step { visit, count: 1 + @most_after(visit, edit known) }
      if best is not some(rival) or @is_better(step, rival) { best = step }
    }

    if @has_turned_back(last, at) { break }
    if is_second_try or call.pier != last_stop.pier { continue }

    // No later call could be nearer to its time, so only an earlier stop can carry the run on.
    if call.arrived.at >= last_stop.due { break }

    // If she has only moored there again, it's the first try that times her arrival.
    is_again = to_beat is not none and is_repeat(@logbook.calls, at)
    if is_reached(last_stop, call) and not is_again {
      to_beat = deviation(last_stop, call.arrived.at)
    }
  }

  best
}

fn Search.most_after(self, last: Visit, edit known: Map<Visit, Size>) -> Size {
  if last.stop == @stops.size - 1 { return 0 }
  if known.get(last) is some(count) { return count }
  count = @best_after(last, edit known)?.count else 0
  known[last] = count
  count
}

// The rival was found first.
fn Search.is_better(self, step: Step, rival: Step) -> Bool {
  if step.count != rival.count { return step.count > rival.count }
  (call, goes_further) = (@logbook.calls[step.visit.call], step.count > 1)
  step.visit.call == rival.visit.call
    and call_deviation(@stops[step.visit.stop], call, goes_further)
      < call_deviation(@stops[rival.visit.stop], call, goes_further)
}

// Whether the call is too late for the sailing, or the trip to it is another's.
fn Search.is_out_of_reach(self, at: Size) -> Bool {
  @logbook.calls[at].arrived.at > @deadline
    or (at - 1 > @first.call and @credits.is_taken(@logbook.mmsi, at - 1))
}

// Whether the boat is back at the pier that it last served, and has been at no other of the route.
fn Search.is_back(self, last: Visit, at: Size) -> Bool {
  pier = @stops[last.stop].pier
  @logbook.calls[at].pier == pier
    and @logbook.calls[last.call + 1..at].all(
      call => call.pier == pier or not has_pier(@stops, call.pier)
    )
}

// **A second try** at mooring serves no stop. A boat that's back at the pier it has just served may
// seem to have passed every stop until the route's return there. But it's only mooring again if it
// was away for under half the planned time, or if it goes on to one of those stops. At the route's
// end, where it goes next is no evidence. Unlike a repeat call, it may follow one off the route.
fn Search.is_second_try(self, last: Visit, at: Size) -> Bool {
  if not @is_back(last, at) { return false }
  (calls, call) = (@logbook.calls[..], @logbook.calls[at])
  passed = @stops[last.stop + 1..].find_where(stop => is_reached(stop, call)) else return true
  next = last.stop + 1 + passed
  left = calls[last.call].departed else panic("only a vessel's latest call has no departure")
  if (call.arrived.at - left.at) * 2 < @stops[next].due - @stops[last.stop].due { return true }
  if next == @stops.size - 1 { return false }
  onward = calls[at..].first_where(later => {
    later.pier != call.pier and @stops.any(stop => is_reached(stop, later))
  }) else return false

  has_pier(@stops[last.stop..next], onward.pier)
}

// Whether the call ends the run unless it serves a stop, since the boat is back where it began, or
// further back than that. A second try at mooring doesn't, except at the sailing's first stop.
fn Search.has_turned_back(self, last: Visit, at: Size) -> Bool {
  if last.stop > 0 and @is_back(last, at) { return false }
  pier = @logbook.calls[at].pier
  pier == @stops[@first.stop].pier
    or (has_pier(@stops[..@first.stop], pier) and not has_pier(@stops[@first.stop..], pier))
}

fn has_pier(stops: [PlannedStop], pier: Name) -> Bool { stops.any(stop => stop.pier == pier) }
