// Chooses the stop that each call serves, once a run has begun.
part of runs

type Search {
  stops: [PlannedStop],
  logbook: read Logbook,
  credits: read Credits,
  first: Visit,
  end: Size,  // No call from this one on may be used.
  deadline: Moment,
}

// A visit, and the most stops that can be served by it and those after it.
data Step { visit: Visit, count: Size }

// The next visit, of those that let the most stops be served. It's made by the earliest call that
// can, at the stop that's nearest in time, or the earlier on a tie. `known` saves repeating the
// work.
fn Search.best_after(self, last: Visit, edit known: Map<Visit, Size>) -> Step? {
  require last.stop < @stops.size

  claim if result is some(Step { visit, .. }) {
    last.stop < visit.stop < @stops.size
      and last.call < visit.call < @logbook.calls.size
      and arrives_in_time(@logbook.calls[visit.call], @stops[visit.stop])
      and is_not_ended(@stops, @logbook.calls, last.call + 1, visit.call)
  }

  var best: Step? = none, ending = Ending.not_reached
  for at in last.call + 1..@end {
    invariant is_not_ended(@stops, @logbook.calls, last.call + 1, at)

    most_from_here = min(@stops.size - 1 - last.stop, @end - at)
    if (best?.count else 0) >= most_from_here or @is_out_of_reach(at) { break }
    if not @is_second_try(last, at) {
      @try_call(at, last, ending, edit best, edit known)
      ending = ending.after(at, @stops, @logbook.calls)
    }

    if ending is :ended or has_turned_back(@first, last, at, @stops, @logbook.calls) { break }
  }

  best
}

// Tries the call at each later stop that it could serve, and keeps any step that's better.
fn Search.try_call(
  self,
  at: Size,
  last: Visit,
  ending: Ending,
  edit best: Step?,
  edit known: Map<Visit, Size>,
) {
  claim best == old best
    or (best is some(Step { visit, .. })
      and last.stop < visit.stop < @stops.size
      and visit.call == at
      and arrives_in_time(@logbook.calls[at], @stops[visit.stop]))

  call = @logbook.calls[at]
  for stop in last.stop + 1..@stops.size {
    if (best?.count else 0) > @stops.size - stop { break }
    if not is_reached(@stops[stop], call) or not ending.allows(@stops[stop], call) { continue }
    visit = Visit { stop, call: at }

    // allow(may-not-terminate): each level is at a later stop of the route.
    step = Step { visit, count: 1 + @most_after(visit, edit known) }
    if best is not some(rival) or @is_better(step, rival) { best = step }
  }
}

fn Search.most_after(self, last: Visit, edit known: Map<Visit, Size>) -> Size {
  if last.stop == @stops.size - 1 { return 0 }
  if known.get(last) is some(count) { return count }
  count = @best_after(last, edit known)?.count else 0
  known[last] = count
  count
}

// The rival was found first.
fn Search.is_better(self, step: Step, rival: Step) -> Bool {
  if step.count != rival.count { return step.count > rival.count }
  (call, goes_further) = (@logbook.calls[step.visit.call], step.count > 1)
  step.visit.call == rival.visit.call
    and call_deviation(@stops[step.visit.stop], call, goes_further)
      < call_deviation(@stops[rival.visit.stop], call, goes_further)
}

// **A second try** at mooring serves no stop. A boat that's back at the pier it has just served may
// seem to have passed every stop until the route's return there. But it's only mooring again if it
// was away for under half the planned time, or if it goes on to one of those stops. At the route's
// end, where it goes next is no evidence. Unlike a repeat call, it may follow one off the route.
fn Search.is_second_try(self, last: Visit, at: Size) -> Bool {
  if not is_back(last, at, @stops, @logbook.calls) { return false }
  (calls, call) = (@logbook.calls[..], @logbook.calls[at])
  passed = @stops[last.stop + 1..].find_where(stop => is_reached(stop, call)) else return true
  next = last.stop + 1 + passed
  left = calls[last.call].departed else panic("only a vessel's latest call has no departure")
  if (call.arrived.at - left.at) * 2 < @stops[next].due - @stops[last.stop].due { return true }
  if next == @stops.size - 1 { return false }
  onward = calls[at..].first_where(later => {
    later.pier != call.pier and @stops.any(stop => is_reached(stop, later))
  }) else return false

  has_pier(@stops[last.stop..next], onward.pier)
}

fn has_pier(stops: [PlannedStop], pier: Name) -> Bool { stops.any(stop => stop.pier == pier) }
