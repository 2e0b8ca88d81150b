// Decides which vessel ran each sailing. The runs that could be one take turns, the least delayed
// first, and each gets its sailing unless its trips have gone or precedence.stet holds it back.
part precedence

import ./calls { Logbook }
import ./credits { Credits, Run, Visit }
import ./fleet { Mmsi, Name }
import ./runs
import ./timetable { Sailing }

// What a manager has decided about a sailing, which is then left out of that contest.
pub type Ruling = canceled | assigned(Start)

// The logbook of a sailing's boat, and the call in it whose departure began the sailing.
pub data Start { logbook: Size, visit: Visit }

// A run that could be a sailing. `delay` is how late she counts as being on it, which is her
// weighted delay unless the run is part of a longer one of her own.
data Candidate { sailing: Size, logbook: Size, run: Run, delay: Duration }

// A sailing's best candidate. Its turn is its delay, unless it has to wait for a rival.
data Queued { candidate: Candidate, turn: Duration }

// Ties go to the earlier sailing, so that the answer is always the same.
fn goes_first(a: Queued, b: Queued) -> Bool {
  (a.turn, a.candidate.sailing) < (b.turn, b.candidate.sailing)
}

type Matcher {
  sailings: [Sailing],
  logbooks: [Logbook],
  now: Moment,
  callers: Map<Name, List<Size>>,  // The logbooks that have a call at each pier.
  credits: Credits,

  // The uncorrected sailings that each vessel is rostered for, its best run of each, and all of its
  // runs of them that have every stop.
  duties: Map<Mmsi, List<Size>> = Map(),
  best_own_runs: Map<Mmsi, List<Candidate>> = Map(),
  whole_own_runs: Map<Mmsi, List<Candidate>> = Map(),

  turn: Duration = 0s,  // Every turn before this one is over.
}

spec fn is_possible(
  at: Int,
  run: Run,
  sailings: [Sailing],
  logbooks: [Logbook],
  now: Moment,
) -> Bool {
  0 <= at < sailings.size
    and any logbook in logbooks { runs.could_be(run, sailings[at], logbook, now) }
}

spec fn is_as_assigned(
  at: Int,
  run: Run,
  sailings: [Sailing],
  logbooks: [Logbook],
  now: Moment,
  rulings: Map<Int, Ruling>,
) -> Bool {
  0 <= at < sailings.size
    and rulings.get(at) is some(:assigned(start))
    and start.logbook < logbooks.size
    and run.visits[0] == start.visit
    and runs.goes_on(run, sailings[at], logbooks[start.logbook], now)
}

// Whether each of the first sailings has the trip from its assigned departure, if it has one.
spec fn are_reserved(
  credits: Credits,
  count: Int,
  logbooks: [Logbook],
  rulings: Map<Int, Ruling>,
) -> Bool {
  every at in 0..count {
    if rulings.get(at) is some(:assigned(start)) {
      start.logbook < logbooks.size
        and credits.owner(logbooks[start.logbook].mmsi, start.visit.call) == at
    }
  }
}

// The rulings go by the number of the sailing.
pub fn assign(
  sailings: [Sailing],
  logbooks: [Logbook],
  now: Moment,
  rulings: Map<Int, Ruling> = Map(),
) -> Credits {
  // A sailing is credited only with calls at its own piers, within the limits on its times. If a
  // manager has ruled on it, it has no run but one that begins with its assigned departure.
  claim every at, run in result.runs {
    if rulings.has(at) {
      is_as_assigned(at, run, sailings, logbooks, now, rulings)
    } else {
      is_possible(at, run, sailings, logbooks, now)
    }
  }

  // No other sailing gets the trip from an assigned departure.
  claim every at in 0..sailings.size {
    if rulings.get(at) is some(:assigned(start)) {
      every other, run in result.runs {
        other == at
          or run.mmsi != logbooks[start.logbook].mmsi
          or not (run.first_trip() <= start.visit.call < run.end_trip())
      }
    }
  }

  // Nor does it cost an assigned sailing any of its later trips.
  claim every at, run in assigned_runs(sailings, logbooks, now, rulings).runs {
    result.runs.get(at) == run
  }

  credits = assigned_runs(sailings, logbooks, now, rulings)
  var matcher = Matcher.new(sailings, logbooks, now, rulings, credits)
  var waiting = Heap<Queued>()
  for at in 0..sailings.size {
    if rulings.has(at) { continue }
    if matcher.best(at) is some(first) { waiting.push(first, goes_first) }
  }

  // `best` queues only a run that may go as things stand, or one whose turn is still to come. So a
  // sailing comes back only if another has been settled meanwhile, or the turn has moved on. There
  // are only so many sailings and so many runs' turns, so this ends.
  while waiting.pop(goes_first) is some(Queued { candidate, turn }) {
    invariant every queued in waiting.items() {
      each = queued.candidate
      not rulings.has(each.sailing) and is_possible(each.sailing, each.run, sailings, logbooks, now)
    }

    invariant are_reserved(matcher.credits, sailings.size, logbooks, rulings)

    matcher.turn = max(matcher.turn, turn)
    if matcher.right_of(candidate) is :go
        and matcher.credits.grant(candidate.sailing, candidate.run) {
      continue
    }

    if matcher.best(candidate.sailing) is some(next) { waiting.push(next, goes_first) }
  }

  matcher.credits
}

// Every assigned departure is reserved first, so that no run goes on past one.
fn assigned_runs(
  sailings: [Sailing],
  logbooks: [Logbook],
  now: Moment,
  rulings: Map<Int, Ruling>,
) -> Credits {
  claim every at, run in result.runs { is_as_assigned(at, run, sailings, logbooks, now, rulings) }
  claim are_reserved(result, sailings.size, logbooks, rulings)

  var credits = Credits.new()
  for at in 0..sailings.size {
    invariant credits.runs.is_empty() and are_reserved(credits, at, logbooks, rulings)

    some(:assigned(start)) = rulings.get(at) else continue
    credits.reserve(at, logbooks[start.logbook].mmsi, start.visit.call)
  }

  if not rulings.any((_, ruling) => ruling is :assigned(_)) { return credits }
  matcher = Matcher.new(sailings, logbooks, now, rulings, credits)
  for at in 0..sailings.size {
    some(:assigned(start)) = rulings.get(at) else continue
    run = matcher.assigned_run(at, start) else continue
    if not credits.grant(at, run) { panic("a run ends before any trip that's taken") }
  }

  credits
}

fn Matcher.new(
  sailings: [Sailing],
  logbooks: [Logbook],
  now: Moment,
  rulings: Map<Int, Ruling>,
  take credits: Credits,
) -> Matcher {
  var matcher = Matcher { sailings, logbooks, now, callers: callers_by_pier(logbooks), credits }
  for at, sailing in sailings {
    if rulings.has(at) { continue }
    matcher.duties.get_or_insert(sailing.rostered, []).push(at)
    logbook = logbooks.find_where(each => each.mmsi == sailing.rostered) else continue
    own = matcher.candidates(logbook, at)
    least_delayed = own.min_by(each => each.delay) else continue
    matcher.best_own_runs.get_or_insert(sailing.rostered, []).push(least_delayed)
    whole = own.filter(each => runs.is_whole(each.run, sailing))
    matcher.whole_own_runs.get_or_insert(sailing.rostered, []).extend(whole)
  }

  matcher
}

fn callers_by_pier(logbooks: [Logbook]) -> Map<Name, List<Size>> {
  var callers = Map<Name, List<Size>>()
  for at, logbook in logbooks {
    for call in logbook.calls {
      edit at_pier = callers.get_or_insert(call.pier, [])
      if at_pier.last() != at { at_pier.push(at) }
    }
  }

  callers
}

// Only a vessel that called at one of the sailing's piers can have run it. Ties go to the first.
fn Matcher.best(self, at: Size) -> Queued? {
  claim if result?.candidate is some(best) {
    best.sailing == at and is_possible(best.sailing, best.run, @sailings, @logbooks, @now)
  }

  var tried = List<Size>()
  for stop in @sailings[at].stops { tried.extend(@callers.get(stop.pier) else continue) }
  tried.sort()
  tried.dedup()
  candidates = tried.flat_map(each => @candidates(each, at))
  candidates
    .filter_map(candidate => Queued { candidate, turn: try @turn_of(candidate) })
    .min_by(each => each.turn)
}

// Returns none if it's refused. Nothing is held against it until its own turn has come.
fn Matcher.turn_of(self, candidate: Candidate) -> Duration? {
  if candidate.delay > @turn { return candidate.delay }
  match @right_of(candidate) {
    :go => candidate.delay
    :wait_until(turn) => turn
    :refused => none
  }
}

fn Matcher.candidates(self, logbook: Size, at: Size) -> List<Candidate> {
  claim every each in result {
    each.sailing == at and is_possible(at, each.run, @sailings, @logbooks, @now)
  }

  sailing = @sailings[at]
  runs.find(sailing, @logbooks[logbook], @credits, @now).map(run => {
    delay = runs.weighted_delay(run, sailing, @logbooks[logbook])
    Candidate {
      sailing: at,
      logbook,
      run,
      delay: if run.mmsi == sailing.rostered {
        delay
      } else {
        @delay_behind_longer_runs(run, delay)
      },
    }
  })
}

// The run from an assigned departure, which stops short of any of her own that it would overreach.
fn Matcher.assigned_run(self, at: Size, start: Start) -> Run? {
  claim if result is some(run) {
    run.visits[0] == start.visit
      and runs.goes_on(run, @sailings[at], @logbooks[start.logbook], @now)
  }

  (sailing, logbook) = (@sailings[at], @logbooks[start.logbook])

  // A shorter run may serve its stops by other calls, and so overreach another. Each try has fewer
  // calls to use than the one before, so this ends.
  var end = logbook.calls.size
  loop {
    run = try runs.run_from(start.visit, end, sailing, logbook, @credits, @now)
    last_call = @call_to_stop_at(run, sailing, logbook) else return run
    end = last_call + 1
  }
}
