// Decides which vessel ran each sailing. The likeliest pairing is settled first, then the likeliest
// of what's left, and so on.
part own_runs

import ./calls { Logbook }
import ./credits { Credits, Run, Visit }
import ./fleet { Mmsi, Name }
import ./runs
import ./timetable { Sailing }

// What a manager has decided about a sailing, which is then left out of that contest.
pub type Ruling = canceled | assigned(Start)

// The logbook of a sailing's boat, and the call in it whose departure began the sailing.
pub data Start { logbook: Size, visit: Visit }

data Candidate { sailing: Size, logbook: Size, run: Run, cost: Duration }

// Ties go to the earlier sailing, so that the answer is always the same.
fn is_likelier(a: Candidate, b: Candidate) -> Bool { (a.cost, a.sailing) < (b.cost, b.sailing) }

fn cheapest(candidates: [Candidate]) -> Candidate? { candidates.min_by(each => each.cost) }

type Matcher {
  sailings: [Sailing],
  logbooks: [Logbook],
  now: Moment,
  callers: Map<Name, List<Size>>,  // The logbooks that have a call at each pier.
  credits: Credits,

  // The uncorrected sailings that each vessel is rostered for, its best run of each, and all of its
  // runs of them that have every stop.
  duties: Map<Mmsi, List<Size>> = Map(),
  own_runs: Map<Mmsi, List<Candidate>> = Map(),
  whole_runs: Map<Mmsi, List<Candidate>> = Map(),

  turn: Duration = 0s,  // Whatever costs less than this has had its turn.
}

spec fn is_possible(
  at: Int,
  run: Run,
  sailings: [Sailing],
  logbooks: [Logbook],
  now: Moment,
) -> Bool {
  0 <= at < sailings.size
    and any logbook in logbooks { runs.could_be(run, sailings[at], logbook, now) }
}

spec fn is_as_assigned(
  at: Int,
  run: Run,
  sailings: [Sailing],
  logbooks: [Logbook],
  now: Moment,
  rulings: Map<Int, Ruling>,
) -> Bool {
  0 <= at < sailings.size
    and rulings.get(at) is some(:assigned(start))
    and start.logbook < logbooks.size
    and run.visits[0] == start.visit
    and runs.goes_on(run, sailings[at], logbooks[start.logbook], now)
}

// Whether each of the first sailings has the trip from its assigned departure, if it has one.
spec fn are_reserved(
  credits: Credits,
  count: Int,
  logbooks: [Logbook],
  rulings: Map<Int, Ruling>,
) -> Bool {
  every at in 0..count {
    if rulings.get(at) is some(:assigned(start)) {
      start.logbook < logbooks.size
        and credits.owner(logbooks[start.logbook].mmsi, start.visit.call) == at
    }
  }
}

// The rulings go by the number of the sailing.
pub fn assign(
  sailings: [Sailing],
  logbooks: [Logbook],
  now: Moment,
  rulings: Map<Int, Ruling> = Map(),
) -> Credits {
  // A sailing is credited only with calls at its own piers, within the limits on its times. If a
  // manager has ruled on it, it has no run but one that begins with its assigned departure.
  claim every at, run in result.runs {
    if rulings.has(at) {
      is_as_assigned(at, run, sailings, logbooks, now, rulings)
    } else {
      is_possible(at, run, sailings, logbooks, now)
    }
  }

  // No other sailing gets the trip from an assigned departure.
  claim every at in 0..sailings.size {
    if rulings.get(at) is some(:assigned(start)) {
      every other, run in result.runs {
        other == at
          or run.mmsi != logbooks[start.logbook].mmsi
          or not (run.first_trip() <= start.visit.call < run.end_trip())
      }
    }
  }

  // Nor does it cost an assigned sailing any of its later trips.
  claim every at, run in assigned_runs(sailings, logbooks, now, rulings).runs {
    result.runs.get(at) == run
  }

  credits = assigned_runs(sailings, logbooks, now, rulings)
  var matcher = Matcher.new(sailings, logbooks, now, rulings, credits)
  var waiting = Heap<Candidate>()
  for at in 0..sailings.size {
    if rulings.has(at) { continue }
    if matcher.best(at) is some(candidate) { waiting.push(candidate, is_likelier) }
  }

  while waiting.pop(is_likelier) is some(candidate) {
    invariant every each in waiting.items() {
      not rulings.has(each.sailing) and is_possible(each.sailing, each.run, sailings, logbooks, now)
    }

    invariant are_reserved(matcher.credits, sailings.size, logbooks, rulings)

    matcher.turn = max(matcher.turn, candidate.cost)
    if matcher.cost_in_turn(candidate) == candidate.cost
        and matcher.credits.grant(candidate.sailing, candidate.run) {
      continue
    }

    if matcher.best(candidate.sailing) is some(next) { waiting.push(next, is_likelier) }
  }

  matcher.credits
}

// Every assigned departure is reserved first, so that no run goes on past one.
fn assigned_runs(
  sailings: [Sailing],
  logbooks: [Logbook],
  now: Moment,
  rulings: Map<Int, Ruling>,
) -> Credits {
  claim every at, run in result.runs { is_as_assigned(at, run, sailings, logbooks, now, rulings) }
  claim are_reserved(result, sailings.size, logbooks, rulings)

  var credits = Credits.new()
  for at in 0..sailings.size {
    invariant credits.runs.is_empty() and are_reserved(credits, at, logbooks, rulings)

    some(:assigned(start)) = rulings.get(at) else continue
    credits.reserve(at, logbooks[start.logbook].mmsi, start.visit.call)
  }

  if not rulings.any((_, ruling) => ruling is :assigned(_)) { return credits }
  matcher = Matcher.new(sailings, logbooks, now, rulings, credits)
  for at in 0..sailings.size {
    some(:assigned(start)) = rulings.get(at) else continue
    run = matcher.assigned_run(at, start) else continue
    if not credits.grant(at, run) { panic("a run ends before any trip that's taken") }
  }

  credits
}

fn Matcher.new(
  sailings: [Sailing],
  logbooks: [Logbook],
  now: Moment,
  rulings: Map<Int, Ruling>,
  take credits: Credits,
) -> Matcher {
  var matcher = Matcher { sailings, logbooks, now, callers: callers_by_pier(logbooks), credits }
  for at, sailing in sailings {
    if rulings.has(at) { continue }
    matcher.duties.get_or_insert(sailing.rostered, []).push(at)
    logbook = logbooks.find_where(each => each.mmsi == sailing.rostered) else continue
    own = matcher.candidates(logbook, at)
    matcher.own_runs.get_or_insert(sailing.rostered, []).push(cheapest(own) else continue)
    whole = own.filter(each => runs.is_whole(each.run, sailing))
    matcher.whole_runs.get_or_insert(sailing.rostered, []).extend(whole)
  }

  matcher
}

fn callers_by_pier(logbooks: [Logbook]) -> Map<Name, List<Size>> {
  var callers = Map<Name, List<Size>>()
  for at, logbook in logbooks {
    for call in logbook.calls {
      edit at_pier = callers.get_or_insert(call.pier, [])
      if at_pier.last() != at { at_pier.push(at) }
    }
  }

  callers
}

// Only a vessel that called at one of the sailing's piers can have run it. Ties go to the first.
fn Matcher.best(self, at: Size) -> Candidate? {
  claim if result is some(best) {
    best.sailing == at and is_possible(best.sailing, best.run, @sailings, @logbooks, @now)
  }

  var tried = List<Size>()
  for stop in @sailings[at].stops { tried.extend(@callers.get(stop.pier) else continue) }
  tried.sort()
  tried.dedup()
  candidates = tried.flat_map(each => @candidates(each, at))
  cheapest(candidates.filter_map(each => Candidate { ..each, cost: try @cost_in_turn(each) }))
}

fn Matcher.candidates(self, logbook: Size, at: Size) -> List<Candidate> {
  claim every each in result {
    each.sailing == at and is_possible(at, each.run, @sailings, @logbooks, @now)
  }

  sailing = @sailings[at]
  runs.find(sailing, @logbooks[logbook], @credits, @now).map(run => {
    cost = runs.cost(run, sailing, @logbooks[logbook])
    Candidate {
      sailing: at,
      logbook,
      run,
      cost: if run.mmsi == sailing.rostered { cost } else { @behind_own_runs(run, cost) },
    }
  })
}

// An assigned sailing doesn't wait its turn, so its run stops short of any that it would overreach.
fn Matcher.assigned_run(self, at: Size, start: Start) -> Run? {
  claim if result is some(run) {
    run.visits[0] == start.visit
      and runs.goes_on(run, @sailings[at], @logbooks[start.logbook], @now)
  }

  (sailing, logbook) = (@sailings[at], @logbooks[start.logbook])
  var end = logbook.calls.size
  loop {
    run = try runs.run_from(start.visit, end, sailing, logbook, @credits, @now)

    // A manager who says that she covered for another boat is believed, if she was heard all the
    // way.
    if run.mmsi != sailing.rostered and not runs.has_outage(run, logbook.calls) { return run }
    own_runs = @own_runs.get(run.mmsi) else return run
    later = own_runs.first_where(own => @overreaches(run, sailing, own)) else return run
    end = later.run.first_trip() + 1
  }
}
