// Reads what managers ask about from the saved data, and settles the days that it takes.
import cores
import time
import server/store
import ./calls { Logbook }
import ./corrections { Correction }
import ./days { Draft, MatchedCall }
import ./figures { Figures }
import ./istanbul
import ./outcomes { Outcome }
import ./setup { Setup }
import ./state { State, database }

pub fn calls_on(day: time.Date, setup: Setup) -> List<MatchedCall> {
  midnight = istanbul.midnight(day)
  logbooks = read_logbooks(database.state(), midnight, midnight + 24h, setup)
  settled = sailings_in(days.reached_by_calls(day, logbooks), setup)
  cores.compute(() => days.matched_calls(day, logbooks, settled)) else fail NoAnswer {}
}

pub fn sailings_in(dates: [time.Date], setup: Setup) -> List<Outcome> {
  var all = List<Outcome>()
  settle_each_day(dates, setup, (_, sailings) => all.extend(sailings))
  all
}

pub fn figures_by_day(first: time.Date, last: time.Date, setup: Setup) -> List<(Text, Figures)> {
  var rows = List<(Text, Figures)>(), total = Figures {}
  settle_each_day(first.through(last).list(), setup, (day, sailings) => {
    var figures = Figures {}
    for outcome in sailings {
      figures.add(outcome)
      total.add(outcome)
    }

    rows.push(("{day}", figures))
  })

  rows.push(("total", total))
  rows
}

pub fn corrections_on(day: time.Date) -> List<Correction> {
  store.read_state(database.state(), state => state.corrections_on(day))
}

// Every command gets its sailings from here, so they all tell one story about a trip.
fn settle_each_day(dates: [time.Date], setup: Setup, visit: fn(time.Date, [Outcome])) {
  // A correction that comes meanwhile mustn't reach one day's matching and miss its neighbour's.
  (saved, now) = (database.state(), Clock.now())
  var day_before: Draft? = none
  for day in dates {
    eve = day.plus_days(-1)
    if day_before?.day != eve {
      day_before = eve.map(each => draft_of(each, saved, now, setup))
    }

    draft = draft_of(day, saved, now, setup)
    visit(day, draft.settle(day_before))
    day_before = draft
  }
}

// The matching runs on another thread, so that datagrams are still received meanwhile.
fn draft_of(day: time.Date, saved: Frozen<State>, now: Moment, setup: Setup) -> Draft {
  (from, until) = days.period(day)
  logbooks = read_logbooks(saved, from, until, setup)
  standing = store.read_state(saved, state => state.standing_on(days.matched_with(day)))
  cores.compute(() => days.draft(day, setup, logbooks, standing, now)) else fail NoAnswer {}
}

fn read_logbooks(saved: Frozen<State>, from: Moment, until: Moment, setup: Setup) -> List<Logbook> {
  store.read_state(saved, state => state.logbooks(from, until, setup))
}
