// The saved data.
part correcting, numbers, validity

import time
import server/saved_state
import server/store
import ./ais { Report }
import ./calls { Call, Logbook, Timing }
import ./corrections { Action, Command, Correction, Departure, Refusal, Standing, Wish }
import ./fleet { Mmsi, Name }
import ./geo { Fix }
import ./hearings { Hearings, Verdict }
import ./joining
import ./piers { Pier, Renamings }
import ./runs
import ./setup { Setup }
import ./track { News, Track }

data Vessel { hearings: Hearings, track: Track }

pub type State {
  vessels: store.Table<Mmsi, Vessel> = store.Table(),

  // By vessel and time of arrival. It only grows, so it isn't kept in memory.
  calls: store.Table<(Mmsi, Moment), Call, store.OnDisk> = store.Table(),

  // Every accepted command, by its sailing's day and then in order.
  corrections: store.Table<(time.Date, Int), Correction, store.OnDisk> = store.Table(),

  // Each sailing's latest one, unless that restored it.
  standing: store.Table<(time.Date, Name), Action, store.OnDisk, StandingIndexes> = store.Table(),
}

pub State is store.Tables

pub const database = saved_state.Database<State>.new()

pub State is saved_state.Stored {
  // This runs after every change, and nothing is saved if a rule is broken.
  fn rules(before: State, after: State, edit tx: saved_state.Tx) {
    only_departures = after.calls.all_changes(before.calls, (_, was, now) => {
      earlier = was else return true
      now is some(later)
        and earlier.departed is none
        and Call { ..later, departed: none } == earlier
    })

    tx.guard_rule("a logged call changes only by gaining its departure", only_departures)

    only_additions = after.corrections.all_old_rows(before.corrections, _ => false)
    kept_corrections = tx.keeps_rule("a listed correction never changes", only_additions)
    proved require kept_corrections

    // No change ever trips the first guard, which would cost a whole batch of reports.
    if not tx.skips_proof {
      proved require if before.is_valid() { after.is_valid() }
      proved require if before.is_valid() { only_departures }
    }
  }
}

fn State.vessel(self, mmsi: Mmsi) -> Vessel {
  @vessels.get(mmsi) else Vessel { hearings: Hearings.new(), track: Track.new() }
}

pub fn State.track(self, mmsi: Mmsi) -> Track { @vessel(mmsi).track }

// These two are for the claims below, which can't make a call that edits its argument.
fn admitted(take hearings: Hearings, report: Report) -> (Hearings, Verdict) {
  verdict = hearings.admit(report)
  (hearings, verdict)
}

fn advanced(take track: Track, fix: Fix, piers: [Pier]) -> (Track, News) {
  news = track.advance(fix, piers)
  (track, news)
}

// This is the only way to move a vessel. `mmsi` is the number that its track is kept under.
pub fn State.hear(edit self, mmsi: Mmsi, report: Report, piers: [Pier]) -> Verdict {
  claim before Track.advance(_, _, _) { Hearings.admit returned :counted }
  claim if result is :counted {
    Hearings.admit returned :counted
  } else {
    Hearings.admit never returned :counted
  }

  claim if result is not :counted { identical(self, old self) }

  // The verdict comes from what was saved for this vessel, and what a counted report does to it is
  // saved in turn.
  claim result == admitted((old self).vessel(mmsi).hearings, report).1
  claim if result is :counted {
    was = (old self).vessel(mmsi)
    @vessel(mmsi).hearings == admitted(was.hearings, report).0
      and @track(mmsi) == advanced(was.track, report.fix, piers).0
  }

  claim @vessels.differs_only_at(old @vessels, mmsi)

  // Its arrival and its departure are logged, and no other call is touched.
  claim if result is :counted {
    news = advanced((old self).track(mmsi), report.fix, piers).1
    every key: (Mmsi, Moment) {
      @calls.row(key)
        == if news.arrival is some(call) and key == (mmsi, call.arrived.at) {
          call
        } else if news.departure is some(call) and key == (mmsi, call.arrived.at) {
          call
        } else {
          (old @calls).row(key)
        }
    }
  }

  claim if (old self).is_valid() { @is_valid() and @keeps_calls_of(old self) }

  var vessel = @vessel(mmsi)
  verdict = vessel.hearings.admit(report)
  if verdict is not :counted { return verdict }
  news = vessel.track.advance(report.fix, piers)
  if news.departure is some(call) { @calls.put((mmsi, call.arrived.at), call) }
  if news.arrival is some(call) {
    // Otherwise `insert` would panic.
    prove if (old self).is_valid() { @calls.row((mmsi, call.arrived.at)) is none }
    @calls.insert((mmsi, call.arrived.at), call)
  }

  @vessels.put(mmsi, vessel)
  verdict
}

pub fn State.hear_all(edit self, reports: [Report], setup: Setup) -> List<Verdict> {
  claim if (old self).is_valid() { @is_valid() and @keeps_calls_of(old self) }

  // A report moves the vessel that has its number now, and no other.
  claim before State.hear(_, under, heard, _) {
    under == heard.mmsi
      or setup.vessels.any(vessel => vessel.mmsi == heard.mmsi and vessel.former_mmsis.has(under))
  }

  renumbered = Map.of(setup.renumbered(), vessel => (vessel.mmsi, vessel))
  var verdicts = List<Verdict>()
  for report in reports {
    var mmsi = report.mmsi
    if renumbered.get(mmsi) is some(vessel) { mmsi = @number_for(report, vessel, setup.piers) }
    verdicts.push(@hear(mmsi, report, setup.piers))
  }

  verdicts
}

// Returns the calls that began in this period, with each vessel's last one before it, which may
// have lasted into it, and its first one after, which has the notes on the way there. That includes
// vessels that have since left the fleet. Each vessel in them has its current number, and each pier
// its current name.
pub fn State.logbooks(self, from: Moment, until: Moment, setup: Setup) -> List<Logbook> {
  renamings = Renamings.new(setup.piers)
  renumbered = setup.renumbered()
  to_join = Set.of(renumbered.flat_map(vessel => vessel.mmsis()))

  // Ties between boats go by their order here, so a new number mustn't change a boat's place.
  by_first = Map.of_pairs(renumbered.filter_map(vessel => (try @first_number(vessel), vessel)))
  @vessels.all().keys().filter_map(mmsi => {
    if not to_join.has(mmsi) { return @logbook(mmsi, from, until, renamings) }
    @joined_logbook(try by_first.get(mmsi), from, until, renamings)
  })
}

// What was logged under one number, with `margin` calls on either side of the period.
fn State.logbook(
  self,
  mmsi: Mmsi,
  from: Moment,
  until: Moment,
  renamings: Renamings,
  margin: Size = 1,
) -> Logbook {
  earlier = @calls.all().under(mmsi).before((mmsi, from)).reversed().limit(margin).values()
  during = @calls.all().from((mmsi, from)).before((mmsi, until)).values()
  later = @calls.all().under(mmsi).from((mmsi, until)).limit(margin).values()
  track = @track(mmsi)
  var logbook = Logbook {
    mmsi,
    calls: earlier.reversed() + during + later,
    last_heard: track.latest?.at,
    went_unheard: track.went_unheard,
    slowed_at: track.slowed_at,
    is_under_way: track.is_under_way(),
  }

  logbook.update_names(renamings)
  logbook
}
