// The saved data.
import server/saved_state
import server/store
import ./ais { Report }
import ./fleet { Mmsi }
import ./hearings { Hearings, Verdict }
import ./piers { Pier }
import ./track { Track }

data Vessel { hearings: Hearings, track: Track }

pub type State { vessels: store.Table<Mmsi, Vessel> = store.Table() }

pub State is store.Tables

pub const database = saved_state.Database<State>.new()

pub State is saved_state.Stored {
  fn rules(_before: State, _after: State, edit _tx: saved_state.Tx) {}
}

fn State.vessel(self, mmsi: Mmsi) -> Vessel {
  @vessels.get(mmsi) else Vessel { hearings: Hearings.new(), track: Track.new() }
}

pub fn State.track(self, mmsi: Mmsi) -> Track { @vessel(mmsi).track }

// This is the only way to move a vessel.
pub fn State.hear(edit self, report: Report, piers: [Pier]) -> Verdict {
  var vessel = @vessel(report.mmsi)
  verdict = vessel.hearings.admit(report.fix.at, report.fingerprint)
  if verdict is not :counted { return verdict }
  _ = vessel.track.advance(report.fix, piers)
  @vessels.put(report.mmsi, vessel)
  verdict
}
