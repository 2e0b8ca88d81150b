// The saved data.
import server/saved_state
import server/store
import ./fleet { Mmsi }
import ./geo { Fix }

pub type State { pub readonly tracks: store.Table<Mmsi, Fix> = store.Table() }

pub State is store.Tables

pub const database = saved_state.Database<State>.new()

pub State is saved_state.Stored {
  fn rules(_before: State, _after: State, edit _tx: saved_state.Tx) {}
}
