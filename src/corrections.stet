// What managers say about a sailing, where the matching alone can't know.
import time
import ./fleet { Mmsi, Name }

// A departure in the call log. It has no names, so it's the same after any renaming.
pub data Departure { mmsi: Mmsi, at: Moment }

pub type Action = cancel(reason: Name) | assign(Departure) | restore

// An accepted command, as it's listed.
pub data Correction { made: Moment, manager: Text, sailing: Name, action: Action }

// The latest action on each sailing, by its day and name. A restored sailing has none.
pub type Standing = Map<(time.Date, Name), Action>

// A manager's command, before its names have been looked up.
pub data Command { day: time.Date, sailing: Text, wish: Wish }
pub type Wish = cancel(reason: Name) | assign(vessel: Text, left: Moment) | restore

pub type Refusal =
  | nothing_to_restore
  | no_sailing
  | no_vessel
  | no_departure
  | misfit
  | held_by(day: time.Date, sailing: Name)
