// Checks and saves managers' corrections.
part of state

data StandingIndexes { departure: store.Index<(Mmsi, Moment)> }

StandingIndexes is store.Indexes<(time.Date, Name), Action> {
  fn add_keys(edit self, _sailing: (time.Date, Name), action: Action) {
    if action is :assign(departure) { @departure.add_unique((departure.mmsi, departure.at)) }
  }
}

spec fn is_as_wished(action: Action, wish: Wish, setup: Setup) -> Bool {
  match wish {
    :cancel(reason) => action == :cancel(reason)
    :assign(name, left) => action is :assign(departure)
      and departure.at == left
      and any vessel in setup.vessels { vessel.name == name and vessel.goes_by(departure.mmsi) }
    :restore => action is :restore
  }
}

// This is the only way to correct a sailing.
pub fn State.correct(edit self, command: Command, manager: Str, now: Moment, setup: Setup) {
  // A refusal changes nothing, and no correction touches a call or a vessel.
  claim if fails { identical(self, old self) }
  claim identical(@calls, old @calls) and identical(@vessels, old @vessels)

  // An accepted command is listed with its maker, and nothing that was listed is touched.
  claim if succeeds {
    any number: Int {
      key = (command.day, number)
      (old @corrections).row(key) is none
        and @corrections.differs_only_at(old @corrections, key)
        and @corrections.row(key) is some(listed)
        and listed.manager == manager
        and listed.made == now
        and listed.sailing == command.sailing
        and is_as_wished(listed.action, command.wish, setup)
        // It replaces that sailing's correction alone, and a restored sailing has none.
        and @standing.differs_only_at(old @standing, (command.day, listed.sailing))
        and @standing.row((command.day, listed.sailing))
          == if command.wish is :restore { none } else { listed.action }
    }
  }

  day = command.day
  (sailing, action) = @check(command, setup)
  latest = @corrections.all().under(day).reversed().limit(1).keys().first()
  number = if latest is some((_, previous)) { previous + 1 } else { 0 }
  @corrections.insert((day, number), Correction { made: now, manager, sailing, action })
  if action is :restore {
    @standing.remove((day, sailing))
  } else {
    @standing.put((day, sailing), action)
  }
}

// Returns the sailing's name and what's done to it, or fails with the first refusal that applies.
fn State.check(self, command: Command, setup: Setup) -> (Name, Action) fails Refusal {
  match command.wish {
    :restore => {
      name = Name.of(command.sailing) else fail :nothing_to_restore
      if not @standing.has((command.day, name)) { fail :nothing_to_restore }
      (name, :restore)
    }
    :cancel(reason) => {
      sailing = setup.sailing(command.day, command.sailing) else fail :no_sailing
      (sailing.name, :cancel(reason))
    }
    :assign(name, left) => {
      sailing = setup.sailing(command.day, command.sailing) else fail :no_sailing
      vessel = setup.vessels.first_where(each => each.name == name) else fail :no_vessel
      logbook = @joined_logbook(vessel, left, left, Renamings.new(setup.piers))
      call = logbook.calls.last_where(each => each.departed?.at == left) else fail :no_departure
      if runs.assigned_stop(sailing, call.pier, left) is none { fail :misfit }
      for mmsi in vessel.mmsis() {
        if @standing.find(it => it.departure, (mmsi, left)) is some((holder, _))
            and holder != (command.day, sailing.name) {
          fail :held_by(holder.0, holder.1)
        }
      }

      // It stays with the number that logged it, even if that's taken off her list.
      mmsi = vessel.former_mmsis.first_where(each => @has_logged(each, left)) else vessel.mmsi
      (sailing.name, :assign(Departure { mmsi, at: left }))
    }
  }
}

fn State.has_logged(self, mmsi: Mmsi, left: Moment) -> Bool {
  before = @calls.all().under(mmsi).before((mmsi, left)).reversed().limit(1).values()
  before.any(call => call.departed?.at == left)
}

// Oldest first.
pub fn State.corrections_on(self, day: time.Date) -> List<Correction> {
  @corrections.all().under(day).values()
}

pub fn State.standing_on(self, dates: [time.Date]) -> Standing {
  Map.of_pairs(dates.flat_map(day => @standing.all().under(day).to_list()))
}
