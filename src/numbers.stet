// The log keeps the number that a vessel had at the time. This makes one boat of her numbers.
part of state

// Her numbers that have been heard, with the current one first.
fn State.numbers_of(self, vessel: fleet.Vessel) -> List<Mmsi> {
  vessel.mmsis().filter(mmsi => @vessels.has(mmsi))
}

// The number that she was last heard under, or else her current one.
pub fn State.latest_number(self, vessel: fleet.Vessel) -> Mmsi {
  @numbers_of(vessel).max_by(mmsi => @track(mmsi).latest?.at else Moment.epoch()) else vessel.mmsi
}

// The number of her first call, if she has made one.
fn State.first_number(self, vessel: fleet.Vessel) -> Mmsi? {
  firsts = @numbers_of(vessel).flat_map(mmsi => @calls.all().under(mmsi).limit(1).keys())
  firsts.min_by(((mmsi, arrived)) => (arrived, mmsi))?.0
}

// Her calls under all of her numbers, as `logbooks` gives them.
fn State.joined_logbook(
  self,
  vessel: fleet.Vessel,
  from: Moment,
  until: Moment,
  renamings: Renamings,
) -> Logbook {
  // Past the period, a number may have the rest of her stay, her next call and the one that ends
  // it.
  parts = @numbers_of(vessel).map(mmsi => @logbook(mmsi, from, until, renamings, margin: 3))
  joining.join(vessel.mmsi, parts)
}

// Returns the number to log her new report under. That's the one she was last heard under, so that
// a call ends where it began, until her track can pass to her current one.
fn State.number_for(edit self, report: Report, vessel: fleet.Vessel, piers: [Pier]) -> Mmsi {
  claim if (old self).is_valid() { @is_valid() and @keeps_calls_of(old self) }

  // The report is judged by all that was last heard of her, under one of her own numbers.
  claim vessel.goes_by(result)
  claim @vessel(result) == (old self).vessel((old self).latest_number(vessel))
  claim @vessels.differs_only_at(old @vessels, vessel.mmsi)
  claim if admitted(@vessel(result).hearings, report).1 is not :counted {
    identical(self, old self)
  }

  latest = @latest_number(vessel)
  if latest == vessel.mmsi { return latest }
  var hearings = copy @vessel(latest).hearings
  if hearings.admit(report) is not :counted or not @track(latest).is_between_piers() {
    return latest
  }

  // She may be going back to a number that was left with an open call. That ends as replies show.
  var left: Timing? = none
  if @track(vessel.mmsi).berth?.call.arrived.at is some(arrived) {
    calls = @joined_logbook(vessel, arrived, arrived, Renamings.new(piers)).calls
    left = calls.last_where(call => call.arrived.at <= arrived)?.departed
  }

  if @pass_track(latest, vessel.mmsi, left) { vessel.mmsi } else { latest }
}

// Has one number go on from where another was last heard, and ends any call that it had open at
// `left`. Returns false, and changes nothing, if that would put its log out of order.
fn State.pass_track(edit self, from: Mmsi, to: Mmsi, left: Timing?) -> Bool {
  proved require @track(from).is_between_piers()

  claim if (old self).is_valid() { @is_valid() and @keeps_calls_of(old self) }
  claim if result {
    @vessel(to) == (old self).vessel(from) and @vessels.differs_only_at(old @vessels, to)
  } else {
    identical(self, old self)
  }

  vessel = @vessel(from)
  heard = vessel.track.latest?.at else return false
  own = @track(to)
  if (own.latest?.at else heard) > heard { return false }
  if own.berth?.call is some(call) {
    if not (left is some(timing) and call.arrived.at < timing.at <= heard) { return false }
    @calls.put((to, call.arrived.at), Call { ..call, departed: left })
  }

  @vessels.put(to, vessel)
  true
}
