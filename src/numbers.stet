// The log keeps the number that a vessel had at the time. This makes one boat of her numbers.
part of state

// Her numbers that have been heard, with the current one first.
fn State.numbers_of(self, vessel: fleet.Vessel) -> List<Mmsi> {
  vessel.mmsis().filter(mmsi => @vessels.has(mmsi))
}

// The number that she was last heard under, or else her current one.
pub fn State.latest_number(self, vessel: fleet.Vessel) -> Mmsi {
  @numbers_of(vessel).max_by(mmsi => @track(mmsi).latest?.at else Moment.epoch()) else vessel.mmsi
}

// The number of her first call, if she has made one.
fn State.first_number(self, vessel: fleet.Vessel) -> Mmsi? {
  firsts = @numbers_of(vessel).flat_map(mmsi => @calls.all().under(mmsi).limit(1).keys())
  firsts.min_by(((mmsi, arrived)) => (arrived, mmsi))?.0
}

// Her calls under all of her numbers, as `logbooks` gives them.
fn State.joined_logbook(
  self,
  vessel: fleet.Vessel,
  from: Moment,
  until: Moment,
  renamings: Renamings,
) -> Logbook {
  // Past the period, a number may have the rest of her stay, her next call and the one that ends
  // it.
  parts = @numbers_of(vessel).map(mmsi => @logbook(mmsi, from, until, renamings, margin: 3))
  Logbook.joined(vessel.mmsi, parts)
}
