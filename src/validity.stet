// What is always true of the call log, for the proofs in state.stet.
part of state

// This is proved of a new log, and of every change to it. Nothing checks it as the server runs.
spec fn State.is_valid(self) -> Bool {
  @has_every_berth() and @ends_each_call() and @has_no_overlap()
}

// Each track is as far along as its hearings, and its call in progress is the one in the log.
spec fn State.has_every_berth(self) -> Bool {
  every mmsi: Mmsi {
    if @vessels.row(mmsi) is some(vessel) {
      vessel.track.is_in_order()
        and vessel.hearings.latest() == vessel.track.latest?.at
        and if vessel.track.berth is some(berth) {
          @calls.row((mmsi, berth.call.arrived.at)) == berth.call
        }
    }
  }
}

// Every other call has a departure, which is after its arrival.
spec fn State.ends_each_call(self) -> Bool {
  every mmsi: Mmsi {
    every at: Moment {
      if @calls.row((mmsi, at)) is some(call) {
        call.arrived.at == at
          and @vessels.row(mmsi) is some(vessel)
          and if call.departed is some(left) {
            at < left.at and vessel.track.is_past(left.at)
          } else {
            vessel.track.berth?.call == call
          }
      }
    }
  }
}

// No vessel is in two calls at once.
spec fn State.has_no_overlap(self) -> Bool {
  every mmsi: Mmsi {
    every earlier: Moment {
      every later: Moment {
        if earlier < later
            and @calls.row((mmsi, earlier)) is some(call)
            and @calls.row((mmsi, later)) is not none {
          call.departed is some(left) and left.at <= later
        }
      }
    }
  }
}

pub proof fn new_state_is_valid() { claim State {}.is_valid() }

// Each call is still there, and has at most gained its departure.
spec fn State.keeps_calls_of(self, before: State) -> Bool {
  every key: (Mmsi, Moment) {
    if before.calls.row(key) is some(was) {
      @calls.row(key) is some(now)
        and (now == was or (was.departed is none and Call { ..now, departed: none } == was))
    }
  }
}
