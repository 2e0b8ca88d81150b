// Adds sailings up into punctuality figures.
import ./outcomes { Mark, Outcome, StopOutcome }

pub data Figures {
  // These count sailings. Each is in one of the first five.
  completed: Int = 0,
  partial: Int = 0,
  not_seen: Int = 0,
  open: Int = 0,  // Running or pending.
  canceled: Int = 0,
  substituted: Int = 0,

  // These count stops.
  skipped: Int = 0,
  on_time: Int = 0,
  early: Int = 0,
  late: Int = 0,
  canceled_stops: Int = 0,
}

spec fn marked(stops: [StopOutcome], mark: Mark) -> Int { stops.count(stop => stop.mark == mark) }

pub fn Figures.add(edit self, outcome: Outcome) {
  // Each stop is counted under its own mark, so one that's `not_seen` never counts as skipped.
  claim @skipped == old @skipped + marked(outcome.stops, :skipped)
  claim @on_time == old @on_time + marked(outcome.stops, :on_time)
  claim @early == old @early + marked(outcome.stops, :early)
  claim @late == old @late + marked(outcome.stops, :late)
  claim @canceled_stops == old @canceled_stops + marked(outcome.stops, :canceled)

  // A canceled sailing is counted as that, and as nothing else.
  claim @canceled == old @canceled + if outcome.status is :canceled { 1 } else { 0 }
  claim if outcome.is_canceled() {
    self == Figures { ..old self, canceled: @canceled, canceled_stops: @canceled_stops }
  }

  match outcome.status {
    :completed => @completed += 1
    :partial => @partial += 1
    :not_seen => @not_seen += 1
    :running | :pending => @open += 1
    :canceled => @canceled += 1
  }

  if outcome.is_substituted() { @substituted += 1 }
  for stop in outcome.stops {
    match stop.mark {
      :skipped => @skipped += 1
      :on_time => @on_time += 1
      :early => @early += 1
      :late => @late += 1
      :canceled => @canceled_stops += 1
      :untimed | :not_seen | :pending => {}
    }
  }
}

// The share of timed stops that were on time, in tenths of a percent. It's rounded down, so that
// only a perfect record reads 100.0.
pub fn Figures.on_time_per_mille(self) -> Int? { per_mille(@on_time, @on_time + @early + @late) }

// The same, with skipped and canceled stops counted against it.
pub fn Figures.delivered_per_mille(self) -> Int? {
  per_mille(@on_time, @on_time + @early + @late + @skipped + @canceled_stops)
}

fn per_mille(part: Int, whole: Int) -> Int? {
  if whole == 0 { none } else { 1000 * part / whole }
}

expect Figures { on_time: 9_999, early: 1 }.on_time_per_mille() == 999
expect Figures { skipped: 1 }.on_time_per_mille() is none
expect Figures { on_time: 9_999, canceled_stops: 1 }.delivered_per_mille() == 999
expect Figures { on_time: 1, early: 1, late: 1, skipped: 1 }.delivered_per_mille() == 250
expect Figures { canceled: 1, canceled_stops: 2 }.delivered_per_mille() == 0
