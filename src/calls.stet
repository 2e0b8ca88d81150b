// A call is one stay of one vessel at one pier.
import ./fleet { Name }

// When something happened. `at` is the first report that shows it. If the vessel had gone unheard,
// it may have happened at any time since the report before.
pub data Timing { at: Moment, unheard_since: Moment? = none }

pub data Call {
  pier: Name,
  arrived: Timing,
  departed: Timing? = none,
  // It went unheard on its way here, so a call may have been missed.
  follows_silence: Bool = false,
}
