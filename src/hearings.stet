// Merges the receivers: decides whether a hearing of one vessel says anything new.
must not panic

import server/store

pub type Verdict =
  | counted
  | duplicate  // This broadcast was counted already.
  | late       // A later broadcast was counted already.

// A moored vessel reports every three minutes, and may then rightly send the very same bits again.
const memory = 3m

data Broadcast { at: Moment, fingerprint: u64 }

// The broadcasts that were counted lately, oldest first.
pub type Hearings { recent: List<Broadcast> = [] }
  // **Once.** No two have the same time or the same bits.
  // allow(slow-guard): it holds one for each second of three minutes, at most.
  claim every later in 0..@recent.size {
    every earlier in 0..later {
      @recent[earlier].at < @recent[later].at
        and @recent[earlier].fingerprint != @recent[later].fingerprint
    }
  }

pub Hearings is store.Row

pub fn Hearings.new() -> Hearings { Hearings {} }

pub spec fn Hearings.latest(self) -> Moment? { @recent.last()?.at }

// A copy that's heard promptly, or is tagged, has the same time as the first. One that was held up
// on its way is dated to a later minute, so it has to be known by its fingerprint.
fn Broadcast.is_same(self, at: Moment, fingerprint: u64) -> Bool {
  at == @at or (fingerprint == @fingerprint and at - @at < memory)
}

pub fn Hearings.admit(edit self, at: Moment, fingerprint: u64) -> Verdict {
  // A hearing is counted exactly when it's the newest, and isn't a copy from the last three
  // minutes.
  claim (result is :counted) == every earlier in old @recent {
    earlier.at < at and (earlier.fingerprint != fingerprint or at - earlier.at >= 3m)
  }

  // What's counted is remembered for those three minutes.
  claim if result is :counted {
    @recent.last() == Broadcast { at, fingerprint }
      and every earlier in old @recent { at - earlier.at >= 3m or @recent.has(earlier) }
      and every kept in @recent { kept.at == at or (old @recent).has(kept) }
  } else {
    @recent == old @recent
  }

  if @recent.any(earlier => earlier.is_same(at, fingerprint)) { return :duplicate }
  if @recent.last() is some(latest) and at < latest.at { return :late }
  @recent.retain(earlier => at - earlier.at < memory)
  @recent.push(Broadcast { at, fingerprint })
  :counted
}
