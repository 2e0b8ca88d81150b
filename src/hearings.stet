// Merges the receivers: decides whether a hearing of one vessel says anything new.
must not panic

import server/store

pub type Verdict =
  | counted
  | duplicate  // This broadcast was counted already.
  | late       // A later broadcast was counted already.

// A moored vessel reports every three minutes, and may then rightly send the very same bits again.
const memory = 3m

data Broadcast { at: Moment, fingerprint: u64 }

// The broadcasts that were counted lately, oldest first.
pub type Hearings { recent: List<Broadcast> = [] }

pub Hearings is store.Row

pub fn Hearings.new() -> Hearings { Hearings {} }

// A copy that's heard promptly, or is tagged, has the same time as the first. One that was held up
// on its way is dated to a later minute, so it has to be known by its fingerprint.
fn Broadcast.is_same(self, at: Moment, fingerprint: u64) -> Bool {
  at == @at or (fingerprint == @fingerprint and at - @at < memory)
}

pub fn Hearings.admit(edit self, at: Moment, fingerprint: u64) -> Verdict {
  if @recent.any(earlier => earlier.is_same(at, fingerprint)) { return :duplicate }
  if @recent.last() is some(latest) and at < latest.at { return :late }
  @recent.retain(earlier => at - earlier.at < memory)
  @recent.push(Broadcast { at, fingerprint })
  :counted
}
