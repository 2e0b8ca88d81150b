// Merges the receivers: decides whether a hearing of one vessel says anything new.
must not panic

import server/store
import ./ais { Content, Report }

pub type Verdict =
  | counted
  | duplicate  // This broadcast was counted already.
  | late       // A later broadcast was counted already.

// A moored vessel reports every three minutes, and may then rightly send the very same bits again.
const memory = 3m

data Heard { at: Moment, content: Content }

// `heard` is none only in what an earlier build saved.
data Broadcast { at: Moment, fingerprint: u64, heard: Heard? = none }

// The broadcasts that were counted lately, oldest first.
pub type Hearings { recent: List<Broadcast> = [] }
  // **Once.** No two have the same time or the same bits.
  // allow(slow-guard): it holds one for each second of three minutes, at most.
  claim every later in 0..@recent.size {
    every earlier in 0..later {
      @recent[earlier].at < @recent[later].at
        and @recent[earlier].fingerprint != @recent[later].fingerprint
    }
  }

pub Hearings is store.Row

pub fn Hearings.new() -> Hearings { Hearings {} }

pub spec fn Hearings.latest(self) -> Moment? { @recent.last()?.at }

// A copy that's heard promptly, or is tagged, has the same time as the first. One that was held up
// on its way is dated to a later minute, so it has to be known by its fingerprint.
fn Broadcast.is_same(self, report: Report) -> Bool {
  report.fix.at == @at or (report.fingerprint == @fingerprint and report.fix.at - @at < memory)
}

// This goes by when each was heard, since a copy that's 2:55 late is dated three minutes on.
fn Broadcast.is_repeated_by(self, report: Report) -> Bool {
  report.is_repeated
    and @heard is some(first)
    and first.content == report.content
    and report.heard_at - first.at < memory
}

pub fn Hearings.admit(edit self, report: Report) -> Verdict {
  // A hearing is counted exactly when it's the newest, and isn't a copy from the last three
  // minutes, whether it has the same bits or comes from a repeater.
  claim (result is :counted) == every earlier in old @recent {
    earlier.at < report.fix.at
      and (earlier.fingerprint != report.fingerprint or report.fix.at - earlier.at >= 3m)
      and if report.is_repeated and earlier.heard is some(first) {
        first.content != report.content or report.heard_at - first.at >= 3m
      }
  }

  // What's counted is remembered for those three minutes.
  claim if result is :counted {
    @recent.last() is some(last)
      and last.at == report.fix.at
      and last.fingerprint == report.fingerprint
      and last.heard == Heard { at: report.heard_at, content: report.content }
      and every earlier in old @recent { last.at - earlier.at >= 3m or @recent.has(earlier) }
      and every kept in @recent { kept.at == last.at or (old @recent).has(kept) }
  } else {
    @recent == old @recent
  }

  if @recent.any(earlier => earlier.is_same(report) or earlier.is_repeated_by(report)) {
    return :duplicate
  }

  at = report.fix.at
  if @recent.last() is some(latest) and at < latest.at { return :late }
  @recent.retain(earlier => at - earlier.at < memory)
  heard = Heard { at: report.heard_at, content: report.content }
  @recent.push(Broadcast { at, fingerprint: report.fingerprint, heard })
  :counted
}
