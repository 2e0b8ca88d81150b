// Takes datagrams from the receivers, and saves the fleet's reports. A queue lies between the two,
// so that a slow disk neither loses datagrams nor changes the time at which they were heard.
import backoff
import net
import queue { Queue }
import tasks
import server/rules
import ./ais { Report }
import ./hearings { Verdict }
import ./nmea { Unread }
import ./setup { Setup }
import ./state { database }
import ./tally { Fate, Tally }

const max_datagram_size = 65_535
const max_waiting_reports = 500_000
const max_reports_per_change = 2_000
const time_to_save_at_shutdown = 4s

// Collects for as long as `work` runs, and then saves what's still waiting.
pub fn run_beside(socket: net.Socket, setup: Setup, work: concurrent fn()) {
  Queue<Report>.new(max_waiting_reports).with_handle(waiting => {
    tasks.cancel_when(
      () => while queue.pop_many(waiting, max_reports_per_change) is :ok(reports) {
        save(reports, setup)
      },
      () => {
        tasks.cancel_when(
          work,
          () => receive(socket, setup, report => queue.try_put(waiting, report)),
        )
        queue.close(waiting)
        if tasks.sleep(time_to_save_at_shutdown) is :woke {
          Log.line("stopping with unsaved reports")
        }
      },
    )
  })
}

// Nothing is ever sent back, since a datagram's sender can be forged.
fn receive(socket: net.Socket, setup: Setup, enqueue: fn(Report) -> Bool) {
  fleet = Set.of(setup.vessels.map(vessel => vessel.mmsi))
  var datagram = List<u8>()
  loop {
    datagram.clear()
    sender = match Udp.receive(socket, edit datagram, max_datagram_size) {
      :ok(_, peer) => peer
      :refused | :timed_out => continue
      :canceled => return
      :closed | :malformed => {
        Log.line("the receivers' socket failed")
        tasks.quit(1)
      }
    }

    if not (sender.endpoint() is some(from) and setup.is_receiver(from.address)) {
      Tally.add(:unknown_sender)
      continue
    }

    now = Clock.now()
    for line in datagram.split('\n') {
      if line.trim().is_empty() { continue }
      report = ais.read(line.trim(), now) catch reason {
        Tally.add(fate_of_unread(reason))
        continue
      }

      if not fleet.has(report.mmsi) {
        Tally.add(:not_in_fleet)
      } else if setup.require_tags and not report.is_tagged {
        Tally.add(:untagged)
      } else if not enqueue(report) {
        Tally.add(:lost)
      }
    }
  }
}

// Tries until the disk takes them. A try that was saved after all makes the next one's duplicates.
fn save(reports: [Report], setup: Setup) {
  var retries = backoff.Backoff.new(max_attempts: Int.max_value(), max_delay: 5s)
  loop {
    verdicts = database.change(
      rules.no_caller(),
      (state, _) => state.hear_all(reports, setup),
    ) catch e {
      Log.line("can't save {reports.size} reports: {e}")
      if not e.was_rejected() and retries.wait() { continue }
      for _ in reports { Tally.add(:lost) }
      return
    }

    for verdict in verdicts { Tally.add(fate_of_heard(verdict)) }
    return
  }
}

table fate_of_unread(reason: Unread) -> Fate {
  :bad_checksum  => :bad_checksum
  :malformed     => :malformed
  :other_message => :other_message
  :no_fix        => :no_fix
}

table fate_of_heard(verdict: Verdict) -> Fate {
  :counted   => :counted
  :duplicate => :duplicate
  :late      => :late
}
