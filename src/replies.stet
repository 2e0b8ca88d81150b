// The tables that managers read.
import time
import ./calls { Logbook, Timing }
import ./geo
import ./istanbul
import ./setup { Setup }
import ./state { State }
import ./tally { Fate, Tally }
import ./track { Track }

// The count includes the line of headings.
fn listing(headings: Str, rows: [Text]) -> Text {
  var reply = "OK {rows.size + 1}\n{headings}\n"
  for row in rows { reply.add("{row}\n") }
  reply
}

pub fn fleet(setup: Setup, state: State) -> Text {
  rows = setup.vessels.map(
    vessel => "{vessel.name} {vessel.mmsi} {whereabouts(state.track(vessel.mmsi))}"
  )
  listing("vessel mmsi heard latitude longitude knots pier", rows)
}

fn whereabouts(track: Track) -> Text {
  fix = track.latest else return "- - - - -"
  latitude = geo.degrees(fix.position.latitude).to_fixed(5)
  longitude = geo.degrees(fix.position.longitude).to_fixed(5)
  knots = "{fix.speed / 10}.{fix.speed % 10}"
  pier: Text = if track.berth is some(berth) { berth.pier.name } else { "-" }
  "{istanbul.date_and_time(fix.at)} {latitude} {longitude} {knots} {pier}"
}

pub fn stats() -> Text {
  listing("fate lines", Fate.all.map(fate => "{fate.name} {Tally.count(fate)}"))
}

// A time that's marked with < is when the vessel was heard again, and it happened before that.
fn timing_text(day: time.Date, timing: Timing?) -> Text {
  known = timing else return "-"
  "{if known.unheard_since is none { "" } else { "<" }}{istanbul.time_on(day, known.at)}"
}

pub fn calls_on(day: time.Date, setup: Setup, logbooks: [Logbook]) -> Text {
  midnight = istanbul.midnight(day)
  var rows = List<(Moment, Text)>()
  for logbook in logbooks {
    vessel = setup.vessel_name(logbook.mmsi)
    for call in logbook.calls {
      if not call.overlaps(midnight, midnight + 24h) { continue }
      times = "{timing_text(day, call.arrived)} {timing_text(day, call.departed)}"
      rows.push((call.arrived.at, "{vessel} {call.pier} {times}"))
    }
  }

  rows.sort_by(row => row.0)
  listing("vessel pier arrived departed", rows.map(row => row.1))
}
