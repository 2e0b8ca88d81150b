// The tables that managers read.
import ./geo
import ./setup { Setup }
import ./state { State }
import ./tally { Fate, Tally }
import ./track { Track }

// The count includes the line of headings.
fn listing(headings: Str, rows: [Text]) -> Text {
  var reply = "OK {rows.size + 1}\n{headings}\n"
  for row in rows { reply.add("{row}\n") }
  reply
}

pub fn fleet(setup: Setup, state: State) -> Text {
  rows = setup.vessels.map(
    vessel => "{vessel.name} {vessel.mmsi} {whereabouts(state.track(vessel.mmsi))}"
  )
  listing("vessel mmsi heard latitude longitude knots pier", rows)
}

fn whereabouts(track: Track) -> Text {
  fix = track.latest else return "- - - - -"
  latitude = geo.degrees(fix.position.latitude).to_fixed(5)
  longitude = geo.degrees(fix.position.longitude).to_fixed(5)
  knots = "{fix.speed / 10}.{fix.speed % 10}"
  pier: Text = if track.berth is some(berth) { berth.pier.name } else { "-" }
  "{fix.at} {latitude} {longitude} {knots} {pier}"
}

pub fn stats() -> Text {
  listing("fate lines", Fate.all.map(fate => "{fate.name} {Tally.count(fate)}"))
}
