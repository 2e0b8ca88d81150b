// The tables that managers read.
import time
import ./calls { Timing }
import ./corrections { Correction, Refusal }
import ./days { MatchedCall }
import ./figures { Figures }
import ./fleet { Name }
import ./geo
import ./istanbul
import ./outcomes { Outcome }
import ./piers { Renamings }
import ./setup { Setup }
import ./state { State }
import ./tally { Fate, Tally }
import ./track { Track }

// The count includes the line of headings.
fn listing(headings: Str, rows: [Text]) -> Text {
  var reply = "OK {rows.size + 1}\n{headings}\n"
  for row in rows { reply.add("{row}\n") }
  reply
}

pub fn positions(setup: Setup, state: State) -> Text {
  renamings = Renamings.new(setup.piers)
  rows = setup.vessels.map(vessel => {
    track = state.track(state.latest_number(vessel))
    "{vessel.name} {vessel.mmsi} {whereabouts(track, renamings)}"
  })

  listing("vessel mmsi heard latitude longitude knots pier", rows)
}

fn whereabouts(track: Track, renamings: Renamings) -> Text {
  fix = track.latest else return "- - - - -"
  latitude = geo.degrees(fix.position.latitude).to_fixed(5)
  longitude = geo.degrees(fix.position.longitude).to_fixed(5)
  var pier: Name? = track.berth?.pier.name
  if edit pier is some(name) { renamings.update(edit name) }
  "{istanbul.date_and_time(fix.at)} {latitude} {longitude} {tenths(fix.speed)} {or_dash(pier)}"
}

pub fn stats() -> Text {
  listing("fate lines", Fate.all.map(fate => "{fate.name} {Tally.count(fate)}"))
}

// A time that's marked with < is when the vessel was heard again, and it happened before that.
fn timing_text(day: time.Date, timing: Timing?) -> Text {
  known = timing else return "-"
  "{if known.unheard_since is none { "" } else { "<" }}{istanbul.time_on(day, known.at)}"
}

fn or_dash(name: Name?) -> Text {
  known = name else return "-"
  known
}

// In minutes and seconds, as in +2:05.
fn delay_text(delay: Duration?) -> Text {
  seconds = (delay else return "-").seconds()
  "{if seconds < 0 { "-" } else { "+" }}{seconds.abs() / 60}:{(seconds.abs() % 60).zero_pad(2)}"
}

pub fn calls_of(day: time.Date, calls: [MatchedCall], setup: Setup) -> Text {
  rows = calls.map(matched => {
    MatchedCall { mmsi, call, arrived_on, departed_on } = matched
    times = "{timing_text(day, call.arrived)} {timing_text(day, call.departed)}"
    "{setup.vessel_name(mmsi)} {call.pier} {times} {or_dash(arrived_on)} {or_dash(departed_on)}"
  })

  listing("vessel pier arrived departed arrived_on departed_on", rows)
}

pub fn sailings_of(day: time.Date, sailings: [Outcome], setup: Setup) -> Text {
  rows = sailings.map(outcome => {
    Outcome { sailing, status, stops, .. } = outcome
    vessel: Text = if outcome.vessel is some(mmsi) { setup.vessel_name(mmsi) } else { "-" }
    replaced: Text = if outcome.is_substituted() {
      setup.vessel_name(sailing.rostered)
    } else {
      "-"
    }

    due = istanbul.time_on(day, sailing.stops[0].due)
    delays = "{delay_text(stops[0].delay)} {delay_text(stops[stops.size - 1].delay)}"
    skipped = stops.filter(stop => stop.mark is :skipped).map(stop => stop.planned.pier)
    skipped_text: Text = if skipped.is_empty() { "-" } else { skipped.join(",") }
    "{sailing.name} {due} {status.name} {vessel} {replaced} {delays} {skipped_text}"
  })

  listing("sailing due status vessel substitute_for departure_delay arrival_delay skipped", rows)
}

pub fn stops_of(day: time.Date, sailings: [Outcome], name: Str) -> Text {
  outcome = sailings.first_where(each => each.sailing.name == name) else return refused(:no_sailing)
  rows = outcome.stops.map(stop => {
    due = istanbul.time_on(day, stop.planned.due)
    arrived = timing_text(day, stop.call?.arrived)
    departed = timing_text(day, stop.call?.departed)
    "{stop.planned.pier} {due} {arrived} {departed} {delay_text(stop.delay)} {stop.mark.name}"
  })

  listing("pier due arrived departed delay mark", rows)
}

// Each row is a label, which is a date or "total", and its figures.
pub fn punctuality(labeled: [(Text, Figures)]) -> Text {
  rows = labeled.map(((label, figures)) => {
    Figures { completed, partial, not_seen, open, substituted, skipped, on_time, early, late, .. } =
      figures
    percent = share_text(figures.on_time_per_mille())
    delivered = share_text(figures.delivered_per_mille())
    sailings = "{completed} {partial} {not_seen} {open} {substituted}"
    "{label} {sailings} {skipped} {on_time} {early} {late} {percent} {figures.canceled} {delivered}"
  })

  listing(
    "day completed partial not_seen open substituted skipped on_time early late percent canceled delivered",
    rows,
  )
}

fn share_text(per_mille: Int?) -> Text { tenths(per_mille else return "-") }

pub fn corrections_of(day: time.Date, listed: [Correction], setup: Setup) -> Text {
  rows = listed.map(correction => {
    Correction { made, manager, sailing, action } = correction
    details: Text = match action {
      :cancel(reason) => "cancel {reason} - -"
      :assign(left) => "assign - {setup.vessel_name(left.mmsi)} {istanbul.time_on(day, left.at)}"
      :restore => "restore - - -"
    }

    "{istanbul.date_and_time(made)} {one_word(manager)} {sailing} {details}"
  })

  listing("made manager sailing action reason vessel departed", rows)
}

// A token's name may have spaces, unlike the names in the config.
fn one_word(name: Str) -> Text {
  var word = ""
  for char in name.chars {
    word.push_char(if char <= ' ' or Int(char) == 127 { '_' } else { char })
  }

  word
}

pub fn refused(refusal: Refusal) -> Text {
  match refusal {
    :nothing_to_restore => "ERR nothing to restore\n"
    :no_sailing => "ERR no such sailing on that day\n"
    :no_vessel => "ERR no such vessel\n"
    :no_departure => "ERR no such departure\n"
    :misfit => "ERR departure doesn't fit\n"
    :held_by(day, sailing) => "ERR departure assigned to {sailing} on {day}\n"
  }
}

fn tenths(count: Int) -> Text { "{count / 10}.{count % 10}" }
