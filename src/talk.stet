// Handles a manager's connection: reads each line, parses it, and sends the reply.
import cores
import net
import time
import server/auth_throttle
import server/config
import server/listener
import server/rules
import server/store
import ./calls { Logbook }
import ./corrections { Command }
import ./days { Draft, MatchedCall }
import ./figures { Figures }
import ./istanbul
import ./outcomes { Outcome }
import ./protocol { Request }
import ./replies
import ./setup { Setup }
import ./state { State, database }

const max_line_size = 1024

pub const options: listener.Options = listener.Options {
  idle_timeout: 10m,
  request_read_timeout: 30s,
  shutdown_timeout: 4s,
}

pub fn handle_connection(
  edit connection: listener.Connection,
  setup: Setup,
  tokens: config.Tokens,
) {
  // Nothing is answered until a token has been accepted.
  claim before respond(_, _, _) { auth_throttle.verify_token_text returned :valid(_) }

  connection.mark_idle()
  token = protocol.parse_login(connection.read_line(max_line_size))
    else return connection.send("ERR log in first\n")
  manager = match auth_throttle.verify_token_text(connection.socket, token, tokens) {
    :valid(name) => name
    :invalid => return connection.send("ERR wrong token\n")
    :try_later => return connection.send("ERR try later\n")
  }

  connection.send("OK 0\n")
  answer_requests(edit connection, manager, setup)
}

fn answer_requests(edit connection: listener.Connection, manager: Str, setup: Setup) {
  loop {
    connection.mark_idle()  // A shutdown doesn't wait for a connection that is between requests.
    line = connection.read_line(max_line_size)

    request = protocol.parse(line) catch refusal {
      connection.send("ERR {refusal.message}\n")

      // The client may be speaking another protocol, so its later lines mustn't run as commands.
      if refusal is :unknown_command { return }
      continue
    }

    reply = respond(request, manager, setup) catch e {
      Log.line("can't use the saved data: {e}")
      "ERR try later\n"
    }

    connection.send(reply)
    if request is :quit { return }
  }
}

fn respond(request: Request, manager: Str, setup: Setup) -> Text {
  match request {
    :fleet => replies.positions(setup, database.state())
    :stats => replies.stats()
    :calls(day) => replies.calls_of(day, calls_on(day, setup), setup)
    :sailings(day) => replies.sailings_of(day, sailings_in([day], setup), setup)
    :stops(day, sailing) => replies.stops_of(day, sailings_in([day], setup), sailing)
    :punctuality(first, last) => replies.punctuality(figures_by_day(first, last, setup))
    :correct(command) => correct(command, manager, setup)
    :corrections(day) => {
      listed = store.read_state(database.state(), state => state.corrections_on(day))
      replies.corrections_of(day, listed, setup)
    }
    :quit => "OK 0\n"
  }
}

fn correct(command: Command, manager: Str, setup: Setup) -> Text {
  database.change(
    rules.no_caller(),
    (state, tx) => state.correct(command, manager, tx.now, setup),
  ) catch corrections.Refusal(refusal) {
    return replies.refused(refusal)
  }

  "OK 0\n"
}

fn calls_on(day: time.Date, setup: Setup) -> List<MatchedCall> {
  midnight = istanbul.midnight(day)
  logbooks = read_logbooks(database.state(), midnight, midnight + 24h, setup)
  settled = sailings_in(days.reached_by_calls(day, logbooks), setup)
  cores.compute(() => days.matched_calls(day, logbooks, settled)) else fail NoAnswer {}
}

fn sailings_in(dates: [time.Date], setup: Setup) -> List<Outcome> {
  var all = List<Outcome>()
  settle_each_day(dates, setup, (_, sailings) => all.extend(sailings))
  all
}

fn figures_by_day(first: time.Date, last: time.Date, setup: Setup) -> List<(Text, Figures)> {
  var rows = List<(Text, Figures)>(), total = Figures {}
  settle_each_day(first.through(last).list(), setup, (day, sailings) => {
    var figures = Figures {}
    for outcome in sailings {
      figures.add(outcome)
      total.add(outcome)
    }

    rows.push(("{day}", figures))
  })

  rows.push(("total", total))
  rows
}

// Every command gets its sailings from here, so they all tell one story about a trip.
fn settle_each_day(dates: [time.Date], setup: Setup, visit: fn(time.Date, [Outcome])) {
  // A correction that comes meanwhile mustn't reach one day's matching and miss its neighbour's.
  (saved, now) = (database.state(), Clock.now())
  var day_before: Draft? = none
  for day in dates {
    eve = day.plus_days(-1)
    if day_before?.day != eve {
      day_before = eve.map(each => draft_of(each, saved, now, setup))
    }

    draft = draft_of(day, saved, now, setup)
    visit(day, draft.settle(day_before))
    day_before = draft
  }
}

// The matching runs on another thread, so that datagrams are still received meanwhile.
fn draft_of(day: time.Date, saved: Frozen<State>, now: Moment, setup: Setup) -> Draft {
  (from, until) = days.period(day)
  logbooks = read_logbooks(saved, from, until, setup)
  standing = store.read_state(saved, state => state.standing_on(days.matched_with(day)))
  cores.compute(() => days.draft(day, setup, logbooks, standing, now)) else fail NoAnswer {}
}

fn read_logbooks(saved: Frozen<State>, from: Moment, until: Moment, setup: Setup) -> List<Logbook> {
  store.read_state(saved, state => state.logbooks(from, until, setup))
}

pub fn send_goodbye(socket: net.Conn, reason: listener.EndReason) {
  match reason {
    :full => _ = Net.write(socket, "ERR try later\n")
    :too_long => _ = Net.write(socket, "ERR line too long\n")
    :draining | :idle | :stopped(_) | :closed | :aborted => {}
  }
}
