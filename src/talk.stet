// Handles a manager's connection: reads each line, parses it, and sends the reply.
import net
import server/auth_throttle
import server/config
import server/listener
import server/rules
import ./corrections { Command }
import ./protocol { Request }
import ./queries
import ./replies
import ./setup { Setup }
import ./state { database }

const max_line_size = 1024

pub const options: listener.Options = listener.Options {
  idle_timeout: 10m,
  request_read_timeout: 30s,
  shutdown_timeout: 4s,
}

pub fn handle_connection(
  edit connection: listener.Connection,
  setup: Setup,
  tokens: config.Tokens,
) {
  // Nothing is answered until a token has been accepted.
  claim before respond(_, _, _) { auth_throttle.verify_token_text returned :valid(_) }

  connection.mark_idle()
  token = protocol.parse_login(connection.read_line(max_line_size))
    else return connection.send("ERR log in first\n")
  manager = match auth_throttle.verify_token_text(connection.socket, token, tokens) {
    :valid(name) => name
    :invalid => return connection.send("ERR wrong token\n")
    :try_later => return connection.send("ERR try later\n")
  }

  connection.send("OK 0\n")
  answer_requests(edit connection, manager, setup)
}

fn answer_requests(edit connection: listener.Connection, manager: Str, setup: Setup) {
  loop {
    connection.mark_idle()  // A shutdown doesn't wait for a connection that is between requests.
    line = connection.read_line(max_line_size)

    request = protocol.parse(line) catch refusal {
      connection.send("ERR {refusal.message}\n")

      // The client may be speaking another protocol, so its later lines mustn't run as commands.
      if refusal is :unknown_command { return }
      continue
    }

    reply = respond(request, manager, setup) catch e {
      Log.line("can't use the saved data: {e}")
      "ERR try later\n"
    }

    connection.send(reply)
    if request is :quit { return }
  }
}

fn respond(request: Request, manager: Str, setup: Setup) -> Text {
  match request {
    :fleet => replies.positions(setup, database.state())
    :stats => replies.stats()
    :calls(day) => replies.calls_of(day, queries.calls_on(day, setup), setup)
    :sailings(day) => replies.sailings_of(day, queries.sailings_in([day], setup), setup)
    :stops(day, sailing) => replies.stops_of(day, queries.sailings_in([day], setup), sailing)
    :punctuality(first, last) => replies.punctuality(queries.figures_by_day(first, last, setup))
    :correct(command) => correct(command, manager, setup)
    :corrections(day) => replies.corrections_of(day, queries.corrections_on(day), setup)
    :quit => "OK 0\n"
  }
}

fn correct(command: Command, manager: Str, setup: Setup) -> Text {
  database.change(
    rules.no_caller(),
    (state, tx) => state.correct(command, manager, tx.now, setup),
  ) catch corrections.Refusal(refusal) {
    return replies.refused(refusal)
  }

  "OK 0\n"
}

pub fn send_goodbye(socket: net.Conn, reason: listener.EndReason) {
  match reason {
    :full => _ = Net.write(socket, "ERR try later\n")
    :too_long => _ = Net.write(socket, "ERR line too long\n")
    :draining | :idle | :stopped(_) | :closed | :aborted => {}
  }
}
