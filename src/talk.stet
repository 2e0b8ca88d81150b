// Handles a manager's connection: reads each line, parses it, and sends the reply.
import net
import server/listener
import ./replies
import ./setup { Setup }
import ./state { database }

const max_line_size = 1024

pub const options: listener.Options = listener.Options {
  idle_timeout: 10m,
  request_read_timeout: 30s,
  shutdown_timeout: 4s,
}

pub fn handle_connection(edit connection: listener.Connection, setup: Setup) {
  loop {
    connection.mark_idle()  // A shutdown doesn't wait for a connection that is between requests.
    line = connection.read_line(max_line_size)

    reply = match line.utf8_lossy() {
      "FLEET" => replies.fleet(setup, database.state())
      "STATS" => replies.stats()
      // This closes the connection, since the client may be speaking some other protocol.
      else => return connection.send("ERR unknown command\n")
    }

    connection.send(reply)
  }
}

pub fn send_goodbye(socket: net.Conn, reason: listener.EndReason) {
  match reason {
    :full => _ = Net.write(socket, "ERR try later\n")
    :too_long => _ = Net.write(socket, "ERR line too long\n")
    :draining | :idle | :stopped(_) | :closed | :aborted => {}
  }
}
