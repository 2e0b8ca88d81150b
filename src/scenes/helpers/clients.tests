// The receivers and the managers that talk to the server in a scene.
import server/scenarios { close, udp_connect_to, write_bytes, write_bytes_until }
import /src/geo { Fix }
import /src/transmitter
import ./configs { moda }
import ./voyages { october_5 }

pub const token = "0123456789abcdef0123456789abcdef"

// Sends one datagram from the named receiver, and checks that nothing comes back.
pub fn forward(receiver: Str, text: Str) {
  udp_connect_to(receiver, 10110)
  expect write_bytes(receiver, text, 100ms).bytes().is_empty()
}

pub fn forward_all(receiver: Str, lines: [Text]) {
  for some_lines in lines.chunks(15) { forward(receiver, some_lines.join("\r\n")) }
}

pub fn tagged_lines(fixes: [Fix], mmsi: Int = moda) -> List<Text> {
  fixes.map(fix => transmitter.tagged(transmitter.sentence(mmsi, fix), fix.at))
}

// A receiver hears the boat make these reports, and tags each with its time.
pub fn broadcast(fixes: [Fix], mmsi: Int = moda, receiver: Str = "receiver") {
  forward_all(receiver, tagged_lines(fixes, mmsi))
}

// Logs in on a new connection, sends the lines, and returns those that come back after the login's.
pub fn ask(commands: Str) -> List<Text> {
  reply =
    write_bytes_until("manager", "LOGIN {token}\n{commands}\nQUIT\n", 10s, sent => sent.is_closed())
  expect reply.is_closed()
  close("manager")
  text = reply.bytes().utf8_lossy()
  expect text.starts_with("OK 0\n") and text.ends_with("\nOK 0\n")
  lines = text.lines()
  lines[1..lines.size - 1].map(line => "{line}")
}

// As `ask`, but the server may fail meanwhile. Returns its reply to the one command, if it gave
// one.
pub fn try_asking(connection: Str, command: Str) -> Text? {
  lines = "LOGIN {token}\n{command}\nQUIT\n"
  reply = write_bytes_until(connection, lines, 10s, sent => sent.is_closed())
  close(connection)
  "{try reply.bytes().utf8_lossy().lines().get(1)}"
}

pub fn says(commands: Str) -> Text { ask(commands).join("\n") }

// A reply's rows, without its status and its headings.
pub fn rows(command: Str) -> List<Text> { copy ask(command)[2..] }

pub fn calls_on(day: Str = october_5) -> List<Text> { rows("CALLS {day}") }

pub fn sailings_on(day: Str = october_5) -> List<Text> { rows("SAILINGS {day}") }

pub fn figures_on(day: Str = october_5) -> Text { rows("PUNCTUALITY {day} {day}")[0] }

pub fn row_of(sailing: Str, day: Str = october_5) -> Text {
  sailings_on(day).first_where(row => row.starts_with("{sailing} ")) else panic("not listed")
}

pub fn stops_of(sailing: Str, day: Str = october_5) -> List<Text> { rows("STOPS {day} {sailing}") }

pub fn marks_of(sailing: Str) -> Text {
  stops_of(sailing).map(row => "{row.cut_last(' ').1 else ""}").join(" ")
}

// The rows of CORRECTIONS, without the times at which they were made.
pub fn corrections_on(day: Str = october_5) -> List<Text> {
  rows("CORRECTIONS {day}").map(row => "{row.cut(' ').1 else ""}")
}

// The rows of STATS that aren't zero.
pub fn stats() -> List<Text> { rows("STATS").filter(row => not row.ends_with(" 0")) }
