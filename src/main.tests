// These tests run the real main on a simulated network, disk and clock.
import tasks
import server/scenarios {
  checkpoint, power_loss, send_sigterm, set_disk_fault, start, udp_connect_to, wait, write_bytes,
}
import ./geo { Fix, Position }
import ./transmitter

with scenarios

const moda = 271_000_001
const kadikoy = Position { latitude: 24_595_800, longitude: 17_413_800 }

const config = """
  \{
    "receivers": ["127.0.0.1"],
    "vessels": [\{"name": "Moda", "mmsi": 271000001}],
    "piers": [\{"name": "Kadıköy", "latitude": 40.993, "longitude": 29.023}]
  }
  """

fn with_config(text: Str, scenario: fn()) {
  scenarios.run(
    main,
    settings: "--config config.json --data data --ais 127.0.0.1:10110 --listen 127.0.0.1:8090".words()
      .list(),
    files: [("config.json", text)],
    scenario,
  )
}

fn with_server(scenario: fn()) { with_config(config, scenario) }

// The scene's clock starts just after this, which is 12:00 in Istanbul on Monday 2027-03-01.
const noon = Moment.from_seconds(1_803_891_600)

// Sends one datagram from the named receiver, and checks that nothing comes back.
fn forward(receiver: Str, text: Str) {
  udp_connect_to(receiver, 10110)
  expect write_bytes(receiver, text, 100ms).bytes().is_empty()
}

fn at_kadikoy(mmsi: Int, at: Moment) -> Text {
  transmitter.sentence(mmsi, Fix { at, position: kadikoy, speed: 3 })
}

// Sends a command as a manager, and returns the lines of the reply.
fn ask(command: Str) -> List<Text> {
  write_bytes("manager", "{command}\n", 10s).bytes().utf8_lossy().lines().map(line => "{line}")
}

test "the fleet is listed before any of it has been heard" {
  with_server(() => {
    expect ask("FLEET")
      == ["OK 2", "vessel mmsi heard latitude longitude knots pier", "Moda 271000001 - - - - -"]
  })
}

test "a line that isn't a command closes the connection" {
  with_server(() => {
    reply = write_bytes("manager", "HELLO\nFLEET\n", 1s)
    expect reply.bytes() == "ERR unknown command\n"
    expect reply.is_closed()
  })
}

test "a shutdown doesn't wait for an idle manager" {
  with_server(() => {
    _ = ask("FLEET")
    since = checkpoint()
    send_sigterm()
    expect since.exit_codes() == [0] and checkpoint().at - since.at < 1000
  })
}

// Returns the lines of STATS that aren't zero.
fn stats() -> List<Text> { ask("STATS")[2..].filter(line => not line.ends_with(" 0")) }

const unheard = "Moda 271000001 - - - - -"
const heard_at_noon = "Moda 271000001 2027-03-01T09:00:00.000Z 40.99300 29.02300 0.3 -"

test "a broadcast that several receivers forward at once counts once" {
  with_server(() => {
    simulate(only: [], () => {
      _ = tasks.map_index(3, i => forward("receiver-{i}", "{at_kadikoy(moda, noon)}\r\n"))
    })

    expect ask("FLEET")[2] == heard_at_noon
    expect stats() == ["counted 1", "duplicate 2"]
  })
}

test "a copy that comes a minute late, after a restart, is still a duplicate" {
  with_server(() => {
    forward("near", at_kadikoy(moda, noon))
    power_loss()
    start([])
    wait(1m)
    forward("far", at_kadikoy(moda, noon))
    expect ask("FLEET")[2] == heard_at_noon
    expect stats() == ["duplicate 1"]
  })
}

test "a bad checksum moves no vessel, and doesn't spoil the rest of its datagram" {
  with_server(() => {
    good = at_kadikoy(moda, noon)
    damaged = good.replace(",A,", ",B,")
    forward("receiver", damaged)
    expect ask("FLEET")[2] == unheard

    forward("receiver", "{damaged}\r\nnoise\n\n{at_kadikoy(271_999_999, noon)}\r\n{good}")
    expect ask("FLEET")[2] == heard_at_noon
    expect stats() == ["counted 1", "not_in_fleet 1", "malformed 1", "bad_checksum 2"]
  })
}

test "only the operator's receivers are believed" {
  with_config(config.replace("127.0.0.1", "10.0.0.0/8"), () => {
    forward("stranger", at_kadikoy(moda, noon))
    expect ask("FLEET")[2] == unheard
    expect stats() == ["unknown_sender 1"]
  })
}

test "reports wait out a full disk, and keep the time at which they were heard" {
  with_server(() => {
    set_disk_fault(:full)
    forward("receiver", at_kadikoy(moda, noon - 10s))
    forward("receiver", at_kadikoy(moda, noon))
    wait(5m)
    expect ask("FLEET")[2] == unheard

    set_disk_fault(:ok)
    wait(1m)
    expect ask("FLEET")[2] == heard_at_noon
    expect stats() == ["counted 2"]
  })
}

test "a shutdown saves the reports that are waiting" {
  with_server(() => {
    set_disk_fault(:slow(1s))
    forward("receiver", at_kadikoy(moda, noon - 10s))
    forward("receiver", at_kadikoy(moda, noon))
    send_sigterm()
    set_disk_fault(:ok)
    start([])
    expect ask("FLEET")[2] == heard_at_noon
  })
}

test "the fleet list shows where a ferry is moored" {
  with_server(() => {
    for at in [noon - 20s, noon] { forward("receiver", at_kadikoy(moda, at)) }
    expect ask("FLEET")[2].ends_with(" Kadıköy")
  })
}
