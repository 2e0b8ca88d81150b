// These tests run the real main on a simulated network, disk and clock.
import server/scenarios { checkpoint, send_sigterm, write_bytes }

with scenarios

const config = `{"vessels": [{"name": "Moda", "mmsi": 271000001}]}`

fn with_server(scenario: fn()) {
  scenarios.run(
    main,
    settings: ["--config", "config.json", "--data", "data", "--listen", "127.0.0.1:8090"],
    files: [("config.json", config)],
    scenario,
  )
}

// Sends a command as a manager, and returns the lines of the reply.
fn ask(command: Str) -> List<Text> {
  write_bytes("manager", "{command}\n", 10s).bytes().utf8_lossy().lines().map(line => "{line}")
}

test "the fleet is listed before any of it has been heard" {
  with_server(() => {
    expect ask("FLEET")
      == ["OK 2", "vessel mmsi heard latitude longitude knots", "Moda 271000001 - - - -"]
  })
}

test "a line that isn't a command closes the connection" {
  with_server(() => {
    reply = write_bytes("manager", "HELLO\nFLEET\n", 1s)
    expect reply.bytes() == "ERR unknown command\n"
    expect reply.is_closed()
  })
}

test "a shutdown doesn't wait for an idle manager" {
  with_server(() => {
    _ = ask("FLEET")
    since = checkpoint()
    send_sigterm()
    expect since.exit_codes() == [0] and checkpoint().at - since.at < 1000
  })
}
