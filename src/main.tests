// A scene runs the real main on a simulated network, disk and clock. This file starts and stops it,
// and scenes/ has the rest, with a file for each subject.
import server/scenarios { checkpoint, send_sigterm, start, write_bytes, write_file }
import ./scenes/helpers/clients { token }
import ./scenes/helpers/configs { noon_and_night }

with scenarios

const server_settings: [Str] = [
  "TOKENS=ayse:{token}",
  "--config",
  "config.json",
  "--data",
  "data",
  "--ais",
  "127.0.0.1:10110",
  "--listen",
  "127.0.0.1:8090",
]

pub fn with_server(config: Str, scenario: fn()) {
  scenarios.run(main, settings: server_settings, files: [("config.json", config)], scenario)
}

pub fn restart_with(config: Str) {
  send_sigterm()
  write_file("config.json", config)
  start([])
}

test "a shutdown doesn't wait for an idle manager" {
  with_server(noon_and_night, () => {
    expect write_bytes("manager", "LOGIN {token}\n", 1s).bytes() == "OK 0\n"
    since = checkpoint()
    send_sigterm()
    expect since.exit_codes() == [0] and checkpoint().at - since.at < 1000
  })
}

test "a mistake in the config stops the server from starting" {
  broken = noon_and_night.replace("11:35", "11:25")
  scenarios.run(
    main,
    autostart: false,
    settings: server_settings,
    files: [("config.json", broken)],
    () => {
      since = checkpoint()
      start([])
      expect since.exit_codes() == [2] and since.was_logged("sailing K1 has 11:25 after 11:30")
    },
  )
}
