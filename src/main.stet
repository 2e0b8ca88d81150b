// Collects AIS position reports from shore receivers, and logs a ferry fleet's calls at its piers.
import cli
import net
import settings
import system
import tasks
import server/config
import server/listener
import server/saved_state
import server/saved_state_disk
import ./collector
import ./setup { Setup }
import ./state { database }
import ./talk
import ./tally { Counts, Tally }

data Options is cli.Cli {
  config: cli.File,     // the JSON file that lists the receivers, fleet, piers and timetable
  data: cli.File,       // the folder that holds the call log
  ais: net.Address,     // where receivers send sentences, over UDP
  listen: net.Address,  // where managers connect, over TCP
}

fn load_setup(file: Path) -> Setup {
  setup = settings.json_file<Setup>(file)
  if setup.mistake() is some(mistake) { fail settings.invalid("--config", "{mistake}") }
  setup
}

fn serve_managers(address: net.Address, setup: Setup, tokens: config.Tokens) {
  has_listened = listener.serve(
    address.host,
    address.port,
    talk.options,
    port => Console.line("listening on {address.line_with_port(port)}"),
    connection => talk.handle_connection(edit connection, setup, tokens),
    talk.send_goodbye,
  )
  if not has_listened { tasks.quit(1) }
}

// The exit code is 2 for a bad setting, 3 if the data is in use, 4 if it's damaged, and 1 for any
// other failure.
fn main() {
  system.private_file_modes()  // so that this machine's other users can't read what it saves
  options = cli.read<Options>("ferry-log")
  setup = load_setup(options.config.path())
  tokens = config.tokens_from_env("TOKENS")
  with saved_state.Store = saved_state_disk.open_in(database, options.data.path()),
      Tally = Counts.new() {
    socket = net.listen_udp(options.ais.host, options.ais.port)
    database.upkeep().run(() => {
      collector.run_beside(socket, setup, () => serve_managers(options.listen, setup, tokens))
    })
  }
}
