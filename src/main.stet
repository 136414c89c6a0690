// trouble-spots --players HOST:PORT [--data DIR] [--radius CM]
//
// Collects positions and incidents from automated playtesters. README.md has the protocols.
import cli
import net
import serving
import system
import tasks
import server/config
import server/rules
import server/saved_state
import ./intake
import ./space { Radius }
import ./state { database }

data Options is cli.Cli {
  players: net.Address,  // where players send datagrams (UDP)
  data: cli.File?,       // the folder that holds what was collected (data by default)
  radius: Radius?,       // the clustering radius in centimeters (200 for a new folder)
}

fn use_radius(radius: Radius) {
  if database.change(rules.no_caller(), (state, _) => state.set_radius(radius)) { return }
  saved = database.state().radius
  fail config.exit_error(2, "this data was collected with --radius {saved}, which can't change")
}

fn serve(options: Options) {
  _serving = serving.begin()
  socket = net.listen_udp(options.players.host, options.players.port)
  Console.line("ready")
  tasks.cancel_when(() => intake.serve(socket), () => { _ = Signal.wait_for_term() })
}

// The exit code is 2 for a bad option, 3 if the data is in use, 4 if it's damaged, and 1 for any
// other failure.
fn main() {
  system.private_file_modes()
  options = cli.read<Options>("trouble-spots")
  data: Path = options.data?.path() else "data"
  with saved_state.Store = database.open_in(data, saved_state.Options {}) {
    if options.radius is some(radius) { use_radius(radius) }
    database.upkeep().run(() => serve(options))
  }
}
