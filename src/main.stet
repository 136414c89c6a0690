// trouble-spots --players HOST:PORT [--data DIR]
//
// Collects positions and incidents from automated playtesters. README.md has the protocols.
import cli
import net
import serving
import system
import tasks
import server/saved_state
import ./intake
import ./state { database }

data Options is cli.Cli {
  players: net.Address,  // where players send datagrams (UDP)
  data: cli.File?,       // the folder that holds what was collected (data by default)
}

fn serve(options: Options) {
  _serving = serving.begin()
  socket = net.listen_udp(options.players.host, options.players.port)
  Console.line("ready")
  tasks.cancel_when(() => intake.serve(socket), () => { _ = Signal.wait_for_term() })
}

// The exit code is 2 for a bad option, 3 if the data is in use, 4 if it's damaged, and 1 for any
// other failure.
fn main() {
  system.private_file_modes()
  options = cli.read<Options>("trouble-spots")
  data: Path = options.data?.path() else "data"
  with saved_state.Store = database.open_in(data, saved_state.Options {}) {
    database.upkeep().run(() => serve(options))
  }
}
