// trouble-spots --players HOST:PORT --designers HOST:PORT [--data DIR] [--radius CM]
//               [--min-clean N] [--min-replays N] [--job-seconds N]
//
// Collects positions and incidents from automated playtesters. README.md shows how to use it.
import cli
import net
import serving
import system
import tasks
import server/config
import server/listener
import server/rules
import server/saved_state
import ./history { MinClean, MinReplays, Minimums }
import ./intake
import ./retests { Policy }
import ./space { Radius }
import ./state { database }
import ./talk

type JobSeconds = Int where 1 <= it <= 86_400

data Options is cli.Cli {
  players: net.Address,           // where players send datagrams (UDP)
  designers: net.Address,         // where designers connect (TCP)
  data: cli.File?,                // the folder that holds what was collected (data by default)
  radius: Radius?,                // the clustering radius in centimeters (200 for a new folder)
  min_clean: MinClean = 20,       // the fewest clean crossings in a newer build that show a fix
  min_replays: MinReplays = 5,    // the fewest replays in the newer builds that show a fix
  job_seconds: JobSeconds = 900,  // how long a job lasts before it lapses
}

fn use_radius(radius: Radius) {
  if database.change(rules.no_caller(), (state, _) => state.set_radius(radius)) { return }
  saved = database.state().radius
  fail config.exit_error(2, "this data was collected with --radius {saved}, which can't change")
}

fn serve(options: Options) {
  _serving = serving.begin()
  socket = net.listen_udp(options.players.host, options.players.port)
  minimums = Minimums { clean: options.min_clean, replays: options.min_replays }
  policy = Policy { minimums, job_time: Duration.from_seconds(options.job_seconds) }
  has_listened = listener.serve(
    options.designers.host,
    options.designers.port,
    talk.options,
    port => Console.line("ready for designers on {options.designers.line_with_port(port)}"),
    connection => talk.handle_connection(edit connection, policy),
    talk.send_goodbye,
    background: () => intake.serve(socket),
  )
  if not has_listened { tasks.quit(1) }
}

// The exit code is 2 for a bad option, 3 if the data is in use, 4 if it's damaged, and 1 for any
// other failure.
fn main() {
  system.private_file_modes()
  options = cli.read<Options>("trouble-spots")
  data: Path = options.data?.path() else "data"
  with saved_state.Store = database.open_in(data, saved_state.Options {}) {
    if options.radius is some(radius) { use_radius(radius) }
    database.upkeep().run(() => serve(options))
  }
}
