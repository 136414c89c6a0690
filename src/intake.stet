// Receives the players' datagrams, and acknowledges each one once it's safely on disk.
import error
import net
import tasks
import server/rules
import ./datagram { Refusal }
import ./ingest
import ./state { database }

const max_datagram_size = 65_535  // UDP's own limit

// Datagrams that are handled together share a sync. Past this many they wait in the socket, and if
// that overflows their players send them again.
const max_in_flight = 512

data Arrival { sender: net.Peer, bytes: List<u8> }

// Runs until it's canceled.
pub fn serve(socket: net.Socket) {
  tasks.workers<Arrival>(
    max_tasks: max_in_flight,
    limits: tasks.request_limits,
    () => next_arrival(socket),
    arrival => {
      if respond(arrival.bytes) is some(reply) {
        _ = Udp.reply(socket, arrival.sender, "{reply}\n")
      }
    },
  )

  // Carrying on would leave designers reading results that look current, and aren't.
  if not tasks.is_canceled() {
    Log.line("the players' socket failed")
    tasks.quit(1)
  }
}

fn next_arrival(socket: net.Socket) -> tasks.Next<Arrival> {
  var bytes = List<u8>()
  match Udp.receive(socket, edit bytes, max_datagram_size) {
    :ok(_, sender) => :ok(Arrival { sender, bytes })
    :refused | :timed_out => :not_yet
    :closed | :canceled | :malformed => :done
  }
}

fn respond(bytes: [u8]) -> Text? {
  // Two servers that answered each other's errors would never stop.
  if not bytes.starts_with(datagram.first_word) { return none }

  (first_line, body) = bytes.cut('\n')
  header = datagram.parse_header(first_line) else return "ERR header"
  taken = save(header, body else []) catch e {
    reason = match e {
      Refusal(refusal) => refusal.name
      error.Error(failure) => {
        Log.line("can't save a datagram: {failure}")
        "unsaved"
      }
    }

    return "ERR {header.run} {header.number} {reason}"
  }

  "ACK {header.run} {taken}"
}

fn save(header: datagram.Header, body: [u8]) -> Int {
  reports = datagram.parse_reports(body)
  database.change(rules.no_caller(), (state, _) => ingest.apply(edit state, header, reports))
}
