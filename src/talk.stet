// Handles one connection to the designers' port. Each answer to a query comes from one snapshot of
// what's on disk, and a job is on disk before its reply is sent.
import cores
import net
import tasks
import server/listener
import server/rules
import ./datagram { Build, PlayerName }
import ./history { Minimums }
import ./queries { Query, Rejection }
import ./retests { Policy }
import ./state { database }

const max_line_size = 1_024

// Designers may type their queries by hand.
pub const options: listener.Options = listener.Options { idle_timeout: 30m, shutdown_timeout: 4s }

pub fn handle_connection(edit connection: listener.Connection, policy: Policy) {
  loop {
    connection.mark_idle()  // A shutdown doesn't wait for a connection that is between requests.
    line = connection.read_line(max_line_size)
    answer = respond(line, policy) catch rejection {
      connection.send("ERR {rejection.name}\n")
      if rejection is :unknown { return }  // The client may be speaking another protocol.
      continue
    }

    lines = answer else fail listener.EndReason.aborted
    connection.send(concat(["OK {lines.size}\n", lines.map(each => "{each}\n").join("")]))
  }
}

fn respond(line: [u8], policy: Policy) -> List<Text>? {
  match queries.parse_request(line) {
    :query(query) => look_up(query, policy.minimums)
    :job(player, build) => give_job(player, build, policy)
  }
}

// Returns none if a shutdown ended the wait, since the job may yet be saved.
fn give_job(player: PlayerName, build: Build, policy: Policy) -> List<Text>? {
  database.change(rules.no_caller(), (state, tx) => {
    job = retests.give_job(edit state, player, build, policy, tx.now) else return List<Text>()
    queries.job_lines(state, job)
  }) catch failure {
    if tasks.is_canceled() { return none }
    Log.line("can't save a job: {failure}")
    fail Rejection.unsaved
  }
}

// Players' datagrams go on being taken meanwhile. Returns none if it was canceled.
fn look_up(query: Query, minimums: Minimums) -> List<Text>? {
  state = database.state()
  now = Clock.now()
  cores.compute(() => queries.answer(state, query, minimums, now))
}

pub fn send_goodbye(socket: net.Conn, reason: listener.EndReason) {
  match reason {
    :full => _ = Net.write(socket, "ERR busy\n")
    :too_long => _ = Net.write(socket, "ERR unknown\n")
    :draining | :idle | :stopped(_) | :closed | :aborted => {}
  }
}
