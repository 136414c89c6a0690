// Handles one connection to the designers' port. Each answer to a query comes from one snapshot of
// what's on disk, and a command's change is on disk before its reply is sent.
import cores
import error
import net
import tasks
import server/listener
import server/rules
import ./commands
import ./history { Minimums }
import ./queries
import ./request { Command, Query, Rejection }
import ./retests { Policy }
import ./state { database }

const max_line_size = 1_024

// Designers may type their queries by hand.
pub const options: listener.Options = listener.Options { idle_timeout: 30m, shutdown_timeout: 4s }

pub fn handle_connection(edit connection: listener.Connection, policy: Policy) {
  loop {
    connection.mark_idle()  // A shutdown doesn't wait for a connection that is between requests.
    line = connection.read_line(max_line_size)
    answer = respond(line, policy) catch rejection {
      connection.send("ERR {rejection.name}\n")
      if rejection is :unknown { return }  // The client may be speaking another protocol.
      continue
    }

    lines = answer else fail listener.EndReason.aborted
    connection.send(concat(["OK {lines.size}\n", lines.map(each => "{each}\n").join("")]))
  }
}

fn respond(line: [u8], policy: Policy) -> List<Text>? {
  match request.parse(line) {
    :query(query) => look_up(query, policy.minimums)
    :command(command) => save(command, policy)
  }
}

// Returns none if a shutdown ended the wait, since the change may yet be saved.
fn save(command: Command, policy: Policy) -> List<Text>? {
  // A store whose disk has failed runs no change, and a bad command still has to be told why.
  commands.check(database.state(), command)

  database.change(rules.no_caller(), (state, tx) => {
    commands.carry_out(edit state, command, policy, tx.now)
  }) catch error.Error(failure) {
    if tasks.is_canceled() { return none }
    Log.line("can't save a command: {failure}")
    fail Rejection.unsaved
  }
}

// Players' datagrams go on being taken meanwhile. Returns none if it was canceled.
fn look_up(query: Query, minimums: Minimums) -> List<Text>? {
  state = database.state()
  now = Clock.now()
  cores.compute(() => queries.answer(state, query, minimums, now))
}

pub fn send_goodbye(socket: net.Conn, reason: listener.EndReason) {
  match reason {
    :full => _ = Net.write(socket, "ERR busy\n")
    :too_long => _ = Net.write(socket, "ERR unknown\n")
    :draining | :idle | :stopped(_) | :closed | :aborted => {}
  }
}
