// Handles one designer's connection. Each answer comes from one snapshot of what's on disk.
import cores
import net
import server/listener
import ./history { Minimums }
import ./queries
import ./state { database }

const max_line_size = 1_024

// Designers may type their queries by hand.
pub const options: listener.Options = listener.Options { idle_timeout: 30m, shutdown_timeout: 4s }

pub fn handle_connection(edit connection: listener.Connection, minimums: Minimums) {
  loop {
    connection.mark_idle()  // A shutdown doesn't wait for a connection that is between requests.
    line = connection.read_line(max_line_size)
    answer = look_up(line, minimums) catch rejection {
      connection.send("ERR {rejection.name}\n")
      if rejection is :unknown { return }  // The client may be speaking another protocol.
      continue
    }

    lines = answer else fail listener.EndReason.aborted
    connection.send(concat(["OK {lines.size}\n", lines.map(each => "{each}\n").join("")]))
  }
}

// Players' datagrams go on being taken meanwhile. Returns none if it was canceled.
fn look_up(line: [u8], minimums: Minimums) -> List<Text>? {
  query = queries.parse(line)
  state = database.state()
  now = Clock.now()
  cores.compute(() => queries.answer(state, query, minimums, now))
}

pub fn send_goodbye(socket: net.Conn, reason: listener.EndReason) {
  match reason {
    :full => _ = Net.write(socket, "ERR busy\n")
    :too_long => _ = Net.write(socket, "ERR unknown\n")
    :draining | :idle | :stopped(_) | :closed | :aborted => {}
  }
}
