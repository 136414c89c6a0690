// These tests run the real main on a simulated network, disk and clock.
import server/scenarios { power_loss, set_disk_fault, start, udp_connect_to, write_bytes }

with scenarios

const players_port: net.Port = 8090

fn with_server(scenario: fn()) {
  scenarios.run(main, settings: ["--players", "127.0.0.1:{players_port}"], scenario)
}

// Sends a datagram, and returns the reply, which is empty if there wasn't one.
fn send(socket: Str, datagram: Str) -> Text {
  udp_connect_to(socket, players_port)
  write_bytes(socket, datagram, 10s).bytes().utf8_lossy().trim_end()
}

test "a run's datagrams are taken only in order" {
  with_server(() => {
    expect send("ann", "REPORT ann 1 5 2\n100 at 0 0 0") == "ACK 5 0"
    expect send("ann", "REPORT ann 1 5 1\n0 at 0 0 0") == "ACK 5 1"
    expect send("ann", "REPORT ann 1 5 3\n200 at 0 0 0") == "ACK 5 1"
    expect send("ann", "REPORT ann 1 5 2\n100 at 0 0 0") == "ACK 5 2"
    expect send("ann", "REPORT ann 1 5 1\n0 at 0 0 0") == "ACK 5 2"
    expect send("bo", "REPORT bo 1 5 1\n0 at 0 0 0") == "ACK 5 1"
  })
}

test "a datagram that's refused is told why, and doesn't use up its number" {
  with_server(() => {
    expect send("ann", "REPORT ann 1 5 1\n100 at 0 0 0") == "ACK 5 1"
    expect send("ann", "REPORT ann 1 5") == "ERR header"
    expect send("ann", "REPORT ann 1 5 2") == "ERR 5 2 malformed"
    expect send("ann", "REPORT ann 2 5 2\n200 at 0 0 0") == "ERR 5 2 build"
    expect send("ann", "REPORT ann 1 5 2\n99 at 0 0 0") == "ERR 5 2 time"
    expect send("ann", "REPORT ann 1 5 2\n300 at 0 0 0\n200 at 0 0 0") == "ERR 5 2 time"
    expect send("ann", "REPORT ann 1 5 2\n100 at 0 0 0") == "ACK 5 2"

    expect send("ann", "REPORT ann 2 6 1\n0 at 0 0 0") == "ACK 6 1"
    expect send("ann", "REPORT ann 1 5 1\n100 at 0 0 0") == "ERR 5 1 stale"
  })
}

test "a datagram of another protocol gets no reply" {
  with_server(() => {
    for datagram in ["ERR header\n", "ACK 1 1\n", "\0"] { expect send("other", datagram) == "" }
  })
}

test "a datagram is acknowledged only once it's on disk" {
  with_server(() => {
    expect send("ann", "REPORT ann 1 5 1\n0 at 0 0 0") == "ACK 5 1"
    set_disk_fault(:full)
    expect send("ann", "REPORT ann 1 5 2\n1 at 0 0 0") == "ERR 5 2 unsaved"
    set_disk_fault(:ok)
    expect send("ann", "REPORT ann 1 5 2\n1 at 0 0 0") == "ACK 5 2"

    power_loss()
    start([])
    expect send("ann", "REPORT ann 1 5 3\n2 at 0 0 0") == "ACK 5 3"
  })
}
