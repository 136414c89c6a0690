// Each datagram counts once, whatever happens to it or to the server.
import tasks
import server/scenarios { power_loss, set_disk_fault, start }
import ../main { with_small_server }
import ./client { ask, crossing, send }

with scenarios

test "a run's datagrams are taken only in order" {
  with_small_server(() => {
    expect send("ann", "REPORT ann 1 5 2\n100 at 0 0 0") == "ACK 5 0"
    expect send("ann", "REPORT ann 1 5 1\n0 at 0 0 0") == "ACK 5 1"
    expect send("ann", "REPORT ann 1 5 3\n200 at 0 0 0") == "ACK 5 1"
    expect send("ann", "REPORT ann 1 5 2\n100 at 0 0 0") == "ACK 5 2"
    expect send("ann", "REPORT ann 1 5 1\n0 at 0 0 0") == "ACK 5 2"
    expect send("bo", "REPORT bo 1 5 1\n0 at 0 0 0") == "ACK 5 1"
  })
}

test "a datagram that's refused is told why, and doesn't use up its number" {
  with_small_server(() => {
    expect send("ann", "REPORT ann 1 5 1\n100 at 0 0 0") == "ACK 5 1"
    expect send("ann", "REPORT ann 1 5") == "ERR header"
    expect send("ann", "REPORT ann 1 5 2") == "ERR 5 2 malformed"
    expect send("ann", "REPORT ann 2 5 2\n200 at 0 0 0") == "ERR 5 2 build"
    expect send("ann", "REPORT ann 1 5 2\n99 at 0 0 0") == "ERR 5 2 time"
    expect send("ann", "REPORT ann 1 5 2\n300 at 0 0 0\n200 at 0 0 0") == "ERR 5 2 time"
    expect send("ann", "REPORT ann 1 5 2\n100 at 0 0 0") == "ACK 5 2"

    expect send("ann", "REPORT ann 2 6 1\n0 at 0 0 0") == "ACK 6 1"
    expect send("ann", "REPORT ann 1 5 1\n100 at 0 0 0") == "ERR 5 1 stale"
  })
}

test "a datagram of another protocol gets no reply" {
  with_small_server(() => {
    for datagram in ["ERR header\n", "ACK 1 1\n", "\0"] { expect send("other", datagram) == "" }
  })
}

test "a datagram is acknowledged only once it's on disk" {
  with_small_server(() => {
    expect send("ann", "REPORT ann 1 5 1\n0 at 0 0 0") == "ACK 5 1"
    set_disk_fault(:full)
    expect send("ann", "REPORT ann 1 5 2\n1 at 0 0 0") == "ERR 5 2 unsaved"
    set_disk_fault(:ok)
    expect send("ann", "REPORT ann 1 5 2\n1 at 0 0 0") == "ACK 5 2"

    power_loss()
    start([])
    expect send("ann", "REPORT ann 1 5 3\n2 at 0 0 0") == "ACK 5 3"
  })
}

test "players that cross at once, and repeat their datagrams, each count once" {
  with_small_server(() => {
    expect send("ann", "REPORT ann 7 1 1\n0 fell 0 0 0") == "ACK 1 1"
    replies = simulate(only: [], () => {
      tasks.map_index(4, i => send("socket-{i}", crossing("bot-{i % 2}", build: 8)))
    })

    expect replies.all(reply => reply == "ACK 1 1")
    expect ask("SPOT 1").ends_with("\nbuild 8 incidents=0 crossings=2 clean=2")
  })
}

// This runs many times, with a crash, a power loss or a bad disk at each write and sync in turn.
test "whatever fails, an acknowledged datagram is kept, and one that's sent again counts once" {
  with_small_server(() => {
    expect send("ann", "REPORT ann 7 1 1\n0 fell 0 0 0") == "ACK 1 1"
    reply = simulate(() => send("first-try", crossing("bo", build: 8)))

    counted_once = "\nbuild 8 incidents=0 crossings=1 clean=1"
    if reply == "ACK 1 1" { expect ask("SPOT 1").ends_with(counted_once) }
    expect send("second-try", crossing("bo", build: 8)) == "ACK 1 1"
    expect ask("SPOT 1").ends_with(counted_once)
  })
}

test "whatever fails, a repeat isn't acknowledged before the first copy is on disk" {
  with_small_server(() => {
    replies = simulate(() => {
      tasks.map_index(2, i => send("copy-{i}", "REPORT ann 7 1 1\n0 fell 0 0 0"))
    })

    power_loss()
    start([])
    if replies.has("ACK 1 1") {
      expect ask("SPOT 1").ends_with("incidents=1 crossings=1 clean=0")
    }
  })
}

test "a lost datagram can't make a crossing look clean" {
  with_small_server(() => {
    expect send("ann", "REPORT ann 7 1 1\n0 fell 0 0 0") == "ACK 1 1"
    expect send("bo", "REPORT bo 8 1 1\n0 at -300 0 0\n1000 at 0 0 0") == "ACK 1 1"
    onward = List.filled_by(9, i => "{(i + 2) * 1_000} at {(i + 1) * 300} 0 0").join("\n")
    expect send("bo", "REPORT bo 8 1 3\n{onward}") == "ACK 1 1"
    expect ask("SPOT 1").ends_with("\nbuild 7 incidents=1 crossings=1 clean=0")

    expect send("bo", "REPORT bo 8 1 2\n1500 stuck 0 0 0") == "ACK 1 2"
    expect send("bo", "REPORT bo 8 1 3\n{onward}") == "ACK 1 3"
    expect ask("SPOT 1").ends_with("\nbuild 8 incidents=1 crossings=1 clean=0")
  })
}
