// Closing and reopening spots, through restarts, races and a bad disk.
import tasks
import server/scenarios { power_loss, set_disk_fault, start, write_bytes }
import ../main { after_a_fall }
import ../routes { fall, walk }
import ./client { ask, play, say, send }
import ./expected { job, only_spot_1, ready }

with scenarios

const only_spot_2: Text = only_spot_1.replace("spot 1", "spot 2").replace("100,100", "100,5100")

const closed_as_of_2: Text = "OK 1\nclosed 1 build=2"

// Returns a command for a spot that's closed as of build 2, and what CLOSED lists after it.
fn each_command() -> (Text, Text) {
  each(("CLOSE 1 3", "OK 1\nclosed 1 build=3"), ("REOPEN 1", "OK 0"))
}

test "a closed spot stays out of WORST, RETESTS and JOB, through a restart" {
  after_a_fall([], () => {
    play("other", fall(y: 5_100), build: 1)
    expect ask("CLOSE 1 2") == "OK 0"
    power_loss()
    start([])
    for query in ["WORST", "WORST 1"] { expect ask(query) == only_spot_2 }

    expect ask("RETESTS 2") == "OK 1\nretest 2 ready wanted=20 booked=0 replays=0 misses=0"
    expect ask("JOB ann 2") == job(2, walks: 10)
    expect ask("CLOSED") == "OK 1\nclosed 1 build=2"
    expect ask("SPOT 1").ends_with("\nclosed 1 build=2")
    expect ask("FIXED") == "OK 0"
  })
}

test "a fall in the build that closed a spot reopens it, and a late one from before doesn't" {
  after_a_fall([], () => {
    expect ask("CLOSE 1 3") == "OK 0"
    play("late", fall(), build: 2)
    expect ask("WORST") == "OK 0"
    play("again", fall(), build: 3)
    expect ask("CLOSED") == "OK 0"
    expect ask("WORST")
      == "OK 1\nspot 1 open fell at=100,100,0 build=3 incidents=1 crossings=1 rate=100.00% clean_since=0 needs=20"
  })
}

test "closing again replaces the build, and reopening again does nothing" {
  after_a_fall([], () => {
    play("other", fall(y: 5_100), build: 1)
    for args in ["2 9", "1 9", "1 2"] { expect ask("CLOSE {args}") == "OK 0" }

    expect ask("CLOSED") == "OK 2\nclosed 1 build=2\nclosed 2 build=9"
    for _ in 0..2 { expect ask("REOPEN 1") == "OK 0" }

    expect ask("WORST") == only_spot_1
    expect ask("CLOSED") == "OK 1\nclosed 2 build=9"
  })
}

test "a job carries on while its spot is closed" {
  after_a_fall([], () => {
    expect ask("JOB ann 2") == job(1, walks: 10)
    expect ask("CLOSE 1 2") == "OK 0"
    play("ann", walk(), build: 2, times: 4)
    expect ask("JOB bo 2") == "OK 0"
    expect ask("REOPEN 1") == "OK 0"
    expect ask("RETESTS 2") == ready("wanted=16 booked=6 replays=4 misses=0")
  })
}

test "a CLOSE or REOPEN that's refused is told the first reason, and keeps its connection" {
  after_a_fall([], () => {
    for line in ["CLOSE 1 1", "CLOSE 1 0"] { expect say(line) == "ERR build" }

    for line in ["CLOSE 9 2", "REOPEN 9", "CLOSE 9 0"] { expect say(line) == "ERR missing" }

    for line in ["CLOSE 1", "CLOSE 1 -1", "REOPEN", "CLOSED 1"] { expect say(line) == "ERR args" }

    for line in ["CLOSE", "CLOSE 9 -1", "CLOSE 0 2", "CLOSE 1 2 3", "REOPEN 0", "REOPEN 1 2"] {
      expect say(line) == "ERR args"
    }

    for word in ["CLOSE 1 ", "REOPEN ", "CLOSED "] {
      expect say(concat([word, [0xeb]])) == "ERR args"
    }

    expect say("CLOSED") == "OK 0"
  })
}

test "a CLOSE or REOPEN that can't be saved changes nothing, and other reasons come first" {
  after_a_fall([], () => {
    expect say("CLOSE 1 2") == "OK 0"
    set_disk_fault(each(:full, :error))
    for line in ["CLOSE 1 3", "REOPEN 1"] { expect say(line) == "ERR unsaved" }

    expect say("CLOSE 1") == "ERR args" and say("CLOSE 1 1") == "ERR build"
    for line in ["CLOSE 9 2", "REOPEN 9"] { expect say(line) == "ERR missing" }

    expect say("CLOSED") == closed_as_of_2
    set_disk_fault(:ok)
    scenarios.kill()
    start([])
    expect ask("CLOSED") == closed_as_of_2
  })
}

test "whatever fails, a CLOSE or REOPEN is saved as its reply says" {
  after_a_fall([], () => {
    expect ask("CLOSE 1 2") == "OK 0"
    (command, after) = each_command()
    reply = simulate(() => ask(command))
    if each(true, false) { power_loss() } else { scenarios.kill() }
    start([])

    saved = ask("CLOSED")
    if reply == "" {
      expect saved == closed_as_of_2 or saved == after
    } else if reply == "ERR unsaved" {
      expect saved == closed_as_of_2
    } else {
      expect reply == "OK 0" and saved == after
    }
  })
}

test "whatever fails, a repeated CLOSE or REOPEN gets no OK before the first is on disk" {
  after_a_fall([], () => {
    expect ask("CLOSE 1 2") == "OK 0"
    (command, after) = each_command()
    replies = simulate(() => {
      tasks.map_index(2, i => write_bytes("copy-{i}", "{command}\n", 10s).bytes().utf8_lossy())
    })

    power_loss()
    start([])
    if replies.has("OK 0\n") { expect ask("CLOSED") == after }
  })
}

test "a spot that's closed just as a player falls there in that build ends up open" {
  after_a_fall([], () => {
    closer = each(0, 1)
    replies = simulate(only: [], () => {
      tasks.map_index(2, i => {
        if i == closer { ask("CLOSE 1 2") } else { send("bo", "REPORT bo 2 1 1\n0 fell 100 100 0") }
      })
    })

    expect replies[closer] is "OK 0" | "ERR build" and replies[1 - closer] == "ACK 1 1"
    expect ask("CLOSED") == "OK 0"
    expect ask("WORST") == only_spot_1.replace("build=1", "build=2")
  })
}
