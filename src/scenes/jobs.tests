// Giving out jobs, and keeping them through restarts, races and a bad disk.
import tasks
import server/scenarios { power_loss, send_sigterm, set_disk_fault, start, wait, write_bytes }
import ../main { after_a_fall, restart, with_server }
import ../routes { fall, point, straight, walk }
import ./client { ask, play }
import ./expected { first_fall, job, ready }

with scenarios

test "a spot with no final leg has no approach and gets no job, and bad arguments are refused" {
  with_server([], () => {
    play("ann", straight(point(0, 0), point(0, 0), reports: 2, :incident(:stuck)), build: 1)
    expect ask("RETESTS 2") == "OK 1\nretest 1 no-approach wanted=20 booked=0 replays=0 misses=0"
    expect ask("JOB ann 2") == "OK 0"
    for args in ["", "2 0", "-1", "x", "2 1 1"] { expect ask("RETESTS {args}") == "ERR args" }

    for args in ["", "ann", "ann -1", "ann 2 2", "zoë 2", "{"a".repeat(65)} 2"] {
      expect ask("JOB {args}") == "ERR args"
    }

    expect write_bytes("designer", concat(["JOB zo", [0xeb], " 2\n"]), 1s).bytes() == "ERR args\n"
  })
}

test "two players share the walks that a spot wants, through a restart, and fix it" {
  after_a_fall([], () => {
    expect ask("JOB ann 1") == "OK 0"
    play("bo", walk(), build: 2, times: 3)
    expect ask("JOB ann 2") == job(1, walks: 10)
    expect ask("JOB bo 2") == job(1, walks: 7)
    expect ask("JOB cy 2") == "OK 0"

    power_loss()
    start([])
    expect ask("RETESTS 2") == ready("wanted=17 booked=17 replays=3 misses=0")
    play("ann", walk(), build: 2, times: 4)
    expect ask("RETESTS 2") == ready("wanted=13 booked=13 replays=7 misses=0")
    play("ann", walk(), build: 2, times: 6)
    play("bo", walk(), build: 2, times: 7)
    expect ask("FIXED") == "OK 1\nspot 1 fixed {first_fall} clean_since=20 needs=0"
    expect ask("RETESTS 2") == "OK 0"
  })
}

test "three misses block a spot in one build, through a restart" {
  after_a_fall([], () => {
    play("other", fall(y: 5_100), build: 1)
    for (player, spot) in [("ann", 1), ("ann", 2), ("bo", 1), ("bo", 2), ("cy", 1)] {
      expect ask("JOB {player} 2") == job(spot, walks: 10)
    }

    expect ask("JOB cy 2") == "OK 0"
    power_loss()
    start([])
    expect ask("RETESTS 2") == """
      OK 2
      retest 1 blocked wanted=20 booked=0 replays=0 misses=3
      retest 2 ready wanted=20 booked=20 replays=0 misses=0
      """
    expect ask("JOB di 2") == "OK 0"
    expect ask("JOB di 3") == job(1, walks: 10)
  })
}

test "a job that lapses frees its walks, even while the server is down, and isn't a miss" {
  after_a_fall(["--job-seconds", "2"], () => {
    for player in ["ann", "bo"] { expect ask("JOB {player} 2") == job(1, walks: 10) }

    is_down = each(false, true)
    if is_down { power_loss() }
    wait(3s)
    if is_down { start([]) }
    expect ask("RETESTS 2") == ready("wanted=20 booked=0 replays=0 misses=0")
    expect ask("JOB ann 2") == job(1, walks: 10)
    expect ask("RETESTS 2") == ready("wanted=20 booked=10 replays=0 misses=0")
  })
}

test "a job lasts fifteen minutes by default" {
  after_a_fall([], () => {
    expect ask("JOB ann 2") == job(1, walks: 10)
    scenarios.move_clock(899s)
    expect ask("RETESTS 2") == ready("wanted=20 booked=10 replays=0 misses=0")
    scenarios.move_clock(1s)
    expect ask("RETESTS 2") == ready("wanted=20 booked=0 replays=0 misses=0")
  })
}

test "a new --job-seconds applies only to later jobs" {
  after_a_fall([], () => {
    expect ask("JOB ann 2") == job(1, walks: 10)
    restart(["--job-seconds", "1"])
    expect ask("JOB bo 2") == job(1, walks: 10)
    wait(2s)
    expect ask("RETESTS 2") == ready("wanted=20 booked=10 replays=0 misses=0")
  })
}

test "a retest that falls again ends the spot's jobs until the next build" {
  after_a_fall([], () => {
    expect ask("JOB ann 2") == job(1, walks: 10)
    play("ann", walk(), build: 2, times: 6)
    play("ann", fall(), build: 2)
    expect ask("RETESTS 2") == "OK 0" and ask("JOB bo 2") == "OK 0"
    expect ask("RETESTS 3") == ready("wanted=21 booked=0 replays=0 misses=0")
  })
}

test "players that ask at once share the walks that are wanted, and change no count" {
  after_a_fall([], () => {
    play("roamer", walk(), build: 2, times: 3)
    spot = ask("SPOT 1")
    replies = simulate(only: [], () => {
      tasks.map_index(4, i => write_bytes("bot-{i}", "JOB bot-{i} 2\n", 10s).bytes().utf8_lossy())
    })

    expect replies.sorted() == ["OK 0\n", "OK 0\n", "{job(1, 10)}\n", "{job(1, 7)}\n"]
    expect ask("RETESTS 2") == ready("wanted=17 booked=17 replays=3 misses=0")
    expect ask("SPOT 1") == spot
  })
}

test "a job that can't be saved leaves the last one as it was, and isn't a miss" {
  after_a_fall([], () => {
    expect ask("JOB ann 2") == job(1, walks: 10)
    set_disk_fault(each(:full, :error))
    for player in ["ann", "bo"] { expect ask("JOB {player} 2") == "ERR unsaved" }

    expect ask("RETESTS 2") == ready("wanted=20 booked=10 replays=0 misses=0")
    set_disk_fault(:ok)
    scenarios.kill()
    start([])
    expect ask("RETESTS 2") == ready("wanted=20 booked=10 replays=0 misses=0")
  })
}

test "whatever fails, a miss and the next job are saved together, and as the reply says" {
  after_a_fall([], () => {
    expect ask("JOB ann 2") == job(1, walks: 10)
    reply = simulate(() => ask("JOB ann 3"))
    if each(true, false) { power_loss() } else { scenarios.kill() }
    start([])

    (holding, free) = ("wanted=20 booked=10 replays=0", "wanted=20 booked=0 replays=0")
    before = (ready("{holding} misses=0"), ready("{free} misses=0"))
    after = (ready("{free} misses=1"), ready("{holding} misses=0"))
    saved = (ask("RETESTS 2"), ask("RETESTS 3"))
    if reply == "" {
      expect saved == before or saved == after
    } else if reply == "ERR unsaved" {
      expect saved == before
    } else {
      expect reply == job(1, walks: 10) and saved == after
    }
  })
}

test "a job that's saved slowly, even during a shutdown, is never said to be unsaved" {
  after_a_fall([], () => {
    set_disk_fault(:slow(each(1s, 3s, 5s, 8s, 40s)))
    expect write_bytes("designer", "JOB ann 2\n", 500ms).bytes() == ""
    is_stopped = each(true, false)
    if is_stopped { send_sigterm() }
    reply = write_bytes("designer", "", 10m).bytes().utf8_lossy()  // A save may take several syncs.
    scenarios.close("designer")
    set_disk_fault(:ok)
    if is_stopped { start([]) }
    expect reply == "{job(1, walks: 10)}\n" or (is_stopped and reply == "")
    expect ask("RETESTS 2") == ready("wanted=20 booked=10 replays=0 misses=0")
  })
}
