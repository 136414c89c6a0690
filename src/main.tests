// These tests run the real main on a simulated network, disk and clock.
import tasks
import server/scenarios {
  checkpoint, power_loss, send_sigterm, set_disk_fault, start, wait, write_bytes,
}
import ./routes { fall, point, straight, walk, walk_back }
import ./scenes/client { ask, begin_run, datagram_of, play, reports_of, say, send, send_run }

with scenarios

const addresses: List<Text> = ["--players", "127.0.0.1:8091", "--designers", "127.0.0.1:8090"]

fn with_server(scenario: fn()) {
  options: List<Text> = ["--min-clean", "3", "--min-replays", "0", "--radius", "100"]
  scenarios.run(main, settings: addresses + options, scenario)
}

test "a run's datagrams are taken only in order" {
  with_server(() => {
    expect send("ann", "REPORT ann 1 5 2\n100 at 0 0 0") == "ACK 5 0"
    expect send("ann", "REPORT ann 1 5 1\n0 at 0 0 0") == "ACK 5 1"
    expect send("ann", "REPORT ann 1 5 3\n200 at 0 0 0") == "ACK 5 1"
    expect send("ann", "REPORT ann 1 5 2\n100 at 0 0 0") == "ACK 5 2"
    expect send("ann", "REPORT ann 1 5 1\n0 at 0 0 0") == "ACK 5 2"
    expect send("bo", "REPORT bo 1 5 1\n0 at 0 0 0") == "ACK 5 1"
  })
}

test "a datagram that's refused is told why, and doesn't use up its number" {
  with_server(() => {
    expect send("ann", "REPORT ann 1 5 1\n100 at 0 0 0") == "ACK 5 1"
    expect send("ann", "REPORT ann 1 5") == "ERR header"
    expect send("ann", "REPORT ann 1 5 2") == "ERR 5 2 malformed"
    expect send("ann", "REPORT ann 2 5 2\n200 at 0 0 0") == "ERR 5 2 build"
    expect send("ann", "REPORT ann 1 5 2\n99 at 0 0 0") == "ERR 5 2 time"
    expect send("ann", "REPORT ann 1 5 2\n300 at 0 0 0\n200 at 0 0 0") == "ERR 5 2 time"
    expect send("ann", "REPORT ann 1 5 2\n100 at 0 0 0") == "ACK 5 2"

    expect send("ann", "REPORT ann 2 6 1\n0 at 0 0 0") == "ACK 6 1"
    expect send("ann", "REPORT ann 1 5 1\n100 at 0 0 0") == "ERR 5 1 stale"
  })
}

test "a datagram of another protocol gets no reply" {
  with_server(() => {
    for datagram in ["ERR header\n", "ACK 1 1\n", "\0"] { expect send("other", datagram) == "" }
  })
}

test "a datagram is acknowledged only once it's on disk" {
  with_server(() => {
    expect send("ann", "REPORT ann 1 5 1\n0 at 0 0 0") == "ACK 5 1"
    set_disk_fault(:full)
    expect send("ann", "REPORT ann 1 5 2\n1 at 0 0 0") == "ERR 5 2 unsaved"
    set_disk_fault(:ok)
    expect send("ann", "REPORT ann 1 5 2\n1 at 0 0 0") == "ACK 5 2"

    power_loss()
    start([])
    expect send("ann", "REPORT ann 1 5 3\n2 at 0 0 0") == "ACK 5 3"
  })
}

test "designers read the worst spots first" {
  with_server(() => {
    expect ask("WORST") == "OK 0"
    expect send("ann", "REPORT ann 7 1 1\n0 at -500 0 0\n1500 stuck 0 0 0") == "ACK 1 1"
    expect send("bo", "REPORT bo 7 1 1\n0 fell 0 0 101") == "ACK 1 1"
    expect send("cy", "REPORT cy 7 1 1\n0 other 50 0 101") == "ACK 1 1"

    upper = "spot 2 open fell,other at=0,0,101 build=7 incidents=2 crossings=2 rate=100.00% clean_since=0 needs=3"
    lower = "spot 1 open stuck at=0,0,0 build=7 incidents=1 crossings=1 rate=100.00% clean_since=0 needs=3"
    expect ask("WORST") == "OK 2\n{upper}\n{lower}"
    expect ask("WORST {Int.max_value()}") == "OK 2\n{upper}\n{lower}"
    expect ask("WORST 1") == "OK 1\n{upper}"
    expect ask("FIXED") == "OK 0"
    expect ask("SPOT 1") == """
      OK 5
      {lower}
      approach stuck build=7 player=ann
      step -1500ms -500,0,0
      step 0ms 0,0,0
      build 7 incidents=1 crossings=1 clean=0
      """
  })
}

test "designers read the areas that nobody has tested, ever or lately" {
  with_server(() => {
    expect send("ann", "REPORT ann 7 1 1\n0 at 50 50 0") == "ACK 1 1"
    expect ask("UNTESTED 0,0,-50 3000,1000,50")
      == "OK 1\narea from=1200,0 to=3000,1000 square_meters=180"
    expect ask("UNTESTED 0,0,-50 3000,1000,50 8")
      == "OK 1\narea from=0,0 to=3000,1000 square_meters=300"
    for args in ["", "0,0 1,1", "0,0,0 0,1,1", "0,0,0 1,1,1 -1", "0,0,0 1,1,100000001"] {
      expect ask("UNTESTED {args}") == "ERR args"
    }
  })
}

test "a bad query is told why, and a line that isn't one closes the connection" {
  with_server(() => {
    reply = write_bytes("designer", "SPOT 1\nSPOT\nWORST 0\nHELLO\nWORST\n", 1s)
    expect reply.bytes() == "ERR missing\nERR args\nERR args\nERR unknown\n"
    expect reply.is_closed()
  })
}

test "a shutdown doesn't wait for an idle designer" {
  with_server(() => {
    expect write_bytes("designer", "WORST\n", 1s).bytes() == "OK 0\n"
    since = checkpoint()
    send_sigterm()
    expect since.exit_codes() == [0] and checkpoint().at - since.at < 1000
  })
}

// Returns a datagram in which a player runs through the origin, and on for five seconds.
fn crossing(player: Str, build: Int) -> Text {
  datagram_of(player, build, reports_of(straight(point(-300), point(600), reports: 7)))
}

test "a spot is fixed by clean crossings in a newer build, and reopens if the bug returns" {
  with_server(() => {
    expect send("ann", "REPORT ann 7 1 1\n0 fell 0 0 0") == "ACK 1 1"
    for player in ["bo", "cy"] { expect send(player, crossing(player, build: 8)) == "ACK 1 1" }

    spot = "fell at=0,0,0 build=7 incidents=1 crossings=1 rate=100.00%"
    expect ask("WORST") == "OK 1\nspot 1 checking {spot} clean_since=2 needs=1"
    expect send("di", crossing("di", build: 8)) == "ACK 1 1"
    expect ask("WORST") == "OK 0"
    expect ask("FIXED") == "OK 1\nspot 1 fixed {spot} clean_since=3 needs=0"

    expect send("ann", "REPORT ann 8 2 1\n0 fell 10 0 0") == "ACK 2 1"
    expect ask("FIXED") == "OK 0"
    expect ask("WORST")
      == "OK 1\nspot 1 open fell at=0,0,0 build=8 incidents=1 crossings=4 rate=25.00% clean_since=0 needs=12"
  })
}

test "players that cross at once, and repeat their datagrams, each count once" {
  with_server(() => {
    expect send("ann", "REPORT ann 7 1 1\n0 fell 0 0 0") == "ACK 1 1"
    replies = simulate(only: [], () => {
      tasks.map_index(4, i => send("socket-{i}", crossing("bot-{i % 2}", build: 8)))
    })

    expect replies.all(reply => reply == "ACK 1 1")
    expect ask("SPOT 1").ends_with("\nbuild 8 incidents=0 crossings=2 clean=2")
  })
}

// This runs many times, with a crash, a power loss or a bad disk at each write and sync in turn.
test "whatever fails, an acknowledged datagram is kept, and one that's sent again counts once" {
  with_server(() => {
    expect send("ann", "REPORT ann 7 1 1\n0 fell 0 0 0") == "ACK 1 1"
    reply = simulate(() => send("first-try", crossing("bo", build: 8)))

    counted_once = "\nbuild 8 incidents=0 crossings=1 clean=1"
    if reply == "ACK 1 1" { expect ask("SPOT 1").ends_with(counted_once) }
    expect send("second-try", crossing("bo", build: 8)) == "ACK 1 1"
    expect ask("SPOT 1").ends_with(counted_once)
  })
}

test "whatever fails, a repeat isn't acknowledged before the first copy is on disk" {
  with_server(() => {
    replies = simulate(() => {
      tasks.map_index(2, i => send("copy-{i}", "REPORT ann 7 1 1\n0 fell 0 0 0"))
    })

    power_loss()
    start([])
    if replies.has("ACK 1 1") {
      expect ask("SPOT 1").ends_with("incidents=1 crossings=1 clean=0")
    }
  })
}

test "a lost datagram can't make a crossing look clean" {
  with_server(() => {
    expect send("ann", "REPORT ann 7 1 1\n0 fell 0 0 0") == "ACK 1 1"
    expect send("bo", "REPORT bo 8 1 1\n0 at -300 0 0\n1000 at 0 0 0") == "ACK 1 1"
    onward = List.filled_by(9, i => "{(i + 2) * 1_000} at {(i + 1) * 300} 0 0").join("\n")
    expect send("bo", "REPORT bo 8 1 3\n{onward}") == "ACK 1 1"
    expect ask("SPOT 1").ends_with("\nbuild 7 incidents=1 crossings=1 clean=0")

    expect send("bo", "REPORT bo 8 1 2\n1500 stuck 0 0 0") == "ACK 1 2"
    expect send("bo", "REPORT bo 8 1 3\n{onward}") == "ACK 1 3"
    expect ask("SPOT 1").ends_with("\nbuild 8 incidents=1 crossings=1 clean=0")
  })
}

// Returns these seconds of a player that spends half a minute on a pit's floor, and half on a
// ledge, in turn.
fn in_pit(first: Int, last: Int) -> List<Text> {
  List.filled_by(last - first + 1, at => {
    second = first + at
    "{second * 1_000} {if second % 10 == 1 { "stuck" } else { "at" }} 0 0 {second / 30 % 2 * 250}"
  })
}

test "a player that's trapped in a pit counts once on each floor, through a power loss" {
  scenarios.run(main, settings: addresses, () => {
    var run = begin_run("cy", build: 1)
    run.send(["0 spawn 0 0 0"] + in_pit(1, 1_849))
    power_loss()
    start([])
    run.send(in_pit(1_850, 3_600))
    once = "build=1 incidents=1 crossings=1 rate=100.00% clean_since=0 needs=20"
    expect ask("WORST")
      == "OK 2\nspot 1 open stuck at=0,0,0 {once}\nspot 2 open stuck at=0,0,250 {once}"

    run.send(["3601000 spawn 5000 0 0", "3602000 spawn 0 0 0", "3603000 stuck 0 0 0"])
    expect ask("WORST 1").starts_with("OK 1\nspot 1 open stuck at=0,0,0 build=1 incidents=2 ")
  })
}

// Runs a server with these options, which has had one fall in build 1.
fn after_a_fall(options: List<Text>, scenario: fn()) {
  scenarios.run(main, settings: addresses + options, () => {
    play("finder", fall(), build: 1)
    scenario()
  })
}

const first_fall = "fell at=100,100,0 build=1 incidents=1 crossings=1 rate=100.00%"

test "a spot isn't fixed until five walks have come its approach's way" {
  after_a_fall([], () => {
    play("ann", walk(y: 290), build: 2, times: 20)
    expect ask("WORST") == "OK 1\nspot 1 checking {first_fall} clean_since=20 needs=5"
    play("ann", walk_back(), build: 2, times: 5)
    play("ann", walk(y: 201), build: 2)
    expect ask("WORST") == "OK 1\nspot 1 checking {first_fall} clean_since=26 needs=5"
    play("ann", walk(y: 200), build: 2, times: 4)
    expect ask("WORST") == "OK 1\nspot 1 checking {first_fall} clean_since=30 needs=1"
    play("ann", walk(y: 200), build: 2)
    expect ask("FIXED") == "OK 1\nspot 1 fixed {first_fall} clean_since=31 needs=0"
  })
}

test "with no replays asked for, any twenty clean crossings fix a spot" {
  after_a_fall(["--min-replays", "0"], () => {
    play("ann", walk(y: 290), build: 2, times: 20)
    expect ask("FIXED") == "OK 1\nspot 1 fixed {first_fall} clean_since=20 needs=0"
  })
}

test "a walk at 45 degrees is a replay, and one that's wider or ends in trouble isn't" {
  after_a_fall([], () => {
    play("ann", straight(point(-500, -500), point(300, 300), reports: 10), build: 2)
    play("bo", straight(point(-500, -502), point(300, 301), reports: 10), build: 2)
    play("cy", straight(point(-800, 100), point(450, 0), reports: 5, :incident(:stuck)), build: 2)
    expect ask("RETESTS 2") == "OK 1\nretest 1 ready wanted=18 booked=0 replays=1 misses=0"
  })
}

test "a spot wants the whole minimum again in another build" {
  after_a_fall([], () => {
    play("ann", walk(), build: 2, times: 15)
    expect ask("WORST").ends_with(" needs=5")
    expect ask("RETESTS 2") == "OK 1\nretest 1 ready wanted=5 booked=0 replays=15 misses=0"
    expect ask("RETESTS 3") == "OK 1\nretest 1 ready wanted=20 booked=0 replays=15 misses=0"
  })
}

test "a spot with no final leg has no approach and gets no job, and bad arguments are refused" {
  scenarios.run(main, settings: addresses, () => {
    play("ann", straight(point(0, 0), point(0, 0), reports: 2, :incident(:stuck)), build: 1)
    expect ask("RETESTS 2") == "OK 1\nretest 1 no-approach wanted=20 booked=0 replays=0 misses=0"
    expect ask("JOB ann 2") == "OK 0"
    for args in ["", "2 0", "-1", "x", "2 1 1"] { expect ask("RETESTS {args}") == "ERR args" }

    for args in ["", "ann", "ann -1", "ann 2 2", "zoë 2", "{"a".repeat(65)} 2"] {
      expect ask("JOB {args}") == "ERR args"
    }

    expect write_bytes("designer", concat(["JOB zo", [0xeb], " 2\n"]), 1s).bytes() == "ERR args\n"
  })
}

fn job(spot: Int, walks: Int) -> Text {
  y = if spot == 1 { 100 } else { 5_100 }
  steps = "step -2000ms -800,{y},0\nstep -1000ms -350,{y},0\nstep 0ms 100,{y},0"
  "OK 4\njob {spot} walks={walks}\n{steps}"
}

// Returns the reply to RETESTS when just spot 1 is due.
fn ready(counts: Str) -> Text { "OK 1\nretest 1 ready {counts}" }

test "two players share the walks that a spot wants, through a restart, and fix it" {
  after_a_fall([], () => {
    expect ask("JOB ann 1") == "OK 0"
    play("bo", walk(), build: 2, times: 3)
    expect ask("JOB ann 2") == job(1, walks: 10)
    expect ask("JOB bo 2") == job(1, walks: 7)
    expect ask("JOB cy 2") == "OK 0"

    power_loss()
    start([])
    expect ask("RETESTS 2") == ready("wanted=17 booked=17 replays=3 misses=0")
    play("ann", walk(), build: 2, times: 4)
    expect ask("RETESTS 2") == ready("wanted=13 booked=13 replays=7 misses=0")
    play("ann", walk(), build: 2, times: 6)
    play("bo", walk(), build: 2, times: 7)
    expect ask("FIXED") == "OK 1\nspot 1 fixed {first_fall} clean_since=20 needs=0"
    expect ask("RETESTS 2") == "OK 0"
  })
}

test "three misses block a spot in one build, through a restart" {
  after_a_fall([], () => {
    play("other", fall(y: 5_100), build: 1)
    for (player, spot) in [("ann", 1), ("ann", 2), ("bo", 1), ("bo", 2), ("cy", 1)] {
      expect ask("JOB {player} 2") == job(spot, walks: 10)
    }

    expect ask("JOB cy 2") == "OK 0"
    power_loss()
    start([])
    expect ask("RETESTS 2") == """
      OK 2
      retest 1 blocked wanted=20 booked=0 replays=0 misses=3
      retest 2 ready wanted=20 booked=20 replays=0 misses=0
      """
    expect ask("JOB di 2") == "OK 0"
    expect ask("JOB di 3") == job(1, walks: 10)
  })
}

test "a job that lapses frees its walks, even while the server is down, and isn't a miss" {
  after_a_fall(["--job-seconds", "2"], () => {
    for player in ["ann", "bo"] { expect ask("JOB {player} 2") == job(1, walks: 10) }

    is_down = each(false, true)
    if is_down { power_loss() }
    wait(3s)
    if is_down { start([]) }
    expect ask("RETESTS 2") == ready("wanted=20 booked=0 replays=0 misses=0")
    expect ask("JOB ann 2") == job(1, walks: 10)
    expect ask("RETESTS 2") == ready("wanted=20 booked=10 replays=0 misses=0")
  })
}

test "a job lasts fifteen minutes by default" {
  after_a_fall([], () => {
    expect ask("JOB ann 2") == job(1, walks: 10)
    scenarios.move_clock(899s)
    expect ask("RETESTS 2") == ready("wanted=20 booked=10 replays=0 misses=0")
    scenarios.move_clock(1s)
    expect ask("RETESTS 2") == ready("wanted=20 booked=0 replays=0 misses=0")
  })
}

test "a retest that falls again ends the spot's jobs until the next build" {
  after_a_fall([], () => {
    expect ask("JOB ann 2") == job(1, walks: 10)
    play("ann", walk(), build: 2, times: 6)
    play("ann", fall(), build: 2)
    expect ask("RETESTS 2") == "OK 0" and ask("JOB bo 2") == "OK 0"
    expect ask("RETESTS 3") == ready("wanted=21 booked=0 replays=0 misses=0")
  })
}

test "players that ask at once share the walks that are wanted, and change no count" {
  after_a_fall([], () => {
    play("roamer", walk(), build: 2, times: 3)
    spot = ask("SPOT 1")
    replies = simulate(only: [], () => {
      tasks.map_index(4, i => write_bytes("bot-{i}", "JOB bot-{i} 2\n", 10s).bytes().utf8_lossy())
    })

    expect replies.sorted() == ["OK 0\n", "OK 0\n", "{job(1, 10)}\n", "{job(1, 7)}\n"]
    expect ask("RETESTS 2") == ready("wanted=17 booked=17 replays=3 misses=0")
    expect ask("SPOT 1") == spot
  })
}

test "a job that can't be saved leaves the last one as it was, and isn't a miss" {
  after_a_fall([], () => {
    expect ask("JOB ann 2") == job(1, walks: 10)
    set_disk_fault(each(:full, :error))
    for player in ["ann", "bo"] { expect ask("JOB {player} 2") == "ERR unsaved" }

    expect ask("RETESTS 2") == ready("wanted=20 booked=10 replays=0 misses=0")
    set_disk_fault(:ok)
    scenarios.kill()
    start([])
    expect ask("RETESTS 2") == ready("wanted=20 booked=10 replays=0 misses=0")
  })
}

test "whatever fails, a miss and the next job are saved together, and as the reply says" {
  after_a_fall([], () => {
    expect ask("JOB ann 2") == job(1, walks: 10)
    reply = simulate(() => ask("JOB ann 3"))
    if each(true, false) { power_loss() } else { scenarios.kill() }
    start([])

    (holding, free) = ("wanted=20 booked=10 replays=0", "wanted=20 booked=0 replays=0")
    before = (ready("{holding} misses=0"), ready("{free} misses=0"))
    after = (ready("{free} misses=1"), ready("{holding} misses=0"))
    saved = (ask("RETESTS 2"), ask("RETESTS 3"))
    if reply == "" {
      expect saved == before or saved == after
    } else if reply == "ERR unsaved" {
      expect saved == before
    } else {
      expect reply == job(1, walks: 10) and saved == after
    }
  })
}

test "a job that's saved slowly, even during a shutdown, is never said to be unsaved" {
  after_a_fall([], () => {
    set_disk_fault(:slow(each(1s, 3s, 5s, 8s, 40s)))
    expect write_bytes("designer", "JOB ann 2\n", 500ms).bytes() == ""
    is_stopped = each(true, false)
    if is_stopped { send_sigterm() }
    reply = write_bytes("designer", "", 10m).bytes().utf8_lossy()  // A save may take several syncs.
    scenarios.close("designer")
    set_disk_fault(:ok)
    if is_stopped { start([]) }
    expect reply == "{job(1, walks: 10)}\n" or (is_stopped and reply == "")
    expect ask("RETESTS 2") == ready("wanted=20 booked=10 replays=0 misses=0")
  })
}

// These are the replies to WORST when it lists just one of the two first falls.
const only_spot_1: Text = "OK 1\nspot 1 open {first_fall} clean_since=0 needs=20"
const only_spot_2: Text = only_spot_1.replace("spot 1", "spot 2").replace("100,100", "100,5100")

test "a closed spot stays out of WORST, RETESTS and JOB, through a restart" {
  after_a_fall([], () => {
    play("other", fall(y: 5_100), build: 1)
    expect ask("CLOSE 1 2") == "OK 0"
    power_loss()
    start([])
    for query in ["WORST", "WORST 1"] { expect ask(query) == only_spot_2 }

    expect ask("RETESTS 2") == "OK 1\nretest 2 ready wanted=20 booked=0 replays=0 misses=0"
    expect ask("JOB ann 2") == job(2, walks: 10)
    expect ask("CLOSED") == "OK 1\nclosed 1 build=2"
    expect ask("SPOT 1").ends_with("\nclosed 1 build=2")
    expect ask("FIXED") == "OK 0"
  })
}

test "a fall in the build that closed a spot reopens it, and a late one from before doesn't" {
  after_a_fall([], () => {
    expect ask("CLOSE 1 3") == "OK 0"
    play("late", fall(), build: 2)
    expect ask("WORST") == "OK 0"
    play("again", fall(), build: 3)
    expect ask("CLOSED") == "OK 0"
    expect ask("WORST")
      == "OK 1\nspot 1 open fell at=100,100,0 build=3 incidents=1 crossings=1 rate=100.00% clean_since=0 needs=20"
  })
}

test "closing again replaces the build, and reopening again does nothing" {
  after_a_fall([], () => {
    play("other", fall(y: 5_100), build: 1)
    for args in ["2 9", "1 9", "1 2"] { expect ask("CLOSE {args}") == "OK 0" }

    expect ask("CLOSED") == "OK 2\nclosed 1 build=2\nclosed 2 build=9"
    for _ in 0..2 { expect ask("REOPEN 1") == "OK 0" }

    expect ask("WORST") == only_spot_1
    expect ask("CLOSED") == "OK 1\nclosed 2 build=9"
  })
}

test "a job carries on while its spot is closed" {
  after_a_fall([], () => {
    expect ask("JOB ann 2") == job(1, walks: 10)
    expect ask("CLOSE 1 2") == "OK 0"
    play("ann", walk(), build: 2, times: 4)
    expect ask("JOB bo 2") == "OK 0"
    expect ask("REOPEN 1") == "OK 0"
    expect ask("RETESTS 2") == ready("wanted=16 booked=6 replays=4 misses=0")
  })
}

test "a CLOSE or REOPEN that's refused is told the first reason, and keeps its connection" {
  after_a_fall([], () => {
    for line in ["CLOSE 1 1", "CLOSE 1 0"] { expect say(line) == "ERR build" }

    for line in ["CLOSE 9 2", "REOPEN 9", "CLOSE 9 0"] { expect say(line) == "ERR missing" }

    for line in ["CLOSE 1", "CLOSE 1 -1", "REOPEN", "CLOSED 1"] { expect say(line) == "ERR args" }

    for line in ["CLOSE", "CLOSE 9 -1", "CLOSE 0 2", "CLOSE 1 2 3", "REOPEN 0", "REOPEN 1 2"] {
      expect say(line) == "ERR args"
    }

    for word in ["CLOSE 1 ", "REOPEN ", "CLOSED "] {
      expect say(concat([word, [0xeb]])) == "ERR args"
    }

    expect say("CLOSED") == "OK 0"
  })
}

const closed_as_of_2: Text = "OK 1\nclosed 1 build=2"

// Returns a command for a spot that's closed as of build 2, and what CLOSED lists after it.
fn each_command() -> (Text, Text) {
  each(("CLOSE 1 3", "OK 1\nclosed 1 build=3"), ("REOPEN 1", "OK 0"))
}

test "a CLOSE or REOPEN that can't be saved changes nothing, and other reasons come first" {
  after_a_fall([], () => {
    expect say("CLOSE 1 2") == "OK 0"
    set_disk_fault(each(:full, :error))
    for line in ["CLOSE 1 3", "REOPEN 1"] { expect say(line) == "ERR unsaved" }

    expect say("CLOSE 1") == "ERR args" and say("CLOSE 1 1") == "ERR build"
    for line in ["CLOSE 9 2", "REOPEN 9"] { expect say(line) == "ERR missing" }

    expect say("CLOSED") == closed_as_of_2
    set_disk_fault(:ok)
    scenarios.kill()
    start([])
    expect ask("CLOSED") == closed_as_of_2
  })
}

test "whatever fails, a CLOSE or REOPEN is saved as its reply says" {
  after_a_fall([], () => {
    expect ask("CLOSE 1 2") == "OK 0"
    (command, after) = each_command()
    reply = simulate(() => ask(command))
    if each(true, false) { power_loss() } else { scenarios.kill() }
    start([])

    saved = ask("CLOSED")
    if reply == "" {
      expect saved == closed_as_of_2 or saved == after
    } else if reply == "ERR unsaved" {
      expect saved == closed_as_of_2
    } else {
      expect reply == "OK 0" and saved == after
    }
  })
}

test "whatever fails, a repeated CLOSE or REOPEN gets no OK before the first is on disk" {
  after_a_fall([], () => {
    expect ask("CLOSE 1 2") == "OK 0"
    (command, after) = each_command()
    replies = simulate(() => {
      tasks.map_index(2, i => write_bytes("copy-{i}", "{command}\n", 10s).bytes().utf8_lossy())
    })

    power_loss()
    start([])
    if replies.has("OK 0\n") { expect ask("CLOSED") == after }
  })
}

test "a spot that's closed just as a player falls there in that build ends up open" {
  after_a_fall([], () => {
    closer = each(0, 1)
    replies = simulate(only: [], () => {
      tasks.map_index(2, i => {
        if i == closer { ask("CLOSE 1 2") } else { send("bo", "REPORT bo 2 1 1\n0 fell 100 100 0") }
      })
    })

    expect replies[closer] is "OK 0" | "ERR build" and replies[1 - closer] == "ACK 1 1"
    expect ask("CLOSED") == "OK 0"
    expect ask("WORST") == only_spot_1.replace("build=1", "build=2")
  })
}

// Returns the incidents of each spot in WORST.
fn worst_counts() -> List<Text> {
  ask("WORST").words().filter_map(word => word.strip_prefix("incidents=")).map(count => copy count)
}

// A player is stuck, runs for ten minutes with a hop every four seconds, and falls.
fn hopping_run(drop_per_stride: Int) -> List<Text> {
  var reports: List<Text> = ["0 stuck 0 0 0"]
  for i in 1..=2_400 {
    hop = if i % 16 == 8 { 150 } else { 0 }
    reports.push("{250 * i} at {100 * i} 0 {hop - drop_per_stride * i}")
  }

  reports + ["600250 fell 240100 0 {-2_400 * drop_per_stride}"]
}

test "a player that hops away from an incident tests its route, and reopens a spot at the end" {
  scenarios.run(main, settings: addresses, () => {
    send_run("finder", build: 1, ["0 fell 240100 0 0"])
    expect ask("CLOSE 1 2") == "OK 0"
    send_run("ann", build: 2, hopping_run(drop_per_stride: 0))
    expect worst_counts() == ["1", "1"]
    expect ask("CLOSED") == "OK 0"
    expect ask("UNTESTED 0,0,0 240000,100,0 2") == "OK 0"
  })
}

test "a player that hops away downhill has its next incident counted" {
  scenarios.run(main, settings: addresses, () => {
    send_run("ann", build: 1, hopping_run(drop_per_stride: 5))
    expect worst_counts() == ["1", "1"]
  })
}

test "a player that falls on under the ground for a minute is one incident" {
  scenarios.run(main, settings: addresses, () => {
    var reports = reports_of(fall())
    for i in 1..=60 {
      event = if i % 10 == 0 { "fell" } else { "at" }
      reports.push("{2_000 + 1_000 * i} {event} 100 100 {-2_000 * i}")
    }

    send_run("ann", build: 1, reports)
    expect worst_counts() == ["1"]
  })
}

// Returns these seconds of a player that lies 5 m down, and repeats its fall every ten.
fn in_hole(first: Int, last: Int) -> List<Text> {
  List.filled_by(last - first + 1, at => {
    i = first + at
    "{2_000 + 1_000 * i} {if i % 10 == 0 { "fell 100 100 0" } else { "at 100 100 -500" }}"
  })
}

test "a player that lies in a hole for an hour is one incident, through a power loss" {
  scenarios.run(main, settings: addresses, () => {
    var run = begin_run("ann", build: 1)
    run.send(reports_of(fall()) + in_hole(1, 1_808))
    power_loss()
    start([])
    run.send(in_hole(1_809, 3_600))
    expect ask("WORST") == only_spot_1

    run.send(["3603000 spawn -800 100 0", "3604000 at -350 100 0", "3605000 fell 100 100 0"])
    expect worst_counts() == ["2"]
  })
}

fn way_to_spot() -> List<Text> { reports_of(walk()[..3]) }

// Returns the points of spot 1's approach.
fn steps() -> List<Text> {
  ask("SPOT 1")
    .lines()
    .filter(line => line.starts_with("step "))
    .map(line => copy line.cut_last(' ').1 else "")
}

// Twenty walks fix spot 1, and twenty walks back replay nothing.
fn expect_only_walks_fix_it() {
  play("bo", walk_back(), build: 2, times: 20)
  expect ask("RETESTS 2") == ready("wanted=5 booked=0 replays=0 misses=0")
  play("bo", walk(), build: 3, times: 20)
  expect ask("WORST") == "OK 0" and ask("FIXED").starts_with("OK 1\nspot 1 fixed ")
}

test "a fall that's shallow, or begins on the way up, has no step from after it" {
  scenarios.run(main, settings: addresses, () => {
    shallow: List<Text> = ["2500 at 325 100 -120", "3000 at 550 100 -150", "4000 at 1000 100 -150"]
    rising: List<Text> = ["2300 at 235 100 15", "3000 at 550 100 -290", "4000 at 1000 100 -1560"]
    send_run("ann", build: 1, way_to_spot() + each(shallow, rising) + ["4100 fell 100 100 0"])
    expect steps() == ["-800,100,0", "-350,100,0", "100,100,0", "100,100,0"]
    expect_only_walks_fix_it()
  })
}

test "a fall just after a step up keeps the gentle descent before it" {
  scenarios.run(main, settings: addresses, () => {
    road = List.filled_by(11, i => "{1_000 * i} at -1250 {4_600 - 450 * i} {48 - 4 * i}")
    end: List<Text> = ["11000 at -800 100 4", "12000 at -350 100 0", "13000 fell 100 100 60"]
    send_run("ann", build: 1, road + end)
    expect steps().size == 14
    expect_only_walks_fix_it()
  })
}

test "a player that jumps before it says that it's stuck keeps its way there" {
  scenarios.run(main, settings: addresses, () => {
    var reports = way_to_spot()
    jumps = each(1, 20)
    for i in 0..jumps {
      reports.push("{2_500 + 1_000 * i} at 100 100 120")
      reports.push("{3_000 + 1_000 * i} at 100 100 0")
    }

    send_run("ann", build: 1, reports + ["{3_000 + 1_000 * jumps} stuck 100 100 0"])
    expect steps() == ["-800,100,0", "-350,100,0", "100,100,0", "100,100,0"]
    expect_only_walks_fix_it()
  })
}

test "a climb shows in an approach" {
  scenarios.run(main, settings: addresses, () => {
    climb = List.filled_by(4, i => "{3_000 + 1_000 * i} at 100 100 {150 + 150 * i}")
    send_run("ann", build: 1, way_to_spot() + climb + ["7000 stuck 100 100 600"])
    expect steps().map(step => copy step.cut_last(',').1 else "")
      == ["0", "0", "0", "150", "300", "450", "600", "600"]
  })
}

test "a rare fall isn't fixed by twenty walks because the next stride ended in another fall" {
  scenarios.run(main, settings: addresses, () => {
    is_found_first = each(true, false)
    if is_found_first { play("finder", fall(), build: 1) }
    for i in 0..99 {
      send_run("bot-{i}", build: 1, reports_of(walk()[..2]) + ["3000 fell 550 100 0"])
    }

    if not is_found_first { play("finder", fall(), build: 1) }
    play("ann", walk(), build: 2, times: 20)
    spot = "spot {if is_found_first { 1 } else { 2 }} checking fell at=100,100,0 build=1"
    expect ask("WORST")
      == "OK 1\n{spot} incidents=1 crossings=100 rate=1.00% clean_since=20 needs=280"
  })
}

test "a line that isn't text closes the connection, unless it's about jobs or closing" {
  scenarios.run(main, settings: addresses, () => {
    for word in ["WORST", "FIXED", "SPOT", "UNTESTED", "RETESTS"] {
      reply = write_bytes(word, concat([word, " ", [0xeb], "\n"]), 1s)
      expect reply.bytes() == "ERR unknown\n" and reply.is_closed()
    }

    expect say(concat(["CLOSED ", [0xeb]])) == "ERR args"
    expect say("CLOSED") == "OK 0"
  })
}

test "an empty line, or one of over 1,024 bytes, closes the connection" {
  scenarios.run(main, settings: addresses, () => {
    for line in ["WORST".pad_end(1_024), "WORST\r"] { expect say(line) == "OK 0" }

    reply = write_bytes("designer", "{each("", "WORST".pad_end(1_025))}\n", 1s)
    expect reply.bytes() == "ERR unknown\n" and reply.is_closed()
  })
}

test "a spot's status follows the options that the server was last started with" {
  after_a_fall([], () => {
    play("ann", walk(), build: 2, times: 20)
    fixed = "OK 1\nspot 1 fixed {first_fall} clean_since=20 needs=0"
    expect ask("FIXED") == fixed
    start(addresses + ["--min-clean", "25"])
    expect ask("WORST") == "OK 1\nspot 1 checking {first_fall} clean_since=20 needs=5"
    start(addresses + ["--min-replays", "30"])
    expect ask("WORST") == "OK 1\nspot 1 checking {first_fall} clean_since=20 needs=10"
    start(addresses)
    expect ask("FIXED") == fixed and ask("WORST") == "OK 0"
  })
}

test "a new --job-seconds applies only to later jobs" {
  after_a_fall([], () => {
    expect ask("JOB ann 2") == job(1, walks: 10)
    start(addresses + ["--job-seconds", "1"])
    expect ask("JOB bo 2") == job(1, walks: 10)
    wait(2s)
    expect ask("RETESTS 2") == ready("wanted=20 booked=10 replays=0 misses=0")
  })
}

test "a second server on the same data exits with 3, and the first goes on answering" {
  after_a_fall([], () => {
    second = scenarios.run_command("--players 127.0.0.1:8093 --designers 127.0.0.1:8092")
    expect second.exit_code == 3
    expect ask("WORST") == only_spot_1
  })
}

test "an option that's out of range exits with 2" {
  scenarios.run(main, autostart: false, () => {
    for option in ["--radius 9", "--min-clean 0", "--job-seconds 0"] {
      expect scenarios.run_command("{addresses.join(" ")} {option}").exit_code == 2
    }
  })
}
