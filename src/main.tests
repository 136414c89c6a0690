// Starts the real main on a simulated network, disk and clock. The tests here are of starting and
// stopping, and those in scenes/ are of what it does in between.
import tasks
import server/scenarios {
  checkpoint, power_loss, send_sigterm, set_disk_fault, start, wait, write_bytes,
}
import ./routes { fall, point, straight, walk, walk_back }
import ./scenes/client { ask, begin_run, play, reports_of, say, send, send_run }
import ./scenes/expected { first_fall, job, only_spot_1, ready }

with scenarios

const addresses: List<Text> = ["--players", "127.0.0.1:8091", "--designers", "127.0.0.1:8090"]

pub fn with_server(options: List<Text>, scenario: fn()) {
  scenarios.run(main, settings: addresses + options, scenario)
}

// Its radius is 100 cm, and any three clean crossings can fix a spot.
pub fn with_small_server(scenario: fn()) {
  with_server(["--min-clean", "3", "--min-replays", "0", "--radius", "100"], scenario)
}

// Runs a server that has had one fall in build 1.
pub fn after_a_fall(options: List<Text>, scenario: fn()) {
  with_server(options, () => {
    play("finder", fall(), build: 1)
    scenario()
  })
}

// Shuts the server down, and starts it with just these options.
pub fn restart(options: List<Text>) { start(addresses + options) }

test "a shutdown doesn't wait for an idle designer" {
  with_small_server(() => {
    expect write_bytes("designer", "WORST\n", 1s).bytes() == "OK 0\n"
    since = checkpoint()
    send_sigterm()
    expect since.exit_codes() == [0] and checkpoint().at - since.at < 1000
  })
}

// Returns these seconds of a player that spends half a minute on a pit's floor, and half on a
// ledge, in turn.
fn in_pit(first: Int, last: Int) -> List<Text> {
  List.filled_by(last - first + 1, at => {
    second = first + at
    "{second * 1_000} {if second % 10 == 1 { "stuck" } else { "at" }} 0 0 {second / 30 % 2 * 250}"
  })
}

test "a player that's trapped in a pit counts once on each floor, through a power loss" {
  with_server([], () => {
    var run = begin_run("cy", build: 1)
    run.send(["0 spawn 0 0 0"] + in_pit(1, 1_849))
    power_loss()
    start([])
    run.send(in_pit(1_850, 3_600))
    once = "build=1 incidents=1 crossings=1 rate=100.00% clean_since=0 needs=20"
    expect ask("WORST")
      == "OK 2\nspot 1 open stuck at=0,0,0 {once}\nspot 2 open stuck at=0,0,250 {once}"

    run.send(["3601000 spawn 5000 0 0", "3602000 spawn 0 0 0", "3603000 stuck 0 0 0"])
    expect ask("WORST 1").starts_with("OK 1\nspot 1 open stuck at=0,0,0 build=1 incidents=2 ")
  })
}

test "a spot with no final leg has no approach and gets no job, and bad arguments are refused" {
  with_server([], () => {
    play("ann", straight(point(0, 0), point(0, 0), reports: 2, :incident(:stuck)), build: 1)
    expect ask("RETESTS 2") == "OK 1\nretest 1 no-approach wanted=20 booked=0 replays=0 misses=0"
    expect ask("JOB ann 2") == "OK 0"
    for args in ["", "2 0", "-1", "x", "2 1 1"] { expect ask("RETESTS {args}") == "ERR args" }

    for args in ["", "ann", "ann -1", "ann 2 2", "zoë 2", "{"a".repeat(65)} 2"] {
      expect ask("JOB {args}") == "ERR args"
    }

    expect write_bytes("designer", concat(["JOB zo", [0xeb], " 2\n"]), 1s).bytes() == "ERR args\n"
  })
}

test "two players share the walks that a spot wants, through a restart, and fix it" {
  after_a_fall([], () => {
    expect ask("JOB ann 1") == "OK 0"
    play("bo", walk(), build: 2, times: 3)
    expect ask("JOB ann 2") == job(1, walks: 10)
    expect ask("JOB bo 2") == job(1, walks: 7)
    expect ask("JOB cy 2") == "OK 0"

    power_loss()
    start([])
    expect ask("RETESTS 2") == ready("wanted=17 booked=17 replays=3 misses=0")
    play("ann", walk(), build: 2, times: 4)
    expect ask("RETESTS 2") == ready("wanted=13 booked=13 replays=7 misses=0")
    play("ann", walk(), build: 2, times: 6)
    play("bo", walk(), build: 2, times: 7)
    expect ask("FIXED") == "OK 1\nspot 1 fixed {first_fall} clean_since=20 needs=0"
    expect ask("RETESTS 2") == "OK 0"
  })
}

test "three misses block a spot in one build, through a restart" {
  after_a_fall([], () => {
    play("other", fall(y: 5_100), build: 1)
    for (player, spot) in [("ann", 1), ("ann", 2), ("bo", 1), ("bo", 2), ("cy", 1)] {
      expect ask("JOB {player} 2") == job(spot, walks: 10)
    }

    expect ask("JOB cy 2") == "OK 0"
    power_loss()
    start([])
    expect ask("RETESTS 2") == """
      OK 2
      retest 1 blocked wanted=20 booked=0 replays=0 misses=3
      retest 2 ready wanted=20 booked=20 replays=0 misses=0
      """
    expect ask("JOB di 2") == "OK 0"
    expect ask("JOB di 3") == job(1, walks: 10)
  })
}

test "a job that lapses frees its walks, even while the server is down, and isn't a miss" {
  after_a_fall(["--job-seconds", "2"], () => {
    for player in ["ann", "bo"] { expect ask("JOB {player} 2") == job(1, walks: 10) }

    is_down = each(false, true)
    if is_down { power_loss() }
    wait(3s)
    if is_down { start([]) }
    expect ask("RETESTS 2") == ready("wanted=20 booked=0 replays=0 misses=0")
    expect ask("JOB ann 2") == job(1, walks: 10)
    expect ask("RETESTS 2") == ready("wanted=20 booked=10 replays=0 misses=0")
  })
}

test "a job lasts fifteen minutes by default" {
  after_a_fall([], () => {
    expect ask("JOB ann 2") == job(1, walks: 10)
    scenarios.move_clock(899s)
    expect ask("RETESTS 2") == ready("wanted=20 booked=10 replays=0 misses=0")
    scenarios.move_clock(1s)
    expect ask("RETESTS 2") == ready("wanted=20 booked=0 replays=0 misses=0")
  })
}

test "a retest that falls again ends the spot's jobs until the next build" {
  after_a_fall([], () => {
    expect ask("JOB ann 2") == job(1, walks: 10)
    play("ann", walk(), build: 2, times: 6)
    play("ann", fall(), build: 2)
    expect ask("RETESTS 2") == "OK 0" and ask("JOB bo 2") == "OK 0"
    expect ask("RETESTS 3") == ready("wanted=21 booked=0 replays=0 misses=0")
  })
}

test "players that ask at once share the walks that are wanted, and change no count" {
  after_a_fall([], () => {
    play("roamer", walk(), build: 2, times: 3)
    spot = ask("SPOT 1")
    replies = simulate(only: [], () => {
      tasks.map_index(4, i => write_bytes("bot-{i}", "JOB bot-{i} 2\n", 10s).bytes().utf8_lossy())
    })

    expect replies.sorted() == ["OK 0\n", "OK 0\n", "{job(1, 10)}\n", "{job(1, 7)}\n"]
    expect ask("RETESTS 2") == ready("wanted=17 booked=17 replays=3 misses=0")
    expect ask("SPOT 1") == spot
  })
}

test "a job that can't be saved leaves the last one as it was, and isn't a miss" {
  after_a_fall([], () => {
    expect ask("JOB ann 2") == job(1, walks: 10)
    set_disk_fault(each(:full, :error))
    for player in ["ann", "bo"] { expect ask("JOB {player} 2") == "ERR unsaved" }

    expect ask("RETESTS 2") == ready("wanted=20 booked=10 replays=0 misses=0")
    set_disk_fault(:ok)
    scenarios.kill()
    start([])
    expect ask("RETESTS 2") == ready("wanted=20 booked=10 replays=0 misses=0")
  })
}

test "whatever fails, a miss and the next job are saved together, and as the reply says" {
  after_a_fall([], () => {
    expect ask("JOB ann 2") == job(1, walks: 10)
    reply = simulate(() => ask("JOB ann 3"))
    if each(true, false) { power_loss() } else { scenarios.kill() }
    start([])

    (holding, free) = ("wanted=20 booked=10 replays=0", "wanted=20 booked=0 replays=0")
    before = (ready("{holding} misses=0"), ready("{free} misses=0"))
    after = (ready("{free} misses=1"), ready("{holding} misses=0"))
    saved = (ask("RETESTS 2"), ask("RETESTS 3"))
    if reply == "" {
      expect saved == before or saved == after
    } else if reply == "ERR unsaved" {
      expect saved == before
    } else {
      expect reply == job(1, walks: 10) and saved == after
    }
  })
}

test "a job that's saved slowly, even during a shutdown, is never said to be unsaved" {
  after_a_fall([], () => {
    set_disk_fault(:slow(each(1s, 3s, 5s, 8s, 40s)))
    expect write_bytes("designer", "JOB ann 2\n", 500ms).bytes() == ""
    is_stopped = each(true, false)
    if is_stopped { send_sigterm() }
    reply = write_bytes("designer", "", 10m).bytes().utf8_lossy()  // A save may take several syncs.
    scenarios.close("designer")
    set_disk_fault(:ok)
    if is_stopped { start([]) }
    expect reply == "{job(1, walks: 10)}\n" or (is_stopped and reply == "")
    expect ask("RETESTS 2") == ready("wanted=20 booked=10 replays=0 misses=0")
  })
}

const only_spot_2: Text = only_spot_1.replace("spot 1", "spot 2").replace("100,100", "100,5100")

test "a closed spot stays out of WORST, RETESTS and JOB, through a restart" {
  after_a_fall([], () => {
    play("other", fall(y: 5_100), build: 1)
    expect ask("CLOSE 1 2") == "OK 0"
    power_loss()
    start([])
    for query in ["WORST", "WORST 1"] { expect ask(query) == only_spot_2 }

    expect ask("RETESTS 2") == "OK 1\nretest 2 ready wanted=20 booked=0 replays=0 misses=0"
    expect ask("JOB ann 2") == job(2, walks: 10)
    expect ask("CLOSED") == "OK 1\nclosed 1 build=2"
    expect ask("SPOT 1").ends_with("\nclosed 1 build=2")
    expect ask("FIXED") == "OK 0"
  })
}

test "a fall in the build that closed a spot reopens it, and a late one from before doesn't" {
  after_a_fall([], () => {
    expect ask("CLOSE 1 3") == "OK 0"
    play("late", fall(), build: 2)
    expect ask("WORST") == "OK 0"
    play("again", fall(), build: 3)
    expect ask("CLOSED") == "OK 0"
    expect ask("WORST")
      == "OK 1\nspot 1 open fell at=100,100,0 build=3 incidents=1 crossings=1 rate=100.00% clean_since=0 needs=20"
  })
}

test "closing again replaces the build, and reopening again does nothing" {
  after_a_fall([], () => {
    play("other", fall(y: 5_100), build: 1)
    for args in ["2 9", "1 9", "1 2"] { expect ask("CLOSE {args}") == "OK 0" }

    expect ask("CLOSED") == "OK 2\nclosed 1 build=2\nclosed 2 build=9"
    for _ in 0..2 { expect ask("REOPEN 1") == "OK 0" }

    expect ask("WORST") == only_spot_1
    expect ask("CLOSED") == "OK 1\nclosed 2 build=9"
  })
}

test "a job carries on while its spot is closed" {
  after_a_fall([], () => {
    expect ask("JOB ann 2") == job(1, walks: 10)
    expect ask("CLOSE 1 2") == "OK 0"
    play("ann", walk(), build: 2, times: 4)
    expect ask("JOB bo 2") == "OK 0"
    expect ask("REOPEN 1") == "OK 0"
    expect ask("RETESTS 2") == ready("wanted=16 booked=6 replays=4 misses=0")
  })
}

test "a CLOSE or REOPEN that's refused is told the first reason, and keeps its connection" {
  after_a_fall([], () => {
    for line in ["CLOSE 1 1", "CLOSE 1 0"] { expect say(line) == "ERR build" }

    for line in ["CLOSE 9 2", "REOPEN 9", "CLOSE 9 0"] { expect say(line) == "ERR missing" }

    for line in ["CLOSE 1", "CLOSE 1 -1", "REOPEN", "CLOSED 1"] { expect say(line) == "ERR args" }

    for line in ["CLOSE", "CLOSE 9 -1", "CLOSE 0 2", "CLOSE 1 2 3", "REOPEN 0", "REOPEN 1 2"] {
      expect say(line) == "ERR args"
    }

    for word in ["CLOSE 1 ", "REOPEN ", "CLOSED "] {
      expect say(concat([word, [0xeb]])) == "ERR args"
    }

    expect say("CLOSED") == "OK 0"
  })
}

const closed_as_of_2: Text = "OK 1\nclosed 1 build=2"

// Returns a command for a spot that's closed as of build 2, and what CLOSED lists after it.
fn each_command() -> (Text, Text) {
  each(("CLOSE 1 3", "OK 1\nclosed 1 build=3"), ("REOPEN 1", "OK 0"))
}

test "a CLOSE or REOPEN that can't be saved changes nothing, and other reasons come first" {
  after_a_fall([], () => {
    expect say("CLOSE 1 2") == "OK 0"
    set_disk_fault(each(:full, :error))
    for line in ["CLOSE 1 3", "REOPEN 1"] { expect say(line) == "ERR unsaved" }

    expect say("CLOSE 1") == "ERR args" and say("CLOSE 1 1") == "ERR build"
    for line in ["CLOSE 9 2", "REOPEN 9"] { expect say(line) == "ERR missing" }

    expect say("CLOSED") == closed_as_of_2
    set_disk_fault(:ok)
    scenarios.kill()
    start([])
    expect ask("CLOSED") == closed_as_of_2
  })
}

test "whatever fails, a CLOSE or REOPEN is saved as its reply says" {
  after_a_fall([], () => {
    expect ask("CLOSE 1 2") == "OK 0"
    (command, after) = each_command()
    reply = simulate(() => ask(command))
    if each(true, false) { power_loss() } else { scenarios.kill() }
    start([])

    saved = ask("CLOSED")
    if reply == "" {
      expect saved == closed_as_of_2 or saved == after
    } else if reply == "ERR unsaved" {
      expect saved == closed_as_of_2
    } else {
      expect reply == "OK 0" and saved == after
    }
  })
}

test "whatever fails, a repeated CLOSE or REOPEN gets no OK before the first is on disk" {
  after_a_fall([], () => {
    expect ask("CLOSE 1 2") == "OK 0"
    (command, after) = each_command()
    replies = simulate(() => {
      tasks.map_index(2, i => write_bytes("copy-{i}", "{command}\n", 10s).bytes().utf8_lossy())
    })

    power_loss()
    start([])
    if replies.has("OK 0\n") { expect ask("CLOSED") == after }
  })
}

test "a spot that's closed just as a player falls there in that build ends up open" {
  after_a_fall([], () => {
    closer = each(0, 1)
    replies = simulate(only: [], () => {
      tasks.map_index(2, i => {
        if i == closer { ask("CLOSE 1 2") } else { send("bo", "REPORT bo 2 1 1\n0 fell 100 100 0") }
      })
    })

    expect replies[closer] is "OK 0" | "ERR build" and replies[1 - closer] == "ACK 1 1"
    expect ask("CLOSED") == "OK 0"
    expect ask("WORST") == only_spot_1.replace("build=1", "build=2")
  })
}

// Returns the incidents of each spot in WORST.
fn worst_counts() -> List<Text> {
  ask("WORST").words().filter_map(word => word.strip_prefix("incidents=")).map(count => copy count)
}

// A player is stuck, runs for ten minutes with a hop every four seconds, and falls.
fn hopping_run(drop_per_stride: Int) -> List<Text> {
  var reports: List<Text> = ["0 stuck 0 0 0"]
  for i in 1..=2_400 {
    hop = if i % 16 == 8 { 150 } else { 0 }
    reports.push("{250 * i} at {100 * i} 0 {hop - drop_per_stride * i}")
  }

  reports + ["600250 fell 240100 0 {-2_400 * drop_per_stride}"]
}

test "a player that hops away from an incident tests its route, and reopens a spot at the end" {
  with_server([], () => {
    send_run("finder", build: 1, ["0 fell 240100 0 0"])
    expect ask("CLOSE 1 2") == "OK 0"
    send_run("ann", build: 2, hopping_run(drop_per_stride: 0))
    expect worst_counts() == ["1", "1"]
    expect ask("CLOSED") == "OK 0"
    expect ask("UNTESTED 0,0,0 240000,100,0 2") == "OK 0"
  })
}

test "a player that hops away downhill has its next incident counted" {
  with_server([], () => {
    send_run("ann", build: 1, hopping_run(drop_per_stride: 5))
    expect worst_counts() == ["1", "1"]
  })
}

test "a player that falls on under the ground for a minute is one incident" {
  with_server([], () => {
    var reports = reports_of(fall())
    for i in 1..=60 {
      event = if i % 10 == 0 { "fell" } else { "at" }
      reports.push("{2_000 + 1_000 * i} {event} 100 100 {-2_000 * i}")
    }

    send_run("ann", build: 1, reports)
    expect worst_counts() == ["1"]
  })
}

// Returns these seconds of a player that lies 5 m down, and repeats its fall every ten.
fn in_hole(first: Int, last: Int) -> List<Text> {
  List.filled_by(last - first + 1, at => {
    i = first + at
    "{2_000 + 1_000 * i} {if i % 10 == 0 { "fell 100 100 0" } else { "at 100 100 -500" }}"
  })
}

test "a player that lies in a hole for an hour is one incident, through a power loss" {
  with_server([], () => {
    var run = begin_run("ann", build: 1)
    run.send(reports_of(fall()) + in_hole(1, 1_808))
    power_loss()
    start([])
    run.send(in_hole(1_809, 3_600))
    expect ask("WORST") == only_spot_1

    run.send(["3603000 spawn -800 100 0", "3604000 at -350 100 0", "3605000 fell 100 100 0"])
    expect worst_counts() == ["2"]
  })
}

fn way_to_spot() -> List<Text> { reports_of(walk()[..3]) }

// Returns the points of spot 1's approach.
fn steps() -> List<Text> {
  ask("SPOT 1")
    .lines()
    .filter(line => line.starts_with("step "))
    .map(line => copy line.cut_last(' ').1 else "")
}

// Twenty walks fix spot 1, and twenty walks back replay nothing.
fn expect_only_walks_fix_it() {
  play("bo", walk_back(), build: 2, times: 20)
  expect ask("RETESTS 2") == ready("wanted=5 booked=0 replays=0 misses=0")
  play("bo", walk(), build: 3, times: 20)
  expect ask("WORST") == "OK 0" and ask("FIXED").starts_with("OK 1\nspot 1 fixed ")
}

test "a fall that's shallow, or begins on the way up, has no step from after it" {
  with_server([], () => {
    shallow: List<Text> = ["2500 at 325 100 -120", "3000 at 550 100 -150", "4000 at 1000 100 -150"]
    rising: List<Text> = ["2300 at 235 100 15", "3000 at 550 100 -290", "4000 at 1000 100 -1560"]
    send_run("ann", build: 1, way_to_spot() + each(shallow, rising) + ["4100 fell 100 100 0"])
    expect steps() == ["-800,100,0", "-350,100,0", "100,100,0", "100,100,0"]
    expect_only_walks_fix_it()
  })
}

test "a fall just after a step up keeps the gentle descent before it" {
  with_server([], () => {
    road = List.filled_by(11, i => "{1_000 * i} at -1250 {4_600 - 450 * i} {48 - 4 * i}")
    end: List<Text> = ["11000 at -800 100 4", "12000 at -350 100 0", "13000 fell 100 100 60"]
    send_run("ann", build: 1, road + end)
    expect steps().size == 14
    expect_only_walks_fix_it()
  })
}

test "a player that jumps before it says that it's stuck keeps its way there" {
  with_server([], () => {
    var reports = way_to_spot()
    jumps = each(1, 20)
    for i in 0..jumps {
      reports.push("{2_500 + 1_000 * i} at 100 100 120")
      reports.push("{3_000 + 1_000 * i} at 100 100 0")
    }

    send_run("ann", build: 1, reports + ["{3_000 + 1_000 * jumps} stuck 100 100 0"])
    expect steps() == ["-800,100,0", "-350,100,0", "100,100,0", "100,100,0"]
    expect_only_walks_fix_it()
  })
}

test "a climb shows in an approach" {
  with_server([], () => {
    climb = List.filled_by(4, i => "{3_000 + 1_000 * i} at 100 100 {150 + 150 * i}")
    send_run("ann", build: 1, way_to_spot() + climb + ["7000 stuck 100 100 600"])
    expect steps().map(step => copy step.cut_last(',').1 else "")
      == ["0", "0", "0", "150", "300", "450", "600", "600"]
  })
}

test "a new --job-seconds applies only to later jobs" {
  after_a_fall([], () => {
    expect ask("JOB ann 2") == job(1, walks: 10)
    restart(["--job-seconds", "1"])
    expect ask("JOB bo 2") == job(1, walks: 10)
    wait(2s)
    expect ask("RETESTS 2") == ready("wanted=20 booked=10 replays=0 misses=0")
  })
}

test "a second server on the same data exits with 3, and the first goes on answering" {
  after_a_fall([], () => {
    second = scenarios.run_command("--players 127.0.0.1:8093 --designers 127.0.0.1:8092")
    expect second.exit_code == 3
    expect ask("WORST") == only_spot_1
  })
}

test "an option that's out of range exits with 2" {
  scenarios.run(main, autostart: false, () => {
    for option in ["--radius 9", "--min-clean 0", "--job-seconds 0"] {
      expect scenarios.run_command("{addresses.join(" ")} {option}").exit_code == 2
    }
  })
}
