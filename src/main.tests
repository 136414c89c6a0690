// Starts the real main on a simulated network, disk and clock. The tests here are of starting and
// stopping, and those in scenes/ are of what it does in between.
import server/scenarios { checkpoint, power_loss, send_sigterm, start, write_bytes }
import ./routes { fall, walk, walk_back }
import ./scenes/client { ask, begin_run, play, reports_of, send_run }
import ./scenes/expected { only_spot_1, ready }

with scenarios

const addresses: List<Text> = ["--players", "127.0.0.1:8091", "--designers", "127.0.0.1:8090"]

pub fn with_server(options: List<Text>, scenario: fn()) {
  scenarios.run(main, settings: addresses + options, scenario)
}

// Its radius is 100 cm, and any three clean crossings can fix a spot.
pub fn with_small_server(scenario: fn()) {
  with_server(["--min-clean", "3", "--min-replays", "0", "--radius", "100"], scenario)
}

// Runs a server that has had one fall in build 1.
pub fn after_a_fall(options: List<Text>, scenario: fn()) {
  with_server(options, () => {
    play("finder", fall(), build: 1)
    scenario()
  })
}

// Shuts the server down, and starts it with just these options.
pub fn restart(options: List<Text>) { start(addresses + options) }

test "a shutdown doesn't wait for an idle designer" {
  with_small_server(() => {
    expect write_bytes("designer", "WORST\n", 1s).bytes() == "OK 0\n"
    since = checkpoint()
    send_sigterm()
    expect since.exit_codes() == [0] and checkpoint().at - since.at < 1000
  })
}

// Returns these seconds of a player that spends half a minute on a pit's floor, and half on a
// ledge, in turn.
fn in_pit(first: Int, last: Int) -> List<Text> {
  List.filled_by(last - first + 1, at => {
    second = first + at
    "{second * 1_000} {if second % 10 == 1 { "stuck" } else { "at" }} 0 0 {second / 30 % 2 * 250}"
  })
}

test "a player that's trapped in a pit counts once on each floor, through a power loss" {
  with_server([], () => {
    var run = begin_run("cy", build: 1)
    run.send(["0 spawn 0 0 0"] + in_pit(1, 1_849))
    power_loss()
    start([])
    run.send(in_pit(1_850, 3_600))
    once = "build=1 incidents=1 crossings=1 rate=100.00% clean_since=0 needs=20"
    expect ask("WORST")
      == "OK 2\nspot 1 open stuck at=0,0,0 {once}\nspot 2 open stuck at=0,0,250 {once}"

    run.send(["3601000 spawn 5000 0 0", "3602000 spawn 0 0 0", "3603000 stuck 0 0 0"])
    expect ask("WORST 1").starts_with("OK 1\nspot 1 open stuck at=0,0,0 build=1 incidents=2 ")
  })
}

// Returns the incidents of each spot in WORST.
fn worst_counts() -> List<Text> {
  ask("WORST").words().filter_map(word => word.strip_prefix("incidents=")).map(count => copy count)
}

// A player is stuck, runs for ten minutes with a hop every four seconds, and falls.
fn hopping_run(drop_per_stride: Int) -> List<Text> {
  var reports: List<Text> = ["0 stuck 0 0 0"]
  for i in 1..=2_400 {
    hop = if i % 16 == 8 { 150 } else { 0 }
    reports.push("{250 * i} at {100 * i} 0 {hop - drop_per_stride * i}")
  }

  reports + ["600250 fell 240100 0 {-2_400 * drop_per_stride}"]
}

test "a player that hops away from an incident tests its route, and reopens a spot at the end" {
  with_server([], () => {
    send_run("finder", build: 1, ["0 fell 240100 0 0"])
    expect ask("CLOSE 1 2") == "OK 0"
    send_run("ann", build: 2, hopping_run(drop_per_stride: 0))
    expect worst_counts() == ["1", "1"]
    expect ask("CLOSED") == "OK 0"
    expect ask("UNTESTED 0,0,0 240000,100,0 2") == "OK 0"
  })
}

test "a player that hops away downhill has its next incident counted" {
  with_server([], () => {
    send_run("ann", build: 1, hopping_run(drop_per_stride: 5))
    expect worst_counts() == ["1", "1"]
  })
}

test "a player that falls on under the ground for a minute is one incident" {
  with_server([], () => {
    var reports = reports_of(fall())
    for i in 1..=60 {
      event = if i % 10 == 0 { "fell" } else { "at" }
      reports.push("{2_000 + 1_000 * i} {event} 100 100 {-2_000 * i}")
    }

    send_run("ann", build: 1, reports)
    expect worst_counts() == ["1"]
  })
}

// Returns these seconds of a player that lies 5 m down, and repeats its fall every ten.
fn in_hole(first: Int, last: Int) -> List<Text> {
  List.filled_by(last - first + 1, at => {
    i = first + at
    "{2_000 + 1_000 * i} {if i % 10 == 0 { "fell 100 100 0" } else { "at 100 100 -500" }}"
  })
}

test "a player that lies in a hole for an hour is one incident, through a power loss" {
  with_server([], () => {
    var run = begin_run("ann", build: 1)
    run.send(reports_of(fall()) + in_hole(1, 1_808))
    power_loss()
    start([])
    run.send(in_hole(1_809, 3_600))
    expect ask("WORST") == only_spot_1

    run.send(["3603000 spawn -800 100 0", "3604000 at -350 100 0", "3605000 fell 100 100 0"])
    expect worst_counts() == ["2"]
  })
}

fn way_to_spot() -> List<Text> { reports_of(walk()[..3]) }

// Returns the points of spot 1's approach.
fn steps() -> List<Text> {
  ask("SPOT 1")
    .lines()
    .filter(line => line.starts_with("step "))
    .map(line => copy line.cut_last(' ').1 else "")
}

// Twenty walks fix spot 1, and twenty walks back replay nothing.
fn expect_only_walks_fix_it() {
  play("bo", walk_back(), build: 2, times: 20)
  expect ask("RETESTS 2") == ready("wanted=5 booked=0 replays=0 misses=0")
  play("bo", walk(), build: 3, times: 20)
  expect ask("WORST") == "OK 0" and ask("FIXED").starts_with("OK 1\nspot 1 fixed ")
}

test "a fall that's shallow, or begins on the way up, has no step from after it" {
  with_server([], () => {
    shallow: List<Text> = ["2500 at 325 100 -120", "3000 at 550 100 -150", "4000 at 1000 100 -150"]
    rising: List<Text> = ["2300 at 235 100 15", "3000 at 550 100 -290", "4000 at 1000 100 -1560"]
    send_run("ann", build: 1, way_to_spot() + each(shallow, rising) + ["4100 fell 100 100 0"])
    expect steps() == ["-800,100,0", "-350,100,0", "100,100,0", "100,100,0"]
    expect_only_walks_fix_it()
  })
}

test "a fall just after a step up keeps the gentle descent before it" {
  with_server([], () => {
    road = List.filled_by(11, i => "{1_000 * i} at -1250 {4_600 - 450 * i} {48 - 4 * i}")
    end: List<Text> = ["11000 at -800 100 4", "12000 at -350 100 0", "13000 fell 100 100 60"]
    send_run("ann", build: 1, road + end)
    expect steps().size == 14
    expect_only_walks_fix_it()
  })
}

test "a player that jumps before it says that it's stuck keeps its way there" {
  with_server([], () => {
    var reports = way_to_spot()
    jumps = each(1, 20)
    for i in 0..jumps {
      reports.push("{2_500 + 1_000 * i} at 100 100 120")
      reports.push("{3_000 + 1_000 * i} at 100 100 0")
    }

    send_run("ann", build: 1, reports + ["{3_000 + 1_000 * jumps} stuck 100 100 0"])
    expect steps() == ["-800,100,0", "-350,100,0", "100,100,0", "100,100,0"]
    expect_only_walks_fix_it()
  })
}

test "a climb shows in an approach" {
  with_server([], () => {
    climb = List.filled_by(4, i => "{3_000 + 1_000 * i} at 100 100 {150 + 150 * i}")
    send_run("ann", build: 1, way_to_spot() + climb + ["7000 stuck 100 100 600"])
    expect steps().map(step => copy step.cut_last(',').1 else "")
      == ["0", "0", "0", "150", "300", "450", "600", "600"]
  })
}

test "a second server on the same data exits with 3, and the first goes on answering" {
  after_a_fall([], () => {
    second = scenarios.run_command("--players 127.0.0.1:8093 --designers 127.0.0.1:8092")
    expect second.exit_code == 3
    expect ask("WORST") == only_spot_1
  })
}

test "an option that's out of range exits with 2" {
  scenarios.run(main, autostart: false, () => {
    for option in ["--radius 9", "--min-clean 0", "--job-seconds 0"] {
      expect scenarios.run_command("{addresses.join(" ")} {option}").exit_code == 2
    }
  })
}
