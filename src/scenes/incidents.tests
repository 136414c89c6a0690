// Long runs in which a player has trouble, and how many incidents come of them.
import server/scenarios { power_loss, start }
import ../main { with_server }
import ../routes { fall }
import ./client { ask, begin_run, reports_of, send_run }
import ./expected { only_spot_1 }

with scenarios

// Returns the incidents of each spot in WORST.
fn worst_counts() -> List<Text> {
  ask("WORST").words().filter_map(word => word.strip_prefix("incidents=")).map(count => copy count)
}

// Returns these seconds of a player that spends half a minute on a pit's floor, and half on a
// ledge, in turn.
fn in_pit(first: Int, last: Int) -> List<Text> {
  List.filled_by(last - first + 1, at => {
    second = first + at
    "{second * 1_000} {if second % 10 == 1 { "stuck" } else { "at" }} 0 0 {second / 30 % 2 * 250}"
  })
}

// Returns these seconds of a player that lies 5 m down, and repeats its fall every ten.
fn in_hole(first: Int, last: Int) -> List<Text> {
  List.filled_by(last - first + 1, at => {
    i = first + at
    "{2_000 + 1_000 * i} {if i % 10 == 0 { "fell 100 100 0" } else { "at 100 100 -500" }}"
  })
}

// A player is stuck, runs for ten minutes with a hop every four seconds, and falls.
fn hopping_run(drop_per_stride: Int) -> List<Text> {
  var reports: List<Text> = ["0 stuck 0 0 0"]
  for i in 1..=2_400 {
    hop = if i % 16 == 8 { 150 } else { 0 }
    reports.push("{250 * i} at {100 * i} 0 {hop - drop_per_stride * i}")
  }

  reports + ["600250 fell 240100 0 {-2_400 * drop_per_stride}"]
}

test "a player that's trapped in a pit counts once on each floor, through a power loss" {
  with_server([], () => {
    var run = begin_run("cy", build: 1)
    run.send(["0 spawn 0 0 0"] + in_pit(1, 1_849))
    power_loss()
    start([])
    run.send(in_pit(1_850, 3_600))
    once = "build=1 incidents=1 crossings=1 rate=100.00% clean_since=0 needs=20"
    expect ask("WORST")
      == "OK 2\nspot 1 open stuck at=0,0,0 {once}\nspot 2 open stuck at=0,0,250 {once}"

    run.send(["3601000 spawn 5000 0 0", "3602000 spawn 0 0 0", "3603000 stuck 0 0 0"])
    expect ask("WORST 1").starts_with("OK 1\nspot 1 open stuck at=0,0,0 build=1 incidents=2 ")
  })
}

test "a player that lies in a hole for an hour is one incident, through a power loss" {
  with_server([], () => {
    var run = begin_run("ann", build: 1)
    run.send(reports_of(fall()) + in_hole(1, 1_808))
    power_loss()
    start([])
    run.send(in_hole(1_809, 3_600))
    expect ask("WORST") == only_spot_1

    run.send(["3603000 spawn -800 100 0", "3604000 at -350 100 0", "3605000 fell 100 100 0"])
    expect worst_counts() == ["2"]
  })
}

test "a player that falls on under the ground for a minute is one incident" {
  with_server([], () => {
    var reports = reports_of(fall())
    for i in 1..=60 {
      event = if i % 10 == 0 { "fell" } else { "at" }
      reports.push("{2_000 + 1_000 * i} {event} 100 100 {-2_000 * i}")
    }

    send_run("ann", build: 1, reports)
    expect worst_counts() == ["1"]
  })
}

test "a player that hops away from an incident tests its route, and reopens a spot at the end" {
  with_server([], () => {
    send_run("finder", build: 1, ["0 fell 240100 0 0"])
    expect ask("CLOSE 1 2") == "OK 0"
    send_run("ann", build: 2, hopping_run(drop_per_stride: 0))
    expect worst_counts() == ["1", "1"]
    expect ask("CLOSED") == "OK 0"
    expect ask("UNTESTED 0,0,0 240000,100,0 2") == "OK 0"
  })
}

test "a player that hops away downhill has its next incident counted" {
  with_server([], () => {
    send_run("ann", build: 1, hopping_run(drop_per_stride: 5))
    expect worst_counts() == ["1", "1"]
  })
}
