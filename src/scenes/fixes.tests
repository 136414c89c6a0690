// When a spot is called fixed, and what it needs until then.
import server/scenarios
import ../main { after_a_fall, restart, with_server, with_small_server }
import ../routes { fall, point, straight, walk, walk_back }
import ./client { ask, crossing, play, reports_of, send, send_run }
import ./expected { first_fall }

with scenarios

test "a spot is fixed by clean crossings in a newer build, and reopens if the bug returns" {
  with_small_server(() => {
    expect send("ann", "REPORT ann 7 1 1\n0 fell 0 0 0") == "ACK 1 1"
    for player in ["bo", "cy"] { expect send(player, crossing(player, build: 8)) == "ACK 1 1" }

    spot = "fell at=0,0,0 build=7 incidents=1 crossings=1 rate=100.00%"
    expect ask("WORST") == "OK 1\nspot 1 checking {spot} clean_since=2 needs=1"
    expect send("di", crossing("di", build: 8)) == "ACK 1 1"
    expect ask("WORST") == "OK 0"
    expect ask("FIXED") == "OK 1\nspot 1 fixed {spot} clean_since=3 needs=0"

    expect send("ann", "REPORT ann 8 2 1\n0 fell 10 0 0") == "ACK 2 1"
    expect ask("FIXED") == "OK 0"
    expect ask("WORST")
      == "OK 1\nspot 1 open fell at=0,0,0 build=8 incidents=1 crossings=4 rate=25.00% clean_since=0 needs=12"
  })
}

test "a spot isn't fixed until five walks have come its approach's way" {
  after_a_fall([], () => {
    play("ann", walk(y: 290), build: 2, times: 20)
    expect ask("WORST") == "OK 1\nspot 1 checking {first_fall} clean_since=20 needs=5"
    play("ann", walk_back(), build: 2, times: 5)
    play("ann", walk(y: 201), build: 2)
    expect ask("WORST") == "OK 1\nspot 1 checking {first_fall} clean_since=26 needs=5"
    play("ann", walk(y: 200), build: 2, times: 4)
    expect ask("WORST") == "OK 1\nspot 1 checking {first_fall} clean_since=30 needs=1"
    play("ann", walk(y: 200), build: 2)
    expect ask("FIXED") == "OK 1\nspot 1 fixed {first_fall} clean_since=31 needs=0"
  })
}

test "with no replays asked for, any twenty clean crossings fix a spot" {
  after_a_fall(["--min-replays", "0"], () => {
    play("ann", walk(y: 290), build: 2, times: 20)
    expect ask("FIXED") == "OK 1\nspot 1 fixed {first_fall} clean_since=20 needs=0"
  })
}

test "a walk at 45 degrees is a replay, and one that's wider or ends in trouble isn't" {
  after_a_fall([], () => {
    play("ann", straight(point(-500, -500), point(300, 300), reports: 10), build: 2)
    play("bo", straight(point(-500, -502), point(300, 301), reports: 10), build: 2)
    play("cy", straight(point(-800, 100), point(450, 0), reports: 5, :incident(:stuck)), build: 2)
    expect ask("RETESTS 2") == "OK 1\nretest 1 ready wanted=18 booked=0 replays=1 misses=0"
  })
}

test "a spot wants the whole minimum again in another build" {
  after_a_fall([], () => {
    play("ann", walk(), build: 2, times: 15)
    expect ask("WORST").ends_with(" needs=5")
    expect ask("RETESTS 2") == "OK 1\nretest 1 ready wanted=5 booked=0 replays=15 misses=0"
    expect ask("RETESTS 3") == "OK 1\nretest 1 ready wanted=20 booked=0 replays=15 misses=0"
  })
}

test "a spot's status follows the options that the server was last started with" {
  after_a_fall([], () => {
    play("ann", walk(), build: 2, times: 20)
    fixed = "OK 1\nspot 1 fixed {first_fall} clean_since=20 needs=0"
    expect ask("FIXED") == fixed
    restart(["--min-clean", "25"])
    expect ask("WORST") == "OK 1\nspot 1 checking {first_fall} clean_since=20 needs=5"
    restart(["--min-replays", "30"])
    expect ask("WORST") == "OK 1\nspot 1 checking {first_fall} clean_since=20 needs=10"
    restart([])
    expect ask("FIXED") == fixed and ask("WORST") == "OK 0"
  })
}

test "a rare fall isn't fixed by twenty walks because the next stride ended in another fall" {
  with_server([], () => {
    is_found_first = each(true, false)
    if is_found_first { play("finder", fall(), build: 1) }
    for i in 0..99 {
      send_run("bot-{i}", build: 1, reports_of(walk()[..2]) + ["3000 fell 550 100 0"])
    }

    if not is_found_first { play("finder", fall(), build: 1) }
    play("ann", walk(), build: 2, times: 20)
    spot = "spot {if is_found_first { 1 } else { 2 }} checking fell at=100,100,0 build=1"
    expect ask("WORST")
      == "OK 1\n{spot} incidents=1 crossings=100 rate=1.00% clean_since=20 needs=280"
  })
}
