// The steps that SPOT shows, and the walks that then replay them.
import server/scenarios
import ../main { with_server }
import ../routes { walk, walk_back }
import ./client { ask, play, reports_of, send_run }
import ./expected { ready }

with scenarios

fn way_to_spot() -> List<Text> { reports_of(walk()[..3]) }

// Returns the points of spot 1's approach.
fn steps() -> List<Text> {
  ask("SPOT 1")
    .lines()
    .filter(line => line.starts_with("step "))
    .map(line => copy line.cut_last(' ').1 else "")
}

// Twenty walks fix spot 1, and twenty walks back replay nothing.
fn expect_only_walks_fix_it() {
  play("bo", walk_back(), build: 2, times: 20)
  expect ask("RETESTS 2") == ready("wanted=5 booked=0 replays=0 misses=0")
  play("bo", walk(), build: 3, times: 20)
  expect ask("WORST") == "OK 0" and ask("FIXED").starts_with("OK 1\nspot 1 fixed ")
}

test "a fall that's shallow, or begins on the way up, has no step from after it" {
  with_server([], () => {
    shallow: List<Text> = ["2500 at 325 100 -120", "3000 at 550 100 -150", "4000 at 1000 100 -150"]
    rising: List<Text> = ["2300 at 235 100 15", "3000 at 550 100 -290", "4000 at 1000 100 -1560"]
    send_run("ann", build: 1, way_to_spot() + each(shallow, rising) + ["4100 fell 100 100 0"])
    expect steps() == ["-800,100,0", "-350,100,0", "100,100,0", "100,100,0"]
    expect_only_walks_fix_it()
  })
}

test "a fall just after a step up keeps the gentle descent before it" {
  with_server([], () => {
    road = List.filled_by(11, i => "{1_000 * i} at -1250 {4_600 - 450 * i} {48 - 4 * i}")
    end: List<Text> = ["11000 at -800 100 4", "12000 at -350 100 0", "13000 fell 100 100 60"]
    send_run("ann", build: 1, road + end)
    expect steps().size == 14
    expect_only_walks_fix_it()
  })
}

test "a player that jumps before it says that it's stuck keeps its way there" {
  with_server([], () => {
    var reports = way_to_spot()
    jumps = each(1, 20)
    for i in 0..jumps {
      reports.push("{2_500 + 1_000 * i} at 100 100 120")
      reports.push("{3_000 + 1_000 * i} at 100 100 0")
    }

    send_run("ann", build: 1, reports + ["{3_000 + 1_000 * jumps} stuck 100 100 0"])
    expect steps() == ["-800,100,0", "-350,100,0", "100,100,0", "100,100,0"]
    expect_only_walks_fix_it()
  })
}

test "a climb shows in an approach" {
  with_server([], () => {
    climb = List.filled_by(4, i => "{3_000 + 1_000 * i} at 100 100 {150 + 150 * i}")
    send_run("ann", build: 1, way_to_spot() + climb + ["7000 stuck 100 100 600"])
    expect steps().map(step => copy step.cut_last(',').1 else "")
      == ["0", "0", "0", "150", "300", "450", "600", "600"]
  })
}
