// A spot's rate decides how many clean crossings show a fix, so one that's too high ends in a false
// fix. Each of these tests walks one route, through a spot at or near the origin.
import ./datagram { Build }
import ./playtest { Bot, build_lines, new_player, play }
import ./routes { fall, point, walk }
import ./state { State }

type Outcome = walks_on | is_stuck_further_on | is_teleported | falls_there | falls_and_is_respawned

// Each walk is by a new player.
fn take_route(edit state: State, build: Build, outcome: Outcome, times: Int = 1) {
  for _ in 0..times {
    var bot = new_player(state, build)
    bot.walk(edit state, [-750, -250])
    match outcome {
      :walks_on => bot.walk(edit state, List.filled_by(8, i => 250 + i * 500))
      :is_stuck_further_on => {
        bot.walk(edit state, [250, 750])
        bot.report(edit state, :incident(:stuck), point(1_250))
      }
      :is_teleported => {
        bot.walk(edit state, [250, 750])
        bot.report(edit state, :spawn, point(90_000))
      }
      :falls_there => {
        bot.walk(edit state, [-50])
        bot.report(edit state, :incident(:fell), point(0))
      }
      :falls_and_is_respawned => {
        bot.walk(edit state, [-50])
        bot.walk(edit state, [0], z: -500)
        bot.report(edit state, :spawn, point(90_000))
        bot.report(edit state, :incident(:fell), point(0))
      }
    }
  }
}

fn summary(state: State) -> Text { playtest.ask(state, :spot(1), min_clean: 20)[0] }

test "a rare fall isn't fixed by twenty walks because an older build found it" {
  var state = State {}
  take_route(edit state, build: 2, :walks_on, times: 99)
  take_route(edit state, build: 1, :falls_there)
  take_route(edit state, build: 2, :falls_there)
  take_route(edit state, build: 3, :walks_on, times: 20)
  expect summary(state)
    == "spot 1 checking fell at=0,0,0 build=2 incidents=1 crossings=100 rate=1.00% clean_since=20 needs=280"
}

test "a rare fall isn't fixed by twenty walks because the route was blocked just past it" {
  var state = State {}
  take_route(edit state, build: 1, :falls_there)
  for i in 0..99 {
    var bot = Bot { name: "blocked-{i}" }
    bot.walk(edit state, [-750, -250, 250, 750])
    bot.report(edit state, :incident(:stuck), point(1_250))
  }

  take_route(edit state, build: 2, :walks_on, times: 20)
  expect summary(state)
    == "spot 1 checking fell at=0,0,0 build=1 incidents=1 crossings=100 rate=1.00% clean_since=20 needs=280"
}

type FewBuilds = Int where 1 <= it <= 3

test "from the build that found a spot on, every walk is one crossing, in any order" (
  walks: List<(FewBuilds, Outcome)>,
) {
  var state = State {}
  for (build, outcome) in walks { take_route(edit state, build, outcome) }

  (found_in, found_by) =
    walks.first_where(it => it.1 is :falls_there | :falls_and_is_respawned) else return
  spots = state.spots.places.all().to_list()
  (spot, _) = spots.first_where(((_, place)) => place.center == point(0)) else panic("no spot")
  for build in 1..found_in { expect playtest.tally(state, spot, build).earlier == 0 }

  for build in found_in..=3 {
    // As docs/rules.md says, the estimate keeps the finder's own walk if it was respawned first.
    extra = if build == found_in and found_by is :falls_and_is_respawned { 1 } else { 0 }
    expect playtest.tally(state, spot, build).crossings()
      == walks.count(it => it.0 == build) + extra
  }
}

test "a rare fall isn't fixed by twenty walks because it took the only walk in a build" {
  var state = State {}
  play(edit state, fall(), build: 1)
  play(edit state, walk(), build: 1, times: 99)
  play(edit state, fall(), build: 2)
  spot = "fell at=100,100,0 build=2 incidents=1 crossings=1 rate=100.00%"
  expect summary(state) == "spot 1 open {spot} clean_since=0 needs=152"
  play(edit state, walk(), build: 3, times: 151)
  expect summary(state) == "spot 1 checking {spot} clean_since=151 needs=1"
  play(edit state, walk(), build: 3)
  expect summary(state) == "spot 1 fixed {spot} clean_since=152 needs=0"
}

test "the pooled rate has the builds between two incidents, and none before the first" {
  var state = State {}
  play(edit state, fall(), build: 2)
  for (build, times) in [(2, 24), (3, 50), (4, 24)] { play(edit state, walk(), build, times) }

  play(edit state, fall(), build: 4)
  line = "spot 1 open fell at=100,100,0 build=4 incidents=1 crossings=25 rate=4.00% clean_since=0 needs=150"
  expect summary(state) == line
  play(edit state, walk(), build: 1, times: 100)
  expect summary(state) == line
}

test "a fall that has become rare needs enough walks for its newest rate" {
  var state = State {}
  play(edit state, fall(), build: 1, times: 30)
  play(edit state, fall(), build: 2)
  play(edit state, walk(), build: 2, times: 99)
  expect summary(state).ends_with("rate=1.00% clean_since=0 needs=300")
}

test "a new spot has no earlier crossings from an older build" {
  var state = State {}
  play(edit state, walk(), build: 1, times: 10)
  play(edit state, fall(), build: 2)
  expect build_lines(state) == ["build 2 incidents=1 crossings=1 clean=0"]
}
