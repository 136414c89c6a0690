// A spot's rate decides how many clean crossings show a fix, so one that's too high ends in a false
// fix. These tests walk one route, through a spot at the origin.
import ./datagram { Build }
import ./playtest { Bot, point }
import ./queries
import ./state { State }

type Outcome = walks_on | falls_there

// Each walk is by a new player.
fn walk(edit state: State, build: Build, outcome: Outcome, times: Int = 1) {
  for _ in 0..times {
    var bot = Bot { name: "bot-{state.players.size()}", build }
    bot.walk(edit state, [-750, -250])
    match outcome {
      :walks_on => bot.walk(edit state, List.filled_by(8, i => 250 + i * 500))
      :falls_there => bot.report(edit state, :incident(:fell), point(0))
    }
  }
}

fn summary(state: State) -> Text { queries.answer(state, :spot(1), min_clean: 20)[0] }

test "a rare fall isn't fixed by twenty walks because an older build found it" {
  var state = State {}
  walk(edit state, build: 2, :walks_on, times: 99)
  walk(edit state, build: 1, :falls_there)
  walk(edit state, build: 2, :falls_there)
  walk(edit state, build: 3, :walks_on, times: 20)
  expect summary(state)
    == "spot 1 checking fell at=0,0,0 build=2 incidents=1 crossings=100 rate=1.00% clean_since=20 needs=280"
}

test "a rare fall isn't fixed by twenty walks because the route was blocked just past it" {
  var state = State {}
  walk(edit state, build: 1, :falls_there)
  for i in 0..99 {
    var bot = Bot { name: "blocked-{i}" }
    bot.walk(edit state, [-750, -250, 250, 750])
    bot.report(edit state, :incident(:stuck), point(1_250))
  }

  walk(edit state, build: 2, :walks_on, times: 20)
  expect summary(state)
    == "spot 1 checking fell at=0,0,0 build=1 incidents=1 crossings=100 rate=1.00% clean_since=20 needs=280"
}

type FewBuilds = Int where 1 <= it <= 3

test "from the build that found a spot on, every walk is one crossing, in any order" (
  walks: List<(FewBuilds, Outcome)>,
) {
  var state = State {}
  for (build, outcome) in walks { walk(edit state, build, outcome) }

  (found_in, _) = walks.first_where(((_, outcome)) => outcome is :falls_there) else return
  for build in found_in..=3 {
    expect playtest.tally(state, spot: 1, build).crossings() == walks.count(it => it.0 == build)
  }
}
