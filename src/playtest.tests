// Helpers that play through a State with no server. Its radius is 200 cm.
import ./datagram { Build, Event, GameTime, Header, PlayerName, Report }
import ./history { MinClean, Minimums, Tally }
import ./ingest
import ./queries
import ./request { Query }
import ./routes { Route, point }
import ./space { Point }
import ./state { State }

pub data Bot {
  name: PlayerName = "ann",
  build: Build = 1,
  run: Int = 1,
  sent: Int = 0,
  time: GameTime = 0,
}

// Sends one report, `after` milliseconds after the last.
pub fn Bot.report(edit self, edit state: State, event: Event, at: Point, after: Size = 1_000) {
  @time += after
  @sent += 1
  header = Header { player: @name, build: @build, run: @run, number: @sent }
  taken = ingest.apply(edit state, header, [Report { time: @time, event, point: at }]) catch _ {
    panic("the report was refused")
  }

  expect taken == @sent
}

// Reports each of these places along the x axis, a second apart.
pub fn Bot.walk(edit self, edit state: State, xs: [Int], y: Int = 0, z: Int = 0) {
  for x in xs { @report(edit state, :at, point(x, y, z)) }
}

pub fn Bot.play(edit self, edit state: State, route: Route) {
  for (event, at) in route { @report(edit state, event, at) }
}

pub fn Bot.restart(edit self, build: Build) { self = Bot { name: @name, build, run: @run + 1 } }

pub fn new_player(state: State, build: Build) -> Bot {
  Bot { name: "bot-{state.players.size()}", build }
}

// Each time is by a new player.
pub fn play(edit state: State, route: Route, build: Build, times: Int = 1) {
  for _ in 0..times {
    var bot = new_player(state, build)
    bot.play(edit state, route)
  }
}

// Returns a state with one spot, from a fall at the origin in build 1.
pub fn known_spot() -> State {
  var state = State {}, finder = Bot { name: "finder" }
  finder.report(edit state, :incident(:fell), point(0))
  state
}

pub fn tally(state: State, spot: Int, build: Build) -> Tally {
  (state.spots.histories.get(spot) else panic("no such spot")).in_build(build)
}

// Asks for no replays, so that any clean crossings can show a fix.
pub fn at_least(clean: MinClean) -> Minimums { Minimums { clean, replays: 0 } }

pub fn ask(state: State, query: Query, min_clean: MinClean) -> List<Text> {
  queries.answer(state, query, at_least(min_clean), Moment.epoch())
}

// Returns each spot's count of incidents, in all builds.
pub fn incidents(state: State) -> List<Int> {
  state.spots.histories.all().values().map(each => each.tallies.values().sum(it => it.incidents))
}

// Returns spot 1's counts in each build, as SPOT shows them.
pub fn build_lines(state: State) -> List<Text> {
  ask(state, :spot(1), min_clean: 20).filter(line => line.starts_with("build "))
}
