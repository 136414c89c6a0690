// Helpers that play through a State with no server. Its radius is 200 cm.
import ./datagram { Build, Event, GameTime, Header, PlayerName, Report }
import ./history { MinClean, Minimums, Tally }
import ./ingest
import ./queries
import ./request { Query }
import ./space { Point }
import ./state { State }

pub data Bot {
  name: PlayerName = "ann",
  build: Build = 1,
  run: Int = 1,
  sent: Int = 0,
  time: GameTime = 0,
}

pub fn point(x: Int, y: Int = 0, z: Int = 0) -> Point { Point { x, y, z } }

// Sends one report, `after` milliseconds after the last.
pub fn Bot.report(edit self, edit state: State, event: Event, at: Point, after: Size = 1_000) {
  @time += after
  @sent += 1
  header = Header { player: @name, build: @build, run: @run, number: @sent }
  taken = ingest.apply(edit state, header, [Report { time: @time, event, point: at }]) catch _ {
    panic("the report was refused")
  }

  expect taken == @sent
}

// Reports each of these places along the x axis, a second apart.
pub fn Bot.walk(edit self, edit state: State, xs: [Int], y: Int = 0, z: Int = 0) {
  for x in xs { @report(edit state, :at, point(x, y, z)) }
}

pub fn Bot.restart(edit self, build: Build) { self = Bot { name: @name, build, run: @run + 1 } }

pub fn tally(state: State, spot: Int, build: Build) -> Tally {
  (state.spots.histories.get(spot) else panic("no such spot")).in_build(build)
}

// Asks for no replays, so that any clean crossings can show a fix.
pub fn at_least(clean: MinClean) -> Minimums { Minimums { clean, replays: 0 } }

pub fn ask(state: State, query: Query, min_clean: MinClean) -> List<Text> {
  queries.answer(state, query, at_least(min_clean), Moment.epoch())
}

// Returns each spot's count of incidents, in all builds.
pub fn incidents(state: State) -> List<Int> {
  state.spots.histories.all().values().map(each => each.tallies.values().sum(it => it.incidents))
}

// Returns a new player that has made the first reports of a walk. The third is over a hole at
// 100,100,0, and the tenth is the last.
pub fn begin_walk(edit state: State, build: Build, reports: Int, z: Int = 0) -> Bot {
  var bot = Bot { name: "bot-{state.players.size()}", build }
  bot.report(edit state, :spawn, point(-800, 100, z))
  bot.walk(edit state, List.filled_by(reports - 1, i => i * 450 - 350), y: 100, z)
  bot
}

pub fn walk_over_hole(edit state: State, build: Build, times: Int = 1) {
  for _ in 0..times { _ = begin_walk(edit state, build, reports: 10) }
}

pub fn fall_in_hole(edit state: State, build: Build, times: Int = 1) {
  for _ in 0..times {
    var bot = begin_walk(edit state, build, reports: 2)
    bot.report(edit state, :incident(:fell), point(100, 100))
  }
}
