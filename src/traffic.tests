import ./playtest { Bot, point, tally }
import ./queries
import ./space { Point }
import ./state { State }

fn through(edit state: State, edit bot: Bot, z: Int = 0) {
  bot.report(edit state, :spawn, point(-900, 100, z))
  bot.walk(edit state, [900], y: 100, z)
}

test "a new spot's rate allows for the crossings before it was found" {
  var state = State {}, bot = Bot {}
  for _ in 0..10 { through(edit state, edit bot) }

  bot.report(edit state, :incident(:fell), point(100, 100))
  expect tally(state, spot: 1, build: 1).crossings() == 10
  expect tally(state, spot: 1, build: 1).clean == 0
}

test "crossings on another floor, or in another build, don't lower a new spot's rate" {
  var state = State {}, bot = Bot {}
  (z, build) = each((201, 1), (-201, 1), (0, 2))
  for _ in 0..10 { through(edit state, edit bot, z) }

  bot.restart(build)
  bot.report(edit state, :incident(:fell), point(100, 100))
  expect tally(state, spot: 1, build).crossings() == 1
}

test "jitter between cells before an incident is one crossing" {
  var state = State {}, bot = Bot {}
  for _ in 0..100 {
    bot.walk(edit state, [-5, 5], y: -5, z: -5)
    bot.walk(edit state, [-5, 5], y: 5, z: 5)
  }

  bot.report(edit state, :incident(:stuck), point(5, 5, 5))
  expect tally(state, spot: 1, build: 1).crossings() == 1
}

// Walks a route along the x axis, in which every point is moved by `by`.
fn walk_route(edit state: State, edit bot: Bot, times: Int, y: Int, z: Int, by: Point = point(0)) {
  for _ in 0..times {
    bot.report(edit state, :spawn, point(by.x - 800, by.y + y, by.z + z))
    bot.walk(edit state, List.filled_by(9, i => by.x - 350 + i * 450), by.y + y, by.z + z)
  }
}

fn spawn_and_fall(edit state: State, at: Point) {
  var bot = Bot { name: "bo" }
  bot.report(edit state, :spawn, at)
  bot.report(edit state, :incident(:fell), at)
}

test "a rare fall just under or beside a busy route isn't fixed by twenty walks" {
  var state = State {}, bot = Bot {}
  (route_y, y, z) = each((100, 100, -1), (290, 305, 0))
  by = each(point(0), point(37, -1_234, 99), point(-150, 110, -200))
  walk_route(edit state, edit bot, times: 100, route_y, z: 0, by)
  spawn_and_fall(edit state, point(by.x + 100, by.y + y, by.z + z))
  counts = "incidents=1 crossings=101 rate=0.99%"
  expect queries.answer(state, :worst(20), 20)[0].ends_with("{counts} clean_since=0 needs=303")

  bot.restart(build: 2)
  walk_route(edit state, edit bot, times: 20, route_y, z: 0, by)
  line = queries.answer(state, :worst(20), 20)[0]
  expect line.starts_with("spot 1 checking") and line.ends_with("{counts} clean_since=20 needs=283")
  expect queries.answer(state, :fixed(20), 20).is_empty()
}

test "a busy route on the next floor, or over three radii away, isn't counted" {
  var state = State {}, bot = Bot {}
  (y, z) = each((100, 199), (100, -203), (800, -2))
  walk_route(edit state, edit bot, times: 100, y, z)
  spawn_and_fall(edit state, point(100, 100, -2))
  expect tally(state, spot: 1, build: 1).crossings() == 1
}

test "a tile keeps the counts of its three newest builds" {
  var traffic = Traffic()
  cell = Cell { x: -1, y: 9, layer: -3 }
  other = Cell { ..cell, layer: -2 }
  traffic.add_crossing(other, 1)
  for build in [2, 5, 3, 5, 4, 1] { traffic.add_crossing(cell, build) }

  expect [1, 2, 3, 4, 5].map(build => traffic.crossings(cell, build)) == [0, 0, 1, 1, 2]
  expect traffic.crossings(other, 1) == 1
}

test "every cell has a count of its own" {
  var traffic = Traffic()
  cells = List.filled_by(400, i => Cell { x: i / 20 - 10, y: i % 20 - 10, layer: 0 })
  for cell in cells { traffic.add_crossing(cell, 1) }

  expect cells.all(cell => traffic.crossings(cell, 1) == 1)
}
