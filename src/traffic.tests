import ./playtest { Bot, point, tally }
import ./state { State }

fn through(edit state: State, edit bot: Bot, z: Int = 0) {
  bot.report(edit state, :spawn, point(-900, 100, z))
  bot.walk(edit state, [900], y: 100, z)
}

test "a new spot's rate allows for the crossings before it was found" {
  var state = State {}, bot = Bot {}
  for _ in 0..10 { through(edit state, edit bot) }

  bot.report(edit state, :incident(:fell), point(100, 100))
  expect tally(state, spot: 1, build: 1).crossings() == 10
  expect tally(state, spot: 1, build: 1).clean == 0
}

test "crossings on another floor, or in another build, don't lower a new spot's rate" {
  var state = State {}, bot = Bot {}
  (z, build) = each((201, 1), (-201, 1), (0, 2))
  for _ in 0..10 { through(edit state, edit bot, z) }

  bot.restart(build)
  bot.report(edit state, :incident(:fell), point(100, 100))
  expect tally(state, spot: 1, build).crossings() == 1
}

test "jitter between cells before an incident is one crossing" {
  var state = State {}, bot = Bot {}
  for _ in 0..100 {
    bot.walk(edit state, [-5, 5], y: -5, z: -5)
    bot.walk(edit state, [-5, 5], y: 5, z: 5)
  }

  bot.report(edit state, :incident(:stuck), point(5, 5, 5))
  expect tally(state, spot: 1, build: 1).crossings() == 1
}

test "a tile keeps the counts of its three newest builds" {
  var traffic = Traffic()
  cell = Cell { x: -1, y: 9, layer: -3 }
  other = Cell { ..cell, layer: -2 }
  traffic.add_crossing(other, 1)
  for build in [2, 5, 3, 5, 4, 1] { traffic.add_crossing(cell, build) }

  expect [1, 2, 3, 4, 5].map(build => traffic.crossings(cell, build)) == [0, 0, 1, 1, 2]
  expect traffic.crossings(other, 1) == 1
}

test "every cell has a count of its own" {
  var traffic = Traffic()
  cells = List.filled_by(400, i => Cell { x: i / 20 - 10, y: i % 20 - 10, layer: 0 })
  for cell in cells { traffic.add_crossing(cell, 1) }

  expect cells.all(cell => traffic.crossings(cell, 1) == 1)
}
