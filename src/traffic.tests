import random
import ./draw { draw_point }
import ./history { Tally }
import ./playtest { Bot, tally }
import ./routes { moved, point, walk }
import ./space { Point }
import ./state { State }

fn through(edit state: State, edit bot: Bot, z: Int = 0) {
  bot.report(edit state, :spawn, point(-900, 100, z))
  bot.walk(edit state, [900], y: 100, z)
}

test "a new spot's rate allows for the crossings before it was found" {
  var state = State {}, bot = Bot {}
  for _ in 0..10 { through(edit state, edit bot) }

  bot.report(edit state, :incident(:fell), point(100, 100))
  expect tally(state, spot: 1, build: 1).crossings() == 10
  expect tally(state, spot: 1, build: 1).clean == 0
}

test "crossings on another floor, or in another build, don't lower a new spot's rate" {
  var state = State {}, bot = Bot {}
  (z, build) = each((201, 1), (-201, 1), (0, 2))
  for _ in 0..10 { through(edit state, edit bot, z) }

  bot.restart(build)
  bot.report(edit state, :incident(:fell), point(100, 100))
  expect tally(state, spot: 1, build).crossings() == 1
}

test "jitter between cells before an incident is one crossing" {
  var state = State {}, bot = Bot {}
  for _ in 0..100 {
    bot.walk(edit state, [-5, 5], y: -5, z: -5)
    bot.walk(edit state, [-5, 5], y: 5, z: 5)
  }

  bot.report(edit state, :incident(:stuck), point(5, 5, 5))
  expect tally(state, spot: 1, build: 1).crossings() == 1
}

fn spawn_and_fall(edit state: State, at: Point) {
  var bot = Bot { name: "bo" }
  bot.report(edit state, :spawn, at)
  bot.report(edit state, :incident(:fell), at)
}

test "a rare fall just under or beside a busy route isn't fixed by twenty walks" {
  var state = State {}, bot = Bot {}
  (route_y, y, z) = each((100, 100, -1), (290, 305, 0))
  by = each(point(0), point(37, -1_234, 99), point(-150, 110, -200))
  route = walk(by.x + 100, by.y + route_y, by.z)
  for _ in 0..100 { bot.play(edit state, route) }

  spawn_and_fall(edit state, point(by.x + 100, by.y + y, by.z + z))
  counts = "incidents=1 crossings=101 rate=0.99%"
  expect playtest.ask(state, :worst(20), 20)[0].ends_with("{counts} clean_since=0 needs=303")

  bot.restart(build: 2)
  for _ in 0..20 { bot.play(edit state, route) }

  line = playtest.ask(state, :worst(20), 20)[0]
  expect line.starts_with("spot 1 checking") and line.ends_with("{counts} clean_since=20 needs=283")
  expect playtest.ask(state, :fixed(20), 20).is_empty()
}

test "a busy route on the next floor, or over three radii away, isn't counted" {
  var state = State {}, bot = Bot {}
  (y, z) = each((100, 199), (100, -203), (800, -2))
  for _ in 0..100 { bot.play(edit state, walk(100, y, z)) }

  spawn_and_fall(edit state, point(100, 100, -2))
  expect tally(state, spot: 1, build: 1).crossings() == 1
}

// Walks a straight line through `via`, which may fall anywhere between two reports.
fn walk_line(edit state: State, edit bot: Bot, edit rng: random.Rng, via: Point, step: Point) {
  pace = 1 + rng.below(16)
  start = -rng.below(4 * pace)
  bot.report(edit state, :spawn, moved(via, step, start))
  for i in 1..=4 {
    bot.report(edit state, :at, moved(via, step, start + i * pace))
  }
}

type Arrival = unseen | spawned | from_afar | reported_late

// The bot's fall is the one crossing that it makes.
fn arrive_and_fall(edit state: State, at: Point, arrival: Arrival) {
  var bot = Bot { name: "bo" }
  step = point(min(state.radius, 1_000))
  match arrival {
    :unseen => {}
    :spawned => bot.report(edit state, :spawn, at)
    :from_afar => bot.report(edit state, :at, moved(at, step, -4))
    :reported_late => for i in -1..=3 { bot.report(edit state, :at, moved(at, step, 3 * i - 1)) }
  }

  bot.report(edit state, :incident(:fell), at)
}

test "wherever a spot is, it begins with every walk that passed close, and no distant one" (
  seed: u64,
) {
  var rng = random.new(seed)
  for radius in [10, 11, 100, 200, 333, 10_000] {
    var state = State { radius }, bot = Bot {}, close = 0
    incident = draw_point(edit rng, 99_000_000)
    step = draw_point(edit rng, min(radius, 1_000) / 3)
    for _ in 0..rng.below(30) {
      offset = draw_point(edit rng, radius / 2)
      if 4 * space.squared_distance(offset, point(0)) > radius * radius { continue }
      walk_line(edit state, edit bot, edit rng, moved(incident, offset), step)
      close += 1
    }

    for side in [-1, 1] {
      next_floor = moved(incident, point(0, 0, radius + 1), side)
      walk_line(edit state, edit bot, edit rng, next_floor, Point { ..step, z: 0 })
      for other_side in [-1, 1] {
        diagonal = point(side, other_side)
        corner = moved(incident, diagonal, radius * 2_122 / 1_000 + 1)  // just over three radii
        walk_line(
          edit state,
          edit bot,
          edit rng,
          corner,
          point(step.x, -side * other_side * step.x),
        )
      }
    }

    arrive_and_fall(edit state, incident, Arrival.all[rng.below(Arrival.all.size)])
    expect tally(state, spot: 1, build: 1) == Tally { incidents: 1, clean: 0, earlier: close }
  }
}

test "each walk of a route is one crossing, however it wavers and hops across the grid's lines" {
  var state = State {}, bot = Bot {}
  (y, z) = (each(0, 100, 200), each(0, 50, 99))
  for lap in 0..10 {
    bot.report(edit state, :spawn, point(-900, y, z))
    for i in 0..30 {
      bot.report(edit state, :at, point(i * 60 - 900, y + (lap + i) % 3 * 70 - 70, z + i % 2 * 240))
    }
  }

  spawn_and_fall(edit state, point(0, y, z - 1))
  expect tally(state, spot: 1, build: 1).crossings() == 11
}

test "a patrol crosses each time that it comes back, and so does a short walk from a spawn" {
  var state = State {}, bot = Bot {}
  x = each(0, 150, 299)
  for _ in 0..10 { bot.walk(edit state, [x - 601, x + 601]) }

  for _ in 0..5 {
    bot.report(edit state, :spawn, point(x - 120))
    bot.walk(edit state, [x + 120])
  }

  spawn_and_fall(edit state, point(x))
  expect tally(state, spot: 1, build: 1).earlier == 19 + 5
}

test "a count that was saved for a tile's whole height is read in both of its layers" {
  var saved = CountsV1 {}
  saved.cells[2 * 8 + 5] = 7
  var traffic = Traffic()
  traffic.counts.put((0, 0, -1, 1), Counts.upgrade(saved))
  expect [-3, -2, -1, 0].map(layer => traffic.crossings(Cell { x: 2, y: 5, layer }, 1))
    == [0, 7, 7, 0]
  expect traffic.crossings(Cell { x: 2, y: 6, layer: -2 }, 1) == 0
}

test "a tile keeps the counts of its three newest builds" {
  var traffic = Traffic()
  cell = Cell { x: -1, y: 9, layer: -3 }
  other = Cell { ..cell, layer: -2 }
  traffic.add_crossings([other], 1)
  for build in [2, 5, 3, 5, 4, 1] { traffic.add_crossings([cell], build) }

  expect [1, 2, 3, 4, 5].map(build => traffic.crossings(cell, build)) == [0, 0, 1, 1, 2]
  expect traffic.crossings(other, 1) == 1
}

test "every cell has a count of its own" {
  var traffic = Traffic()
  cells =
    List.filled_by(1_600, i => Cell { x: i / 20 % 20 - 10, y: i % 20 - 10, layer: i / 400 - 2 })
  traffic.add_crossings(cells, 1)
  expect cells.all(cell => traffic.crossings(cell, 1) == 1)
}

test "the grid's lines are where saved traffic and visits have them" {
  expect grid.cell_of(point(299, 300, 99), 200) == Cell { x: 0, y: 1, layer: 0 }
  expect grid.cell_of(point(-1, -301, -101), 200) == Cell { x: -1, y: -2, layer: -2 }
}

test "a player that comes straight from other trouble takes no earlier crossing away" {
  var state = State {}, bot = Bot {}, unlucky = Bot { name: "bo" }
  for _ in 0..10 { through(edit state, edit bot) }

  unlucky.report(edit state, :incident(:stuck), point(-1_500, 100))
  unlucky.walk(edit state, [-1_200, -800, -400, 0], y: 100)
  unlucky.report(edit state, :incident(:stuck), point(100, 100))
  expect tally(state, spot: 2, build: 1) == Tally { incidents: 1, clean: 0, earlier: 10 }
}
