import ./playtest { Bot }
import ./routes { point }
import ./state { State }

fn symptoms(state: State) -> Symptoms { state.spots.symptoms.get(1) else panic("no spot") }

fn lead_up(state: State) -> List<Int> { symptoms(state).approach.lead_up.map(each => each.point.x) }

test "an approach is the way from the last spawn, however long the player then stood still" {
  var state = State {}, bot = Bot {}
  bot.walk(edit state, [9_000, 9_500])
  bot.report(edit state, :spawn, point(-900))
  bot.walk(edit state, [-600, -300])
  for _ in 0..100 { bot.walk(edit state, [0, 20]) }

  bot.report(edit state, :incident(:stuck), point(10))
  expect lead_up(state) == [-900, -600, -300, 0]
}

test "a long approach keeps its last 32 waypoints" {
  var state = State {}, bot = Bot {}
  bot.walk(edit state, List.filled_by(100, i => i * 500))
  bot.report(edit state, :incident(:stuck), point(50_000))
  expect lead_up(state) == List.filled_by(32, i => (68 + i) * 500)
}

test "a fall that's reported late keeps the way there, and not the way down" {
  var state = State {}, bot = Bot {}
  for x in [-900, -600, -300] { bot.report(edit state, :at, point(x, 0, x)) }

  for tick in 1..100 {
    bot.report(edit state, :at, point(0, 0, -400 - tick * 200), after: 50)
  }

  bot.report(edit state, :incident(:fell), point(0), after: 0)
  expect lead_up(state) == [-900, -600, -300]
}

fn come_and_fall(edit state: State, name: Str, build: Build, way: [Int]) {
  var bot = Bot { name, build }
  bot.walk(edit state, way)
  bot.report(edit state, :incident(:fell), point(0))
}

test "a spot keeps the longest approach from the newest build that has one" {
  var state = State {}
  come_and_fall(edit state, "short", build: 2, way: [300])
  come_and_fall(edit state, "long", build: 2, way: [600, 300])
  come_and_fall(edit state, "old", build: 1, way: [900, 600, 300])
  come_and_fall(edit state, "none", build: 3, way: [])
  expect symptoms(state).approach.player == "long"
  come_and_fall(edit state, "new", build: 3, way: [-300])
  expect symptoms(state).approach.player == "new"
  expect symptoms(state).kinds == [:fell]
}

test "waypoints are over half a radius and at least 250 ms apart" {
  var state = State {}, bot = Bot {}
  (x, after, expected) = each((101, 250, 2), (100, 250, 1), (101, 249, 1))
  bot.report(edit state, :spawn, point(0))
  bot.report(edit state, :at, point(x), after)
  bot.report(edit state, :incident(:stuck), point(500))
  expect lead_up(state).size == expected
}

test "the way to a fall loses a descent only if it has reached where the fall began" {
  var state = State {}, bot = Bot {}
  (first, x, second, expected) =
    each((0, -300, -100, 2), (100, -300, 0, 2), (-100, -300, -100, 2), (0, 0, -100, 1))
  bot.report(edit state, :spawn, point(-600, 0, first))
  bot.report(edit state, :at, point(x, 0, second))
  bot.report(edit state, :incident(:fell), point(0))
  expect lead_up(state).size == expected
}
