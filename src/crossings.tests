import ./draw { walk_and_fall }
import ./history { Tally }
import ./playtest { Bot, known_spot, tally }
import ./routes { point }
import ./state { State }

fn clean(state: State) -> Int { tally(state, spot: 1, build: 2).clean }

// Takes five seconds, well away from the spot.
const onward = [600, 700, 800, 900, 1_000]

test "a crossing is clean once the player has been away for five seconds" {
  var state = known_spot(), bot = Bot { build: 2 }
  bot.walk(edit state, [-500, 0, 400, 500, 600, 700, 800])
  bot.report(edit state, :at, point(900), after: 999)
  expect clean(state) == 0
  bot.report(edit state, :at, point(900), after: 1)
  expect clean(state) == 1
  bot.walk(edit state, onward)
  expect clean(state) == 1
}

test "a path crosses a spot if it comes within the radius, even between two reports" {
  var state = known_spot(), bot = Bot { build: 2 }
  (y, z, expected) = each((0, 0, 1), (200, 0, 1), (201, 0, 0), (0, -200, 1), (0, 201, 0))
  bot.walk(edit state, [-700, 500], y, z)
  bot.walk(edit state, onward, y, z)
  expect clean(state) == expected
}

test "a path on the floor above a spot's incidents doesn't cross it" {
  var state = known_spot(), bot = Bot { build: 2 }
  var below = Bot { name: "below" }
  below.report(edit state, :incident(:stuck), point(0, 0, -150))
  bot.walk(edit state, [-500, 0, 500], z: 150)
  bot.walk(edit state, onward, z: 150)
  expect clean(state) == 0
}

test "pacing around a spot for an hour is one crossing" {
  var state = known_spot(), bot = Bot { build: 2 }
  for _ in 0..900 { bot.walk(edit state, [-500, 0, 500, 190]) }

  bot.walk(edit state, onward)  // The first of these strides leaves the spot.
  expect clean(state) == 0
  bot.walk(edit state, [1_100])
  expect clean(state) == 1
}

test "a player that comes back later crosses again" {
  var state = known_spot(), bot = Bot { build: 2 }
  for _ in 0..3 {
    bot.walk(edit state, [500, 0, 500])
    bot.walk(edit state, onward)
  }

  expect clean(state) == 3
}

test "an incident just after a crossing spoils it, wherever the player says that it was" {
  var state = known_spot(), bot = Bot { build: 2 }
  bot.walk(edit state, [-500, 0, 500, 600, 700, 800])
  bot.report(edit state, :incident(:fell), point(each(0, 900)))
  for _ in 0..3 { bot.walk(edit state, onward) }

  expect clean(state) == 0
}

test "a player that falls through a spot from the floor above doesn't cross it" {
  var state = known_spot(), bot = Bot { build: 2 }
  bot.report(edit state, :incident(:fell), point(0, 0, 6_000))
  for second in 1..30 {
    bot.report(edit state, :at, point(0, 0, 6_000 - second * 600))
  }

  expect clean(state) == 0
}

type Gap = spawn | teleport | dash | silence | restart

test "a crossing that we didn't see all of isn't clean" {
  var state = known_spot(), bot = Bot { build: 2 }
  bot.walk(edit state, [-500, -100])
  x = each(100, 500)
  match each(Gap.all) {
    :spawn => bot.report(edit state, :spawn, point(x))
    :teleport => bot.report(edit state, :at, point(1_901))
    :dash => bot.report(edit state, :at, point(x), after: 19)
    :silence => bot.report(edit state, :at, point(x), after: 2_001)
    :restart => {
      bot.restart(build: 2)
      bot.walk(edit state, [x])
    }
  }

  for _ in 0..2 { bot.walk(edit state, onward) }

  expect clean(state) == 0
}

test "a player that passes through a spot on its way out of trouble doesn't cross it" {
  var state = known_spot(), bot = Bot { build: 2 }
  bot.report(edit state, :incident(:stuck), point(-300))
  bot.walk(edit state, [-300; 10])
  if each(true, false) { bot.walk(edit state, [0]) }
  for _ in 0..2 { bot.walk(edit state, onward) }

  expect clean(state) == 0
}

test "a stride of just two seconds, ten radii or 360 km/h isn't a gap" {
  var state = known_spot(), bot = Bot { build: 2 }
  bot.walk(edit state, [-500, -100])
  (x, after) = each((500, 2_000), (1_900, 1_000), (500, 60))
  bot.report(edit state, :at, point(x), after)
  bot.walk(edit state, onward)
  expect clean(state) == 1
}

test "a gap in the five seconds after a crossing spoils it, even one that ends the wait" {
  var state = known_spot(), bot = Bot { build: 2 }
  bot.walk(edit state, [-500, 0])
  bot.walk(edit state, onward[..each(1..5)])
  bot.report(edit state, :at, point(1_000), after: 2_001)
  bot.walk(edit state, onward)
  expect clean(state) == 0
}

test "a slanting path crosses a spot only if it comes within the radius" {
  var state = known_spot(), bot = Bot { build: 2 }
  (offset, expected) = each((141, 1), (142, 0))
  bot.report(edit state, :at, point(offset - 300, -offset - 300, -300))
  bot.report(edit state, :at, point(offset + 600, -offset + 600, 600))
  bot.walk(edit state, onward, y: 600, z: 600)
  expect clean(state) == expected
}

test "a walk down a ramp crosses a spot that it enters past the center" {
  var state = known_spot(), bot = Bot { build: 2 }
  var below = Bot { name: "below" }
  below.report(edit state, :incident(:stuck), point(0, 0, -150))

  // The spot now reaches only 50 cm up. The ramp passes through 100,0,30.
  step = each(100, 400)
  for i in 0..30 {
    bot.walk(edit state, [i * step - 1_000], z: 580 - i * step / 2)
  }

  expect clean(state) == 1
}

// Gives the spot an approach that ends with a stride between these points.
fn give_approach(edit state: State, build: Int, from: Point, at: Point = point(0)) {
  var bot = Bot { name: "faller-{build}", build }
  bot.report(edit state, :spawn, from)
  bot.report(edit state, :incident(:fell), at)
}

fn replays(state: State) -> Int { tally(state, spot: 1, build: 2).replays }

test "a crossing is one replay if any of its strides repeats the approach, once it's clean" {
  var state = known_spot(), bot = Bot { build: 2 }
  give_approach(edit state, build: 1, from: point(-450))
  ways: List<(List<Int>, Int)> = [
    ([-500, 500], 1),
    ([-500, -50, 0, 50, 500], 1),
    ([500, -500, 500, -500, 500], 1),
    ([-500, 500, 150, 500], 1),  // It comes back in, and goes nowhere near the incident.
    ([500, 150, 500], 0),
  ]

  (way, expected) = ways[each(0..5)]
  bot.walk(edit state, way)
  expect replays(state) == 0
  for _ in 0..2 { bot.walk(edit state, onward) }

  expect clean(state) == 1 and replays(state) == expected
}

test "a crossing that's spoiled or cut short is no replay, and nor is the next for its sake" {
  var state = known_spot(), bot = Bot { build: 2 }
  give_approach(edit state, build: 1, from: point(-450))
  bot.walk(edit state, [-500, 500])
  bot.report(edit state, each(:at, :spawn), point(500), after: 2_001)
  bot.walk(edit state, [150, 500])
  bot.walk(edit state, onward)
  expect clean(state) == 1 and replays(state) == 0
}

test "a stride is judged by the approach of its own time, and a replay stays counted" {
  var state = known_spot(), bot = Bot { build: 2 }
  (first, second, expected) = each((-450, 450, 1), (450, -450, 0))
  give_approach(edit state, build: 0, from: point(first))
  bot.walk(edit state, [-500, 500])
  bot.walk(edit state, onward[..each(0, 5)])
  give_approach(edit state, build: 1, from: point(second))
  bot.walk(edit state, onward)
  expect clean(state) == 1 and replays(state) == expected
}

test "a replay passes the approach's incident, which needn't be the spot's center" {
  var state = known_spot(), bot = Bot { build: 2 }
  give_approach(edit state, build: 1, from: point(-450, 190), at: point(0, 190))
  (y, crossings, expected) = each((0, 1, 0), (90, 1, 1), (200, 1, 1), (201, 0, 0))
  bot.walk(edit state, [-500, 500], y)
  bot.walk(edit state, onward, y)
  expect clean(state) == crossings and replays(state) == expected
}

test "a stride outside the spot makes a replay only once the crossing has begun" {
  var state = known_spot(), bot = Bot { build: 2 }
  give_approach(edit state, build: 1, from: point(-450, 190), at: point(0, 190))
  (ys, expected) = each(([0, 250], 1), ([250, 0], 0))
  for y in ys { bot.walk(edit state, [-500, 500, -500], y) }

  bot.walk(edit state, onward.map(x => -x))
  expect clean(state) == 1 and replays(state) == expected
}

test "a fall that began between two reports isn't also a clean crossing" {
  var state = known_spot(), bot = Bot { build: 2 }
  bot.walk(edit state, [-600, -190])
  bot.report(edit state, :at, point(0, 0, -1_100), after: 2_000)  // It began 1.6 seconds ago.
  for z in [-2_000, -3_000, -4_000] { bot.walk(edit state, [0], z: z) }
  bot.report(edit state, :incident(:fell), point(0), after: 200)
  expect tally(state, spot: 1, build: 2).crossings() == 1
}

test "a fall that's reported in time is one incident, and no other crossing" (seed: u64) {
  var state = known_spot()
  walk_and_fall(edit state, seed)
  expect tally(state, spot: 1, build: 2) == Tally { incidents: 1 }
}
