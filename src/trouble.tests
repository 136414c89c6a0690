import ./datagram { Event }
import ./playtest { Bot, incidents }
import ./routes { point }
import ./state { State }

test "a player that's stuck for an hour is one incident, however often it says so" {
  var state = State {}, bot = Bot {}
  period = each(1, 60, 1_200)
  for second in 0..3_600 {
    jitter = point(second % 7 * 60, second % 3 * 50)
    bot.report(edit state, if second % period == 0 { :incident(:stuck) } else { :at }, jitter)
  }

  expect incidents(state) == [1]
}

test "a stuck player that jumps for an hour is one incident" {
  (radius, height) = each((100, 120), (200, 210))
  var state = State { radius }, bot = Bot {}
  bot.report(edit state, :spawn, point(0), after: 0)
  for second in 1..=3_600 {
    at = point(0, 0, if second % 2 == 0 { height } else { 0 })
    bot.report(edit state, if second % 9 == 1 { :incident(:stuck) } else { :at }, at)
  }

  expect incidents(state) == [1]
  expect state.spots.places.get(1)?.center == point(0)
}

type Height = Int where -400 <= it <= 400
type Pause = Int where 0 <= it <= 1_600
type Act = position | stuck | restart
type Jump = List<(Act, Height, Pause)> where it.size <= 4

test "however a stuck player jumps about, it's one incident" (
  jumps: List<(Jump, Event, u16)>,
  is_high: Bool,
) {
  var state = State {}, bot = Bot {}
  scale = if is_high { 5 } else { 1 }
  bot.report(edit state, :incident(:stuck), point(0))

  // An incident on a first jump of over two radii can't be told from one on a distant floor.
  if is_high {
    for z in [2_000, 0] { bot.report(edit state, :at, point(0, 0, z), after: 6_000) }
  }

  for (jump, landing, rest) in jumps {
    for (act, height, pause) in jump {
      if act is :restart { bot.restart(build: 1) }
      event: Event = if act is :position { :at } else { :incident(:stuck) }
      bot.report(edit state, event, point(0, 0, height * scale), after: pause)
    }

    bot.report(edit state, landing, point(0))
    bot.report(edit state, :at, point(0), after: rest)
  }

  expect incidents(state) == [1]
}

test "a player that walks or is spawned onto the next floor has a new incident there" {
  var state = State {}, bot = Bot {}
  bot.report(edit state, :spawn, point(0), after: 0)
  bot.report(edit state, :incident(:stuck), point(0))
  if each(false, true) {
    bot.report(edit state, :spawn, point(0, 0, 300))
    bot.report(edit state, :incident(:stuck), point(0, 0, 300), after: 10_000)
  } else {
    bot.walk(edit state, [0; 10], z: 300)
    bot.report(edit state, :incident(:stuck), point(0, 0, 300))
  }

  expect incidents(state) == [1, 1]
}

test "a fall that never ends is one incident, where it began" {
  var state = State {}, bot = Bot {}
  period = each(1, 30)
  for second in 0..600 {
    below = point(second * 300, 0, second * -5_000)
    bot.report(edit state, if second % period == 0 { :incident(:fell) } else { :at }, below)
  }

  expect incidents(state) == [1]
  expect state.spots.places.get(1)?.center == point(0)
}

test "a player that's stuck in a moving train is one incident" {
  var state = State {}, bot = Bot {}
  for second in 0..600 {
    bot.report(edit state, :incident(:stuck), point(second * 1_000))
  }

  expect incidents(state) == [1]
}

test "a player that's carried along has to repeat its incident at gaps of under five seconds" {
  var state = State {}, bot = Bot {}
  (gap, expected) = each((4_999, 1), (5_000, 3))
  for i in 0..50 {
    bot.report(edit state, :incident(:stuck), point(i * 25), after: gap)
  }

  expect incidents(state).sum() == expected
}

test "a player that keeps being put back where it's stuck is one incident" {
  var state = State {}, bot = Bot {}
  for _ in 0..10 {
    bot.report(edit state, :incident(:stuck), point(0), after: 60_000)
    bot.report(edit state, :spawn, point(50))
    bot.report(edit state, :incident(:stuck), point(0), after: 60_000)
    bot.restart(build: 1)
  }

  expect incidents(state) == [1]
}

test "a player that gets away for five seconds can have another incident" {
  var state = State {}, bot = Bot {}
  (x, away, expected) = each((401, 5_000, 2), (400, 5_000, 1), (401, 4_999, 1))
  bot.report(edit state, :incident(:stuck), point(0))
  bot.report(edit state, :at, point(x), after: away)
  bot.report(edit state, :incident(:stuck), point(0))
  expect incidents(state) == [expected]
}

test "a player that jumps as it goes gets away once it's over two radii to the side" {
  var state = State {}, bot = Bot {}
  (x, expected) = each((401, 2), (400, 1))
  bot.report(edit state, :incident(:stuck), point(0))
  for z in [300, 0, 300, 0] { bot.report(edit state, :at, point(0, 0, z)) }

  bot.report(edit state, :incident(:stuck), point(x, 0, 300))
  expect incidents(state).size == expected
}

test "the same player can be stuck on one floor, and later on the next" {
  var state = State {}, bot = Bot {}
  bot.report(edit state, :incident(:stuck), point(0))
  bot.report(edit state, :at, point(0, 0, 300), after: 60_000)
  bot.report(edit state, :incident(:stuck), point(0, 0, 200))
  expect incidents(state) == [1]
  bot.walk(edit state, [0; 5], z: 201)
  bot.report(edit state, :incident(:stuck), point(0, 0, 201))
  expect incidents(state) == [1, 1]
}

test "reaching the next floor takes five seconds of reports from it, with no break" {
  var state = State {}, bot = Bot {}
  side = each(1, -1)
  (midway, gap, last, expected) = each(
    (300, 2_000, 1_000, 2),
    (300, 2_000, 999, 1),
    (300, 2_001, 1_000, 1),
    (200, 2_000, 1_000, 1),
    (-300, 2_000, 1_000, 1),
  )

  bot.report(edit state, :incident(:stuck), point(0))
  bot.report(edit state, :at, point(0, 0, side * 300), after: 60_000)
  bot.report(edit state, :at, point(0, 0, side * midway), after: gap)
  bot.report(edit state, :at, point(0, 0, side * 300), after: 2_000)
  bot.report(edit state, :incident(:stuck), point(0, 0, side * 300), after: last)
  expect incidents(state).size == expected
}

test "a player that walks to the next floor still needs five quiet seconds" {
  var state = State {}, bot = Bot {}
  bot.report(edit state, :incident(:stuck), point(0))
  for _ in 0..10 { bot.report(edit state, :incident(:stuck), point(0, 0, 300)) }

  expect incidents(state) == [1]
}

test "a spawn on the next floor counts at once, but only while the player stays there" {
  var state = State {}, bot = Bot {}
  (midway, z, expected) = each((300, 300, 2), (0, 300, 1), (300, -300, 1), (300, 0, 1))
  bot.report(edit state, :incident(:stuck), point(0))
  bot.report(edit state, :spawn, point(0, 0, 300))
  bot.report(edit state, :at, point(0, 0, midway))
  bot.report(edit state, :incident(:stuck), point(0, 0, z))
  expect incidents(state).size == expected
}

test "an incident over two radii up is new at once, unless the player has been jumping" {
  var state = State {}, bot = Bot {}
  (midway, seconds_there, expected) = each((0, 0, 2), (401, 0, 1), (401, 5, 2))
  bot.report(edit state, :incident(:stuck), point(0))
  bot.report(edit state, :at, point(0, 0, midway), after: 60_000)
  bot.report(edit state, :at, point(0))
  bot.walk(edit state, List.filled(seconds_there, 0), z: 401)
  bot.report(edit state, :incident(:stuck), point(0, 0, 401))
  expect incidents(state).size == expected
}

test "a spawn somewhere else, or a new build, ends the trouble at once" {
  var state = State {}, bot = Bot {}
  bot.report(edit state, :incident(:fell), point(0))
  bot.report(edit state, :spawn, point(1_000))
  bot.report(edit state, :incident(:fell), point(0))
  bot.restart(build: 2)
  bot.report(edit state, :incident(:fell), point(0))
  expect incidents(state) == [3]
}

test "trouble that's carried into a new run can end by that run's clock" {
  var state = State {}, bot = Bot {}
  bot.report(edit state, :incident(:stuck), point(0), after: 3_600_000)
  bot.restart(build: 1)
  bot.walk(edit state, [0, 500, 1_000, 1_500, 2_000, 2_500])
  bot.report(edit state, :incident(:stuck), point(3_000))
  expect incidents(state) == [1, 1]
}

test "a player that begins a new run in mid-fall is still one incident" {
  var state = State {}, bot = Bot {}
  for second in 0..300 {
    if second % 60 == 59 { bot.restart(build: 1) }
    bot.report(edit state, :incident(:fell), point(0, 0, second * -1_000))
  }

  expect incidents(state) == [1]
}

type Speed = Int where -5_000 <= it <= 5_000
type UnderFiveSeconds = Int where 0 <= it < 5_000

test "a player that's carried off is one incident, whenever it restarts" (
  moves: List<(Speed, Speed, UnderFiveSeconds, Bool)>,
) {
  var state = State {}, bot = Bot {}, at = point(401)
  for place in [point(0), at] { bot.report(edit state, :incident(:stuck), place) }
  for (x, z, pause, restarts) in moves {
    if restarts { bot.restart(build: 1) }
    at = point(at.x + x.abs(), 0, at.z + z)
    bot.report(edit state, :incident(:stuck), at, after: pause)
  }

  expect incidents(state) == [1]
}

type FallNews = position | fell_here | fell_at_the_top

test "a player that's falling is one incident, whenever it restarts" (
  seconds: List<(FallNews, Bool)>,
  drift: Speed,
) {
  var state = State {}, bot = Bot {}
  bot.report(edit state, :incident(:fell), point(0))
  bot.report(edit state, :at, point(drift, 0, -1_000))
  for i, (news, restarts) in seconds {
    if restarts { bot.restart(build: 1) }
    here = point((i + 2) * drift, 0, (i + 2) * -1_000)
    bot.report(edit state, if news is :fell_here { :incident(:fell) } else { :at }, here)
    if news is :fell_at_the_top { bot.report(edit state, :incident(:fell), point(0), after: 0) }
  }

  expect incidents(state) == [1]
}

test "a player that's stuck where its trouble began, and is restarted elsewhere, is fine at once" {
  var state = State {}, bot = Bot {}
  for x in [0, each(0, 1_000), 0] { bot.report(edit state, :incident(:stuck), point(x)) }
  bot.restart(build: 1)
  bot.report(edit state, :incident(:stuck), point(9_000))
  expect incidents(state) == [1, 1]
}
