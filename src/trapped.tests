// A trapped player may climb between floors, and has one incident on each.
import random
import ./draw { pick }
import ./playtest { Bot, incidents }
import ./routes { point }
import ./space { Point }
import ./state { State }

// The wait is long enough to reach the next floor, or to get away.
fn wait_and_stick(edit state: State, edit bot: Bot, at: Point) {
  for _ in 0..5 { bot.report(edit state, :at, at) }

  bot.report(edit state, :incident(:stuck), at)
}

test "a trapped player counts once on each of four floors, and again once it has got away" (
  seed: u64,
) {
  var rng = random.new(seed), state = State {}, bot = Bot {}, lowest = 0, highest = 0
  height = pick(edit rng, [201, 250, 400])
  wait_and_stick(edit state, edit bot, point(0))
  for _ in 0..12 {
    spare = if highest - lowest < 3 { 1 } else { 0 }
    floor = lowest - spare + rng.below(highest - lowest + 1 + 2 * spare)
    z = floor * height
    match rng.below(4) {
      0 => bot.report(edit state, :spawn, point(0, 0, z))
      1 => bot.restart(build: 1)
      else => {}
    }

    x = if lowest <= floor <= highest { pick(edit rng, [0, 250, 400]) } else { 0 }
    wait_and_stick(edit state, edit bot, point(x, 0, z))
    lowest = min(lowest, floor)
    highest = max(highest, floor)

    // It jumps after a rest, and says that it's stuck in mid-air.
    bot.walk(edit state, [0; 6], z: z)
    bot.report(edit state, :incident(:stuck), point(0, 0, z + rng.below(401)))
    bot.walk(edit state, [0], z: z)
    expect incidents(state) == List.filled(highest - lowest + 1, 1)
  }

  if rng.below(2) == 0 {
    bot.report(edit state, :spawn, point(401))
  } else {
    bot.walk(edit state, [401; 6])
  }

  for floor in lowest..=highest {
    wait_and_stick(edit state, edit bot, point(0, 0, floor * height))
  }

  expect incidents(state) == List.filled(highest - lowest + 1, 2)
}

// Returns a player that was stuck on a pit's floor, at the origin, and then on a ledge.
fn on_ledge(ledge: Point) -> (State, Bot) {
  var state = State {}, bot = Bot {}
  for at in [point(0), ledge] { wait_and_stick(edit state, edit bot, at) }

  (state, bot)
}

test "an incident is an earlier one again just within two radii, and one in height" {
  var (state, bot) = on_ledge(point(300, 0, 250))
  (at, expected) =
    each((point(400), 2), (point(401), 3), (point(0, 0, -200), 2), (point(0, 0, -201), 3))
  if each(false, true) { wait_and_stick(edit state, edit bot, point(0)) }
  if each(false, true) {
    bot.report(edit state, :spawn, at)
    bot.report(edit state, :incident(:stuck), at)
  } else {
    wait_and_stick(edit state, edit bot, at)
  }

  expect incidents(state).sum() == expected
}

test "a trapped player gets away only when it's over two radii from all of its incidents" {
  var (state, bot) = on_ledge(point(0, 0, 250))
  (z, expected) = each((-400, 1), (-401, 2), (650, 1), (651, 2))
  if each(false, true) {
    bot.report(edit state, :spawn, point(0, 0, z))
  } else {
    bot.walk(edit state, [0; 6], z: z)
  }

  wait_and_stick(edit state, edit bot, point(0))
  expect incidents(state) == [expected, 1]
}

test "a trapped player that's thrown clear, and is back in under five seconds, hasn't got away" {
  var (state, bot) = on_ledge(point(0, 0, 250))
  (after, expected) = each((4_999, 1), (5_000, 2))
  bot.report(edit state, :at, point(900), after)
  wait_and_stick(edit state, edit bot, point(0))
  expect incidents(state) == [expected, 1]
}

test "a trapped player counts again on each floor in a new build" {
  var (state, bot) = on_ledge(point(0, 0, 250))
  bot.restart(build: 2)
  for z in [250, 0, 250, 0] { wait_and_stick(edit state, edit bot, point(0, 0, z)) }

  expect incidents(state) == [2, 2]
}

test "a fifth floor pushes out the one that the player left longest ago" {
  var state = State {}, bot = Bot {}
  for z in [0, 250, 500, 750, 0, 1_000, 750, 500, 0, 250] {
    wait_and_stick(edit state, edit bot, point(0, 0, z))
  }

  expect incidents(state) == [1, 2, 1, 1, 1]
}
