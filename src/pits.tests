// A trapped player may climb between floors, and has one incident on each.
import random
import ./playtest { Bot, incidents, point }
import ./space { Point }
import ./state { State }

// The wait is long enough to reach the next floor, or to get away.
fn wait_and_stick(edit state: State, edit bot: Bot, at: Point) {
  for _ in 0..5 { bot.report(edit state, :at, at) }

  bot.report(edit state, :incident(:stuck), at)
}

test "a trapped player counts once on each of four floors, and again once it has got away" (
  seed: u64,
) {
  var rng = random.new(seed), state = State {}, bot = Bot {}, lowest = 0, highest = 0
  height = [201, 250, 400][rng.below(3)]
  wait_and_stick(edit state, edit bot, point(0))
  for _ in 0..12 {
    spare = if highest - lowest < 3 { 1 } else { 0 }
    floor = lowest - spare + rng.below(highest - lowest + 1 + 2 * spare)
    z = floor * height
    match rng.below(4) {
      0 => bot.report(edit state, :spawn, point(0, 0, z))
      1 => bot.restart(build: 1)
      else => {}
    }

    x = if lowest <= floor <= highest { [0, 250, 400][rng.below(3)] } else { 0 }
    wait_and_stick(edit state, edit bot, point(x, 0, z))
    lowest = min(lowest, floor)
    highest = max(highest, floor)

    // It jumps after a rest, and says that it's stuck in mid-air.
    bot.walk(edit state, [0; 6], z: z)
    bot.report(edit state, :incident(:stuck), point(0, 0, z + rng.below(401)))
    bot.walk(edit state, [0], z: z)
    expect incidents(state) == List.filled(highest - lowest + 1, 1)
  }

  if rng.below(2) == 0 {
    bot.report(edit state, :spawn, point(401))
  } else {
    bot.walk(edit state, [401; 6])
  }

  for floor in lowest..=highest {
    wait_and_stick(edit state, edit bot, point(0, 0, floor * height))
  }

  expect incidents(state) == List.filled(highest - lowest + 1, 2)
}
