// A player that has fallen may stay down for a long time, and go on reporting its fall.
import random
import ./datagram { IncidentKind }
import ./draw { pick }
import ./playtest { Bot, incidents }
import ./routes { point }
import ./state { State }

fn report_fall(edit state: State, edit bot: Bot, z: Int = 0) {
  bot.report(edit state, :incident(:fell), point(0, 0, z))
}

type WayOut = climbs | is_spawned | new_build

test "whatever a player does in a hole, its fall counts once, and again once it's out" (seed: u64) {
  var rng = random.new(seed), state = State {}, bot = Bot {}, x = 0
  depth = pick(edit rng, [101, 150, 300, 500, 5_000])
  report_fall(edit state, edit bot)
  for _ in 0..20 {
    match rng.below(4) {
      0 => x = rng.below(4_000) - 2_000
      1 => bot.restart(build: 1)
      2 => bot.walk(edit state, [x], z: rng.below(depth - 100) - depth)
      else => {}
    }

    bot.walk(edit state, List.filled(1 + rng.below(15), x), z: -depth)
    report_fall(edit state, edit bot)
  }

  expect incidents(state) == [1]
  match WayOut.all[rng.below(3)] {
    :climbs => bot.walk(edit state, [-900; 7], z: rng.below(200) - 100)
    :is_spawned => bot.report(edit state, :spawn, point(-900, 0, -depth))
    :new_build => bot.restart(build: 2)
  }

  // This one is reported from the bottom.
  bot.walk(edit state, [0], z: -depth)
  report_fall(edit state, edit bot)
  expect incidents(state) == [2]
}

test "a player that has trouble at the bottom, and repeats that and its fall, counts once at each" {
  var state = State {}, bot = Bot {}
  (depth, kind) = (each(300, 500, 5_000), each(IncidentKind.stuck, IncidentKind.fell))
  report_fall(edit state, edit bot)
  for _ in 0..20 {
    bot.walk(edit state, [0; 7], z: -depth)
    bot.report(edit state, :incident(kind), point(0, 0, -depth))
    bot.walk(edit state, [0; 7], z: -depth)
    report_fall(edit state, edit bot)
  }

  expect incidents(state) == [1, 1]
}

test "a fall from where the player was stuck is that incident again, however often it's repeated" {
  var state = State {}, bot = Bot {}
  bot.report(edit state, :incident(:stuck), point(0))
  for _ in 0..5 {
    report_fall(edit state, edit bot)
    bot.walk(edit state, [0; 9], z: -500)
  }

  expect incidents(state) == [1]
}

test "a fall that's reported before the way down isn't forgotten at the top" {
  var state = State {}, bot = Bot {}
  report_fall(edit state, edit bot)
  for z in [15, -5] { bot.report(edit state, :at, point(50, 0, z), after: 100) }
  bot.walk(edit state, [0; 9], z: -500)
  report_fall(edit state, edit bot)
  expect incidents(state) == [1]
}

test "a player is back up within half a radius, even straight from trouble at the bottom" {
  var state = State {}, bot = Bot {}
  (z, expected) = each((-100, 2), (-101, 1))
  report_fall(edit state, edit bot)
  bot.walk(edit state, [0; 7], z: -900)
  if each(false, true) { bot.report(edit state, :incident(:stuck), point(0, 0, -900)) }
  bot.walk(edit state, [0; 5], z: -900)
  bot.walk(edit state, [0], z: z)
  report_fall(edit state, edit bot)
  expect incidents(state)[0] == expected
}

test "a player that's down a hole can fall somewhere else, and crosses spots down there" {
  var state = State {}, bot = Bot {}, finder = Bot { name: "finder" }
  finder.report(edit state, :incident(:stuck), point(4_000, 0, -500))
  report_fall(edit state, edit bot)
  bot.walk(edit state, List.filled_by(20, i => i * 400), z: -500)
  expect playtest.tally(state, spot: 1, build: 1).clean == 1
  (x, expected) = each((200, 2), (201, 3))
  bot.report(edit state, :incident(:fell), point(x))
  expect incidents(state).sum() == expected
}

test "only a player's last four falls are remembered" {
  var state = State {}, bot = Bot {}
  for i in 0..5 {
    at = point(5_000 * i, 0, -1_000 * i)
    bot.report(edit state, :incident(:fell), at, after: if i == 0 { 0 } else { 10_000 })
  }

  (repeat, first_count) = each((point(5_000, 0, -1_000), 1), (point(0), 2))
  bot.report(edit state, :incident(:fell), repeat, after: 20_000)
  expect incidents(state) == [first_count, 1, 1, 1, 1]
}
