// Players jump as they run, and go downhill. Neither should be taken for falling.
import random
import ./datagram { Event, IncidentKind }
import ./draw { pick }
import ./playtest { Bot, incidents }
import ./routes { jump_height, point }
import ./state { State }

test "a player that walks off downhill gets away, unless it drops five meters a second" {
  var state = State {}, bot = Bot {}
  (drop, expected) = each((-500, 2), (50, 2), (499, 2), (500, 1))
  bot.report(edit state, :incident(:stuck), point(0))
  for second in 1..10 {
    bot.report(edit state, :at, point(second * 300, 0, -second * drop))
  }

  bot.report(edit state, :incident(:stuck), point(3_000, 0, -9 * drop))
  expect incidents(state).size == expected
}

test "a player that jumps as it runs off gets away as soon as one that doesn't" (seed: u64) {
  var rng = random.new(seed)
  radius = pick(edit rng, [50, 200, 500])
  period = pick(edit rng, [20, 100, 250, 1_000, 2_000])
  (peak, rest) = (30 + rng.below(171), pick(edit rng, [0, 300, 3_000]))
  climb = pick(edit rng, [0, -400, rng.below(801) - 400])  // centimeters a second
  first: Event = :incident(IncidentKind.all[rng.below(3)])
  next: Event = :incident(IncidentKind.all[rng.below(3)])

  var state = State { radius }, bot = Bot {}, time = 0
  bot.report(edit state, first, point(0))
  end = 5_000 + pick(edit rng, [0, rng.below(10_000)])
  while time < end {
    after = min(period, end - time)
    time += after
    z = climb * time / 1_000 + jump_height(time, peak, rest)
    bot.report(edit state, if time == end { next } else { :at }, point(time / 2, 0, z), after)
    trouble = state.players.get("ann")?.condition.trouble
    expect (trouble is none) == (5_000 <= time < end)
  }

  expect incidents(state) == [1, 1]
}

test "a player that hops down a slope of just under five meters a second gets away" {
  var state = State {}, bot = Bot {}
  period = each(250, 1_000, 2_000)
  bot.report(edit state, :incident(:stuck), point(0))
  for i in 1..=24 {
    z = -499 * i * period / 1_000 + i % 2 * 150
    event: Event = if i == 24 { :incident(:stuck) } else { :at }
    bot.report(edit state, event, point(i * period / 2, 0, z), after: period)
  }

  expect incidents(state) == [1, 1]
}

test "a player that falls on is one incident, at any speed, and if its position is slow to change" (
  seed: u64,
) {
  var rng = random.new(seed), state = State {}, bot = Bot {}
  period = pick(edit rng, [20, 100, 250, 1_000, 2_000])
  (speed, repeats) = [(500, 1), (500 + rng.below(5_000), 1), (1_000, 2)][rng.below(3)]
  drift = rng.below(500)
  bot.report(edit state, :incident(IncidentKind.all[rng.below(3)]), point(0))
  for i in 1..=20_000 / period {
    time = i.round_up(repeats) * period
    here = point(drift * time / 1_000, 0, -speed * time / 1_000)
    bot.report(edit state, :at, here, after: period)
    if i * period % 10_000 == 0 { bot.report(edit state, :incident(:fell), here, after: 0) }
  }

  expect incidents(state) == [1]
}
