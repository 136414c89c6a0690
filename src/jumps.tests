// Players jump as they run, and when they're stuck. Neither should change what's made of them.
import random
import ./datagram { Event, IncidentKind }
import ./playtest { Bot, incidents, point }
import ./state { State }

fn pick(edit rng: random.Rng, choices: [Int]) -> Int { choices[rng.below(choices.size)] }

// Returns the height of a player that takes off at time 0, and again `rest` ms after each landing.
fn jump_height(time: Int, peak: Int, rest: Int) -> Int {
  in_air = (8_163 * peak).isqrt()  // under ordinary gravity
  phase = time % (in_air + rest)
  max(4 * peak * phase * (in_air - phase) / (in_air * in_air), 0)
}

test "a player that jumps as it runs off gets away as soon as one that doesn't" (seed: u64) {
  var rng = random.new(seed)
  radius = pick(edit rng, [50, 200, 500])
  period = pick(edit rng, [20, 100, 250, 1_000, 2_000])
  (peak, rest) = (30 + rng.below(171), pick(edit rng, [0, 300, 3_000]))
  climb = pick(edit rng, [0, -400, rng.below(801) - 400])  // centimeters a second
  first: Event = :incident(IncidentKind.all[rng.below(3)])
  next: Event = :incident(IncidentKind.all[rng.below(3)])

  var state = State { radius }, bot = Bot {}, time = 0
  bot.report(edit state, first, point(0))
  end = 5_000 + pick(edit rng, [0, rng.below(10_000)])
  while time < end {
    after = min(period, end - time)
    time += after
    z = climb * time / 1_000 + jump_height(time, peak, rest)
    bot.report(edit state, if time == end { next } else { :at }, point(time / 2, 0, z), after)
    trouble = state.players.get("ann")?.condition.trouble
    expect (trouble is none) == (5_000 <= time < end)
  }

  expect incidents(state) == [1, 1]
}

test "a player that hops down a slope of just under five meters a second gets away" {
  var state = State {}, bot = Bot {}
  period = each(250, 1_000, 2_000)
  bot.report(edit state, :incident(:stuck), point(0))
  for i in 1..=24 {
    z = -499 * i * period / 1_000 + i % 2 * 150
    event: Event = if i == 24 { :incident(:stuck) } else { :at }
    bot.report(edit state, event, point(i * period / 2, 0, z), after: period)
  }

  expect incidents(state) == [1, 1]
}

test "a player that falls on is one incident, at any speed, and if its position is slow to change" (
  seed: u64,
) {
  var rng = random.new(seed), state = State {}, bot = Bot {}
  period = pick(edit rng, [20, 100, 250, 1_000, 2_000])
  (speed, repeats) = [(500, 1), (500 + rng.below(5_000), 1), (1_000, 2)][rng.below(3)]
  drift = rng.below(500)
  bot.report(edit state, :incident(IncidentKind.all[rng.below(3)]), point(0))
  for i in 1..=20_000 / period {
    time = i.round_up(repeats) * period
    here = point(drift * time / 1_000, 0, -speed * time / 1_000)
    bot.report(edit state, :at, here, after: period)
    if i * period % 10_000 == 0 { bot.report(edit state, :incident(:fell), here, after: 0) }
  }

  expect incidents(state) == [1]
}
