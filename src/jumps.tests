// Players jump as they run, and when they're stuck. Neither should change what's made of them.
import random
import ./approach { Approach }
import ./datagram { Event, IncidentKind }
import ./draw { pick }
import ./playtest { Bot, incidents }
import ./replay
import ./routes { point }
import ./space { Point }
import ./state { State }
import ./stride { Stride }

// Returns the height of a player that takes off at time 0, and again `rest` ms after each landing.
fn jump_height(time: Int, peak: Int, rest: Int) -> Int {
  in_air = (8_163 * peak).isqrt()  // under ordinary gravity
  phase = time % (in_air + rest)
  max(4 * peak * phase * (in_air - phase) / (in_air * in_air), 0)
}

test "a player that jumps as it runs off gets away as soon as one that doesn't" (seed: u64) {
  var rng = random.new(seed)
  radius = pick(edit rng, [50, 200, 500])
  period = pick(edit rng, [20, 100, 250, 1_000, 2_000])
  (peak, rest) = (30 + rng.below(171), pick(edit rng, [0, 300, 3_000]))
  climb = pick(edit rng, [0, -400, rng.below(801) - 400])  // centimeters a second
  first: Event = :incident(IncidentKind.all[rng.below(3)])
  next: Event = :incident(IncidentKind.all[rng.below(3)])

  var state = State { radius }, bot = Bot {}, time = 0
  bot.report(edit state, first, point(0))
  end = 5_000 + pick(edit rng, [0, rng.below(10_000)])
  while time < end {
    after = min(period, end - time)
    time += after
    z = climb * time / 1_000 + jump_height(time, peak, rest)
    bot.report(edit state, if time == end { next } else { :at }, point(time / 2, 0, z), after)
    trouble = state.players.get("ann")?.condition.trouble
    expect (trouble is none) == (5_000 <= time < end)
  }

  expect incidents(state) == [1, 1]
}

test "a player that hops down a slope of just under five meters a second gets away" {
  var state = State {}, bot = Bot {}
  period = each(250, 1_000, 2_000)
  bot.report(edit state, :incident(:stuck), point(0))
  for i in 1..=24 {
    z = -499 * i * period / 1_000 + i % 2 * 150
    event: Event = if i == 24 { :incident(:stuck) } else { :at }
    bot.report(edit state, event, point(i * period / 2, 0, z), after: period)
  }

  expect incidents(state) == [1, 1]
}

test "a player that falls on is one incident, at any speed, and if its position is slow to change" (
  seed: u64,
) {
  var rng = random.new(seed), state = State {}, bot = Bot {}
  period = pick(edit rng, [20, 100, 250, 1_000, 2_000])
  (speed, repeats) = [(500, 1), (500 + rng.below(5_000), 1), (1_000, 2)][rng.below(3)]
  drift = rng.below(500)
  bot.report(edit state, :incident(IncidentKind.all[rng.below(3)]), point(0))
  for i in 1..=20_000 / period {
    time = i.round_up(repeats) * period
    here = point(drift * time / 1_000, 0, -speed * time / 1_000)
    bot.report(edit state, :at, here, after: period)
    if i * period % 10_000 == 0 { bot.report(edit state, :incident(:fell), here, after: 0) }
  }

  expect incidents(state) == [1]
}

fn approach(state: State) -> Approach {
  state.spots.symptoms.get(1)?.approach else panic("no spot")
}

fn lead_up(state: State) -> List<Point> { approach(state).lead_up.map(step => step.point) }

test "on rolling ground, jumps on the spot leave the way there and its final leg" (seed: u64) {
  var rng = random.new(seed), state = State {}, bot = Bot {}
  period = pick(edit rng, [50, 100, 250, 500, 1_000])
  (speed, slope, phase) = (300 + rng.below(400), rng.below(61) - 30, F64(rng.below(7)))
  (peak, rest) = (pick(edit rng, [60, 120, 200, 600]), pick(edit rng, [0, 300, 3_000]))

  // It stops at the origin, perhaps between two reports, and jumps at once.
  var time = -1_000 * (4 + rng.below(3)) - pick(edit rng, [0, rng.below(period)])
  while time + period <= 0 {
    time += period
    x = time * speed / 1_000
    swell = 40.0 * ((F64(x) / 500.0 + phase).sin() - phase.sin())
    z = x * slope / 100 + swell.to_int_clamped(-80, 80)
    bot.report(edit state, :at, point(x, 0, z), after: period)
  }

  var if_still = copy state, twin = copy bot
  twin.report(edit if_still, :incident(:stuck), point(0))

  end = pick(edit rng, [1, 2, 20, 200]) * ((8_163 * peak).isqrt() + rest)
  sway = pick(edit rng, [0, 15])
  while time + period < end {
    time += period
    z = jump_height(time, peak, rest)
    bot.report(edit state, :at, point(0, rng.below(2 * sway + 1) - sway, z), after: period)
  }

  bot.report(edit state, :incident(:stuck), point(0))

  way = lead_up(if_still)
  expect lead_up(state).filter(step => step.x < 0) == way.filter(step => step.x < 0)
  expect lead_up(state).all(step => step.x < 0 or step.z <= 100)
  ground = Stride { from: way[way.size - 2], to: point(0) }
  expect replay.repeats(ground, approach(state), 200)
}

test "a climb up or down still shows, with any jumps before and after it left out" {
  var state = State {}, bot = Bot {}
  (slope, rung, jumps) = (each(-100, 0, 100), each(150, -150, -500), each(0, 1, 40))
  way = [point(-900, 0, -2 * slope), point(-450, 0, -slope)]
    + List.filled_by(5, i => point(0, 0, i * rung))
  for at, step in way {
    bot.report(edit state, :at, step)
    if at is 2 | 6 {
      for _ in 0..jumps {
        for z in [120, 0] {
          bot.report(edit state, :at, point(0, 0, step.z + z), after: 500)
        }
      }
    }
  }

  bot.report(edit state, :incident(:stuck), way[6])
  expect lead_up(state) == way
}

test "jumps on the spot before a fall are left out, and jumps on the run aren't" {
  var state = State {}, bot = Bot {}
  way: List<Point> = [point(-900), point(-675, 0, 120), point(-450), point(0)]
  for step in way + [point(0, 0, 120), point(0), point(0, 0, 120), point(0, 0, -300)] {
    bot.report(edit state, :at, step, after: 500)
  }

  bot.report(edit state, :incident(:fell), point(0))
  expect lead_up(state) == way
}

test "a jump is left out even if the player sways on the way down" {
  var state = State {}, bot = Bot {}
  way: List<Point> = [point(-450), point(-19, 42)]
  for step in way + [point(32, 33, 169), point(-12, -31, 105), point(35, -11)] {
    bot.report(edit state, :at, step, after: 400)
  }

  bot.report(edit state, :incident(:stuck), point(0))
  expect lead_up(state) == way
}
