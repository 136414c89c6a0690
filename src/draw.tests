// Helpers that draw random values, and random players, for tests.
import random
import ./playtest { Bot }
import ./routes { point }
import ./space { Point }
import ./state { State }

pub fn pick(edit rng: random.Rng, choices: [Int]) -> Int { choices[rng.below(choices.size)] }

// Returns a number from -limit to limit.
pub fn draw_within(edit rng: random.Rng, limit: Int) -> Int { rng.below(2 * limit + 1) - limit }

// Returns a point in a box around the origin, which has this corner.
pub fn draw_in_box(edit rng: random.Rng, corner: Point) -> Point {
  Point { x, y, z } = corner
  point(draw_within(edit rng, x), draw_within(edit rng, y), draw_within(edit rng, z))
}

pub fn draw_point(edit rng: random.Rng, limit: Int) -> Point {
  draw_in_box(edit rng, point(limit, limit, limit))
}

// Walks along the x axis, falls anywhere in the spot at the origin, perhaps lands on a lower floor,
// and reports the fall in time.
pub fn walk_and_fall(edit state: State, seed: u64) {
  var rng = random.new(seed), bot = Bot { build: 2 }
  period = pick(edit rng, [100, 500, 1_000, 2_000])
  speed = 300 + rng.below(700)
  edge = rng.below(401) - 200
  depth = pick(edit rng, [201, 300, 1_500, 100_000])
  delay = [0, 5_000, rng.below(5_000)][rng.below(3)]

  // The fall begins at time 0.
  var time = -2_000 - rng.below(2) * rng.below(period)
  bot.report(edit state, :spawn, point(edge + time * speed / 1_000))
  while time + period <= delay {
    time += period
    z = -min(max(time, 0).pow(2) / 5_000, depth)
    bot.report(edit state, :at, point(edge + time * speed / 1_000, 0, z), after: period)
  }

  bot.report(edit state, :incident(:fell), point(edge), after: delay - time)
}
