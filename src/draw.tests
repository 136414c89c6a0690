// Helpers that draw random values for tests.
import random
import ./routes { point }
import ./space { Point }

pub fn pick(edit rng: random.Rng, choices: [Int]) -> Int { choices[rng.below(choices.size)] }

// Returns a number from -limit to limit.
pub fn draw_within(edit rng: random.Rng, limit: Int) -> Int { rng.below(2 * limit + 1) - limit }

// Returns a point in a box around the origin, which has this corner.
pub fn draw_in_box(edit rng: random.Rng, corner: Point) -> Point {
  Point { x, y, z } = corner
  point(draw_within(edit rng, x), draw_within(edit rng, y), draw_within(edit rng, z))
}

pub fn draw_point(edit rng: random.Rng, limit: Int) -> Point {
  draw_in_box(edit rng, point(limit, limit, limit))
}
