import random
import ./playtest { Bot }
import ./routes { point }
import ./state { State }

// At a radius of 200, a tile is 2,400 wide.
fn untested(state: State, from: Point, to: Point, since: Build = 0) -> List<(Int, Int, Int, Int)> {
  region = region_between(from, to) else panic("an empty region")
  state.coverage.untested(region, since, 200).map(it => (it.from_x, it.from_y, it.to_x, it.to_y))
}

test "a world that nobody has visited is one area" {
  edge = 100_000_000
  expect untested(State {}, point(edge, -edge), point(-edge, edge)) == [(-edge, -edge, edge, edge)]
}

test "a path splits a region, and the larger part comes first" {
  var state = State {}, bot = Bot {}
  bot.walk(edit state, [0, 2_000, 4_000, 6_000], y: 100)
  expect untested(state, point(10, -1_000), point(7_000, 9_000))
    == [(10, 2_400, 7_000, 9_000), (10, -1_000, 7_000, 0)]
}

test "the ground that a teleport skips stays untested" {
  var state = State {}, bot = Bot {}
  bot.walk(edit state, [2_000, 5_000])
  expect untested(state, point(0, 0), point(7_200, 2_400)) == [(2_400, 0, 4_800, 2_400)]
}

test "a visit counts only for its floor, and for its build or an older one" {
  var state = State {}, bot = Bot { build: 7 }
  bot.walk(edit state, [100], z: 350)
  expect untested(state, point(0, 0, 350), point(9, 9, 350), since: 7).is_empty()
  expect untested(state, point(0, 0, 350), point(9, 9, 350), since: 8).size == 1
  expect untested(state, point(0, 0, 0), point(9, 9, 349)).size == 1
  expect untested(state, point(0, 0, 351), point(9, 9, 700)).size == 1
}

test "an incident tests its own tile, but a fall doesn't test the cave below" {
  var state = State {}, bot = Bot {}
  bot.report(edit state, :incident(:fell), point(100))
  bot.walk(edit state, [100], z: -1_000)
  expect untested(state, point(0, 0, 0), point(9, 9, 0)).is_empty()
  expect untested(state, point(0, 0, -2_000), point(9, 9, -500)).size == 1
}

type Square = Int where -3 <= it <= 2
type Floor = Int where -1 <= it <= 1

test "a square is in exactly one area if nobody has been there, and otherwise in none" (
  visits: List<(Square, Square, Floor, Bool)>,
) {
  var state = State {}
  for (x, y, floor, is_new) in visits {
    at = point(x * 2_400, y * 2_400 + 2_399, floor * 201)
    state.coverage.add_visit(at, if is_new { 2 } else { 1 }, 200)
  }

  areas = untested(state, point(-4_800, -4_800, -100), point(4_800, 4_800, 100), since: 2)
  for x in -3..=2 {
    for y in -3..=2 {
      is_untested = -2 <= x < 2 and -2 <= y < 2 and not visits.has((x, y, 0, true))
      holding = areas.count(((from_x, from_y, to_x, to_y)) => {
        from_x <= x * 2_400 < to_x and from_y <= y * 2_400 < to_y
      })

      expect holding == if is_untested { 1 } else { 0 }
    }
  }
}

// Returns a number within three steps of 0, which is often on a step or just beside one.
fn near_a_line(edit rng: random.Rng, step: Int) -> Int {
  (rng.below(6) - 3) * step + [-1, 0, 1, rng.below(step)][rng.below(4)]
}

fn near_a_corner(edit rng: random.Rng, width: Int, radius: Int) -> Point {
  point(near_a_line(edit rng, width), near_a_line(edit rng, width), near_a_line(edit rng, radius))
}

test "at any radius, the areas are the ground in a region that nobody has visited" (seed: u64) {
  var rng = random.new(seed), coverage = Coverage(), visits = List<(Point, Build)>()
  (radius, width) = [(10, 120), (11, 128), (200, 2_400), (10_000, 120_000)][rng.below(4)]
  for _ in 0..rng.below(80) {
    visits.push((near_a_corner(edit rng, width, radius), rng.below(3)))
  }

  for (at, build) in visits { coverage.add_visit(at, build, radius) }

  corner = near_a_corner(edit rng, width, radius)
  region = region_between(corner, near_a_corner(edit rng, width, radius)) else return
  Region { from, to } = region
  since = rng.below(3)
  areas = coverage.untested(region, since, radius)
  expect areas.map(area => -area.size()).is_sorted()
  expect areas.all(area => area.from_x < area.to_x and area.from_y < area.to_y)

  for _ in 0..100 {
    Point { x, y, .. } = near_a_corner(edit rng, width, radius)
    holding = areas.count(area => area.from_x <= x < area.to_x and area.from_y <= y < area.to_y)
    heights = visits.filter_map(((at, build)) => {
      is_here =
        at.x.floor_div(width) == x.floor_div(width) and at.y.floor_div(width) == y.floor_div(width)
      if is_here and build >= since { some(at.z) } else { none }
    })

    // Visits that are less than a radius apart in height may be taken together.
    if not (from.x <= x < to.x and from.y <= y < to.y) or heights.any(z => from.z <= z <= to.z) {
      expect holding == 0
    } else if heights.any(z => from.z - radius < z < to.z + radius) {
      expect holding <= 1
    } else {
      expect holding == 1
    }
  }
}
