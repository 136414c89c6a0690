// Approaches as a designer gets them, and so the trail, where a fall began, and jumps.
import random
import ./draw { pick, walk_and_fall }
import ./playtest { Bot }
import ./replay
import ./routes { jump_height, point }
import ./space { Point }
import ./state { State }
import ./stride { Stride }

type OnFloor = Int where -200 <= it <= 200
type Bumps = List<OnFloor> where 1 <= it.size < 32

fn symptoms(state: State) -> Symptoms { state.spots.symptoms.get(1) else panic("no spot") }

fn lead_up(state: State) -> List<Point> { symptoms(state).approach.lead_up.map(step => step.point) }

fn come_and_fall(edit state: State, name: Str, build: Build, way: [Int]) {
  var bot = Bot { name, build }
  bot.walk(edit state, way)
  bot.report(edit state, :incident(:fell), point(0))
}

// Returns where a player is at each report of a way that ends at the origin, at time 0, or just
// before. The ground slopes and rolls, and the way turns a corner.
fn draw_way(edit rng: random.Rng, period: Int, speed: Int) -> List<(Int, Point)> {
  (slope, swell) = (pick(edit rng, [0, rng.below(51) - 25]), F64(pick(edit rng, [0, 60])))
  (corner, side) = (-speed * (2 + rng.below(3)), pick(edit rng, [-1, 0, 1]))
  last = -pick(edit rng, [0, 40 + rng.below(period - 79)])
  count = 2 + rng.below(60)
  List.filled_by(count, i => {
    time = last - (count - 1 - i) * period
    along = time * speed / 1_000
    z = along * slope / 100 + (swell * (F64(along) / 500.0).sin()).to_int_clamped(-60, 60)
    before_corner = if side == 0 { 0 } else { min(along - corner, 0) }
    (time, point(along - before_corner, side * before_corner, z))
  })
}

test "an approach is the way from the last spawn, however long the player then stood still" {
  var state = State {}, bot = Bot {}
  bot.walk(edit state, [9_000, 9_500])
  bot.report(edit state, :spawn, point(-900))
  bot.walk(edit state, [-600, -300])
  for _ in 0..100 { bot.walk(edit state, [0, 20]) }

  bot.report(edit state, :incident(:stuck), point(10))
  expect lead_up(state).map(step => step.x) == [-900, -600, -300, 0]
}

test "a long approach keeps its last 32 waypoints" {
  var state = State {}, bot = Bot {}
  bot.walk(edit state, List.filled_by(100, i => i * 500))
  bot.report(edit state, :incident(:stuck), point(50_000))
  expect lead_up(state).map(step => step.x) == List.filled_by(32, i => (68 + i) * 500)
}

test "a spot keeps the longest approach from the newest build that has one" {
  var state = State {}
  come_and_fall(edit state, "short", build: 2, way: [300])
  come_and_fall(edit state, "long", build: 2, way: [600, 300])
  come_and_fall(edit state, "old", build: 1, way: [900, 600, 300])
  come_and_fall(edit state, "none", build: 3, way: [])
  expect symptoms(state).approach.player == "long"
  come_and_fall(edit state, "new", build: 3, way: [-300])
  expect symptoms(state).approach.player == "new"
  expect symptoms(state).kinds == [:fell]
}

test "waypoints are over half a radius and at least 250 ms apart" {
  var state = State {}, bot = Bot {}
  (x, after, expected) = each((101, 250, 2), (100, 250, 1), (101, 249, 1))
  bot.report(edit state, :spawn, point(0))
  bot.report(edit state, :at, point(x), after)
  bot.report(edit state, :incident(:stuck), point(500))
  expect lead_up(state).size == expected
}

// **Falls.** One may be reported five seconds late, and until then the way down looks like any
// other travel.

test "a fall that's reported late keeps the way there, and not the way down" {
  var state = State {}, bot = Bot {}
  for x in [-900, -600, -300] { bot.report(edit state, :at, point(x, 0, x)) }

  for tick in 1..100 {
    bot.report(edit state, :at, point(0, 0, -400 - tick * 200), after: 50)
  }

  bot.report(edit state, :incident(:fell), point(0), after: 0)
  expect lead_up(state).map(step => step.x) == [-900, -600, -300]
}

test "the way to a fall loses a descent only if it has reached where the fall began" {
  var state = State {}, bot = Bot {}
  (first, x, second, expected) =
    each((0, -300, -100, 2), (100, -300, 0, 2), (-100, -300, -100, 2), (0, 0, -100, 1))
  bot.report(edit state, :spawn, point(-600, 0, first))
  bot.report(edit state, :at, point(x, 0, second))
  bot.report(edit state, :incident(:fell), point(0))
  expect lead_up(state).size == expected
}

test "the approach to a fall leaves out the cave where the player landed" {
  var state = State {}, bot = Bot {}
  bot.walk(edit state, [-900, -450, 0])
  bot.walk(edit state, [50], z: -490)
  bot.walk(edit state, [100, 500], z: -1_500)
  bot.report(edit state, :incident(:fell), point(0))
  expect lead_up(state) == [point(-900), point(-450), point(0)]
}

test "the approach to a fall that's reported in time is just the way there" (seed: u64) {
  var state = State {}
  walk_and_fall(edit state, seed)
  trail = state.players.get("ann")?.trail else panic("no player")
  way = trail.waypoints.map(waypoint => waypoint.point)
  expect not lead_up(state).is_empty()
  edge = state.spots.places.get(1)?.center else panic("no spot")
  if way.find_where(step => step.z < 0 or step.x > edge.x) is some(first_after) {
    expect lead_up(state) == way[..first_after]
  }
}

test "a climb to a fall is kept, and so is a descent that was too long ago to be the fall" {
  var state = State {}, bot = Bot {}
  heights = [0, -900, -800, -700, -600, -500, -400]
  for i, z in heights { bot.walk(edit state, [(i - 7) * 300], z: z) }
  bot.report(edit state, :incident(:fell), point(0))
  expect lead_up(state).map(step => step.z) == heights
}

test "the approach to a fall keeps a dip on the way there, however deep" {
  var state = State {}, bot = Bot { name: "bo" }
  (first, second) = each((-100, -50), (-200, -200), (-201, -201), (-400, -400))
  way = [point(-1_250, 100), point(-800, 100, first), point(-350, 100, second)]
  bot.report(edit state, :spawn, way[0])
  for step in way[1..] { bot.report(edit state, :at, step) }

  bot.report(edit state, :incident(:fell), point(100, 100))
  expect lead_up(state) == way
}

test "the approach to a fall keeps all of a way there on its own floor, however uneven" (
  bumps: Bumps,
) {
  var state = State {}, bot = Bot {}
  way = List.filled_by(bumps.size, i => point((i + 1 - bumps.size) * 450, 0, bumps[i]))
  for step in way { bot.report(edit state, :at, step) }

  bot.report(edit state, :incident(:fell), point(450))
  expect lead_up(state) == way
}

test "the approach to a fall that's reported in time is what it was when the fall began" (
  seed: u64,
) {
  var rng = random.new(seed), state = State {}, bot = Bot {}
  (period, speed) = (pick(edit rng, [100, 250, 500, 1_000, 2_000]), 300 + rng.below(400))
  way = draw_way(edit rng, period, speed)
  for (_, at) in way { bot.report(edit state, :at, at, after: period) }

  var time = way[way.size - 1].0, if_stuck = copy state, twin = copy bot
  twin.report(edit if_stuck, :incident(:stuck), point(0), after: -time)

  // It may begin on the way up. Once it has been seen to land, it stays, goes on or comes back.
  (rise, depth) = (pick(edit rng, [0, rng.below(500)]), pick(edit rng, [120, 200, 500, 100_000]))
  (delay, onward) = (pick(edit rng, [0, 5_000, rng.below(5_000)]), pick(edit rng, [-1, 0, 1]))

  // Coming back at about the height of the way in, it could as well have fallen on the way back.
  if onward == -1 and way[way.size - 1].1.z < 100 - depth { return }

  var here = point(0)
  while time + period <= delay {
    time += period
    here = if here.z == -depth {
      point(here.x + onward * period * speed / 1_000, 0, -depth)
    } else {
      point(time * speed / 1_000, 0, max(rise * time / 1_000 - time * time / 2_040, -depth))
    }

    bot.report(edit state, :at, here, after: period)
  }

  bot.report(edit state, :incident(:fell), point(0), after: delay - time)
  expect lead_up(state) == lead_up(if_stuck)
}

test "a player that passes a place, turns back and falls there keeps both ways" {
  var state = State {}, bot = Bot {}
  way = [-900, -450, 0, 450, 900, 450]
  bot.walk(edit state, way, y: each(0, 50))
  if each(false, true) { bot.walk(edit state, [-100], z: -150) }
  bot.report(edit state, :incident(:fell), point(0), after: 500)
  expect lead_up(state).map(step => step.x) == way
}

test "a fall from the top of a ladder keeps the climb" {
  var state = State {}, bot = Bot {}
  bot.walk(edit state, [-450])
  for z in [0, 150, 300, 450, 600, 110, -900] { bot.walk(edit state, [0], z: z) }
  bot.report(edit state, :incident(:fell), point(0, 0, 600))
  expect lead_up(state).map(step => step.z) == [0, 0, 150, 300, 450, 600]
}

test "a fall that's reported too late still leaves out a way that has only gone down" {
  var state = State {}, bot = Bot {}
  bot.walk(edit state, [-900, -450])
  for second in 1..10 { bot.walk(edit state, [50], z: -second * 1_000) }
  bot.report(edit state, :incident(:fell), point(0))
  expect lead_up(state) == [point(-900), point(-450)]
}

test "a player that passes under its fall both ways, at one height, fell where that fits best" {
  var state = State {}, bot = Bot {}
  way = [point(-1_489, 0, -312), point(-601, 0, -126), point(286, 0, -120), point(-602, 0, -120)]
  for at in way { bot.report(edit state, :at, at, after: 2_000) }
  bot.report(edit state, :incident(:fell), point(0))
  expect lead_up(state) == way[..3]
}

test "a fall is counted just after a teleport across the world that wasn't reported" {
  var state = State {}, bot = Bot {}
  edge = 100_000_000
  for at in [point(-edge, -edge, edge), point(edge, edge, -edge)] {
    bot.report(edit state, :at, at)
  }

  bot.report(edit state, :incident(:fell), point(edge - 450, edge, -edge))
  expect playtest.incidents(state) == [1]
}

// **Jumps.** Players make them as they run, and when they're stuck.

test "on rolling ground, jumps on the spot leave the way there and its final leg" (seed: u64) {
  var rng = random.new(seed), state = State {}, bot = Bot {}
  period = pick(edit rng, [50, 100, 250, 500, 1_000])
  (speed, slope, phase) = (300 + rng.below(400), rng.below(61) - 30, F64(rng.below(7)))
  (peak, rest) = (pick(edit rng, [60, 120, 200, 600]), pick(edit rng, [0, 300, 3_000]))

  // It stops at the origin, perhaps between two reports, and jumps at once.
  var time = -1_000 * (4 + rng.below(3)) - pick(edit rng, [0, rng.below(period)])
  while time + period <= 0 {
    time += period
    x = time * speed / 1_000
    swell = 40.0 * ((F64(x) / 500.0 + phase).sin() - phase.sin())
    z = x * slope / 100 + swell.to_int_clamped(-80, 80)
    bot.report(edit state, :at, point(x, 0, z), after: period)
  }

  var if_still = copy state, twin = copy bot
  twin.report(edit if_still, :incident(:stuck), point(0))

  end = pick(edit rng, [1, 2, 20, 200]) * ((8_163 * peak).isqrt() + rest)
  sway = pick(edit rng, [0, 15])
  while time + period < end {
    time += period
    z = jump_height(time, peak, rest)
    bot.report(edit state, :at, point(0, rng.below(2 * sway + 1) - sway, z), after: period)
  }

  bot.report(edit state, :incident(:stuck), point(0))

  way = lead_up(if_still)
  expect lead_up(state).filter(step => step.x < 0) == way.filter(step => step.x < 0)
  expect lead_up(state).all(step => step.x < 0 or step.z <= 100)
  ground = Stride { from: way[way.size - 2], to: point(0) }
  expect replay.repeats(ground, symptoms(state).approach, 200)
}

test "a climb up or down still shows, with any jumps before and after it left out" {
  var state = State {}, bot = Bot {}
  (slope, rung, jumps) = (each(-100, 0, 100), each(150, -150, -500), each(0, 1, 40))
  way = [point(-900, 0, -2 * slope), point(-450, 0, -slope)]
    + List.filled_by(5, i => point(0, 0, i * rung))
  for at, step in way {
    bot.report(edit state, :at, step)
    if at is 2 | 6 {
      for _ in 0..jumps {
        for z in [120, 0] {
          bot.report(edit state, :at, point(0, 0, step.z + z), after: 500)
        }
      }
    }
  }

  bot.report(edit state, :incident(:stuck), way[6])
  expect lead_up(state) == way
}

test "jumps on the spot before a fall are left out, and jumps on the run aren't" {
  var state = State {}, bot = Bot {}
  way: List<Point> = [point(-900), point(-675, 0, 120), point(-450), point(0)]
  for step in way + [point(0, 0, 120), point(0), point(0, 0, 120), point(0, 0, -300)] {
    bot.report(edit state, :at, step, after: 500)
  }

  bot.report(edit state, :incident(:fell), point(0))
  expect lead_up(state) == way
}

test "a jump is left out even if the player sways on the way down" {
  var state = State {}, bot = Bot {}
  way: List<Point> = [point(-450), point(-19, 42)]
  for step in way + [point(32, 33, 169), point(-12, -31, 105), point(35, -11)] {
    bot.report(edit state, :at, step, after: 400)
  }

  bot.report(edit state, :incident(:stuck), point(0))
  expect lead_up(state) == way
}
