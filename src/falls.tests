// A fall may be reported five seconds late, and until then the way down looks like any other
// travel.
import random
import ./draw { pick }
import ./history { Tally }
import ./playtest { Bot, known_spot, tally }
import ./routes { point }
import ./space { Point }
import ./state { State }

test "a fall that began between two reports isn't also a clean crossing" {
  var state = known_spot(), bot = Bot { build: 2 }
  bot.walk(edit state, [-600, -190])
  bot.report(edit state, :at, point(0, 0, -1_100), after: 2_000)  // It began 1.6 seconds ago.
  for z in [-2_000, -3_000, -4_000] { bot.walk(edit state, [0], z: z) }
  bot.report(edit state, :incident(:fell), point(0), after: 200)
  expect tally(state, spot: 1, build: 2).crossings() == 1
}

// Walks along the x axis, falls anywhere in the spot at the origin, perhaps lands on a lower floor,
// and reports the fall in time.
fn walk_and_fall(edit state: State, seed: u64) {
  var rng = random.new(seed), bot = Bot { build: 2 }
  period = pick(edit rng, [100, 500, 1_000, 2_000])
  speed = 300 + rng.below(700)
  edge = rng.below(401) - 200
  depth = pick(edit rng, [201, 300, 1_500, 100_000])
  delay = [0, 5_000, rng.below(5_000)][rng.below(3)]

  // The fall begins at time 0.
  var time = -2_000 - rng.below(2) * rng.below(period)
  bot.report(edit state, :spawn, point(edge + time * speed / 1_000))
  while time + period <= delay {
    time += period
    z = -min(max(time, 0).pow(2) / 5_000, depth)
    bot.report(edit state, :at, point(edge + time * speed / 1_000, 0, z), after: period)
  }

  bot.report(edit state, :incident(:fell), point(edge), after: delay - time)
}

test "a fall that's reported in time is one incident, and no other crossing" (seed: u64) {
  var state = known_spot()
  walk_and_fall(edit state, seed)
  expect tally(state, spot: 1, build: 2) == Tally { incidents: 1 }
}

fn lead_up(state: State) -> List<Point> {
  symptoms = state.spots.symptoms.get(1) else panic("no spot")
  symptoms.approach.lead_up.map(waypoint => waypoint.point)
}

test "the approach to a fall leaves out the cave where the player landed" {
  var state = State {}, bot = Bot {}
  bot.walk(edit state, [-900, -450, 0])
  bot.walk(edit state, [50], z: -490)
  bot.walk(edit state, [100, 500], z: -1_500)
  bot.report(edit state, :incident(:fell), point(0))
  expect lead_up(state) == [point(-900), point(-450), point(0)]
}

test "the approach to a fall that's reported in time is just the way there" (seed: u64) {
  var state = State {}
  walk_and_fall(edit state, seed)
  trail = state.players.get("ann")?.trail else panic("no player")
  way = trail.waypoints.map(waypoint => waypoint.point)
  expect not lead_up(state).is_empty()
  edge = state.spots.places.get(1)?.center else panic("no spot")
  if way.find_where(step => step.z < 0 or step.x > edge.x) is some(first_after) {
    expect lead_up(state) == way[..first_after]
  }
}

test "a climb to a fall is kept, and so is a descent that was too long ago to be the fall" {
  var state = State {}, bot = Bot {}
  heights = [0, -900, -800, -700, -600, -500, -400]
  for i, z in heights { bot.walk(edit state, [(i - 7) * 300], z: z) }
  bot.report(edit state, :incident(:fell), point(0))
  expect lead_up(state).map(step => step.z) == heights
}

test "the approach to a fall keeps a dip on the way there, however deep" {
  var state = State {}, bot = Bot { name: "bo" }
  (first, second) = each((-100, -50), (-200, -200), (-201, -201), (-400, -400))
  way = [point(-1_250, 100), point(-800, 100, first), point(-350, 100, second)]
  bot.report(edit state, :spawn, way[0])
  for step in way[1..] { bot.report(edit state, :at, step) }

  bot.report(edit state, :incident(:fell), point(100, 100))
  expect lead_up(state) == way
}

type OnFloor = Int where -200 <= it <= 200
type Bumps = List<OnFloor> where 1 <= it.size < 32

test "the approach to a fall keeps all of a way there on its own floor, however uneven" (
  bumps: Bumps,
) {
  var state = State {}, bot = Bot {}
  way = List.filled_by(bumps.size, i => point((i + 1 - bumps.size) * 450, 0, bumps[i]))
  for step in way { bot.report(edit state, :at, step) }

  bot.report(edit state, :incident(:fell), point(450))
  expect lead_up(state) == way
}

// Returns where a player is at each report of a way that ends at the origin, at time 0, or just
// before. The ground slopes and rolls, and the way turns a corner.
fn draw_way(edit rng: random.Rng, period: Int, speed: Int) -> List<(Int, Point)> {
  (slope, swell) = (pick(edit rng, [0, rng.below(51) - 25]), F64(pick(edit rng, [0, 60])))
  (corner, side) = (-speed * (2 + rng.below(3)), pick(edit rng, [-1, 0, 1]))
  last = -pick(edit rng, [0, 40 + rng.below(period - 79)])
  count = 2 + rng.below(60)
  List.filled_by(count, i => {
    time = last - (count - 1 - i) * period
    along = time * speed / 1_000
    z = along * slope / 100 + (swell * (F64(along) / 500.0).sin()).to_int_clamped(-60, 60)
    before_corner = if side == 0 { 0 } else { min(along - corner, 0) }
    (time, point(along - before_corner, side * before_corner, z))
  })
}

test "the approach to a fall that's reported in time is what it was when the fall began" (
  seed: u64,
) {
  var rng = random.new(seed), state = State {}, bot = Bot {}
  (period, speed) = (pick(edit rng, [100, 250, 500, 1_000, 2_000]), 300 + rng.below(400))
  way = draw_way(edit rng, period, speed)
  for (_, at) in way { bot.report(edit state, :at, at, after: period) }

  var time = way[way.size - 1].0, if_stuck = copy state, twin = copy bot
  twin.report(edit if_stuck, :incident(:stuck), point(0), after: -time)

  // It may begin on the way up. Once it has been seen to land, it stays, goes on or comes back.
  (rise, depth) = (pick(edit rng, [0, rng.below(500)]), pick(edit rng, [120, 200, 500, 100_000]))
  (delay, onward) = (pick(edit rng, [0, 5_000, rng.below(5_000)]), pick(edit rng, [-1, 0, 1]))

  // Coming back at about the height of the way in, it could as well have fallen on the way back.
  if onward == -1 and way[way.size - 1].1.z < 100 - depth { return }

  var here = point(0)
  while time + period <= delay {
    time += period
    here = if here.z == -depth {
      point(here.x + onward * period * speed / 1_000, 0, -depth)
    } else {
      point(time * speed / 1_000, 0, max(rise * time / 1_000 - time * time / 2_040, -depth))
    }

    bot.report(edit state, :at, here, after: period)
  }

  bot.report(edit state, :incident(:fell), point(0), after: delay - time)
  expect lead_up(state) == lead_up(if_stuck)
}

test "a player that passes a place, turns back and falls there keeps both ways" {
  var state = State {}, bot = Bot {}
  way = [-900, -450, 0, 450, 900, 450]
  bot.walk(edit state, way, y: each(0, 50))
  if each(false, true) { bot.walk(edit state, [-100], z: -150) }
  bot.report(edit state, :incident(:fell), point(0), after: 500)
  expect lead_up(state).map(step => step.x) == way
}

test "a fall from the top of a ladder keeps the climb" {
  var state = State {}, bot = Bot {}
  bot.walk(edit state, [-450])
  for z in [0, 150, 300, 450, 600, 110, -900] { bot.walk(edit state, [0], z: z) }
  bot.report(edit state, :incident(:fell), point(0, 0, 600))
  expect lead_up(state).map(step => step.z) == [0, 0, 150, 300, 450, 600]
}

test "a fall that's reported too late still leaves out a way that has only gone down" {
  var state = State {}, bot = Bot {}
  bot.walk(edit state, [-900, -450])
  for second in 1..10 { bot.walk(edit state, [50], z: -second * 1_000) }
  bot.report(edit state, :incident(:fell), point(0))
  expect lead_up(state) == [point(-900), point(-450)]
}

test "a player that passes under its fall both ways, at one height, fell where that fits best" {
  var state = State {}, bot = Bot {}
  way = [point(-1_489, 0, -312), point(-601, 0, -126), point(286, 0, -120), point(-602, 0, -120)]
  for at in way { bot.report(edit state, :at, at, after: 2_000) }
  bot.report(edit state, :incident(:fell), point(0))
  expect lead_up(state) == way[..3]
}

test "a fall is counted just after a teleport across the world that wasn't reported" {
  var state = State {}, bot = Bot {}
  edge = 100_000_000
  for at in [point(-edge, -edge, edge), point(edge, edge, -edge)] {
    bot.report(edit state, :at, at)
  }

  bot.report(edit state, :incident(:fell), point(edge - 450, edge, -edge))
  expect playtest.incidents(state) == [1]
}
