// What the strides that don't end in a position count for.
import random
import ./datagram { Event, IncidentKind }
import ./draw { draw_in_box }
import ./playtest { Bot, build_lines, play }
import ./routes { fall, point, walk }
import ./space { Point }

// Returns each spot's incidents, crossings and clean crossings.
fn counts(state: State) -> List<(Int, Int, Int)> {
  state.spots.places.all().keys().map(id => {
    tally = playtest.tally(state, id, build: 1)
    (tally.incidents, tally.crossings(), tally.clean)
  })
}

test "a crossing that a spawn cuts short counts, unless the player was over a radius below" {
  var state = State {}
  (z, last_z, crossings) = each((-50, -50, 2), (0, -200, 2), (0, -201, 1), (0, 201, 2))
  play(edit state, fall(), build: 1)
  var bot = Bot {}
  bot.play(edit state, walk(z: z)[..3])
  bot.report(edit state, :at, point(550, 100, last_z))
  bot.report(edit state, :spawn, point(9_000, 100))
  expect build_lines(state) == ["build 1 incidents=1 crossings={crossings} clean=0"]
}

test "the stride to an incident crosses what it would if the player first reported from there" (
  seed: u64,
) {
  var rng = random.new(seed), state = State {}, twin = State {}
  yard = point(800, 300, 100)
  for i in 0..20 {
    var bot = Bot { name: "bot-{i}" }, other = Bot { name: "bot-{i}" }
    var way: List<(Event, Point)> = [(:spawn, draw_in_box(edit rng, yard))]
    kind = IncidentKind.all[rng.below(3)]

    // It may come straight from other trouble. A fall after one stride can't have begun earlier.
    if kind is not :fell {
      if rng.below(4) == 0 {
        way = [(:incident(:other), point(0, 900))]
        for _ in 0..4 { way.push((:at, point(0, 600))) }
      } else {
        for _ in 0..rng.below(3) { way.push((:at, draw_in_box(edit rng, yard))) }
      }
    }

    for (event, at) in way {
      bot.report(edit state, event, at)
      other.report(edit twin, event, at)
    }

    end = draw_in_box(edit rng, yard)
    bot.report(edit state, :incident(kind), end)
    other.report(edit twin, :at, end)
    other.report(edit twin, :incident(kind), end, after: 0)
  }

  expect counts(state) == counts(twin)
}

test "the stride to an incident makes no crossing clean, and counts one that was under way once" {
  var state = State {}
  play(edit state, fall(), build: 1)
  reports = each(2..=8)
  var bot = Bot {}
  bot.play(edit state, walk()[..reports])
  bot.report(edit state, :incident(:stuck), point(reports * 450 - 500, 100))
  expect build_lines(state) == ["build 1 incidents=1 crossings=2 clean=0"]
}

test "nothing is crossed over a gap to an incident, or on the way back to where a fall began" {
  var state = State {}, bot = Bot {}, finder = Bot { name: "finder" }
  (is_found_first, is_late_fall) = (each(true, false), each(true, false))
  between = point(450, 450, -250)
  if is_found_first { finder.report(edit state, :incident(:stuck), between) }
  if is_late_fall {
    for at in [point(-450), point(0), point(450, 0, -500), point(900, 0, -500)] {
      bot.report(edit state, :at, at)
    }
  }

  bot.report(edit state, :at, point(900, 900, -500))
  bot.report(
    edit state,
    :incident(:fell),
    point(0),
    after: if is_late_fall { 1_000 } else { 2_001 },
  )
  if not is_found_first { finder.report(edit state, :incident(:stuck), between) }
  expect counts(state)[if is_found_first { 0 } else { 1 }] == (1, 1, 0)
}

test "a trapped player's stride to its next incident crosses nothing" {
  var state = State {}, bot = Bot {}, other = Bot { name: "bo" }
  bot.report(edit state, :incident(:stuck), point(0), after: 0)
  bot.walk(edit state, [0; 6], z: 300)
  bot.report(edit state, :incident(:stuck), point(250, 0, 300))
  other.report(edit state, :incident(:fell), point(0, 0, 300), after: 0)
  expect counts(state) == [(1, 1, 0), (1, 1, 0), (1, 1, 0)]
}
