import ./datagram { Event }
import ./playtest { Bot, point }
import ./queries

// Besides the middle of the world, try its corner.
type Offset = Int where -700 <= it <= 700
type Pause = Int where 0 <= it <= 6_000
type Few = Int where 0 <= it <= 1

type Step = report(bot: Few, Event, Offset, Offset, Pause) | restart(bot: Few, build: Few)

test "whatever players report, every query answers, and no incident is made up" (
  steps: List<Step>,
  is_at_edge: Bool,
) {
  var state = State {}, bots = [Bot { name: "ann" }, Bot { name: "bo" }], reported = 0
  base = if is_at_edge { 100_000_000 - 700 } else { 0 }
  for step in steps {
    match step {
      :report(bot, event, x, z, pause) => {
        bots[bot].report(edit state, event, point(base + x, -base, base + z), after: pause)
        if event is :incident(_) { reported += 1 }
      }
      :restart(bot, build) => bots[bot].restart(build)
    }
  }

  counted = playtest.incidents(state)
  expect counted.sum() <= reported and counted.is_empty() == (reported == 0)

  listed =
    queries.answer(state, :worst(1_000), 1).size + queries.answer(state, :fixed(1_000), 1).size
  expect listed == counted.size
  for id in 1..=listed { expect queries.answer(state, :spot(id), 1).size >= 4 }
}
