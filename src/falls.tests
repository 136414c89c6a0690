// A fall may be reported five seconds late, and until then the way down looks like any other
// travel.
import ./playtest { Bot, point, tally }
import ./state { State }

// Returns a spot at the origin, from build 1.
fn known_spot() -> State {
  var state = State {}, finder = Bot { name: "finder" }
  finder.report(edit state, :incident(:fell), point(0))
  state
}

test "a fall that began between two reports isn't also a clean crossing" {
  var state = known_spot(), bot = Bot { build: 2 }
  bot.walk(edit state, [-600, -190])
  bot.report(edit state, :at, point(0, 0, -1_100), after: 2_000)  // It began 1.6 seconds ago.
  for z in [-2_000, -3_000, -4_000] { bot.walk(edit state, [0], z: z) }
  bot.report(edit state, :incident(:fell), point(0), after: 200)
  expect tally(state, spot: 1, build: 2).crossings() == 1
}
