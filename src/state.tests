import ./playtest { Bot }
import ./routes { point }
import ./runs { Run }

test "the radius can change only until something has been collected" {
  var state = State {}
  expect state.set_radius(300)
  state.players.put("ann", Player { run: Run { id: 1, build: 1 } })
  expect state.set_radius(300)
  expect not state.set_radius(200)
  expect state.radius == 300
}

// No real change breaks a rule, so only these tests would notice if one were weakened. Ann has sent
// two datagrams in run 5, and has fallen at the origin in build 7.
fn broken_rule(change: fn(edit State)) -> Text {
  var before = State {}, bot = Bot { build: 7, run: 5 }
  for _ in 0..2 { bot.report(edit before, :incident(:fell), point(0)) }

  var after = copy before, tx = saved_state.fake_tx("", Moment.epoch())
  change(edit after)
  saved_state.run_rules(before, after, edit tx)
  tx.broken_rule?.text() else "none"
}

test "the store refuses a change that moves a spot or loses its counts" {
  (x, build, expected) = each(
    (0, 7, "none"),
    (1, 7, "a spot is never moved or removed"),
    (0, 8, "a spot's counts never go down"),
  )

  var spots = Spots()
  _ = spots.add_incident(point(x), build, 200)
  expect broken_rule(state => state.spots = copy spots) == expected
}

test "the store refuses a change that would let a datagram be taken again" {
  rule = "a datagram that was taken stays taken"
  (id, taken, expected) = each((5, 3, "none"), (6, 1, "none"), (5, 1, rule), (4, 3, rule))
  player = Player { run: Run { id, build: 7, taken } }
  expect broken_rule(state => state.players.put("ann", player)) == expected
  expect broken_rule(state => state.players.remove("ann")) == rule
}

test "the store refuses a change that forgets a visit, its build or its height" {
  rule = "a visit is never forgotten"
  (x, z, build, expected) =
    each((0, 0, 8, "none"), (-1, 0, 7, rule), (0, 0, 6, rule), (0, 1, 7, rule))
  var coverage = Coverage()
  coverage.add_visit(point(x, 0, z), build, 200)
  expect broken_rule(state => state.coverage = copy coverage) == expected
}

test "the store refuses a late change of radius" {
  expect broken_rule(state => state.radius = 300) == "the radius is fixed once reports have arrived"
}
