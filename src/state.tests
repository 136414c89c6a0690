import ./runs { Run }

test "the radius can change only until something has been collected" {
  var state = State {}
  expect state.set_radius(300)
  state.players.put("ann", Player { run: Run { id: 1, build: 1 } })
  expect state.set_radius(300)
  expect not state.set_radius(200)
  expect state.radius == 300
}
