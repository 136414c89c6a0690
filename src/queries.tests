import ./playtest { Bot }
import ./routes { point }

// Adds a spot with these counts in build 1. If it's to be fixed, build 2 crosses it often enough.
fn add_spot(edit state: State, incidents: Int, clean: Int, is_fixed: Bool) {
  id = state.spots.places.size() + 1
  for i in 0..incidents {
    var bot = Bot { name: "bot-{id}-{i}" }
    bot.report(edit state, :incident(:fell), point(id * 1_000))
  }

  for _ in 0..clean { state.spots.add_clean_crossing(id, 1) }

  enough = 3 * (incidents + clean)
  for _ in 0..if is_fixed { enough } else { id % 2 } { state.spots.add_clean_crossing(id, 2) }
}

fn parse(line: Str) -> Query {
  :query(query) = request.parse(line) else panic("it's a command")
  query
}

fn listed(state: State, line: Str) -> Text {
  lines = playtest.ask(state, parse(line), min_clean: 3)
  lines.map(each => "{each.words().list()[1]}").join(" ")
}

test "spots are ranked by incidents / (crossings + 10), and then by number" {
  var state = State {}
  (is_fixed, query, other) = each((false, "WORST", "FIXED"), (true, "FIXED", "WORST"))

  // The first three tie at 1/11, which they wouldn't if anything but ten were added.
  for (incidents, clean) in [(1, 0), (2, 10), (1, 0), (3, 21), (2, 9)] {
    add_spot(edit state, incidents, clean, is_fixed)
  }

  add_spot(edit state, incidents: 5, clean: 0, not is_fixed)
  expect listed(state, query) == "5 1 2 3 4"
  expect listed(state, "{query} 2") == "5 1"
  expect listed(state, other) == "6"
}

test "twenty spots are listed unless a count is given" {
  var state = State {}
  (is_fixed, query) = each((false, "WORST"), (true, "FIXED"))
  for _ in 0..25 { add_spot(edit state, incidents: 1, clean: 0, is_fixed) }

  expect listed(state, query) == List.filled_by(20, i => "{i + 1}").join(" ")
  expect listed(state, "{query} 30") == List.filled_by(25, i => "{i + 1}").join(" ")
}

test "twenty due spots are listed, in WORST's order, unless a count is given" {
  var state = State {}, bot = Bot { build: 2 }
  for _ in 0..25 {
    add_spot(edit state, incidents: 1, clean: 0, is_fixed: false)
  }

  for is_fixed in [false, true] { add_spot(edit state, incidents: 2, clean: 0, is_fixed) }

  bot.report(edit state, :incident(:fell), point(1_000))
  expect listed(state, "RETESTS 2") == "26 " + List.filled_by(19, i => "{i + 2}").join(" ")
  expect listed(state, "RETESTS 2 3") == "26 2 3"
  expect listed(state, "RETESTS 2 30") == "26 " + List.filled_by(24, i => "{i + 2}").join(" ")
  expect listed(state, "RETESTS 1") == ""
}

test "closed spots make room in WORST and RETESTS, and are in FIXED only if they're fixed" {
  var state = State {}
  for id in 1..=25 {
    add_spot(edit state, incidents: 1, clean: 0, is_fixed: id == 7)
    if id <= 20 { state.spots.close(id, 5) }
  }

  for query in ["WORST", "RETESTS 2", "RETESTS 5", "RETESTS 6"] {
    expect listed(state, query) == "21 22 23 24 25"
  }

  expect listed(state, "FIXED") == "7"
  for id in [3, 7] { state.spots.reopen(id) }

  expect listed(state, "WORST 2") == "3 21" and listed(state, "FIXED") == "7"
}

test "every closed spot is listed by number, and its own reply gains just that line" {
  var state = State {}
  for id in 1..=30 {
    add_spot(edit state, incidents: id, clean: 0, is_fixed: id == 7)
  }

  before = [1, 7].map(id => playtest.ask(state, :spot(id), min_clean: 3))
  for id in reverse 2..=30 { state.spots.close(id, 100 - id) }

  expect playtest.ask(state, :closed, min_clean: 3)
    == List.filled_by(29, i => "closed {i + 2} build={98 - i}")
  expect playtest.ask(state, :spot(1), min_clean: 3) == before[0]
  expect playtest.ask(state, :spot(7), min_clean: 3) == before[1] + ["closed 7 build=93"]
}

test "a spot's builds are listed from the oldest, whichever reported first" {
  var state = State {}
  add_spot(edit state, incidents: 2, clean: 1, is_fixed: false)
  state.spots.add_clean_crossing(1, 0)
  expect playtest.ask(state, :spot(1), min_clean: 3).last_items(3) == [
    "build 0 incidents=0 crossings=1 clean=1",
    "build 1 incidents=2 crossings=3 clean=1",
    "build 2 incidents=0 crossings=1 clean=1",
  ]
}

test "an area's size is rounded up to whole square meters" {
  expect playtest.ask(State {}, parse("UNTESTED 100,700,0 250,1000,0"), min_clean: 3)
    == ["area from=100,700 to=250,1000 square_meters=5"]
}
