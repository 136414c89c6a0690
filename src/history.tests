fn History.cross(edit self, build: Build, times: Int) {
  for _ in 0..times { @add_clean_crossing(build) }
}

test "a spot is fixed by the minimum of clean crossings in a newer build, and no sooner" {
  var history = History(7, earlier: 0)
  expect history.status(20) == :open and history.clean_needed(20) == 20
  history.cross(8, times: 19)
  expect history.status(20) == :checking and history.clean_needed(20) == 1
  history.cross(8, times: 1)
  expect history.status(20) == :fixed and history.clean_needed(20) == 0
}

test "clean crossings in the same build or an older one show nothing" {
  var history = History(7, earlier: 0)
  history.cross(each(6, 7), times: 1_000)
  expect history.status(20) == :open
}

test "the minimum has to be met within one build" {
  var history = History(7, earlier: 0)
  for build in 8..20 { history.cross(build, times: 19) }

  expect history.status(20) == :checking
}

test "a rare bug takes more crossings, which add up over builds" {
  var history = History(7, earlier: 49)
  history.cross(7, times: 50)
  history.add_incident(7)
  history.cross(8, times: 100)

  // Three incidents would take 151.5 crossings, at 2 in 101.
  expect history.clean_needed(20) == 52
  history.cross(9, times: 51)
  expect history.status(20) == :checking
  history.cross(10, times: 1)
  expect history.status(20) == :fixed
}

test "an incident reopens a spot, unless it's from a build before the fix" {
  var history = History(5, earlier: 0)
  history.cross(8, times: 20)
  for build in [4, 5, 7] {
    history.add_incident(build)
    expect history.status(20) == :fixed
  }

  history.add_incident(each(8, 9, Int.max_value()))
  expect history.status(20) == :open
}

test "one incident in one crossing ranks between a frequent bug and a rare one" {
  var frequent = History(1, earlier: 10), rare = History(1, earlier: 10_000)
  for _ in 1..90 {
    frequent.add_incident(1)
    rare.add_incident(1)
  }

  expect frequent.severity() > History(1, earlier: 0).severity() > rare.severity()
}

test "a crossing that was cut short lowers a rate, shows no fix and is never taken back" {
  var history = History(7, earlier: 8)
  for build in [7, 8] { history.add_cut_short_crossing(build) }

  expect history.status(1) == :open and history.clean_needed(1) == 30
  expect not History(7, earlier: 8).keeps_counts_of(history)
}

type FewBuilds = Int where 0 <= it <= 3

test "the order in which builds report doesn't matter" (news: List<(FewBuilds, Bool)>) {
  (forward, backward) = (after(news), after(news.reversed()))
  expect forward.status(2) == backward.status(2)
  expect forward.clean_needed(2) == backward.clean_needed(2)
}

fn after(news: [(FewBuilds, Bool)]) -> History {
  var history = History(1, earlier: 0)
  for (build, is_clean) in news {
    if is_clean { history.add_clean_crossing(build) } else { history.add_incident(build) }
  }

  history
}
