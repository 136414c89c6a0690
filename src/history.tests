import random
import ./playtest { at_least }

fn History.cross(edit self, build: Build, times: Int) {
  for _ in 0..times { @add_clean_crossing(build) }
}

test "a spot is fixed by the minimum of clean crossings in a newer build, and no sooner" {
  var history = History(7, earlier: 0)
  expect history.status(at_least(20)) == :open and history.needs(at_least(20)) == 20
  history.cross(8, times: 19)
  expect history.status(at_least(20)) == :checking and history.needs(at_least(20)) == 1
  history.cross(8, times: 1)
  expect history.status(at_least(20)) == :fixed and history.needs(at_least(20)) == 0
}

test "clean crossings in the same build or an older one show nothing" {
  var history = History(7, earlier: 0)
  history.cross(each(6, 7), times: 1_000)
  expect history.status(at_least(20)) == :open
}

test "the minimum has to be met within one build" {
  var history = History(7, earlier: 0)
  for build in 8..20 { history.cross(build, times: 19) }

  expect history.status(at_least(20)) == :checking
}

test "a rare bug takes more crossings, which add up over builds" {
  var history = History(7, earlier: 49)
  history.cross(7, times: 50)
  history.add_incident(7)
  history.cross(8, times: 100)

  // Three incidents would take 151.5 crossings, at 2 in 101.
  expect history.needs(at_least(20)) == 52
  history.cross(9, times: 51)
  expect history.status(at_least(20)) == :checking
  history.cross(10, times: 1)
  expect history.status(at_least(20)) == :fixed
}

test "an incident reopens a spot, unless it's from a build before the fix" {
  var history = History(5, earlier: 0)
  history.cross(8, times: 20)
  for build in [4, 5, 7] {
    history.add_incident(build)
    expect history.status(at_least(20)) == :fixed
  }

  history.add_incident(each(8, 9, Int.max_value()))
  expect history.status(at_least(20)) == :open
}

test "one incident in one crossing ranks between a frequent bug and a rare one" {
  var frequent = History(1, earlier: 10), rare = History(1, earlier: 10_000)
  for _ in 1..90 {
    frequent.add_incident(1)
    rare.add_incident(1)
  }

  expect frequent.severity() > History(1, earlier: 0).severity() > rare.severity()
}

test "a crossing that was cut short lowers a rate, shows no fix and is never taken back" {
  var history = History(7, earlier: 8)
  for build in [7, 8] { history.add_cut_short_crossing(build) }

  expect history.status(at_least(1)) == :open and history.needs(at_least(1)) == 30
  expect not History(7, earlier: 8).keeps_counts_of(history)
}

type FewBuilds = Int where 0 <= it <= 3

test "the order in which builds report doesn't matter" (news: List<(FewBuilds, Bool)>) {
  (forward, backward) = (after(news), after(news.reversed()))
  expect forward.status(at_least(2)) == backward.status(at_least(2))
  expect forward.needs(at_least(2)) == backward.needs(at_least(2))
}

fn after(news: [(FewBuilds, Bool)]) -> History {
  var history = History(1, earlier: 0)
  for (build, is_clean) in news {
    if is_clean { history.add_clean_crossing(build) } else { history.add_incident(build) }
  }

  history
}

// Returns counts of every kind in builds 0 to 5, which arrived in any order.
fn draw_history(seed: u64) -> History {
  var rng = random.new(seed)
  var history = History(rng.below(6), earlier: rng.below(30))
  for _ in 0..rng.below(20) {
    build = rng.below(6)
    match rng.below(4) {
      0 => history.add_incident(build)
      1 => history.cross(build, times: rng.below(30))
      2 => history.add_earlier_crossings(build, rng.below(30))
      else => history.add_cut_short_crossing(build)
    }
  }

  history
}

test "a spot needs just enough clean crossings for both of its rates" (seed: u64) {
  var history = draw_history(seed)
  builds = List.filled_by(6, build => history.in_build(build))
  oldest = builds.find_where(tally => tally.incidents > 0) else panic("no incident")
  newest = builds.find_last_where(tally => tally.incidents > 0) else panic("no incident")
  clean = builds[newest + 1..].sum(tally => tally.clean)

  var needs = 0
  for first in [oldest, newest] {
    pool = builds[first..newest + 1]
    while (clean + needs) * pool.sum(it => it.incidents) < 3 * pool.sum(it => it.crossings()) {
      needs += 1
    }
  }

  for left in reverse 0..=needs {
    expect history.needs(at_least(1)) == left
      and (history.status(at_least(1)) is :fixed) == (left == 0)
    history.cross(6, times: 1)
  }
}

// Plays 40 nightly builds, with 25 walks each, of a hole that takes one walk in 100.
fn unmended_hole(edit rng: random.Rng) -> History? {
  var found: History? = none
  for walk in 0..40 * 25 {
    (build, falls) = (walk / 25, rng.below(100) == 0)
    if edit found is some(history) {
      if falls { history.add_incident(build) } else { history.add_clean_crossing(build) }
    } else if falls {
      found = History(build, earlier: walk % 25)
    }
  }

  found
}

test "under a sixth of rare bugs that nobody has mended look fixed by luck" {
  var rng = random.new(1), fixed = 0
  for _ in 0..1_200 {
    if unmended_hole(edit rng)?.status(at_least(20)) == :fixed { fixed += 1 }
  }

  expect fixed < 200
}

test "a replay is a clean crossing too, and is never taken back" {
  var plain = History(7, earlier: 0), replayed = History(7, earlier: 0)
  plain.add_clean_crossing(8)
  replayed.add_clean_crossing(8, is_replay: true)
  expect replayed.in_build(8) == Tally { clean: 1, replays: 1 }
  expect replayed.keeps_counts_of(plain) and not plain.keeps_counts_of(replayed)
}

test "a fix needs its replays in the newer builds together, and those in others show nothing" {
  var history = History(7, earlier: 0)
  minimums = Minimums { clean: 20, replays: 5 }
  for build in [6, 7, 7, 7, 7] { history.add_clean_crossing(build, is_replay: true) }

  history.cross(8, times: 20)
  for left in reverse 1..=5 {
    expect history.status(minimums) == :checking and history.needs(minimums) == left
    history.add_clean_crossing(8 + left, is_replay: true)
  }

  expect history.status(minimums) == :fixed

  // The replay in build 9 is no longer in a newer build. The pooled rate takes 41 crossings.
  history.add_incident(9)
  history.cross(10, times: 41)
  expect history.status(minimums) == :checking and history.needs(minimums) == 1
}

test "a spot is due until it's fixed, and wants just the replays that would fix it" (seed: u64) {
  var history = draw_history(seed), rng = random.new(seed)
  for _ in 0..rng.below(10) { history.add_clean_crossing(rng.below(6), is_replay: true) }

  minimums = Minimums { clean: 1 + rng.below(60), replays: rng.below(2) * rng.below(60) }
  for build in 0..=6 {
    if any later in build..=6 { history.in_build(later).incidents > 0 } {
      expect history.wanted(build, minimums) is none
      continue
    }

    var retested = copy history, replays = 0
    while retested.status(minimums) is not :fixed {
      retested.add_clean_crossing(build, is_replay: true)
      replays += 1
    }

    expect history.wanted(build, minimums) == if replays == 0 { none } else { replays }
  }
}

test "a spot closes only as of a build that's newer than all its incidents" {
  var history = History(7, earlier: 0)
  history.add_incident(5)
  for build in [0, 6, 7] { expect not history.can_close(build) }

  for build in [Int.max_value(), 8, 9] {
    expect history.can_close(build)
    history.close(build)
    expect history.closed_as_of == build
  }

  expect not history.can_close(7)
  history.reopen()
  expect not history.is_closed()
}

test "an incident reopens a spot, unless it's from a build before the one that closed it" {
  var history = History(7, earlier: 0)
  history.close(9)
  build = each(6..=10)
  history.add_incident(build)
  expect history.closed_as_of == if build < 9 { 9 } else { none }
}

test "crossings of every kind leave a spot closed, and can still fix it" {
  var history = History(7, earlier: 0)
  history.close(8)
  expect history.status(at_least(20)) == :open
  history.add_earlier_crossings(8, 3)
  history.add_cut_short_crossing(8)
  history.cross(8, times: 20)
  expect history.closed_as_of == 8 and history.status(at_least(20)) == :fixed
}
