// What happened at one spot in each build, whether that shows it to be fixed, and whether a
// designer has closed it.
import server/store
import ./datagram { Build }

// A spot is fixed only once its bug should have struck this many times, and hasn't. If the bug is
// still there at the same rate, that happens about one time in twenty.
const missed_strikes = 3

// Spots are ranked as if each had this many more crossings, so that one incident in one crossing
// doesn't come before ninety in a hundred.
const benefit_of_doubt = 10

// The fewest clean crossings in one newer build that can show a fix.
pub type MinClean = Int where 1 <= it <= 1_000_000

// The fewest replays, in all the newer builds together.
pub type MinReplays = Int where 0 <= it <= 1_000_000

pub data Minimums { clean: MinClean, replays: MinReplays }

pub data Tally {
  incidents: Size = 0,
  clean: Size = 0,
  replays: Size = 0,  // of those clean crossings

  // These crossings give a rate, but never a fix.
  earlier: Size = 0,    // before the spot was found
  cut_short: Size = 0,  // by a spawn, or an incident at another spot
}

pub fn Tally.crossings(self) -> Int { @incidents + @clean + @earlier + @cut_short }

pub fn Tally.is_at_least(self, other: Tally) -> Bool {
  @incidents >= other.incidents
    and @clean >= other.clean
    and @replays >= other.replays
    and @earlier >= other.earlier
    and @cut_short >= other.cut_short
}

pub type Status =
  | open      // It hasn't been crossed cleanly in a newer build.
  | checking  // It has, but is still short of clean crossings or of replays.
  | fixed

pub type History {
  pub readonly bad_build: Build,  // the newest build with an incident
  pub readonly tallies: Map<Build, Tally>,
  pub readonly closed_as_of: Build? = none,
}
  claim @tallies.get(@bad_build) is some(tally) and tally.incidents > 0
  claim every build, tally in @tallies { tally.incidents == 0 or build <= @bad_build }

  // **Closed spots.** None has an incident in the build that it was closed as of, or a newer one.
  claim if @closed_as_of is some(closed) {
    every build, tally in @tallies { tally.incidents == 0 or build < closed }
  }

pub History is store.Row

// Begins with the spot's first incident.
pub fn History.new(build: Build, earlier: Size) -> History {
  var tallies = Map<Build, Tally>()
  tallies[build] = Tally { incidents: 1, earlier }
  History { bad_build: build, tallies }
}

pub fn History.in_build(self, build: Build) -> Tally { @tallies.get(build) else Tally {} }

pub fn History.add_incident(edit self, build: Build) {
  spec before = (old self).in_build(build)

  claim @in_build(build) == Tally { ..before, incidents: before.incidents + 1 }
  claim every other: Build {
    other == build or @in_build(other) == (old self).in_build(other)
  }

  // It stays closed exactly if this incident is from an older build than it was closed as of.
  claim @closed_as_of
    == if old @closed_as_of is some(closed) and build < closed { closed } else { none }

  @tallies.get_or_insert(build, Tally {}).incidents += 1
  @bad_build = max(@bad_build, build)
  if @closed_as_of is some(closed) and build >= closed { @closed_as_of = none }
}

pub fn History.add_clean_crossing(edit self, build: Build, is_replay: Bool = false) {
  spec before = (old self).in_build(build)
  spec replays = before.replays + if is_replay { 1 } else { 0 }

  claim @in_build(build) == Tally { ..before, clean: before.clean + 1, replays }
  claim every other: Build {
    other == build or @in_build(other) == (old self).in_build(other)
  }

  edit tally = @tallies.get_or_insert(build, Tally {})
  tally.clean += 1
  if is_replay { tally.replays += 1 }
}

pub fn History.add_earlier_crossings(edit self, build: Build, count: Size) {
  spec before = (old self).in_build(build)

  claim @in_build(build) == Tally { ..before, earlier: before.earlier + count }
  claim every other: Build {
    other == build or @in_build(other) == (old self).in_build(other)
  }

  @tallies.get_or_insert(build, Tally {}).earlier += count
}

pub fn History.add_cut_short_crossing(edit self, build: Build) {
  spec before = (old self).in_build(build)

  claim @in_build(build) == Tally { ..before, cut_short: before.cut_short + 1 }
  claim every other: Build {
    other == build or @in_build(other) == (old self).in_build(other)
  }

  @tallies.get_or_insert(build, Tally {}).cut_short += 1
}

pub fn History.can_close(self, build: Build) -> Bool {
  claim result == every troubled, tally in @tallies { tally.incidents == 0 or troubled < build }

  build > @bad_build
}

pub fn History.close(edit self, build: Build) {
  require @can_close(build)

  @closed_as_of = build
}

pub fn History.reopen(edit self) { @closed_as_of = none }

pub fn History.is_closed(self) -> Bool { @closed_as_of is not none }

// Returns whether no count in any build is lower than it was.
pub fn History.keeps_counts_of(self, before: History) -> Bool {
  every build, was in before.tallies { @in_build(build).is_at_least(was) }
}

// The newest build with an incident is the one that a spot is measured by.
pub fn History.bad_tally(self) -> Tally { @in_build(@bad_build) }

// A larger one is worse.
pub fn History.severity(self) -> F64 {
  spec bad = @in_build(@bad_build)

  claim result
    == F64(bad.incidents) / F64(bad.incidents + bad.clean + bad.earlier + bad.cut_short + 10)
  claim not result.is_nan()

  tally = @bad_tally()
  F64(tally.incidents) / F64(tally.crossings() + benefit_of_doubt)
}

// Adds up one count over all the builds that are newer than the last incident.
fn History.sum_since(self, count: fn(Tally) -> Int) -> Int {
  var total = 0
  for build, tally in @tallies {
    if build > @bad_build { total += count(tally) }
  }

  total
}

pub fn History.clean_since(self) -> Int {
  spec newer = @tallies.entry_list().filter(entry => entry.key > @bad_build)

  claim result == newer.sum(entry => entry.value.clean)

  @sum_since(tally => tally.clean)
}

pub fn History.replays_since(self) -> Int {
  spec newer = @tallies.entry_list().filter(entry => entry.key > @bad_build)

  claim result == newer.sum(entry => entry.value.replays)

  @sum_since(tally => tally.replays)
}

fn History.most_clean_in_a_newer_build(self) -> Size {
  claim every build, tally in @tallies { build <= @bad_build or tally.clean <= result }
  claim result == 0 or any build, tally in @tallies { build > @bad_build and tally.clean == result }

  var most: Size = 0
  for build, tally in @tallies {
    if build > @bad_build { most = max(most, tally.clean) }
  }

  most
}

fn History.first_bad_build(self) -> Build {
  claim @in_build(result).incidents > 0
  claim every build, tally in @tallies { tally.incidents == 0 or result <= build }

  var first = @bad_build
  for build, tally in @tallies {
    if tally.incidents > 0 { first = min(first, build) }
  }

  first
}

// A build is pooled if there's an incident in it, or in builds on both sides of it.
spec fn History.is_pooled(self, build: Build) -> Bool {
  build <= @bad_build and any older, tally in @tallies { older <= build and tally.incidents > 0 }
}

// Returns the incidents and the crossings of the builds in which the bug is known to have been
// there. One build alone makes a rare bug look common, if it struck there in a few crossings.
fn History.pooled_counts(self) -> (Int, Int) {
  spec pool = @tallies.entry_list().filter(entry => @is_pooled(entry.key))

  claim result.0 == pool.sum(entry => entry.value.incidents)
  claim result.1 == pool.sum(entry => entry.value.crossings())

  first = @first_bad_build()
  var incidents = 0, crossings = 0
  for build, tally in @tallies {
    if first <= build <= @bad_build {
      incidents += tally.incidents
      crossings += tally.crossings()
    }
  }

  (incidents, crossings)
}

// Returns how many crossings it takes, at this rate, to expect the missed strikes.
fn crossings_for_rate(incidents: Int, crossings: Int) -> Int {
  require incidents > 0
  claim (result - 1) * incidents < 3 * crossings <= result * incidents

  (missed_strikes * crossings).ceil_div(incidents)
}

// The rule for a fix, after `more` replays that leave `most` clean crossings in the best newer
// build.
spec fn History.is_fixed_by(self, more: Int, most: Int, minimums: Minimums) -> Bool {
  bad = @in_build(@bad_build)
  clean = @clean_since() + more
  most >= minimums.clean
    and clean * bad.incidents >= 3 * bad.crossings()
    and clean * @pooled_counts().0 >= 3 * @pooled_counts().1
    and @replays_since() + more >= minimums.replays
}

// Returns the fewest further replays that could show a fix, which is 0 once it's fixed. Each
// replay is a clean crossing too.
pub fn History.needs(self, minimums: Minimums) -> Int {
  // That many would do, in the newer build that has the most clean crossings, and no fewer.
  claim result >= 0 and @is_fixed_by(result, @most_clean_in_a_newer_build() + result, minimums)
  claim result == 0
    or not @is_fixed_by(result - 1, @most_clean_in_a_newer_build() + result - 1, minimums)

  newest = @bad_tally()
  (incidents, crossings) = @pooled_counts()
  at_newest_rate = crossings_for_rate(newest.incidents, newest.crossings())
  at_pooled_rate = crossings_for_rate(incidents, crossings)
  for_rates = max(at_newest_rate, at_pooled_rate) - @clean_since()
  for_minimum = minimums.clean - @most_clean_in_a_newer_build()
  for_replays = minimums.replays - @replays_since()
  needed = max(max(for_rates, for_minimum), max(for_replays, 0))
  prove (@clean_since() + needed) * incidents >= at_pooled_rate * incidents
  prove (@clean_since() + needed) * newest.incidents >= at_newest_rate * newest.incidents
  needed
}

// Returns the fewest further replays in this build that would fix the spot, if it's due there.
pub fn History.wanted(self, build: Build, minimums: Minimums) -> Int? {
  claim (result is not none)
    == (build > @bad_build and @status(minimums) is not :fixed and @closed_as_of is none)
  claim if result is some(fewest) {
    spec (most, here) = (@most_clean_in_a_newer_build(), @in_build(build).clean)
    @is_fixed_by(fewest, max(most, here + fewest), minimums)
      and not @is_fixed_by(fewest - 1, max(most, here + fewest - 1), minimums)
  }

  needed = @needs(minimums)
  if build <= @bad_build or needed == 0 or @is_closed() { return none }
  if @most_clean_in_a_newer_build() >= minimums.clean { return needed }
  max(needed, minimums.clean - @in_build(build).clean)
}

pub fn History.status(self, minimums: Minimums) -> Status {
  // **Fixes.** A spot is fixed exactly when a newer build has the minimum of clean crossings, and
  // all the newer builds together have enough for both rates to have given three incidents, and
  // the minimum of replays.
  spec bad = @in_build(@bad_build)
  spec has_minimum = any build, tally in @tallies {
    build > @bad_build and tally.clean >= minimums.clean
  }

  spec beats_rate =
    @clean_since() * bad.incidents >= 3 * (bad.incidents + bad.clean + bad.earlier + bad.cut_short)

  spec pool = @tallies.entry_list().filter(entry => @is_pooled(entry.key))
  spec beats_pooled_rate = @clean_since() * pool.sum(entry => entry.value.incidents)
    >= 3 * pool.sum(entry => entry.value.crossings())

  spec has_replays = @replays_since() >= minimums.replays

  claim (result is :fixed) == (has_minimum and beats_rate and beats_pooled_rate and has_replays)

  // It's open exactly when no newer build has a clean crossing.
  claim (result is :open)
    == every build, tally in @tallies { build <= @bad_build or tally.clean == 0 }

  // A designer is never told that a spot is fixed while its latest news is an incident.
  claim if result is :fixed {
    every troubled, tally in @tallies {
      if tally.incidents > 0 {
        any build, later in @tallies { build > troubled and later.clean >= minimums.clean }
      }
    }
  }

  // Nor while the builds after any of its incidents are short of replays.
  claim if result is :fixed {
    every troubled, tally in @tallies {
      if tally.incidents > 0 {
        @tallies.entry_list()
            .sum(entry => if entry.key > troubled { entry.value.replays } else { 0 })
          >= minimums.replays
      }
    }
  }

  if @needs(minimums) == 0 { return :fixed }
  if @clean_since() > 0 { :checking } else { :open }
}
