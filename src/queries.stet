// What designers ask, and the lines that answer them. README.md has the format.
import ./approach { Approach }
import ./coverage { Area }
import ./datagram { Build, IncidentKind }
import ./history { History, Minimums }
import ./jobs { Job }
import ./ranking { Listing }
import ./request { Command, Query, Rejection }
import ./retests { Policy, Retest }
import ./space { Point }
import ./spots { SpotId }
import ./state { State }

pub fn answer(state: State, query: Query, minimums: Minimums, now: Moment) -> List<Text>
    fails Rejection {
  // WORST and FIXED have a line for each spot at the top of their ranking, in its order.
  claim if query is :worst(count) | :fixed(count) {
    spec listing: Listing = if query is :fixed(_) { :fixed } else { :worst }
    spec ranks = ranking.worst_first(state.spots, listing, minimums)
    succeeds
      and result.size == min(count, ranks.size)
      and every i, line in result { line.starts_with("spot {ranks[i].id} ") }
  }

  match query {
    :worst(count) => summaries(state, :worst, count, minimums)
    :fixed(count) => summaries(state, :fixed, count, minimums)
    :spot(id) => details(state, id, minimums)
    :untested(region, since) => state.coverage.untested(region, since, state.radius).map(area_line)
    :retests(build, count) => retests.due(state, build, count, minimums, now).map(retest_line)
    :closed => closed_lines(state)
  }
}

pub fn check(state: State, command: Command) fails Rejection {
  match command {
    :job(_, _) => {}
    :close(id, build) => {
      history = state.spots.histories.get(id) else fail :missing
      if not history.can_close(build) { fail :build }
    }
    :reopen(id) => if not state.spots.histories.has(id) { fail :missing }
  }
}

pub fn carry_out(edit state: State, command: Command, policy: Policy, now: Moment) -> List<Text>
    fails Rejection {
  spec before = (old state).spots.histories

  claim if fails { identical(state, old state) }

  // CLOSE and REOPEN are refused for just these reasons, and otherwise do as they say.
  claim if command is :close(id, build) {
    if before.row(id) is some(history) {
      if history.can_close(build) {
        succeeds and state.spots.histories.row(id)?.closed_as_of == build
      } else {
        fails :build
      }
    } else {
      fails :missing
    }
  }

  claim if command is :reopen(id) {
    if before.row(id) is none {
      fails :missing
    } else {
      succeeds and state.spots.histories.row(id)?.closed_as_of is none
    }
  }

  // They change no other spot, no count and no job.
  claim if command is :close(id, _) | :reopen(id) {
    state.spots.histories.differs_only_at(before, id)
      and identical(state.spots.histories.row(id)?.tallies, before.row(id)?.tallies)
      and identical(state.jobs, (old state).jobs)
  }

  check(state, command)
  match command {
    :job(player, build) => {
      if retests.give_job(edit state, player, build, policy, now) is some(job) {
        return job_lines(state, job)
      }
    }
    :close(id, build) => state.spots.close(id, build)
    :reopen(id) => state.spots.reopen(id)
  }

  []
}

fn summaries(state: State, listing: Listing, count: Int, minimums: Minimums) -> List<Text> {
  ranking.worst_first(state.spots, listing, minimums).first_items(count).map(rank => {
    history = state.spots.histories.get(rank.id) else panic("it was just ranked")
    summary(state, rank.id, history, minimums)
  })
}

fn details(state: State, id: SpotId, minimums: Minimums) -> List<Text> fails Rejection {
  history = state.spots.histories.get(id) else fail :missing
  var lines: List<Text> = [summary(state, id, history, minimums)]
  lines.append(state.spots.read_symptoms(id, symptoms => approach_lines(symptoms.approach)))
  for build in history.tallies.keys().sorted() {
    tally = history.in_build(build)
    lines.push(
      "build {build} incidents={tally.incidents} crossings={tally.crossings()} clean={tally.clean}"
    )
  }

  if history.closed_as_of is some(build) { lines.push(closed_line(id, build)) }
  lines
}

fn closed_lines(state: State) -> List<Text> {
  var lines = List<Text>()
  for row in state.spots.histories.all() {
    if row.value().closed_as_of is some(build) { lines.push(closed_line(row.key(), build)) }
  }

  lines
}

fn closed_line(id: SpotId, build: Build) -> Text { "closed {id} build={build}" }

fn approach_lines(approach: Approach) -> List<Text> {
  Approach { player, build, kind, .. } = approach
  ["approach {kind.name} build={build} player={player}"] + step_lines(approach)
}

fn step_lines(approach: Approach) -> List<Text> {
  Approach { lead_up, incident, .. } = approach
  (lead_up + [incident]).map(step => "step {step.time - incident.time}ms {commas(step.point)}")
}

fn job_lines(state: State, job: Job) -> List<Text> {
  steps = state.spots.read_symptoms(job.spot, symptoms => step_lines(symptoms.approach))
  ["job {job.spot} walks={job.walks}"] + steps
}

fn summary(state: State, id: SpotId, history: History, minimums: Minimums) -> Text {
  place = state.spots.places.get(id) else panic("every spot has a place")
  tally = history.bad_tally()
  kinds = state.spots.read_symptoms(id, symptoms => kind_names(symptoms.kinds))
  percent = 100.0 * F64(tally.incidents) / F64(tally.crossings())
  "spot {id} {history.status(minimums).name} {kinds} at={commas(place.center)}"
    + " build={history.bad_build} incidents={tally.incidents} crossings={tally.crossings()}"
    + " rate={percent.to_fixed(2)}% clean_since={history.clean_since()} needs={history.needs(minimums)}"
}

fn kind_names(kinds: [IncidentKind]) -> Text { kinds.map(kind => kind.name).sorted().join(",") }

fn retest_line(retest: Retest) -> Text {
  "retest {retest.spot} {retest.readiness.word} wanted={retest.wanted} booked={retest.booked}"
    + " replays={retest.replays} misses={retest.misses}"
}

fn area_line(area: Area) -> Text {
  square_meters = area.size().ceil_div(100 * 100)
  "area from={area.from_x},{area.from_y} to={area.to_x},{area.to_y} square_meters={square_meters}"
}

fn commas(point: Point) -> Text { "{point.x},{point.y},{point.z}" }
