// What designers ask, and the lines that answer them. README.md has the format.
import ./approach { Approach }
import ./coverage { Area, Region }
import ./datagram { Build, IncidentKind, PlayerName, parse_build, parse_positive }
import ./history { History, Minimums }
import ./jobs { Job }
import ./ranking { Listing }
import ./retests { Policy, Retest }
import ./space { Point }
import ./spots { SpotId }
import ./state { State }

const default_count = 20

pub type Query =
  | worst(count: Int)
  | fixed(count: Int)
  | spot(SpotId)
  | untested(Region, since: Build)
  | retests(Build, count: Int)
  | closed

pub type Command = job(PlayerName, Build) | close(SpotId, Build) | reopen(SpotId)

// A query only reads, and a command changes what's saved.
pub type Request = query(Query) | command(Command)

// Why a request has no answer. The designer is sent "ERR" and the case's name.
pub type Rejection =
  | unknown  // There's no such command.
  | args     // Its arguments are wrong.
  | missing  // There's no such spot.
  | build    // The spot has an incident in that build or a newer one.
  | unsaved  // The disk or memory is full or failing.

pub fn parse_request(line: [u8]) -> Request fails Rejection {
  match line.utf8_lossy().words().list() {
    ["JOB", player, build] => {
      :command(:job(PlayerName.of(player) else fail :args, parse_build(build) else fail :args))
    }
    ["CLOSE", id, build] => {
      :command(:close(parse_positive(id) else fail :args, parse_build(build) else fail :args))
    }
    ["REOPEN", id] => :command(:reopen(parse_positive(id) else fail :args))
    ["CLOSED"] => :query(:closed)
    ["JOB" | "CLOSE" | "REOPEN" | "CLOSED", ..] => fail :args
    else => :query(parse(line))
  }
}

pub fn parse(line: [u8]) -> Query fails Rejection {
  text = line.utf8() else fail :unknown
  match text.words().list() {
    ["WORST"] => :worst(default_count)
    ["WORST", count] => :worst(parse_positive(count) else fail :args)
    ["FIXED"] => :fixed(default_count)
    ["FIXED", count] => :fixed(parse_positive(count) else fail :args)
    ["SPOT", id] => :spot(parse_positive(id) else fail :args)
    ["UNTESTED", a, b] => :untested(parse_region(a, b) else fail :args, since: 0)
    ["UNTESTED", a, b, build] => {
      :untested(parse_region(a, b) else fail :args, since: parse_build(build) else fail :args)
    }
    ["RETESTS", build] => :retests(parse_build(build) else fail :args, default_count)
    ["RETESTS", build, count] => {
      :retests(parse_build(build) else fail :args, parse_positive(count) else fail :args)
    }
    ["WORST" | "FIXED" | "SPOT" | "UNTESTED" | "RETESTS", ..] => fail :args
    else => fail :unknown
  }
}

fn parse_region(a: Str, b: Str) -> Region? {
  coverage.region_between(try parse_corner(a), try parse_corner(b))
}

fn parse_corner(word: Str) -> Point? {
  [x, y, z] = word.split(',').list() else return none
  space.parse_point(x, y, z)
}

pub fn answer(state: State, query: Query, minimums: Minimums, now: Moment) -> List<Text>
    fails Rejection {
  // WORST and FIXED have a line for each spot at the top of their ranking, in its order.
  claim if query is :worst(count) | :fixed(count) {
    spec listing: Listing = if query is :fixed(_) { :fixed } else { :worst }
    spec ranks = ranking.worst_first(state.spots, listing, minimums)
    succeeds
      and result.size == min(count, ranks.size)
      and every i, line in result { line.starts_with("spot {ranks[i].id} ") }
  }

  match query {
    :worst(count) => summaries(state, :worst, count, minimums)
    :fixed(count) => summaries(state, :fixed, count, minimums)
    :spot(id) => details(state, id, minimums)
    :untested(region, since) => state.coverage.untested(region, since, state.radius).map(area_line)
    :retests(build, count) => retests.due(state, build, count, minimums, now).map(retest_line)
    :closed => closed_lines(state)
  }
}

pub fn check(state: State, command: Command) fails Rejection {
  match command {
    :job(_, _) => {}
    :close(id, build) => {
      history = state.spots.histories.get(id) else fail :missing
      if not history.can_close(build) { fail :build }
    }
    :reopen(id) => if not state.spots.histories.has(id) { fail :missing }
  }
}

pub fn carry_out(edit state: State, command: Command, policy: Policy, now: Moment) -> List<Text>
    fails Rejection {
  spec before = (old state).spots.histories

  claim if fails { identical(state, old state) }

  // CLOSE and REOPEN are refused for just these reasons, and otherwise do as they say.
  claim if command is :close(id, build) {
    if before.row(id) is some(history) {
      if history.can_close(build) {
        succeeds and state.spots.histories.row(id)?.closed_as_of == build
      } else {
        fails :build
      }
    } else {
      fails :missing
    }
  }

  claim if command is :reopen(id) {
    if before.row(id) is none {
      fails :missing
    } else {
      succeeds and state.spots.histories.row(id)?.closed_as_of is none
    }
  }

  // They change no other spot, no count and no job.
  claim if command is :close(id, _) | :reopen(id) {
    state.spots.histories.differs_only_at(before, id)
      and identical(state.spots.histories.row(id)?.tallies, before.row(id)?.tallies)
      and identical(state.jobs, (old state).jobs)
  }

  check(state, command)
  match command {
    :job(player, build) => {
      if retests.give_job(edit state, player, build, policy, now) is some(job) {
        return job_lines(state, job)
      }
    }
    :close(id, build) => state.spots.close(id, build)
    :reopen(id) => state.spots.reopen(id)
  }

  []
}

fn summaries(state: State, listing: Listing, count: Int, minimums: Minimums) -> List<Text> {
  ranking.worst_first(state.spots, listing, minimums).first_items(count).map(rank => {
    history = state.spots.histories.get(rank.id) else panic("it was just ranked")
    summary(state, rank.id, history, minimums)
  })
}

fn details(state: State, id: SpotId, minimums: Minimums) -> List<Text> fails Rejection {
  history = state.spots.histories.get(id) else fail :missing
  var lines: List<Text> = [summary(state, id, history, minimums)]
  lines.append(state.spots.read_symptoms(id, symptoms => approach_lines(symptoms.approach)))
  for build in history.tallies.keys().sorted() {
    tally = history.in_build(build)
    lines.push(
      "build {build} incidents={tally.incidents} crossings={tally.crossings()} clean={tally.clean}"
    )
  }

  if history.closed_as_of is some(build) { lines.push(closed_line(id, build)) }
  lines
}

fn closed_lines(state: State) -> List<Text> {
  var lines = List<Text>()
  for row in state.spots.histories.all() {
    if row.value().closed_as_of is some(build) { lines.push(closed_line(row.key(), build)) }
  }

  lines
}

fn closed_line(id: SpotId, build: Build) -> Text { "closed {id} build={build}" }

fn approach_lines(approach: Approach) -> List<Text> {
  Approach { player, build, kind, .. } = approach
  ["approach {kind.name} build={build} player={player}"] + step_lines(approach)
}

fn step_lines(approach: Approach) -> List<Text> {
  Approach { lead_up, incident, .. } = approach
  (lead_up + [incident]).map(step => "step {step.time - incident.time}ms {commas(step.point)}")
}

fn job_lines(state: State, job: Job) -> List<Text> {
  steps = state.spots.read_symptoms(job.spot, symptoms => step_lines(symptoms.approach))
  ["job {job.spot} walks={job.walks}"] + steps
}

fn summary(state: State, id: SpotId, history: History, minimums: Minimums) -> Text {
  place = state.spots.places.get(id) else panic("every spot has a place")
  tally = history.bad_tally()
  kinds = state.spots.read_symptoms(id, symptoms => kind_names(symptoms.kinds))
  percent = 100.0 * F64(tally.incidents) / F64(tally.crossings())
  "spot {id} {history.status(minimums).name} {kinds} at={commas(place.center)}"
    + " build={history.bad_build} incidents={tally.incidents} crossings={tally.crossings()}"
    + " rate={percent.to_fixed(2)}% clean_since={history.clean_since()} needs={history.needs(minimums)}"
}

fn kind_names(kinds: [IncidentKind]) -> Text { kinds.map(kind => kind.name).sorted().join(",") }

fn retest_line(retest: Retest) -> Text {
  "retest {retest.spot} {retest.readiness.word} wanted={retest.wanted} booked={retest.booked}"
    + " replays={retest.replays} misses={retest.misses}"
}

fn area_line(area: Area) -> Text {
  square_meters = area.size().ceil_div(100 * 100)
  "area from={area.from_x},{area.from_y} to={area.to_x},{area.to_y} square_meters={square_meters}"
}

fn commas(point: Point) -> Text { "{point.x},{point.y},{point.z}" }
