// The lines that answer a request. docs/reference.md has the format.
import ./approach { Approach }
import ./coverage { Area }
import ./datagram { Build, IncidentKind }
import ./history { History, Minimums }
import ./jobs { Job }
import ./retests { Retest }
import ./space { Point }
import ./spots { SpotId, Spots }

pub fn summary(spots: Spots, id: SpotId, history: History, minimums: Minimums) -> Text {
  place = spots.places.get(id) else panic("every spot has a place")
  tally = history.bad_tally()
  kinds = spots.read_symptoms(id, symptoms => kind_names(symptoms.kinds))
  percent = 100.0 * F64(tally.incidents) / F64(tally.crossings())
  "spot {id} {history.status(minimums).name} {kinds} at={commas(place.center)}"
    + " build={history.bad_build} incidents={tally.incidents} crossings={tally.crossings()}"
    + " rate={percent.to_fixed(2)}% clean_since={history.clean_since()} needs={history.needs(minimums)}"
}

pub fn details(spots: Spots, id: SpotId, history: History, minimums: Minimums) -> List<Text> {
  var lines: List<Text> = [summary(spots, id, history, minimums)]
  lines.append(spots.read_symptoms(id, symptoms => approach_lines(symptoms.approach)))
  for build in history.tallies.keys().sorted() {
    tally = history.in_build(build)
    lines.push(
      "build {build} incidents={tally.incidents} crossings={tally.crossings()} clean={tally.clean}"
    )
  }

  if history.closed_as_of is some(build) { lines.push(closed_line(id, build)) }
  lines
}

pub fn closed_line(id: SpotId, build: Build) -> Text { "closed {id} build={build}" }

pub fn job_lines(spots: Spots, job: Job) -> List<Text> {
  steps = spots.read_symptoms(job.spot, symptoms => step_lines(symptoms.approach))
  ["job {job.spot} walks={job.walks}"] + steps
}

pub fn retest_line(retest: Retest) -> Text {
  "retest {retest.spot} {retest.readiness.word} wanted={retest.wanted} booked={retest.booked}"
    + " replays={retest.replays} misses={retest.misses}"
}

pub fn area_line(area: Area) -> Text {
  square_meters = area.size().ceil_div(100 * 100)
  "area from={area.from_x},{area.from_y} to={area.to_x},{area.to_y} square_meters={square_meters}"
}

fn approach_lines(approach: Approach) -> List<Text> {
  Approach { player, build, kind, .. } = approach
  ["approach {kind.name} build={build} player={player}"] + step_lines(approach)
}

fn step_lines(approach: Approach) -> List<Text> {
  Approach { lead_up, incident, .. } = approach
  (lead_up + [incident]).map(step => "step {step.time - incident.time}ms {commas(step.point)}")
}

fn kind_names(kinds: [IncidentKind]) -> Text { kinds.map(kind => kind.name).sorted().join(",") }

fn commas(point: Point) -> Text { "{point.x},{point.y},{point.z}" }
