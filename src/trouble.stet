// Tells a new incident from more news of the same one. A player is in trouble from an incident
// until it has got away, and whatever it reports meanwhile is part of that incident.
import ./datagram { GameTime, Report }
import ./space { Point, Radius }

// How long a player has to go without trouble, in milliseconds, before we believe that it's fine.
pub const settle_time = 5_000

const falling_speed = 500  // centimeters a second

pub data Trouble { origin: Point, last_sign: GameTime }

pub data Condition { trouble: Trouble? = none }

// This is further than the radius, so that jitter at the edge of a spot doesn't leave and return.
pub fn is_away(point: Point, from: Point, radius: Radius) -> Bool {
  not point.is_within(2 * radius, from)
}

// Returns whether the report is a new incident. `previous` is none if the player was put here.
pub fn Condition.observe(edit self, previous: Report?, report: Report, radius: Radius) -> Bool {
  spec is_incident = report.event is :incident(_)

  // A player who was fine has its incident counted, and only an incident is ever counted.
  claim if old @trouble is none { result == is_incident }
  claim if result { is_incident and @trouble?.origin == report.point }
  claim if is_incident { @trouble?.last_sign == report.time }

  // **Stuck for an hour.** Nothing more is counted while the player stays within two radii of its
  // incident and has none on another floor, however long that takes. Nor is it while the reports of
  // trouble keep coming, even if the player is carried off.
  claim if old @trouble is some(before) {
    spec has_stayed = space.squared_distance(report.point, before.origin) <= 4 * radius * radius
      and (not is_incident or (report.point.z - before.origin.z).abs() <= radius)
    spec is_recent = previous is not none and report.time - before.last_sign < 5_000
    if has_stayed or is_recent { not result and @trouble?.origin == before.origin }
  }

  if edit @trouble is some(trouble) {
    if is_over(trouble, previous, report, radius) {
      @trouble = none
    } else {
      // A new run has a new clock, so a player who was put here has to start its wait again.
      if report.event is :incident(_) or previous is none or is_falling(previous, report) {
        trouble.last_sign = report.time
      }

      return false
    }
  }

  if report.event is not :incident(_) { return false }
  @trouble = Trouble { origin: report.point, last_sign: report.time }
  true
}

fn is_over(trouble: Trouble, previous: Report?, report: Report, radius: Radius) -> Bool {
  // The next floor can be nearer than two radii. Only an incident counts there, and not a position,
  // since a stuck player may be jumping.
  is_on_another_floor =
    report.event is :incident(_) and (report.point.z - trouble.origin.z).abs() > radius
  if not (is_on_another_floor or is_away(report.point, trouble.origin, radius)) { return false }
  if previous is none { return true }
  report.time - trouble.last_sign >= settle_time and not is_falling(previous, report)
}

// A player under the ground gets ever further from its incident, and may not report it again.
fn is_falling(previous: Report?, report: Report) -> Bool {
  before = previous else return false
  drop = before.point.z - report.point.z
  drop > 0 and drop * 1_000 / falling_speed >= report.time - before.time
}

// **Jumping for an hour.** Only a proof calls this. A player that stays within two radii of its
// incident adds no other, whatever it reports and for however long, if it's always back within a
// radius of that height in under five seconds, and isn't spawned beyond that.
pub fn jumping_adds_no_incident(incident: Report, later: [Report], radius: Radius) -> Bool {
  require incident.event is :incident(_)
  claim result

  var condition = Condition {}, previous = incident, last_on_floor = incident.time
  _ = condition.observe(none, incident, radius)
  for report in later {
    invariant condition.trouble?.origin == incident.point

    if (report.point.z - incident.point.z).abs() <= radius {
      last_on_floor = report.time
    } else if report.event is :spawn or report.time - last_on_floor >= 5_000 {
      break
    }

    if report.time < previous.time or not report.point.is_within(2 * radius, incident.point) {
      break
    }

    if condition.observe(if report.event is :spawn { none } else { previous }, report, radius) {
      return false
    }

    previous = report
  }

  true
}
