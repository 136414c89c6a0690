// Tells a new incident from more news of the same one. A player is in trouble from an incident
// until it has got away, and meanwhile it adds at most one incident on each other floor.
part trouble_rules

import ./datagram { GameTime, Report }
import ./settling { is_away, settle_time }
import ./space { Point, Radius }
import ./stride

const floors_kept = 4

// A player's time more than a radius above or below its trouble, which is a jump or another floor.
pub data Stay {
  is_above: Bool,
  since: GameTime,  // when its reports from there began, or went on after a gap
  was_spawned: Bool = false,
}

pub data Trouble {
  origin: Point,  // its incident on the floor where the player last was
  last_sign: GameTime,
  stay: Stay? = none,
  has_jumped: Bool = false,      // whether it has come back from a stay
  is_carried_off: Bool = false,  // whether its last sign was over two radii from the origin

  // Its other incidents, in the order in which the player last left their floors.
  other_floors: List<Point> = [],
}

// What a report shows, and whether that's a new incident.
pub table Verdict | is_new: Bool {
  fine            | false  // The player was fine, and still is.
  first_incident  | true   // It was fine until now.
  in_trouble      | false  // Its trouble goes on, or it has repeated a fall.
  next_floor      | true   // It's trapped, and has reached another floor.
  got_away        | false  // Its trouble is over.
  next_incident   | true   // It got away, straight into new trouble.
}

fn is_on_floor(point: Point, incident: Point, radius: Radius) -> Bool {
  not is_away(point, incident, radius) and (point.z - incident.z).abs() <= radius
}

pub fn Trouble.has_floor_at(self, point: Point, radius: Radius) -> Bool {
  is_on_floor(point, @origin, radius)
    or @other_floors.any(floor => is_on_floor(point, floor, radius))
}

// Begins, keeps up or ends a player's trouble. `previous` is none after a spawn or a restart.
pub fn follow(
  edit current: Trouble?,
  previous: Report?,
  report: Report,
  is_falling: Bool,
  radius: Radius,
) -> Verdict {
  require previous is not none or not is_falling

  spec is_incident = report.event is :incident(_)

  // An incident puts a player who was fine in trouble, and nothing else does.
  claim if old current is none { result.is_new == is_incident }
  claim if old current is none and current is some(after) {
    result.is_new and after.other_floors.is_empty()
  }

  claim if result.is_new {
    is_incident and current is some(after) and after.was_just_begun_by(report)
  }

  claim if is_incident { current?.last_sign == report.time }

  claim result == verdict_on(old current, current, result.is_new)

  // The rules for a player who was already in trouble are in trouble_rules.stet.
  claim if old current is some(was) {
    spec step = Step {
      was,
      previous,
      report,
      is_falling,
      radius,
      is_new: result.is_new,
      after: current,
    }

    step.moves_or_ends_by_the_rules()
      and step.counts_each_floor_once()
      and step.remembers_the_counted_floors()
      and step.notes_each_sign()
      and step.times_each_stay()
  }

  if edit current is some(trouble) {
    trouble.follow_floor(report, radius)
    trouble.follow_height(previous, report, radius)
    is_quiet = has_gone_quiet(trouble, previous, report, is_falling)
    has_left = has_left_origin(trouble, previous, report, is_quiet, radius)
    if has_left and is_quiet and trouble.is_away_from_all(report.point, radius) {
      current = if report.event is :incident(_) { begun_by(report) } else { none }
      return if current is none { :got_away } else { :next_incident }
    }

    if has_left and report.event is :incident(_) {
      trouble.add_floor(report)
      return :next_floor
    }

    // A new run has a new clock, so a player who was put here has to start its wait again.
    if report.event is :incident(_) or previous is none or is_falling {
      trouble.note_sign(report, radius)
    }

    return :in_trouble
  }

  if report.event is not :incident(_) { return :fine }
  current = begun_by(report)
  :first_incident
}

// A repeated fall is reported where it began, and not where the player is. So it keeps up any
// trouble that the player has had down there, and has it on that trouble's floor.
pub fn note_repeated_fall(edit current: Trouble?, fall: Report) {
  claim current
    == if old current is some(was) {
      Trouble {
        ..was,
        last_sign: fall.time,
        stay: none,
        has_jumped: was.has_jumped or was.stay is not none,
      }
    } else {
      Trouble { origin: fall.point, last_sign: fall.time }
    }

  if edit current is some(trouble) {
    trouble.end_stay()
    trouble.last_sign = fall.time
  } else {
    current = begun_by(fall)
  }
}

fn begun_by(incident: Report) -> Trouble {
  Trouble { origin: incident.point, last_sign: incident.time }
}

fn Trouble.add_floor(edit self, incident: Report) {
  floors = @other_floors + [@origin]
  self = Trouble { ..begun_by(incident), other_floors: floors.last_items(floors_kept - 1) }
}

// Returns which of the other floors the player has come back to, if it has.
fn Trouble.floor_returned_to(self, report: Report, radius: Radius) -> Size? {
  // Other claims measure from the floor that this gives. It's near the player, and is never given
  // in place of one that the player is still on.
  claim if result is some(at) {
    @other_floors.get(at) is some(floor)
      and report.point.is_within(2 * radius, floor)
      and (report.event is :spawn or (report.point.z - floor.z).abs() <= radius)
      and not (report.point.is_within(2 * radius, @origin)
        and (report.point.z - @origin.z).abs() <= radius)
  }

  here = report.point
  if is_on_floor(here, @origin, radius) { return none }
  if @other_floors.find_where(floor => is_on_floor(here, floor, radius)) is some(at) { return at }

  // A spawn that's near only one of the others puts the player on the floor next to that one.
  if report.event is not :spawn or not is_away(here, @origin, radius) { return none }
  @other_floors.find_where(floor => not is_away(here, floor, radius))
}

// Jumps are measured from the floor that the player is on, even if it reports no incident there.
fn Trouble.follow_floor(edit self, report: Report, radius: Radius) {
  at = @floor_returned_to(report, radius) else return
  floor = @other_floors.remove(at)
  @other_floors.push(@origin)
  @origin = floor
  @stay = none
  @has_jumped = true
}

fn Trouble.note_sign(edit self, report: Report, radius: Radius) {
  @last_sign = report.time
  if is_away(report.point, @origin, radius) {
    @is_carried_off = true
  } else if report.event is not :incident(:fell) {
    // A fall is reported where it began, so it doesn't show that the player is back.
    @is_carried_off = false
  }
}

fn Trouble.follow_height(edit self, previous: Report?, report: Report, radius: Radius) {
  rise = report.point.z - @origin.z
  is_level = rise.abs() <= radius
  if is_level or @stay?.is_above != (rise > 0) { @end_stay() }
  if is_level { return }

  var stay = @stay else Stay { is_above: rise > 0, since: report.time }
  is_unbroken = previous is some(last) and report.time - last.time <= stride.max_silence
  if not is_unbroken { stay.since = report.time }
  if report.event is :spawn { stay.was_spawned = true }
  @stay = stay
}

fn Trouble.end_stay(edit self) {
  if @stay is not none { @has_jumped = true }
  @stay = none
}

// Returns whether the player is above or below its trouble, and may only be in the air.
fn may_be_jumping(trouble: Trouble, previous: Report?, report: Report, radius: Radius) -> Bool {
  stay = trouble.stay else return false
  if stay.was_spawned or report.time - stay.since >= settle_time { return false }
  if not is_away(report.point, trouble.origin, radius) { return true }

  // A jump can be higher than two radii. But an incident or a restart that far up or down is taken
  // to be on another floor, unless the player has been seen to jump.
  is_in_line = not is_away(Point { ..report.point, z: trouble.origin.z }, trouble.origin, radius)
  is_in_line and (trouble.has_jumped or (report.event is :at and previous is not none))
}

fn has_left_origin(
  trouble: Trouble,
  previous: Report?,
  report: Report,
  is_quiet: Bool,
  radius: Radius,
) -> Bool {
  if may_be_jumping(trouble, previous, report, radius) { return false }

  // The next floor can be nearer than two radii. Only an incident moves the trouble there.
  if report.event is :incident(_) and trouble.stay is some(stay) {
    if stay.was_spawned { return true }
  } else if not is_away(report.point, trouble.origin, radius) {
    return false
  }

  is_quiet
}

fn Trouble.is_away_from_all(self, point: Point, radius: Radius) -> Bool {
  is_away(point, @origin, radius) and @other_floors.all(floor => is_away(point, floor, radius))
}

// A player under the ground gets ever further from its incident, and may not report it again.
fn has_gone_quiet(trouble: Trouble, previous: Report?, report: Report, is_falling: Bool) -> Bool {
  // A new run that begins far away shows that the player was moved, unless its trouble took it
  // there.
  if previous is none { return report.event is :spawn or not trouble.is_carried_off }
  report.time - trouble.last_sign >= settle_time and not is_falling
}
