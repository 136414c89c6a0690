// What holds of a player's incidents over any number of reports. Only proofs call these functions.
// Each plays every run of some kind, and claims that nothing in it is miscounted.
part of condition

// **Jumping for an hour.** A player that stays within two radii of its
// incident adds no other, whatever it reports and for however long, if it's always back within a
// radius of that height in under five seconds, and isn't spawned beyond that.
pub fn jumping_adds_no_incident(incident: Report, later: [Report], radius: Radius) -> Bool {
  require incident.event is :incident(_)
  claim result

  var condition = Condition {}, previous = incident, last_on_floor = incident.time
  _ = condition.observe(none, incident, radius)
  for report in later {
    invariant condition.trouble?.origin == incident.point and last_on_floor <= previous.time
    invariant condition.trouble?.other_floors.size == 0
    invariant if condition.trouble?.stay is some(stay) {
      not stay.was_spawned and stay.since >= last_on_floor
    }

    if (report.point.z - incident.point.z).abs() <= radius {
      last_on_floor = report.time
    } else if report.event is :spawn or report.time - last_on_floor >= 5_000 {
      break
    }

    if report.time < previous.time or not report.point.is_within(2 * radius, incident.point) {
      break
    }

    from = if report.event is :spawn { none } else { some(previous) }
    if condition.observe(from, report, radius).is_new { return false }
    previous = report
  }

  true
}

// **Walking away.** A player that goes on from an incident, by any way on
// which it never drops fast, doesn't lose its next one, if that's five seconds later and over two
// radii to the side.
pub fn next_incident_is_counted(
  first: Report,
  way: [Report],
  next: Report,
  radius: Radius,
) -> Bool {
  require first.event is :incident(_) and next.event is :incident(_)
  require next.time - first.time >= 5_000
  claim if is_off_to_the_side(next.point, first.point, radius) { result }

  var condition = Condition {}, previous = first
  _ = condition.observe(none, first, radius)
  for report in way {
    invariant if condition.trouble is some(trouble) {
      trouble.origin == first.point
        and trouble.last_sign == first.time
        and trouble.other_floors.is_empty()
    }

    invariant every fall in condition.holes.falls { fall == first.point }

    if report.event is not :at or is_fast_drop(previous, report) { return true }
    _ = condition.observe(previous, report, radius)
    previous = report
  }

  is_fast_drop(previous, next) or condition.observe(previous, next, radius).is_new
}

// **Jumping away.** Nor does a player that jumps as it goes, however often
// it reports, if it stays within 3 m of ground that drops by four meters a second at most. Each
// report comes with the player's height above that ground, on which it had its first incident.
pub fn jumps_lose_no_incident(first: Report, way: [(Report, Int)], radius: Radius) -> Bool {
  require first.event is :incident(_)
  claim result

  var condition = Condition {}, previous = first, ground: Int = first.point.z
  _ = condition.observe(none, first, radius)
  for (report, height) in way {
    invariant if condition.trouble is some(trouble) {
      trouble.origin == first.point
        and trouble.last_sign == first.time
        and trouble.other_floors.is_empty()
    }

    invariant every fall in condition.holes.falls { fall == first.point }

    // The descent so far is no more than the top of a jump would account for.
    invariant 0 <= previous.point.z - ground <= 300
      and condition.descent.lead <= 2 * (300 - (previous.point.z - ground))
      and condition.descent.time <= 10 * (300 - (previous.point.z - ground))

    if report.event is :spawn or report.time < previous.time or not (0 <= height <= 300) { break }
    if 5 * (ground - (report.point.z - height)) > 2 * (report.time - previous.time) { break }

    is_new = condition.observe(previous, report, radius).is_new
    if report.event is :incident(_) {
      is_to_the_side = is_away(Point { ..report.point, z: first.point.z }, first.point, radius)
      return is_new or not is_to_the_side or report.time - first.time < 5_000
    }

    previous = report
    ground = report.point.z - height
  }

  true
}

// **In a hole.** A fall is never counted again within a radius of where it
// began, whatever the player reports and whenever it restarts, while it stays over half a radius
// below there, isn't spawned and has no fall anywhere else.
pub fn fall_counts_once(fall: Report, moves: [(Report?, Report)], radius: Radius) -> Bool {
  require fall.event is :incident(:fell)
  claim result

  var condition = Condition {}
  _ = condition.observe(none, fall, radius)
  for (previous, report) in moves {
    invariant condition.holes.falls.has(fall.point)

    is_fall = report.event is :incident(:fell)
    if is_fall and not report.point.is_within(radius, fall.point) { break }
    if report.event is :spawn { break }
    if not is_fall and 2 * (fall.point.z - report.point.z) <= radius { break }
    if condition.observe(previous, report, radius).is_new and is_fall { return false }
  }

  true
}

// **Trapped.** On up to four floors, no incident is counted within two
// radii, and one in height, of an earlier one, whatever the player reports and whenever it
// restarts. That lasts until it's fine, or has a new incident, over two radii from all of them.
pub fn each_floor_counts_once(moves: [(Report?, Report)], radius: Radius) -> Bool {
  claim result

  var condition = Condition {}, counted = List<Point>()
  for (previous, report) in moves {
    invariant if condition.trouble is some(trouble) {
      counted.size == trouble.other_floors.size + 1
        and counted.size <= 4
        and every point in counted { trouble.has_counted(point) }
    } else {
      counted.is_empty() and condition.holes.falls.is_empty()
    }

    here = report.point
    is_far = counted.all(earlier => not here.is_within(2 * radius, earlier))
    is_repeat = counted.any(earlier => {
      here.is_within(2 * radius, earlier) and (here.z - earlier.z).abs() <= radius
    })

    is_new = condition.observe(previous, report, radius).is_new
    if is_new and is_repeat { return false }
    if is_new and counted.size == 4 { break }
    if is_far and not counted.is_empty() and (is_new or condition.trouble is none) { break }
    if is_new { counted.push(here) }
  }

  true
}
