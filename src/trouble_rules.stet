// The rules that `follow` is proved to keep. They're written apart from its code, so that one slip
// can't change both.
part of trouble

pub spec fn Trouble.has_counted(self, point: Point) -> Bool {
  point == @origin or @other_floors.has(point)
}

// The trouble as a report is measured against it.
spec fn Trouble.seen_from(self, report: Report, radius: Radius) -> Trouble {
  at = @floor_returned_to(report, radius) else return self
  Trouble { ..self, origin: @other_floors[at], stay: none, has_jumped: true }
}

pub spec fn is_off_to_the_side(point: Point, from: Point, radius: Radius) -> Bool {
  dx = point.x - from.x
  dy = point.y - from.y
  dx * dx + dy * dy > 4 * radius * radius
}

// Nothing is kept of any earlier trouble but its floors.
spec fn Trouble.was_just_begun_by(self, incident: Report) -> Bool {
  self == Trouble { origin: incident.point, last_sign: incident.time, other_floors: @other_floors }
}

// What each verdict means, in terms of the trouble before and after the report.
spec fn verdict_on(was: Trouble?, after: Trouble?, is_new: Bool) -> Verdict {
  trouble = after else return if was is none { :fine } else { :got_away }
  if not is_new { return :in_trouble }
  if was is none { return :first_incident }
  if trouble.other_floors.is_empty() { :next_incident } else { :next_floor }
}

// One call of `follow` for a player who was in trouble, and what came of it.
spec data Step {
  was: Trouble,
  previous: Report?,
  report: Report,
  is_falling: Bool,
  radius: Radius,
  is_new: Bool,
  after: Trouble?,
}

spec fn Step.moves_or_ends_by_the_rules(self) -> Bool {
  Step { was, previous, report, is_falling, radius, is_new, after } = self
  is_incident = report.event is :incident(_)
  before = was.seen_from(report, radius)
  rise = report.point.z - before.origin.z
  was_there = rise.abs() > radius and before.stay?.is_above == (rise > 0)
  was_spawned_there = was_there and before.stay?.was_spawned == true
  has_stood_there = was_there
    and before.stay is some(stay)
    and report.time - stay.since >= 5_000
    and previous is some(last)
    and report.time - last.time <= 2_000
  is_recent = if previous is none {
    before.is_carried_off and report.event is not :spawn
  } else {
    report.time - before.last_sign < 5_000
  }

  is_quiet = not is_recent and not is_falling
  is_near = space.squared_distance(report.point, before.origin) <= 4 * radius * radius
  is_far_from_all = every floor in was.other_floors + [was.origin] {
    space.squared_distance(report.point, floor) > 4 * radius * radius
  }

  // **The next floor.** An incident there is new if the player was spawned there, or has been
  // reporting from there for five seconds, and has been quiet for as long and isn't falling.
  // **Stuck for an hour.** Nothing else is counted while the player stays within two radii of its
  // incident, however long that takes. Nor is it while the player falls or the reports of trouble
  // keep coming, even if the player is carried off.
  is_on_next_floor = was_spawned_there or (has_stood_there and is_quiet)

  // **Getting away.** The trouble ends once the player is further off from all of its incidents
  // and quiet, unless it may be in the middle of a high jump. Only then are its floors forgotten.
  is_counted = is_new and after?.other_floors.is_empty() == (is_far_from_all and is_quiet)
  is_not_jumping = is_on_next_floor
    or report.event is :spawn
    or rise.abs() <= radius
    or is_off_to_the_side(report.point, before.origin, radius)

  if is_incident and is_on_next_floor {
    is_counted
  } else if is_near or not is_quiet {
    not is_new and after?.origin == before.origin
  } else if is_not_jumping {
    if is_incident {
      is_counted
    } else if is_far_from_all {
      after is none
    } else {
      after?.origin == before.origin
    }
  } else if before.has_jumped or (report.event is :at and previous is not none) {
    not is_new and after?.origin == before.origin
  } else {
    true
  }
}

// **Each floor once.** Within two radii of any of its incidents the trouble goes on, and within a
// radius of that one's height nothing is counted.
spec fn Step.counts_each_floor_once(self) -> Bool {
  every floor: Point {
    if @was.has_counted(floor) and @report.point.is_within(2 * @radius, floor) {
      @after is some(after)
        and (not @is_new
          or ((@report.point.z - floor.z).abs() > @radius and not after.other_floors.is_empty()))
    }
  }
}

// The floors that are remembered are just those that were counted, until there's a fifth.
spec fn Step.remembers_the_counted_floors(self) -> Bool {
  after = @after else return true
  if not @is_new {
    return after.other_floors.size == @was.other_floors.size
      and every point: Point { after.has_counted(point) == @was.has_counted(point) }
  }

  if after.other_floors.is_empty() { return true }
  after.other_floors.size == min(@was.other_floors.size + 1, 3) and every point: Point {
    if after.other_floors.has(point) {
      @was.has_counted(point)
    } else {
      @was.other_floors.size >= 3 or not @was.has_counted(point)
    }
  }
}

// Only an incident, a fall, a spawn or a restart begins the five quiet seconds again, and shows
// whether the player has been carried off.
spec fn Step.notes_each_sign(self) -> Bool {
  after = @after else return true
  before = @was.seen_from(@report, @radius)
  is_sign = @report.event is :incident(_) or @previous is none or @is_falling
  is_far = space.squared_distance(@report.point, before.origin) > 4 * @radius * @radius
  shows_where = is_sign and (is_far or @report.event is not :incident(:fell))

  after.last_sign == (if is_sign { @report.time } else { before.last_sign })
    and (@is_new
      or after.is_carried_off == if shows_where { is_far } else { before.is_carried_off })
}

// A stay is noticed at once, and lasts while the player is on that side. A spawn marks it, and
// only a silence of over two seconds, a spawn or a restart begins its five seconds again.
spec fn Step.times_each_stay(self) -> Bool {
  after = @after else return true
  if @is_new { return true }

  before = @was.seen_from(@report, @radius)
  rise = @report.point.z - before.origin.z
  if rise.abs() <= @radius { return after.stay is none }

  earlier = if before.stay?.is_above == (rise > 0) { before.stay } else { none }
  is_unbroken = @previous is some(last) and @report.time - last.time <= 2_000
  after.stay == Stay {
    is_above: rise > 0,
    since: if is_unbroken and earlier is some(stay) { stay.since } else { @report.time },
    was_spawned: @report.event is :spawn or earlier?.was_spawned == true,
  }
}
