// Decides whether a report is a new incident, from a player's trouble, its descent and the holes
// that it's in.
part condition_proofs

import ./datagram { Report }
import ./descent { Descent, is_fast_drop }
import ./holes { Holes }
import ./settling { is_away }
import ./space { Point, Radius }
import ./trouble { Trouble, Verdict, is_off_to_the_side }

pub data Condition {
  trouble: Trouble? = none,
  descent: Descent = Descent {},
  holes: Holes = Holes {},
}

// `previous` is none after a spawn or a restart.
pub fn Condition.observe(edit self, previous: Report?, report: Report, radius: Radius) -> Verdict {
  spec is_repeat = report.event is :incident(:fell) and any fall in old @holes.falls {
    space.squared_distance(report.point, fall) <= radius * radius
  }

  // Only an incident is ever counted. A player who was fine has it counted, unless it's a fall
  // that it hasn't come back up from, and is in trouble either way.
  claim if report.event is :incident(_) { @trouble is not none } else { not result.is_new }
  claim if old @trouble is none and report.event is :incident(_) { result.is_new == not is_repeat }

  // Any other report is judged as it stands, so the claims on trouble.follow hold of it.
  claim Descent.follow.calls.size == 1
  claim trouble.note_repeated_fall.calls.size == if is_repeat { 1 } else { 0 }
  claim trouble.follow.calls.size == if is_repeat { 0 } else { 1 }
  claim before Descent.follow(descent, from, seen) {
    descent == old @descent and from == previous and seen == report
  }

  claim before trouble.follow(was, from, seen, falling, scale) {
    was == old @trouble
      and (from, seen, scale) == (previous, report, radius)
      and falling == (Descent.follow returned true)
  }

  claim if is_repeat { result is :in_trouble } else { trouble.follow returned result }

  is_falling = @descent.follow(previous, report)
  if @holes.is_repeat(report, radius) {
    trouble.note_repeated_fall(edit @trouble, report)
    return :in_trouble
  }

  verdict = trouble.follow(edit @trouble, previous, report, is_falling, radius)
  @holes.follow(report, @trouble, radius)
  verdict
}
