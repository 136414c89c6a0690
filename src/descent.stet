// Tells falling from coming down after a jump. Both lose height fast, but a jump soon ends, and
// can't take a player far below the slope that it was on.
import ./datagram { Report }

const ms_per_cm = 2  // Five meters a second is fast.

// A jump accounts for this much.
const max_lead = 300 * ms_per_cm
const max_time = 3_000

// Both are in milliseconds.
pub data Descent {
  time: Int = 0,  // how long the player has been dropping fast, with no break
  lead: Int = 0,  // how far it has got ahead of that speed, up to max_lead
}

pub fn is_fast_drop(previous: Report?, report: Report) -> Bool {
  // That's losing height at five meters a second or more, from one report to the next.
  claim result
    == (previous is some(last)
      and last.point.z > report.point.z
      and 1_000 * (last.point.z - report.point.z) >= 500 * (report.time - last.time))

  before = previous else return false
  drop = before.point.z - report.point.z
  drop > 0 and drop * ms_per_cm >= report.time - before.time
}

// Returns whether the player is falling. `previous` is none after a spawn or a restart.
pub fn Descent.follow(edit self, previous: Report?, report: Report) -> Bool {
  // **Falling** is a fast drop, once those have gone on for over three seconds, or have put the
  // player over 3 m ahead of that speed.
  claim if previous is some(last) {
    spec elapsed = report.time - last.time
    spec lead = old @lead + 2 * (last.point.z - report.point.z) - elapsed
    result == (is_fast_drop(previous, report) and (old @time + elapsed > 3_000 or lead > 600))
  } else {
    not result
  }

  var is_falling = false
  if previous is some(last) {
    elapsed = report.time - last.time
    gain = (last.point.z - report.point.z) * ms_per_cm - elapsed
    @time = if gain >= 0 { @time + elapsed } else { 0 }
    is_falling = is_fast_drop(last, report) and (@time > max_time or @lead + gain > max_lead)
    @lead = (@lead + gain).clamp(0, max_lead)
  } else {
    self = Descent {}
  }

  // What follows a reported fall needn't show that it's no jump.
  if report.event is :incident(:fell) { @lead = max_lead }
  is_falling
}
