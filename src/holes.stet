// The falls that a player hasn't come back up from. Down there it can get away from its trouble and
// travel on, but it can't fall at the same place again.
import ./datagram { Report }
import ./space { Point, Radius }
import ./trouble { Trouble }

const falls_kept = 4

pub data Holes { falls: List<Point> = [] }

pub fn Holes.is_repeat(self, report: Report, radius: Radius) -> Bool {
  report.event is :incident(:fell) and @falls.any(fall => report.point.is_within(radius, fall))
}

// Call this for each report that's no repeat, with the trouble that it left the player in.
pub fn Holes.follow(edit self, report: Report, trouble: Trouble?, radius: Radius) {
  if report.event is :spawn { @falls.clear() }

  // While a fall's own trouble lasts, the player may have yet to go down.
  @falls.retain(fall => {
    2 * (fall.z - report.point.z) > radius or trouble?.has_floor_at(fall, radius) == true
  })

  // A fall anywhere else wasn't counted, and still can be.
  if report.event is :incident(:fell) and trouble?.has_floor_at(report.point, radius) == true {
    if @falls.size >= falls_kept { _ = @falls.remove(0) }
    @falls.push(report.point)
  }
}
