// Estimates by how much the caller's controller is less ready than it reports.
//
// A job's notice is the time from when it was reported ready until its sector began. A sector that
// goes by after too short a notice costs a revolution, but so does one that the controller has to
// retry, and the two look alike.
import ./pass { Report }
import ./timing { Rotation }

// Fewer than this in one pass may be just a controller's retries.
const telling_misses = 3

pub type Lag {
  too_short: Int? = none,  // the longest notice that's taken not to be enough
  enough: Int? = none,     // the shortest with which a sector was ever caught
}

pub fn Lag.new() -> Lag { Lag {} }

// The time to allow for it, which is a little more than the notice that was too short.
pub fn Lag.allowance(self, rotation: Rotation) -> Size {
  notice = @too_short else return 0
  notice + rotation / 200
}

// Takes in the reports of a whole pass.
pub fn Lag.learn(edit self, reports: [Report], rotation: Rotation, sector_time: Size) {
  waits = reports
    .filter(report => report.outcome is not :failed)
    .map(report => report.times.finished - sector_time - report.times.ready)

  // No controller is taken to need more than a quarter of a revolution.
  enough = min(@enough else rotation / 4, waits.min() else rotation)
  @enough = enough

  // A job that waited for more than a revolution let its sector go by. That was a retry if it had
  // ample notice, which is a sector's time, and as much as has been enough for another.
  ample = max(sector_time, enough)
  missed = waits.map(wait => wait - rotation).filter(notice => 0 <= notice < ample)
  if missed.size < telling_misses { return }
  for notice in missed { @too_short = max(notice, @too_short else notice) }
}
