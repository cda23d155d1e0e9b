// Estimates by how much the caller's controller is less ready than it reports.
//
// A job's notice is the time from when it was reported ready until its sector began. A sector that
// goes by after too short a notice costs a revolution, but so does one that the controller has to
// retry, and the two look alike. Allowing for a lag stops the misses that show it, so now and then
// a track is tried without the allowance, to see whether they come back.
import ./pass { Report }
import ./timing { Rotation }

// Fewer than this in one pass may be just a controller's retries, unless a lag has shown before.
const telling_misses = 3

const passes_per_track = 2

pub type Lag {
  tick: Size,                        // of the caller's clock
  too_short: Int? = none,            // the longest notice that's taken not to be enough
  enough: Int? = none,               // the shortest with which a sector was ever caught
  calm_passes: Int = 0,              // since the last that showed a lag
  patience: Int = passes_per_track,  // after how many of those the allowance is left off
}

pub fn Lag.new(tick: Size = 0) -> Lag { Lag { tick } }

fn Lag.is_on_trial(self) -> Bool { @calm_passes >= @patience }

// The time to allow for it, which is a little more than the notice that was too short.
pub fn Lag.allowance(self, rotation: Rotation) -> Size {
  if @is_on_trial() { return 0 }
  notice = @too_short else return 0
  max(notice + rotation / 200, 0)
}

// By how much the caller may be more ready than it reports. A sector's time and a setup may each
// have been read a tick too long, which can be more than the gap between two sectors. It gets the
// benefit of that doubt unless it's been missing sectors.
pub fn Lag.rounding(self) -> Size {
  if @too_short is none or @is_on_trial() { 2 * @tick } else { 0 }
}

// Takes in the reports of a whole pass.
pub fn Lag.learn(edit self, reports: [Report], rotation: Rotation, sector_time: Size) {
  waits = reports
    .filter(report => report.outcome is not :failed)
    .map(report => report.times.finished - sector_time - report.times.ready)

  // No controller is taken to need more than a quarter of a revolution.
  enough = min(@enough else rotation / 4, waits.min() else rotation)
  @enough = enough

  // A job that waited for more than a revolution let its sector go by. That was a retry if it had
  // ample notice, which is a sector's time, and as much as has been enough for another.
  ample = max(sector_time, enough)
  missed = waits.map(wait => wait - rotation).filter(notice => -@rounding() <= notice < ample)
  is_shown = missed.size >= if @is_on_trial() { 1 } else { telling_misses }
  if not is_shown { return @learn_calm() }
  for notice in missed { @too_short = max(notice, @too_short else notice) }

  // The more revolutions a trial has lost, the further off the next one is.
  if @is_on_trial() { @patience *= 4 * missed.size }
  @calm_passes = 0
}

// If a whole track has no miss without the allowance, the misses were retries, and are forgotten.
fn Lag.learn_calm(edit self) {
  if @too_short is none { return }
  @calm_passes += 1
  if @calm_passes == @patience + passes_per_track { self = Lag { tick: @tick, enough: @enough } }
}
