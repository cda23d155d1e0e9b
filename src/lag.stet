// Estimates how far the caller's reports of being ready are from the truth, for one kind of job. A
// controller that lags is less ready than it reports, and gets an `allowance`. A coarse clock can
// make it seem less ready than it is, so it gets a `rounding` in its favor, unless it misses
// sectors.
//
// A job's notice is the time from when it was reported ready until its sector began. A sector that
// goes by after too short a notice costs a revolution, but so does one that the controller has to
// retry, and the two look alike. Allowing for a lag stops the misses that show it, so now and then
// it's left off, to see whether they come back.
//
// A pass may have just a few jobs, so misses are counted over a run: as many passes as it takes to
// make up a track's worth of jobs.
import ./margins
import ./pass { Report }
import ./spindle { Turning }
import ./timing { Rotation }

// Fewer than this in one run may be just a controller's retries, unless a lag has shown before.
const telling_misses = 3

const trial_runs = 2

pub type Lag {
  tick: Size,              // of the caller's clock
  track_size: Size,        // in sectors
  too_short: Int? = none,  // the longest notice that's taken not to be enough
  enough: Int? = none,     // the shortest with which a sector was ever caught
  run: Run = Run {},
  calm_runs: Int = 0,          // since the last that showed a lag
  patience: Int = trial_runs,  // after how many of those the allowance is left off
}

type Run {
  jobs: Int = 0,
  missed: List<Int> = [],  // the notices that may have been too short
}

pub fn Lag.new(tick: Size, track_size: Size) -> Lag { Lag { tick, track_size } }

fn Lag.is_on_trial(self) -> Bool { @calm_runs >= @patience }

// The time to allow for it, which is a little more than the notice that was too short.
pub fn Lag.allowance(self, rotation: Rotation) -> Size {
  if @is_on_trial() { return 0 }
  notice = @too_short else return 0
  max(notice + margins.on_lag(rotation), 0)
}

// By how much the caller may be more ready than it reports. A sector's time and a setup may each
// have been read a tick too long, which can be more than the gap between two sectors. It gets the
// benefit of that doubt unless it's been missing sectors.
pub fn Lag.rounding(self) -> Size {
  if @too_short is none or @is_on_trial() { 2 * @tick } else { 0 }
}

// Takes in the reports of a whole pass.
pub fn Lag.learn(edit self, reports: [Report], turning: Turning, is_reread: Bool) {
  // If the speed was changing, there's no telling which waits were for over a revolution.
  if not turning.is_steady { return }

  // A sector that has to be read again is worn, so a miss on it is likelier to be a retry.
  if is_reread { return }

  Turning { rotation, sector_time, .. } = turning
  waits = reports
    .filter(report => report.outcome is not :failed)
    .map(report => report.times.finished - sector_time - report.times.ready)

  // No controller is taken to need more than a quarter of a revolution.
  enough = min(@enough else rotation / 4, waits.min() else rotation)
  @enough = enough

  // A job that waited for more than a revolution let its sector go by. That was a retry if it had
  // ample notice, which is a sector's time, and as much as has been enough for another.
  ample = max(sector_time, enough)
  notices = waits.map(wait => wait - rotation).filter(notice => -@rounding() <= notice < ample)
  @run.missed.extend(notices)
  @run.jobs += reports.size
  is_shown = @run.missed.size >= if @is_on_trial() { 1 } else { telling_misses }
  if not is_shown and @run.jobs < @track_size { return }

  Run { missed, .. } = replace(edit @run, Run {})
  if not is_shown { return @learn_calm() }
  for notice in missed { @too_short = max(notice, @too_short else notice) }

  // The more revolutions a trial has lost, the further off the next one is.
  if @is_on_trial() { @patience *= 4 * missed.size }
  @calm_runs = 0
}

// If a whole trial has no miss without the allowance, the misses were retries, and are forgotten.
fn Lag.learn_calm(edit self) {
  if @too_short is none { return }
  @calm_runs += 1
  if @calm_runs == @patience + trial_runs {
    self = Lag { tick: @tick, track_size: @track_size, enough: @enough }
  }
}
