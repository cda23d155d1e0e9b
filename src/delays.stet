// Estimates how long jobs take to cross the link, and how long the caller takes to get ready for
// them. A delay that hasn't been measured yet is taken to be 0, which at worst slows one track.
import ./format { Track, Zone }
import ./lag { Lag }
import ./margins
import ./pass { Buffers, Kind, Pass }
import ./samples { Samples }
import ./spindle { Turning }
import ./timing { Timing }

// Fewer than this may be just stalls on the link.
const telling_holdups = 3

// A write carries a sector and a verification doesn't, so they're measured apart.
type JobDelays {
  round_trip: Samples = Samples(),
  spacing: Samples = Samples(),
  setup: Samples = Samples(),
  idle_trip: Samples = Samples(),  // the round trip of a pass's first job, which waits for no other
  turnaround: Samples = Samples(),  // from the end of one job until the next was ready
  holdups: Int = 0,  // jobs that the drive held up, less those that came as it worked
  lag: Lag,
}

// Some callers can't take in a job while their drive is working. The time between their arrivals
// then includes the wait for a sector, so a plan that allowed for it would make it longer still.
fn JobDelays.is_link_paused(self) -> Bool { @holdups >= telling_holdups }

pub type Delays {
  writes: JobDelays,
  verifications: JobDelays,
  steps: Samples = Samples(),         // to the next cylinder
  side_changes: Samples = Samples(),  // to the other head
  head_at: Track,
  ended_in_miss: Bool = false,  // of the last pass
}

// The head is on the zone's first track, which has just been timed by a clock with this `tick`.
pub fn Delays.new(zone: Zone, tick: Size) -> Delays {
  jobs = JobDelays { lag: Lag(tick, zone.layout.size) }
  Delays { writes: jobs, verifications: jobs, head_at: zone.first }
}

fn Delays.jobs(self, kind: Kind) -> edit JobDelays {
  if kind is :write { @writes } else { @verifications }
}

// The times that it has taken to get ready for such a job.
fn Delays.getting_ready(self, kind: Kind, move: Move) -> edit Samples {
  match move {
    :stay => @jobs(kind).setup
    :change_side => @side_changes
    :step => @steps
  }
}

// The timing model for `kind` of pass over `track`, if it's the next pass.
pub fn Delays.timing(self, kind: Kind, track: Track, buffers: Buffers, turning: Turning) -> Timing {
  Turning { rotation, sector_time, .. } = turning
  jobs = @jobs(kind)
  travel = @getting_ready(kind, @move_to(track)).cautious()

  // Where the link pauses, taking in a job is part of getting ready for it.
  (round_trip, spacing, setup) = if jobs.is_link_paused() {
    (jobs.idle_trip.cautious(), Size(0), jobs.turnaround.cautious())
  } else {
    (jobs.round_trip.cautious(), jobs.spacing.cautious(), jobs.setup.cautious())
  }

  // A buffer isn't freed any sooner for this, so what's taken off a sector goes on the round trip.
  rounding = min(jobs.lag.rounding(), sector_time)
  allowance = jobs.lag.allowance(rotation)
  Timing {
    rotation,
    sector_time: sector_time - rounding,
    round_trip: round_trip + rounding + margins.on_round_trip(rotation),
    spacing,
    travel: travel + allowance,
    setup: setup + allowance + margins.on_setup(rotation),
    buffers,
  }
}

type Move = stay | change_side | step

fn Delays.move_to(self, track: Track) -> Move {
  if track == @head_at {
    :stay
  } else if track.cylinder == @head_at.cylinder {
    :change_side
  } else {
    :step
  }
}

// Takes in a pass that's complete.
pub fn Delays.learn(edit self, pass: Pass, turning: Turning, is_reread: Bool) {
  first_move = @move_to(pass.track)
  @head_at = pass.track
  began_in_miss = replace(edit @ended_in_miss, is_miss(pass, pass.reports.size - 1))
  @jobs(pass.kind).lag.learn(pass.reports, turning, is_reread)

  for i, report in pass.reports {
    // A drive may recalibrate after a miss, which holds up the next job. If it does that before it
    // reports, it also holds up the job that gets the buffer. Neither shows the usual delays.
    follows_miss = if i == 0 { began_in_miss } else { is_miss(pass, i - 1) }
    if follows_miss or (i >= pass.buffers and is_miss(pass, i - pass.buffers)) { continue }

    @jobs(pass.kind).learn_link(pass, i)
    @jobs(pass.kind).learn_pause(pass, i)

    free_at = if i == 0 { pass.started } else { pass.reports[i - 1].times.finished }
    move = if i == 0 { first_move } else { Move.stay }
    @getting_ready(pass.kind, move).add(report.times.ready - max(report.times.arrived, free_at))
  }
}

fn is_miss(pass: Pass, i: Int) -> Bool { pass.reports[i].outcome is :failed }

// A job's arrival shows either the spacing or the round trip, depending on which one held it up.
fn JobDelays.learn_link(edit self, pass: Pass, i: Int) {
  arrived = pass.reports[i].times.arrived
  released = pass.released_at(i)
  if i == 0 { return @round_trip.add(arrived - released) }

  previous = pass.reports[i - 1].times.arrived
  if i < pass.buffers { return @spacing.add(arrived - previous) }

  // A job that came right behind another was probably queued on the link, and shows nothing new.
  right_behind = @spacing.cautious() * 3 / 2
  was_queued = released < previous and arrived - previous <= right_behind
  if not was_queued { @round_trip.add(arrived - released) }
}

// A job was held up if it came after the one before had finished, and later than the link explains.
fn JobDelays.learn_pause(edit self, pass: Pass, i: Int) {
  if pass.buffers == 1 { return }
  times = pass.reports[i].times
  if i == 0 { return @idle_trip.add(times.arrived - pass.started) }

  previous = pass.reports[i - 1].times
  @turnaround.add(times.ready - previous.finished)
  if times.arrived < previous.finished {
    @holdups -= 1
  } else if times.arrived > max(pass.released_at(i), previous.arrived) + @idle_trip.cautious() {
    @holdups += 1
  }
}
