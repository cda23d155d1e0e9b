// Decides how long a revolution takes. The answer is the median of the latest samples, which come
// from two measures.
//
// A lap runs between two jobs on the same sector, and each one is a sample. Laps are the finer
// measure, since they don't depend on the layout. But they may be too long to count or out of date,
// and a blank track has none.
//
// The pace comes from the strides between one job and the next. It's coarser, but always fresh, so
// it's used to check the samples after each pass, and only counts as one where they've gone wrong.
import ./samples { Samples }
import ./strides { Pace, Stride, Strides }
import ./timing { Rotation }

// Over more revolutions than this, a drive's drift could make us miscount them.
const max_lap_turns = 8

// A change of up to one part in this many, in one pass, still counts as steady.
const steady_to_one_in = 100

pub type Speed {
  pub readonly rotation: Rotation,
  pub readonly is_steady: Bool = true,  // in the last pass
  tick: Size,                           // of the caller's clock
  samples: Samples = Samples(),
  strides: Strides,
}

// The timed revolution only stands until there's a sample.
pub fn Speed.new(timed: Rotation, tick: Size) -> Speed {
  Speed { rotation: timed, tick, strides: Strides(timed, tick) }
}

// Takes in the laps and the strides of a whole pass. Both are counted at the speed from before it.
pub fn Speed.learn(edit self, laps: [Int], strides: [Stride]) {
  for lap in laps {
    if @rotation_in(lap) is some(sample) { @samples.add(sample) }
  }

  @strides.learn(strides)
  if @strides.pace(@rotation) is some(pace) { @check_samples(pace) }
  rotation = @estimate()
  @is_steady = (rotation - @rotation).abs() <= @rotation / steady_to_one_in
  @rotation = rotation
}

fn Speed.estimate(self) -> Rotation { @samples.median() else @rotation }

// A lap is a whole number of revolutions.
fn Speed.rotation_in(self, lap: Int) -> Rotation? {
  turns = (lap + @rotation / 2) / @rotation
  if not (1 <= turns <= max_lap_turns) { return none }
  Rotation.of(lap / turns)
}

fn Speed.check_samples(edit self, pace: Pace) {
  match @judge_estimate(pace) {
    :right => {}
    :drifting => @samples.add(pace.rotation)  // The pace is one more vote.
    :wrong => {
      // The older samples would outvote the pace for many passes, so it takes their place.
      @samples = Samples()
      @samples.add(pace.rotation)
    }
  }
}

type Judgment = right | drifting | wrong

// Goes by how far the estimate would have misjudged the end of the pace's stretch of turning.
fn Speed.judge_estimate(self, pace: Pace) -> Judgment {
  error = pace.error_of(@estimate())
  clock_error = 2 * @tick      // The stretch's start and end may each have been read a tick out.
  max_drift = @rotation / 100  // That's as much as a job is planned to arrive early by.
  if error <= clock_error {
    :right
  } else if error <= clock_error + max_drift {
    :drifting
  } else {
    :wrong
  }
}
