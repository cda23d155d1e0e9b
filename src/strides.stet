// Works out how fast the disk has lately been turning, from the times between one job and the next.
//
// The layout says by what part of a revolution one sector follows another, but not how many whole
// revolutions went by as well. Counting those at a wrong speed gives another wrong speed, which may
// seem to confirm itself. So if a count doesn't suit every stride, the other counts are tried.
import ./timing { Rotation }

pub const parts_per_turn = 1_000_000

pub type Angle = Int where 0 < it <= parts_per_turn

// Fewer than this may suit a wrong speed by chance.
const telling_strides = 5

// A longer stride has too many counts to try. At 300 baud, a sector of 512 bytes takes 85.
const max_stride_turns = 100

// From the end of one job that found its sector to the end of the next.
pub data Stride {
  elapsed: Size,
  angle: Angle,  // from the one sector to the other
}

// How far the disk turned, if a revolution took about `guess`.
fn Stride.turned(self, guess: Rotation) -> Int {
  beyond = max(@elapsed * parts_per_turn / guess - @angle, 0)
  @angle + (beyond + parts_per_turn / 2) / parts_per_turn * parts_per_turn
}

// By how much the stride was too long or too short for this speed.
fn Stride.error(self, rotation: Rotation) -> Size {
  (@elapsed - @turned(rotation) * rotation / parts_per_turn).abs()
}

// The average speed over a stretch of turning.
pub data Pace { rotation: Rotation, elapsed: Size }

// By how long another speed would have misjudged the end of that stretch.
pub fn Pace.error_of(self, rotation: Rotation) -> Size {
  (@rotation - rotation).abs() * @elapsed / @rotation
}

pub type Strides {
  timed: Rotation,
  tick: Size,  // of the caller's clock
  recent: List<Stride> = [],
}

pub fn Strides.new(timed: Rotation, tick: Size) -> Strides { Strides { timed, tick } }

// Takes in those of a whole pass. Earlier ones are only kept if they were too few to go by.
pub fn Strides.learn(edit self, strides: [Stride]) {
  if @recent.size >= telling_strides { @recent.clear() }
  @recent.extend(strides.filter(stride => stride.elapsed <= max_stride_turns * @timed))
}

// Revolutions are counted at the `expected` speed, unless that doesn't suit the strides and another
// speed does. If the speed changed partway, none does, and the result is only an average.
pub fn Strides.pace(self, expected: Rotation) -> Pace? {
  if @recent.size < telling_strides { return none }
  usual = @pace_near(expected)
  if usual is some(pace) and @roughly_suits(pace) { return pace }

  others = @guesses().filter_map(guess => @pace_near(guess)).filter(pace => @closely_suits(pace))
  others.min_by(pace => (pace.rotation - expected).abs()) else usual
}

// The expected speed only has to suit roughly, so that a motor that wavers keeps it.
fn Strides.roughly_suits(self, pace: Pace) -> Bool {
  misplacement = @timed / 100  // A sector may be 1% of a revolution from where the layout puts it.
  @recent.all(stride => {
    // The speed may be 0.1% out, which adds up over a long stride.
    wavering = stride.elapsed / 1000
    stride.error(pace.rotation) <= misplacement + wavering + @tick
  })
}

// Any other has to suit closely, since so many are tried that one might suit roughly by chance.
fn Strides.closely_suits(self, pace: Pace) -> Bool {
  misplacement = @timed / 400  // That's a quarter as much, with nothing for wavering.
  @recent.all(stride => stride.error(pace.rotation) <= misplacement + 2 * @tick)
}

// A speed for each count of the longest stride, from half the timed speed to twice it.
fn Strides.guesses(self) -> List<Rotation> {
  longest = @recent.max_by(stride => stride.elapsed) else panic("there are strides")
  most_turns = 2 * longest.elapsed / @timed
  counts = List.filled_by(most_turns + 1, turns => longest.angle + turns * parts_per_turn)
  counts
    .filter_map(turned => Rotation.of(longest.elapsed * parts_per_turn / turned))
    .filter(guess => @timed / 2 <= guess <= 2 * @timed)
}

fn Strides.pace_near(self, guess: Rotation) -> Pace? {
  elapsed = @recent.sum(stride => stride.elapsed)
  turned = @recent.sum(stride => stride.turned(guess))
  Pace { rotation: try Rotation.of((elapsed * parts_per_turn + turned / 2) / turned), elapsed }
}
