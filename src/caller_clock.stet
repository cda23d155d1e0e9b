// Turns readings of the caller's clock, a 32-bit count of microseconds that wraps every 71 minutes,
// into times that only go forward. Time 0 is the start of the first timed revolution.
import ./pass { Times }
import ./timing { Rotation }

// One revolution of a zone's first track, from when its first sector begins until it begins again.
// The other times count from `began`.
pub data Spin { began: Int = 0, first_ended: Int, last_ended: Int, rotation: Rotation }
  where 0 < first_ended <= last_ended <= rotation

// The time between ticks of the caller's clock, as far as these readings show, up to a millisecond.
pub fn Spin.tick(self) -> Size { min(@first_ended.gcd(@last_ended).gcd(@rotation), 1000) }

pub data ImpossibleTimes {}

pub type CallerClock { zero: u32, latest: Times }

pub fn CallerClock.start(readings: [u32; 4]) -> (CallerClock, Spin) fails ImpossibleTimes {
  var clock = CallerClock { zero: readings[0], latest: Times { arrived: 0, ready: 0, finished: 0 } }
  spin = clock.spin_times(readings)
  (clock, spin)
}

// A revolution can't have begun before the last job finished, and no job can arrive during it.
pub fn CallerClock.spin_times(edit self, readings: [u32; 4]) -> Spin fails ImpossibleTimes {
  claim if succeeds { result.began >= old @latest.finished }

  began = @time_after(@latest.finished, readings[0])
  first_ended = Int(readings[1] -% readings[0])
  last_ended = Int(readings[2] -% readings[0])
  rotation = Rotation.of(Int(readings[3] -% readings[0])) else fail ImpossibleTimes {}
  if not (0 < first_ended <= last_ended <= rotation) { fail ImpossibleTimes {} }

  ended = began + rotation
  @latest = Times { arrived: ended, ready: ended, finished: ended }
  Spin { began, first_ended, last_ended, rotation }
}

// Jobs arrive in order and are done in order, but one may arrive while another is being done.
pub fn CallerClock.job_times(edit self, readings: [u32; 3]) -> Times fails ImpossibleTimes {
  claim if succeeds {
    old @latest.arrived <= result.arrived <= result.ready <= result.finished
      and old @latest.finished <= result.ready
  }

  ready = @time_after(@latest.finished, readings[1])
  finished = @time_after(ready, readings[2])

  // The arrival is counted back, since the one before it may have been a whole slow pass ago.
  arrived = ready - Int(readings[1] -% readings[0])
  if arrived < @latest.arrived { fail ImpossibleTimes {} }
  @latest = Times { arrived, ready, finished }
  @latest
}

// A step of over half the clock's range is taken to be a step backward.
fn CallerClock.time_after(self, earlier: Int, reading: u32) -> Int fails ImpossibleTimes {
  step = reading -% @zero -% u32.wrap(earlier)
  if step >= 1 << 31 { fail ImpossibleTimes {} }
  earlier + Int(step)
}
