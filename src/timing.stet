// The timing model, which says how long a pass takes if its sectors are sent in a given order.
// Times are in microseconds from the end of the pass before.
import ./format { Sector }
import ./pass { Buffers }

// Floppy drives take 100 to 200 ms.
pub type Rotation = Int where 10_000 <= it <= 10_000_000

pub data Timing {
  rotation: Rotation,
  sector_time: Size,  // for one sector to pass under the head
  round_trip: Size,   // from when a buffer is freed until its next job has arrived, on an idle link
  spacing: Size,      // between the arrivals of two jobs that are sent together
  travel: Size,       // to get ready for the first job, which may mean moving the head
  setup: Size,        // to get ready for any other job
  buffers: Buffers,
}

// A sector, and one of the times at which its start reaches the head.
pub data Target { sector: Sector, comes_at: Size }

// When job `i` has arrived. It needs a free buffer, and it follows the job before it on the link.
spec fn arrival(timing: Timing, order: [Target], i: Int) -> Int {
  decreases (i, 0)

  if i <= 0 { return timing.round_trip }
  freed = if i < timing.buffers { 0 } else { finish(timing, order, i - timing.buffers) }
  max(freed + timing.round_trip, arrival(timing, order, i - 1) + timing.spacing)
}

// When job `i` has finished. The caller takes it up once it has arrived and the one before is done,
// gets ready, and then waits for the sector to come around.
pub spec fn finish(timing: Timing, order: [Target], i: Int) -> Int {
  decreases (i, 1)

  if i < 0 or i >= order.size { return 0 }
  ready = if i == 0 {
    arrival(timing, order, 0) + timing.travel
  } else {
    max(arrival(timing, order, i), finish(timing, order, i - 1)) + timing.setup
  }

  ready + (order[i].comes_at - ready).floor_mod(timing.rotation) + timing.sector_time
}

// The model's view of a pass so far, which grows by a job at a time.
pub type Forecast { timing: Timing, last_arrival: Int = 0, finishes: List<Int> = [] }

pub fn Forecast.new(timing: Timing) -> Forecast { Forecast { timing } }

fn Forecast.next_arrival(self) -> Int {
  done = @finishes.size
  if done == 0 { return @timing.round_trip }
  freed = if done < @timing.buffers { 0 } else { @finishes[done - @timing.buffers] }
  max(freed + @timing.round_trip, @last_arrival + @timing.spacing)
}

fn Forecast.next_ready(self) -> Int {
  previous = @finishes.last() else return @next_arrival() + @timing.travel
  max(@next_arrival(), previous) + @timing.setup
}

// When `target` would begin to be read or written, if it were the next job.
pub fn Forecast.start_of(self, target: Target) -> Int {
  // A sector is taken the first time that it comes around after the caller is ready for it.
  claim @next_ready() <= result < @next_ready() + @timing.rotation
  claim (result - target.comes_at).floor_mod(@timing.rotation) == 0

  ready = @next_ready()
  ready + (target.comes_at - ready).floor_mod(@timing.rotation)
}

pub fn Forecast.add(edit self, target: Target) {
  start = @start_of(target)
  @last_arrival = @next_arrival()
  @finishes.push(start + @timing.sector_time)
}

// How long a pass takes.
pub fn Timing.duration(self, order: [Target]) -> Int {
  claim result == finish(self, order, order.size - 1)

  var forecast = Forecast(self)
  for done, target in order {
    invariant forecast.timing == self and forecast.finishes.size == done
    invariant if done > 0 { forecast.last_arrival == arrival(self, order, done - 1) }
    invariant every i in 0..done { forecast.finishes[i] == finish(self, order, i) }

    forecast.add(target)
  }

  forecast.finishes.last() else 0
}
