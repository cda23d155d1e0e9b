import ./format { Address, Track }
import ./pass { Times }

// Takes in a pass whose sectors began these many ms after their jobs were ready. A revolution takes
// 200 ms and a sector 10. Returns the allowance in ms, which has a margin of 1.
fn Lag.after(edit self, waits: [Int]) -> Int {
  address = Address { track: Track { cylinder: 0, head: 0 }, sector: 1 }
  reports = waits.map(wait => {
    times = Times { arrived: 0, ready: 0, finished: (wait + 10) * 1000 }
    Report { address, outcome: :written, times }
  })

  @learn(reports, Turning { rotation: 200_000, sector_time: 10_000 }, is_reread: false)
  @allowance(200_000) / 1000
}

test "misses after a long notice show a lag, unless less has been enough" {
  (caught, allowance) = each((30, 15), (11, 0))
  var lag = Lag(tick: 0, track_size: 1)
  expect lag.after([caught, 212, 213, 214]) == allowance
}

const misses: List<Int> = [202, 202, 202]
const catches: List<Int> = [12, 12, 12]

test "the allowance is left off after two tracks, and for much longer if the misses come back" {
  var lag = Lag(tick: 0, track_size: 1)
  expect lag.after(misses) == 3 and lag.after(catches) == 3 and lag.after(catches) == 0
  expect lag.after(misses) == 3
  for _ in 1..24 { expect lag.after(catches) == 3 }
  expect lag.after(catches) == 0
}

test "a single miss is enough to bring the allowance back" {
  var lag = Lag(tick: 0, track_size: 1)
  for waits in [misses, catches, catches] { _ = lag.after(waits) }
  expect lag.after([12, 202, 12]) == 3
}

test "misses that don't come back for two tracks are forgotten" {
  var lag = Lag(tick: 0, track_size: 1)
  expect lag.after([208, 208, 208]) == 9
  for _ in 0..4 { _ = lag.after(catches) }
  expect lag.after(misses) == 3 and lag.after(catches) == 3 and lag.after(catches) == 0
}

test "the misses of short passes add up, until they make a track's worth of jobs" {
  (track_size, allowance) = each((6, 3), (4, 0))
  var lag = Lag(tick: 0, track_size: track_size)
  expect lag.after([12, 202]) == 0 and lag.after([12, 202]) == 0
  expect lag.after([12, 202]) == allowance
}

test "a coarse clock loses the benefit of the doubt if sectors are missed within it" {
  (wait, rounding) = each((198, 0), (197, 2000))
  var lag = Lag(tick: 1000, track_size: 1)
  expect lag.after([wait, wait, wait]) == 0 and lag.rounding() == rounding
}
