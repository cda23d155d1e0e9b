import ./format { Address, Track }
import ./pass { Times }

// Takes in a pass whose sectors began these many ms after their jobs were ready. A revolution takes
// 200 ms and a sector 10. Returns the allowance in ms, which has a margin of 1.
fn Lag.after(edit self, waits: [Int]) -> Int {
  address = Address { track: Track { cylinder: 0, head: 0 }, sector: 1 }
  reports = waits.map(wait => {
    times = Times { arrived: 0, ready: 0, finished: (wait + 10) * 1000 }
    Report { address, outcome: :written, times }
  })

  @learn(reports, 200_000, 10_000)
  @allowance(200_000) / 1000
}

test "misses after a long notice show a lag, unless less has been enough" {
  (caught, allowance) = each((30, 15), (11, 0))
  var lag = Lag()
  expect lag.after([caught, 212, 213, 214]) == allowance
}
