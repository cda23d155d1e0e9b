import ./format { Sector }
import ./pass { Report, Times }

fn track(cylinder: Int, head: Int) -> Track { Track { cylinder, head } }

// A pass of writes that starts at 0. Each job is when it arrived, was ready and finished, in ms.
fn writes(on: Track, buffers: Buffers, jobs: [(Int, Int, Int)]) -> Pass {
  var pass = Pass(:write, on, List.filled_by(jobs.size, i => Sector(i)), buffers, 0)
  for (arrived, ready, finished) in jobs {
    address = pass.next() else panic("the caller has room")
    times = Times { arrived: arrived * 1000, ready: ready * 1000, finished: finished * 1000 }
    pass.accept(Report { address, outcome: :written, times })
  }

  pass
}

// At this speed, the margins are 2 ms on a round trip and 0.2 ms on a setup.
const turning = Turning { rotation: 200_000, sector_time: 18_000 }

// What these passes show of a caller with an exact clock.
fn learned(passes: [Pass]) -> Delays {
  var delays = Delays(Zone { sector_size: 1, layout: [0] }, tick: 0)
  for pass in passes { delays.learn(pass, turning, is_reread: false) }

  delays
}

fn Delays.timing_for(self, kind: Kind, on: Track) -> Timing { @timing(kind, on, 2, turning) }

test "with one buffer, every job shows a round trip" {
  delays = learned([writes(track(0, 0), 1, [(40, 41, 100), (145, 146, 200)])])
  timing = delays.timing_for(:write, track(0, 0))
  expect timing.round_trip == 47_000 and timing.spacing == 0 and timing.setup == 1200
}

test "jobs that are sent together show the spacing, and time in a queue isn't a round trip" {
  delays = learned([writes(track(0, 0), 2, [(60, 60, 80), (110, 110, 130), (160, 160, 180)])])
  timing = delays.timing_for(:write, track(0, 0))
  expect timing.round_trip == 62_000 and timing.spacing == 50_000
}

test "a job that's late without having queued shows a round trip" {
  delays = learned([writes(track(0, 0), 2, [(60, 60, 62), (70, 70, 72), (150, 150, 180)])])
  expect delays.timing_for(:write, track(0, 0)).round_trip == 90_000
}

test "waiting for the job before isn't part of a setup" {
  delays = learned([writes(track(0, 0), 2, [(1, 2, 100), (2, 103, 200)])])
  expect delays.timing_for(:write, track(0, 0)).setup == 3200
}

test "changing sides and stepping are each measured by the first job on a track" {
  delays = learned([
    writes(track(0, 1), 1, [(10, 12, 100), (110, 111, 200)]),
    writes(track(1, 0), 1, [(10, 40, 100), (110, 111, 200)]),
  ])
  expect delays.timing_for(:write, track(1, 0)).travel == 1000
  expect delays.timing_for(:write, track(1, 1)).travel == 2000
  expect delays.timing_for(:write, track(2, 0)).travel == 30_000
}

test "writes say nothing about how long a verification takes" {
  delays = learned([writes(track(0, 0), 2, [(60, 61, 80), (110, 111, 130)])])
  expect delays.timing_for(:verify, track(0, 0)) == learned([]).timing_for(:verify, track(0, 0))
}

// A job that finishes 218 ms after it's ready has missed its sector with no notice at all.
test "three near misses in a pass show a lag, but two don't, and nor does a long retry" {
  (last_finished, lag) = each((1222, 5000), (1100, 0), (1300, 0))
  pass = writes(track(0, 0), 1, [(0, 0, 220), (500, 500, 721), (1000, 1000, last_finished)])
  delays = learned([pass])
  timing = delays.timing_for(:write, track(1, 0))
  expect timing.travel == lag and timing.setup == lag + 200
  expect delays.timing_for(:verify, track(1, 0)) == learned([]).timing_for(:verify, track(1, 0))
}

// Each job comes 10 ms after the one before it has finished, and is ready 1 ms later.
test "three jobs that the drive held up show that the link pauses, but two don't" {
  jobs = [(12, 13, 100), (110, 111, 200), (210, 211, 300), (310, 311, 400)]
  (count, spacing, setup) = each((4, 0, 11_200), (3, 98_000, 1200))
  delays = learned([writes(track(0, 0), 2, jobs[..count])])
  timing = delays.timing_for(:write, track(0, 0))
  expect timing.spacing == spacing and timing.setup == setup
}
