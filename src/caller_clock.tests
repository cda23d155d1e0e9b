fn started_at(zero: u32) -> (CallerClock, Spin) {
  CallerClock.start([zero, zero +% 18_000, zero +% 190_000, zero +% 200_000])
}

test "times count from the timed revolution, wherever the clock wraps" (zero: u32, steps: [u32]) {
  (start, spin) = started_at(zero)
  expect spin == Spin { first_ended: 18_000, last_ended: 190_000, rotation: 200_000 }

  var clock = copy start, now = 200_000
  for step in steps {
    now += Int(step / 4) + 2
    reading = zero +% u32.wrap(now)
    readings = [reading -% 2, reading -% 1, reading]
    expect clock.job_times(readings) == Times { arrived: now - 2, ready: now - 1, finished: now }
  }
}

test "a job may arrive during the one before it, but can't be worked on then" {
  var clock = started_at(0).0
  _ = clock.job_times([210_000, 220_000, 300_000])
  expect clock.job_times([209_999, 300_000, 310_000]) fails ImpossibleTimes {}
  expect clock.job_times([250_000, 299_999, 310_000]) fails ImpossibleTimes {}
  expect clock.job_times([305_000, 304_999, 310_000]) fails ImpossibleTimes {}
  expect clock.job_times([250_000, 300_000, 299_999]) fails ImpossibleTimes {}
  expect clock.job_times([250_000, 300_000, 310_000]).arrived == 250_000
}

expect CallerClock.start([0, 0, 0, 0]) fails ImpossibleTimes {}
expect CallerClock.start([0, 0, 190_000, 200_000]) fails ImpossibleTimes {}
expect CallerClock.start([0, 18_000, 17_000, 200_000]) fails ImpossibleTimes {}
expect CallerClock.start([0, 18_000, 210_000, 200_000]) fails ImpossibleTimes {}
expect CallerClock.start([0, 18_000, 190_000, 10_000_001]) fails ImpossibleTimes {}

expect started_at(77).1.tick() == 1000
expect Spin { first_ended: 18_004, last_ended: 190_000, rotation: 200_000 }.tick() == 4

test "a further revolution is timed on the same clock, between two jobs" (zero: u32) {
  var clock = started_at(zero).0
  _ = clock.job_times([zero +% 210_000, zero +% 220_000, zero +% 300_000])
  began = each(299_999, 300_000, 350_000)
  first = zero +% u32(began)
  readings = [first, first +% 40_000, first +% 90_000, first +% 100_000]
  if began < 300_000 {
    expect clock.spin_times(readings) fails ImpossibleTimes {}
    return
  }

  expect clock.spin_times(readings)
    == Spin { began, first_ended: 40_000, last_ended: 90_000, rotation: 100_000 }

  ended = readings[3]
  expect clock.job_times([ended -% 1, ended, ended]) fails ImpossibleTimes {}
  expect clock.job_times([ended, ended, ended]).arrived == began + 100_000
}
