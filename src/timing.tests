// Four sectors, each of which takes 4 ms and is followed by a gap of 1 ms. Sector 4 has just ended.
const instant = Timing {
  rotation: 20_000,
  sector_time: 4000,
  round_trip: 0,
  spacing: 0,
  travel: 0,
  setup: 0,
  buffers: 4,
}

fn duration(timing: Timing, sectors: [Sector]) -> Int {
  timing.duration(sectors.map(sector => Target { sector, comes_at: sector * 5000 - 4000 }))
}

expect duration(instant, []) == 0
expect duration(instant, [1, 2, 3, 4]) == 20_000
expect duration(instant, [4, 3, 2, 1]) == 65_000

test "a sector that's a microsecond late costs a whole revolution" {
  expect duration(Timing { ..instant, round_trip: 1000 }, [1]) == 5000
  expect duration(Timing { ..instant, round_trip: 1001 }, [1]) == 25_000
}

test "the head moves only for the first job" {
  expect duration(Timing { ..instant, travel: 1001 }, [1, 2, 3, 4]) == 40_000
  expect duration(Timing { ..instant, travel: 1001 }, [2, 3, 4, 1]) == 25_000
}

test "a caller that can't get ready within a gap misses the next sector" {
  expect duration(Timing { ..instant, setup: 1001 }, [1, 2, 3, 4]) == 80_000
  expect duration(Timing { ..instant, setup: 1001 }, [1, 3, 2, 4]) == 40_000
}

test "a second buffer hides the round trip, but not a slow link" {
  expect duration(Timing { ..instant, round_trip: 3000, buffers: 1 }, [2, 3, 4, 1]) == 85_000
  expect duration(Timing { ..instant, round_trip: 3000, buffers: 2 }, [2, 3, 4, 1]) == 25_000

  slow = Timing { ..instant, round_trip: 6000, spacing: 6000, buffers: 2 }
  expect duration(slow, [2, 3]) == 35_000
}
