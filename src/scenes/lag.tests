// Controllers that are less ready than they report, and the retries that look like that.
import server/scenarios
import /test/support/machine { Faults, Hardware, Zone, numbered }
import ./disks { Few, LagTime, drawn_hardware, high_density }
import ./helpers {
  expect_at_most, leeway, missed_reads, settled_turns, turns_in_numerical_order, write_disk,
}

with scenarios

// Otherwise, it would miss every sector that's sent straight after its neighbor.
test "a controller that's slower than it reports is soon given more time" {
  hardware = Hardware { buffers: 4 }.lagging(each(2500, 4000, 9000, 15_000))
  expect write_disk(hardware).turns <= 40 * 5
}

test "a controller that lags by more than a sector takes to pass is given more time too" {
  layout = List.filled_by(18, i => i % 3 * 6 + i / 3 + 1)
  hardware = Hardware { zones: [Zone { layout }], buffers: 4 }.lagging(15_000)
  expect write_disk(hardware).turns < turns_in_numerical_order(hardware)
}

test "a controller that lags only on writes, or only on reads, is allowed for" {
  (lag, limit) = each((12_000, 1047), (25_000, 1344))
  (write_lag, read_lag) = each((lag, 0), (0, lag))
  expect_at_most(limit, write_disk(Hardware { ..high_density(), write_lag, read_lag }))
}

test "a controller that lags on both writes and reads is allowed for" {
  (lag, lag_jitter, limit) = each((12_000, 0, 1150), (25_000, 0, 1480), (0, 3000, 770))
  expect_at_most(limit, write_disk(Hardware { ..high_density().lagging(lag), lag_jitter }))
}

// Each track has three sectors to write, so no pass has three misses. Allowing for the lag costs
// one revolution on each of the 160 tracks, and ignoring it costs two.
test "a lag on writes is allowed for even if most sectors are blank" {
  hardware = high_density(sector_size: 128)
  lagging = write_disk(Hardware { ..hardware, write_lag: 4000 }, last_used: 3)
  expect lagging.turns <= write_disk(hardware, last_used: 3).turns + 180
}

// A pass may also keep up to two misses, which are too few to tell from retries.
test "a controller that hides its lag ends up as fast as one that reports it" (
  seed: u32,
  lag: LagTime,
) {
  hardware = drawn_hardware(seed)
  honest = write_disk(Hardware { ..hardware, setup: hardware.setup + lag })
  expect settled_turns(write_disk(hardware.lagging(lag))) <= settled_turns(honest) + 3 * leeway
}

test "whatever its two lags, a controller ends up as fast as one that reports the longer" (
  seed: u32,
  write_lag: LagTime,
  read_lag: LagTime,
) {
  hardware = drawn_hardware(seed)
  honest = write_disk(Hardware { ..hardware, setup: hardware.setup + max(write_lag, read_lag) })
  expect settled_turns(write_disk(Hardware { ..hardware, write_lag, read_lag }))
    <= settled_turns(honest) + 3 * leeway
}

// The revolutions that it costs to miss one sector twice on every track.
fn rereading_turns(hardware: Hardware) -> Int {
  faults = Faults { wear: Map.of_pairs([(5, missed_reads(2))]) }
  write_disk(hardware, faults).turns - write_disk(hardware).turns
}

test "rereading costs no more on a controller that hides its lag than on one that reports it" {
  hardware = high_density(cylinders: 20, sector_size: 128)
  lag = each(4000, 15_000)
  honest = rereading_turns(Hardware { ..hardware, setup: hardware.setup + lag })
  expect rereading_turns(hardware.lagging(lag)) <= honest + leeway
}

test "three reads that are retried on one track cost only a few revolutions" {
  hardware = Hardware { buffers: 4 }
  faults = Faults { retried_jobs: Set.of([29, 31, 33]) }
  expect write_disk(hardware, faults).turns <= write_disk(hardware).turns + 8
}

test "whichever jobs are retried on an early track, the last tracks are as fast as ever" (
  seed: u32,
  track: Few,
  retries: [Bool; 52],
) {
  hardware = drawn_hardware(seed)
  jobs = 2 * hardware.zones[0].layout.size
  retried_jobs = Set.of(numbered(0, jobs).filter(i => retries[i]).map(i => (track - 1) * jobs + i))
  expect settled_turns(write_disk(hardware, Faults { retried_jobs }))
    <= settled_turns(write_disk(hardware)) + 2
}
