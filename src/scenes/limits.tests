// The figures under "Limits" in README.md.
import server/scenarios
import /test/support/machine { Faults, Hardware, numbered }
import ./disks { high_density }
import ./helpers { turns_in_numerical_order, write_disk }

with scenarios

test "the margins can cost a computer that only just keeps up" {
  hardware = Hardware { ..high_density(), setup: 1100 }
  expect write_disk(hardware).turns == 660 and turns_in_numerical_order(hardware) == 401
}

test "retries that are taken for a lag can cost most of a disk" {
  (later_track, turns) = each((3, 677), (2, 389))
  reads = numbered(18, 18) + numbered(36 * later_track + 18, 18)
  expect write_disk(high_density(), Faults { retried_jobs: Set.of(reads) }).turns == turns
}

test "a millisecond clock can cost a revolution on each track" {
  (clock_tick, turns) = each((1000, 480), (1, 321))
  hardware = Hardware { ..high_density(), buffers: 1, step: 6000, latency: 3400, clock_tick }
  expect write_disk(hardware, last_used: 0).turns == turns
}
