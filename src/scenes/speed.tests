// The revolutions that a sound drive takes, by its link, its buffers and its clock.
import server/scenarios
import /test/support/machine { Hardware, Zone, numbered }
import ./disks { drawn_hardware, eight_inch, high_density, slow_link }
import ./helpers { expect_at_most, leeway, settled_turns, turns_in_numerical_order, write_disk }

with scenarios

// Writing and reading 40 tracks of 9 sectors can't take fewer than 80 revolutions.
test "a fast link and two buffers need little more than two revolutions for a track" {
  hardware = each(
    Hardware {},
    Hardware { zones: [Zone { layout: [1, 6, 2, 7, 3, 8, 4, 9, 5], skew: 4, side_skew: 7 }] },
    Hardware { zones: [Zone { rotation: 166_667 }], drift: 20, clock_start: 4_290_000_000 },
  )
  expect write_disk(hardware).turns <= 96
}

test "with one buffer, spinning order is four times as fast as numerical order" {
  hardware = Hardware { buffers: 1 }
  expect write_disk(hardware).turns * 4 <= turns_in_numerical_order(hardware)
}

test "a steady drive with no faults takes at most 2% more than its usual revolutions" {
  (hardware, usual) = each((high_density(), 349), (slow_link, 2710), (eight_inch(), 789))
  expect_at_most(usual * 102 / 100, write_disk(hardware))
}

// The byte times are those of Ethernet, and of 115,200, 38,400 and 9600 baud.
test "spinning order beats numerical order on machines that the model doesn't quite describe" {
  (byte_time, jitter) = each((10, 0), (10, 10_000), (87, 0), (260, 0), (1042, 0))
  (drift, clock_tick, checksum_time) = each((0, 1, 8000), (5, 1000, 0))
  hardware = Hardware {
    buffers: each(1, 2, 9),
    byte_time,
    jitter,
    drift,
    clock_tick,
    checksum_time,
  }

  expect write_disk(hardware).turns < turns_in_numerical_order(hardware)
}

test "spinning order beats numerical order on a computer that pauses its link to work the drive" {
  hardware = Hardware {
    zones: [Zone { layout: [1, 6, 2, 7, 3, 8, 4, 9, 5] }],
    buffers: each(2, 4),
    pauses_link: true,
  }

  expect write_disk(hardware).turns < turns_in_numerical_order(hardware)
}

test "however a computer takes in its jobs, more buffers don't slow it" (
  seed: u32,
  pauses_link: Bool,
) {
  hardware = Hardware { ..drawn_hardware(seed), pauses_link }
  with_one = write_disk(Hardware { ..hardware, buffers: 1 })
  expect settled_turns(write_disk(hardware)) <= settled_turns(with_one) + leeway
}

test "a millisecond clock is good enough to beat numerical order on a track of 26 sectors" {
  zone = Zone { sector_size: 128, layout: numbered(1, 26) }
  latency = each(600, 900)  // This decides which way the clock rounds the timed sector.
  hardware = Hardware { zones: [zone], buffers: 4, setup: 200, latency, clock_tick: 1000 }
  expect write_disk(hardware).turns < turns_in_numerical_order(hardware)
}

test "a computer that can keep up with each sector is as fast by a millisecond clock" (seed: u32) {
  drawn = drawn_hardware(seed)
  hardware = Hardware { ..drawn, buffers: 8, setup: drawn.setup / 8, byte_time: 1 }
  coarse = write_disk(Hardware { ..hardware, clock_tick: 1000 })
  expect settled_turns(coarse) <= settled_turns(write_disk(hardware)) + 2
}
