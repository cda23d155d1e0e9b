// These tests run the real main on a simulated network and clock. So do those in scenes/, which has
// a file for each subject.
import random
import server/scenarios { checkpoint, send_sigterm }
import /test/support/machine { Faults, Hardware, Machine, Upset, Zone, numbered }
import ./scenes/disks { Few, LagTime, drawn_hardware, eight_inch, high_density, slow_link }
import ./scenes/helpers {
  expect_at_most, expect_last_reply, first_writes, leeway, missed_reads, request, run_session, send,
  settled_turns, spun, turns_in_numerical_order, with_server, write_disk,
}

with scenarios

// Sector 1 is passing as the first jobs arrive, so it's left until last.
test "a disk is written and read back in spinning order, two sectors at a time" {
  line = each(request, request.replace("buffers", "blank=46 buffers"))
  with_server(() => {
    expect send("a", line) == "SPIN\n"
    expect send("a", spun) == first_writes
    expect send("a", "WROTE 0 0 2 201000 202000 325000\n") == "WRITE 0 0 1\none "
    expect send("a", "WROTE 0 0 3 202000 326000 390000\n") == ""
    expect send("a", "WROTE 0 0 1 326000 391000 460000\n") == "VERIFY 0 0 2\nVERIFY 0 0 3\n"
    expect send("a", "READ 0 0 2 461000 462000 525000 4dacc1a2\n") == "VERIFY 0 0 1\n"
    expect send("a", "READ 0 0 3 462000 526000 590000 c340f3f7\n") == ""
    expect_last_reply(
      "a",
      "READ 0 0 1 526000 591000 660000 23ac6149\n",
      "DONE revolutions=4 rewrites=0\n",
    )
  })
}

test "the server doesn't start without its folder of images" {
  scenarios.run(main, autostart: false, () => {
    expect scenarios.run_command("--listen 127.0.0.1:8090 --images typo").exit_code == 2
  })
}

test "a shutdown doesn't wait for a silent caller" {
  with_server(() => {
    _ = send("a", request + spun)
    since = checkpoint()
    send_sigterm()
    expect since.exit_codes() == [0]
    expect checkpoint().at - since.at < 1000
    expect send("a", "") == "ERROR server stopping\n"
  })
}

// Writing and reading 40 tracks of 9 sectors can't take fewer than 80 revolutions.
test "a fast link and two buffers need little more than two revolutions for a track" {
  hardware = each(
    Hardware {},
    Hardware { zones: [Zone { layout: [1, 6, 2, 7, 3, 8, 4, 9, 5], skew: 4, side_skew: 7 }] },
    Hardware { zones: [Zone { rotation: 166_667 }], drift: 20, clock_start: 4_290_000_000 },
  )
  expect write_disk(hardware).turns <= 96
}

test "with one buffer, spinning order is four times as fast as numerical order" {
  hardware = Hardware { buffers: 1 }
  expect write_disk(hardware).turns * 4 <= turns_in_numerical_order(hardware)
}

// The byte times are those of Ethernet, and of 115,200, 38,400 and 9600 baud.
test "spinning order beats numerical order on machines that the model doesn't quite describe" {
  (byte_time, jitter) = each((10, 0), (10, 10_000), (87, 0), (260, 0), (1042, 0))
  (drift, clock_tick, checksum_time) = each((0, 1, 8000), (5, 1000, 0))
  hardware = Hardware {
    buffers: each(1, 2, 9),
    byte_time,
    jitter,
    drift,
    clock_tick,
    checksum_time,
  }

  expect write_disk(hardware).turns < turns_in_numerical_order(hardware)
}

// Otherwise, it would miss every sector that's sent straight after its neighbor.
test "a controller that's slower than it reports is soon given more time" {
  hardware = Hardware { buffers: 4 }.lagging(each(2500, 4000, 9000, 15_000))
  expect write_disk(hardware).turns <= 40 * 5
}

test "spinning order beats numerical order on a computer that pauses its link to work the drive" {
  hardware = Hardware {
    zones: [Zone { layout: [1, 6, 2, 7, 3, 8, 4, 9, 5] }],
    buffers: each(2, 4),
    pauses_link: true,
  }

  expect write_disk(hardware).turns < turns_in_numerical_order(hardware)
}

test "however a computer takes in its jobs, more buffers don't slow it" (
  seed: u32,
  pauses_link: Bool,
) {
  hardware = Hardware { ..drawn_hardware(seed), pauses_link }
  with_one = write_disk(Hardware { ..hardware, buffers: 1 })
  expect settled_turns(write_disk(hardware)) <= settled_turns(with_one) + leeway
}

test "a controller that lags by more than a sector takes to pass is given more time too" {
  layout = List.filled_by(18, i => i % 3 * 6 + i / 3 + 1)
  hardware = Hardware { zones: [Zone { layout }], buffers: 4 }.lagging(15_000)
  expect write_disk(hardware).turns < turns_in_numerical_order(hardware)
}

// A pass may also keep up to two misses, which are too few to tell from retries.
test "a controller that hides its lag ends up as fast as one that reports it" (
  seed: u32,
  lag: LagTime,
) {
  hardware = drawn_hardware(seed)
  honest = write_disk(Hardware { ..hardware, setup: hardware.setup + lag })
  expect settled_turns(write_disk(hardware.lagging(lag))) <= settled_turns(honest) + 3 * leeway
}

test "three reads that are retried on one track cost only a few revolutions" {
  hardware = Hardware { buffers: 4 }
  faults = Faults { retried_jobs: Set.of([29, 31, 33]) }
  expect write_disk(hardware, faults).turns <= write_disk(hardware).turns + 8
}

test "whichever jobs are retried on an early track, the last tracks are as fast as ever" (
  seed: u32,
  track: Few,
  retries: [Bool; 52],
) {
  hardware = drawn_hardware(seed)
  jobs = 2 * hardware.zones[0].layout.size
  retried_jobs = Set.of(numbered(0, jobs).filter(i => retries[i]).map(i => (track - 1) * jobs + i))
  expect settled_turns(write_disk(hardware, Faults { retried_jobs }))
    <= settled_turns(write_disk(hardware)) + 2
}

test "a millisecond clock is good enough to beat numerical order on a track of 26 sectors" {
  zone = Zone { sector_size: 128, layout: numbered(1, 26) }
  latency = each(600, 900)  // This decides which way the clock rounds the timed sector.
  hardware = Hardware { zones: [zone], buffers: 4, setup: 200, latency, clock_tick: 1000 }
  expect write_disk(hardware).turns < turns_in_numerical_order(hardware)
}

test "a computer that can keep up with each sector is as fast by a millisecond clock" (seed: u32) {
  drawn = drawn_hardware(seed)
  hardware = Hardware { ..drawn, buffers: 8, setup: drawn.setup / 8, byte_time: 1 }
  coarse = write_disk(Hardware { ..hardware, clock_tick: 1000 })
  expect settled_turns(coarse) <= settled_turns(write_disk(hardware)) + 2
}

// The revolutions that it costs to miss one sector twice on every track.
fn rereading_turns(hardware: Hardware) -> Int {
  faults = Faults { wear: Map.of_pairs([(5, missed_reads(2))]) }
  write_disk(hardware, faults).turns - write_disk(hardware).turns
}

test "rereading costs no more on a controller that hides its lag than on one that reports it" {
  hardware = high_density(cylinders: 20, sector_size: 128)
  lag = each(4000, 15_000)
  honest = rereading_turns(Hardware { ..hardware, setup: hardware.setup + lag })
  expect rereading_turns(hardware.lagging(lag)) <= honest + leeway
}

// The same, with a motor that's at the wrong speed for two revolutions.
fn bad_start(percent: Int) -> Hardware {
  Hardware { ..slow_link, upset: Upset { turns: 2, percent } }
}

test "a motor that's at the wrong speed when it's timed doesn't spoil the disk" {
  expect_at_most(2760, write_disk(bad_start(each(8, 20, -8))))
}

test "a motor that's slow when it's timed doesn't spoil a blank disk" {
  machine = write_disk(bad_start(each(8, 5)), last_used: 0)
  expect machine.deeds.size == 720 and machine.deeds.all(deed => deed.verb == "VERIFY")
  expect_at_most(420, machine)
}

test "a dip in speed for five seconds doesn't spoil the rest of the disk" {
  upset = Upset { after_turns: 2 * each(20..=60), turns: 30, percent: 10 }
  expect_at_most(830, write_disk(Hardware { ..eight_inch(), upset }))
}

test "a slow start doesn't spoil the count for blank tracks of one sector" {
  hardware = Hardware { ..bad_start(20), zones: [Zone { layout: [1] }] }
  expect write_disk(hardware, last_used: 0).miscount() <= 1
}

test "an upset doesn't spoil what's being learned of a controller's lag" {
  hardware = high_density(cylinders: 20, sector_size: 128).lagging(12_000)
  upset = Upset { after_turns: 5 * each(0..8), turns: 14, percent: each(-15, 15) }
  expect settled_turns(write_disk(Hardware { ..hardware, upset }))
    <= settled_turns(write_disk(hardware)) + 2
}

type SpeedChange = Int where -20 <= it <= 20

// The upset begins as one of the zone's first tracks does, or as the zone is timed. The byte times
// go down to those of 9600 and 2400 baud.
test "once any upset has passed, tracks are as fast as ever and the count is right" (
  seed: u32,
  percent: SpeedChange,
  is_blank: Bool,
  is_further_zone: Bool,
) {
  var rng = random.new(Int(seed) + 1)
  drawn = drawn_hardware(seed)
  zone = Zone { ..drawn_hardware(~seed).zones[0], cylinder: 1 }
  hardware = Hardware {
    ..drawn,
    cylinders: 20,
    zones: if is_further_zone { drawn.zones + [zone] } else { drawn.zones },
    byte_time: [drawn.byte_time, 1042, 4167][rng.below(3)],
  }

  last_used = if is_blank { 0 } else { 26 }
  steady = write_disk(hardware, last_used: last_used)
  track = 2 * Int(is_further_zone) + [0, 1 + rng.below(4)][rng.below(2)]
  after_turns = max(steady.track_turns[track] - 3, 0)
  upset = Upset { after_turns, turns: 2 + rng.below(20), percent }
  machine = write_disk(Hardware { ..hardware, upset }, last_used: last_used)
  expect settled_turns(machine) <= settled_turns(steady) + leeway

  // Only a pass in which the speed changes may be miscounted, so the error is within a track's
  // share.
  expect machine.miscount() <= 1 + machine.turns / 40
}

test "a controller that lags only on writes, or only on reads, is allowed for" {
  (lag, limit) = each((12_000, 1047), (25_000, 1344))
  (write_lag, read_lag) = each((lag, 0), (0, lag))
  expect_at_most(limit, write_disk(Hardware { ..high_density(), write_lag, read_lag }))
}

test "a controller that lags on both writes and reads is allowed for" {
  (lag, lag_jitter, limit) = each((12_000, 0, 1150), (25_000, 0, 1480), (0, 3000, 770))
  expect_at_most(limit, write_disk(Hardware { ..high_density().lagging(lag), lag_jitter }))
}

// Each track has three sectors to write, so no pass has three misses. Allowing for the lag costs
// one revolution on each of the 160 tracks, and ignoring it costs two.
test "a lag on writes is allowed for even if most sectors are blank" {
  hardware = high_density(sector_size: 128)
  lagging = write_disk(Hardware { ..hardware, write_lag: 4000 }, last_used: 3)
  expect lagging.turns <= write_disk(hardware, last_used: 3).turns + 180
}

test "whatever its two lags, a controller ends up as fast as one that reports the longer" (
  seed: u32,
  write_lag: LagTime,
  read_lag: LagTime,
) {
  hardware = drawn_hardware(seed)
  honest = write_disk(Hardware { ..hardware, setup: hardware.setup + max(write_lag, read_lag) })
  expect settled_turns(write_disk(Hardware { ..hardware, write_lag, read_lag }))
    <= settled_turns(honest) + 3 * leeway
}

test "a drive that recalibrates after a missed read doesn't slow the sound jobs" {
  (recalibration, limit) = each((300_000, 760), (0, 542))
  var machine = Machine(Hardware { ..high_density(), gives_up_after: 400_000, recalibration })
  machine.faults.wear = Map.of_pairs([(4, missed_reads(1)), (14, missed_reads(1))])
  machine.faults.worn_every = 4
  machine = run_session(machine)
  expect machine.closing_line() == "DONE revolutions=R rewrites=0 rereads=80"
  expect machine.turns <= limit
}

// On every other track, the first reads of two sectors are missed, and so is a write now and then.
fn worn_machine(hardware: Hardware, seed: u32) -> Machine {
  var faults = Faults { worn_every: 2 }, rng = random.new(seed)
  sectors = hardware.zones[0].layout.size
  for _ in 0..2 {
    faults.wear[1 + rng.below(sectors)] = missed_reads(1 + rng.below(2))
  }

  for track in 0..4 { faults.writes[(3 * track + 1) * sectors - 1] = :not_found }

  Machine(hardware, faults)
}

type Pause = Int where 0 <= it <= 1_000_000

test "a pause after a missed job costs its own time and at most a revolution more" (
  seed: u32,
  recalibration: Pause,
  recalibrates_first: Bool,
  pauses_link: Bool,
) {
  hardware = Hardware { ..drawn_hardware(seed), pauses_link }
  prompt = run_session(worn_machine(hardware, seed))
  pausing =
    run_session(worn_machine(Hardware { ..hardware, recalibration, recalibrates_first }, seed))
  pauses = pausing.deeds.count(deed => deed.is_missed)
  rotation = hardware.zones[0].rotation
  allowed = (pauses * (recalibration + rotation)).ceil_div(rotation)
  expect pausing.turns <= prompt.turns + allowed
}

test "a steady drive with no faults takes at most 2% more than its usual revolutions" {
  (hardware, usual) = each((high_density(), 349), (slow_link, 2710), (eight_inch(), 789))
  expect_at_most(usual * 102 / 100, write_disk(hardware))
}

test "the margins can cost a computer that only just keeps up" {
  hardware = Hardware { ..high_density(), setup: 1100 }
  expect write_disk(hardware).turns == 660 and turns_in_numerical_order(hardware) == 401
}

test "retries that are taken for a lag can cost most of a disk" {
  (later_track, turns) = each((3, 677), (2, 389))
  reads = numbered(18, 18) + numbered(36 * later_track + 18, 18)
  expect write_disk(high_density(), Faults { retried_jobs: Set.of(reads) }).turns == turns
}

test "a millisecond clock can cost a revolution on each track" {
  (clock_tick, turns) = each((1000, 480), (1, 321))
  hardware = Hardware { ..high_density(), buffers: 1, step: 6000, latency: 3400, clock_tick }
  expect write_disk(hardware, last_used: 0).turns == turns
}

test "the simulated computer stops at a job that was garbled on the way" {
  line = each("VERIFY 0 \" 1", "VERIFY 0 2 1", "VERIFY 0 0 10", "")
  var machine = Machine(Hardware {})
  machine.receive("{line}\n")
  expect machine.work() is none and machine.verdict == line
}
