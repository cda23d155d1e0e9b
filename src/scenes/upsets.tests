// Drives that have a spell at the wrong speed, or that pause after a missed job.
import random
import server/scenarios
import /test/support/machine { Faults, Hardware, Machine, Upset, Zone }
import ./disks { drawn_hardware, eight_inch, high_density, slow_link }
import ./helpers { expect_at_most, leeway, missed_reads, run_session, settled_turns, write_disk }

with scenarios

// The motor is at the wrong speed for its first two revolutions.
fn bad_start(percent: Int) -> Hardware {
  Hardware { ..slow_link, upset: Upset { turns: 2, percent } }
}

test "a motor that's at the wrong speed when it's timed doesn't spoil the disk" {
  expect_at_most(2760, write_disk(bad_start(each(8, 20, -8))))
}

test "a motor that's slow when it's timed doesn't spoil a blank disk" {
  machine = write_disk(bad_start(each(8, 5)), last_used: 0)
  expect machine.deeds.size == 720 and machine.deeds.all(deed => deed.verb == "VERIFY")
  expect_at_most(420, machine)
}

test "a slow start doesn't spoil the count for blank tracks of one sector" {
  hardware = Hardware { ..bad_start(20), zones: [Zone { layout: [1] }] }
  expect write_disk(hardware, last_used: 0).miscount() <= 1
}

test "a dip in speed for five seconds doesn't spoil the rest of the disk" {
  upset = Upset { after_turns: 2 * each(20..=60), turns: 30, percent: 10 }
  expect_at_most(830, write_disk(Hardware { ..eight_inch(), upset }))
}

test "an upset doesn't spoil what's being learned of a controller's lag" {
  hardware = high_density(cylinders: 20, sector_size: 128).lagging(12_000)
  upset = Upset { after_turns: 5 * each(0..8), turns: 14, percent: each(-15, 15) }
  expect settled_turns(write_disk(Hardware { ..hardware, upset }))
    <= settled_turns(write_disk(hardware)) + 2
}

type SpeedChange = Int where -20 <= it <= 20

// The upset begins as one of the zone's first tracks does, or as the zone is timed. The byte times
// go down to those of 9600 and 2400 baud.
test "once any upset has passed, tracks are as fast as ever and the count is right" (
  seed: u32,
  percent: SpeedChange,
  is_blank: Bool,
  is_further_zone: Bool,
) {
  var rng = random.new(Int(seed) + 1)
  drawn = drawn_hardware(seed)
  zone = Zone { ..drawn_hardware(~seed).zones[0], cylinder: 1 }
  hardware = Hardware {
    ..drawn,
    cylinders: 20,
    zones: if is_further_zone { drawn.zones + [zone] } else { drawn.zones },
    byte_time: [drawn.byte_time, 1042, 4167][rng.below(3)],
  }

  last_used = if is_blank { 0 } else { 26 }
  steady = write_disk(hardware, last_used: last_used)
  track = 2 * Int(is_further_zone) + [0, 1 + rng.below(4)][rng.below(2)]
  after_turns = max(steady.track_turns[track] - 3, 0)
  upset = Upset { after_turns, turns: 2 + rng.below(20), percent }
  machine = write_disk(Hardware { ..hardware, upset }, last_used: last_used)
  expect settled_turns(machine) <= settled_turns(steady) + leeway

  // Only a pass in which the speed changes may be miscounted, so the error is within a track's
  // share.
  expect machine.miscount() <= 1 + machine.turns / 40
}

test "a drive that recalibrates after a missed read doesn't slow the sound jobs" {
  (recalibration, limit) = each((300_000, 760), (0, 542))
  var machine = Machine(Hardware { ..high_density(), gives_up_after: 400_000, recalibration })
  machine.faults.wear = Map.of_pairs([(4, missed_reads(1)), (14, missed_reads(1))])
  machine.faults.worn_every = 4
  machine = run_session(machine)
  expect machine.closing_line() == "DONE revolutions=R rewrites=0 rereads=80"
  expect machine.turns <= limit
}

// On every other track, the first reads of two sectors are missed, and so is a write now and then.
fn worn_machine(hardware: Hardware, seed: u32) -> Machine {
  var faults = Faults { worn_every: 2 }, rng = random.new(seed)
  sectors = hardware.zones[0].layout.size
  for _ in 0..2 {
    faults.wear[1 + rng.below(sectors)] = missed_reads(1 + rng.below(2))
  }

  for track in 0..4 { faults.writes[(3 * track + 1) * sectors - 1] = :not_found }

  Machine(hardware, faults)
}

type Pause = Int where 0 <= it <= 1_000_000

test "a pause after a missed job costs its own time and at most a revolution more" (
  seed: u32,
  recalibration: Pause,
  recalibrates_first: Bool,
  pauses_link: Bool,
) {
  hardware = Hardware { ..drawn_hardware(seed), pauses_link }
  prompt = run_session(worn_machine(hardware, seed))
  pausing =
    run_session(worn_machine(Hardware { ..hardware, recalibration, recalibrates_first }, seed))
  pauses = pausing.deeds.count(deed => deed.is_missed)
  rotation = hardware.zones[0].rotation
  allowed = (pauses * (recalibration + rotation)).ceil_div(rotation)
  expect pausing.turns <= prompt.turns + allowed
}
