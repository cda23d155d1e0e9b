// Writes and reads that go wrong: what's read again, what's rewritten, and what's counted.
import random
import server/scenarios { checkpoint }
import /test/support/machine { Faults, Hardware, Machine, ReadFault, WriteFault, Zone, numbered }
import ./disks { Few, Percent, high_density, tiny_disk, tiny_image }
import ./helpers {
  call_server, failed_writes, missed_reads, request, run_session, send, spun, with_server,
  write_disk,
}

with scenarios

// One track, which goes out whole with four buffers.
fn one_track(buffers: Int) -> Hardware {
  Hardware {
    cylinders: 1,
    heads: 1,
    zones: [Zone { sector_size: 16, layout: [1, 3, 2, 4] }],
    buffers,
  }
}

test "a write that's MISSED is done again, whatever it left and whatever else is in flight" {
  (write, fault) = (each(0..4), each(WriteFault.not_found, :torn, :weak))
  machine = write_disk(one_track(each(1, 2, 4)), failed_writes([write], fault))
  expect machine.deeds[write].is_missed
  expect machine.summary(skipping: 8)
    == "w{machine.deeds[write].sector} r1 r2 r3 r4 DONE revolutions=R rewrites=1"
}

test "a sector whose read is wrong is written again" {
  read = each(0..4)
  machine = write_disk(one_track(each(1, 2, 4)), Faults {
    reads: Map.of_pairs([(read, ReadFault.misread)]),
  })

  expect machine.summary(skipping: 8)
    == "w{machine.deeds[4 + read].sector} r1 r2 r3 r4 DONE revolutions=R rewrites=1"
}

test "a neighbor that had read back well is mended after a rewrite damages it" {
  (write, smear) = (each(0..4), each(WriteFault.smears_next, :smears_previous))
  hardware = one_track(each(1, 2, 4))
  machine =
    write_disk(hardware, Faults { writes: Map.of_pairs([(write, WriteFault.spoiled), (4, smear)]) })
  spoiled = machine.deeds[write].sector
  place = hardware.zones[0].layout.find(spoiled) else panic("it's on the track")
  neighbor = hardware.zones[0].layout[(place + if smear is :smears_next { 1 } else { 3 }) % 4]
  expect machine.summary(skipping: 8)
    == "w{spoiled} r1 r2 r3 r4 w{neighbor} r1 r2 r3 r4 DONE revolutions=R rewrites=2"
}

test "a sector whose read is MISSED is read again" {
  read = each(0..4)
  machine = write_disk(one_track(each(1, 2, 4)), Faults {
    reads: Map.of_pairs([(read, ReadFault.not_found)]),
  })

  expect machine.summary(skipping: 8)
    == "r{machine.deeds[4 + read].sector} DONE revolutions=R rewrites=0 rereads=1"
}

test "a sector that's missed once is the only one to be read again" {
  var machine = Machine(tiny_disk)
  machine.faults.wear[3] = missed_reads(1)
  expect run_session(machine, tiny_image).summary(skipping: 6)
    == "r3 DONE revolutions=R rewrites=0 rereads=1"
}

test "a third read waits until all of the second reads have been reported" {
  with_server(() => {
    _ = send("a", request + spun)
    _ = send("a", "WROTE 0 0 2 201000 202000 325000\nWROTE 0 0 3 202000 326000 390000\n")
    _ = send("a", "WROTE 0 0 1 326000 391000 460000\nREAD 0 0 2 461000 462000 525000 4dacc1a2\n")
    expect send("a", "MISSED 0 0 3 462000 526000 590000\n") == ""
    expect send("a", "MISSED 0 0 1 526000 591000 660000\n") == "VERIFY 0 0 3\nVERIFY 0 0 1\n"
    expect send("a", "MISSED 0 0 3 661000 662000 790000\n") == ""
    expect send("a", "READ 0 0 1 662000 791000 860000 23ac6149\n") == "VERIFY 0 0 3\n"
    expect send("a", "READ 0 0 3 861000 862000 990000 c340f3f7\n")
      == "DONE revolutions=5 rewrites=0 rereads=3\n"
  })
}

test "a sector that's missed three times is rewritten" {
  var machine = Machine(tiny_disk)
  machine.faults.wear[2] = missed_reads(3)
  expect run_session(machine, tiny_image).summary(skipping: 6)
    == "r2 r2 w2 r1 r2 r3 DONE revolutions=R rewrites=1 rereads=2"
}

test "rereading comes first, even if another sector has to be rewritten anyway" {
  var machine = Machine(tiny_disk)
  machine.faults.wear[1] = [:misread]
  machine.faults.wear[3] = missed_reads(1)
  expect run_session(machine, tiny_image).summary(skipping: 6)
    == "r3 w1 r1 r2 r3 DONE revolutions=R rewrites=1 rereads=1"
}

test "a sector whose second read is wrong gets no third" {
  var machine = Machine(tiny_disk)
  machine.faults.wear[2] = [:not_found, :misread]
  expect run_session(machine, tiny_image).summary(skipping: 6)
    == "r2 w2 r1 r2 r3 DONE revolutions=R rewrites=1 rereads=1"
}

// Sector 2 is the first to be written.
test "a sector whose write failed isn't read again before it's rewritten" {
  var machine = Machine(tiny_disk)
  machine.faults.wear[2] = missed_reads(1)
  machine.faults.writes[0] = :not_found
  expect run_session(machine, tiny_image).summary(skipping: 6)
    == "w2 r1 r2 r3 DONE revolutions=R rewrites=1"
}

test "a 1.44 MB disk with missed reads on every track has no sector written twice" {
  var machine = Machine(high_density())
  machine.faults.wear = Map.of_pairs([(5, missed_reads(1)), (12, missed_reads(2))])
  machine = run_session(machine)
  expect machine.deeds.count(deed => deed.verb == "WRITE") == 80 * 2 * 18
  expect machine.closing_line() == "DONE revolutions=R rewrites=0 rereads=480"
}

test "a sound 1.44 MB disk is done, though 2 reads in 100 are missed" {
  var machine = Machine(high_density())
  machine.scatter_misses(2, seed: each(0..4))
  expect run_session(machine).is_done()
}

test "a sector that's always missed is written four times and read twelve" {
  var machine = Machine(tiny_disk)
  machine.faults.wear[2] = missed_reads(100)
  expect run_session(machine, tiny_image).summary(skipping: 6)
    == "r2 r2{" w2 r1 r2 r2 r2 r3".repeat(3)} "
      + "FAILED revolutions=R rewrites=3 cylinder=0 head=0 sectors=2 rereads=8"
}

test "a sector that never takes is named, and ends the session" {
  hardware = Hardware { cylinders: 2, zones: [Zone { layout: [5] }] }
  machine = run_session(Machine(hardware, failed_writes([2, 3, 4, 5], :spoiled)))
  expect machine.closing_line() == "FAILED revolutions=R rewrites=3 cylinder=1 head=0 sectors=5"
}

test "a drive that can't find any sector is given up on after four attempts" {
  var machine = Machine(Hardware { ..one_track(each(1, 2, 4)), cylinders: 2 })
  for job in 0..100 {
    machine.faults.writes[job] = :not_found
    machine.faults.reads[job] = :not_found
  }

  machine = run_session(machine)
  expect machine.deeds.size == 4 * 8
  expect machine.closing_line()
    == "FAILED revolutions=R rewrites=12 cylinder=0 head=0 sectors=1,2,3,4"
}

test "the server reports the revolutions that the disk really made, and its rewrites" {
  hardware = Hardware { buffers: each(1, 2), drift: each(0, -5) }
  machine = write_disk(hardware, failed_writes([3, 9, 100], :spoiled))
  expect machine.closing_line() == "DONE revolutions=R rewrites=3"
}

test "the revolutions that are lost to a MISSED job on every track are counted" {
  hardware = Hardware { buffers: each(1, 2) }
  misses = failed_writes(List.filled_by(40, track => track * 10 + 8), :not_found)
  machine = write_disk(hardware, misses)
  expect machine.closing_line() == "DONE revolutions=R rewrites=40"
}

test "the server's own line about a disk counts its rereads, if there were any" {
  (misses, verdict, counts) = each(
    (0, "wrote", "0 rewrites"),
    (2, "wrote", "0 rewrites, 2 rereads"),
    (12, "gave up on", "3 rewrites, 8 rereads"),
  )
  var machine = Machine(Hardware { cylinders: 1, heads: 1, zones: [Zone { layout: [5] }] })
  for job in 0..misses { machine.faults.reads[job] = :not_found }

  with_server(machine.random_image(), () => {
    since = checkpoint()
    call_server("a", edit machine)
    expect since.log_lines() == ["{verdict} a.img: {machine.turns} revolutions, {counts}"]
  })
}

test "any disk is written correctly by any machine" (
  shape: (Few, Bool, Few, Few, Few),
  buffers: Few,
  delays: (u8, u16, u16, u16),
  clock_start: u32,
  seed: u32,
) {
  (cylinders, is_double_sided, sectors, skew, side_skew) = shape
  (byte_time, latency, jitter, checksum_time) = delays
  var rng = random.new(seed)
  first = rng.below(200)
  var layout = numbered(first, sectors)
  rng.shuffle(edit layout)
  heads = if is_double_sided { 2 } else { 1 }
  zone = Zone { sector_size: 16, layout, skew, side_skew }
  hardware = Hardware { cylinders, heads, zones: [zone], buffers }
  _ = write_disk(
    Hardware { ..hardware, byte_time, latency, jitter, checksum_time, clock_start },
    failed_writes([rng.below(30), rng.below(30)], :spoiled),
  )
}

test "whatever goes wrong, the caller gets just the jobs and the verdict that the rules call for" (
  shape: (Few, Bool, Few, Few),
  buffers: Few,
  batch: Few,
  faulty: Percent,
  missed: Percent?,
  seed: u32,
) {
  (cylinders, is_double_sided, sectors, skew) = shape
  var rng = random.new(seed), layout = numbered(1, sectors + rng.below(5))
  rng.shuffle(edit layout)
  heads = if is_double_sided { 2 } else { 1 }
  zone = Zone { sector_size: 16, layout, skew }
  var machine = Machine(Hardware { cylinders, heads, zones: [zone], buffers })
  machine.scatter_faults(faulty, seed)
  if missed is some(percent) { machine.scatter_misses(percent, Int(seed) + 1) }
  _ = run_session(machine, batch: batch)
}
