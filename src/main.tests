// These tests run the real main on a simulated network and clock. So do those in scenes/, which has
// a file for each subject.
import random
import server/scenarios { checkpoint, send_sigterm }
import /test/support/machine { Faults, Hardware, Machine, ReadFault, Upset, Zone, numbered }
import ./scenes/disks {
  Few, LagTime, Percent, drawn_hardware, eight_inch, high_density, slow_link, tiny_disk, tiny_zone,
  two_zone_disk, two_zone_image, zoned_hardware,
}
import ./scenes/helpers {
  expect_at_most, expect_last_reply, expect_refusal, first_writes, leeway, missed_reads, request,
  run_session, send, settled_turns, spun, turns_in_numerical_order, with_server, write_disk,
}

with scenarios

// Sector 1 is passing as the first jobs arrive, so it's left until last.
test "a disk is written and read back in spinning order, two sectors at a time" {
  line = each(request, request.replace("buffers", "blank=46 buffers"))
  with_server(() => {
    expect send("a", line) == "SPIN\n"
    expect send("a", spun) == first_writes
    expect send("a", "WROTE 0 0 2 201000 202000 325000\n") == "WRITE 0 0 1\none "
    expect send("a", "WROTE 0 0 3 202000 326000 390000\n") == ""
    expect send("a", "WROTE 0 0 1 326000 391000 460000\n") == "VERIFY 0 0 2\nVERIFY 0 0 3\n"
    expect send("a", "READ 0 0 2 461000 462000 525000 4dacc1a2\n") == "VERIFY 0 0 1\n"
    expect send("a", "READ 0 0 3 462000 526000 590000 c340f3f7\n") == ""
    expect_last_reply(
      "a",
      "READ 0 0 1 526000 591000 660000 23ac6149\n",
      "DONE revolutions=4 rewrites=0\n",
    )
  })
}

test "the server doesn't start without its folder of images" {
  scenarios.run(main, autostart: false, () => {
    expect scenarios.run_command("--listen 127.0.0.1:8090 --images typo").exit_code == 2
  })
}

test "a shutdown doesn't wait for a silent caller" {
  with_server(() => {
    _ = send("a", request + spun)
    since = checkpoint()
    send_sigterm()
    expect since.exit_codes() == [0]
    expect checkpoint().at - since.at < 1000
    expect send("a", "") == "ERROR server stopping\n"
  })
}

const two_zone_request =
  "DISK cylinders=2 heads=1 size=4 sectors=1,2,3 zones=2 buffers=2 image=two.img\n"

const zone_line = "ZONE cylinder=1 size=5 sectors=0,1\n"

// Cylinder 0 goes as in README.md's example.
fn write_first_zone() {
  expect send("a", two_zone_request) == ""
  expect send("a", zone_line) == "SPIN\n"
  expect send("a", spun) == first_writes
  expect send("a", "WROTE 0 0 2 201000 202000 325000\n") == "WRITE 0 0 1\none "
  expect send("a", "WROTE 0 0 3 202000 326000 390000\n") == ""
  expect send("a", "WROTE 0 0 1 326000 391000 460000\n") == "VERIFY 0 0 2\nVERIFY 0 0 3\n"
  expect send("a", "READ 0 0 2 461000 462000 525000 4dacc1a2\n") == "VERIFY 0 0 1\n"
  expect send("a", "READ 0 0 3 462000 526000 590000 c340f3f7\n") == ""
  expect send("a", "READ 0 0 1 526000 591000 660000 23ac6149\n") == "SPIN 1 0\n"
}

const second_writes = "WRITE 1 0 1\nfive WRITE 1 0 0\nfour "

// That's 3.5 revolutions of 200 ms, and 3.4 of 100 ms.
test "a second zone is timed, and written at its own speed and sector size" {
  with_server(() => {
    write_first_zone()
    expect send("a", "SPUN 700000 740000 790000 800000\n") == second_writes
    expect send("a", "WROTE 1 0 1 801000 802000 890000\n") == ""
    expect send("a", "WROTE 1 0 0 802000 891000 940000\n") == "VERIFY 1 0 1\nVERIFY 1 0 0\n"
    expect send("a", "READ 1 0 1 941000 942000 990000 e5e666b1\n") == ""
    expect_last_reply(
      "a",
      "READ 1 0 0 942000 991000 1040000 c74803a2\n",
      "DONE revolutions=7 rewrites=0\n",
    )
  })
}

test "a further zone's revolution is checked as the first is, and has to follow the last job" {
  (answer, reason) = each(
    ("SPUN 659999 700000 750000 760000\n", "impossible times"),
    ("SPUN 700000 704000 709000 709999\n", "impossible times"),
    ("READ 0 0 1 526000 591000 660000 23ac6149\n", "expected SPUN"),
  )
  with_server(() => {
    write_first_zone()
    expect_refusal("a", answer, reason)
  })
}

test "a further zone's revolution may begin just as the last job finishes" {
  with_server(() => {
    write_first_zone()
    expect send("a", "SPUN 660000 700000 750000 760000\n") == second_writes
  })
}

test "a slip in describing the zones is refused before the first SPIN" {
  (good, other, reason) = each(
    ("zones=2", "zones=0", "invalid zones"),
    ("zones=2", "zones=17", "invalid zones"),
    ("cylinder=1", "cylinder=0", "zone out of place"),
    ("cylinder=1", "cylinder=2", "zone out of place"),
    ("cylinder=1", "cylinder=-1", "zone out of place"),
    ("cylinder=1", "cylinder=1 head=1", "zone out of place"),
    ("size=5 ", "", "missing size"),
    ("sectors=0,1", "sectors=0,2", "invalid sectors"),
    ("size=5", "size=5 buffers=2", "unknown field"),
    ("ZONE cylinder=1 size=5 sectors=0,1", "SPUN 0 60000 190000 200000", "expected ZONE"),
    ("size=5", "size=6", "image is not the size of the disk"),
  )
  with_server(
    () => expect_refusal("a", (two_zone_request + zone_line).replace(good, other), reason)
  )
}

test "a ZONE line that the request didn't announce is taken for the answer to SPIN" {
  with_server(() => {
    expect_last_reply(
      "a",
      request + "ZONE cylinder=1 size=4 sectors=1,2,3\n",
      "SPIN\nERROR expected SPUN\n",
    )
  })
}

test "the first bad line ends the session, before the other lines and the image are looked at" {
  three_zones = two_zone_request.replace("zones=2", "zones=3").replace("two.img", "other.img")
  with_server(() => {
    expect_refusal(
      "a",
      three_zones + zone_line.replace("cylinder=1", "cylinder=2"),
      "zone out of place",
    )
  })
}

test "the limit on a disk's size goes by the total of its zones" {
  layout = numbered(0, 64).map(sector => "{sector}").join(",")
  disk = "DISK cylinders=9 heads=1 size=8192 sectors={layout} zones=2 buffers=1 image=a.img\n"
  with_server(List.filled(7 * 64 * 8192 + 2, u8(0)), () => {
    expect send("a", disk + "ZONE cylinder=7 size=1 sectors=1\n") == "SPIN\n"
    expect_refusal("b", disk + "ZONE cylinder=8 size=1 sectors=1\n", "disk too large")
  })
}

const gap_request =
  "DISK cylinders=1 heads=1 size=4 sectors=1,2,3 blank=46 buffers=2 image=gap.img\n"

test "a blank sector isn't sent, but it's read back with the others" {
  with_server(() => {
    expect send("a", gap_request) == "SPIN\n"
    expect send("a", spun) == "WRITE 0 0 3\nsix WRITE 0 0 1\none "
    expect send("a", "WROTE 0 0 3 201000 202000 390000\n") == ""
    expect send("a", "WROTE 0 0 1 202000 391000 460000\n") == "VERIFY 0 0 2\nVERIFY 0 0 3\n"
    expect send("a", "READ 0 0 2 461000 462000 525000 84ab6818\n") == "VERIFY 0 0 1\n"
    expect send("a", "READ 0 0 3 462000 526000 590000 c340f3f7\n") == ""
    expect_last_reply(
      "a",
      "READ 0 0 1 526000 591000 660000 23ac6149\n",
      "DONE revolutions=4 rewrites=0\n",
    )
  })
}

test "a slip in a request with a blank byte is refused before the first SPIN" {
  (good, other, reason) = each(
    ("blank=46", "blank=256", "invalid blank"),
    ("blank=46", "blank=-1", "invalid blank"),
    ("blank=46", "blank=e5", "invalid blank"),
    ("blank=46", "blank=", "invalid blank"),
    ("blank=46", "blank=46 blank=46", "repeated field"),
    ("gap.img", "a.img", "image is not the size of the disk"),
  )
  with_server("one six ", () => expect_refusal("a", gap_request.replace(good, other), reason))
}

test "a zone can't have a blank byte of its own" {
  lines =
    two_zone_request.replace("buffers", "blank=46 buffers") + zone_line.replace("\n", " blank=46\n")
  with_server(() => expect_refusal("a", lines, "unknown field"))
}

// Writing and reading 40 tracks of 9 sectors can't take fewer than 80 revolutions.
test "a fast link and two buffers need little more than two revolutions for a track" {
  hardware = each(
    Hardware {},
    Hardware { zones: [Zone { layout: [1, 6, 2, 7, 3, 8, 4, 9, 5], skew: 4, side_skew: 7 }] },
    Hardware { zones: [Zone { rotation: 166_667 }], drift: 20, clock_start: 4_290_000_000 },
  )
  expect write_disk(hardware).turns <= 96
}

test "with one buffer, spinning order is four times as fast as numerical order" {
  hardware = Hardware { buffers: 1 }
  expect write_disk(hardware).turns * 4 <= turns_in_numerical_order(hardware)
}

// The byte times are those of Ethernet, and of 115,200, 38,400 and 9600 baud.
test "spinning order beats numerical order on machines that the model doesn't quite describe" {
  (byte_time, jitter) = each((10, 0), (10, 10_000), (87, 0), (260, 0), (1042, 0))
  (drift, clock_tick, checksum_time) = each((0, 1, 8000), (5, 1000, 0))
  hardware = Hardware {
    buffers: each(1, 2, 9),
    byte_time,
    jitter,
    drift,
    clock_tick,
    checksum_time,
  }

  expect write_disk(hardware).turns < turns_in_numerical_order(hardware)
}

// Otherwise, it would miss every sector that's sent straight after its neighbor.
test "a controller that's slower than it reports is soon given more time" {
  hardware = Hardware { buffers: 4 }.lagging(each(2500, 4000, 9000, 15_000))
  expect write_disk(hardware).turns <= 40 * 5
}

test "spinning order beats numerical order on a computer that pauses its link to work the drive" {
  hardware = Hardware {
    zones: [Zone { layout: [1, 6, 2, 7, 3, 8, 4, 9, 5] }],
    buffers: each(2, 4),
    pauses_link: true,
  }

  expect write_disk(hardware).turns < turns_in_numerical_order(hardware)
}

test "however a computer takes in its jobs, more buffers don't slow it" (
  seed: u32,
  pauses_link: Bool,
) {
  hardware = Hardware { ..drawn_hardware(seed), pauses_link }
  with_one = write_disk(Hardware { ..hardware, buffers: 1 })
  expect settled_turns(write_disk(hardware)) <= settled_turns(with_one) + leeway
}

test "a controller that lags by more than a sector takes to pass is given more time too" {
  layout = List.filled_by(18, i => i % 3 * 6 + i / 3 + 1)
  hardware = Hardware { zones: [Zone { layout }], buffers: 4 }.lagging(15_000)
  expect write_disk(hardware).turns < turns_in_numerical_order(hardware)
}

// A pass may also keep up to two misses, which are too few to tell from retries.
test "a controller that hides its lag ends up as fast as one that reports it" (
  seed: u32,
  lag: LagTime,
) {
  hardware = drawn_hardware(seed)
  honest = write_disk(Hardware { ..hardware, setup: hardware.setup + lag })
  expect settled_turns(write_disk(hardware.lagging(lag))) <= settled_turns(honest) + 3 * leeway
}

test "three reads that are retried on one track cost only a few revolutions" {
  hardware = Hardware { buffers: 4 }
  faults = Faults { retried_jobs: Set.of([29, 31, 33]) }
  expect write_disk(hardware, faults).turns <= write_disk(hardware).turns + 8
}

test "whichever jobs are retried on an early track, the last tracks are as fast as ever" (
  seed: u32,
  track: Few,
  retries: [Bool; 52],
) {
  hardware = drawn_hardware(seed)
  jobs = 2 * hardware.zones[0].layout.size
  retried_jobs = Set.of(numbered(0, jobs).filter(i => retries[i]).map(i => (track - 1) * jobs + i))
  expect settled_turns(write_disk(hardware, Faults { retried_jobs }))
    <= settled_turns(write_disk(hardware)) + 2
}

test "a millisecond clock is good enough to beat numerical order on a track of 26 sectors" {
  zone = Zone { sector_size: 128, layout: numbered(1, 26) }
  latency = each(600, 900)  // This decides which way the clock rounds the timed sector.
  hardware = Hardware { zones: [zone], buffers: 4, setup: 200, latency, clock_tick: 1000 }
  expect write_disk(hardware).turns < turns_in_numerical_order(hardware)
}

test "a computer that can keep up with each sector is as fast by a millisecond clock" (seed: u32) {
  drawn = drawn_hardware(seed)
  hardware = Hardware { ..drawn, buffers: 8, setup: drawn.setup / 8, byte_time: 1 }
  coarse = write_disk(Hardware { ..hardware, clock_tick: 1000 })
  expect settled_turns(coarse) <= settled_turns(write_disk(hardware)) + 2
}

// The revolutions that it costs to miss one sector twice on every track.
fn rereading_turns(hardware: Hardware) -> Int {
  faults = Faults { wear: Map.of_pairs([(5, missed_reads(2))]) }
  write_disk(hardware, faults).turns - write_disk(hardware).turns
}

test "rereading costs no more on a controller that hides its lag than on one that reports it" {
  hardware = high_density(cylinders: 20, sector_size: 128)
  lag = each(4000, 15_000)
  honest = rereading_turns(Hardware { ..hardware, setup: hardware.setup + lag })
  expect rereading_turns(hardware.lagging(lag)) <= honest + leeway
}

test "rereads come before the next zone is timed, and the counts are for the whole disk" {
  var machine = Machine(two_zone_disk)
  machine.faults.wear = Map.of_pairs([(3, missed_reads(1)), (0, [ReadFault.misread])])
  machine = run_session(machine, two_zone_image)
  expect machine.closing_line() == "DONE revolutions=R rewrites=1 rereads=1"
  expect machine.spin_requests[1].after_deeds == 7 and machine.deeds[6].sector == 3
  expect machine.count_deeds("WRITE", 1, 0) == 2 and machine.count_deeds("WRITE", 1, 1) == 1
  expect machine.count_deeds("VERIFY", 1, 0) == 2 and machine.count_deeds("VERIFY", 1, 1) == 2
}

test "after a bad track, no later zone is timed" {
  var machine = Machine(two_zone_disk)
  machine.faults.wear[2] = missed_reads(100)
  machine = run_session(machine, two_zone_image)
  expect machine.closing_line()
    == "FAILED revolutions=R rewrites=3 cylinder=0 head=0 sectors=2 rereads=8"
  expect machine.spin_requests.size == 1
}

test "a bad track in a further zone names its own sectors, and no later track gets a job" {
  second = Zone { cylinder: 0, head: 1, sector_size: 5, layout: [2, 1, 0] }
  var machine = Machine(Hardware { cylinders: 2, zones: [tiny_zone, second] })
  machine.faults.first_worn = 1
  machine.faults.wear[2] = List.filled(100, ReadFault.misread)
  machine.faults.wear[0] = missed_reads(100)
  machine = run_session(machine)
  expect machine.disk.size == 57 and machine.deeds.all(deed => deed.track <= 1)
  expect numbered(0, 3).map(sector => machine.count_deeds("WRITE", 1, sector)) == [4, 1, 4]
  expect numbered(0, 3).map(sector => machine.count_deeds("VERIFY", 1, sector)) == [12, 4, 4]
  expect machine.closing_line()
    == "FAILED revolutions=R rewrites=6 cylinder=0 head=1 sectors=0,2 rereads=8"
}

fn Machine.spin_lines(self) -> Text { @spin_requests.map(spin => spin.line).join(", ") }

// The disk is known to equal the image, so `start_of` is where a sector's bytes came from.
test "a Commodore 1541 disk is written in one session" {
  machine = write_disk(Hardware {
    cylinders: 35,
    heads: 1,
    zones: [
      Zone { sector_size: 256, layout: numbered(0, 21) },
      Zone { cylinder: 17, sector_size: 256, layout: numbered(0, 19) },
      Zone { cylinder: 24, sector_size: 256, layout: numbered(0, 18) },
      Zone { cylinder: 30, sector_size: 256, layout: numbered(0, 17) },
    ],
  })

  expect machine.disk.size == 174_848 and machine.miscount() == 0
  expect machine.spin_lines() == "SPIN, SPIN 17 0, SPIN 24 0, SPIN 30 0"
  expect machine.deeds.count(deed => deed.verb == "WRITE") == 683 and machine.deeds.size == 2 * 683
  expect machine.start_of(17, 0) == 91_392 and machine.start_of(34, 16) == 174_848 - 256
}

test "an 8-inch disk has sectors of three sizes" {
  machine = write_disk(Hardware {
    cylinders: 77,
    zones: [
      Zone { sector_size: 128, layout: numbered(1, 26) },
      Zone { cylinder: 0, head: 1, sector_size: 256, layout: numbered(1, 26) },
      Zone { cylinder: 1, sector_size: 1024, layout: numbered(1, 8) },
    ],
  })

  expect machine.disk.size == 1_255_168 and machine.miscount() == 0
  expect machine.spin_lines() == "SPIN, SPIN 0 1, SPIN 1 0"
  expect machine.start_of(1, 1) == 3328 and machine.start_of(2, 1) == 9984
}

test "a Macintosh 800K disk takes at most 5% longer than its five zones would as separate disks" {
  zones = List.filled_by(5, i => Zone {
    cylinder: 16 * i,
    sector_size: 512,
    layout: numbered(0, 12 - i),
    rotation: 60_000_000 / [394, 429, 472, 525, 590][i],
  })

  computer = Hardware { buffers: 1, byte_time: 87 }
  machine = write_disk(Hardware { ..computer, cylinders: 80, zones })
  expect machine.miscount() == 0
  expect machine.disk.size == 819_200 and machine.start_of(32, 0) == 196_608

  var apart = 0
  for zone in zones {
    apart += write_disk(Hardware {
      ..computer,
      cylinders: 16,
      zones: [Zone { ..zone, cylinder: 0 }],
    }).turns
  }

  expect machine.turns * 100 <= apart * 105
}

// Between zones, the report and the SPIN have to cross the link, and the head has to move.
test "a zone takes as few revolutions as a disk of its own, whatever zone came before it" (
  seeds: (u32, u32),
  pauses_link: Bool,
  lag: LagTime?,
) {
  // Every reading has ten digits, or a later zone's reports would take longer to cross the link.
  clock_start: u32 = 1_000_000_000
  computer = Hardware {
    ..drawn_hardware(seeds.0).lagging(lag else 0),
    cylinders: 3,
    pauses_link,
    clock_start,
  }

  second = Zone { ..drawn_hardware(seeds.1).zones[0], sector_size: each(16, 1024) }
  apart = write_disk(computer).turns + write_disk(Hardware { ..computer, zones: [second] }).turns
  zones = computer.zones + [Zone { ..second, cylinder: 3 }]
  expect write_disk(Hardware { ..computer, cylinders: 6, zones }).turns <= apart + 1
}

test "whatever goes wrong on a disk with zones, the caller gets just what the rules call for" (
  batch: Few,
  faulty: Percent?,
  missed: Percent?,
  seed: u32,
) {
  var machine = Machine(zoned_hardware(seed))
  if faulty is some(percent) { machine.scatter_faults(percent / 2, seed) }
  if missed is some(percent) { machine.scatter_misses(percent / 2, Int(seed) + 1) }
  _ = run_session(machine, batch: batch)
}

fn tiny_machine(blank: u8?) -> Machine { Machine(Hardware { ..tiny_disk, blank }) }

test "a sector is written unless all of its bytes are the one that the caller named" {
  (blank, image) = each<(u8?, Str)>(
    (none, "one ....six "),
    (0, "one ....six "),
    (255, "one ....six "),
    (46, "one ...xsix "),
    (46, "one x...six "),
  )
  var machine = tiny_machine(blank)
  expect run_session(machine, image).summary() == "w1 w2 w3 r1 r2 r3 DONE revolutions=R rewrites=0"
}

test "without the field, no byte is blank" {
  var machine = tiny_machine(none)
  expect run_session(machine, List.filled(12, each<u8>(0, 229, 255))).summary()
    == "w1 w2 w3 r1 r2 r3 DONE revolutions=R rewrites=0"
}

test "a blank sector that reads badly is read again or rewritten, like any other" {
  (faults, expected) = each<(List<ReadFault>, Text)>(
    (missed_reads(1), "r1 r2 r2 r3 DONE revolutions=R rewrites=0 rereads=1"),
    ([ReadFault.misread], "r1 r2 r3 w2 r1 r2 r3 DONE revolutions=R rewrites=1"),
    (
      List.filled(100, ReadFault.misread),
      "r1 r2 r3{" w2 r1 r2 r3".repeat(3)} "
        + "FAILED revolutions=R rewrites=3 cylinder=0 head=0 sectors=2",
    ),
  )
  var machine = tiny_machine(46)
  machine.faults.wear[2] = faults
  expect run_session(machine, "one ....six ").summary() == "w1 w3 {expected}"
}

test "the blank byte is for every zone" {
  (image, writes) = each(("one ....six .....five ", "w1"), ("one ....six ....xfive ", "w0 w1"))
  var machine = Machine(Hardware { ..two_zone_disk, blank: 46 })
  expect run_session(machine, image).summary()
    == "w1 w3 r1 r2 r3 {writes} r0 r1 DONE revolutions=R rewrites=0"
}

test "an empty disk isn't done just on the formatter's word" {
  var machine = tiny_machine(46)
  machine.scatter_flaws(100, seed: 1)
  expect run_session(machine, "............").summary()
    == "r1 r2 r3 w1 w2 w3 r1 r2 r3 DONE revolutions=R rewrites=3"
}

test "a blank sector is mended after its neighbor's first write damages it" {
  var machine = tiny_machine(46)
  machine.faults.writes[0] = :smears_next
  expect run_session(machine, "one ........").summary()
    == "w1 r1 r2 r3 w2 r1 r2 r3 DONE revolutions=R rewrites=1"
}

// Sector 2 is the first to be written.
test "a write that failed on one track doesn't count against the blank track after it" {
  var machine = Machine(Hardware { ..tiny_disk, cylinders: 2, blank: 46 })
  machine.faults.writes[0] = :not_found
  machine.faults.first_worn = 1
  machine.faults.wear[2] = missed_reads(1)
  machine = run_session(machine, "one two six ............")
  expect machine.count_deeds("WRITE", 0, 2) == 2
  expect numbered(1, 3).map(sector => machine.count_deeds("WRITE", 1, sector)) == [0, 0, 0]
  expect numbered(1, 3).map(sector => machine.count_deeds("VERIFY", 1, sector)) == [1, 2, 1]
  expect machine.closing_line() == "DONE revolutions=R rewrites=1 rereads=1"
}

test "a 360K disk that's mostly empty takes at most 60% of the revolutions at 9600 baud" {
  var formatted = Machine(Hardware { ..slow_link, blank: 229 })
  image = formatted.sparse_image((_, sector) => sector >= 3)
  (plain, told) = (run_session(Machine(slow_link), image), run_session(formatted, image))
  expect plain.closing_line() == "DONE revolutions=R rewrites=0"
  expect told.closing_line() == "DONE revolutions=R rewrites=0"
  expect told.deeds.count(deed => deed.verb == "WRITE") == 160 and told.deeds.size == 160 + 720
  expect told.turns * 100 <= plain.turns * 60
}

test "whatever goes wrong with blank sectors, the caller gets just what the rules call for" (
  blank: u8,
  empty: Percent,
  batch: Few,
  mishaps: (Percent?, Percent?, Percent?),
  seed: u32,
) {
  (flawed, faulty, missed) = mishaps
  var machine = Machine(Hardware { ..zoned_hardware(seed), blank }), rng = random.new(seed)
  image = machine.sparse_image((_, _) => rng.below(100) < empty)
  if flawed is some(percent) { machine.scatter_flaws(percent, Int(seed) + 2) }
  if faulty is some(percent) { machine.scatter_faults(percent / 2, seed) }
  if missed is some(percent) { machine.scatter_misses(percent / 2, Int(seed) + 1) }
  _ = run_session(machine, image, batch)
}

// The same, with a motor that's at the wrong speed for two revolutions.
fn bad_start(percent: Int) -> Hardware {
  Hardware { ..slow_link, upset: Upset { turns: 2, percent } }
}

test "a motor that's at the wrong speed when it's timed doesn't spoil the disk" {
  expect_at_most(2760, write_disk(bad_start(each(8, 20, -8))))
}

test "a motor that's slow when it's timed doesn't spoil a blank disk" {
  machine = write_disk(bad_start(each(8, 5)), last_used: 0)
  expect machine.deeds.size == 720 and machine.deeds.all(deed => deed.verb == "VERIFY")
  expect_at_most(420, machine)
}

test "a dip in speed for five seconds doesn't spoil the rest of the disk" {
  upset = Upset { after_turns: 2 * each(20..=60), turns: 30, percent: 10 }
  expect_at_most(830, write_disk(Hardware { ..eight_inch(), upset }))
}

test "a slow start doesn't spoil the count for blank tracks of one sector" {
  hardware = Hardware { ..bad_start(20), zones: [Zone { layout: [1] }] }
  expect write_disk(hardware, last_used: 0).miscount() <= 1
}

test "an upset doesn't spoil what's being learned of a controller's lag" {
  hardware = high_density(cylinders: 20, sector_size: 128).lagging(12_000)
  upset = Upset { after_turns: 5 * each(0..8), turns: 14, percent: each(-15, 15) }
  expect settled_turns(write_disk(Hardware { ..hardware, upset }))
    <= settled_turns(write_disk(hardware)) + 2
}

type SpeedChange = Int where -20 <= it <= 20

// The upset begins as one of the zone's first tracks does, or as the zone is timed. The byte times
// go down to those of 9600 and 2400 baud.
test "once any upset has passed, tracks are as fast as ever and the count is right" (
  seed: u32,
  percent: SpeedChange,
  is_blank: Bool,
  is_further_zone: Bool,
) {
  var rng = random.new(Int(seed) + 1)
  drawn = drawn_hardware(seed)
  zone = Zone { ..drawn_hardware(~seed).zones[0], cylinder: 1 }
  hardware = Hardware {
    ..drawn,
    cylinders: 20,
    zones: if is_further_zone { drawn.zones + [zone] } else { drawn.zones },
    byte_time: [drawn.byte_time, 1042, 4167][rng.below(3)],
  }

  last_used = if is_blank { 0 } else { 26 }
  steady = write_disk(hardware, last_used: last_used)
  track = 2 * Int(is_further_zone) + [0, 1 + rng.below(4)][rng.below(2)]
  after_turns = max(steady.track_turns[track] - 3, 0)
  upset = Upset { after_turns, turns: 2 + rng.below(20), percent }
  machine = write_disk(Hardware { ..hardware, upset }, last_used: last_used)
  expect settled_turns(machine) <= settled_turns(steady) + leeway

  // Only a pass in which the speed changes may be miscounted, so the error is within a track's
  // share.
  expect machine.miscount() <= 1 + machine.turns / 40
}

test "a controller that lags only on writes, or only on reads, is allowed for" {
  (lag, limit) = each((12_000, 1047), (25_000, 1344))
  (write_lag, read_lag) = each((lag, 0), (0, lag))
  expect_at_most(limit, write_disk(Hardware { ..high_density(), write_lag, read_lag }))
}

test "a controller that lags on both writes and reads is allowed for" {
  (lag, lag_jitter, limit) = each((12_000, 0, 1150), (25_000, 0, 1480), (0, 3000, 770))
  expect_at_most(limit, write_disk(Hardware { ..high_density().lagging(lag), lag_jitter }))
}

// Each track has three sectors to write, so no pass has three misses. Allowing for the lag costs
// one revolution on each of the 160 tracks, and ignoring it costs two.
test "a lag on writes is allowed for even if most sectors are blank" {
  hardware = high_density(sector_size: 128)
  lagging = write_disk(Hardware { ..hardware, write_lag: 4000 }, last_used: 3)
  expect lagging.turns <= write_disk(hardware, last_used: 3).turns + 180
}

test "whatever its two lags, a controller ends up as fast as one that reports the longer" (
  seed: u32,
  write_lag: LagTime,
  read_lag: LagTime,
) {
  hardware = drawn_hardware(seed)
  honest = write_disk(Hardware { ..hardware, setup: hardware.setup + max(write_lag, read_lag) })
  expect settled_turns(write_disk(Hardware { ..hardware, write_lag, read_lag }))
    <= settled_turns(honest) + 3 * leeway
}

test "a drive that recalibrates after a missed read doesn't slow the sound jobs" {
  (recalibration, limit) = each((300_000, 760), (0, 542))
  var machine = Machine(Hardware { ..high_density(), gives_up_after: 400_000, recalibration })
  machine.faults.wear = Map.of_pairs([(4, missed_reads(1)), (14, missed_reads(1))])
  machine.faults.worn_every = 4
  machine = run_session(machine)
  expect machine.closing_line() == "DONE revolutions=R rewrites=0 rereads=80"
  expect machine.turns <= limit
}

// On every other track, the first reads of two sectors are missed, and so is a write now and then.
fn worn_machine(hardware: Hardware, seed: u32) -> Machine {
  var faults = Faults { worn_every: 2 }, rng = random.new(seed)
  sectors = hardware.zones[0].layout.size
  for _ in 0..2 {
    faults.wear[1 + rng.below(sectors)] = missed_reads(1 + rng.below(2))
  }

  for track in 0..4 { faults.writes[(3 * track + 1) * sectors - 1] = :not_found }

  Machine(hardware, faults)
}

type Pause = Int where 0 <= it <= 1_000_000

test "a pause after a missed job costs its own time and at most a revolution more" (
  seed: u32,
  recalibration: Pause,
  recalibrates_first: Bool,
  pauses_link: Bool,
) {
  hardware = Hardware { ..drawn_hardware(seed), pauses_link }
  prompt = run_session(worn_machine(hardware, seed))
  pausing =
    run_session(worn_machine(Hardware { ..hardware, recalibration, recalibrates_first }, seed))
  pauses = pausing.deeds.count(deed => deed.is_missed)
  rotation = hardware.zones[0].rotation
  allowed = (pauses * (recalibration + rotation)).ceil_div(rotation)
  expect pausing.turns <= prompt.turns + allowed
}

test "a steady drive with no faults takes at most 2% more than its usual revolutions" {
  (hardware, usual) = each((high_density(), 349), (slow_link, 2710), (eight_inch(), 789))
  expect_at_most(usual * 102 / 100, write_disk(hardware))
}

test "the margins can cost a computer that only just keeps up" {
  hardware = Hardware { ..high_density(), setup: 1100 }
  expect write_disk(hardware).turns == 660 and turns_in_numerical_order(hardware) == 401
}

test "retries that are taken for a lag can cost most of a disk" {
  (later_track, turns) = each((3, 677), (2, 389))
  reads = numbered(18, 18) + numbered(36 * later_track + 18, 18)
  expect write_disk(high_density(), Faults { retried_jobs: Set.of(reads) }).turns == turns
}

test "a millisecond clock can cost a revolution on each track" {
  (clock_tick, turns) = each((1000, 480), (1, 321))
  hardware = Hardware { ..high_density(), buffers: 1, step: 6000, latency: 3400, clock_tick }
  expect write_disk(hardware, last_used: 0).turns == turns
}

test "the simulated computer stops at a job that was garbled on the way" {
  line = each("VERIFY 0 \" 1", "VERIFY 0 2 1", "VERIFY 0 0 10", "")
  var machine = Machine(Hardware {})
  machine.receive("{line}\n")
  expect machine.work() is none and machine.verdict == line
}
