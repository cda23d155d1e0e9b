// Disks whose tracks aren't all alike.
import server/scenarios
import /test/support/machine { Hardware, Machine, ReadFault, Zone, numbered }
import ./disks {
  Few, LagTime, Percent, drawn_hardware, tiny_zone, two_zone_disk, two_zone_image, zoned_hardware,
}
import ./helpers {
  expect_last_reply, expect_refusal, first_writes, missed_reads, request, run_session, send, spun,
  with_server, write_disk,
}

with scenarios

const two_zone_request =
  "DISK cylinders=2 heads=1 size=4 sectors=1,2,3 zones=2 buffers=2 image=two.img\n"

const zone_line = "ZONE cylinder=1 size=5 sectors=0,1\n"

const second_writes = "WRITE 1 0 1\nfive WRITE 1 0 0\nfour "

// Cylinder 0 goes as in README.md's example.
fn write_first_zone() {
  expect send("a", two_zone_request) == ""
  expect send("a", zone_line) == "SPIN\n"
  expect send("a", spun) == first_writes
  expect send("a", "WROTE 0 0 2 201000 202000 325000\n") == "WRITE 0 0 1\none "
  expect send("a", "WROTE 0 0 3 202000 326000 390000\n") == ""
  expect send("a", "WROTE 0 0 1 326000 391000 460000\n") == "VERIFY 0 0 2\nVERIFY 0 0 3\n"
  expect send("a", "READ 0 0 2 461000 462000 525000 4dacc1a2\n") == "VERIFY 0 0 1\n"
  expect send("a", "READ 0 0 3 462000 526000 590000 c340f3f7\n") == ""
  expect send("a", "READ 0 0 1 526000 591000 660000 23ac6149\n") == "SPIN 1 0\n"
}

// That's 3.5 revolutions of 200 ms, and 3.4 of 100 ms.
test "a second zone is timed, and written at its own speed and sector size" {
  with_server(() => {
    write_first_zone()
    expect send("a", "SPUN 700000 740000 790000 800000\n") == second_writes
    expect send("a", "WROTE 1 0 1 801000 802000 890000\n") == ""
    expect send("a", "WROTE 1 0 0 802000 891000 940000\n") == "VERIFY 1 0 1\nVERIFY 1 0 0\n"
    expect send("a", "READ 1 0 1 941000 942000 990000 e5e666b1\n") == ""
    expect_last_reply(
      "a",
      "READ 1 0 0 942000 991000 1040000 c74803a2\n",
      "DONE revolutions=7 rewrites=0\n",
    )
  })
}

test "a further zone's revolution is checked as the first is, and has to follow the last job" {
  (answer, reason) = each(
    ("SPUN 659999 700000 750000 760000\n", "impossible times"),
    ("SPUN 700000 704000 709000 709999\n", "impossible times"),
    ("READ 0 0 1 526000 591000 660000 23ac6149\n", "expected SPUN"),
  )
  with_server(() => {
    write_first_zone()
    expect_refusal("a", answer, reason)
  })
}

test "a further zone's revolution may begin just as the last job finishes" {
  with_server(() => {
    write_first_zone()
    expect send("a", "SPUN 660000 700000 750000 760000\n") == second_writes
  })
}

test "a slip in describing the zones is refused before the first SPIN" {
  (good, other, reason) = each(
    ("zones=2", "zones=0", "invalid zones"),
    ("zones=2", "zones=17", "invalid zones"),
    ("cylinder=1", "cylinder=0", "zone out of place"),
    ("cylinder=1", "cylinder=2", "zone out of place"),
    ("cylinder=1", "cylinder=-1", "zone out of place"),
    ("cylinder=1", "cylinder=1 head=1", "zone out of place"),
    ("size=5 ", "", "missing size"),
    ("sectors=0,1", "sectors=0,2", "invalid sectors"),
    ("size=5", "size=5 buffers=2", "unknown field"),
    ("ZONE cylinder=1 size=5 sectors=0,1", "SPUN 0 60000 190000 200000", "expected ZONE"),
    ("size=5", "size=6", "image is not the size of the disk"),
  )
  with_server(
    () => expect_refusal("a", (two_zone_request + zone_line).replace(good, other), reason)
  )
}

test "a zone can't have a blank byte of its own" {
  lines =
    two_zone_request.replace("buffers", "blank=46 buffers") + zone_line.replace("\n", " blank=46\n")
  with_server(() => expect_refusal("a", lines, "unknown field"))
}

test "a ZONE line that the request didn't announce is taken for the answer to SPIN" {
  with_server(() => {
    expect_last_reply(
      "a",
      request + "ZONE cylinder=1 size=4 sectors=1,2,3\n",
      "SPIN\nERROR expected SPUN\n",
    )
  })
}

test "the first bad line ends the session, before the other lines and the image are looked at" {
  three_zones = two_zone_request.replace("zones=2", "zones=3").replace("two.img", "other.img")
  with_server(() => {
    expect_refusal(
      "a",
      three_zones + zone_line.replace("cylinder=1", "cylinder=2"),
      "zone out of place",
    )
  })
}

test "the limit on a disk's size goes by the total of its zones" {
  layout = numbered(0, 64).map(sector => "{sector}").join(",")
  disk = "DISK cylinders=9 heads=1 size=8192 sectors={layout} zones=2 buffers=1 image=a.img\n"
  with_server(List.filled(7 * 64 * 8192 + 2, u8(0)), () => {
    expect send("a", disk + "ZONE cylinder=7 size=1 sectors=1\n") == "SPIN\n"
    expect_refusal("b", disk + "ZONE cylinder=8 size=1 sectors=1\n", "disk too large")
  })
}

test "rereads come before the next zone is timed, and the counts are for the whole disk" {
  var machine = Machine(two_zone_disk)
  machine.faults.wear = Map.of_pairs([(3, missed_reads(1)), (0, [ReadFault.misread])])
  machine = run_session(machine, two_zone_image)
  expect machine.closing_line() == "DONE revolutions=R rewrites=1 rereads=1"
  expect machine.spin_requests[1].after_deeds == 7 and machine.deeds[6].sector == 3
  expect machine.count_deeds("WRITE", 1, 0) == 2 and machine.count_deeds("WRITE", 1, 1) == 1
  expect machine.count_deeds("VERIFY", 1, 0) == 2 and machine.count_deeds("VERIFY", 1, 1) == 2
}

test "after a bad track, no later zone is timed" {
  var machine = Machine(two_zone_disk)
  machine.faults.wear[2] = missed_reads(100)
  machine = run_session(machine, two_zone_image)
  expect machine.closing_line()
    == "FAILED revolutions=R rewrites=3 cylinder=0 head=0 sectors=2 rereads=8"
  expect machine.spin_requests.size == 1
}

test "a bad track in a further zone names its own sectors, and no later track gets a job" {
  second = Zone { cylinder: 0, head: 1, sector_size: 5, layout: [2, 1, 0] }
  var machine = Machine(Hardware { cylinders: 2, zones: [tiny_zone, second] })
  machine.faults.first_worn = 1
  machine.faults.wear[2] = List.filled(100, ReadFault.misread)
  machine.faults.wear[0] = missed_reads(100)
  machine = run_session(machine)
  expect machine.disk.size == 57 and machine.deeds.all(deed => deed.track <= 1)
  expect numbered(0, 3).map(sector => machine.count_deeds("WRITE", 1, sector)) == [4, 1, 4]
  expect numbered(0, 3).map(sector => machine.count_deeds("VERIFY", 1, sector)) == [12, 4, 4]
  expect machine.closing_line()
    == "FAILED revolutions=R rewrites=6 cylinder=0 head=1 sectors=0,2 rereads=8"
}

test "whatever goes wrong on a disk with zones, the caller gets just what the rules call for" (
  batch: Few,
  faulty: Percent?,
  missed: Percent?,
  seed: u32,
) {
  var machine = Machine(zoned_hardware(seed))
  if faulty is some(percent) { machine.scatter_faults(percent / 2, seed) }
  if missed is some(percent) { machine.scatter_misses(percent / 2, Int(seed) + 1) }
  _ = run_session(machine, batch: batch)
}

fn Machine.spin_lines(self) -> Text { @spin_requests.map(spin => spin.line).join(", ") }

// The disk is known to equal the image, so `start_of` is where a sector's bytes came from.
test "a Commodore 1541 disk is written in one session" {
  machine = write_disk(Hardware {
    cylinders: 35,
    heads: 1,
    zones: [
      Zone { sector_size: 256, layout: numbered(0, 21) },
      Zone { cylinder: 17, sector_size: 256, layout: numbered(0, 19) },
      Zone { cylinder: 24, sector_size: 256, layout: numbered(0, 18) },
      Zone { cylinder: 30, sector_size: 256, layout: numbered(0, 17) },
    ],
  })

  expect machine.disk.size == 174_848 and machine.miscount() == 0
  expect machine.spin_lines() == "SPIN, SPIN 17 0, SPIN 24 0, SPIN 30 0"
  expect machine.deeds.count(deed => deed.verb == "WRITE") == 683 and machine.deeds.size == 2 * 683
  expect machine.start_of(17, 0) == 91_392 and machine.start_of(34, 16) == 174_848 - 256
}

test "an 8-inch disk has sectors of three sizes" {
  machine = write_disk(Hardware {
    cylinders: 77,
    zones: [
      Zone { sector_size: 128, layout: numbered(1, 26) },
      Zone { cylinder: 0, head: 1, sector_size: 256, layout: numbered(1, 26) },
      Zone { cylinder: 1, sector_size: 1024, layout: numbered(1, 8) },
    ],
  })

  expect machine.disk.size == 1_255_168 and machine.miscount() == 0
  expect machine.spin_lines() == "SPIN, SPIN 0 1, SPIN 1 0"
  expect machine.start_of(1, 1) == 3328 and machine.start_of(2, 1) == 9984
}

test "a Macintosh 800K disk takes at most 5% longer than its five zones would as separate disks" {
  zones = List.filled_by(5, i => Zone {
    cylinder: 16 * i,
    sector_size: 512,
    layout: numbered(0, 12 - i),
    rotation: 60_000_000 / [394, 429, 472, 525, 590][i],
  })

  computer = Hardware { buffers: 1, byte_time: 87 }
  machine = write_disk(Hardware { ..computer, cylinders: 80, zones })
  expect machine.miscount() == 0
  expect machine.disk.size == 819_200 and machine.start_of(32, 0) == 196_608

  var apart = 0
  for zone in zones {
    alone = Hardware { ..computer, cylinders: 16, zones: [Zone { ..zone, cylinder: 0 }] }
    apart += write_disk(alone).turns
  }

  expect machine.turns * 100 <= apart * 105
}

// Between zones, the report and the SPIN have to cross the link, and the head has to move.
test "a zone takes as few revolutions as a disk of its own, whatever zone came before it" (
  seeds: (u32, u32),
  pauses_link: Bool,
  lag: LagTime?,
) {
  // Every reading has ten digits, or a later zone's reports would take longer to cross the link.
  clock_start: u32 = 1_000_000_000
  computer = Hardware {
    ..drawn_hardware(seeds.0).lagging(lag else 0),
    cylinders: 3,
    pauses_link,
    clock_start,
  }

  second = Zone { ..drawn_hardware(seeds.1).zones[0], sector_size: each(16, 1024) }
  apart = write_disk(computer).turns + write_disk(Hardware { ..computer, zones: [second] }).turns
  zones = computer.zones + [Zone { ..second, cylinder: 3 }]
  expect write_disk(Hardware { ..computer, cylinders: 6, zones }).turns <= apart + 1
}
