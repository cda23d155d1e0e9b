// Sectors that hold only the formatter's byte.
import random
import server/scenarios
import /test/support/machine { Hardware, Machine, ReadFault, numbered }
import ./disks { Few, Percent, slow_link, tiny_disk, two_zone_disk, zoned_hardware }
import ./helpers {
  expect_last_reply, expect_refusal, missed_reads, run_session, send, spun, with_server,
}

with scenarios

const gap_request =
  "DISK cylinders=1 heads=1 size=4 sectors=1,2,3 blank=46 buffers=2 image=gap.img\n"

test "a blank sector isn't sent, but it's read back with the others" {
  with_server(() => {
    expect send("a", gap_request) == "SPIN\n"
    expect send("a", spun) == "WRITE 0 0 3\nsix WRITE 0 0 1\none "
    expect send("a", "WROTE 0 0 3 201000 202000 390000\n") == ""
    expect send("a", "WROTE 0 0 1 202000 391000 460000\n") == "VERIFY 0 0 2\nVERIFY 0 0 3\n"
    expect send("a", "READ 0 0 2 461000 462000 525000 84ab6818\n") == "VERIFY 0 0 1\n"
    expect send("a", "READ 0 0 3 462000 526000 590000 c340f3f7\n") == ""
    expect_last_reply(
      "a",
      "READ 0 0 1 526000 591000 660000 23ac6149\n",
      "DONE revolutions=4 rewrites=0\n",
    )
  })
}

test "a slip in a request with a blank byte is refused before the first SPIN" {
  (good, other, reason) = each(
    ("blank=46", "blank=256", "invalid blank"),
    ("blank=46", "blank=-1", "invalid blank"),
    ("blank=46", "blank=e5", "invalid blank"),
    ("blank=46", "blank=", "invalid blank"),
    ("blank=46", "blank=46 blank=46", "repeated field"),
    ("gap.img", "a.img", "image is not the size of the disk"),
  )
  with_server("one six ", () => expect_refusal("a", gap_request.replace(good, other), reason))
}

fn tiny_machine(blank: u8?) -> Machine { Machine(Hardware { ..tiny_disk, blank }) }

test "a sector is written unless all of its bytes are the one that the caller named" {
  (blank, image) = each<(u8?, Str)>(
    (none, "one ....six "),
    (0, "one ....six "),
    (255, "one ....six "),
    (46, "one ...xsix "),
    (46, "one x...six "),
  )
  machine = tiny_machine(blank)
  expect run_session(machine, image).summary() == "w1 w2 w3 r1 r2 r3 DONE revolutions=R rewrites=0"
}

test "without the field, no byte is blank" {
  machine = tiny_machine(none)
  expect run_session(machine, List.filled(12, each<u8>(0, 229, 255))).summary()
    == "w1 w2 w3 r1 r2 r3 DONE revolutions=R rewrites=0"
}

test "a blank sector that reads badly is read again or rewritten, like any other" {
  (faults, expected) = each<(List<ReadFault>, Text)>(
    (missed_reads(1), "r1 r2 r2 r3 DONE revolutions=R rewrites=0 rereads=1"),
    ([ReadFault.misread], "r1 r2 r3 w2 r1 r2 r3 DONE revolutions=R rewrites=1"),
    (
      List.filled(100, ReadFault.misread),
      "r1 r2 r3{" w2 r1 r2 r3".repeat(3)} "
        + "FAILED revolutions=R rewrites=3 cylinder=0 head=0 sectors=2",
    ),
  )
  var machine = tiny_machine(46)
  machine.faults.wear[2] = faults
  expect run_session(machine, "one ....six ").summary() == "w1 w3 {expected}"
}

test "the blank byte is for every zone" {
  (image, writes) = each(("one ....six .....five ", "w1"), ("one ....six ....xfive ", "w0 w1"))
  machine = Machine(Hardware { ..two_zone_disk, blank: 46 })
  expect run_session(machine, image).summary()
    == "w1 w3 r1 r2 r3 {writes} r0 r1 DONE revolutions=R rewrites=0"
}

test "an empty disk isn't done just on the formatter's word" {
  var machine = tiny_machine(46)
  machine.scatter_flaws(100, seed: 1)
  expect run_session(machine, "............").summary()
    == "r1 r2 r3 w1 w2 w3 r1 r2 r3 DONE revolutions=R rewrites=3"
}

test "a blank sector is mended after its neighbor's first write damages it" {
  var machine = tiny_machine(46)
  machine.faults.writes[0] = :smears_next
  expect run_session(machine, "one ........").summary()
    == "w1 r1 r2 r3 w2 r1 r2 r3 DONE revolutions=R rewrites=1"
}

// Sector 2 is the first to be written.
test "a write that failed on one track doesn't count against the blank track after it" {
  var machine = Machine(Hardware { ..tiny_disk, cylinders: 2, blank: 46 })
  machine.faults.writes[0] = :not_found
  machine.faults.first_worn = 1
  machine.faults.wear[2] = missed_reads(1)
  machine = run_session(machine, "one two six ............")
  expect machine.count_deeds("WRITE", 0, 2) == 2
  expect numbered(1, 3).map(sector => machine.count_deeds("WRITE", 1, sector)) == [0, 0, 0]
  expect numbered(1, 3).map(sector => machine.count_deeds("VERIFY", 1, sector)) == [1, 2, 1]
  expect machine.closing_line() == "DONE revolutions=R rewrites=1 rereads=1"
}

test "whatever goes wrong with blank sectors, the caller gets just what the rules call for" (
  blank: u8,
  empty: Percent,
  batch: Few,
  mishaps: (Percent?, Percent?, Percent?),
  seed: u32,
) {
  (flawed, faulty, missed) = mishaps
  var machine = Machine(Hardware { ..zoned_hardware(seed), blank }), rng = random.new(seed)
  image = machine.sparse_image((_, _) => rng.below(100) < empty)
  if flawed is some(percent) { machine.scatter_flaws(percent, Int(seed) + 2) }
  if faulty is some(percent) { machine.scatter_faults(percent / 2, seed) }
  if missed is some(percent) { machine.scatter_misses(percent / 2, Int(seed) + 1) }
  _ = run_session(machine, image, batch)
}

test "a 360K disk that's mostly empty takes at most 60% of the revolutions at 9600 baud" {
  var formatted = Machine(Hardware { ..slow_link, blank: 229 })
  image = formatted.sparse_image((_, sector) => sector >= 3)
  (plain, told) = (run_session(Machine(slow_link), image), run_session(formatted, image))
  expect plain.closing_line() == "DONE revolutions=R rewrites=0"
  expect told.closing_line() == "DONE revolutions=R rewrites=0"
  expect told.deeds.count(deed => deed.verb == "WRITE") == 160 and told.deeds.size == 160 + 720
  expect told.turns * 100 <= plain.turns * 60
}
