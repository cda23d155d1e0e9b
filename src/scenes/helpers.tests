// What the scenes share: the server, and the ways to call it by hand or by a simulated computer.
import tasks
import server/scenarios { write_bytes }
import /test/support/machine { Faults, Hardware, Machine, ReadFault, WriteFault }
import /test/support/referee
import ../main
import ./disks { tiny_image, two_zone_image }

// README.md's example.
pub const request = "DISK cylinders=1 heads=1 size=4 sectors=1,2,3 buffers=2 image=tiny.img\n"

// The usual answer to SPIN, and the jobs that follow it.
pub const spun = "SPUN 0 60000 190000 200000\n"
pub const first_writes = "WRITE 0 0 2\ntwo WRITE 0 0 3\nsix "

pub fn with_server(image: [u8] = [], scenario: fn()) {
  scenarios.run(
    main.main,
    settings: ["--listen", "127.0.0.1:8090", "--images", "images"],
    files: [
      ("images/tiny.img", tiny_image),
      ("images/old disks/tiny.img", "red tan sky "),
      ("images/two.img", two_zone_image),
      ("images/gap.img", "one ....six "),
      ("images/a.img", image),
      ("images/.private", "eleven byte"),
      ("images/.git/config", "eleven byte"),
      ("images/sub/.x", "eleven byte"),
      ("images/sub/a.img", "eleven byte"),
      ("images/sub/tiny.img", tiny_image),
      ("images/a.b.img", "eleven byte"),
      ("private.img", "twelve bytes"),
    ],
    scenario,
  )
}

// Sends text on the named connection, and returns what arrives within a second.
pub fn send(connection: Str, text: Str) -> Text {
  write_bytes(connection, text, 1s).bytes().utf8_lossy()
}

pub fn expect_last_reply(connection: Str, text: Str, expected: Str) {
  reply = write_bytes(connection, text, 1s)
  expect reply.bytes().utf8_lossy() == expected
  expect reply.is_closed()
}

pub fn expect_refusal(connection: Str, text: Str, reason: Str) {
  expect_last_reply(connection, text, "ERROR {reason}\n")
}

// Has the machine write a.img, sending up to `batch` reports at a time.
pub fn call_server(connection: Str, edit machine: Machine, batch: Int = 1) {
  var lines = machine.request("a.img")
  loop {
    machine.receive(write_bytes(connection, lines, 100ms).bytes())
    if machine.verdict is not none { return }
    lines = machine.work() else return
    for _ in 1..batch { lines.add(machine.work() else break) }
  }
}

// Has the machine write the image, or a random one, and the referee judge the whole session, down
// to its count of revolutions. The disk may end up DONE or FAILED.
pub fn run_session(take machine: Machine, image: [u8]? = none, batch: Int = 1) -> Machine {
  bytes = if image is some(given) { copy given } else { machine.random_image() }
  with_server(bytes, () => call_server("a", edit machine, batch))
  referee.judge(machine, bytes)
  machine
}

// The same for several machines, whose calls are tried in many orders.
pub fn run_sessions_at_once(machines: [Machine], image: [u8]) -> List<Machine> {
  var finished = List<Machine>()
  with_server(image, () => {
    finished = simulate(only: [], () => tasks.map_index(machines.size, i => {
      var machine = copy machines[i]
      call_server("caller-{i}", edit machine)
      machine
    }))
  })

  for machine in finished { referee.judge(machine, image) }

  finished
}

// For tests of speed, in which the disk has to be done, with the buffers put to full use, but the
// count of revolutions is only an estimate. Each track's sectors after `last_used` are blank.
pub fn write_disk(
  hardware: Hardware,
  faults: Faults = Faults {},
  last_used: Int? = none,
) -> Machine {
  blank = if last_used is none { hardware.blank } else { some(u8(229)) }
  var machine = Machine(Hardware { ..hardware, blank }, faults)
  image = machine.sparse_image((_, sector) => last_used is some(last) and sector > last)
  with_server(image, () => call_server("a", edit machine))
  referee.judge(machine, image, is_count_exact: false)
  expect machine.is_done()
  expect machine.most_held
    == min(hardware.buffers, hardware.zones.map(zone => zone.layout.size).max() else 0)
  machine
}

pub fn failed_writes(writes: [Int], fault: WriteFault) -> Faults {
  Faults { writes: Map.of(writes, write => (write, fault)) }
}

pub fn missed_reads(count: Int) -> List<ReadFault> { List.filled(count, ReadFault.not_found) }

// Expects no more revolutions than this, and the count to be right to 1%.
pub fn expect_at_most(limit: Int, machine: Machine) {
  expect machine.turns <= limit
  expect machine.miscount() * 100 <= machine.turns
}

// The revolutions for the disk's last two tracks, by when the server should know the computer.
pub fn settled_turns(machine: Machine) -> Int {
  machine.turns - machine.track_turns[machine.track_turns.size - 2]
}

// Four passes that are planned a little differently may each take a revolution more.
pub const leeway = 4

// The revolutions that the same jobs take in numerical order, with no server.
pub fn turns_in_numerical_order(hardware: Hardware) -> Int {
  var machine = Machine(hardware)
  machine.receive("SPIN\n")
  _ = machine.work()
  for track in 0..hardware.cylinders * hardware.heads {
    zone = copy machine.zone(track)
    for (verb, size) in [("WRITE", zone.sector_size), ("VERIFY", 0)] {
      for i, sector in zone.layout.sorted() {
        if i >= hardware.buffers { _ = machine.work() }
        address = "{track / hardware.heads} {track % hardware.heads} {sector}"
        machine.receive("{verb} {address}\n{"x".repeat(size)}")
      }

      while machine.work() is not none {}
    }
  }

  machine.turns
}
