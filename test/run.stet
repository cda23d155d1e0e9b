// Writes the largest disks through the built server, over real sockets and all at once, on drives
// that sometimes fail. It's run in an empty folder, with the program's path in PROGRAM and a free
// port in PORT.
import exec
import file_details
import io
import net
import settings
import tasks
import unix
import ./support/machine { Hardware, Machine, ReadFault, WriteFault, Zone, numbered }
import ./support/referee

fn full_zone(sector_size: Int) -> Zone { Zone { sector_size, layout: numbered(1, 64) } }

fn most_sectors() -> Hardware {
  Hardware { cylinders: 255, zones: [full_zone(128)], buffers: 1 }
}

// Sixteen zones fill 4 MiB exactly. All but the first begin under head 1, and their speeds differ.
fn most_zones() -> Hardware {
  further_zones = List.filled_by(15, i => Zone {
    cylinder: 17 * i,
    head: 1,
    sector_size: if i == 14 { 128 } else { [64, 192][i % 2] },
    layout: numbered(1, 64),
    skew: i,
    side_skew: 63 - i,
    rotation: 100_000 + 7000 * i,
  })

  Hardware { ..most_sectors(), zones: [full_zone(384)] + further_zones }
}

fn disks() -> List<Hardware> {
  largest_sectors = Hardware { cylinders: 4, zones: [full_zone(8192)], buffers: 64 }
  high_density = Hardware { cylinders: 80, zones: [Zone { layout: numbered(1, 18) }] }
  largest: List<Hardware> = [most_sectors(), most_zones(), largest_sectors]
  largest + largest.map(disk => Hardware { ..disk, blank: 0 }) + List.filled(20, high_density)
}

fn faulty_machine(hardware: Hardware) -> Machine {
  var machine = Machine(hardware)

  // The faults are far enough apart that no track runs out of attempts.
  for i in 0..300 {
    machine.faults.writes[i * 101] = WriteFault.all[i % WriteFault.all.size]
    machine.faults.reads[i * 1009] = ReadFault.all[i % ReadFault.all.size]
  }

  machine
}

// Each sector is only found by its last read in the last attempt, so no session has more jobs.
fn worn_machine(hardware: Hardware) -> Machine {
  var machine = Machine(Hardware { ..hardware, buffers: 64 })
  for sector in numbered(1, 64) {
    machine.faults.wear[sector] = List.filled(11, ReadFault.not_found)
  }

  machine
}

fn write_disk(port: net.Port, name: Str, take machine: Machine) {
  // Where there's a blank byte, every third track is all blank, and the others are half blank.
  has_blanks = machine.hardware.blank is not none
  image =
    machine.sparse_image((track, sector) => has_blanks and (track % 3 == 0 or sector % 2 == 0))
  io.save("images/{name}", image, durable: false)

  socket = net.connect("127.0.0.1", port)
  socket.add(machine.request(name).bytes)
  while socket.next() is some(bytes) {
    machine.receive(bytes)
    while machine.work() is some(report) { socket.add(report.bytes) }
  }

  verdict = machine.verdict else panic("{name} got no verdict")
  if not verdict.starts_with("DONE ") { panic("{name} ended with {verdict}") }
  if machine.disk != image { panic("{name} was written wrongly") }
  if machine.most_held > machine.hardware.buffers {
    panic("{name} overflowed the caller's buffers")
  }

  referee.judge(machine, image) catch foul { panic("{name}: {foul}") }
}

fn expect_no_escape_by_link(port: net.Port) {
  io.save("private.img", "x", durable: false)
  file_details.make_symlink("../private.img", "images/link.img")
  socket = net.connect("127.0.0.1", port)
  socket.add("DISK cylinders=1 heads=1 size=1 sectors=1 buffers=1 image=link.img\n")
  reply = (socket.next() else panic("a link got no reply")).utf8_lossy()
  if reply != "ERROR image unreadable\n" { panic("a link out of the folder got {reply}") }
}

fn main() {
  program = Env.get("PROGRAM") else panic("PROGRAM isn't set")
  port = settings.port("PORT") else panic("PORT isn't set")
  io.make_folders("images")
  command = exec.any_program(program, ["--listen", "127.0.0.1:{port}", "--images", "images"])
  :started(server) = exec.start(command, exec.Start { output: :pipe, error: :inherit })
    else panic("the server didn't start")
  if Exec.stream(server, :output)?.next() is none { panic("the server didn't start") }

  expect_no_escape_by_link(port)
  all = disks().map(faulty_machine) + [most_sectors(), most_zones()].map(worn_machine)
  _ = tasks.map_index(all.size, i => write_disk(port, "disk {i}.img", all[i]))

  // On Windows, :term is a kill.
  stopped = exec.stop(server, :term, 10s)
  if stopped is not :exited(0) and Process.system() is not :windows {
    panic("the server didn't stop cleanly")
  }
}
