// Several callers at once.
import server/scenarios
import /test/support/machine { Hardware, Machine, Zone, numbered }
import ./disks { tiny_disk }
import ./helpers { run_sessions_at_once }

with scenarios

const small_disk = Hardware { cylinders: 1, zones: [Zone { sector_size: 16, layout: [1, 3, 2] }] }

fn small_image() -> List<u8> {
  var machine = Machine(small_disk)
  machine.random_image()
}

test "callers that write at once don't disturb each other" {
  callers = [1, 2, 3].map(buffers => Machine(Hardware { ..small_disk, buffers }))
  image = small_image()
  expect run_sessions_at_once(callers, image).all(machine => machine.disk == image)
}

test "one caller's faults don't show in the sessions beside it" {
  callers = [0, 30, 100].map(percent => {
    var machine = Machine(Hardware { ..small_disk, buffers: 3 })
    machine.scatter_faults(percent, seed: 1)
    machine
  })

  machines = run_sessions_at_once(callers, small_image())
  expect machines.map(machine => machine.is_done()) == [true, true, false]
  expect machines[0].deeds.size == 12 and machines[1].deeds.size > 12
}

test "callers that write one image at once may each have a blank byte of their own, or none" {
  callers =
    [some(u8('.')), some(u8('x')), none].map(blank => { Machine(Hardware { ..tiny_disk, blank }) })
  machines = run_sessions_at_once(callers, "....xxxxsix ")
  expect machines.map(machine => machine.count_deeds("WRITE", 0, 1)) == [0, 1, 1]
  expect machines.map(machine => machine.count_deeds("WRITE", 0, 2)) == [1, 0, 1]
}

test "callers that write one image at once may each divide it into zones in their own way" {
  callers = [1, 2, 3].map(sectors => {
    second = Zone { cylinder: 1, sector_size: 48 / sectors, layout: numbered(0, sectors) }
    Machine(Hardware { cylinders: 2, heads: 1, zones: small_disk.zones + [second] })
  })

  image = small_image()
  expect run_sessions_at_once(callers, image).all(machine => machine.disk == image)
}
