// Bad lines, the time limits, and callers that are slow or hang up.
import server/scenarios { checkpoint, close, wait, write_bytes }
import /test/support/machine { Hardware, Machine, Zone, numbered }
import ./helpers { expect_refusal, first_writes, request, send, spun, with_server, write_disk }

with scenarios

test "a bad request is refused, and the connection is closed" {
  with_server(() => {
    expect_refusal("a", "hello\n", "expected DISK")
    expect_refusal("b", request.replace("buffers=2", "buffers=0"), "invalid buffers")
    expect_refusal("c", "DISK {"x".repeat(2000)}\n", "line too long")
  })
}

test "a line may have 1024 bytes, and no more" {
  padded = request.replace("DISK", "DISK{" ".repeat(1025 - request.size)}")
  with_server(() => {
    expect send("a", padded) == "SPIN\n"
    expect_refusal("b", " " + padded, "line too long")
  })
}

test "a revolution may take exactly 10 ms, or exactly 10 s" {
  answer = each("SPUN 0 3000 9500 10000\n", "SPUN 0 3000000 9500000 10000000\n")
  with_server(() => {
    expect send("a", request) == "SPIN\n"
    expect send("a", answer) == first_writes
  })
}

test "a report that can't be true ends the session" {
  (report, reason) = each(
    ("WROTE 0 0 3 201000 202000 460000\n", "unexpected report"),
    ("WROTE 0 0 2 201000 202000 100\n", "impossible times"),
    (spun, "expected a report"),
  )
  with_server(() => {
    _ = send("a", request + spun)
    expect_refusal("a", report, reason)
  })
}

test "a caller may be slow, but not silent for five minutes" {
  with_server(() => {
    _ = send("a", request + spun)
    wait(290s)
    expect send("a", "") == ""
    wait(10s)
    expect_refusal("a", "", "timed out")
  })
}

// The clock wraps every 71 minutes. Each job takes two, so the last waits for 34 minutes or
// for 126.
test "a caller with many buffers may take minutes over each job" {
  zone = Zone { sector_size: 16, layout: numbered(1, each(18, 64)) }
  hardware = Hardware { cylinders: 1, zones: [zone], buffers: 64, setup: 120_000_000 }
  _ = write_disk(hardware)
}

fn large_track() -> Hardware {
  zone = Zone { sector_size: 8192, layout: numbered(1, 64) }
  Hardware { cylinders: 1, heads: 1, zones: [zone], buffers: 64 }
}

// Has the server send a pass of 512 KiB, which is more than the network holds, and reads none of
// it.
fn stall_in_large_pass(edit machine: Machine) {
  machine.receive(write_bytes("a", machine.request("a.img"), 1s).bytes())
  _ = write_bytes("a", machine.work() else panic("it was told to spin"), 0s)
}

test "a caller may be as slow to take its jobs as to report them" {
  var machine = Machine(large_track())
  with_server(machine.random_image(), () => {
    stall_in_large_pass(edit machine)
    wait(290s)
    reply = write_bytes("a", "", 1s)
    machine.receive(reply.bytes())
    expect machine.most_held == 64 and not reply.is_closed()
  })
}

test "a caller that takes nothing for five minutes is cut off" {
  var machine = Machine(large_track())
  with_server(machine.random_image(), () => {
    stall_in_large_pass(edit machine)
    wait(310s)
    expect write_bytes("a", "", 1s).is_closed()
  })
}

test "a caller that hangs up gets no verdict in the log, and the next starts afresh" {
  with_server(() => {
    since = checkpoint()
    expect send("a", request + spun) == "SPIN\n" + first_writes
    expect send("a", "WROTE 0 0 2 201000 202000 325000\n") == "WRITE 0 0 1\none "
    close("a")
    wait(1s)
    expect send("b", request) == "SPIN\n"
    expect send("b", spun) == first_writes
    expect not since.was_logged("wrote") and not since.was_logged("gave up on")
  })
}
