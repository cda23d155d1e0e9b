// These tests run the real main on a simulated network and clock. So do those in scenes/, which has
// a file for each subject.
import server/scenarios { checkpoint, send_sigterm }
import ./scenes/helpers { expect_last_reply, first_writes, request, send, spun, with_server }

with scenarios

// Sector 1 is passing as the first jobs arrive, so it's left until last.
test "a disk is written and read back in spinning order, two sectors at a time" {
  line = each(request, request.replace("buffers", "blank=46 buffers"))
  with_server(() => {
    expect send("a", line) == "SPIN\n"
    expect send("a", spun) == first_writes
    expect send("a", "WROTE 0 0 2 201000 202000 325000\n") == "WRITE 0 0 1\none "
    expect send("a", "WROTE 0 0 3 202000 326000 390000\n") == ""
    expect send("a", "WROTE 0 0 1 326000 391000 460000\n") == "VERIFY 0 0 2\nVERIFY 0 0 3\n"
    expect send("a", "READ 0 0 2 461000 462000 525000 4dacc1a2\n") == "VERIFY 0 0 1\n"
    expect send("a", "READ 0 0 3 462000 526000 590000 c340f3f7\n") == ""
    expect_last_reply(
      "a",
      "READ 0 0 1 526000 591000 660000 23ac6149\n",
      "DONE revolutions=4 rewrites=0\n",
    )
  })
}

test "the server doesn't start without its folder of images" {
  scenarios.run(main, autostart: false, () => {
    expect scenarios.run_command("--listen 127.0.0.1:8090 --images typo").exit_code == 2
  })
}

test "a shutdown doesn't wait for a silent caller" {
  with_server(() => {
    _ = send("a", request + spun)
    since = checkpoint()
    send_sigterm()
    expect since.exit_codes() == [0]
    expect checkpoint().at - since.at < 1000
    expect send("a", "") == "ERROR server stopping\n"
  })
}
