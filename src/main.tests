// These tests run the real main on a simulated network and clock.
import server/scenarios { checkpoint, send_sigterm, wait, write_bytes }

with scenarios

const request = "DISK cylinders=1 heads=1 size=4 sectors=1,2,3 buffers=2 image=tiny.img\n"

fn with_server(scenario: fn()) {
  scenarios.run(
    main,
    settings: ["--listen", "127.0.0.1:8090", "--images", "images"],
    files: [("images/tiny.img", "one two six "), ("private.img", "twelve bytes")],
    scenario,
  )
}

// Sends text on the named connection, and returns what arrives within a second.
fn send(connection: Str, text: Str) -> Text {
  write_bytes(connection, text, 1s).bytes().utf8_lossy()
}

fn expect_refusal(connection: Str, text: Str, reason: Str) {
  reply = write_bytes(connection, text, 1s)
  expect reply.bytes().utf8_lossy() == "ERROR {reason}\n"
  expect reply.is_closed()
}

const spun = "SPUN 0 60000 190000 200000\n"

// Sector 1 is passing as the first jobs arrive, so it's left until last.
test "a disk is written and read back in spinning order, two sectors at a time" {
  with_server(() => {
    expect send("a", request) == "SPIN\n"
    expect send("a", spun) == "WRITE 0 0 2\ntwo WRITE 0 0 3\nsix "
    expect send("a", "WROTE 0 0 2 201000 202000 325000\n") == "WRITE 0 0 1\none "
    expect send("a", "WROTE 0 0 3 202000 326000 390000\n") == ""
    expect send("a", "WROTE 0 0 1 326000 391000 460000\n") == "VERIFY 0 0 2\nVERIFY 0 0 3\n"
    expect send("a", "READ 0 0 2 461000 462000 525000 4dacc1a2\n") == "VERIFY 0 0 1\n"
    expect send("a", "READ 0 0 3 462000 526000 590000 c340f3f7\n") == ""
    reply = write_bytes("a", "READ 0 0 1 526000 591000 660000 23ac6149\n", 1s)
    expect reply.bytes().utf8_lossy() == "DONE revolutions=4 rewrites=0\n" and reply.is_closed()
  })
}

test "a report that can't be true ends the session" {
  (report, reason) = each(
    ("WROTE 0 0 3 201000 202000 460000\n", "unexpected report"),
    ("WROTE 0 0 2 201000 202000 100\n", "impossible times"),
    (spun, "expected a report"),
  )
  with_server(() => {
    _ = send("a", request + spun)
    expect_refusal("a", report, reason)
  })
}

test "a caller may be slow, but not silent for five minutes" {
  with_server(() => {
    _ = send("a", request + spun)
    wait(290s)
    expect send("a", "") == ""
    wait(10s)
    expect_refusal("a", "", "timed out")
  })
}

test "a bad request is refused, and the connection is closed" {
  with_server(() => {
    expect_refusal("a", "hello\n", "expected DISK")
    expect_refusal("b", request.replace("buffers=2", "buffers=0"), "invalid buffers")
    expect_refusal("c", "DISK {"x".repeat(2000)}\n", "line too long")
  })
}

test "only a file inside the folder of images is served" {
  name = each("other.img", "../private.img", "/private.img", "tiny.img/x", "")
  with_server(() => expect_refusal("a", request.replace("tiny.img", name), "no such image"))
}

test "an image has to fill the disk exactly" {
  size = each("size=3", "size=5")
  with_server(() => {
    expect_refusal("a", request.replace("size=4", size), "image is not the size of the disk")
  })
}

test "a disk that's larger than any floppy is refused" {
  huge = request.replace("cylinders=1 heads=1 size=4", "cylinders=255 heads=2 size=8192")
  with_server(() => expect_refusal("a", huge, "disk too large"))
}

test "a shutdown doesn't wait for a silent caller" {
  with_server(() => {
    _ = send("a", request + spun)
    since = checkpoint()
    send_sigterm()
    expect since.exit_codes() == [0]
    expect checkpoint().at - since.at < 1000
    expect send("a", "") == "ERROR server stopping\n"
  })
}
