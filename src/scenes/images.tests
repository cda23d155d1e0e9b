// Which files a caller can get, and when they're read.
import file_details
import server/scenarios { write_file }
import ./helpers { expect_refusal, first_writes, request, send, spun, with_server }

with scenarios

test "an image may be in a subfolder, and lines may end in CR LF" {
  with_server(() => {
    lines = request.replace("tiny.img", "old disks/tiny.img") + spun
    expect send("a", lines.replace("\n", "\r\n")) == "SPIN\nWRITE 0 0 2\ntan WRITE 0 0 3\nsky "
  })
}

test "only a file inside the folder of images is served" {
  name = each("other.img", "../private.img", "/private.img", "tiny.img/x", "")
  with_server(() => expect_refusal("a", request.replace("tiny.img", name), "no such image"))
}

test "a name has to be spelled plainly, even if it leads to an image" {
  name = each("./tiny.img", "sub//tiny.img", "sub/../tiny.img")
  with_server(() => expect_refusal("a", request.replace("tiny.img", name), "no such image"))
}

test "a link may lead to an image inside the folder" {
  with_server(() => {
    file_details.make_symlink("sub/tiny.img", "images/link.img")
    expect send("a", request.replace("tiny.img", "link.img")) == "SPIN\n"
    expect send("a", spun) == first_writes
  })
}

test "a folder isn't an image" {
  with_server(
    () => expect_refusal("a", request.replace("tiny.img", "old disks"), "image unreadable")
  )
}

fn one_sector_request(name: Str, size: Int = 11) -> Text {
  "DISK cylinders=1 heads=1 size={size} sectors=1 buffers=1 image={name}\n"
}

test "a hidden file is no image, whatever its size, and whether or not it's there" {
  name = each(".private", ".git/config", "sub/.x", ".git", ".absent")
  size = each(11, 12, 10)
  with_server(() => expect_refusal("a", one_sector_request(name, size), "no such image"))
}

test "a hidden name gets the same answer on a disk that's too large" {
  huge = "DISK cylinders=255 heads=2 size=8192 sectors=1,2,3 buffers=1 image=.private\n"
  with_server(() => expect_refusal("a", huge, "no such image"))
}

test "a full stop elsewhere in a name doesn't hide it" {
  name = each("sub/a.img", "a.b.img")
  with_server(() => expect send("a", one_sector_request(name)) == "SPIN\n")
}

test "an image has to fill the disk exactly" {
  size = each("size=3", "size=5")
  with_server(() => {
    expect_refusal("a", request.replace("size=4", size), "image is not the size of the disk")
  })
}

test "a disk that's larger than any floppy is refused" {
  huge = request.replace("cylinders=1 heads=1 size=4", "cylinders=255 heads=2 size=8192")
  name = each("tiny.img", "absent.img")
  with_server(() => expect_refusal("a", huge.replace("tiny.img", name), "disk too large"))
}

test "replacing an image doesn't change a disk that's under way, and the next gets the new one" {
  with_server(() => {
    _ = send("a", request)
    write_file("images/tiny.img", "ONE TWO SIX ")
    expect send("a", spun) == first_writes
    expect send("b", request + spun) == "SPIN\nWRITE 0 0 2\nTWO WRITE 0 0 3\nSIX "
  })
}
