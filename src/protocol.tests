const fields = "cylinders=40 heads=2 size=512 sectors=1,3,2 buffers=2"

// Parses a good request in which some text has been replaced.
fn parse_with(good: Str, other: Str) -> Request {
  parse_request("DISK {fields} image=a.img".replace(good, other))
}

test "a request gives its fields in any order, and then the image's name" {
  line = "DISK buffers=3 skew=2 sectors=2,0,1 size=256 side_skew=1 heads=2 cylinders=35 image=a b=c"
  format = Format {
    cylinders: 35,
    heads: 2,
    sector_size: 256,
    layout: [2, 0, 1],
    skew: 2,
    side_skew: 1,
  }

  expect parse_request(line) == Request { image: "a b=c", format, buffers: 3 }
}

test "a disk has no skew unless the request gives one" {
  format = parse_request("DISK {fields} image=a.img").format
  expect format.skew == 0 and format.side_skew == 0
}

test "a track's sector numbers have no gap and no repeat" {
  sectors = each("", "1,1", "1,3", "1,2,2,4", "1,,2", "255,256", "-1,0")
  expect parse_with("1,3,2", sectors) fails :invalid("sectors")
}

test "a track has at most 64 sectors" {
  numbers = List.filled_by(65, i => "{i}")
  expect parse_with("1,3,2", numbers[..64].join(",")).format.layout.size == 64
  expect parse_with("1,3,2", numbers.join(",")) fails :invalid("sectors")
}

expect parse_with("DISK", "TAPE") fails :expected("DISK")
expect parse_with(" image=a.img", "") fails :missing("image")
expect parse_with("heads=2", "") fails :missing("heads")
expect parse_with("heads=2", "heads") fails :invalid("heads")
expect parse_with("heads=2", "heads=3") fails :invalid("heads")
expect parse_with("heads=2", "heads=2 heads=2") fails :repeated_field
expect parse_with("heads=2", "heads=2 tails=2") fails :unknown_field
expect parse_with("heads=2", "heads=2 skew=-1") fails :invalid("skew")
expect parse_with("cylinders=40", "cylinders=0") fails :invalid("cylinders")
expect parse_with("size=512", "size=8193") fails :invalid("size")
expect parse_with("buffers=2", "buffers=0") fails :invalid("buffers")

test "no line makes the request's parser panic" (line: List<u8>) {
  _ = parse_request(line) catch _ {}
  _ = parse_request(concat(["DISK {fields} ", line])) catch _ {}
}
