import random
import ./pass { Times }

const fields = "cylinders=40 heads=2 size=512 sectors=1,3,2 buffers=2"

// Parses a good request in which some text has been replaced.
fn parse_with(good: Str, other: Str) -> Request {
  parse_request("DISK {fields} image=a.img".replace(good, other))
}

test "a request gives its fields in any order, and then the image's name" {
  line = "DISK buffers=3 skew=2 sectors=2,0,1 size=256 side_skew=1 heads=2 cylinders=35 image=a b=c"
  first_zone = Zone { sector_size: 256, layout: [2, 0, 1], skew: 2, side_skew: 1 }
  expect parse_request(line)
    == Request { image: "a b=c", cylinders: 35, heads: 2, first_zone, buffers: 3 }
}

type SectorCount = Int where 1 <= it <= 64

test "every request that README.md allows is read as it was written" (
  shape: (Cylinders, Heads, SectorSize, SectorCount),
  skews: (Skew, Skew),
  buffers: Buffers,
  blank: u8?,
  image: Text,
  seed: u32,
) {
  (cylinders, heads, sector_size, count) = shape
  (skew, side_skew) = skews
  var rng = random.new(seed)
  lowest = rng.below(257 - count)
  var layout = List.filled_by(count, i => Sector.of(lowest + i) else panic("it's in range"))
  rng.shuffle(edit layout)
  var words: List<Text> = [
    "cylinders={cylinders}",
    "heads={heads}",
    "size={sector_size}",
    "sectors={layout.map(sector => "{sector}").join(",")}",
    "skew={skew}",
    "side_skew={side_skew}",
    "buffers={buffers}",
  ]

  if blank is some(byte) { words.push("blank={byte}") }
  rng.shuffle(edit words)
  first_zone = Zone { sector_size, layout, skew, side_skew }
  expect parse_request("DISK {words.join(" ")} image={image}")
    == Request { image, cylinders, heads, first_zone, blank, buffers }
}

test "an image's name can't change the request" {
  request = parse_with("a.img", "a buffers=9 image=b")
  expect request.buffers == 2 and request.image == "a buffers=9 image=b"
}

test "a disk has no skew unless the request gives one" {
  zone = parse_request("DISK {fields} image=a.img").first_zone
  expect zone.skew == 0 and zone.side_skew == 0
}

test "a track's sector numbers have no gap and no repeat" {
  sectors = each("", "1,1", "1,3", "1,2,2,4", "1,,2", "255,256", "-1,0")
  expect parse_with("1,3,2", sectors) fails :invalid("sectors")
}

test "a track has at most 64 sectors" {
  numbers = List.filled_by(65, i => "{i}")
  expect parse_with("1,3,2", numbers[..64].join(",")).first_zone.layout.size == 64
  expect parse_with("1,3,2", numbers.join(",")) fails :invalid("sectors")
}

expect parse_with("DISK", "TAPE") fails :expected("DISK")
expect parse_with(" image=a.img", "") fails :missing("image")
expect parse_with("heads=2", "") fails :missing("heads")
expect parse_with("heads=2", "heads") fails :invalid("heads")
expect parse_with("heads=2", "heads=3") fails :invalid("heads")
expect parse_with("heads=2", "heads=2 heads=2") fails :repeated_field
expect parse_with("heads=2", "heads=2 tails=2") fails :unknown_field
expect parse_with("heads=2", "heads=2 skew=-1") fails :invalid("skew")
expect parse_with("cylinders=40", "cylinders=0") fails :invalid("cylinders")
expect parse_with("size=512", "size=8193") fails :invalid("size")
expect parse_with("buffers=2", "buffers=0") fails :invalid("buffers")

test "no line makes the request's parser panic" (line: List<u8>) {
  _ = parse_request(line) catch _ {}
  _ = parse_request(concat(["DISK {fields} ", line])) catch _ {}
}

expect parse_with("heads=2", "heads=2 zones=16").zone_count == 16
expect parse_with("heads=2", "heads=2 zones=") fails :invalid("zones")
expect parse_with("heads=2", "heads=2 head=0") fails :unknown_field
expect parse_with("heads=2", "heads=2 cylinder=0") fails :unknown_field

expect parse_with("a.img", "a blank=229").blank is none
expect parse_with("heads=2", "heads=2 blank=0").blank == 0
expect parse_with("heads=2", "heads=2 blank=255").blank == 255
expect parse_with("heads=2", "heads=2 blank=+046").blank == 46
expect parse_with("heads=2", "heads=2 blank") fails :invalid("blank")

fn parse_zone_with(good: Str, other: Str) -> Zone {
  parse_zone("ZONE cylinder=7 size=256 sectors=1,0".replace(good, other))
}

test "a zone gives its fields in any order, and its head and skews are 0 if left out" {
  plain = Zone { first: Track { cylinder: 7, head: 0 }, sector_size: 256, layout: [1, 0] }
  expect parse_zone("ZONE cylinder=7 size=256 sectors=1,0") == plain
  expect parse_zone("ZONE side_skew=63 sectors=1,0 head=1 skew=2 size=256 cylinder=7")
    == Zone { ..plain, first: Track { cylinder: 7, head: 1 }, skew: 2, side_skew: 63 }
}

test "a zone has none of the fields that are about the whole disk" {
  field = each("cylinders=9", "heads=1", "buffers=2", "zones=2", "blank=229", "image=a.img")
  expect parse_zone_with("1,0", "1,0 {field}") fails :unknown_field
}

expect parse_zone_with("ZONE", "DISK") fails :expected("ZONE")
expect parse_zone("") fails :expected("ZONE")
expect parse_zone_with("cylinder=7", "") fails :missing("cylinder")
expect parse_zone_with("sectors=1,0", "") fails :missing("sectors")
expect parse_zone_with("cylinder=7", "cylinder=x") fails :invalid("cylinder")
expect parse_zone_with("cylinder=7", "cylinder=7 head=") fails :invalid("head")
expect parse_zone_with("cylinder=7", "cylinder=7 cylinder=7") fails :repeated_field
expect parse_zone_with("size=256", "size=8193") fails :invalid("size")
expect parse_zone_with("size=256", "size=256 skew=64") fails :invalid("skew")
expect parse_zone_with("size=256", "size=256 side_skew=-1") fails :invalid("side_skew")

test "no line makes the zone's parser panic" (line: List<u8>) {
  _ = parse_zone(line) catch _ {}
  _ = parse_zone(concat(["ZONE cylinder=7 size=256 sectors=1,0 ", line])) catch _ {}
}

fn parse_first_report(line: [u8]) -> Report {
  var clock = CallerClock.start(parse_spin("SPUN 1000 19000 191000 201000")).0
  parse_report(line, edit clock)
}

test "a report names its sector, and gives three times" {
  report = parse_first_report("WROTE 39 1 9 202000 203000 204000")
  expect report.address == Address { track: Track { cylinder: 39, head: 1 }, sector: 9 }
  expect report.outcome == :written
  expect report.times == Times { arrived: 201_000, ready: 202_000, finished: 203_000 }
}

test "every report is read as it was written" (place: (u8, u8, u8), outcome: Outcome) {
  (cylinder, head, sector) = place
  details = "{cylinder} {head} {sector} 202000 203000 204000"
  report = parse_first_report(match outcome {
    :written => "WROTE {details}"
    :failed => "MISSED {details}"
    :read_back(checksum) => "READ {details} {Int(checksum).hex(each(1, 8))}"
  })

  expect report.address == Address { track: Track { cylinder, head }, sector }
  expect report.outcome == outcome
}

expect parse_first_report("READ 0 0 1 202000 203000 204000 cbF43926").outcome
  == :read_back(0xcbf43926)

expect parse_first_report("READ 0 0 1 202000 203000 204000 1cbf43926") fails BadLine.invalid(
  "checksum"
)

expect parse_first_report("MISSED 0 0 1 202000 203000 204000").outcome == :failed
expect parse_first_report("WROTE 0 0 1 202000 203000") fails BadLine.expected("a report")
expect parse_first_report("WROTE 0 0 256 202000 203000 204000") fails BadLine.invalid("address")
expect parse_first_report("WROTE 0 0 1 202000 203000 4294967296") fails BadLine.invalid("time")
expect parse_first_report("WROTE 0 0 1 202000 203000 5") fails ImpossibleTimes {}
expect parse_spin("SPIN 0 18000 190000 200000") fails BadLine.expected("SPUN")

test "no line makes the other parsers panic" (line: List<u8>, numbers: [Int; 6]) {
  _ = CallerClock.start(parse_spin(line)) catch _ {}
  _ = parse_first_report(line) catch _ {}
  words = numbers.map(number => "{number}")
  _ = CallerClock.start(parse_spin("SPUN {words[..4].join(" ")}")) catch _ {}
  _ = parse_first_report("WROTE {words.join(" ")}") catch _ {}
}

expect ending_line(:gave_up(Track { cylinder: 7, head: 1 }, [2, 5]), 90, 6, 0)
  == "FAILED revolutions=90 rewrites=6 cylinder=7 head=1 sectors=2,5\n"

expect ending_line(:gave_up(Track { cylinder: 7, head: 1 }, [2, 5]), 90, 6, 16)
  == "FAILED revolutions=90 rewrites=6 cylinder=7 head=1 sectors=2,5 rereads=16\n"
