// The lines that a caller and the server exchange. README.md describes them.
import ./caller_clock { CallerClock, ImpossibleTimes }
import ./format {
  Address, Cylinders, Heads, Layout, Sector, SectorSize, Skew, Track, Zone, first_track,
}
import ./pass { Buffers, Outcome, Report }
import ./session { Ending, Job }

pub const max_line_size = 1024

pub type ZoneCount = Int where 1 <= it <= 16

// What a DISK line says. Each zone but the first has a line of its own.
pub data Request {
  image: Text,
  cylinders: Cylinders,
  heads: Heads,
  first_zone: Zone,
  zone_count: ZoneCount = 1,
  blank: u8? = none,
  buffers: Buffers,
}

pub type BadLine = expected(Text) | unknown_field | repeated_field | missing(Text) | invalid(Text)

BadLine is Shown {
  fn text(self) -> Text {
    match self {
      :expected(line) => "expected {line}"
      :unknown_field => "unknown field"
      :repeated_field => "repeated field"
      :missing(field) => "missing {field}"
      :invalid(field) => "invalid {field}"
    }
  }
}

type Field =
  | cylinders
  | heads
  | cylinder
  | head
  | size
  | sectors
  | skew
  | side_skew
  | buffers
  | zones
  | blank

const disk_fields: List<Field> = [
  :cylinders,
  :heads,
  :size,
  :sectors,
  :skew,
  :side_skew,
  :buffers,
  :zones,
  :blank,
]

const zone_fields: List<Field> = [:cylinder, :head, :size, :sectors, :skew, :side_skew]

// True if the word is the field's name, an equals sign and the value.
spec fn sets(word: [u8], field: Field, value: [u8]) -> Bool {
  word == field.name.bytes + ['='] + value
}

// True if there's such a word among the fields as "heads=2".
spec fn gives(fields: Str, prefix: [u8], number: Int) -> Bool {
  any word in fields.word_list() {
    word.starts_with(prefix) and parsed_int(word[prefix.size..]) == number
  }
}

// The part of a request that comes before the image's name.
spec fn fields_of(line: Str) -> Str { line.cut_text(" image=").0 }

pub fn parse_request(line: [u8]) -> Request fails BadLine {
  claim if succeeds {
    line.utf8() is some(text)
      and gives(fields_of(text), "buffers=", result.buffers)
      and gives(fields_of(text), "cylinders=", result.cylinders)
      and gives(fields_of(text), "heads=", result.heads)
      and gives(fields_of(text), "size=", result.first_zone.sector_size)
      and result.first_zone.first == first_track
  }

  claim if succeeds {
    line.utf8() is some(text) and text.cut_text(" image=").1 == result.image
  }

  // No sector is taken to be blank unless the caller names the byte.
  claim if succeeds and result.blank is some(byte) {
    line.utf8() is some(text) and gives(fields_of(text), "blank=", byte)
  }

  text = line.utf8() else fail :expected("DISK")

  // The image's name takes the rest of the line, so that it may have spaces.
  (start, name) = text.cut_text(" image=")
  words = start.words().list()
  if words.first() != "DISK" { fail :expected("DISK") }

  fields = parse_fields(words[1..], disk_fields)
  cylinders = Cylinders.of(number(fields, :cylinders)) else fail invalid(:cylinders)
  heads = Heads.of(number(fields, :heads)) else fail invalid(:heads)
  first_zone = zone_from(first_track, fields)
  blank = blank_byte(fields)
  prove if blank is some(byte) {
    fields.get(:blank) is some(value) and parsed_int(value) == byte and gives(start, "blank=", byte)
  }

  buffers = Buffers.of(number(fields, :buffers)) else fail invalid(:buffers)
  zone_count = ZoneCount.of(number_or(fields, :zones, 1)) else fail invalid(:zones)
  image = name else fail :missing("image")
  Request { image, cylinders, heads, first_zone, zone_count, blank, buffers }
}

// Whether the first track is on the disk is left to Format.add_zone.
pub fn parse_zone(line: [u8]) -> Zone fails BadLine {
  claim if succeeds {
    line.utf8() is some(text)
      and gives(text, "cylinder=", result.first.cylinder)
      and gives(text, "size=", result.sector_size)
  }

  words = (line.utf8() else fail :expected("ZONE")).words().list()
  if words.first() != "ZONE" { fail :expected("ZONE") }

  fields = parse_fields(words[1..], zone_fields)
  zone_from(
    Track { cylinder: number(fields, :cylinder), head: number_or(fields, :head, 0) },
    fields,
  )
}

fn zone_from(first: Track, fields: Map<Field, Text>) -> Zone fails BadLine {
  Zone {
    first,
    sector_size: SectorSize.of(number(fields, :size)) else fail invalid(:size),
    layout: parse_layout(required(fields, :sectors)) else fail invalid(:sectors),
    skew: skew(fields, :skew),
    side_skew: skew(fields, :side_skew),
  }
}

fn parse_fields(words: [Str], known: [Field]) -> Map<Field, Text> fails BadLine {
  claim if succeeds {
    every field, value in result {
      any word in words { sets(word, field, value) }
    }
  }

  var fields = Map<Field, Text>()
  for word in words {
    (name, value) = word.cut('=')
    field = Field.from_name(name) else fail :unknown_field
    if not known.has(field) { fail :unknown_field }
    if fields.has(field) { fail :repeated_field }
    fields[field] = value else fail invalid(field)
  }

  fields
}

fn invalid(field: Field) -> BadLine { :invalid(field.name) }

fn required(fields: Map<Field, Text>, field: Field) -> Text fails BadLine {
  fields.get(field) else fail :missing(field.name)
}

fn number(fields: Map<Field, Text>, field: Field) -> Int fails BadLine {
  required(fields, field).to_int() else fail invalid(field)
}

fn number_or(fields: Map<Field, Text>, field: Field, if_left_out: Int) -> Int fails BadLine {
  if fields.has(field) { number(fields, field) } else { if_left_out }
}

fn skew(fields: Map<Field, Text>, field: Field) -> Skew fails BadLine {
  Skew.of(number_or(fields, field, 0)) else fail invalid(field)
}

fn blank_byte(fields: Map<Field, Text>) -> u8? fails BadLine {
  if not fields.has(:blank) { return none }
  some(u8.of(number(fields, :blank)) else fail invalid(:blank))
}

fn parse_layout(list: Str) -> Layout? {
  var sectors = List<Sector>()
  for item in list.split(',') { sectors.push(try Sector.of(try item.to_int())) }

  Layout.of(sectors)
}

// A further zone is named by its first track.
pub fn spin_line(track: Track) -> Text {
  if track == first_track { "SPIN\n" } else { "SPIN {track.cylinder} {track.head}\n" }
}

pub fn parse_spin(line: [u8]) -> [u32; 4] fails BadLine {
  [name, began, first_ended, last_ended, began_again] =
    line.words().list()[..] else fail :expected("SPUN")
  if name != "SPUN".bytes { fail :expected("SPUN") }
  [reading(began), reading(first_ended), reading(last_ended), reading(began_again)]
}

// True if a line of these words has the report's outcome and address.
spec fn tells(words: [[u8]], report: Report) -> Bool {
  words.size >= 7
    and parsed_int(words[1]) == report.address.track.cylinder
    and parsed_int(words[2]) == report.address.track.head
    and parsed_int(words[3]) == report.address.sector
    and match report.outcome {
      :written => words[0] == "WROTE".bytes
      :failed => words[0] == "MISSED".bytes
      :read_back(checksum) =>
        words[0] == "READ".bytes and words.size == 8 and value_of_digits(words[7], 16) == checksum
    }
}

pub fn parse_report(line: [u8], edit clock: CallerClock) -> Report fails BadLine | ImpossibleTimes {
  claim if succeeds { tells(line.word_list(), result) }

  words = (line.utf8() else fail BadLine.expected("a report")).words().list()
  outcome: Outcome = match words {
    ["WROTE", _, _, _, _, _, _] => :written
    ["READ", _, _, _, _, _, _, checksum] =>
      :read_back(parse_u32(checksum, 16) else fail BadLine.invalid("checksum"))
    ["MISSED", _, _, _, _, _, _] => :failed
    else => fail BadLine.expected("a report")
  }

  address = parse_address(words[1], words[2], words[3]) else fail BadLine.invalid("address")
  times = clock.job_times([reading(words[4]), reading(words[5]), reading(words[6])])
  Report { address, outcome, times }
}

fn parse_address(cylinder: Str, head: Str, sector: Str) -> Address? {
  track = Track { cylinder: try cylinder.to_int(), head: try head.to_int() }
  Address { track, sector: try Sector.of(try sector.to_int()) }
}

fn reading(word: [u8]) -> u32 fails BadLine { parse_u32(word, 10) else fail :invalid("time") }

fn parse_u32(word: [u8], radix: Int) -> u32? { u32.of(try word.parse_digits(radix)) }

pub fn encode_job(job: Job) -> List<u8> {
  claim if job is :write(address, bytes) {
    result == "WRITE {address.track.cylinder} {address.track.head} {address.sector}\n".bytes + bytes
  }

  claim if job is :verify(address) {
    result == "VERIFY {address.track.cylinder} {address.track.head} {address.sector}\n".bytes
  }

  match job {
    :write(address, bytes) => concat([job_line("WRITE", address), bytes])
    :verify(address) => job_line("VERIFY", address).into_bytes()
  }
}

fn job_line(verb: Str, address: Address) -> Text {
  "{verb} {address.track.cylinder} {address.track.head} {address.sector}\n"
}

pub fn ending_line(ending: Ending, revolutions: Int, rewrites: Int, rereads: Int) -> Text {
  totals = "revolutions={revolutions} rewrites={rewrites}"
  suffix = if rereads == 0 { "" } else { " rereads={rereads}" }
  match ending {
    :done => "DONE {totals}{suffix}\n"
    :gave_up(track, bad_sectors) => {
      sectors = bad_sectors.map(sector => "{sector}").join(",")
      "FAILED {totals} cylinder={track.cylinder} head={track.head} sectors={sectors}{suffix}\n"
    }
  }
}

pub fn error_line(reason: Str) -> Text { "ERROR {reason}\n" }
