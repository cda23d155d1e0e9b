// The lines that a caller and the server exchange. README.md describes them.
import ./format { Cylinders, Format, Heads, Layout, Sector, SectorSize, Skew }
import ./pass { Buffers }

pub const max_line_size = 1024

pub data Request { image: Text, format: Format, buffers: Buffers }

pub type BadLine = expected(Text) | unknown_field | repeated_field | missing(Text) | invalid(Text)

BadLine is Shown {
  fn text(self) -> Text {
    match self {
      :expected(line) => "expected {line}"
      :unknown_field => "unknown field"
      :repeated_field => "repeated field"
      :missing(field) => "missing {field}"
      :invalid(field) => "invalid {field}"
    }
  }
}

type Field = cylinders | heads | size | sectors | skew | side_skew | buffers

pub fn parse_request(line: [u8]) -> Request fails BadLine {
  text = line.utf8() else fail :expected("DISK")

  // The image's name takes the rest of the line, so that it may have spaces.
  (start, image) = text.cut_text(" image=")
  words = start.words().list()
  if words.first() != "DISK" { fail :expected("DISK") }

  fields = parse_fields(words[1..])
  format = Format {
    cylinders: Cylinders.of(number(fields, :cylinders)) else fail invalid(:cylinders),
    heads: Heads.of(number(fields, :heads)) else fail invalid(:heads),
    sector_size: SectorSize.of(number(fields, :size)) else fail invalid(:size),
    layout: parse_layout(required(fields, :sectors)) else fail invalid(:sectors),
    skew: skew(fields, :skew),
    side_skew: skew(fields, :side_skew),
  }

  buffers = Buffers.of(number(fields, :buffers)) else fail invalid(:buffers)
  Request { image: image else fail :missing("image"), format, buffers }
}

fn parse_fields(words: [Str]) -> Map<Field, Text> fails BadLine {
  var fields = Map<Field, Text>()
  for word in words {
    (name, value) = word.cut('=')
    field = Field.from_name(name) else fail :unknown_field
    if fields.has(field) { fail :repeated_field }
    fields[field] = value else fail invalid(field)
  }

  fields
}

fn invalid(field: Field) -> BadLine { :invalid(field.name) }

fn required(fields: Map<Field, Text>, field: Field) -> Text fails BadLine {
  fields.get(field) else fail :missing(field.name)
}

fn number(fields: Map<Field, Text>, field: Field) -> Int fails BadLine {
  required(fields, field).to_int() else fail invalid(field)
}

fn skew(fields: Map<Field, Text>, field: Field) -> Skew fails BadLine {
  if not fields.has(field) { return 0 }
  Skew.of(number(fields, field)) else fail invalid(field)
}

fn parse_layout(list: Str) -> Layout? {
  var sectors = List<Sector>()
  for item in list.split(',') { sectors.push(try Sector.of(try item.to_int())) }

  Layout.of(sectors)
}

pub fn error_line(reason: Str) -> Text { "ERROR {reason}\n" }
