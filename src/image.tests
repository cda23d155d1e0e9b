import ./format { Track, Zone }

fn sector_text(image: Image, cylinder: Int, head: Int, sector: Sector) -> Text {
  image.sector(Address { track: Track { cylinder, head }, sector }).utf8_lossy()
}

test "an image goes by cylinder, head and sector number, however the tracks are laid out" {
  format = Format(2, 2, Zone { sector_size: 2, layout: [7, 5, 6], skew: each(0, 1) })
  image = Image.of(format, copy "aAbBcCdDeEfFgGhHiIjJkKlL".bytes) else panic("it fits")
  expect sector_text(image, 0, 0, 5) == "aA"
  expect sector_text(image, 0, 0, 7) == "cC"
  expect sector_text(image, 0, 1, 5) == "dD"
  expect sector_text(image, 1, 0, 6) == "hH"
  expect sector_text(image, 1, 1, 7) == "lL"
}

test "each track takes just the bytes of its own sectors" {
  var format = Format(2, 2, Zone { sector_size: 1, layout: [2, 1] })
  format.add_zone(Zone { first: Track { cylinder: 0, head: 1 }, sector_size: 3, layout: [9] })
  format.add_zone(Zone { first: Track { cylinder: 1, head: 1 }, sector_size: 2, layout: [1, 0] })
  image = Image.of(format, copy "abcccdddeeff".bytes) else panic("it fits")
  expect sector_text(image, 0, 0, 2) == "b"
  expect sector_text(image, 0, 1, 9) == "ccc"
  expect sector_text(image, 1, 0, 9) == "ddd"
  expect sector_text(image, 1, 1, 0) == "ee"
  expect sector_text(image, 1, 1, 1) == "ff"
}

test "a sector is blank only if every one of its bytes is the formatter's" {
  (bytes, blank, expected) = each<(Str, u8?, Str)>(
    ("one ....six ", '.', "3 1"),
    ("one ...xsix ", '.', "3 1 2"),
    ("one x...six ", '.', "3 1 2"),
    ("on........x ", '.', "3 1"),
    ("............", '.', ""),
    ("............", 0, "3 1 2"),
    ("\0".repeat(12), none, "3 1 2"),
  )
  format = Format(1, 1, Zone { sector_size: 4, layout: [3, 1, 2] }, blank)
  image = Image.of(format, copy bytes.bytes) else panic("it fits")
  sectors = image.sectors_to_write(Track { cylinder: 0, head: 0 })
  expect sectors.map(sector => "{sector}").join(" ") == expected
}

test "a sector is blank or not at its own zone's size" {
  second = Track { cylinder: 1, head: 0 }
  var format = Format(2, 1, Zone { sector_size: 2, layout: [1] }, blank: '.')
  format.add_zone(Zone { first: second, sector_size: 3, layout: [0, 1] })
  image = Image.of(format, copy "....x...".bytes) else panic("it fits")
  expect image.sectors_to_write(Track { cylinder: 0, head: 0 }).is_empty()
  expect image.sectors_to_write(second) == [0]
}
