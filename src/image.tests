import ./format { Track, Zone }

fn sector_text(image: Image, cylinder: Int, head: Int, sector: Sector) -> Text {
  image.sector(Address { track: Track { cylinder, head }, sector }).utf8_lossy()
}

test "an image goes by cylinder, head and sector number, however the tracks are laid out" {
  format = Format(2, 2, Zone { sector_size: 2, layout: [7, 5, 6], skew: each(0, 1) })
  image = Image.of(format, copy "aAbBcCdDeEfFgGhHiIjJkKlL".bytes) else panic("it fits")
  expect sector_text(image, 0, 0, 5) == "aA"
  expect sector_text(image, 0, 0, 7) == "cC"
  expect sector_text(image, 0, 1, 5) == "dD"
  expect sector_text(image, 1, 0, 6) == "hH"
  expect sector_text(image, 1, 1, 7) == "lL"
}
