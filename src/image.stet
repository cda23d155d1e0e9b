// A disk's contents, and which of their bytes belong in which sector.
import ./format { Address, Format, Layout, Sector, Track }

pub type Image {
  pub readonly format: Format,
  pub readonly bytes: List<u8>,
  track_starts: List<Int>,
}
  claim @bytes.size == @format.bytes_on(@format.cylinders * @format.heads)
  claim every number, start in @track_starts { start == @format.bytes_on(number) }

// Returns none unless the bytes fill the disk exactly.
pub fn Image.of(take format: Format, take bytes: List<u8>) -> Image? {
  claim (result is none) == (bytes.size != format.capacity())
  claim if result is some(image) { image.format == format and image.bytes == bytes }

  if bytes.size != format.capacity() { return none }
  track_starts = format.track_starts()
  Image { format, bytes, track_starts }
}

// How many bytes come before this sector's in an image: those of the earlier cylinders, those under
// the earlier heads, and those of sectors with lower numbers. Where they lie on the track plays no
// part.
pub spec fn offset(format: Format, address: Address) -> Int {
  zone = format.spec_zone(address.track)
  format.bytes_on(format.track_number(address.track))
    + (address.sector - (zone.layout.min() else 0)) * zone.sector_size
}

// True if `bytes` are just those that the image has for the sector at `address`.
pub spec fn Image.holds(self, address: Address, bytes: [u8]) -> Bool {
  @format.has(address)
    and bytes.size == @format.spec_zone(address.track).sector_size
    and appears_at(@bytes, bytes, offset(@format, address))
}

pub fn Image.sector(self, address: Address) -> [u8] {
  require @format.has(address)
  claim @holds(address, result)

  zone = @format.zone(address.track)
  first: Sector = zone.layout.min() else panic("a track has sectors")
  track = address.track.cylinder * @format.heads + address.track.head
  start = @track_starts[track] + (address.sector - first) * zone.sector_size
  @bytes[start..start + zone.sector_size]
}

// True if the sector is on the disk and isn't blank. It's blank if the formatter's byte is known,
// and the image has no other byte for it.
pub spec fn Image.spec_needs_writing(self, address: Address) -> Bool {
  opaque

  claim if result { @format.has(address) }

  blank = @format.blank else return @format.has(address)
  any at, byte in @bytes { owns(@format, address, at) and byte != blank }
}

fn Image.needs_writing(self, address: Address) -> Bool {
  require @format.has(address)
  claim result == @spec_needs_writing(address)

  blank = @format.blank else return true
  @sector(address).any(byte => byte != blank)
}

// The track's sectors that need writing, in the order of its layout.
pub spec fn Image.spec_sectors_to_write(self, track: Track) -> [Sector] {
  claim result.size <= @format.spec_zone(track).layout.size
  claim every sector: Sector {
    if @spec_needs_writing(Address { track, sector }) { result.has(sector) }
  }

  @format.spec_zone(track).layout.filter(sector => @spec_needs_writing(Address { track, sector }))
}

pub fn Image.sectors_to_write(self, track: Track) -> List<Sector> {
  require @format.has_track(track)
  claim result == @spec_sectors_to_write(track)

  layout = @format.zone(track).layout
  var sectors = List<Sector>()
  for sector in layout {
    if @needs_writing(Address { track, sector }) { sectors.push(sector) }
  }

  sectors
}

// True if the image's byte at `at` is one of this sector's.
pub spec fn owns(format: Format, address: Address, at: Int) -> Bool {
  format.has(address)
    and 0 <= at - offset(format, address) < format.spec_zone(address.track).sector_size
}

// Two sectors of a disk never get the same part of its image.
pub proof fn sectors_never_overlap(format: Format, a: Address, b: Address, at: Int) {
  require owns(format, a, at), owns(format, b, at)
  claim a == b

  (first, second) = (format.track_number(a.track), format.track_number(b.track))
  within_track(format, a, at)
  within_track(format, b, at)
  if first < second { format.totals_grow(first + 1, second) }
  if second < first { format.totals_grow(second + 1, first) }
  prove a.track == b.track
}

// Every byte of an image belongs in some sector.
pub proof fn no_byte_is_left_over(image: Image, at: Int) {
  require 0 <= at < image.bytes.size
  claim any address: Address { owns(image.format, address, at) }

  owned_on(image.format, image.format.cylinders * image.format.heads, at)
}

proof fn owned_on(format: Format, tracks: Int, at: Int) {
  require 0 <= tracks <= format.cylinders * format.heads, 0 <= at < format.bytes_on(tracks)
  claim any address: Address { owns(format, address, at) }
  decreases tracks

  number = tracks - 1
  if at < format.bytes_on(number) {
    owned_on(format, number, at)
  } else {
    track = Track { cylinder: number / format.heads, head: number % format.heads }
    zone = format.spec_zone(track)
    rank = (at - format.bytes_on(number)) / zone.sector_size
    has_no_gap(zone.layout, rank)
    prove owns(format, Address { track, sector: (zone.layout.min() else 0) + rank }, at)
  }
}

proof fn has_no_gap(layout: Layout, rank: Int) {
  require 0 <= rank < layout.size
  claim any sector in layout { sector == (layout.min() else 0) + rank }

  lowest = layout.min() else 0
  pigeonhole_in_range(layout, sector => sector, lowest, lowest + layout.size)
}

proof fn within_track(format: Format, address: Address, at: Int) {
  require owns(format, address, at)
  claim format.bytes_on(format.track_number(address.track))
    <= at
    < format.bytes_on(format.track_number(address.track) + 1)

  layout = format.spec_zone(address.track).layout
  prove 0 <= address.sector - (layout.min() else 0) < layout.size
}
