// A disk's contents, and which of their bytes belong in which sector.
import ./format { Address, Format, Sector }

pub type Image { pub readonly format: Format, pub readonly bytes: List<u8> }
  claim @bytes.size == @format.capacity()

// Returns none unless the bytes fill the disk exactly.
pub fn Image.of(take format: Format, take bytes: List<u8>) -> Image? {
  claim (result is none) == (bytes.size != format.capacity())
  claim if result is some(image) { image.format == format and image.bytes == bytes }

  if bytes.size != format.capacity() { return none }
  Image { format, bytes }
}

// How many sectors come before this one in an image: those of the earlier cylinders, those under
// the earlier heads, and those with lower numbers. Where they lie on the track plays no part.
pub spec fn position(format: Format, address: Address) -> Int {
  format.track_number(address.track) * format.zone.layout.size
    + address.sector
    - (format.zone.layout.min() else 0)
}

// True if `bytes` are just those that the image has for the sector at `address`.
pub spec fn Image.holds(self, address: Address, bytes: [u8]) -> Bool {
  bytes.size == @format.zone.sector_size
    and appears_at(@bytes, bytes, position(@format, address) * @format.zone.sector_size)
}

pub fn Image.sector(self, address: Address) -> [u8] {
  require @format.has(address)
  claim @holds(address, result)

  first: Sector = @format.zone.layout.min() else panic("a track has sectors")
  track = address.track.cylinder * @format.heads + address.track.head
  start = (track * @format.zone.layout.size + address.sector - first) * @format.zone.sector_size
  @bytes[start..start + @format.zone.sector_size]
}

// Two sectors of a disk never get the same part of its image.
pub proof fn sectors_never_overlap(format: Format, a: Address, b: Address) {
  require format.has(a), format.has(b), a != b
  claim position(format, a) != position(format, b)
}
