// The shape of a formatted disk.

pub const max_sectors = 64

pub type Cylinders = Int where 1 <= it <= 255
pub type Heads = Int where 1 <= it <= 2
pub type SectorSize = Int where 1 <= it <= 8192
pub type Skew = Int where 0 <= it < max_sectors

// The number in a sector's header.
pub type Sector = Int where 0 <= it <= 255

// A track's sectors, in the order in which they pass under the head.
pub type Layout = List<Sector> where 1 <= it.size <= max_sectors and is_consecutive(it)

// Returns true if the numbers could be put in an order with no gap and no repeat.
fn is_consecutive(sectors: [Sector]) -> Bool {
  lowest = sectors.min() else return true
  sectors.all(sector => {
    sector - lowest < sectors.size and sectors.count(other => other == sector) == 1
  })
}

pub data Track { cylinder: Int, head: Int }
pub data Address { track: Track, sector: Sector }

Track is Ordered  // as tracks are written

pub const first_track = Track { cylinder: 0, head: 0 }

// A run of tracks that are all alike, apart from their skew.
pub data Zone {
  first: Track = first_track,
  sector_size: SectorSize,
  layout: Layout,       // on its first track
  skew: Skew = 0,       // how many places later the layout starts on each further cylinder
  side_skew: Skew = 0,  // how many places later it starts under head 1 than under head 0
}

// How many sectors pass under the head before this one, counting from the start of its track.
pub fn Zone.place(self, address: Address) -> Int {
  unskewed = @layout.find(address.sector) else panic("the sector is in the zone")
  cylinders = address.track.cylinder - @first.cylinder
  heads = address.track.head - @first.head
  (unskewed + cylinders * @skew + heads * @side_skew).floor_mod(@layout.size)
}

// A zone runs up to the next one's first track, and the last runs to the end of the disk.
pub type Format {
  pub readonly cylinders: Cylinders,
  pub readonly heads: Heads,
  pub readonly zones: List<Zone>,
  pub readonly blank: u8?,  // the byte with which the formatter filled every sector, if it's known
}
  claim @zones.size >= 1 and @zones[0].first == first_track
  claim every j in 0..@zones.size {
    every i in 0..j { @zones[i].first < @zones[j].first }
  }
  claim every zone in @zones {
    0 <= zone.first.cylinder < @cylinders and 0 <= zone.first.head < @heads
  }

pub data ZoneOutOfPlace {}

// A disk of one zone.
pub fn Format.new(
  cylinders: Cylinders,
  heads: Heads,
  take zone: Zone,
  blank: u8? = none,
) -> Format {
  require zone.first == first_track

  Format { cylinders, heads, zones: [zone], blank }
}

pub fn Format.add_zone(edit self, take zone: Zone) fails ZoneOutOfPlace {
  claim succeeds
    == (@has_track(zone.first) and every earlier in old @zones { earlier.first < zone.first })
  claim @zones == if succeeds { old @zones + [zone] } else { old @zones }

  latest = @zones[@zones.size - 1]
  if not @has_track(zone.first) or zone.first <= latest.first { fail ZoneOutOfPlace {} }
  @zones.push(zone)
}

// The zone that a track is in, which is the last to begin on it or before it.
pub spec fn Format.spec_zone(self, track: Track) -> Zone {
  opaque

  @zones[@zones.find_last_where(zone => zone.first <= track) else 0]
}

// The same as spec_zone, for the track that has this track_number.
pub spec fn Format.spec_zone_by_number(self, number: Int) -> Zone {
  @spec_zone(Track { cylinder: number / @heads, head: number % @heads })
}

pub fn Format.zone(self, track: Track) -> read Zone {
  claim result == @spec_zone(track)

  @zones[@zones.find_last_where(zone => zone.first <= track) else panic("the track is on the disk")]
}

pub fn Format.has_track(self, track: Track) -> Bool {
  0 <= track.cylinder < @cylinders and 0 <= track.head < @heads
}

pub fn Format.has(self, address: Address) -> Bool {
  claim result
    == (@has_track(address.track) and @spec_zone(address.track).layout.has(address.sector))

  @has_track(address.track) and @zone(address.track).layout.has(address.sector)
}

pub spec fn Format.track_number(self, track: Track) -> Int { track.cylinder * @heads + track.head }

// Tracks are written in an image's order, so the head only ever has to move on by one cylinder.
pub fn Format.track_after(self, track: Track) -> Track? {
  claim if @has_track(track) {
    match result {
      some(next) => @has_track(next) and @track_number(next) == @track_number(track) + 1
      none => @track_number(track) == @cylinders * @heads - 1
    }
  }

  if track.head + 1 < @heads { return Track { ..track, head: track.head + 1 } }
  if track.cylinder + 1 < @cylinders { return Track { cylinder: track.cylinder + 1, head: 0 } }
  none
}

// Where each track begins in an image, and last of all where the image ends.
pub fn Format.track_starts(self) -> List<Int> {
  claim result.size == @cylinders * @heads + 1
  claim every number, start in result { start == @bytes_on(number) }

  var starts: List<Int> = [0]
  for number in 0..@cylinders * @heads {
    zone = @zone(Track { cylinder: number / @heads, head: number % @heads })
    starts.push(starts[number] + zone.layout.size * zone.sector_size)
  }

  starts
}

// The size of the disk's contents, in bytes.
pub fn Format.capacity(self) -> Int {
  claim result == @bytes_on(@cylinders * @heads)

  @track_starts()[@cylinders * @heads]
}

// How many sectors there are on the first `tracks` tracks.
pub spec fn Format.sectors_on(self, tracks: Int) -> Int {
  if tracks <= 0 { return 0 }
  @sectors_on(tracks - 1) + @spec_zone_by_number(tracks - 1).layout.size
}

pub spec fn Format.sector_count(self) -> Int { @sectors_on(@cylinders * @heads) }

// How many bytes there are on the first `tracks` tracks.
pub spec fn Format.bytes_on(self, tracks: Int) -> Int {
  if tracks <= 0 { return 0 }
  zone = @spec_zone_by_number(tracks - 1)
  @bytes_on(tracks - 1) + zone.layout.size * zone.sector_size
}

// A zone has every track from its first up to the next zone's, and the last zone has the rest.
pub proof fn Format.zone_runs_to_next(self, i: Int, track: Track) {
  require 0 <= i < @zones.size, @zones[i].first <= track
  require i + 1 == @zones.size or track < @zones[i + 1].first
  claim @spec_zone(track) == @zones[i]
}

pub proof fn Format.totals_grow(self, fewer: Int, more: Int) {
  require fewer <= more
  claim @bytes_on(fewer) <= @bytes_on(more) and @sectors_on(fewer) <= @sectors_on(more)
}

// A track is in the zone of the track before it, unless it begins one.
pub proof fn Format.zone_goes_on(self, track: Track, next: Track) {
  require @has_track(track), @track_after(track) == next, @spec_zone(next).first != next
  claim @spec_zone(next) == @spec_zone(track)
}

pub proof fn Format.starts_in_first_zone(self) { claim @spec_zone(first_track) == @zones[0] }
