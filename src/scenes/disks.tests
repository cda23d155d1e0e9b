// The disks and computers that several kinds of scene use, and the ranges that they draw from.
import random
import /test/support/machine { Hardware, Zone, numbered }

// README.md's disk, whose first writing and reading are six jobs.
pub const tiny_zone = Zone { sector_size: 4, layout: [1, 2, 3] }
pub const tiny_disk = Hardware { cylinders: 1, heads: 1, zones: [tiny_zone] }
pub const tiny_image = "one two six "

// The disk of two.img.
pub const two_zone_disk = Hardware {
  cylinders: 2,
  heads: 1,
  zones: [tiny_zone, Zone { cylinder: 1, sector_size: 5, layout: [0, 1], rotation: 100_000 }],
}

pub const two_zone_image = "one two six four five "

// A 1.44 MB disk, or one like it with less to send.
pub fn high_density(cylinders: Int = 80, sector_size: Int = 512) -> Hardware {
  Hardware { cylinders, zones: [Zone { sector_size, layout: numbered(1, 18) }] }
}

// A 360K disk, with one buffer and 9600 baud.
pub const slow_link = Hardware { cylinders: 40, buffers: 1, byte_time: 1042 }

// An 8-inch disk at 38,400 baud.
pub fn eight_inch() -> Hardware {
  zone = Zone { sector_size: 128, layout: numbered(1, 26), rotation: 166_667 }
  Hardware { cylinders: 40, zones: [zone], byte_time: 260 }
}

// A drive and a link such as real computers have, with a disk of twelve tracks.
pub fn drawn_hardware(seed: u32) -> Hardware {
  var rng = random.new(seed)
  (sectors, skew, buffers) = (5 + rng.below(22), rng.below(3), 1 + rng.below(8))
  rotation = [166_667, 200_000][rng.below(2)]
  Hardware {
    cylinders: 6,
    zones: [Zone { sector_size: 128, layout: numbered(1, sectors), skew, rotation }],
    buffers,
    setup: rng.below(3000),
    byte_time: [1, 10, 87, 260][rng.below(4)],
    latency: rng.below(5000),
  }
}

// Up to eight tracks in zones of every kind, some of them one track long or begun under head 1.
pub fn zoned_hardware(seed: u32) -> Hardware {
  var rng = random.new(seed), zones = List<Zone>()
  (cylinders, heads) = (2 + rng.below(3), 1 + rng.below(2))
  for track in 0..cylinders * heads {
    if track > 0 and rng.below(2) == 0 { continue }
    lowest = rng.below(3)
    var layout = numbered(lowest, 1 + rng.below(6))
    rng.shuffle(edit layout)
    zones.push(Zone {
      cylinder: track / heads,
      head: track % heads,
      sector_size: 8 + rng.below(20),
      layout,
      skew: rng.below(64),
      side_skew: rng.below(64),
      rotation: 100_000 + rng.below(100_000),
    })
  }

  Hardware {
    cylinders,
    heads,
    zones,
    buffers: 1 + rng.below(5),
    clock_start: u32.wrap(-rng.below(5_000_000)),
  }
}

pub type Few = Int where 1 <= it <= 5

pub type Percent = Int where 0 <= it <= 100

pub type LagTime = Int where 0 <= it <= 40_000
