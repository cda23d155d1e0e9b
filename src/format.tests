expect Format(40, 2, Zone { sector_size: 512, layout: [1, 3, 2] }).capacity() == 122_880

test "skew moves the whole layout later on each cylinder and side" {
  zone = Zone { sector_size: 1, layout: [1, 4, 2, 5, 3], skew: 2, side_skew: 1 }
  (cylinder, head, layout) = each(
    (0, 0, [1, 4, 2, 5, 3]),
    (0, 1, [3, 1, 4, 2, 5]),
    (1, 0, [5, 3, 1, 4, 2]),
    (3, 1, [5, 3, 1, 4, 2]),
  )
  for place, sector in layout {
    expect zone.place(Address { track: Track { cylinder, head }, sector }) == place
  }
}

test "skew counts from a zone's first track, so it may move the layout earlier" {
  first = Track { cylinder: each(0, 5), head: 1 }
  zone = Zone { first, sector_size: 4, layout: [1, 2, 3, 4], skew: 2, side_skew: 3 }
  (further, head, layout) = each((0, 1, [1, 2, 3, 4]), (1, 0, [2, 3, 4, 1]), (1, 1, [3, 4, 1, 2]))
  track = Track { cylinder: first.cylinder + further, head }
  for place, sector in layout { expect zone.place(Address { track, sector }) == place }
}

fn plain_zone(cylinder: Int, head: Int, sector_size: SectorSize = 1) -> Zone {
  Zone { first: Track { cylinder, head }, sector_size, layout: [1, 2] }
}

test "a zone runs up to the next one's first track, which may be under head 1" {
  var format = Format(3, 2, plain_zone(0, 0))
  format.add_zone(plain_zone(0, 1, sector_size: 10))
  format.add_zone(plain_zone(2, 0, sector_size: 100))
  expect format.track_starts() == [0, 2, 22, 42, 62, 262, 462] and format.capacity() == 462
}

test "a zone has to begin on the disk, and after the one before it" {
  var format = Format(3, 2, plain_zone(0, 0))
  format.add_zone(plain_zone(1, 1))
  (cylinder, head) = each((1, 1), (1, 0), (0, 1), (3, 0), (1, 2), (2, -1), (Int.max_value(), 0))
  expect format.add_zone(plain_zone(cylinder, head)) fails ZoneOutOfPlace {}
  format.add_zone(plain_zone(2, 0))
  expect format.zones.size == 3
}
