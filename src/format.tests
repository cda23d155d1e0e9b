expect Format { cylinders: 40, heads: 2, sector_size: 512, layout: [1, 3, 2] }.capacity() == 122_880

test "skew moves the whole layout later on each cylinder and side" {
  format = Format {
    cylinders: 9,
    heads: 2,
    sector_size: 1,
    layout: [1, 4, 2, 5, 3],
    skew: 2,
    side_skew: 1,
  }

  (cylinder, head, layout) = each(
    (0, 0, [1, 4, 2, 5, 3]),
    (0, 1, [3, 1, 4, 2, 5]),
    (1, 0, [5, 3, 1, 4, 2]),
    (3, 1, [5, 3, 1, 4, 2]),
  )
  for place, sector in layout {
    expect format.place(Address { track: Track { cylinder, head }, sector }) == place
  }
}
