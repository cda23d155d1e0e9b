// A track whose numbers fall as it turns, so that numerical order takes a revolution for each.
const falling: List<Sector> = List.filled_by(64, i => Sector.of(64 - i) else panic("it's in range"))

test "a pass of any size goes in spinning order, however its sectors are listed" {
  format = Format { cylinders: 1, heads: 1, sector_size: 1, layout: falling }
  planner = Planner(format, 64, Spin { first_ended: 2500, last_ended: 191_500, rotation: 200_000 })
  kind = each(Kind.all)

  // The track's first sector is left out, since it's passing as the first job arrives.
  for size in 1..64 {
    spinning = falling[1..=size]
    for listed in [spinning.sorted(), spinning[size / 2..] + spinning[..size / 2]] {
      expect planner.plan(kind, Track { cylinder: 0, head: 0 }, listed).order == spinning
    }
  }
}
