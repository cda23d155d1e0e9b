import ./pass { Report, Times }

// A track whose numbers fall as it turns, so that numerical order takes a revolution for each.
const falling: List<Sector> = List.filled_by(64, i => Sector.of(64 - i) else panic("it's in range"))

test "a pass of any size goes in spinning order, however its sectors are listed" {
  zone = Zone { sector_size: 1, layout: falling }
  planner = Planner(zone, 64, Spin { first_ended: 2500, last_ended: 191_500, rotation: 200_000 })
  kind = each(Kind.all)

  // The track's first sector is left out, since it's passing as the first job arrives.
  for size in 1..64 {
    spinning = falling[1..=size]
    for listed in [spinning.sorted(), spinning[size / 2..] + spinning[..size / 2]] {
      expect planner.plan(kind, Track { cylinder: 0, head: 0 }, listed).order == spinning
    }
  }
}

// A write of sector 4 alone, which arrives at once and takes `travel` to get ready for.
fn Planner.learn_travel(edit self, track: Track, travel: Int, finished: Int) {
  var pass = @plan(:write, track, [4])
  address = pass.next() else panic("the caller has room")
  arrived = pass.started
  times = Times { arrived, ready: arrived + travel, finished }
  pass.accept(Report { address, outcome: :written, times })
  @learn(pass, is_reread: false)
}

test "a pass allows for just the head movement that its track needs" {
  zone = Zone { sector_size: 1, layout: [1, 2, 3, 4] }
  spin = Spin { first_ended: 40_000, last_ended: 190_000, rotation: 200_000 }
  var planner = Planner(zone, 4, spin)
  planner.learn_travel(Track { cylinder: 0, head: 1 }, travel: 50_000, finished: 390_000)
  planner.learn_travel(Track { cylinder: 1, head: 0 }, travel: 110_000, finished: 590_000)

  // The sectors now come in 10, 60, 110 and 160 ms.
  (cylinder, head, order) = each((1, 0, [1, 2, 3, 4]), (1, 1, [2, 3, 4, 1]), (2, 0, [4, 1, 2, 3]))
  expect planner.plan(:write, Track { cylinder, head }, zone.layout).order == order
}

// The first zone has shown long moves, but the head is already on the track that was timed.
test "a further zone is planned as a disk of its own" {
  zone = Zone { sector_size: 1, layout: [1, 2, 3, 4] }
  spin = Spin { first_ended: 40_000, last_ended: 190_000, rotation: 200_000 }
  var planner = Planner(zone, 4, spin)
  planner.learn_travel(Track { cylinder: 1, head: 0 }, travel: 110_000, finished: 390_000)

  first = Track { cylinder: 2, head: 0 }
  planner.begin_zone(Zone { ..zone, first }, Spin { ..spin, began: 400_000 })
  expect planner.plan(:write, first, zone.layout).order == [2, 3, 4, 1]
  planner.learn_travel(first, travel: 60_000, finished: 790_000)

  // The sectors now come in 10, 60, 110 and 160 ms. Those 60 ms were a setup, and not a step.
  expect planner.plan(:write, Track { cylinder: 3, head: 0 }, zone.layout).order == [1, 3, 2, 4]
}
