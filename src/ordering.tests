import random
import ./format { Sector }
import ./pass { Buffers }

// Each sector takes 4 ms, and follows a gap of 1 ms.
fn track(layout: [Sector]) -> List<Target> {
  List.filled_by(layout.size, i => Target { sector: layout[i], comes_at: i * 5000 + 1000 })
}

fn instant(sectors: Int) -> Timing {
  Timing {
    rotation: sectors * 5000,
    sector_time: 4000,
    round_trip: 0,
    spacing: 0,
    travel: 0,
    setup: 0,
    buffers: 1,
  }
}

fn sectors(timing: Timing, layout: [Sector]) -> List<Sector> {
  choose_order(timing, track(layout)).map(target => target.sector)
}

test "a caller that keeps up is sent the sectors as they lie on the track" {
  expect sectors(instant(5), [1, 4, 2, 5, 3]) == [1, 4, 2, 5, 3]
}

test "a pass starts with a sector that's still ahead once the head has moved" {
  expect sectors(Timing { ..instant(5), travel: 9000 }, [1, 2, 3, 4, 5]) == [3, 4, 5, 1, 2]
}

test "the sectors that would pass while the next one is on its way are left for later" {
  expect sectors(Timing { ..instant(5), round_trip: 4000 }, [1, 2, 3, 4, 5]) == [2, 4, 1, 3, 5]
}

test "numerical order is kept when nothing beats it" {
  expect sectors(Timing { ..instant(5), setup: 4000 }, [1, 4, 2, 5, 3]) == [1, 2, 3, 4, 5]
}

expect choose_order(instant(5), []) == []

// The shortest duration of any order that begins with `done`.
fn best_possible(timing: Timing, done: [Target], left: [Target]) -> Int {
  durations = List.filled_by(left.size, i => {
    best_possible(timing, done + left[i..=i], left[..i] + left[i + 1..])
  })

  durations.min() else timing.duration(done)
}

test "on average, the chosen order is within 3% of the best of all orders" {
  var rng = random.new(1), chosen = 0, best = 0
  for _ in 0..300 {
    var layout: List<Sector> = [1, 2, 3, 4, 5, 6]
    rng.shuffle(edit layout)
    spacing = rng.below(30_000)
    timing = Timing {
      ..instant(6),
      round_trip: spacing + rng.below(15_000),
      spacing,
      travel: rng.below(30_000),
      setup: rng.below(3000),
      buffers: Buffers.of(1 + rng.below(3)) else panic("it's in range"),
    }

    chosen += timing.duration(choose_order(timing, track(layout)))
    best += best_possible(timing, [], track(layout))
  }

  expect best <= chosen and chosen * 100 <= best * 103
}
