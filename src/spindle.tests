import random
import ./format { Sector, Track }
import ./pass { Outcome, Times }
import ./protocol

// The sectors begin 0, 60 and 120 ms into a revolution of 200 ms, and take 50 ms each.
fn new_spindle() -> Spindle {
  zone = Zone { sector_size: 1, layout: [1, 3, 2], skew: 1 }
  Spindle(zone, Spin { first_ended: 50_000, last_ended: 170_000, rotation: 200_000 })
}

fn at(sector: Sector, cylinder: Int = 0) -> Address {
  Address { track: Track { cylinder, head: 0 }, sector }
}

fn ended(sector: Sector, finished: Int, outcome: Outcome = :written) -> Report {
  Report { address: at(sector), outcome, times: Times { arrived: 0, ready: 0, finished } }
}

fn Spindle.waits(self, cylinder: Int = 0) -> List<Size> {
  List.filled_by(3, i => @target(at(i + 1, cylinder)).comes_at)
}

test "the timed revolution places every sector of every track" {
  expect new_spindle().waits() == [0, 120_000, 60_000]
  expect new_spindle().waits(cylinder: 1) == [60_000, 0, 120_000]
}

test "the end of a job shows where the disk is, even if that's not where it was expected" {
  var spindle = new_spindle()
  spindle.learn([ended(3, each(310_000, 987_654))])
  expect spindle.waits() == [90_000, 10_000, 150_000]
}

test "a job that failed shows only that time has passed" {
  var spindle = new_spindle()
  spindle.learn([ended(3, 310_000), ended(2, 315_000, :failed)])
  expect spindle.waits() == [85_000, 5000, 145_000]
}

test "a change of speed is measured from two jobs on one sector" {
  var spindle = new_spindle()
  spindle.learn([ended(1, 250_000)])
  spindle.learn([ended(1, 250_000 + 3 * 204_000)])
  expect spindle.rotation() == 204_000 and spindle.sector_time() == 51_000
  expect spindle.waits() == [153_000, 71_400, 10_200]
}

test "jobs that are too close or too far apart to count revolutions leave the speed alone" {
  var spindle = new_spindle()
  spindle.learn([ended(1, 250_000)])
  spindle.learn([ended(1, 250_000 + each(0, 9 * 204_000))])
  expect spindle.rotation() == 200_000
}

type LikelyRotation = Int where 160_000 <= it <= 240_000

// Twenty sectors begin at each 4.5% of a revolution, and take 4%. A pass takes them in any order,
// and with up to twelve whole revolutions between one and the next. No sector is met twice.
test "one pass at a steady speed shows that speed, whatever came before it" (
  rotations: List<LikelyRotation>,
  seed: u32,
) {
  zone = Zone { sector_size: 1, layout: List.filled_by(20, i => Sector(i)) }
  var spindle = Spindle(zone, Spin { first_ended: 8000, last_ended: 179_000, rotation: 200_000 })
  var rng = random.new(seed), order = copy zone.layout[..], turn_start = 200_000
  for cylinder, rotation in rotations {
    rng.shuffle(edit order)
    var reports = List<Report>()
    for sector in order {
      finished = turn_start + rotation * (45 * sector + 40) / 1000
      reports.push(Report { ..ended(sector, finished), address: at(sector, cylinder) })
      turn_start += (1 + rng.below(12)) * rotation
    }

    spindle.learn(reports)
    expect (spindle.rotation() - rotation).abs() <= rotation / 2000
  }
}

// That's 225 ms a revolution, with each track a third of one further round than the last.
test "blank tracks show the speed, even if they aren't lined up with each other" {
  var spindle = new_spindle()
  for cylinder in 0..3 {
    start = 500_000 + 525_000 * cylinder
    passing = spindle.zone.layout.sorted_by(sector => spindle.zone.place(at(sector, cylinder)))
    spindle.learn(List.filled_by(3, i => {
      Report { ..ended(1, start + 67_500 * i), address: at(passing[i], cylinder) }
    }))
  }

  expect spindle.rotation() == 225_000
}

// The sectors aren't a whole number of millionths of a revolution apart.
test "a steady drive's speed stays exact, however many sectors a pass has" {
  zone = Zone { sector_size: 1, layout: List.filled_by(64, i => Sector(i)) }
  var spindle = Spindle(zone, Spin { first_ended: 2494, last_ended: 181_099, rotation: 193_000 })
  spindle.learn(zone.layout.map(sector => ended(sector, 195_494 + 2835 * sector)))
  expect spindle.rotation() == 193_000
}

// Nearly the same times would suit one more revolution in each stride, at 196 ms.
test "a motor that wavers isn't taken to have another speed" {
  var spindle = new_spindle(), finished = 250_000, reports = List<Report>()
  for i, wavering in [0, 5000, -4000, 6000, -7000, 0, 0] {
    finished += 50 * 200_000 + wavering
    reports.push(ended([1, 3, 2][i % 3], finished + 60_000 * (i % 3)))
  }

  spindle.learn(reports)
  expect spindle.rotation() == 200_000
}

test "whatever times a caller reports, revolutions are still counted" (
  rotation: Rotation,
  passes: List<List<u32>>,
) {
  zone = Zone { sector_size: 1, layout: [1, 3, 2] }
  var spindle = Spindle(zone, Spin { first_ended: 1, last_ended: rotation, rotation })
  for gaps in passes.filter(gaps => not gaps.is_empty()) {
    var finished = spindle.now, reports = List<Report>()
    for i, gap in gaps {
      finished += gap
      reports.push(ended(i % 3 + 1, finished))
    }

    before = spindle.revolutions()
    spindle.learn(reports)
    expect spindle.revolutions() >= before
  }
}

test "revolutions are counted from the timed one, and rounded up only at the end" {
  var spindle = new_spindle()
  expect spindle.revolutions() == 1
  spindle.learn([ended(1, 250_000)])
  spindle.learn([ended(2, 370_000)])
  expect spindle.revolutions() == 2
  spindle.learn([ended(1, 450_000)])
  expect spindle.revolutions() == 3
}

fn Spindle.begin_zone(edit self, zone: Zone, spin: Spin) {
  earlier = replace(edit self, Spindle(zone, spin))
  @count_on_from(earlier)
}

// Its sectors begin 0 and 50 ms into a revolution of 100 ms, and take 40 ms each.
fn Spindle.begin_faster_zone(edit self, began: Int) {
  zone = Zone { first: Track { cylinder: 1, head: 0 }, sector_size: 1, layout: [2, 1], skew: 1 }
  @begin_zone(zone, Spin { began, first_ended: 40_000, last_ended: 90_000, rotation: 100_000 })
}

test "a further zone's sectors are placed by its own timed revolution" {
  var spindle = new_spindle()
  spindle.learn([ended(1, 250_000)])
  spindle.learn([ended(1, 450_000)])
  spindle.begin_faster_zone(began: 512_345)
  expect spindle.now == 612_345 and spindle.sector_time() == 40_000
  expect spindle.target(at(1, cylinder: 1)).comes_at == 50_000
  expect spindle.target(at(1, cylinder: 2)).comes_at == 0
  spindle.learn([Report { ..ended(2, 752_345), address: at(2, cylinder: 1) }])
  expect spindle.rotation() == 100_000
}

// That's 2.5 revolutions at the first speed, and 1.5 or a little more at the second.
test "each zone's speed counts until the next one's timed revolution, and is rounded up once" {
  (finished, revolutions) = each((650_000, 4), (650_001, 5))
  var spindle = new_spindle()
  spindle.learn([ended(1, 250_000)])
  spindle.begin_faster_zone(began: 500_000)
  spindle.learn([Report { ..ended(1, finished), address: at(1, cylinder: 1) }])
  expect spindle.revolutions() == revolutions
}

test "a zone that begins under head 1 has its sectors pass earlier under head 0" {
  zone = protocol.parse_zone("ZONE cylinder=0 head=1 size=4 sectors=1,2,3,4 skew=2 side_skew=3")
  var spindle = new_spindle()
  spindle.begin_zone(zone, Spin {
    began: 300_000,
    first_ended: 40_000,
    last_ended: 190_000,
    rotation: 200_000,
  })

  (head, passing) = each((0, [2, 3, 4, 1]), (1, [3, 4, 1, 2]))
  track = Track { cylinder: 1, head }
  expect zone.layout.sorted_by(sector => spindle.target(Address { track, sector }).comes_at)
    == passing
}
