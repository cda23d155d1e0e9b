import ./format { Format, Zone }
import ./pass { Outcome, Times }
import ./timing { Rotation }

// With both sectors in one place, every order ties, so these tests see numerical order.
const spin = Spin { first_ended: 1000, last_ended: 1000, rotation: 200_000 }

// Two sectors of one byte on each of four tracks.
fn new_session(image: Str, blank: u8?, zone_starts: [Track]) -> Session {
  zone = Zone { sector_size: 1, layout: [2, 1] }
  var format = Format(2, 2, zone, blank)
  for first in zone_starts { format.add_zone(Zone { ..zone, first }) }

  Session(Image.of(format, copy image.bytes) else panic("it fits"), 1, spin)
}

// What goes wrong with a job. A write that's `smeared` also spoils the track's other sector.
type Mishap = fine | missed | garbled | smeared

data Run { jobs: List<Text>, disk: List<u8>, ending: Ending, rewrites: Int }

// Writes the disk. The first jobs meet `mishaps`, and the rest go well.
fn run(
  mishaps: [Mishap],
  old_disk: Str = "........",
  zone_starts: [Track] = [],
  image: Str = "abcdefgh",
  blank: u8? = none,
) -> Run {
  var session = new_session(image, blank, zone_starts)
  var jobs = List<Text>(), disk = copy old_disk.bytes, spins = 0
  loop {
    mishap = mishaps.get(jobs.size - spins) else :fine
    job = session.next_job() else panic("the caller has room")
    expect session.next_job() is none
    (:write(address, _) | :verify(address)) = job
    at = address.track.cylinder * 4 + address.track.head * 2 + address.sector - 1
    outcome: Outcome = match job {
      :write(_, bytes) => {
        jobs.push("w{at}")
        if mishap is not :missed {
          disk[at] = if mishap is :garbled { '?' } else { bytes[0] }
        }

        if mishap is :smeared { disk[at ^ 1] = '?' }
        :written
      }
      :verify(_) => {
        jobs.push("v{at}")
        :read_back(crc.crc32(0, [if mishap is :garbled { '!' } else { disk[at] }]))
      }
    }

    now = (1 + spins) * spin.rotation
    times = Times { arrived: now, ready: now, finished: now }
    report = Report { address, outcome: if mishap is :missed { :failed } else { outcome }, times }
    stop = session.accept(report) else continue
    expect session.next_job() is none
    match stop {
      :before_zone(track) => {
        jobs.push("spin{track.cylinder},{track.head}")
        spins += 1
        session.begin_zone(track, Spin { ..spin, began: now })
      }
      :ended(ending) => return Run { jobs, disk, ending, rewrites: session.rewrites }
    }
  }
}

test "every sector of every track is written, and then read back" {
  result = run([])
  expect result.jobs.join(" ") == "w0 w1 v0 v1 w2 w3 v2 v3 w4 w5 v4 v5 w6 w7 v6 v7"
  expect result.disk == "abcdefgh".bytes and result.ending == :done and result.rewrites == 0
}

test "a sector that reads back wrongly is rewritten, and its track is read again" {
  result = run([:fine, :fine, :fine, :garbled])
  expect result.jobs.join(" ").starts_with("w0 w1 v0 v1 w1 v0 v1 w2 ")
  expect result.ending == :done and result.rewrites == 1
}

test "a sector that's missed is read again, and is only rewritten after the third miss" {
  (misses, jobs, rewrites) = each((1, "v1", 0), (2, "v1 v1", 0), (3, "v1 v1 w1 v0 v1", 1))
  result = run(List.filled(3, Mishap.fine) + List.filled(misses, Mishap.missed))
  expect result.jobs.join(" ").starts_with("w0 w1 v0 v1 {jobs} w2 ")
  expect result.ending == :done and result.rewrites == rewrites
}

test "a good read from before a rewrite counts for nothing after it" {
  first: List<Mishap> = [:fine, :fine, :fine, :missed, :garbled]
  result = run(first + [:smeared, :missed, :fine, :missed, :missed])
  expect result.jobs.join(" ").starts_with("w0 w1 v0 v1 v1 w1 v0 v1 v0 v0 w0 v0 v1 w2 ")
  expect result.disk == "abcdefgh".bytes
}

test "a sector whose write failed in an earlier attempt is read again like any other" {
  result = run([:missed, :fine, :missed, :fine, :fine, :missed])
  expect result.jobs.join(" ").starts_with("w0 w1 v0 v1 w0 v0 v1 v0 w2 ")
}

test "the last read of the fourth attempt can still save a disk" {
  attempt: List<Mishap> = [:fine, :fine, :missed, :missed, :missed]
  mishaps = List.filled(1, Mishap.fine) + attempt + attempt + attempt + attempt
  expect run(mishaps).ending == :gave_up(Track { cylinder: 0, head: 0 }, [2])
  expect run(mishaps[..mishaps.size - 1]).ending == :done
}

test "a write that failed is done again, even if the sector reads back well" {
  expect run([:missed], old_disk: "abcdefgh").jobs.join(" ").starts_with("w0 w1 v0 v1 w0 v0 v1 w2 ")
}

test "damage that a rewrite does to a sector that was good is found" {
  result = run([:garbled, :fine, :fine, :fine, :smeared])
  expect result.jobs.join(" ").starts_with("w0 w1 v0 v1 w0 v0 v1 w1 v0 v1 w2 ")
  expect result.disk == "abcdefgh".bytes and result.rewrites == 2
}

test "each track gets three rewrites, and then the disk is given up on" {
  var mishaps: List<Mishap> = [:garbled, :fine, :fine, :fine]
  for _ in 0..2 { mishaps.extend([:garbled, :fine, :fine]) }

  saved = mishaps + [:fine, :fine, :fine]
  expect run(saved + saved).ending == :done

  lost = run(saved + mishaps + [:garbled])
  expect lost.ending == :gave_up(Track { cylinder: 0, head: 1 }, [1]) and lost.rewrites == 6
}

const two_more_zones: List<Track> = [Track { cylinder: 0, head: 1 }, Track { cylinder: 1, head: 1 }]

test "a further zone is timed once the track before it has been accepted" {
  result = run([:garbled, :fine, :fine, :missed], zone_starts: two_more_zones)
  expect result.jobs.join(" ")
    == "w0 w1 v0 v1 v1 w0 v0 v1 spin0,1 w2 w3 v2 v3 w4 w5 v4 v5 spin1,1 w6 w7 v6 v7"
  expect result.disk == "abcdefgh".bytes and result.ending == :done and result.rewrites == 1
}

test "zones change nothing but the timing, and none is timed after a bad track" (
  mishaps: [Mishap],
) {
  (plain, zoned) = (run(mishaps), run(mishaps, zone_starts: two_more_zones))
  expect Run { ..zoned, jobs: zoned.jobs.filter(job => not job.starts_with("spin")) } == plain
  expect zoned.jobs.last() == plain.jobs.last()
}

test "whatever goes wrong, the session ends, and a disk that's done is right" (mishaps: [Mishap]) {
  result = run(mishaps)
  expect result.jobs.size <= 16 * 2 * 4
  if result.ending is :done { expect result.disk == "abcdefgh".bytes }
}

test "a blank sector is left out of its track's first writing, and is read back with the rest" {
  result = run([], image: ".bc.ef.h", blank: '.')
  expect result.jobs.join(" ") == "w1 v0 v1 w2 v2 v3 w4 w5 v4 v5 w7 v6 v7"
  expect result.disk == ".bc.ef.h".bytes and result.ending == :done and result.rewrites == 0
}

test "a track that's all blank isn't written, but is read back wherever it lies" {
  (image, jobs) = each(
    ("..cdefgh", "v0 v1 spin0,1 w2 w3 v2 v3 w4 w5 v4 v5 spin1,1 w6 w7 v6 v7"),
    ("ab..efgh", "w0 w1 v0 v1 spin0,1 v2 v3 w4 w5 v4 v5 spin1,1 w6 w7 v6 v7"),
    ("abcd..gh", "w0 w1 v0 v1 spin0,1 w2 w3 v2 v3 v4 v5 spin1,1 w6 w7 v6 v7"),
    ("........", "v0 v1 spin0,1 v2 v3 v4 v5 spin1,1 v6 v7"),
  )
  result = run([], zone_starts: two_more_zones, image: image, blank: '.')
  expect result.jobs.join(" ") == jobs and result.ending == :done
}

test "a sector that the formatter got wrong is written, even on a track that's all blank" {
  result = run([], old_disk: "?....?..", image: ".b......", blank: '.')
  expect result.jobs.join(" ") == "w1 v0 v1 w0 v0 v1 v2 v3 v4 v5 w5 v4 v5 v6 v7"
  expect result.disk == ".b......".bytes and result.ending == :done and result.rewrites == 2
}

test "a track that's all blank gets its three reads, and then three rewrites" {
  attempt: List<Mishap> = [:fine, :missed, :missed, :missed]
  rewrite = [Mishap.fine] + attempt
  result = run(attempt + rewrite + rewrite + rewrite, image: "........", blank: '.')
  expect result.jobs.join(" ") == "v0 v1 v1 v1" + " w1 v0 v1 v1 v1".repeat(3)
  expect result.ending == :gave_up(Track { cylinder: 0, head: 0 }, [2]) and result.rewrites == 3
}

fn with_dots(text: Str, dots: [Bool; 8]) -> Text {
  List.filled_by(8, i => if dots[i] { u8('.') } else { text[i] }).utf8_lossy()
}

test "however it was formatted and whatever is blank, a disk that's done is right" (
  mishaps: [Mishap],
  blanks: [Bool; 8],
  well_formatted: [Bool; 8],
) {
  image = with_dots("abcdefgh", blanks)
  result = run(mishaps, with_dots("????????", well_formatted), image: image, blank: '.')
  if result.ending is :done { expect result.disk == image.bytes }
  for at in 0..8 {
    expect result.jobs.count(job => job == "w{at}") <= if blanks[at] { 3 } else { 4 }
  }
}

test "no times that a caller can report stop a session from ending" (
  timed: (Rotation, u32, u32),
  buffers: Buffers,
  steps: [(u32, u32, u32, Bool)],
) {
  (rotation, first, last) = timed
  first_ended = 1 + Int(first) % rotation
  last_ended = first_ended + Int(last) % (rotation - first_ended + 1)
  format = Format(2, 2, Zone { sector_size: 1, layout: [3, 1, 2], skew: 1 })
  image = Image.of(format, List.filled(12, u8(0))) else panic("it fits")
  var session = Session(image, buffers, Spin { first_ended, last_ended, rotation }), now = rotation

  // Four tracks each have at most sixteen passes of three jobs.
  for i in 0..4 * 16 * 3 {
    (link, setup, wait, is_missed) = if steps.is_empty() {
      (u32(0), u32(0), u32(0), false)
    } else {
      steps[i % steps.size]
    }

    (address, outcome) = match session.next_job() else panic("the caller has room") {
      :write(address, _) => (address, Outcome.written)
      :verify(address) => (address, Outcome.read_back(crc.crc32(0, [0])))
    }

    times = Times {
      arrived: now + link,
      ready: now + link + setup,
      finished: now + link + setup + wait,
    }

    now = times.finished
    report = Report { address, outcome: if is_missed { :failed } else { outcome }, times }
    if session.accept(report) is not none { return }
  }

  panic("the session should have ended")
}
