// Estimates how fast the disk turns and where it has turned to, from when the caller's jobs finish.
import ./caller_clock { Spin }
import ./format { Address, Zone }
import ./pass { Report }
import ./samples { Samples }
import ./timing { Rotation, Target }

// Over more revolutions than this, a drive's drift could make us miscount them.
const max_counted_turns = 8

const parts_per_turn = 1_000_000

pub type Spindle {
  pub readonly zone: Zone,
  spin: Spin,
  pub readonly rotation: Rotation,
  pub readonly now: Int,  // when the last pass ended
  rotations: Samples = Samples(),
  track_start: Int,              // a recent time at which the start of a track passed the head
  sightings: List<Report> = [],  // the last pass's jobs that found their sectors
  turned: Int = parts_per_turn,  // so far on the whole disk, counting the timed revolutions
}

pub fn Spindle.new(take zone: Zone, spin: Spin) -> Spindle {
  now = spin.began + spin.rotation
  Spindle { zone, spin, rotation: spin.rotation, now, track_start: now }
}

// Only the revolutions carry over. The old speed counts until the new zone's timed one began.
pub fn Spindle.begin_zone(edit self, take zone: Zone, spin: Spin) {
  earlier = @turned_by(spin.began)
  self = Spindle(zone, spin)
  @turned += earlier
}

fn Spindle.turned_by(self, time: Int) -> Int {
  @turned + (time - @now) * parts_per_turn / @rotation
}

// The revolutions used so far, with a part of one counted as whole.
pub fn Spindle.revolutions(self) -> Int { @turned.ceil_div(parts_per_turn) }

pub fn Spindle.sector_time(self) -> Size { @at_current_speed(@spin.first_ended) }

// When the sector will next reach the head, counting from the end of the last pass.
pub fn Spindle.target(self, address: Address) -> Target {
  claim result.sector == address.sector

  comes_at = (@track_start + @offset(address) - @now).floor_mod(@rotation)
  Target { sector: address.sector, comes_at }
}

// From the start of a track to the start of the sector. Sectors are evenly spaced, but there's
// usually a longer gap after the last, so they can't be taken to share a revolution equally.
fn Spindle.offset(self, address: Address) -> Size {
  place = @zone.place(address)
  if place == 0 { return 0 }
  @at_current_speed((@spin.last_ended - @spin.first_ended) * place / (@zone.layout.size - 1))
}

fn Spindle.at_current_speed(self, timed: Size) -> Size { timed * @rotation / @spin.rotation }

// Takes in the reports of a whole pass.
pub fn Spindle.learn(edit self, reports: [Report]) {
  require not reports.is_empty()

  // A job that failed may have ended anywhere on the track.
  sightings = reports.filter(report => report.outcome is not :failed)
  for sighting in sightings {
    if @measure_rotation(sighting) is some(rotation) { @rotations.add(rotation) }
  }

  if @rotations.median() is some(median) { @rotation = median }
  if sightings.last() is some(latest) {
    @track_start = latest.times.finished - @sector_time() - @offset(latest.address)
  }

  @sightings = sightings
  end = reports[reports.size - 1].times.finished
  @turned = @turned_by(end)
  @now = end
}

// Two jobs on the same sector finish a whole number of revolutions apart.
fn Spindle.measure_rotation(self, sighting: Report) -> Rotation? {
  earlier = try @sightings.first_where(report => report.address == sighting.address)
  elapsed = sighting.times.finished - earlier.times.finished
  turns = (elapsed + @rotation / 2) / @rotation
  if not (1 <= turns <= max_counted_turns) { return none }
  Rotation.of(elapsed / turns)
}
