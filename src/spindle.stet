// Estimates how fast the disk turns and where it has turned to, from when the caller's jobs finish.
import ./caller_clock { Spin }
import ./format { Address, Zone }
import ./pass { Report }
import ./samples { Samples }
import ./strides { Pace, Stride, Strides, parts_per_turn }
import ./timing { Rotation, Target }

// Over more revolutions than this, a drive's drift could make us miscount them.
const max_counted_turns = 8

pub type Spindle {
  pub readonly zone: Zone,
  spin: Spin,
  pub readonly rotation: Rotation,
  pub readonly now: Int,  // when the last pass ended
  rotations: Samples = Samples(),
  strides: Strides,
  track_start: Int,              // a recent time at which the start of a track passed the head
  sightings: List<Report> = [],  // the last pass's jobs that found their sectors
  turned: Int = parts_per_turn,  // so far on the whole disk, counting the timed revolutions
}

pub fn Spindle.new(take zone: Zone, spin: Spin) -> Spindle {
  now = spin.began + spin.rotation
  strides = Strides(spin.rotation, spin.tick())
  Spindle { zone, spin, rotation: spin.rotation, now, strides, track_start: now }
}

// Only the revolutions carry over. The old speed counts until the new zone's timed one began.
pub fn Spindle.begin_zone(edit self, take zone: Zone, spin: Spin) {
  earlier = @turned_by(spin.began)
  self = Spindle(zone, spin)
  @turned += earlier
}

fn Spindle.turned_by(self, time: Int) -> Int {
  @turned + (time - @now) * parts_per_turn / @rotation
}

// The revolutions used so far, with a part of one counted as whole.
pub fn Spindle.revolutions(self) -> Int { @turned.ceil_div(parts_per_turn) }

pub fn Spindle.sector_time(self) -> Size { @at_current_speed(@spin.first_ended) }

// When the sector will next reach the head, counting from the end of the last pass.
pub fn Spindle.target(self, address: Address) -> Target {
  claim result.sector == address.sector

  comes_at = (@track_start + @offset(address) - @now).floor_mod(@rotation)
  Target { sector: address.sector, comes_at }
}

// From the start of a track to the start of the sector.
fn Spindle.offset(self, address: Address) -> Size { @at_current_speed(@timed_offset(address)) }

// Sectors are evenly spaced, but there's usually a longer gap after the last, so they can't be
// taken to share a revolution equally.
fn Spindle.timed_offset(self, address: Address) -> Size {
  place = @zone.place(address)
  if place == 0 { return 0 }
  (@spin.last_ended - @spin.first_ended) * place / (@zone.layout.size - 1)
}

// The offset in parts of a revolution. It's rounded here, so that a pass's roundings cancel out.
fn Spindle.bearing(self, address: Address) -> Int {
  @timed_offset(address) * parts_per_turn / @spin.rotation
}

fn Spindle.at_current_speed(self, timed: Size) -> Size { timed * @rotation / @spin.rotation }

// Takes in the reports of a whole pass.
pub fn Spindle.learn(edit self, reports: [Report]) {
  require not reports.is_empty()

  // A job that failed may have ended anywhere on the track.
  sightings = reports.filter(report => report.outcome is not :failed)
  for sighting in sightings {
    if @measure_rotation(sighting) is some(rotation) { @rotations.add(rotation) }
  }

  @strides.learn(@strides_to(sightings))
  if @strides.pace(@rotation) is some(pace) { @follow(pace) }
  if @rotations.median() is some(median) { @rotation = median }
  if sightings.last() is some(latest) {
    @track_start = latest.times.finished - @sector_time() - @offset(latest.address)
  }

  @sightings = sightings
  end = reports[reports.size - 1].times.finished
  @turned = @turned_by(end)
  @now = end
}

// Two jobs on the same sector finish a whole number of revolutions apart.
fn Spindle.measure_rotation(self, sighting: Report) -> Rotation? {
  earlier = try @sightings.first_where(report => report.address == sighting.address)
  elapsed = sighting.times.finished - earlier.times.finished
  turns = (elapsed + @rotation / 2) / @rotation
  if not (1 <= turns <= max_counted_turns) { return none }
  Rotation.of(elapsed / turns)
}

// Two jobs on one sector are the finer measure, since they don't depend on the layout. But they may
// be too far apart to count, or out of date, and a blank track has none. The pace is always fresh.
fn Spindle.follow(edit self, pace: Pace) {
  error = pace.error_of(@rotations.median() else @rotation) - 2 * @spin.tick()
  if error > @rotation / 100 { @rotations = Samples() }
  if error > 0 { @rotations.add(pace.rotation) }
}

fn Spindle.strides_to(self, sightings: [Report]) -> List<Stride> {
  jobs = @sightings.last_items(1) + sightings
  var strides = List<Stride>()
  for i in 1..jobs.size {
    (from, to) = (jobs[i - 1], jobs[i])

    // Two tracks may not be lined up, but a blank track of one sector has no other stride.
    is_lone_read = @zone.layout.size == 1 and to.outcome is :read_back(_)
    if from.address.track != to.address.track and not is_lone_read { continue }

    behind = (@bearing(from.address) - @bearing(to.address)).floor_mod(parts_per_turn)
    angle = parts_per_turn - behind
    strides.push(Stride { elapsed: to.times.finished - from.times.finished, angle })
  }

  strides
}
