// Follows where the disk has turned to, and counts its revolutions, from when the caller's jobs
// finish. How fast it turns is left to speed.stet.
import ./caller_clock { Spin }
import ./format { Address, Zone }
import ./pass { Report }
import ./speed { Speed }
import ./strides { Stride, parts_per_turn }
import ./timing { Rotation, Target }

// How the disk was turning in the last pass.
pub data Turning {
  rotation: Rotation,
  sector_time: Size,  // for one sector to pass under the head
  is_steady: Bool = true,
}

pub type Spindle {
  pub readonly zone: Zone,
  spin: Spin,
  speed: Speed,
  pub readonly now: Int,         // when the last pass ended
  track_start: Int,              // a recent time at which the start of a track passed the head
  sightings: List<Report> = [],  // the last pass's jobs that found their sectors
  turned: Int = parts_per_turn,  // so far on the whole disk, counting the timed revolutions
}

pub fn Spindle.new(take zone: Zone, spin: Spin) -> Spindle {
  now = spin.began + spin.rotation
  Spindle { zone, spin, speed: Speed(spin.rotation, spin.tick()), now, track_start: now }
}

// Adds the revolutions of the zones before. Their last speed counts until this one was timed.
pub fn Spindle.count_on_from(edit self, earlier: Spindle) {
  @turned += earlier.turned_by(@spin.began)
}

fn Spindle.turned_by(self, time: Int) -> Int {
  @turned + (time - @now) * parts_per_turn / @rotation()
}

// The revolutions used so far, with a part of one counted as whole.
pub fn Spindle.revolutions(self) -> Int { @turned.ceil_div(parts_per_turn) }

pub fn Spindle.turning(self) -> Turning {
  Turning { rotation: @rotation(), sector_time: @sector_time(), is_steady: @speed.is_steady }
}

fn Spindle.rotation(self) -> Rotation { @speed.rotation }

fn Spindle.sector_time(self) -> Size { @at_current_speed(@spin.first_ended) }

// When the sector will next reach the head, counting from the end of the last pass.
pub fn Spindle.target(self, address: Address) -> Target {
  claim result.sector == address.sector

  comes_at = (@track_start + @time_into_track(address) - @now).floor_mod(@rotation())
  Target { sector: address.sector, comes_at }
}

// How long after the start of its track the sector begins, at the current speed.
fn Spindle.time_into_track(self, address: Address) -> Size {
  @at_current_speed(@start_when_timed(address))
}

// The same in parts of a revolution. It's rounded here, so that a pass's roundings cancel out.
fn Spindle.angle_into_track(self, address: Address) -> Int {
  @start_when_timed(address) * parts_per_turn / @spin.rotation
}

// When the sector in this one's place began, in the timed revolution. Sectors are evenly spaced,
// but there's usually a longer gap after the last, so they can't be taken to share a revolution
// equally.
fn Spindle.start_when_timed(self, address: Address) -> Size {
  place = @zone.place(address)
  if place == 0 { return 0 }
  (@spin.last_ended - @spin.first_ended) * place / (@zone.layout.size - 1)
}

fn Spindle.at_current_speed(self, timed: Size) -> Size { timed * @rotation() / @spin.rotation }

// Takes in the reports of a whole pass.
pub fn Spindle.learn(edit self, reports: [Report]) {
  require not reports.is_empty()

  // A job that failed may have ended anywhere on the track.
  sightings = reports.filter(report => report.outcome is not :failed)
  @speed.learn(sightings.filter_map(sighting => @lap_to(sighting)), @strides_to(sightings))
  if sightings.last() is some(latest) { @place_track(latest) }
  @turn_until(reports[reports.size - 1].times.finished)
  @sightings = sightings
}

fn Spindle.place_track(edit self, sighting: Report) {
  @track_start = sighting.times.finished - @sector_time() - @time_into_track(sighting.address)
}

fn Spindle.turn_until(edit self, time: Int) {
  @turned = @turned_by(time)
  @now = time
}

// The time since the last pass found the same sector, if it did.
fn Spindle.lap_to(self, sighting: Report) -> Int? {
  earlier = try @sightings.first_where(report => report.address == sighting.address)
  sighting.times.finished - earlier.times.finished
}

fn Spindle.strides_to(self, sightings: [Report]) -> List<Stride> {
  jobs = @sightings.last_items(1) + sightings
  var strides = List<Stride>()
  for i in 1..jobs.size {
    (from, to) = (jobs[i - 1], jobs[i])

    // Two tracks may not be lined up, but a blank track of one sector has no other stride.
    is_lone_read = @zone.layout.size == 1 and to.outcome is :read_back(_)
    if from.address.track != to.address.track and not is_lone_read { continue }

    behind =
      (@angle_into_track(from.address) - @angle_into_track(to.address)).floor_mod(parts_per_turn)
    angle = parts_per_turn - behind
    strides.push(Stride { elapsed: to.times.finished - from.times.finished, angle })
  }

  strides
}
