// A simulated old computer, with its drive and its link, which speaks the protocol as README.md
// gives it. It shares no code with the server. Times are in microseconds, and pass at no cost.
import crc
import random

// A run of like tracks, from the one that it names up to the next zone's.
pub data Zone {
  cylinder: Int = 0,
  head: Int = 0,
  sector_size: Int = 512,
  layout: List<Int> = [1, 2, 3, 4, 5, 6, 7, 8, 9],
  skew: Int = 0,
  side_skew: Int = 0,
  rotation: Int = 200_000,
}

pub fn numbered(first: Int, count: Int) -> List<Int> { List.filled_by(count, i => first + i) }

// A spell at the wrong speed, in which each revolution takes `percent` longer.
pub data Upset { after_turns: Int = 0, turns: Int, percent: Int }

// A computer, and the disk that's in its drive.
pub data Hardware {
  cylinders: Int = 20,
  heads: Int = 2,
  zones: List<Zone> = [Zone {}],  // of which the first begins the disk
  blank: u8? = none,              // the formatter's byte, if the server is to be told it
  buffers: Int = 2,
  drift: Int = 0,  // by how much each revolution is longer than the last
  upset: Upset? = none,
  step: Int = 25_000,
  side_change: Int = 1000,
  setup: Int = 500,
  checksum_time: Int = 0,
  write_lag: Int = 0,  // from when it reports being ready to write until the controller really is
  read_lag: Int = 0,
  lag_jitter: Int = 0,               // up to this much more, drawn afresh for each job
  gives_up_after: Int? = none,       // from when it was ready, if it goes by a timer
  recalibration: Int = 0,            // after a missed job, before the next is ready
  recalibrates_first: Bool = false,  // and only then reports the miss
  byte_time: Int = 10,               // on the link, in each direction
  latency: Int = 1000,               // one way
  jitter: Int = 0,
  pauses_link: Bool = false,  // it can't take in a job while its drive is working
  clock_start: u32 = 0,
  clock_tick: Int = 1,
}

// The same computer, with this lag on both writes and reads.
pub fn Hardware.lagging(self, lag: Int) -> Hardware {
  Hardware { ..self, write_lag: lag, read_lag: lag }
}

// What can go wrong with a write. The computer only notices the first three, and reports MISSED.
pub type WriteFault =
  | not_found        // nothing is written
  | torn             // the sector is left with the wrong bytes
  | weak             // it reads back well for now, but won't last
  | spoiled          // the sector is left with the wrong bytes
  | smears_next      // the sector after it on the track is damaged
  | smears_previous  // the one before it is

// The computer notices `not_found`. A misread sector gets a wrong checksum, though it may be right.
pub type ReadFault = not_found | misread

// What goes wrong with a machine's jobs, which are counted from 0.
pub data Faults {
  writes: Map<Int, WriteFault> = Map(),     // by which write meets them
  reads: Map<Int, ReadFault> = Map(),       // by which read does
  wear: Map<Int, List<ReadFault>> = Map(),  // by sector, for its first reads on each worn track
  first_worn: Int = 0,                      // track
  worn_every: Int = 1,                      // so many tracks from there on
  retried_jobs: Set<Int> = Set(),           // which only succeed a revolution later
}

fn Faults.wear_on(self, track: Int, sector: Int, earlier_reads: Int) -> ReadFault? {
  if track < @first_worn or (track - @first_worn) % @worn_every != 0 { return none }
  @wear.get(sector)?.get(earlier_reads)
}

// A job that's been done, with its track's number in the image, and what the computer made of it.
pub data Deed { verb: Text, track: Int, sector: Int, is_missed: Bool, bytes_read: List<u8> }

// A SPIN line that's been answered, and how many jobs had been done by then.
pub data SpinRequest { line: Text, after_deeds: Int }

type Job {
  line: Text,
  verb: Text,
  cylinder: Int,
  head: Int,
  sector: Int,
  bytes: List<u8>,
  size: Int,     // on the link
  arrived: Int,  // unless the link is paused
}

pub type Machine {
  pub readonly hardware: Hardware,
  pub readonly disk: List<u8>,
  pub readonly turns: Int = 1,      // counting the one under way
  pub readonly most_held: Int = 0,  // the most jobs that were ever waiting at once
  pub readonly verdict: Text? = none,
  pub readonly deeds: List<Deed> = [],
  pub readonly spin_requests: List<SpinRequest> = [],
  pub readonly was_spin_crowded: Bool = false,  // a SPIN and another job were waiting at once
  pub readonly track_turns: List<Int> = [],     // the turn in which each track was begun
  pub readonly weak_sectors: Set<Int> = Set(),  // by where they start in `disk`
  pub faults: Faults,
  track_zones: List<Zone>,
  track_starts: List<Int>,  // in `disk`
  writes: Int = 0,
  reads: Int = 0,
  sector_reads: Map<Int, Int> = Map(),  // by where they start in `disk`
  unread: List<u8> = [],
  jobs: Deque<Job> = Deque(),
  head_at: (Int, Int) = (0, 0),
  turn_start: Int = 0,
  busy_until: Int = 0,
  pause: Int = 0,  // which is put off until the next job has arrived
  last_arrival: Int = 0,
  downlink_free: Int = 0,
  uplink_free: Int = 0,
  rng: random.Rng = random.new(1),
}

pub fn Machine.new(take hardware: Hardware, take faults: Faults = Faults {}) -> Machine {
  var track_zones = List<Zone>(), track_starts = List<Int>(), size = 0
  for track in 0..hardware.cylinders * hardware.heads {
    begun = hardware.zones.filter(zone => zone.cylinder * hardware.heads + zone.head <= track)
    zone = begun[begun.size - 1]
    track_starts.push(size)
    size += zone.layout.size * zone.sector_size
    track_zones.push(zone)
  }

  disk = List.filled(size, hardware.blank else 0xe5)
  Machine { hardware, faults, track_zones, track_starts, disk }
}

pub fn Machine.zone(self, track: Int) -> read Zone { @track_zones[track] }

fn Machine.sector_count(self) -> Int { @track_zones.sum(zone => zone.layout.size) }

pub fn Machine.random_image(edit self) -> List<u8> {
  List.filled_by(@disk.size, _ => u8(@rng.below(256)))
}

// A random image, in which the chosen sectors hold what they do on the disk now. `is_kept` is given
// a track's number and a sector's.
pub fn Machine.sparse_image(edit self, is_kept: fn(Int, Int) -> Bool) -> List<u8> {
  var image = @random_image()
  for track, zone in @track_zones {
    for sector in zone.layout.filter(sector => is_kept(track, sector)) {
      start = @start_of(track, sector)
      for at in start..start + zone.sector_size { image[at] = @disk[at] }
    }
  }

  image
}

// Leaves about `percent` of the sectors badly formatted.
pub fn Machine.scatter_flaws(edit self, percent: Int, seed: Int) {
  var rng = random.new(seed)
  for track, zone in copy @track_zones {
    for sector in zone.layout {
      if rng.below(100) < percent { @damage(track, sector) }
    }
  }
}

// Makes about `percent` of the writes go wrong, and a quarter as many of the reads.
pub fn Machine.scatter_faults(edit self, percent: Int, seed: Int) {
  var rng = random.new(seed)
  for job in 0..4 * @sector_count() {
    if rng.below(100) < percent {
      @faults.writes[job] = WriteFault.all[rng.below(WriteFault.all.size)]
    }

    if rng.below(400) < percent {
      @faults.reads[job] = ReadFault.all[rng.below(ReadFault.all.size)]
    }
  }
}

// Makes the drive miss about `percent` of its reads, however many it's sent.
pub fn Machine.scatter_misses(edit self, percent: Int, seed: Int) {
  var rng = random.new(seed)
  for job in 0..12 * @sector_count() {
    if rng.below(100) < percent { @faults.reads[job] = :not_found }
  }
}

pub fn Machine.request(self, image: Str) -> Text {
  Hardware { cylinders, heads, buffers, zones, .. } = @hardware
  count = if zones.size == 1 { "" } else { " zones={zones.size}" }
  blank = if @hardware.blank is some(byte) { " blank={byte}" } else { "" }
  var lines = "DISK cylinders={cylinders} heads={heads} {zones[0].fields()}{count}{blank} "
    + "buffers={buffers} image={image}\n"
  for zone in zones[1..] {
    lines.add("ZONE cylinder={zone.cylinder} head={zone.head} {zone.fields()}\n")
  }

  lines
}

fn Zone.fields(self) -> Text {
  sectors = @layout.map(sector => "{sector}").join(",")
  "size={@sector_size} sectors={sectors} skew={@skew} side_skew={@side_skew}"
}

// Takes what the server sent when it got the last line. It may stop partway through a job.
pub fn Machine.receive(edit self, bytes: [u8]) {
  @unread.extend(bytes)
  while @unread.find('\n') is some(end) {
    line = @unread[..end].utf8_lossy()
    words = line.words().list()
    (cylinder, head, sector) = @job_address(words) else {
      @verdict = line
      return
    }

    sector_size = @zone(cylinder * @hardware.heads + head).sector_size
    size = end + 1 + if words[0] == "WRITE" { sector_size } else { 0 }
    if @unread.size < size { return }
    payload = copy @unread[end + 1..size]
    @unread.remove_range(0, size)

    arrived = @carry_down(size)
    if @jobs.last() is some(before) and (before.verb == "SPIN" or words[0] == "SPIN") {
      @was_spin_crowded = true
    }

    @jobs.push_back(Job {
      line,
      verb: words[0],
      cylinder,
      head,
      sector,
      bytes: payload,
      size,
      arrived,
    })

    @most_held = max(@most_held, @jobs.size)
  }
}

// Returns none for a closing line, and for a job that was garbled on the way.
fn Machine.job_address(self, words: [Str]) -> (Int, Int, Int)? {
  (cylinder, head, sector) = match words {
    ["SPIN"] => (0, 0, 0)
    ["SPIN", c, h] => (try c.to_int(), try h.to_int(), 0)
    ["WRITE" | "VERIFY", c, h, s] => (try c.to_int(), try h.to_int(), try s.to_int())
    else => return none
  }

  is_on_disk = 0 <= cylinder < @hardware.cylinders
    and 0 <= head < @hardware.heads
    and (words[0] == "SPIN" or @zone(cylinder * @hardware.heads + head).layout.has(sector))
  if is_on_disk { (cylinder, head, sector) } else { none }
}

// Returns when a message of `size` bytes has arrived.
fn Machine.carry_down(edit self, size: Int) -> Int {
  @downlink_free =
    max(@downlink_free, @uplink_free + @hardware.latency) + size * @hardware.byte_time
  delay = @hardware.latency + @rng.below(@hardware.jitter + 1)
  @last_arrival = max(@last_arrival, @downlink_free + delay)
  @last_arrival
}

// Does the oldest job and returns its report, or none if there's no job.
pub fn Machine.work(edit self) -> Text? {
  job = try @jobs.pop_front()
  report = if job.verb == "SPIN" { @time_revolution(job) } else { @transfer(job) }
  @uplink_free = max(@uplink_free, @busy_until) + report.size * @hardware.byte_time
  report
}

// The drive keeps the last zone's speed until the track next begins, so turns are counted whole.
fn Machine.time_revolution(edit self, job: Job) -> Text {
  if @spin_requests.is_empty() { @turn_start = job.arrived }
  began = @wait_for(0, max(job.arrived, @busy_until) + @travel_for(job)).0
  @head_at = (job.cylinder, job.head)
  @spin_requests.push(SpinRequest { line: job.line, after_deeds: @deeds.size })

  first_ended = @wait_for(0, began).1
  last_ended = @wait_for(@zone_here().layout.size - 1, began).1
  @busy_until = @wait_for(0, last_ended).0
  "SPUN {@clock([began, first_ended, last_ended, @busy_until])}\n"
}

fn Machine.track_here(self) -> Int { @head_at.0 * @hardware.heads + @head_at.1 }

fn Machine.zone_here(self) -> read Zone { @zone(@track_here()) }

fn Machine.travel_for(self, job: Job) -> Int {
  if job.cylinder != @head_at.0 {
    @hardware.step
  } else if job.head != @head_at.1 {
    @hardware.side_change
  } else {
    0
  }
}

// Writes or reads a sector, and returns the report.
fn Machine.transfer(edit self, job: Job) -> Text {
  arrived = @arrival_of(job)
  ready = @get_ready(job, arrived)
  deed = if job.verb == "WRITE" { @write(job.sector, job.bytes) } else { @read(job.sector) }
  finished = @finish(deed, ready)
  @wind_up(deed, finished)
  @deeds.push(deed)
  report_line(job, deed, @clock([arrived, ready, finished]))
}

// On a link that pauses, a job only starts to come once the drive is done with the one before.
fn Machine.arrival_of(self, job: Job) -> Int {
  if not @hardware.pauses_link { return job.arrived }
  max(job.arrived, @busy_until + job.size * @hardware.byte_time)
}

// Moves the head, and returns the time at which the computer says that it's ready.
fn Machine.get_ready(edit self, job: Job, arrived: Int) -> Int {
  ready = max(arrived, @busy_until) + @pause + @travel_for(job) + @hardware.setup
  @head_at = (job.cylinder, job.head)
  if @track_here() == @track_turns.size { @track_turns.push(@turns) }
  ready
}

// Turns the disk until the sector has passed or the drive has given up, and returns that time.
fn Machine.finish(edit self, deed: Deed, ready: Int) -> Int {
  lag = if deed.verb == "WRITE" { @hardware.write_lag } else { @hardware.read_lag }
  looking = ready + lag + @rng.below(@hardware.lag_jitter + 1)
  if deed.is_missed { return @give_up(ready) }

  place = @place_of(deed.sector)
  passed = @wait_for(place, looking).1
  if @faults.retried_jobs.has(@deeds.size) { @wait_for(place, passed).1 } else { passed }
}

// Most real controllers give up once the start of the track has gone by twice.
fn Machine.give_up(edit self, ready: Int) -> Int {
  if @hardware.gives_up_after is some(timeout) { return ready + timeout }
  @wait_for(0, ready + @zone_here().rotation).0 + 100
}

// A read is followed by its checksum, and a miss by a recalibration, before or after the report.
fn Machine.wind_up(edit self, deed: Deed, finished: Int) {
  (before_report, after_report) = if not deed.is_missed {
    (if deed.verb == "VERIFY" { @hardware.checksum_time } else { 0 }, 0)
  } else if @hardware.recalibrates_first {
    (@hardware.recalibration, 0)
  } else {
    (0, @hardware.recalibration)
  }

  @busy_until = finished + before_report
  @pause = after_report
}

fn report_line(job: Job, deed: Deed, times: Str) -> Text {
  details = "{job.cylinder} {job.head} {job.sector} {times}"
  if deed.is_missed { return "MISSED {details}\n" }
  if deed.verb == "WRITE" { return "WROTE {details}\n" }
  "READ {details} {Int(crc.crc32(0, deed.bytes_read)).hex(8)}\n"
}

fn Machine.read(edit self, sector: Int) -> Deed {
  track = @track_here()
  start = @start_of(track, sector)
  earlier = @sector_reads.get(start) else 0
  fault = copy (@faults.reads.get(@reads) else @faults.wear_on(track, sector, earlier))
  @reads += 1
  @sector_reads.increment(start)

  var bytes_read = copy @disk[start..start + @zone(track).sector_size]
  if fault is some(:misread) { bytes_read[bytes_read.size - 1] ^= 0x80 }
  Deed { verb: "VERIFY", track, sector, is_missed: fault is some(:not_found), bytes_read }
}

fn Machine.write(edit self, sector: Int, bytes: [u8]) -> Deed {
  track = @track_here()
  fault = copy @faults.writes.get(@writes)
  @writes += 1

  start = @start_of(track, sector)
  if fault is not some(:not_found) {
    for i, byte in bytes { @disk[start + i] = byte }

    @weak_sectors.swap_remove(start)
  }

  match fault {
    some(:torn | :spoiled) => @damage(track, sector)
    some(:weak) => _ = @weak_sectors.add(start)
    some(:smears_next) => @damage(track, @zone(track).neighbor(sector, 1))
    some(:smears_previous) => @damage(track, @zone(track).neighbor(sector, -1))
    some(:not_found) | none => {}
  }

  is_missed = fault is some(:not_found | :torn | :weak)
  Deed { verb: "WRITE", track, sector, is_missed, bytes_read: [] }
}

// Damage adds up, so that a second lot doesn't undo the first.
fn Machine.damage(edit self, track: Int, sector: Int) {
  start = @start_of(track, sector)
  @disk[start] = @disk[start] +% 1
}

fn Zone.neighbor(self, sector: Int, places_later: Int) -> Int {
  @layout[(@unskewed_place(sector) + places_later).floor_mod(@layout.size)]
}

// How many sectors pass before this one, on the track that the head is on.
fn Machine.place_of(self, sector: Int) -> Int {
  zone = @zone_here()
  (cylinder, head) = @head_at
  skew = (cylinder - zone.cylinder) * zone.skew + (head - zone.head) * zone.side_skew
  (zone.unskewed_place(sector) + skew).floor_mod(zone.layout.size)
}

fn Zone.unskewed_place(self, sector: Int) -> Int {
  @layout.find(sector) else panic("the sector is on the disk")
}

// Where the sector's bytes are in `disk`, which is laid out as an image is.
pub fn Machine.start_of(self, track: Int, sector: Int) -> Int {
  zone = @zone(track)
  @track_starts[track] + zone.layout.count(other => other < sector) * zone.sector_size
}

// Turns the disk until the sector at `place` next passes whole, and returns when it begins and
// ends. As on a real disk, there's a gap after each sector, and a longer one after the last.
fn Machine.wait_for(edit self, place: Int, from: Int) -> (Int, Int) {
  loop {
    length = @turn_length()
    pitch = length * 94 / 100 / @zone_here().layout.size
    begins = @turn_start + place * pitch
    if begins >= from { return (begins, begins + pitch * 88 / 100) }
    @turn_start += length
    @turns += 1
  }
}

fn Machine.turn_length(self) -> Int {
  usual = @zone_here().rotation + @hardware.drift * (@turns - 1)
  upset = @hardware.upset else return usual
  is_upset = upset.after_turns < @turns <= upset.after_turns + upset.turns
  if is_upset { usual * (100 + upset.percent) / 100 } else { usual }
}

fn Machine.clock(self, times: [Int]) -> Text {
  times
    .map(time => "{@hardware.clock_start +% u32.wrap(time - time % @hardware.clock_tick)}")
    .join(" ")
}

// The rest is what tests ask of a session that has ended.

pub fn Machine.is_done(self) -> Bool { @verdict is some(verdict) and verdict.starts_with("DONE ") }

pub fn Machine.count_deeds(self, verb: Str, track: Int, sector: Int) -> Int {
  @deeds.count(deed => deed.verb == verb and deed.track == track and deed.sector == sector)
}

// The jobs and the closing line, as in "w1 w2 r1 r2 DONE revolutions=R rewrites=0". A pass may go
// in any order, so each run of writes or reads is sorted.
pub fn Machine.summary(self, skipping: Int = 0) -> Text {
  jobs = @deeds[skipping..]
    .map(deed => "{if deed.verb == "WRITE" { "w" } else { "r" }}{deed.sector}")
    .chunks_by(job => job[0])
    .map(run => run.sorted().join(" "))
  "{jobs.join(" ")} {@closing_line()}"
}

// The verdict, with an R in place of the count of revolutions, if that's right.
pub fn Machine.closing_line(self) -> Text {
  (@verdict else "nothing").replace("revolutions={@turns}", "revolutions=R")
}

// The revolutions that the closing line gave.
pub fn Machine.reported_turns(self) -> Int? {
  @verdict?.split(' ').get(1)?.strip_prefix("revolutions=")?.to_int()
}

// By how many revolutions the closing line was off, on a disk that needed no second tries.
pub fn Machine.miscount(self) -> Int {
  count = @verdict?.strip_prefix("DONE revolutions=")?.strip_suffix(" rewrites=0")?.to_int()
  ((count else panic("the disk is done, with no second tries")) - @turns).abs()
}
