// The writing of one disk: which job the caller gets next, and what follows from each report.
//
// Each track is written, and then read back. A drive may miss a good sector, so those that it
// missed are read again. The sectors that are still in doubt are written again, and then all of the
// track is read back again, since a write can damage its neighbors. The jobs stop before each
// further zone, until it has been timed.
//
// The formatter has already written the blank sectors, so a track's first writing leaves them out.
//
// The proofs go a step at a time. `accept` relies on end_round's claims, and that on end_attempt's,
// which is why some claims come more than once. The longer proofs are in session_proofs.stet.
part session_proofs

import crc
import ./caller_clock { Spin }
import ./distinct { has_no_repeat }
import ./format { Address, Layout, Sector, Track, first_track }
import ./image { Image }
import ./pass { Buffers, Kind, Pass, Report, UnexpectedReport }
import ./planner { Planner }

const max_attempts = 4  // the first write of a track, and three rewrites
const max_rounds = 3    // of reading in one attempt: the whole track, and twice what was missed

pub type Job = write(Address, bytes: List<u8>) | verify(Address)

pub spec fn Job.address(self) -> Address {
  match self {
    :write(address, _) | :verify(address) => address
  }
}

pub spec fn Job.kind(self) -> Kind {
  if self is :write(_, _) { :write } else { :verify }
}

pub type Ending = done | gave_up(Track, bad_sectors: List<Sector>)

// Why there are no more jobs. A zone is named by its first track.
pub type Stop = before_zone(Track) | ended(Ending)

// True if the report gives the checksum that its sector has in the image.
pub spec fn confirms(image: Image, report: Report) -> Bool {
  image.format.has(report.address)
    and report.outcome == :read_back(crc.crc32(0, image.sector(report.address)))
}

// One try at a track: a pass of writes, if there's anything to write, and then rounds of reading.
// Each begins afresh. A write can damage any sector on its track, so older reads count for nothing.
type Attempt {
  number: Int = 1,
  failed_writes: List<Sector> = [],
  earlier_rounds: Int = 0,           // that came before the pass that's under way
  earlier_reads: List<Report> = [],  // in those rounds
}

spec fn Attempt.is_fresh(self) -> Bool { @failed_writes.is_empty() and @earlier_rounds == 0 }

pub type Session {
  pub readonly image: Image,
  pub readonly pass: Pass,
  pub readonly planner: Planner,
  pub readonly rewrites: Int = 0,  // of sectors, on the whole disk
  pub readonly rereads: Int = 0,   // second and third reads, on the whole disk
  attempt: Attempt = Attempt {},
}
  claim 1 <= @attempt.number <= max_attempts and 0 <= @attempt.earlier_rounds < max_rounds
  claim if @pass.kind is :write { @attempt.is_fresh() }
  claim if @attempt.earlier_rounds == 0 { @attempt.earlier_reads.is_empty() }
  claim @pass.buffers == @planner.buffers
  claim @image.format.has_track(@pass.track)
  claim 1 <= @pass.order.size <= @spec_layout().size
  claim every sector in @pass.order { @spec_layout().has(sector) }
  claim has_no_repeat(@pass.order)
  claim every seen in @attempt.earlier_reads {
    seen.address.track == @pass.track and @image.format.has(seen.address)
  }

  // An attempt's first round reads the whole track.
  claim if @pass.kind is :verify and @attempt.earlier_rounds == 0 {
    is_permutation(@pass.order, @spec_layout())
  }
  claim if @attempt.earlier_rounds > 0 { begins_with_each(@attempt.earlier_reads, @spec_layout()) }

  // A sector that's been missed in every round so far is in this one too, unless its write failed.
  claim if @pass.kind is :verify {
    every sector in @spec_layout() {
      @attempt.failed_writes.has(sector)
        or was_found(@attempt.earlier_reads, sector)
        or (@pass.order.has(sector)
          and misses(@attempt.earlier_reads, sector) >= @attempt.earlier_rounds)
    }
  }

  // Numerical order wouldn't be faster than the pass that's under way.
  claim @pass.is_complete() or @planner.is_no_slower(@pass.kind, @pass.track, @pass.order)

spec fn begins_with_each(reports: [Report], sectors: [Sector]) -> Bool {
  reports.size >= sectors.size
    and is_permutation(reports[..sectors.size].map(report => report.address.sector), sectors)
}

spec fn was_found(reads: [Report], sector: Sector) -> Bool {
  any seen in reads {
    seen.address.sector == sector and seen.outcome is :read_back(_)
  }
}

spec fn misses(reports: [Report], sector: Sector) -> Int {
  reports.count(seen => seen.address.sector == sector and seen.outcome is :failed)
}

// The sectors of the track that's under way.
spec fn Session.spec_layout(self) -> Layout { @image.format.spec_zone(@pass.track).layout }

fn Session.layout(self) -> read Layout {
  claim result == @spec_layout()

  @image.format.zone(@pass.track).layout
}

// The reads that have been reported in this attempt.
pub spec fn Session.reads(self) -> [Report] {
  opaque

  claim if @pass.kind is :write { result.is_empty() }

  if @pass.kind is :write { [] } else { @attempt.earlier_reads + @pass.reports }
}

// The most rounds of reading that can still follow this pass, in this attempt.
spec fn Session.rounds_left(self) -> Int {
  if @pass.kind is :write { max_rounds } else { max_rounds - 1 - @attempt.earlier_rounds }
}

// The most reports that can still come. Each attempt at a track is up to four passes.
pub spec fn Session.reports_left(self) -> Int {
  opaque

  claim result >= @pass.order.size - @pass.reports.size

  format = @image.format
  later_sectors = format.sector_count() - format.sectors_on(format.track_number(@pass.track) + 1)
  later_passes = (1 + max_rounds) * (max_attempts - @attempt.number) + @rounds_left()
  (1 + max_rounds) * max_attempts * later_sectors
    + later_passes * @spec_layout().size
    + @pass.order.size
    - @pass.reports.size
}

// The most passes of a kind that can still follow this one on a track.
spec fn Session.passes_left(self, kind: Kind, track: Track) -> Int {
  format = @image.format
  per_attempt = if kind is :write { 1 } else { max_rounds }
  if track != @pass.track {
    is_later = format.track_number(track) > format.track_number(@pass.track)
    return if is_later { max_attempts * per_attempt } else { 0 }
  }

  (max_attempts - @attempt.number) * per_attempt + if kind is :write { 0 } else { @rounds_left() }
}

// The most jobs of a kind that one sector can still be sent.
pub spec fn Session.jobs_left(self, kind: Kind, address: Address) -> Int {
  opaque

  claim 0 <= result <= if kind is :write { 4 } else { 12 }

  is_under_way = kind == @pass.kind and address.track == @pass.track
  unsent = if is_under_way { @pass.order[@pass.sent..].count_of(address.sector) } else { 0 }
  @passes_left(kind, address.track) + unsent
}

pub spec fn Session.has_no_more_jobs_than(self, earlier: Session) -> Bool {
  every kind: Kind, address: Address {
    @jobs_left(kind, address) <= earlier.jobs_left(kind, address)
  }
}

// True if the sector's first write is still to be sent. A blank one has had it from the formatter.
pub spec fn Session.is_unwritten(self, address: Address) -> Bool {
  opaque

  format = @image.format
  @image.spec_needs_writing(address)
    and if address.track == @pass.track {
      @attempt.number == 1
        and @pass.kind is :write
        and @pass.order[@pass.sent..].has(address.sector)
    } else {
      format.track_number(address.track) > format.track_number(@pass.track)
    }
}

// True if the pass writes just the track's sectors that aren't blank, or reads the whole track if
// there are none.
spec fn is_first_pass(image: Image, pass: Pass) -> Bool {
  to_write = image.spec_sectors_to_write(pass.track)
  if to_write.is_empty() {
    pass.kind is :verify and is_permutation(pass.order, image.format.spec_zone(pass.track).layout)
  } else {
    pass.kind is :write and is_permutation(pass.order, to_write)
  }
}

// True if the pass begins the first attempt at its track.
pub spec fn Session.is_starting_track(self) -> Bool {
  @attempt.number == 1 and @attempt.is_fresh() and is_first_pass(@image, @pass)
}

pub fn Session.new(take image: Image, buffers: Buffers, spin: Spin) -> Session {
  claim result.pass.track == first_track and result.is_starting_track()
  claim result.planner.zone() == image.format.spec_zone(first_track)
  claim result.image == image and result.pass.buffers == buffers
  claim every address: Address {
    result.is_unwritten(address) == image.spec_needs_writing(address)
  }

  claim result.reports_left() <= 16 * image.format.sector_count()

  planner = Planner(image.format.zone(first_track), buffers, spin)
  pass = first_pass(image, planner, first_track)
  Session { image, pass, planner }
}

// A track with nothing to write is still read back, since the formatter's work may be bad too.
fn first_pass(image: Image, planner: Planner, track: Track) -> Pass {
  proved require image.format.has_track(track)

  claim result.track == track and is_first_pass(image, result) and has_no_repeat(result.order)
  claim result.sent == 0 and result.buffers == planner.buffers and result.started == planner.now()
  claim planner.is_no_slower(result.kind, track, result.order)

  layout = image.format.zone(track).layout
  sectors = image.sectors_to_write(track)
  pass = if sectors.is_empty() {
    planner.plan(:verify, track, layout)
  } else {
    planner.plan(:write, track, sectors)
  }

  proof distinct.of_layout(layout)
  pass
}

// Returns none if the caller has to report a job before it gets another.
pub fn Session.next_job(edit self) -> Job? {
  claim if result is some(:write(address, bytes)) { @image.holds(address, bytes) }

  // Only a report moves the session on.
  claim @attempt == old @attempt and @pass.reports == old @pass.reports
  claim @reads() == old @reads()
  claim @pass.kind == old @pass.kind and @pass.track == old @pass.track
  claim @pass.order == old @pass.order and @reports_left() == old @reports_left()

  // Each job is one fewer that its sector can still be sent.
  claim every kind: Kind, address: Address {
    is_sent = result is some(job) and job.kind() == kind and job.address() == address
    @jobs_left(kind, address) == (old self).jobs_left(kind, address) - Int(is_sent)
  }

  claim every address: Address {
    if (old self).is_unwritten(address) {
      @is_unwritten(address) or (result is some(:write(written, _)) and written == address)
    }
  }

  // Jobs go out in the pass's order.
  claim if result is some(:write(address, _) | :verify(address)) {
    address == Address { track: @pass.track, sector: @pass.order[old @pass.sent] }
  }

  address = try @pass.next()
  match @pass.kind {
    :write => :write(address, @image.sector(address))
    :verify => :verify(address)
  }
}

// Returns why the jobs stop here, if this was the last report of a zone or of the disk.
pub fn Session.accept(edit self, report: Report) -> Stop? fails UnexpectedReport {
  claim succeeds == (old @pass).expects(report)

  // A pass is seen through to its last report.
  claim if succeeds and old @pass.reports.size + 1 < old @pass.order.size {
    result is none
      and @pass.order == old @pass.order
      and @pass.reports == old @pass.reports + [report]
  }

  // A job is in flight until it's reported, and a new pass has none.
  claim if succeeds and result is none {
    @pass.outstanding() == old @pass.outstanding() - 1
      and (@pass.sent == 0 or (@pass.kind == old @pass.kind and @pass.track == old @pass.track))
  }

  // The only reads that count are those that have been reported since the last write.
  claim if succeeds and result is none {
    @reads().is_empty()
      or (old @pass.kind is :verify
        and @pass.track == old @pass.track
        and @reads() == old @reads() + [report])
  }

  // The writes that are remembered as failed are just those that failed in this attempt.
  claim if succeeds and old @pass.kind is :write and @pass.kind is :verify {
    every sector in @spec_layout() {
      @attempt.failed_writes.has(sector) == any job in old @pass.reports + [report] {
        job.address.sector == sector and job.outcome is :failed
      }
    }
  } else if @pass.track == old @pass.track and @attempt.number == old @attempt.number {
    @attempt.failed_writes == old @attempt.failed_writes
  } else {
    @attempt.failed_writes.is_empty()
  }

  // The last read of a pass always ends the round.
  claim if succeeds
      and old @pass.kind is :verify
      and old @pass.reports.size + 1 == old @pass.order.size {
    Session.end_round returned result
  }

  // A track is only left behind once its last attempt has read every sector back correctly.
  claim if @pass.track != old @pass.track
      or (succeeds and result is some(:before_zone(_) | :ended(:done))) {
    old @pass.kind is :verify and every sector in old @spec_layout() {
      any seen in old @reads() + [report] {
        seen.address == Address { track: old @pass.track, sector } and confirms(@image, seen)
      }
    }
  }

  // No track is skipped, and none is returned to.
  claim @pass.track == old @pass.track or @pass.track == @image.format.track_after(old @pass.track)
  claim if succeeds and result is some(:ended(:done)) {
    @image.format.track_after(old @pass.track) is none
  }

  claim @pass.track == old @pass.track or @is_starting_track()

  // No sector's first write is skipped.
  claim every address: Address {
    if succeeds and (old self).is_unwritten(address) {
      @is_unwritten(address) and result is not some(:ended(:done))
    }
  }

  // No zone is entered here. It has to be timed first, with no job outstanding.
  claim @planner.zone() == old @planner.zone()
  claim @image.format.spec_zone(@pass.track) == @image.format.spec_zone(old @pass.track)
  claim if succeeds and result is some(:before_zone(track)) {
    @is_before_zone(track) and @pass.track == old @pass.track and old @pass.outstanding() == 1
  }

  // A disk is only given up on when a track has been read back after its fourth attempt.
  claim if succeeds and result is some(:ended(:gave_up(track, bad_sectors))) {
    track == old @pass.track
      and old @pass.kind is :verify
      and old @attempt.number == 4
      and not bad_sectors.is_empty()
  }

  // Every report brings the end nearer, and gives no sector more jobs.
  claim if succeeds and result is not some(:ended(_)) {
    @reports_left() < old @reports_left() and @has_no_more_jobs_than(old self)
  }

  // Unless the jobs stop, there's one to be done.
  claim if succeeds and result is none { not @pass.is_complete() }

  // The next pass is planned from the end of this one.
  claim if succeeds and result is none and @pass.reports.is_empty() {
    @planner.now() == report.times.finished and @pass.started == report.times.finished
  }

  // Going back to write a track again always uses up one of its attempts.
  claim if @pass.track == old @pass.track {
    @attempt.number
      == old @attempt.number
        + if old @pass.kind is :verify and @pass.kind is :write { 1 } else { 0 }
  }

  @pass.accept(report)
  if not @pass.is_complete() { return none }
  @planner.learn(@pass, is_reread: @attempt.earlier_rounds > 0)
  prove if @pass.kind is :verify { @reads() == old @reads() + [report] }
  match @pass.kind {
    :write => {
      @begin_reading()
      none
    }
    :verify => @end_round()
  }
}

// True if the next track is `track` and begins a zone, and nothing is left to do on this one.
pub spec fn Session.is_before_zone(self, track: Track) -> Bool {
  @image.format.track_after(@pass.track) == track
    and @image.format.spec_zone(track).first == track
    and @pass.is_complete()
}

// Goes on to the zone that begins at `track`, now that the caller has timed it.
pub fn Session.begin_zone(edit self, track: Track, spin: Spin) {
  proved require @is_before_zone(track)

  claim @pass.track == track and @pass.sent == 0 and @is_starting_track()
  claim @planner.zone() == @image.format.spec_zone(track)
  claim @pass.started == spin.began + spin.rotation
  claim @reports_left() <= old @reports_left()
  claim every address: Address {
    if (old self).is_unwritten(address) { @is_unwritten(address) }
  }

  claim @has_no_more_jobs_than(old self)

  @planner.begin_zone(@image.format.zone(track), spin)
  @begin_track(track)
}

// The sectors that were just missed, apart from those whose writes failed.
spec fn Session.spec_sectors_to_reread(self) -> [Sector] {
  @pass.reports
    .filter(seen => seen.outcome is :failed and not @attempt.failed_writes.has(seen.address.sector))
    .map(seen => seen.address.sector)
}

fn Session.sectors_to_reread(self) -> List<Sector> {
  proved require @pass.is_complete()

  claim result == @spec_sectors_to_reread() and has_no_repeat(result)

  proof @rereads_have_no_repeat()
  sectors_where(@pass.reports, report => {
    report.outcome is :failed and not @attempt.failed_writes.has(report.address.sector)
  })
}

// True if the pass is the round of reading that follows `earlier`'s, in the same attempt. This
// and is_attempt_after list what's unchanged too, since the proof of `accept` needs to be told.
spec fn Session.is_round_after(self, earlier: Session) -> Bool {
  @attempt.earlier_rounds == earlier.attempt.earlier_rounds + 1
    and @attempt.number == earlier.attempt.number
    and @attempt.earlier_reads == earlier.attempt.earlier_reads + earlier.pass.reports
    and @attempt.failed_writes == earlier.attempt.failed_writes
    and @pass.track == earlier.pass.track
    and @pass.sent == 0
    and @pass.started == @planner.now()
    and identical(@planner, earlier.planner)
    and identical(@image, earlier.image)
}

fn Session.end_round(edit self) -> Stop? {
  proved require @pass.kind is :verify and @pass.is_complete()

  // Just the missed sectors are read again, until there are none or they've had three reads.
  claim if old @spec_sectors_to_reread().is_empty() or old @attempt.earlier_rounds == 2 {
    Session.end_attempt returned result
  } else {
    result is none
      and @is_round_after(old self)
      and is_permutation(@pass.order, old @spec_sectors_to_reread())
  }

  claim if @pass.track != old @pass.track or result is some(:before_zone(_) | :ended(:done)) {
    every sector in old @spec_layout() { not (old self).doubts(sector) }
  }

  claim if result is some(:before_zone(track)) { @is_before_zone(track) }
  claim match result {
    some(_) => identical(self, old self)
    none if @attempt.earlier_rounds == 0 => @is_attempt_after(old self)
    none => @is_round_after(old self)
  }

  claim @reports_left() <= old @reports_left()
  claim @has_no_more_jobs_than(old self)

  missed = @sectors_to_reread()
  proof @round_accounts_for_each_sector()
  if missed.is_empty() or @attempt.earlier_rounds + 1 == max_rounds { return @end_attempt() }
  @rereads += missed.size
  @attempt.earlier_rounds += 1
  @attempt.earlier_reads.extend(@pass.reports)
  @pass = @planner.plan(:verify, @pass.track, missed)
  proof distinct.reordered(missed, @pass.order)
  none
}

// True if the sector's latest write failed, or no read in this attempt has confirmed it.
spec fn Session.doubts(self, sector: Sector) -> Bool {
  address = Address { track: @pass.track, sector }
  @attempt.failed_writes.has(sector)
    or not @reads().any(seen => seen.address == address and confirms(@image, seen))
}

spec fn Session.spec_bad_sectors(self) -> [Sector] {
  @spec_layout().filter(sector => @doubts(sector))
}

// They come in the first round's order, which settles ties when their rewriting is planned.
fn Session.bad_sectors(self) -> List<Sector> {
  proved require @pass.kind is :verify and @pass.is_complete()

  claim is_permutation(result, @spec_bad_sectors()) and has_no_repeat(result)

  proof @reads_begin_with_each_sector()
  reads = @attempt.earlier_reads + @pass.reports
  first_round = reads[..@layout().size].map(report => report.address.sector)
  sound = sectors_where(reads, report => @is_sound(report))

  // The prover has to be shown each way round that these are just the sectors not in doubt.
  prove every sector in sound { not @doubts(sector) }
  prove every seen in reads {
    if @is_sound(seen) { sound.has(seen.address.sector) }
  }

  proof @unsound_are_bad(first_round, sound)
  first_round.filter(sector => not sound.has(sector))
}

// True if, in this attempt, the sector's write failed, it gave a wrong checksum, or it was missed
// three times and never found.
spec fn Session.has_shown_fault(self, sector: Sector) -> Bool {
  is_misread = any seen in @reads() {
    seen.address.sector == sector and seen.outcome is :read_back(_) and not confirms(@image, seen)
  }

  is_lost = misses(@reads(), sector) >= 3 and not was_found(@reads(), sector)
  @attempt.failed_writes.has(sector) or is_misread or is_lost
}

// True if the pass begins the attempt after `earlier`'s.
spec fn Session.is_attempt_after(self, earlier: Session) -> Bool {
  @pass.sent == 0
    and @pass.started == @planner.now()
    and identical(@planner, earlier.planner)
    and identical(@image, earlier.image)
    and if @pass.track == earlier.pass.track {
      @attempt.number == earlier.attempt.number + 1 and @attempt.is_fresh() and @pass.kind is :write
    } else {
      @pass.track == @image.format.track_after(earlier.pass.track)
        and @is_starting_track()
        and @image.format.spec_zone(@pass.track) == @image.format.spec_zone(earlier.pass.track)
    }
}

fn Session.end_attempt(edit self) -> Stop? {
  proved require @pass.kind is :verify and @pass.is_complete()
  proved require every sector in @spec_layout() {
    @attempt.failed_writes.has(sector)
      or was_found(@reads(), sector)
      or misses(@reads(), sector) >= 3
  }

  // No sector is rewritten, or named as bad, just because the drive missed it once or twice.
  claim match result {
    some(:before_zone(_) | :ended(:done)) => true
    some(:ended(:gave_up(_, bad_sectors))) => every sector in bad_sectors {
      (old self).has_shown_fault(sector)
    }
    none => @pass.track != old @pass.track
      or every sector in @pass.order { (old self).has_shown_fault(sector) }
  }

  // A sound track is accepted. Otherwise just the sectors in doubt are rewritten, or else named.
  claim match result {
    some(:before_zone(_) | :ended(:done)) => old @spec_bad_sectors().is_empty()
    some(:ended(:gave_up(_, bad_sectors))) => is_permutation(bad_sectors, old @spec_bad_sectors())
    none if old @spec_bad_sectors().is_empty() => @pass.track != old @pass.track
    none => @pass.kind is :write and is_permutation(@pass.order, old @spec_bad_sectors())
  }

  claim if @pass.track != old @pass.track or result is some(:before_zone(_) | :ended(:done)) {
    every sector in old @spec_layout() { not (old self).doubts(sector) }
  }

  claim if result is some(:before_zone(track)) { @is_before_zone(track) }

  // Nothing else changes unless an attempt begins, on the next track or as one more at this one.
  claim if result is none { @is_attempt_after(old self) } else { identical(self, old self) }

  bad_sectors = @bad_sectors()
  proof @bad_sectors_have_shown_faults(bad_sectors)
  if bad_sectors.is_empty() {
    track = @image.format.track_after(@pass.track) else return :ended(:done)
    if @image.format.zone(track).first == track { return :before_zone(track) }
    proof @image.format.zone_goes_on(@pass.track, track)
    @begin_track(track)
    return none
  }

  if @attempt.number == max_attempts { return :ended(:gave_up(@pass.track, bad_sectors.sorted())) }
  @rewrites += bad_sectors.size
  @begin_rewrite(bad_sectors)
  none
}

fn Session.begin_track(edit self, track: Track) {
  proved require @image.format.has_track(track)

  @attempt = Attempt {}
  @pass = first_pass(@image, @planner, track)
}

// Follows a pass of writes with the attempt's first round.
fn Session.begin_reading(edit self) {
  proved require @pass.kind is :write and @pass.is_complete()

  failed_writes = sectors_where(@pass.reports, job => job.outcome is :failed)
  prove every job in @pass.reports {
    if job.outcome is :failed { failed_writes.has(job.address.sector) }
  }

  pass = @planner.plan(:verify, @pass.track, @layout())
  proof distinct.of_layout(@spec_layout())
  proof distinct.reordered(@spec_layout(), pass.order)

  // These change together and last, since Session's claims have to hold when a method is called.
  @attempt.failed_writes = failed_writes
  @pass = pass
}

fn Session.begin_rewrite(edit self, sectors: [Sector]) {
  proved require @attempt.number < max_attempts
  proved require 1 <= sectors.size <= @spec_layout().size
  proved require every sector in sectors { @spec_layout().has(sector) }
  proved require has_no_repeat(sectors)

  @attempt = Attempt { number: @attempt.number + 1 }
  @pass = @planner.plan(:write, @pass.track, sectors)
}

// A write that failed may have left a weak signal, so it's done again even if it reads back well.
fn Session.is_sound(self, report: Report) -> Bool {
  report.outcome == :read_back(crc.crc32(0, @image.sector(report.address)))
    and not @attempt.failed_writes.has(report.address.sector)
}

fn sectors_where(reports: [Report], test: fn(Report) -> Bool) -> List<Sector> {
  reports.filter(test).map(report => report.address.sector)
}
