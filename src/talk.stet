// Handles one connection, which writes one disk.
import io
import net
import tasks
import server/listener
import ./caller_clock { CallerClock, ImpossibleTimes }
import ./format { Address, Format, Track, Zone, ZoneOutOfPlace, first_track }
import ./image { Image }
import ./pass { Kind, Report, UnexpectedReport }
import ./protocol { BadLine, Request }
import ./session { Ending, Job, Session, confirms }

const max_image_size = 4 << 20  // The largest common floppy holds 2.88 MB.
const memory_per_connection = max_image_size + (1 << 20)

pub const options: listener.Options = listener.Options {
  idle_timeout: 5m,  // A sector can take minutes to cross a slow serial line.
  write_timeout: 5m,
  shutdown_timeout: 4s,
  memory_per_connection,
  limits: tasks.Limits { cpu: :per_slice(10s), memory: 4 * memory_per_connection },
}

type BadImage = too_large | missing | unreadable | wrong_size

BadImage is Shown {
  fn text(self) -> Text {
    match self {
      :too_large => "disk too large"
      :missing => "no such image"
      :unreadable => "image unreadable"
      :wrong_size => "image is not the size of the disk"
    }
  }
}

pub fn handle_connection(edit connection: listener.Connection, images: Path) {
  // No job or closing line gets out by a way that the claims below don't cover.
  claim never uses network.io except [listener.Connection.read_line, listener.Connection.send]
  claim never uses listener.Connection.send except [send_spin, send_job, send_ending, send_error]
  claim never uses send_spin except [time_zone]
  claim never uses send_job except [run_jobs]
  claim never uses run_jobs except [write_disk]
  claim never uses send_ending except [write_disk]
  claim write_disk.calls.size <= 1

  // No file is reached but by load_image, which claims what it reads.
  claim never uses files except [load_image]

  write_disk(edit connection, images) catch e {
    message = match e {
      BadLine(reason) => "{reason}"
      BadImage(reason) => "{reason}"
      ZoneOutOfPlace(_) => "zone out of place"
      ImpossibleTimes(_) => "impossible times"
      UnexpectedReport(_) => "unexpected report"
      listener.EndReason(reason) => fail reason
    }

    send_error(edit connection, message)
  }
}

fn write_disk(edit connection: listener.Connection, images: Path) {
  // There's one request, on the caller's first line, and one image, which is the one that it names.
  claim protocol.parse_request.calls.size <= 1 and load_image.calls.size <= 1
  claim before protocol.parse_request(line) {
    next_line.calls.size == 1 and next_line returned line
  }

  claim before read_zones(_, request) { protocol.parse_request returned request }
  claim before load_image(folder, name, format) {
    last protocol.parse_request returned request
      and folder == images
      and name == request.image
      and read_zones returned format
  }

  // The caller is never sent more than it said it can hold, nor the wrong bytes for a sector.
  claim before send_job(_, _) {
    last protocol.parse_request returned request
      and send_job.calls.size - read_report.calls.size < request.buffers
  }

  claim before send_job(_, job) {
    last load_image returned image
      and if job is :write(address, bytes) { image.holds(address, bytes) }
  }

  // No job is sent for a zone until it has been timed, and none is outstanding meanwhile.
  claim before send_job(_, job) {
    last load_image returned image
      and last time_zone(_, timed) returned _
      and timed == image.format.spec_zone(job.address().track).first
  }

  claim before time_zone(_, _) { send_job.calls.size == read_report.calls.size }

  // A slip in the description can't leave half a disk.
  claim before time_zone(_, _) { load_image returned _ }

  // The caller is only told that its disk is done if it is.
  claim before send_ending(_, ending, _, _, _) {
    last load_image returned image
      and if ending is :done { is_disk_written(image) and is_disk_confirmed(image) }
  }

  // The verdict is the session's own, and no job follows it.
  claim if succeeds { send_ending.calls.size == 1 }
  claim before send_ending(_, ending, _, _, _) { run_jobs returned ending }
  claim before run_jobs(_, _, _) { not send_ending called }

  // However badly it goes, there are no more jobs than four writes and twelve reads of the disk.
  claim before send_job(_, _) {
    last load_image returned image and send_job.calls.size < 16 * image.format.sector_count()
  }

  // Nor does any one sector get more. Its writes are all the same job, since they have its bytes.
  claim before send_job(_, job) { send_job(job: job).calls.size < most_times(job) }

  request = protocol.parse_request(next_line(edit connection))
  loaded = load_image(images, request.image, read_zones(edit connection, request))
  var (clock, spin) = CallerClock.start(time_zone(edit connection, first_track))
  var session = Session(loaded, request.buffers, spin)
  ending = run_jobs(edit connection, edit session, edit clock)

  revolutions = session.planner.revolutions()
  verdict: LogLine = if ending is :done { "wrote" } else { "gave up on" }
  totals: LogLine = "{revolutions} revolutions, {session.rewrites} rewrites"
  suffix: LogLine = if session.rereads == 0 { "" } else { ", {session.rereads} rereads" }
  Log.line("{verdict} {request.image}: {totals}{suffix}")
  send_ending(edit connection, ending, revolutions, session.rewrites, session.rereads)
}

// Reads the ZONE lines that follow a request, and stops at the first that's bad.
fn read_zones(edit connection: listener.Connection, request: Request) -> Format {
  proved require request.first_zone.first == first_track

  claim before protocol.parse_zone(line) { last next_line returned line }
  claim if succeeds {
    result.cylinders == request.cylinders
      and result.heads == request.heads
      and result.blank == request.blank
      and result.zones.size == request.zone_count
      and result.zones[0] == request.first_zone
      and every zone in result.zones[1..] { protocol.parse_zone returned zone }
  }

  var format = Format(request.cylinders, request.heads, request.first_zone, request.blank)
  for count in 1..request.zone_count {
    invariant format.zones.size == count

    format.add_zone(protocol.parse_zone(next_line(edit connection)))
  }

  format
}

// True if every sector has been written, apart from the blank ones.
spec fn is_disk_written(image: Image) -> Bool {
  every address: Address {
    if image.spec_needs_writing(address) { is_written(address) }
  }
}

spec fn is_written(address: Address) -> Bool {
  any send_job(_, job) returned _ { job is :write(written, _) and written == address }
}

// True if every track has been read back correctly, and read back again since each write to it.
spec fn is_disk_confirmed(image: Image) -> Bool {
  is_all_read = every track: Track {
    if image.format.has_track(track) { is_track_confirmed(image, track) }
  }

  is_all_read and after send_job(_, job) returned _ {
    if job is :write(address, _) { is_track_confirmed(image, address.track) }
  }
}

spec fn is_confirmed_up_to(image: Image, next: Track) -> Bool {
  every track: Track {
    if image.format.has_track(track)
        and image.format.track_number(track) < image.format.track_number(next) {
      is_track_confirmed(image, track)
    }
  }
}

spec fn is_track_confirmed(image: Image, track: Track) -> Bool {
  every sector in image.format.spec_zone(track).layout {
    any read_report(_, _) returned report {
      report.address == Address { track, sector } and confirms(image, report)
    }
  }
}

spec fn most_times(job: Job) -> Int {
  if job is :write(_, _) { 4 } else { 12 }
}

spec fn is_like_last_job(kind: Kind, track: Track) -> Bool {
  last send_job(_, job) returned _ and job.kind() == kind and job.address().track == track
}

// The first zone is timed before run_jobs is called.
spec fn is_last_timed(zone: Zone) -> Bool {
  if time_zone called {
    last time_zone(_, timed) returned _ and timed == zone.first
  } else {
    zone.first == first_track
  }
}

fn run_jobs(
  edit connection: listener.Connection,
  edit session: Session,
  edit clock: CallerClock,
) -> Ending {
  proved require session.pass.sent == 0 and session.pass.track == first_track
  proved require session.is_starting_track()
  proved require every address: Address {
    session.is_unwritten(address) == session.image.spec_needs_writing(address)
  }

  proved require session.planner.zone() == session.image.format.spec_zone(first_track)

  // The server only waits when the caller owes it a report.
  claim before read_report(_, _) { send_job.calls.size > read_report.calls.size }

  // The jobs run out.
  claim before send_job(_, _) { send_job.calls.size < (old session).reports_left() }
  claim before send_job(_, job) { send_job(job: job).calls.size < most_times(job) }

  // The caller is never sent more than it can hold, nor the wrong bytes for a sector.
  claim before send_job(_, _) {
    send_job.calls.size - read_report.calls.size < (old session).pass.buffers
  }

  claim before send_job(_, job) {
    if job is :write(address, bytes) { (old session).image.holds(address, bytes) }
  }

  // What goes out is the session's pass, with no job dropped or repeated, and numerical order
  // wouldn't have been faster.
  claim before send_job(_, job) {
    last Session.next_job(now) returned _
      and now.pass.outstanding() == send_job.calls.size + 1 - read_report.calls.size
      and job.kind() == now.pass.kind
      and job.address().track == now.pass.track
      and now.pass.order.get(now.pass.sent - 1) == job.address().sector
      and now.planner.zone() == now.image.format.spec_zone(now.pass.track)
      and now.planner.is_no_slower(now.pass.kind, now.pass.track, now.pass.order)
  }

  // Reads and writes are never in flight together, so a read that's reported after a write was sent
  // was also made after it.
  claim before send_job(_, job) {
    send_job.calls.size == read_report.calls.size
      or is_like_last_job(job.kind(), job.address().track)
  }

  // A further zone is timed with no job outstanding, once the tracks before it have been confirmed.
  claim before send_job(_, job) {
    is_last_timed((old session).image.format.spec_zone(job.address().track))
  }

  claim before time_zone(_, _) { send_job.calls.size == read_report.calls.size }
  claim before time_zone(_, first) { is_confirmed_up_to((old session).image, first) }

  claim if succeeds and result is :done { is_disk_written((old session).image) }
  claim if succeeds and result is :done { is_disk_confirmed((old session).image) }

  spec image = session.image
  proof image.format.starts_in_first_zone()
  loop {
    invariant session.pass.outstanding() == send_job.calls.size - read_report.calls.size
    invariant session.pass.buffers == (old session).pass.buffers
    invariant identical(session.image, image)
    invariant not session.pass.is_complete()
    invariant session.planner.zone() == image.format.spec_zone(session.pass.track)
    invariant is_last_timed(image.format.spec_zone(session.pass.track))
    invariant read_report.calls.size + session.reports_left() <= (old session).reports_left()
    invariant every job: Job {
      send_job(job: job).calls.size + session.jobs_left(job.kind(), job.address())
        <= most_times(job)
    }

    invariant session.pass.outstanding() == 0
      or is_like_last_job(session.pass.kind, session.pass.track)

    invariant every address: Address {
      if image.spec_needs_writing(address) { session.is_unwritten(address) or is_written(address) }
    }

    // The earlier tracks are confirmed. This one's reads so far all came after its last write.
    invariant every report in session.reads() { read_report returned report }
    invariant is_confirmed_up_to(image, session.pass.track)
    invariant after send_job(_, job) returned _ {
      if job is :write(address, _) {
        is_track_confirmed(image, address.track)
          or (address.track == session.pass.track
            and every report in session.reads() { read_report returned report })
      }
    }

    if session.next_job() is some(job) {
      send_job(edit connection, job)
      continue
    }

    match session.accept(read_report(edit connection, edit clock)) {
      none => {}
      some(:before_zone(track)) => {
        prove send_job.calls.size == read_report.calls.size
        prove is_track_confirmed(image, session.pass.track)
        prove is_confirmed_up_to(image, track)
        prove after send_job(_, job) returned _ {
          if job is :write(address, _) { is_track_confirmed(image, address.track) }
        }

        session.begin_zone(track, clock.spin_times(time_zone(edit connection, track)))
        prove session.pass.outstanding() == 0
      }
      some(:ended(ending)) => return ending
    }
  }
}

// Has the caller watch a revolution of a zone's first track, and returns its clock's readings.
fn time_zone(edit connection: listener.Connection, track: Track) -> [u32; 4] {
  claim send_spin.calls.size == 1
  claim before send_spin(_, named) { named == track }
  claim before next_line(_) { send_spin returned _ }
  claim before protocol.parse_spin(line) { next_line returned line }
  claim if succeeds { protocol.parse_spin returned result }

  send_spin(edit connection, track)
  protocol.parse_spin(next_line(edit connection))
}

fn send_spin(edit connection: listener.Connection, track: Track) {
  claim before listener.Connection.send(_, bytes) {
    if track == first_track {
      bytes == "SPIN\n".bytes
    } else {
      bytes == "SPIN {track.cylinder} {track.head}\n".bytes
    }
  }

  connection.send(protocol.spin_line(track))
}

fn send_job(edit connection: listener.Connection, job: Job) {
  claim listener.Connection.send.calls.size == 1
  claim if succeeds { listener.Connection.send returned _ }
  claim before listener.Connection.send(_, bytes) { bytes == protocol.encode_job(job) }

  connection.send(protocol.encode_job(job))
}

fn send_ending(
  edit connection: listener.Connection,
  ending: Ending,
  revolutions: Int,
  rewrites: Int,
  rereads: Int,
) {
  claim listener.Connection.send.calls.size == 1
  claim before listener.Connection.send(_, bytes) {
    bytes.starts_with(if ending is :done { "DONE " } else { "FAILED " })
  }

  connection.send(protocol.ending_line(ending, revolutions, rewrites, rereads))
}

fn send_error(edit connection: listener.Connection, reason: Str) {
  claim before listener.Connection.send(_, bytes) { bytes.starts_with("ERROR ") }

  connection.send(protocol.error_line(reason))
}

fn read_report(edit connection: listener.Connection, edit clock: CallerClock) -> Report {
  claim if succeeds {
    next_line.calls.size == 1 and protocol.parse_report returned result
  }

  claim before protocol.parse_report(line, _) { next_line returned line }

  protocol.parse_report(next_line(edit connection), edit clock)
}

// True if a full stop begins the name, or follows a slash in it.
spec fn has_hidden_part(name: [u8]) -> Bool {
  any i in 0..name.size { name[i] == '.' and (i == 0 or name[i - 1] == '/') }
}

// Reads the whole file at once, so that replacing it later can't put parts of two images on a disk.
fn load_image(images: Path, name: Str, take format: Format) -> Image fails BadImage {
  claim if succeeds {
    result.format == format and any io.read(file, _) returned bytes {
      file == images.inside(name) and bytes == result.bytes
    }
  }

  // A name with a hidden part never reaches the folder, so it can't show what's there.
  claim never uses files except [io.read]
  claim before io.read(file, _) { file == images.inside(name) and not has_hidden_part(name) }
  claim if has_hidden_part(name) { fails BadImage.missing }

  // No other name is refused for it.
  claim if not has_hidden_part(name)
      and format.capacity() <= max_image_size
      and images.inside(name) is not none {
    io.read called
  }

  if name.starts_with(".") or name.contains("/.") { fail :missing }
  prove every i in 1..name.size { not appears_at(name, "/.", i - 1) }

  size = format.capacity()
  if size > max_image_size { fail :too_large }
  path = images.inside(name) else fail :missing
  bytes = io.read(path, max_bytes: size) catch e {
    if e.reason is :missing | :not_folder { fail BadImage.missing }
    if e.reason is :too_large { fail BadImage.wrong_size }
    Log.line("couldn't read an image: {e}")
    fail BadImage.unreadable
  }

  Image.of(format, bytes) else fail :wrong_size
}

fn next_line(edit connection: listener.Connection) -> List<u8> {
  claim if succeeds { listener.Connection.read_line returned result }

  connection.mark_idle()  // A shutdown doesn't wait for a caller's next line.
  connection.read_line(protocol.max_line_size)
}

// The listener calls this whenever a connection ends, unless handle_connection returned normally.
pub fn send_goodbye(socket: net.Conn, reason: listener.EndReason) {
  claim never uses network.io except [Net.write]
  claim before Net.write(_, bytes) { bytes.starts_with("ERROR ") }

  // These may come partway through a job, where the caller would take a line for a sector's bytes.
  claim if reason is :stopped(_) | :aborted { Net.write never called }

  message = match reason {
    :full => "server full"
    :draining => "server stopping"
    :idle => "timed out"
    :too_long => "line too long"
    :stopped(_) | :closed | :aborted => return
  }

  _ = Net.write(socket, protocol.error_line(message))
}
