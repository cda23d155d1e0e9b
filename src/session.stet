// The writing of one disk: which job the caller gets next, and what follows from each report.
import ./format { Address, Track }
import ./image { Image }
import ./pass { Buffers, Pass, Report, UnexpectedReport }

pub type Job = write(Address, bytes: List<u8>)

pub type Ending = done

pub type Session { pub readonly image: Image, pub readonly pass: Pass }

pub fn Session.new(take image: Image, buffers: Buffers) -> Session {
  pass = Pass(Track { cylinder: 0, head: 0 }, image.format.layout.sorted(), buffers)
  Session { image, pass }
}

// Returns none if the caller has to report a job before it gets another.
pub fn Session.next_job(edit self) -> Job? {
  claim if result is some(:write(address, bytes)) { @image.holds(address, bytes) }

  address = try @pass.next()
  :write(address, @image.sector(address))
}

// Returns how the disk ended up, if this was the last report.
pub fn Session.accept(edit self, report: Report) -> Ending? fails UnexpectedReport {
  @pass.accept(report)
  if not @pass.is_complete() { return none }
  track = @image.format.track_after(@pass.track) else return :done
  @pass = Pass(track, @image.format.layout.sorted(), @pass.buffers)
  none
}
