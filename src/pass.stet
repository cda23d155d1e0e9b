// One pass over some of a track's sectors, which hands out jobs only as the caller has room for
// them.
import ./format { Address, Sector, Track }

// How many sectors the caller can hold at once.
pub type Buffers = Int where 1 <= it <= 65_535

pub type Kind = write | verify

pub type Outcome = written | read_back(checksum: u32) | failed

table can_end_in(kind: Kind, outcome: Outcome) -> Bool {
  _       | :failed       => true
  :write  | :written      => true
  :verify | :read_back(_) => true
  _       | _             => false
}

// When a job's stages ended, in microseconds by the caller's clock.
pub data Times {
  arrived: Int,   // all of the job had come over the link
  ready: Int,     // the head was in place, and began to look for the sector
  finished: Int,  // the sector's end passed under the head, or the caller gave up
}

pub data Report { address: Address, outcome: Outcome, times: Times }

pub data UnexpectedReport {}

// A job holds one of the caller's buffers from when it's sent until it's reported.
pub type Pass {
  pub readonly kind: Kind,
  pub readonly track: Track,
  pub readonly order: List<Sector>,
  pub readonly buffers: Buffers,
  pub readonly started: Int,  // when the job before this pass finished
  pub readonly sent: Size = 0,
  pub readonly reports: List<Report> = [],
}
  claim @reports.size <= @sent <= @order.size
  claim @sent - @reports.size <= @buffers
  claim every i, report in @reports {
    report.address == Address { track: @track, sector: @order[i] }
      and can_end_in(@kind, report.outcome)
  }

pub fn Pass.new(
  kind: Kind,
  track: Track,
  take order: List<Sector>,
  buffers: Buffers,
  started: Int,
) -> Pass {
  Pass { kind, track, order, buffers, started }
}

// How many jobs the caller has been sent and hasn't yet reported.
pub fn Pass.outstanding(self) -> Int { @sent - @reports.size }

pub fn Pass.is_complete(self) -> Bool { @reports.size == @order.size }

// When the caller finished the job whose report let job `i` be sent.
pub fn Pass.released_at(self, i: Int) -> Int {
  if i < @buffers { @started } else { @reports[i - @buffers].times.finished }
}

// Returns the next sector to send, or none if the caller is full or has been sent them all.
pub fn Pass.next(edit self) -> Address? {
  claim (result is none) == (old @outstanding() == @buffers or old @sent == @order.size)
  claim @sent == old @sent + if result is none { 0 } else { 1 }
  claim if result is some(address) {
    address == Address { track: @track, sector: @order[old @sent] }
  }

  if @outstanding() == @buffers or @sent == @order.size { return none }
  @sent += 1
  Address { track: @track, sector: @order[@sent - 1] }
}

// The caller does its jobs in the order that they were sent, so a report has to be for the oldest.
pub spec fn Pass.expects(self, report: Report) -> Bool {
  oldest = @reports.size
  oldest < @sent
    and report.address == Address { track: @track, sector: @order[oldest] }
    and can_end_in(@kind, report.outcome)
    and report.times.arrived >= @released_at(oldest)
}

pub fn Pass.accept(edit self, report: Report) fails UnexpectedReport {
  claim succeeds == (old self).expects(report)
  claim @reports == if succeeds { old @reports + [report] } else { old @reports }

  if @outstanding() == 0 { fail UnexpectedReport {} }
  expected = Address { track: @track, sector: @order[@reports.size] }
  if report.address != expected or not can_end_in(@kind, report.outcome) {
    fail UnexpectedReport {}
  }

  if report.times.arrived < @released_at(@reports.size) { fail UnexpectedReport {} }
  @reports.push(report)
}
