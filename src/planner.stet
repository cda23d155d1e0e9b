// Plans each pass from what the passes before it have shown of the caller's drive and link.
import ./caller_clock { Spin }
import ./delays { Delays }
import ./format { Address, Format, Sector, Track }
import ./ordering
import ./pass { Buffers, Kind, Pass }
import ./spindle { Spindle }

pub type Planner { pub readonly buffers: Buffers, spindle: Spindle, delays: Delays }

pub fn Planner.new(take format: Format, buffers: Buffers, spin: Spin) -> Planner {
  Planner { buffers, spindle: Spindle(format, spin), delays: Delays() }
}

pub fn Planner.revolutions(self) -> Int { @spindle.revolutions() }

pub fn Planner.plan(self, kind: Kind, track: Track, sectors: [Sector]) -> Pass {
  claim result.kind == kind and result.track == track and result.buffers == @buffers
  claim result.sent == 0 and result.reports.is_empty()
  claim is_permutation(result.order, sectors)

  timing = @delays.timing(kind, track, @buffers, @spindle.rotation, @spindle.sector_time())
  targets = sectors.map(sector => @spindle.target(Address { track, sector }))
  order = ordering.choose_order(timing, targets)
  prove targets.map(target => target.sector) == sectors
  Pass(kind, track, order.map(target => target.sector), @buffers, @spindle.now)
}

// Takes in a pass that's complete.
pub fn Planner.learn(edit self, pass: Pass) {
  claim @buffers == old @buffers

  @spindle.learn(pass.reports)
  @delays.learn(pass)
  @delays.learn_lag(pass.reports, @spindle.rotation, @spindle.sector_time())
}
