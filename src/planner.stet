// Plans each pass from what the passes before it have shown of the caller's drive and link.
import ./caller_clock { Spin }
import ./delays { Delays }
import ./format { Address, Sector, Track, Zone }
import ./ordering
import ./pass { Buffers, Kind, Pass }
import ./spindle { Spindle }
import ./timing { Target, Timing, finish }

pub type Planner { pub readonly buffers: Buffers, spindle: Spindle, delays: Delays }

pub fn Planner.new(take zone: Zone, buffers: Buffers, spin: Spin) -> Planner {
  delays = Delays(zone, spin.tick())
  Planner { buffers, spindle: Spindle(zone, spin), delays }
}

// Only the revolutions carry over, since the delays depend on the sectors' size and the speed.
pub fn Planner.begin_zone(edit self, take zone: Zone, spin: Spin) {
  claim @zone() == zone and @now() == spin.began + spin.rotation and @buffers == old @buffers

  var fresh = Planner(zone, @buffers, spin)
  fresh.spindle.count_on_from(@spindle)

  // This goes a field at a time, since the proofs in talk.stet need to see `buffers` left alone.
  @spindle = take fresh.spindle
  @delays = take fresh.delays
}

// The zone that was last timed.
pub spec fn Planner.zone(self) -> Zone { @spindle.zone }

pub fn Planner.revolutions(self) -> Int { @spindle.revolutions() }

// When the last pass ended.
pub spec fn Planner.now(self) -> Int { @spindle.now }

// True if, by the current estimates, the same sectors wouldn't be done sooner in numerical order.
pub spec fn Planner.is_no_slower(self, kind: Kind, track: Track, order: List<Sector>) -> Bool {
  finish(@timing(kind, track), @targets(track, order), order.size - 1)
    <= finish(@timing(kind, track), @targets(track, order.sorted()), order.size - 1)
}

spec fn Planner.targets(self, track: Track, sectors: [Sector]) -> [Target] {
  sectors.map(sector => @spindle.target(Address { track, sector }))
}

fn Planner.timing(self, kind: Kind, track: Track) -> Timing {
  @delays.timing(kind, track, @buffers, @spindle.turning())
}

pub fn Planner.plan(self, kind: Kind, track: Track, sectors: [Sector]) -> Pass {
  claim result.kind == kind and result.track == track and result.buffers == @buffers
  claim result.sent == 0 and result.reports.is_empty() and result.started == @now()
  claim is_permutation(result.order, sectors)
  claim @is_no_slower(kind, track, result.order)

  targets = sectors.map(sector => @spindle.target(Address { track, sector }))
  chosen = ordering.choose_order(@timing(kind, track), targets)
  order = chosen.map(target => target.sector)

  // A target depends only on its sector, so what's known of the targets' orders holds of these.
  spec numerical = ordering.numerical_order(targets)
  prove targets.map(target => target.sector) == sectors
  prove every t in targets { t == @spindle.target(Address { track, sector: t.sector }) }
  prove every t in chosen { t == @spindle.target(Address { track, sector: t.sector }) }
  prove every t in numerical { t == @spindle.target(Address { track, sector: t.sector }) }
  prove @targets(track, order) == chosen
  prove is_permutation(numerical.map(target => target.sector), sectors)
  proof permutation_sorted(order.sorted(), numerical.map(target => target.sector), (a, b) => a < b)
  prove numerical.map(target => target.sector) == order.sorted()
  prove @targets(track, order.sorted()) == numerical
  Pass(kind, track, order, @buffers, @spindle.now)
}

// Takes in a pass that's complete.
pub fn Planner.learn(edit self, pass: Pass, is_reread: Bool) {
  claim @buffers == old @buffers and @zone() == old @zone()
  claim pass.reports.last() is some(latest) and @now() == latest.times.finished

  @spindle.learn(pass.reports)
  @delays.learn(pass, @spindle.turning(), is_reread)
}
