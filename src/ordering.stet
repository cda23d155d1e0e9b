// Chooses the order in which a pass's sectors are sent.
import ./timing { Forecast, Target, Timing, finish }

// Numerical order is the one to beat. Taking whichever sector comes next usually does, but how well
// it ends depends on where it starts, so each start is tried.
pub fn choose_order(timing: Timing, targets: [Target]) -> List<Target> {
  // No sector is left out or sent twice, and numerical order wouldn't have been faster.
  claim is_permutation(result, targets)
  claim finish(timing, result, targets.size - 1)
    <= finish(timing, numerical_order(targets), targets.size - 1)

  var best = numerical_order(targets)
  var best_duration = timing.duration(best)
  for first in 0..targets.size {
    invariant best_duration == finish(timing, best, targets.size - 1)

    order = nearest_first(timing, targets, first)
    duration = timing.duration(order)
    if duration < best_duration {
      best = order
      best_duration = duration
    }
  }

  best
}

pub fn numerical_order(targets: [Target]) -> List<Target> {
  claim is_permutation(result, targets)
  claim every i in 1..result.size { result[i - 1].sector <= result[i].sector }

  targets.sorted_by(target => target.sector)
}

// Starts with `targets[first]`, and goes on each time to the sector that can be reached soonest.
fn nearest_first(timing: Timing, targets: [Target], first: Int) -> List<Target> {
  require 0 <= first < targets.size
  claim is_permutation(result, targets)

  var order = copy targets, forecast = Forecast(timing)
  order.swap(0, first)
  for next in 1..order.size {
    forecast.add(order[next - 1])
    nearest =
      order[next..].find_min_by(target => forecast.start_of(target)) else panic("a sector is left")
    order.swap(next, next + nearest)
  }

  order
}
