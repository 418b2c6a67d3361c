// Keeps the process itself to its speed limits, whatever push is wanted for it.
//
// A path keeps to them too, but a process can be far from its path, or be steered without one.
// slowing.stet eases a process into limits that have changed.

import ./actuator { Actuator }
import ./chain { Chain, Order }
import ./drift { Drift }
import ./feedback { Budget, critically_damped, slowed_to_fit }
import ./observer { Gains }
import ./speed { SpeedLimits, between, pace_to_limit }

// How much of the spare push, and of the rate limit, each term of an approach to a speed limit may
// ask for, by order. They were found by simulation. With more, the actuator can fall behind and the
// process go over its limit. With less, more stops are given up for fear of the swing back.
const push_shares = [0.0, 0.0, 1.6, 1.6, 1.25, 1.0, 0.8]
const step_shares = [0.0, 0.0, 1.0, 0.5, 0.25, 0.15, 0.1]

// A path may count on more push than is left, but a speed limit can't. This share of the command's
// range only keeps the pace above 0 under an overload.
const least_room_share = 1e-4

pub type Governor { pub readonly limits: SpeedLimits, drift: Drift }

pub fn Governor.new(order: Order, limits: SpeedLimits) -> Governor {
  Governor { limits, drift: Drift(order) }
}

// Takes what the observer made of a reading.
pub fn Governor.watch(edit self, gains: Gains, pace: F64, surprise: F64) {
  if @limits.has_any() { @drift.watch(gains, pace, surprise) }
}

pub fn Governor.set_limits(edit self, limits: SpeedLimits) {
  claim identical(@limits, limits)

  @limits = limits

  // With no limits the drift isn't kept up to date, so it starts afresh.
  if not limits.has_any() { @drift = Drift(@drift.lag.order) }
}

// Returns the push that's nearest to the wanted one, and won't take the process over a limit.
pub fn Governor.limit(self, wanted: F64, estimate: Chain, pace: F64, actuator: Actuator) -> F64 {
  // A push that has overflowed is left for the controller to notice and report.
  if not (@limits.has_any() and wanted.is_finite()) { return wanted }

  process = estimate.minus(@drift.lag)
  low = @drift.lag.push() - most_push(process, -1.0, @limits, pace, actuator)
  high = @drift.lag.push() + most_push(process, 1.0, @limits, pace, actuator)
  between(wanted, low, high)
}

// The least push up (1) or down (-1) that won't turn the process back from going that way. A higher
// `least_pace` lets it brake harder.
pub fn Governor.least_onward_push(
  self,
  way: F64,
  estimate: Chain,
  pace: F64,
  actuator: Actuator,
  least_pace: F64,
) -> F64 {
  still = SpeedLimits { up: 0.0, down: 0.0 }
  brakes = most_push(estimate.minus(@drift.lag), -way, still, pace, actuator, least_pace)
  way * @drift.lag.push() - brakes
}

// The hardest that a process may be pushed up (1) or down (-1).
fn most_push(
  process: Chain,
  way: F64,
  limits: SpeedLimits,
  response_pace: F64,
  actuator: Actuator,
  least_pace: F64 = 0.0,
) -> F64 {
  // At order 1, the push is the speed.
  order = process.order
  if order == 1 or not limits.toward(way).is_finite() { return limits.toward(way) }

  // The latest push is left out, since a command that set its own pace would chatter.
  var excess = limits.excess(process, way)
  excess[order - 1] = 0.0
  room = actuator.spare(process.push(), least_room_share)
  budget = Budget { push: push_shares[order] * room.push, step: step_shares[order] * room.step }

  // This is as stiff as the usual correction, so it can stand as rough a strength.
  top_pace = min(response_pace * F64(order) / F64(order - 1), 1.0)
  pace = max(pace_to_limit(excess[..order], top_pace, budget), least_pace)

  // The last term is measured against what a critically damped approach would have it be. Only the
  // rate limit says how quickly that gap may close, so a distant limit leaves the push alone.
  last = order - 2
  gap = critically_damped(excess[..last], pace) - excess[last]
  closing_pace = max(pace, slowed_to_fit(top_pace, gap.abs(), 2, budget.step))
  critically_damped(excess[1..last + 1], pace) + closing_pace * gap
}
