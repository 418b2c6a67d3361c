// Keeps the process itself to its speed limits, whatever push is wanted for it.
//
// A path keeps to them too, but a process can be far from its path, or be steered without one.

import ./actuator { Actuator }
import ./chain { Chain, Order }
import ./drift { Drift, common_part }
import ./feedback { Budget, critically_damped, slowed_to_fit }
import ./observer { Gains }
import ./speed { SpeedLimits, between, pace_to_limit }

// How much of the spare push, and of the rate limit, each term of an approach to a speed limit may
// ask for, by order. They were found by simulation. With more, the actuator can fall behind and the
// process go over its limit. With less, more stops are given up for fear of the swing back.
const push_shares = [0.0, 0.0, 1.6, 1.6, 1.25, 1.0, 0.8]
const step_shares = [0.0, 0.0, 1.0, 0.5, 0.25, 0.15, 0.1]

// A path may count on more push than is left, but a speed limit can't. This share of the command's
// range only keeps the pace above 0 under an overload.
const least_room_share = 1e-4

pub type Governor {
  pub readonly limits: SpeedLimits,

  // Whether the latest push had to be cut back.
  pub readonly is_holding: Bool = false,
  drift: Drift,

  // How far past what the limits allow the push may be, so that a lower limit doesn't make it jump.
  leeway: F64 = 0.0,

  // Whether a limit has been lowered in this move, so that slowing might turn the process back.
  was_lowered: Bool = false,

  // The direction in which that move is being kept going, or 0.
  onward: F64 = 0.0,
}

pub fn Governor.new(order: Order, limits: SpeedLimits) -> Governor {
  Governor { limits, drift: Drift(order) }
}

// Takes what the observer made of a reading.
pub fn Governor.watch(edit self, gains: Gains, pace: F64, surprise: F64) {
  if @limits.has_any() { @drift.watch(gains, pace, surprise) }
}

pub fn Governor.set_limits(
  edit self,
  limits: SpeedLimits,
  estimate: Chain,
  pace: F64,
  actuator: Actuator,
) {
  claim identical(@limits, limits)

  // With no limits it isn't kept up to date, so it starts afresh.
  if not limits.has_any() {
    self = Governor(estimate.order, limits)
    return
  }

  push = actuator.command + estimate.push()
  before = @allowed(push, estimate, pace, actuator)
  @limits = limits
  @leeway += before - @allowed(push, estimate, pace, actuator)
}

pub fn Governor.note_lower_limit(edit self) { @was_lowered = true }

// Returns the push that's nearest to the wanted one, and won't take the process over a limit.
// `is_slowing` says that the wanted push is already bringing the process down to its limit.
pub fn Governor.limit(
  edit self,
  wanted: F64,
  estimate: Chain,
  pace: F64,
  actuator: Actuator,
  is_slowing: Bool = false,
) -> F64 {
  if not @limits.has_any() { return wanted }
  push = @allowed(wanted, estimate, pace, actuator)

  // Leeway that isn't needed is gone for good. The rest fades, unless a path is using it to slow.
  @leeway = common_part(if is_slowing { @leeway } else { (1.0 - pace) * @leeway }, wanted - push)
  @is_holding = @leeway != wanted - push
  if @is_holding { push + @leeway } else { wanted }
}

// Returns the push that's nearest to the wanted one, and won't turn back a move whose limit has
// been lowered. It's as if the limit for the way back were 0.
pub fn Governor.keep_onward(
  edit self,
  wanted: F64,
  path: Chain,
  target: F64,
  estimate: Chain,
  pace: F64,
  actuator: Actuator,
) -> F64 {
  if not @was_lowered { return wanted }

  // A path that's still heading away from its target has to turn round first.
  gap = target - path.terms[0]
  way = gap.sign()
  speed = max(way * path.speed(), 0.0)
  @onward = if speed > 0.0 or @onward == way { way } else { 0.0 }

  // This mustn't get in the way of stopping at the target, so it fades out as that nears.
  stopping_pace = F64(path.order + 1) * speed / gap.abs()
  @was_lowered = stopping_pace < pace
  if not @was_lowered { @onward = 0.0 }
  if @onward == 0.0 or not wanted.is_finite() { return wanted }

  still = SpeedLimits { up: 0.0, down: 0.0 }
  brakes = most_push(estimate.minus(@drift.lag), -way, still, pace, actuator, stopping_pace)
  way * max(way * wanted, way * @drift.lag.push() - brakes)
}

fn Governor.allowed(self, wanted: F64, estimate: Chain, pace: F64, actuator: Actuator) -> F64 {
  // A push that has overflowed is left for the controller to notice and report.
  if not wanted.is_finite() { return wanted }

  process = estimate.minus(@drift.lag)
  low = @drift.lag.push() - most_push(process, -1.0, @limits, pace, actuator)
  high = @drift.lag.push() + most_push(process, 1.0, @limits, pace, actuator)
  between(wanted, low, high)
}

// The hardest that a process may be pushed up (1) or down (-1).
fn most_push(
  process: Chain,
  way: F64,
  limits: SpeedLimits,
  response_pace: F64,
  actuator: Actuator,
  least_pace: F64 = 0.0,
) -> F64 {
  // At order 1, the push is the speed.
  order = process.order
  if order == 1 or not limits.toward(way).is_finite() { return limits.toward(way) }

  // The latest push is left out, since a command that set its own pace would chatter.
  var excess = limits.excess(process, way)
  excess[order - 1] = 0.0
  room = actuator.spare(process.push(), least_room_share)
  budget = Budget { push: push_shares[order] * room.push, step: step_shares[order] * room.step }

  // This is as stiff as the usual correction, so it can stand as rough a strength.
  top_pace = min(response_pace * F64(order) / F64(order - 1), 1.0)
  pace = max(pace_to_limit(excess[..order], top_pace, budget), least_pace)

  // The last term is measured against what a critically damped approach would have it be. Only the
  // rate limit says how quickly that gap may close, so a distant limit leaves the push alone.
  last = order - 2
  gap = critically_damped(excess[..last], pace) - excess[last]
  closing_pace = max(pace, slowed_to_fit(top_pace, gap.abs(), 2, budget.step))
  critically_damped(excess[1..last + 1], pace) + closing_pace * gap
}
