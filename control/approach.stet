// Makes a move that has interrupted another stop at its target.
//
// A path stops well if it starts from rest, with the process on it. After an interruption, it may
// have motion that a new load won't let the actuator take away, or the process may be far from it.
// So the process itself is watched. If it's in danger of passing the target, it's steered there
// directly, and the path is left out. The shares here were found by simulation.

import ./actuator { Actuator }
import ./braking { excess_speed, last_motion_term, least_push }
import ./chain { Chain }
import ./feedback { Budget }

// A process has arrived once no term of its error takes this share of the spare push to correct.
const arrived_share = 0.02

// Motion that takes less than this share is left to the path, and can't go far past the target.
const gentle_share = 0.125

// Braking this many times as hard as a steady stop would leaves room for lag and a weak input.
const braking_margin = 4.0

// A stop that needs this share of the brakes can't be left to a path any longer.
const late_share = 0.65

// If a process gets this many times as far as it can be corrected from at full pace, the rounding
// of its readings can make it run away.
const farthest_fling = 1e13

pub type Approach {
  // Whether the target or the command's limits have changed during a move, and the process hasn't
  // yet arrived.
  pub readonly is_interruption: Bool = false,

  // Whether the limits are among what has changed. The path may then have motion that was planned
  // for the old ones, and that the new ones would take far too long to undo.
  has_new_limits: Bool = false,
  target: Target = Target {},
  doubt: Doubt = Doubt {},

  // The side of the target from which the process is being steered, or 0 if it's following its
  // path.
  side: F64 = 0.0,
}

pub fn Approach.new() -> Approach { Approach {} }

pub fn Approach.start_at(edit self, reading: F64) { @target.position = reading }

// A move that was begun with other limits is in the same danger as one begun for another target.
pub fn Approach.note_new_limits(edit self, estimate: Chain, pace: F64, actuator: Actuator) {
  // A process that's at its target is left alone, or noise in its motion would set off the brakes.
  if @is_under_way(estimate, pace, actuator) { @is_interruption = true }
  @has_new_limits = true
}

// Whether the process is more than a gentle correction from the latest target.
pub fn Approach.is_under_way(self, estimate: Chain, pace: F64, actuator: Actuator) -> Bool {
  var error = estimate
  error.terms[0] -= @target.position
  not is_within(error, 0, 0, pace, gentle_share * actuator.spare(estimate.push()).push)
}

// Returns the push that the process needs, or none if it can follow its path.
pub fn Approach.steer(
  edit self,
  estimate: Chain,
  target: F64,
  pace: F64,
  actuator: Actuator,
) -> F64? {
  disturbance = estimate.push()
  spare = actuator.spare(disturbance)
  var error = estimate
  error.terms[0] -= @target.position
  error.terms[error.order] += actuator.command
  has_arrived = is_within(error, 0, error.order - 1, pace, arrived_share * spare.push)
  @is_interruption = not has_arrived and (@is_interruption or target != @target.position)
  @has_new_limits = @has_new_limits and @is_interruption
  @target.follow(target, pace)
  @doubt.follow(disturbance, error.push(), pace, has_arrived)

  // From here on, the error is mirrored so that the process is above the target.
  error.terms[0] = estimate.terms[0] - target
  side = error.terms[0].sign()
  if not @is_interruption or side != @side { @side = 0.0 }
  if not @is_interruption { return none }
  for k in 0..=error.order { error.terms[k] *= side }

  brakes = Budget { ..spare, push: actuator.room(side, disturbance - side * @doubt.size(side)) }

  // A target that keeps moving runs into the process whenever it turns, which is no cause to brake.
  is_closing_fast = not @target.is_moving
    and (is_too_fast(error, pace, spare, brakes) or @is_braking_late(error, pace, spare, brakes))
  if is_closing_fast or is_gathering_speed(error, pace, brakes) { @side = side }

  // A push away from the target only has to be cut off, and then the path can take over again.
  pull = actuator.room(-side, disturbance)
  if @side == 0.0 and not @is_driven_away(error, pace, spare, pull) { return none }

  budget = Budget { ..spare, push: min(spare.push, brakes.push) }
  push = direct_push(error, pace, budget, most: actuator.room(side, disturbance))

  // Above order 4, a correction's terms can add up to more than lopsided limits can take back.
  is_capped = @has_new_limits and error.order > 4
  side * if is_capped { max(push, -2.0 * brakes.push) } else { push }
}

// Whether none of these terms of an error takes more than this push to correct.
fn is_within(error: Chain, first: Int, last: Int, pace: F64, push: F64) -> Bool {
  require 0 <= first, last <= error.order

  for k in first..=last {
    if error.terms[k].abs() * pace.powi(error.order - k) > push { return false }
  }

  true
}

// Whether the process is too fast for an approach that's a little brisker than a path's own.
fn is_too_fast(error: Chain, top_pace: F64, spare: Budget, brakes: Budget) -> Bool {
  last = last_motion_term(error.order)
  if is_within(error, 1, last, top_pace, gentle_share * spare.push) { return false }
  budget = Budget { ..brakes, push: F64(last) * brakes.push }
  excess_speed(error, feedback.affordable_pace(error, 1.25 * top_pace, budget)) > 0.0
}

// Whether the process is being pushed toward the target much harder than it could be braked. At
// order 2, that's harmless until it's about to turn round. At order 1, no speed builds up.
fn is_gathering_speed(error: Chain, top_pace: F64, brakes: Budget) -> Bool {
  is_pushed_hard = -error.push() > 1.5 * brakes.push
  match error.order {
    1 => false
    2 => is_pushed_hard and error.terms[1] + 0.5 * error.push() / top_pace < 0.0
    else => is_pushed_hard
  }
}

// Whether new limits have left the process needing most of its brakes. Above order 2, that can
// come before it's too fast.
fn Approach.is_braking_late(
  self,
  error: Chain,
  top_pace: F64,
  spare: Budget,
  brakes: Budget,
) -> Bool {
  @has_new_limits
    and error.order > 2
    and @side == 0.0
    and needed_brakes(error, top_pace, feedback.correction_pace(error, top_pace, spare))
      > late_share * brakes.push
}

// Whether the process is being pushed away from the target harder than new limits can pull it back,
// and harder than a stop calls for. Above order 3, cutting that push short can fling the process.
fn Approach.is_driven_away(self, error: Chain, top_pace: F64, spare: Budget, pull: F64) -> Bool {
  if not (@has_new_limits and 2 <= error.order <= 3 and error.push() > pull) { return false }
  pace = feedback.correction_pace(error, top_pace, spare)
  error.push() > braking_margin * needed_brakes(error, top_pace, pace)
}

// The least steady push that keeps the process from passing the target, or 0 if a correction at
// this pace will.
fn needed_brakes(error: Chain, top_pace: F64, pace: F64) -> F64 {
  if excess_speed(error, pace) == 0.0 { return 0.0 }
  least_push(error, soonest: 0.5 / top_pace, latest: 16.0 / pace)
}

// The usual correction, with more braking if that alone might pass the target. The actuator can
// brake with `most`.
fn direct_push(error: Chain, top_pace: F64, budget: Budget, most: F64) -> F64 {
  // With no path to follow, the higher orders can afford more than a correction usually gets.
  push = budget.push * F64(error.order + 2) / 4.0
  pace = feedback.correction_pace(error, top_pace, Budget { ..budget, push })
  correction = feedback.critically_damped(error.terms[..error.order], pace)
  excess = excess_speed(error, pace)
  if excess == 0.0 { return correction }

  // Above order 2, braking flings the process far back, so it's only done if it will work and the
  // process can be brought back.
  least = needed_brakes(error, top_pace, pace)
  is_too_far = (top_pace / pace).powi(error.order) > farthest_fling
  if error.order > 2 and (least >= most or is_too_far) { return correction }

  // The braking fades in, or the command would chatter.
  correction + min(2.0 * excess, 1.0) * max(braking_margin * least - correction, 0.0)
}

// `age` is the time since it last changed, in the response's time constants.
data Target { position: F64 = 0.0, age: F64 = 1.0, is_moving: Bool = false }

fn Target.follow(edit self, position: F64, pace: F64) {
  is_new = position != @position
  @is_moving = @age < 1.0 and (is_new or @is_moving)
  @age = if is_new { 0.0 } else { min(@age + pace, 1.0) }
  @position = position
}

// A weak input makes a push look like a load that opposes it, so the brakes look stronger than they
// are. At half strength, that false load is as large as the push. But it's no larger than the range
// that the estimate has covered since the process was last at rest, which is 0 at the exact
// strength.
data Doubt { lowest: F64 = 0.0, highest: F64 = 0.0, recent_push: F64 = 0.0 }

fn Doubt.follow(edit self, disturbance: F64, push: F64, pace: F64, is_at_rest: Bool) {
  @lowest = if is_at_rest { disturbance } else { min(@lowest, disturbance) }
  @highest = if is_at_rest { disturbance } else { max(@highest, disturbance) }

  // The push is smoothed, since a command that set its own budget would chatter.
  @recent_push += pace * (push - @recent_push)
}

// How much of the room for braking toward this side may not be real.
fn Doubt.size(self, side: F64) -> F64 { min(max(-side * @recent_push, 0.0), @highest - @lowest) }
