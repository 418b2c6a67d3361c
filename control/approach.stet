// Makes a move that has interrupted another stop at its target.
//
// A path stops well if it starts from rest, with the process on it. After an interruption, it may
// have motion that a new load won't let the actuator take away, or the process may be far from it.
// So the process itself is watched. If it's in danger of passing the target, it's steered there
// directly, and the path is left out. This file tracks the interruption, and says which dangers
// count. stop.stet judges each of them, and chooses the push.

import ./actuator { Actuator }
import ./chain { Chain, Order }
import ./feedback { is_within }
import ./stop { Stop, gentle_share }

// A process has arrived once no term of its error takes this share of the spare push to correct.
// It was found by simulation.
const arrived_share = 0.02

// After new command limits, a path may have motion that was planned for the old ones, and that the
// new ones would take far too long to undo. These are the extra precautions against that.
data Precautions {
  // Cuts off a push that's driving the process away. Above order 3, that could fling it.
  cuts_off_push: Bool = false,

  // Takes over a stop that needs most of the brakes. Above order 2, that can come before the
  // process is closing fast.
  brakes_early: Bool = false,

  // Caps the pull toward the target. Above order 4, a correction's terms can add up to more than
  // lopsided limits can take back.
  caps_pull: Bool = false,
}

table precautions_after_new_limits(order: Order) -> Precautions {
  1     => Precautions {}
  2     => Precautions { cuts_off_push: true }
  3     => Precautions { cuts_off_push: true, brakes_early: true }
  4     => Precautions { brakes_early: true }
  5..=6 => Precautions { brakes_early: true, caps_pull: true }
}

pub type Approach {
  // Whether the target or the command's limits have changed during a move, and the process hasn't
  // yet arrived.
  pub readonly is_interruption: Bool = false,
  precautions: Precautions = Precautions {},
  target: Target = Target {},
  doubt: Doubt = Doubt {},

  // The side of the target from which the process is being steered, or 0 if it's following its
  // path.
  side: F64 = 0.0,
}

pub fn Approach.new() -> Approach { Approach {} }

pub fn Approach.start_at(edit self, reading: F64) { @target.position = reading }

// A move that was begun with other limits is in the same danger as one begun for another target.
pub fn Approach.note_new_limits(edit self, estimate: Chain, pace: F64, actuator: Actuator) {
  // A process that's at its target is left alone, or noise in its motion would set off the brakes.
  if @is_under_way(estimate, pace, actuator) { @is_interruption = true }

  // One that's near its target may still be moving, though, and be interrupted already or by the
  // next update's target. So these are always taken, and that update drops them if it isn't.
  @precautions = precautions_after_new_limits(estimate.order)
}

// Whether the process is more than a gentle correction from the latest target.
pub fn Approach.is_under_way(self, estimate: Chain, pace: F64, actuator: Actuator) -> Bool {
  error = error_from(@target.position, estimate, actuator)
  not is_within(error, 0, 0, pace, gentle_share * actuator.spare(estimate.push()).push)
}

// Takes this sample's target. A new one is an interruption, unless the process has arrived at the
// old one.
pub fn Approach.track(edit self, target: F64, estimate: Chain, pace: F64, actuator: Actuator) {
  error = error_from(@target.position, estimate, actuator)
  spare = actuator.spare(estimate.push())
  has_arrived = is_within(error, 0, error.order - 1, pace, arrived_share * spare.push)
  @is_interruption = not has_arrived and (@is_interruption or target != @target.position)
  if not @is_interruption {
    @precautions = Precautions {}
    @side = 0.0
  }

  @target.follow(target, pace)
  @doubt.follow(estimate.push(), error.push(), pace, has_arrived)
}

// Returns the push that the process needs to stop at the target that was just tracked, or none if
// it can follow its path.
pub fn Approach.steer(edit self, estimate: Chain, pace: F64, actuator: Actuator) -> F64? {
  if not @is_interruption { return none }
  error = error_from(@target.position, estimate, actuator)
  stop = Stop(error, pace, actuator, estimate.push(), @doubt.size(error.terms[0].sign()))

  // A process that has been in danger is steered until it arrives, or crosses the target.
  if stop.side != @side {
    @side = if @is_in_danger(stop) { stop.side } else { 0.0 }
  }

  // A push away from the target only has to be cut off, and then the path can take over again.
  is_steered = @side != 0.0 or (@precautions.cuts_off_push and stop.is_driven_away())
  if is_steered { stop.push(is_capped: @precautions.caps_pull) } else { none }
}

fn Approach.is_in_danger(self, stop: Stop) -> Bool {
  if stop.is_gathering_speed() { return true }

  // A target that keeps moving runs into the process whenever it turns, which is no cause to brake.
  if @target.is_moving { return false }
  stop.is_closing_fast() or (@precautions.brakes_early and stop.is_late())
}

// How far the process is from a target, how it's moving, and the whole push on it.
fn error_from(target: F64, estimate: Chain, actuator: Actuator) -> Chain {
  var error = estimate
  error.terms[0] -= target
  error.terms[error.order] += actuator.command
  error
}

// `age` is the time since it last changed, in the response's time constants.
data Target { position: F64 = 0.0, age: F64 = 1.0, is_moving: Bool = false }

fn Target.follow(edit self, position: F64, pace: F64) {
  is_new = position != @position
  @is_moving = @age < 1.0 and (is_new or @is_moving)
  @age = if is_new { 0.0 } else { min(@age + pace, 1.0) }
  @position = position
}

// A weak input makes a push look like a load that opposes it, so the brakes look stronger than they
// are. At half strength, that false load is as large as the push. But it's no larger than the range
// that the estimate has covered since the process was last at rest, which is 0 at the exact
// strength.
data Doubt { lowest: F64 = 0.0, highest: F64 = 0.0, recent_push: F64 = 0.0 }

fn Doubt.follow(edit self, disturbance: F64, push: F64, pace: F64, is_at_rest: Bool) {
  @lowest = if is_at_rest { disturbance } else { min(@lowest, disturbance) }
  @highest = if is_at_rest { disturbance } else { max(@highest, disturbance) }

  // The push is smoothed, since a command that set its own budget would chatter.
  @recent_push += pace * (push - @recent_push)
}

// How much of the room for braking toward this side may not be real.
fn Doubt.size(self, side: F64) -> F64 { min(max(-side * @recent_push, 0.0), @highest - @lowest) }
