// Judges whether a process is in danger of passing its target, and chooses the push that stops it
// there. It looks at one sample, and remembers nothing. The shares here were found by simulation.

import ./actuator { Actuator }
import ./braking { excess_speed, last_motion_term, least_push }
import ./chain { Chain }
import ./feedback { Budget, is_within }

// Motion that takes less than this share of the spare push to correct is left to the path, and
// can't go far past the target.
pub const gentle_share = 0.125

// Braking this many times as hard as a steady stop would leaves room for lag and a weak input.
const braking_margin = 4.0

// A stop that needs this share of the brakes can't be left to a path any longer.
const late_share = 0.65

// If a process gets this many times as far as it can be corrected from at full pace, the rounding
// of its readings can make it run away.
const farthest_fling = 1e13

// Everything here is mirrored so that the process is above its target, and braking pushes it up.
pub type Stop {
  // Whether the process is really above its target (1) or below it (-1).
  pub readonly side: F64,
  error: Chain,
  top_pace: F64,
  spare: Budget,

  // The push that the actuator seems to have for braking, and the part that can be counted on.
  most_brakes: F64,
  brakes: F64,

  // The push that it has for pulling the process toward the target.
  pull: F64,
}

// `error` is measured from the target. `doubt` is how much of the brakes may not be real.
pub fn Stop.new(
  error: Chain,
  top_pace: F64,
  actuator: Actuator,
  disturbance: F64,
  doubt: F64,
) -> Stop {
  side = error.terms[0].sign()
  Stop {
    side,
    error: error.times(side),
    top_pace,
    spare: actuator.spare(disturbance),
    most_brakes: actuator.room(side, disturbance),
    brakes: actuator.room(side, disturbance - side * doubt),
    pull: actuator.room(-side, disturbance),
  }
}

// Whether the process is closing too fast for an approach that's a little brisker than a path's.
pub fn Stop.is_closing_fast(self) -> Bool {
  last = last_motion_term(@error.order)
  if is_within(@error, 1, last, @top_pace, gentle_share * @spare.push) { return false }
  budget = Budget { ..@spare, push: F64(last) * @brakes }
  excess_speed(@error, feedback.affordable_pace(@error, 1.25 * @top_pace, budget)) > 0.0
}

// Whether the process is being pushed toward the target much harder than it could be braked. At
// order 2, that's harmless until it's about to turn round. At order 1, no speed builds up.
pub fn Stop.is_gathering_speed(self) -> Bool {
  is_pushed_hard = -@error.push() > 1.5 * @brakes
  match @error.order {
    1 => false
    2 => is_pushed_hard and @error.terms[1] + 0.5 * @error.push() / @top_pace < 0.0
    else => is_pushed_hard
  }
}

// Whether the process already needs most of its brakes.
pub fn Stop.is_late(self) -> Bool { @needed_brakes(@usual_pace()) > late_share * @brakes }

// Whether the process is being pushed away from the target harder than it can be pulled back, and
// harder than a stop calls for.
pub fn Stop.is_driven_away(self) -> Bool {
  @error.push() > @pull and @error.push() > braking_margin * @needed_brakes(@usual_pace())
}

// The real push, which isn't mirrored, that steers the process straight to its target. If it's
// capped, it pulls toward the target at most twice as hard as it could brake.
pub fn Stop.push(self, is_capped: Bool) -> F64 {
  push = @mirrored_push()
  @side * if is_capped { max(push, -2.0 * @brakes) } else { push }
}

// The usual correction, with more braking if that alone might pass the target.
fn Stop.mirrored_push(self) -> F64 {
  // With no path to follow, the higher orders can afford more than a correction usually gets.
  order = @error.order
  budget = Budget { ..@spare, push: min(@spare.push, @brakes) * F64(order + 2) / 4.0 }
  pace = feedback.correction_pace(@error, @top_pace, budget)
  correction = feedback.critically_damped(@error.terms[..order], pace)
  excess = excess_speed(@error, pace)
  if excess == 0.0 { return correction }

  // Above order 2, braking flings the process far back, so it's only done if it will work and the
  // process can be brought back.
  least = @needed_brakes(pace)
  is_too_far = (@top_pace / pace).powi(order) > farthest_fling
  if order > 2 and (least >= @most_brakes or is_too_far) { return correction }

  // The braking fades in, or the command would chatter.
  correction + min(2.0 * excess, 1.0) * max(braking_margin * least - correction, 0.0)
}

fn Stop.usual_pace(self) -> F64 { feedback.correction_pace(@error, @top_pace, @spare) }

// The least steady push that keeps the process from passing the target, or 0 if a correction at
// this pace will.
fn Stop.needed_brakes(self, pace: F64) -> F64 {
  if excess_speed(@error, pace) == 0.0 { return 0.0 }
  least_push(@error, soonest: 0.5 / @top_pace, latest: 16.0 / pace)
}
