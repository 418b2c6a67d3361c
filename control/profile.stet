// Turns jumps in the target into a smooth path that the actuator can follow.

import ./chain { Chain, Order }
import ./feedback { Budget }

// A path uses about this much of what the actuator can spare. The rest is for correcting errors.
const budget_share = 0.5

pub type Profile {
  // Where the process should be, how it should be moving, and the push that keeps it on the path.
  pub readonly path: Chain,

  // The push that a long move is counting on, or 0 if there's no such move. It can't be taken back
  // midway, or the path would have too little left to stop with.
  promised_push: F64 = 0.0,
}

pub fn Profile.new(order: Order) -> Profile { Profile { path: Chain(order) } }

pub fn Profile.start_at(edit self, reading: F64) { @path.terms[0] = reading }

// Moves one sample toward the target. It steers by changing the push, so even that has no jumps.
pub fn Profile.advance(edit self, target: F64, top_pace: F64, spare: Budget) {
  order = @path.order
  var remaining = copy @path
  remaining.terms[0] -= target

  var pace = path_pace(remaining, top_pace, spare)
  @promised_push = if pace < top_pace { max(spare.push, @promised_push) } else { 0.0 }
  if @promised_push > spare.push {
    pace = path_pace(remaining, top_pace, Budget { ..spare, push: @promised_push })
  }

  @path.advance(command: 0.0)
  @path.terms[order] += feedback.critically_damped(remaining.terms[..order + 1], pace)
}

fn path_pace(remaining: Chain, top_pace: F64, spare: Budget) -> F64 {
  // As the push builds up gradually, it peaks at less than 1 / (order + 2) of its budget.
  push = spare.push * budget_share * F64(remaining.order + 2)
  feedback.affordable_pace(remaining, top_pace, Budget { push, step: spare.step * budget_share })
}
