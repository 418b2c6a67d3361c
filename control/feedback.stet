// The rule that brings a chain's error to zero.

import ./chain { Chain, choose, max_order }

// What a motion may ask of the actuator: a push, and a change to that push in each sample.
pub data Budget { push: F64, step: F64 }

// How much of the rate limit each term of a correction may ask for. The terms add up, and a weak
// input does less than it's asked to, so with more the command can fall behind and keep the process
// swinging. It was found by simulation, where a third was sometimes too much.
const correction_step_share = 0.25

// Returns the push that removes an error in position and motion, without ringing.
pub fn correction(error: Chain, top_pace: F64, budget: Budget) -> F64 {
  critically_damped(error.terms[..error.order], correction_pace(error, top_pace, budget))
}

pub fn correction_pace(error: Chain, top_pace: F64, budget: Budget) -> F64 {
  affordable_pace(error, top_pace, budget, correction_step_share)
}

// Returns the fastest pace at which no term of an error asks for more than the budget. At a fixed
// pace, a large error builds up more speed than a limited actuator can take away in time, and the
// process may then swing further on every pass.
pub fn affordable_pace(error: Chain, top_pace: F64, budget: Budget, step_share: F64 = 1.0) -> F64 {
  var pace = top_pace
  for k in 0..=error.order {
    size = choose[error.order][k] * error.terms[k].abs()
    integrations = error.order - k

    // At order 1, the process stops as soon as the push does, so it can run flat out. The last term
    // gets the whole step too: it includes the latest command, which chatters if it sets the pace.
    if error.order == 1 or integrations == 0 {
      pace = slowed_to_fit(pace, size, integrations + 1, budget.step)
    } else {
      pace = slowed_to_fit(pace, size, integrations + 1, step_share * budget.step)
      pace = slowed_to_fit(pace, size, integrations, budget.push)
    }
  }

  pace
}

// The fastest pace, up to this one, at which `size * pace^power` is within the limit.
pub fn slowed_to_fit(pace: F64, size: F64, power: Int, limit: F64) -> F64 {
  if size * pace.powi(power) <= limit { pace } else { (limit / size).pow(1.0 / F64(power)) }
}

// Whether none of these terms of an error takes more than this push to correct.
pub fn is_within(error: Chain, first: Int, last: Int, pace: F64, push: F64) -> Bool {
  require 0 <= first, last <= error.order

  for k in first..=last {
    if error.terms[k].abs() * pace.powi(error.order - k) > push { return false }
  }

  true
}

// Returns the change to the last of these terms that puts all their poles at 1 - pace.
pub fn critically_damped(terms: [F64], pace: F64) -> F64 {
  require terms.size <= max_order + 1

  var change = 0.0
  for k, term in terms { change = (change - choose[terms.size][k] * term) * pace }
  change
}
