// The rule that brings a chain's error to zero.

import ./chain { Chain, choose }

// What a motion may ask of the actuator: a push, and a change to that push in each sample.
pub data Budget { push: F64, step: F64 }

// Returns the push that removes an error in position and motion, without ringing.
pub fn correction(error: Chain, top_pace: F64, budget: Budget) -> F64 {
  critically_damped(error.terms[..error.order], affordable_pace(error, top_pace, budget))
}

// Returns the fastest pace at which no term of an error asks for more than the budget. At a fixed
// pace, a large error builds up more speed than a limited actuator can take away in time, and the
// process may then swing further on every pass.
pub fn affordable_pace(error: Chain, top_pace: F64, budget: Budget) -> F64 {
  var pace = top_pace
  for k in 0..=error.order {
    size = choose[error.order][k] * error.terms[k].abs()
    integrations = error.order - k
    pace = slowed_to_fit(pace, size, integrations + 1, budget.step)

    // At order 1, the process stops as soon as the push does, so it can run flat out.
    if error.order > 1 and integrations > 0 {
      pace = slowed_to_fit(pace, size, integrations, budget.push)
    }
  }

  pace
}

fn slowed_to_fit(pace: F64, size: F64, power: Int, limit: F64) -> F64 {
  if size * pace.powi(power) <= limit { pace } else { (limit / size).pow(1.0 / F64(power)) }
}

// Returns the change to the last of these terms that puts all their poles at 1 - pace.
pub fn critically_damped(terms: [F64], pace: F64) -> F64 {
  var change = 0.0
  for k, term in terms { change = (change - choose[terms.size][k] * term) * pace }
  change
}
