// The rule that brings a chain's error to zero.

import ./chain { Chain, choose }

// Returns the push that removes an error in position and motion, without ringing.
pub fn correction(error: Chain, pace: F64) -> F64 {
  critically_damped(error.terms[..error.order], pace)
}

// Returns the change to the last of these terms that puts all their poles at 1 - pace.
fn critically_damped(terms: [F64], pace: F64) -> F64 {
  var change = 0.0
  for k, term in terms { change = (change - choose[terms.size][k] * term) * pace }
  change
}
