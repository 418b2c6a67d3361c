// An extended state observer. It predicts each reading from the commands, and puts the difference
// down to a hidden push.

import ./chain { Chain, Order, Terms, choose, max_order }

pub type Observer { pub readonly estimate: Chain }

// Starts with a process that's at rest at 0.
pub fn Observer.new(order: Order, disturbance: F64) -> Observer {
  Observer { estimate: Chain(order, push: disturbance) }
}

// Moves the starting point to the first reading, so that it doesn't look like a jump.
pub fn Observer.start_at(edit self, reading: F64) { @estimate.terms[0] = reading }

pub fn Observer.disturbance(self) -> F64 { @estimate.push() }

// Takes the command that was held during the last sample, and the reading that it led to. Returns
// the surprise, which is how far the reading was from the prediction.
pub fn Observer.observe(edit self, gains: Gains, command: F64, reading: F64) -> ignorable F64 {
  order = @estimate.order
  @estimate.advance(command)

  var surprise = reading
  for k in 0..order { surprise -= reading_weights[order][k] * @estimate.terms[k] }
  for k in 0..=order { @estimate.terms[k] += gains.shares[k] * surprise }
  surprise
}

// How much of a surprise is added to each term of the estimate.
pub type Gains { shares: Terms }

// Puts all the poles of the observer's error at 1 - pace. Matching the error's characteristic
// polynomial with (z - 1 + pace)^(order + 1) gives a triangular system, solved here from its end.
pub fn Gains.new(order: Order, pace: F64) -> Gains {
  weights = reading_weights[order]
  var shares: Terms = [0.0; max_order + 1]
  for k in reverse 0..=order {
    var share = choose[order + 1][k + 1] * pace.powi(k + 1)
    for j in 1..=order - k { share -= (weights[j] + weights[j - 1]) * shares[k + j] }
    shares[k] = share
  }

  Gains { shares }
}

// A real process keeps moving between samples, while a chain moves in steps. If each command is
// held for a whole sample, the real reading is exactly this mix of the chain's terms.
const reading_weights = all_reading_weights()

// Term k of order n has the weight (n - k)! S(n, n - k) / n!, where S is a Stirling number of the
// second kind. For order 3, that's 1, 1 and 1/6.
fn all_reading_weights() -> [Terms; max_order + 1] {
  var rows = [[0.0; max_order + 1]; max_order + 1]
  for n in 1..=max_order {
    rows[n][0] = 1.0
    for k in 1..n {
      rows[n][k] = (rows[n - 1][k - 1] + rows[n - 1][k]) * F64(n - k) / F64(n)
    }
  }

  rows
}
