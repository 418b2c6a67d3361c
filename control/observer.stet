// An extended state observer. It predicts each reading from the commands, and puts the difference
// down to a hidden push.

import ./chain { Chain, Order, Terms, choose, max_order, reading_weights }

pub type Observer {
  pub readonly estimate: Chain,

  // Whether every command so far has balanced the push, and every reading has been the first.
  is_still: Bool = true,
}

// Starts with a process that's at rest at 0.
pub fn Observer.new(order: Order, disturbance: F64) -> Observer {
  Observer { estimate: Chain(order, push: disturbance) }
}

// Moves the starting point to the first reading, so that it doesn't look like a jump.
pub fn Observer.start_at(edit self, reading: F64) { @estimate.terms[0] = reading }

pub fn Observer.disturbance(self) -> F64 { @estimate.push() }

// Takes the command that was held during the last sample, and the reading that it led to. Returns
// the surprise, which is how far the reading was from the prediction.
pub fn Observer.observe(edit self, gains: Gains, command: F64, reading: F64) -> ignorable F64 {
  @is_still = @is_still and command == -@disturbance() and reading == @estimate.reading()

  // Adding a push and its opposite to a still position can round it, which would look like noise.
  if not @is_still { @estimate.advance(command) }
  surprise = reading - @estimate.reading()
  for k in 0..=@estimate.order { @estimate.terms[k] += gains.shares[k] * surprise }
  surprise
}

// An observer has found 99% of a step in the load after about this many time constants.
pub fn settling_time(order: Order) -> F64 { F64(2 * order + 5) }

// How much of a surprise is added to each term of the estimate.
pub type Gains { pub readonly shares: Terms }

// Puts all the poles of the observer's error at 1 - pace. Matching the error's characteristic
// polynomial with (z - 1 + pace)^(order + 1) gives a triangular system, solved here from its end.
pub fn Gains.new(order: Order, pace: F64) -> Gains {
  weights = reading_weights[order]
  var shares: Terms = [0.0; max_order + 1]
  for k in reverse 0..=order {
    var share = choose[order + 1][k + 1] * pace.powi(k + 1)
    for j in 1..=order - k { share -= (weights[j] + weights[j - 1]) * shares[k + j] }
    shares[k] = share
  }

  Gains { shares }
}
