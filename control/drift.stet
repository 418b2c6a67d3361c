// Measures how far the observer trails a load that's changing steadily, as an oven's losses do
// while it heats. A path doesn't mind, since a steady error only offsets the process. But a speed
// that's held by the estimate would be wrong for the whole of a move.

import ./chain { Chain, Order }
import ./observer { Gains, settling_time }

// A steady drift surprises the observer by the same amount in every sample. So does a sudden
// change, until it's found, and making up for that would race the process. So only the part of the
// surprise that has lasted for this many settling times counts.
const window = 2.0

pub type Drift {
  // The estimate minus the truth, in each term but the position.
  pub readonly lag: Chain,

  // The surprise, smoothed at the observer's pace.
  surprise: F64 = 0.0,

  // The part of it that lasted through the last window, and through this one so far.
  earlier: F64 = 0.0,
  lately: F64 = 0.0,

  // The time since this window began, in the observer's time constants.
  age: F64 = 0.0,

  // The part that lasted through both, smoothed so that the command doesn't jump.
  steady: F64 = 0.0,
}

pub fn Drift.new(order: Order) -> Drift { Drift { lag: Chain(order) } }

pub fn Drift.watch(edit self, gains: Gains, pace: F64, surprise: F64) {
  @surprise += pace * (surprise - @surprise)
  @lately = common_part(@lately, @surprise)
  @age += pace
  if @age >= window * settling_time(@lag.order) {
    @earlier = @lately
    @lately = @surprise
    @age = 0.0
  }

  @steady += pace * (common_part(@earlier, @lately) - @steady)

  // Each term really changes by the next one, plus its share of the surprise.
  for k in 0..@lag.order { @lag.terms[k + 1] = -gains.shares[k] * @steady }
}

// Whichever is nearer to 0, or 0 if their signs differ.
pub fn common_part(a: F64, b: F64) -> F64 { max(min(a, b), min(max(a, b), 0.0)) }
