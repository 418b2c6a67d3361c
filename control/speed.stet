// Limits on how fast a chain may move, and what it takes to keep to them.
//
// A limit is kept by never pushing harder than a critically damped approach to it would. Such an
// approach can't overshoot, and it only gets in the way of a chain that's heading over the limit.

import ./chain { Chain, Terms, choose, max_order }
import ./feedback { Budget, slowed_to_fit }

// The most that a position may grow, and shrink, in a sample. Each is infinite if there's no limit.
pub data SpeedLimits { up: F64, down: F64 }

pub fn SpeedLimits.has_any(self) -> Bool { @up.is_finite() or @down.is_finite() }

// The limit for going up if `way` is positive, and otherwise for going down.
pub fn SpeedLimits.toward(self, way: F64) -> F64 {
  if way > 0.0 { @up } else { @down }
}

// How far over its limit a chain's speed is, going up (1) or down (-1), and then each of that
// speed's changes. There are as many of these terms as the chain's order.
pub fn SpeedLimits.excess(self, chain: Chain, way: F64) -> Terms {
  var excess: Terms = [0.0; max_order + 1]
  for k in 0..chain.order { excess[k] = way * chain.terms[k + 1] }
  excess[0] -= @toward(way)
  excess
}

// The fastest pace at which no term of an excess asks for more than the budget. The last term is
// the push itself.
pub fn pace_to_limit(excess: [F64], top_pace: F64, budget: Budget) -> F64 {
  require 1 <= excess.size <= max_order

  var pace = top_pace
  for k, term in excess {
    size = choose[excess.size - 1][k] * term.abs()
    integrations = excess.size - 1 - k
    if integrations > 0 { pace = slowed_to_fit(pace, size, integrations, budget.push) }
    pace = slowed_to_fit(pace, size, integrations + 1, budget.step)
  }

  pace
}

// The nearest to `wanted` that both limits allow. They're approached at different paces, so after a
// jolt they can disagree, and then they split the difference.
pub fn between(wanted: F64, low: F64, high: F64) -> F64 {
  if low <= high { min(max(wanted, low), high) } else { (low + high) / 2.0 }
}
