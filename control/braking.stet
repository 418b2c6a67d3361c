// What it takes to keep a chain from passing 0. Each chain here starts above it.

import ./chain { Chain, Order }

// The last term that says how a process is moving. At order 1, that's the push itself.
pub fn last_motion_term(order: Order) -> Order { max(order - 1, 1) }

// How much too fast a chain is for a critically damped approach at this pace, as a share of its
// distance. That approach is a decay times a polynomial in time. The result is 0 if none of the
// polynomial's coefficients is negative, and then the chain can't pass 0.
pub fn excess_speed(chain: Chain, pace: F64) -> F64 {
  var terms = chain.terms, distance = terms[0], excess = 0.0
  for left in reverse 0..last_motion_term(chain.order) {
    for k in 0..=left { terms[k] = pace * terms[k] + terms[k + 1] }
    distance *= pace
    if -terms[0] > excess * distance { excess = -terms[0] / distance }
  }

  excess
}

// The least steady push that keeps a chain above 0, from `soonest` to `latest` samples after the
// push first reaches its position.
pub fn least_push(chain: Chain, soonest: F64, latest: F64) -> F64 {
  tries = 64
  ratio = (latest / soonest).pow(1.0 / F64(tries))
  var time = soonest, least = 0.0
  for _ in 0..tries {
    // Where it would coast to by then, divided by how far a push of 1 would move it.
    var coast = 0.0
    for k in 0..chain.order {
      coast = (coast + chain.terms[k]) * F64(k + 1) / (time + F64(chain.order - 1 - k))
    }

    least = max(least, -coast)
    time *= ratio
  }

  least
}
