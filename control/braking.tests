import random
import ./chain { max_order }
import ./feedback

// A chain at a distance of 1, whose other terms are drawn to suit a pace of 0.01.
fn drawn_chain(seed: u32, order: Order) -> Chain {
  var rng = random.new(seed), chain = Chain(order)
  chain.terms[0] = 1.0
  for k in 1..order { chain.terms[k] = rng.normal() * 0.01.powi(k) }
  chain
}

test "a chain has no excess speed only if its approach never passes 0" (seed: u32) {
  var chain = drawn_chain(seed, each(2..=max_order))
  is_slow_enough = excess_speed(chain, 0.02) == 0.0
  for _ in 0..1500 {
    chain.advance(feedback.critically_damped(chain.terms[..chain.order], 0.02))
    expect chain.terms[0] > 0.0 or not is_slow_enough
  }
}

test "at order 2, the excess starts where a pace's share of the distance is covered" {
  var chain = Chain(2)
  chain.terms[0] = 10.0
  chain.terms[1] = -0.99
  expect excess_speed(chain, 0.1) == 0.0
  chain.terms[1] = -1.5
  expect excess_speed(chain, 0.1).is_near(0.5, 1e-12)
}

fn lowest_point(take chain: Chain, push: F64) -> F64 {
  var lowest = chain.reading()
  for _ in 0..3000 {
    chain.advance(push)
    lowest = min(lowest, chain.reading())
  }

  lowest
}

test "a little more than the least push stops a chain, and a little less doesn't" (seed: u32) {
  var chain = drawn_chain(seed, each(2..=max_order))
  chain.terms[1] = -0.03
  least = least_push(chain, soonest: 10.0, latest: 3000.0)
  expect lowest_point(chain, 1.1 * least) > 0.0
  expect lowest_point(chain, 0.9 * least) < 0.0
}
