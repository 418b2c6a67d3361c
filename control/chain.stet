// The state of a chain of integrators, which is all that the controller knows of a process.
//
// In this folder, time is counted in samples, and readings are scaled so that a command of 1 adds 1
// to the first integrator in each sample. So neither the sample period nor the input's strength
// appears, and a disturbance has the same units as a command.

// At higher orders, a load that the actuator could hold can easily make the process run away.
pub const max_order = 6

pub type Order = Int where 1 <= it <= max_order
pub type Terms = [F64; max_order + 1]

// The first term is a position, and each later one is how much the one before it changes in a
// sample. The term at `order` is the push that drives the rest, and those after it are unused.
pub data Chain { order: Order, terms: Terms = [0.0; max_order + 1] }

pub fn Chain.new(order: Order, push: F64 = 0.0) -> Chain {
  var chain = Chain { order }
  chain.terms[order] = push
  chain
}

pub fn Chain.push(self) -> F64 { @terms[@order] }

// What a sensor would read from a process in this state.
pub fn Chain.reading(self) -> F64 {
  var reading = 0.0
  for k in 0..@order { reading += reading_weights[@order][k] * @terms[k] }
  reading
}

// How much the reading will change in the next sample, if the chain is driven by its own push.
pub fn Chain.speed(self) -> F64 {
  var speed = 0.0
  for k in 0..@order { speed += reading_weights[@order][k] * @terms[k + 1] }
  speed
}

pub fn Chain.minus(self, other: Chain) -> Chain {
  var difference = self
  for k in 0..=@order { difference.terms[k] -= other.terms[k] }
  difference
}

pub fn Chain.times(self, factor: F64) -> Chain {
  var product = self
  for k in 0..=@order { product.terms[k] *= factor }
  product
}

// Moves one sample ahead, driven by a command as well as the chain's own push.
pub fn Chain.advance(edit self, command: F64) {
  for k in 0..@order { @terms[k] += @terms[k + 1] }
  @terms[@order - 1] += command
}

// A real process keeps moving between samples, while a chain moves in steps. If each command is
// held for a whole sample, the real reading is exactly this mix of the chain's terms.
pub const reading_weights = all_reading_weights()

// Term k of order n has the weight (n - k)! S(n, n - k) / n!, where S is a Stirling number of the
// second kind. For order 3, that's 1, 1 and 1/6.
fn all_reading_weights() -> [Terms; max_order + 1] {
  var rows = [[0.0; max_order + 1]; max_order + 1]
  for n in 1..=max_order {
    rows[n][0] = 1.0
    for k in 1..n {
      rows[n][k] = (rows[n - 1][k - 1] + rows[n - 1][k]) * F64(n - k) / F64(n)
    }
  }

  rows
}

// Pascal's triangle, so `choose[n][k]` is a binomial coefficient.
pub const choose = pascals_triangle()
const triangle_size = 2 * max_order + 1

fn pascals_triangle() -> [[F64; triangle_size]; triangle_size] {
  var rows = [[0.0; triangle_size]; triangle_size]
  for n in 0..triangle_size {
    rows[n][0] = 1.0
    for k in 1..=n { rows[n][k] = rows[n - 1][k - 1] + rows[n - 1][k] }
  }

  rows
}

// A pace is the share of an error that's removed in each sample. It stays between 0 and 1 however
// high the speed, so a long sample period can't make a filter unstable.
pub fn pace_of(radians_per_sample: F64) -> F64 { -(-radians_per_sample).expm1() }

// At a million samples a second, this overflows after 290,000 years.
pub fn next_sample(sample: Int) -> Int {
  sample.checked_add(1) else panic("there have been too many samples to count")
}
