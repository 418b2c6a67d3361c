// How the tests judge a run.

pub fn highest(numbers: [F64]) -> F64 { numbers.max() else panic("no samples") }

pub fn lowest(numbers: [F64]) -> F64 { numbers.min() else panic("no samples") }

// How much each number differs from the one before.
pub fn steps(numbers: [F64]) -> List<F64> {
  List.filled_by(numbers.size - 1, i => numbers[i + 1] - numbers[i])
}

// The most that the command changed in a sample.
pub fn largest_step(commands: [F64]) -> F64 { highest(steps(commands).map(step => step.abs())) }

// How often the command chattered: it turned round between two steps of about `least` or more.
pub fn reversals(commands: [F64], least: F64) -> Int {
  changes = steps(commands)
  var count = 0
  for i in 1..changes.size {
    if changes[i - 1] * changes[i] < -least * least { count += 1 }
  }

  count
}

// Calls `run_sample` up to `within` times. Returns true as soon as it has said that the process is
// calm for `stay` samples in a row.
pub fn stays_calm<E>(stay: Int, within: Int, run_sample: fn() -> Bool fails E) -> Bool fails E {
  var calm = 0
  for _ in 0..within {
    calm = if run_sample() { calm + 1 } else { 0 }
    if calm == stay { return true }
  }

  false
}

// How far an interrupted move may pass its target, as NOTES.md has it. `longest` is its farthest
// distance from the target. The estimate trails a rough strength, which can cost a little of a
// usual move.
pub fn allowed_overshoot(longest: F64, usual: F64) -> F64 { 0.01 * longest + 0.2 * usual }
