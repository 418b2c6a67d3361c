// How the tests judge a run.

pub fn highest(numbers: [F64]) -> F64 { numbers.max() else panic("no samples") }

pub fn lowest(numbers: [F64]) -> F64 { numbers.min() else panic("no samples") }

// How much each number differs from the one before.
pub fn steps(numbers: [F64]) -> List<F64> {
  List.filled_by(numbers.size - 1, i => numbers[i + 1] - numbers[i])
}

// The most that the command changed in a sample.
pub fn largest_step(commands: [F64]) -> F64 { highest(steps(commands).map(step => step.abs())) }

// How often the command chattered: it turned round between two steps of about `least` or more.
pub fn reversals(commands: [F64], least: F64) -> Int {
  changes = steps(commands)
  var count = 0
  for i in 1..changes.size {
    if changes[i - 1] * changes[i] < -least * least { count += 1 }
  }

  count
}

// A wait of up to `within` samples, for the process to be calm for `stay` of them in a row.
pub data Calm { stay: Int, within: Int, waited: Int = 0, streak: Int = 0 }

pub fn Calm.has_lasted(self) -> Bool { @streak == @stay }

pub fn Calm.is_awaited(self) -> Bool { @waited < @within and not @has_lasted() }

pub fn Calm.note(edit self, is_calm: Bool) {
  @waited += 1
  @streak = if is_calm { @streak + 1 } else { 0 }
}

// How far an interrupted move may pass its target, as NOTES.md has it. `longest` is its farthest
// distance from the target. The estimate trails a rough strength, which can cost a little of a
// usual move.
pub fn allowed_overshoot(longest: F64, usual: F64) -> F64 { 0.01 * longest + 0.2 * usual }
