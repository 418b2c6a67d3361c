// A process for the tests to control. It's integrated exactly, in seconds and real units, and
// shares no code with the package.

pub data Process {
  gain: F64,
  period: F64,

  // The output, and then each of its derivatives.
  state: List<F64>,

  // The hidden push, in the command's units.
  load: F64 = 0.0,
}

pub fn Process.new(order: Size, gain: F64, period: F64) -> Process {
  Process { gain, period, state: List.filled(order, 0.0) }
}

pub fn Process.output(self) -> F64 { @state[0] }

// Holds a command for one sample.
pub fn Process.run(edit self, command: F64) {
  order = @state.size
  for low in 0..order {
    var factor = 1.0
    for high in low + 1..=order {
      factor *= @period / F64(high - low)
      @state[low] += factor * if high < order { @state[high] } else { @gain * (command + @load) }
    }
  }
}
