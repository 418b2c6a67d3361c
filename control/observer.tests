import random
import ../tests/helpers/process { Process }

test "commands alone never look like a disturbance" (seed: u32) {
  order = each(1..=6)
  var rng = random.new(seed), process = Process(order, gain: 1.0, period: 1.0)
  var observer = Observer(order, disturbance: 0.0)
  for _ in 0..40 {
    command = rng.normal()
    process.run(command)
    observer.observe(Gains(order, 0.3), command, process.output())
    expect observer.disturbance().is_near(0.0, 1e-9)
  }
}

test "at full pace, a load is found exactly in one sample for each unknown" {
  order = each(1..=6)
  var process = Process { gain: 1.0, period: 1.0, state: List.filled(order, 3.0), load: 0.7 }
  var observer = Observer(order, disturbance: 0.0)
  for _ in 0..=order {
    process.run(0.2)
    observer.observe(Gains(order, 1.0), 0.2, process.output())
  }

  expect observer.disturbance().is_near(0.7, 1e-8)
}

test "the error in the estimate has all its poles at 1 - pace" {
  order = each(1..=6)
  pace = each(0.2, 0.7)
  var process = Process { ..Process(order, gain: 1.0, period: 1.0), load: 1.0 }
  var observer = Observer(order, disturbance: 0.0), errors = List<F64>()
  for _ in 0..12 {
    process.run(0.0)
    observer.observe(Gains(order, pace), 0.0, process.output())
    errors.push(observer.disturbance() - 1.0)
  }

  // Each pass cancels one such pole.
  for _ in 0..=order {
    errors = List.filled_by(errors.size - 1, i => errors[i + 1] - (1.0 - pace) * errors[i])
  }

  expect errors.all(error => error.is_near(0.0, 1e-10))
}
