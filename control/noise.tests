const top_speed = 0.05

// The gauge's variance, over the mean squared surprise of an observer that's 3 times as fast.
fn share_of_surprises(order: Order, frequency: F64, samples: Int) -> F64 {
  var gauge = NoiseGauge(order, disturbance: 0.0, top_speed)
  var fast = Observer(order, disturbance: 0.0), squares = 0.0
  for sample in 0..samples {
    reading = (frequency * F64(sample)).sin()
    gauge.measure(command: 0.0, reading)
    squares += fast.observe(Gains(order, pace_of(0.15)), command: 0.0, reading).powi(2)
  }

  gauge.deviation().powi(2) / (squares / F64(samples))
}

test "noise is what a 3 times faster observer can't follow, from the first samples on" {
  order = each(1..=6)
  share = share_of_surprises(order, frequency: each(0.05, 0.3), samples: each(5, 300))
  expect share.is_near(share_of_surprises(order, frequency: 2.0, samples: 100), 1e-9)
}

test "noise is forgotten by a factor of e in about 20 of the observer's time constants" {
  var gauge = NoiseGauge(each(1..=6), disturbance: 0.0, top_speed)
  for sample in 0..1000 {
    gauge.measure(0.0, reading: if sample == 500 { 1.0 } else { 0.0 })
  }

  before = gauge.deviation()
  for _ in 0..400 { gauge.measure(0.0, reading: 0.0) }
  expect (before / gauge.deviation()).powi(2).ln().is_near(1.0, 0.05)
}
