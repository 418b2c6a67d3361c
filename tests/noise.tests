import adrc { Settings }
import ./helpers/machines { usual_settings }
import ./helpers/rig { Rig }

test "the noise is measured in the reading's units" {
  var rig = Rig(Settings { ..usual_settings(each(1..=3)), observer_speed: each(5.0, 15.0) })
  rig.noise = each(1e-4, 0.02)
  rig.run(target: 1.0, samples: 1000)
  expect rig.controller.noise().is_near(rig.noise, 0.15 * rig.noise)
}

test "the observer slows as noise grows, stops at its floor, and recovers afterward" {
  var rig = Rig(usual_settings(2))
  speeds = [0.001, 0.01, 0.03, 1.0, 0.001].map(noise => {
    rig.noise = noise
    rig.run(target: 0.0, samples: 2000)
    rig.controller.observer_speed
  })

  expect speeds[0] == 15.0
  expect 15.0 > speeds[1] > speeds[2] > 4.0
  expect speeds[3] == 4.0
  expect speeds[4] == 15.0
}

test "the observer slows just enough to hold the jitter at its share of the command's range" {
  share = each(0.005, 0.01)
  var rig =
    Rig(Settings { ..usual_settings(each(1..=3)), jitter_share: share, min_observer_speed: 1.0 })
  rig.noise = 0.02
  rig.run(target: 0.0, samples: 1000)
  var squares = 0.0
  for _ in 0..10_000 {
    rig.step(target: 0.0)
    squares += rig.controller.disturbance().powi(2)
  }

  expect (squares / 10_000.0).sqrt().is_near(2.0 * share, 0.2 * share)
}

test "load changes and target changes aren't taken for noise" {
  var rig = Rig(usual_settings(each(1, 2)), strength_ratio: each(0.5, 1.0, 2.0))
  for sample in 0..2000 {
    rig.process.load = if sample % 400 < 200 { 0.0 } else { 0.6 }
    rig.step(target: if sample % 700 < 350 { 3.0 } else { -3.0 })
    expect rig.controller.observer_speed == 15.0
  }
}

test "a vibration that's too fast to cancel counts as noise" {
  var rig = Rig(usual_settings(2))
  for sample in 0..1000 {
    reading = rig.process.output() + 0.03 * F64(sample).sin()
    rig.process.run(rig.controller.update(0.0, reading))
  }

  expect rig.controller.observer_speed < 10.0
}

test "a load is canceled under noise" {
  var rig = Rig(usual_settings(each(1, 2)))
  rig.noise = 0.03
  rig.process.load = 0.5
  outputs = rig.run(target: 1.0, samples: 3000)
  expect outputs[1000..].all(output => output.is_near(1.0, 0.05))
}
