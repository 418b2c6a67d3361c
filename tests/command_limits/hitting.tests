// A command that's held back by its size limits or its rate limit.

import adrc { Settings }
import ../helpers/machines { gimbal, usual_settings, winch }
import ../helpers/measures { reversals }
import ../helpers/rig { Rig }

test "a command that's held back by its limits doesn't disturb the estimate" {
  var rig = Rig(Settings { ..usual_settings(each(1..=3)), max_command_rate: 0.2 })

  // This is more than the actuator can hold, so it ramps at its rate limit to its size limit.
  rig.process.load = each(-1.5, 1.5)
  rig.run(target: 0.0, samples: 200)
  for sample in 200..1000 {
    rig.step(target: 0.0)
    expect rig.controller.command().abs().is_near(min(F64(sample) * 0.002, 1.0), 0.01)
    expect rig.controller.disturbance().is_near(rig.process.load, 1e-6)
  }
}

test "a far target is reached under a tight rate limit, with no disturbance seen" {
  var rig = Rig(Settings { ..usual_settings(each(1..=4)), max_command_rate: 0.2 })
  for _ in 0..6000 {
    previous = rig.controller.command()
    rig.step(target: 30.0)
    expect (rig.controller.command() - previous).abs() <= 0.2 * 0.01
    expect rig.controller.disturbance().is_near(0.0, 1e-8)
  }

  expect rig.process.output().is_near(30.0, 1e-6)
}

test "a load that outruns the rate limit doesn't start a growing swing" {
  settings = Settings { ..usual_settings(each(1..=4)), max_command_rate: 0.2 }
  var rig = Rig(settings, strength_ratio: each(0.75, 1.0, 1.25))
  rig.process.load = 0.6
  rig.run(target: 0.0, samples: 12_000)
  expect rig.process.output().is_near(0.0, 1e-6)
}

test "a load that outruns the rate limit starts no growing swing at orders 5 and 6" {
  var rig =
    Rig(Settings { ..usual_settings(each(5, 6)), observer_speed: 6.0, max_command_rate: 1.0 })
  rig.process.load = 0.6
  rig.run(target: 0.0, samples: 25_000)
  expect rig.process.output().is_near(0.0, 1e-6)
}

test "a command that's catching a load under a tight rate limit doesn't chatter" {
  var rig = Rig(Settings { ..usual_settings(each(1..=4)), max_command_rate: each(0.2, 1.0) })
  rig.process.load = each(0.1, 0.3, 0.6)
  settings = rig.controller.settings
  least = 0.1 * settings.max_command_rate * settings.sample_period
  expect reversals(rig.commands_for(List.filled(3000, 0.0)), least) <= settings.order
}

test "after an overload, the process comes back without overshooting" {
  settings = Settings { ..usual_settings(each(1, 2)), max_command_rate: each(1.0, F64.infinity()) }
  var rig = Rig(settings, strength_ratio: each(0.5, 1.0, 2.0))
  rig.process.load = 1.5
  rig.run(target: 0.0, samples: 300)
  rig.process.load = 0.3
  expect rig.run(target: 0.0, samples: 4000).all(output => output > -0.01)
  expect rig.process.output().is_near(0.0, 1e-6)
}

test "a one-way actuator leaves the limit that it starts at" {
  var rig = Rig(Settings { ..usual_settings(each(1, 2)), min_command: 0.0 })
  for _ in 0..4000 {
    rig.process.load = -0.1 * rig.process.state[0] - 0.5 * (rig.process.state.get(1) else 0.0)
    rig.step(target: 8.0)
  }

  expect rig.process.output().is_near(8.0, 1e-6)
}

test "a winch that's half as strong as it's told stops swinging under a tight rate limit" {
  var rig = Rig(Settings { ..winch, max_command_rate: 100.0 }, strength_ratio: 0.5)
  rig.process.load = -343.35
  rig.run(target: 0.0, samples: 15_000)
  expect rig.run(target: 0.0, samples: 5000).all(height => height.is_near(0.0, 1e-6))
}

test "a gimbal that's half as strong as it's told stops swinging under a tight rate limit" {
  var rig = Rig(Settings { ..gimbal, max_command_rate: 1.0 }, strength_ratio: 0.5)
  rig.process.load = 0.2
  rig.run(target: 0.0, samples: 10_000)
  expect rig.run(target: 0.0, samples: 5000).all(angle => angle.is_near(0.0, 1e-6))
}

// This one swings without end if a correction's terms may each use a third of the rate limit.
test "a process that's twice as strong as it's told stops swinging, with a slow observer" {
  slow = Settings { ..usual_settings(2), sample_period: 0.035, observer_speed: 4.0 }
  var rig = Rig(Settings { ..slow, max_command_rate: 0.5 }, strength_ratio: 2.0)
  rig.process.load = each(0.23, 0.27)
  rig.run(target: 0.0, samples: 5000)
  expect rig.run(target: 0.0, samples: 1000).all(output => output.is_near(0.0, 1e-6))
}
