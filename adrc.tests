import ./tests/helpers/machines { usual_settings }
import ./tests/helpers/rig { Rig }

// No input is known to overflow an estimate, so these tests reach in and spoil one.
type Part = gauge | observer | profile

fn Controller.spoil(edit self, part: Part, value: F64) {
  match part {
    :gauge => @gauge.start_at(value)
    :observer => @observer.start_at(value)
    :profile => @profile.start_at(value)
  }
}

test "a controller whose estimates overflow holds its command, and then works as before" {
  limit = each(F64.infinity(), 0.5)
  var rig =
    Rig(Settings { ..usual_settings(each(1..=3)), max_rise_rate: limit, max_fall_rate: limit })
  for load in [0.0, 0.5] {
    rig.process.load = load
    rig.run(target: 1.0, samples: 1500)
  }

  held = rig.controller.command()
  expect not rig.controller.has_started_over
  rig.controller.spoil(each(Part.all), each(F64.nan(), F64.infinity(), -F64.infinity()))
  rig.step(target: 1.0)
  expect rig.controller.command() == held and rig.controller.has_started_over

  // It doesn't bump the process, and it keeps its log.
  expect rig.run(target: 1.0, samples: 500).all(output => output.is_near(1.0, 1e-4))
  expect rig.controller.noise() < 1e-6 and rig.controller.observer_speed == 15.0
  rig.process.load = -0.2
  rig.run(target: 2.0, samples: 1500)
  expect rig.process.output().is_near(2.0, 1e-6)
  expect rig.controller.load_changes().map(change => change.start / 100) == [15, 35]
}

test "a command that's held after an overflow still keeps to new limits" {
  var rig = Rig(usual_settings(2))
  rig.run(target: 0.0, samples: 10)
  rig.controller.set_command_limits(0.25, 1.0)
  rig.controller.spoil(each(Part.all), F64.nan())
  rig.step(target: 0.0)
  expect rig.controller.command() == 0.25 and rig.controller.has_started_over
}
