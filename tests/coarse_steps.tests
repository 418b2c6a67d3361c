// With samples far apart, a step in the load surprises the noise gauge too. It still has to be
// logged.

import adrc { Settings }
import ./helpers/machines { heater, winch }
import ./helpers/trips { Trip }

// The machine is twice as strong as it's told, and its load grows by this much at sample 300.
fn expect_step(settings: Settings, target: F64, step: F64, until: F64, is_logged: Bool) {
  var trip = Trip(Settings { ..settings, load_change_share: 0.02 }, strength_ratio: 2.0, target)
  trip.rig.run(target, samples: 300)
  trip.rig.process.load -= step
  trip.run(target, until: until - 300.0 * settings.sample_period)
  changes = trip.rig.controller.load_changes()
  expect changes.size == if is_logged { 1 } else { 0 }
  for change in changes {
    expect 300 <= change.start <= 305
    expect (change.before - change.after).is_near(step, 0.15 * step)
  }
}

test "a heater that's sampled every 4 s logs a clean step over its threshold" {
  watts = each(8.0, 13.0, 20.0, 30.0, 40.0)
  settings = Settings { ..heater, sample_period: 4.0 }
  expect_step(settings, target: 80.0, watts, until: 7200.0, is_logged: watts > 10.0)
}

test "a winch that's sampled every 0.07 s logs a clean step over its threshold" {
  newtons = each(10.0, 16.0, 25.0, 48.0)
  settings = Settings { ..winch, sample_period: 0.07 }
  expect_step(settings, target: 0.0, newtons, until: 140.0, is_logged: newtons > 12.0)
}
