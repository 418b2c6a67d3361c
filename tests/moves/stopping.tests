// A move to one steady target has to stop there, whatever its load.

import adrc { Settings }
import random
import ../helpers/drawn { motion_rig, spread }
import ../helpers/machines { usual_settings, winch }
import ../helpers/measures { highest }
import ../helpers/rig { Rig }
import ../helpers/scales { range_of, response_samples, usual_move }
import ../helpers/trips { Trip }

test "a first-order process runs flat out to a far target, and stops there" {
  var rig = Rig(usual_settings(1))
  rig.run(target: 30.0, samples: 500)
  expect rig.controller.command() == 1.0
  expect rig.controller.disturbance().is_near(0.0, 1e-9)
  expect rig.run(target: 30.0, samples: 2000).all(output => output <= 30.0)
  expect rig.process.output().is_near(30.0, 1e-6)
}

test "a heavy weight is lowered no faster than it can be stopped" {
  settings = Settings { ..usual_settings(2), initial_command: 0.85 }
  var rig = Rig.held_at(settings, 0.0, strength_ratio: each(0.5, 1.0, 2.0))
  expect rig.run(target: -30.0, samples: 4000).all(height => height >= -30.01)
  expect rig.process.output().is_near(-30.0, 1e-6)
}

test "a weight that the controller wasn't told of is lowered no faster than it can be stopped" {
  var rig = Rig(winch)
  rig.process.load = each(-570.0, -585.0)
  expect rig.run(target: -30.0, samples: 20_000).all(height => height >= -30.01)
  expect rig.process.output().is_near(-30.0, 1e-6)
}

test "a weight that lands on the way down is lowered no faster than it can be stopped" {
  var rig = Rig.held_at(winch, 0.0)
  rig.run(target: -30.0, samples: each(250, 1000))
  rig.process.load = -560.0
  expect rig.run(target: -30.0, samples: 20_000).all(height => height >= -30.01)
  expect rig.process.output().is_near(-30.0, 1e-6)
}

test "the path stops at its target even if friction uses up the actuator on the way" {
  var rig = Rig(usual_settings(2))
  friction = each(0.05, 0.2, 1.0)
  for _ in 0..8000 {
    rig.process.load = -friction * rig.process.state[1]

    // The estimate trails the friction as that falls, which costs up to a thousandth of the move.
    expect rig.step(target: 50.0) <= 50.05
    expect rig.controller.shaped_target() <= 50.0
  }

  expect rig.process.output().is_near(50.0, 1e-6)
}

// README.md quotes this.
test "a winch with a very wide range overshoots, but only if it has no rate limit" {
  (max_command_rate, peak, margin) = each((2000.0, 30.0, 0.01), (F64.infinity(), 51.0, 0.1))
  var trip = Trip(Settings { ..winch, max_command: 60_000.0, max_command_rate })
  trip.run(target: 30.0, until: 60.0)
  expect highest(trip.positions).is_near(peak, margin)
  expect trip.places(40.0, 60.0).all(height => height.is_near(30.0, 0.01))
  expect trip.rig.controller.load_changes() == []
}

test "a long move stops at its target, under a load that it wasn't told of" (seed: u32) {
  set_time_limit(120s)
  order = each(1..=6)
  var rng = random.new(seed), rig = motion_rig(edit rng, order)
  settings = rig.controller.settings
  rig.process.load += (0.5 + 0.4 * rng.float()) * rng.normal().sign() * range_of(settings) / 2.0

  // The move's time is in proportion to this. Half of the moves first set off the other way.
  span = spread(edit rng, 15.0, 30.0)
  target = rng.normal().sign() * usual_move(settings) * span.powi(order)
  if rng.chance(0.5) {
    rig.run(-target, response_samples(settings, 4.0 * rng.float() * span))
  }

  var progress = 0.0
  for _ in 0..response_samples(settings, 80.0 * span) {
    before = progress
    progress = rig.step(target) / target
    expect progress < 1.01
    if progress.is_near(1.0, 1e-4) and progress.is_near(before, 1e-7) { break }
  }

  expect progress.is_near(1.0, 1e-4)
}
