import adrc { Settings }
import ./helpers/machines { heater, usual_settings, winch }
import ./helpers/measures { highest }
import ./helpers/rig { Rig }
import ./helpers/trips { Trip, heat }

test "the process follows a path that runs straight to the target" {
  rate = each(0.5, F64.infinity())
  var rig = Rig(Settings { ..usual_settings(each(2..=4)), max_command_rate: rate })
  target = each(0.5, 100.0)
  for _ in 0..4500 {
    before = rig.process.output()
    after = rig.step(target)
    expect rig.controller.shaped_target().is_near(before, 1e-7)
    expect before - 1e-9 <= after <= target + 1e-9
    expect rig.controller.command().abs() <= 0.6
  }

  expect rig.process.output().is_near(target, 1e-6)
}

test "a jump in the target doesn't make the command jump" {
  var rig = Rig(usual_settings(each(1..=3)))
  for sample in 0..600 {
    previous = rig.controller.command()
    rig.step(target: if sample < 100 { 1.0 } else { 0.0 })

    // Unshaped, it would jump by 1.
    expect rig.controller.command().is_near(previous, 0.03)
  }
}

test "the path starts from the first reading" {
  var rig = Rig.held_at(usual_settings(2), 20.0)
  rig.step(target: 80.0)
  expect rig.controller.shaped_target().is_near(20.0, 1e-12)
}

test "a first-order process runs flat out to a far target, and stops there" {
  var rig = Rig(usual_settings(1))
  rig.run(target: 30.0, samples: 500)
  expect rig.controller.command() == 1.0
  expect rig.controller.disturbance().is_near(0.0, 1e-9)
  expect rig.run(target: 30.0, samples: 2000).all(output => output <= 30.0)
  expect rig.process.output().is_near(30.0, 1e-6)
}

test "a heavy weight is lowered no faster than it can be stopped" {
  settings = Settings { ..usual_settings(2), initial_command: 0.85 }
  var rig = Rig.held_at(settings, 0.0, strength_ratio: each(0.5, 1.0, 2.0))
  expect rig.run(target: -30.0, samples: 4000).all(height => height >= -30.01)
  expect rig.process.output().is_near(-30.0, 1e-6)
}

test "a weight that the controller wasn't told of is lowered no faster than it can be stopped" {
  var rig = Rig(winch)
  rig.process.load = each(-570.0, -585.0)
  expect rig.run(target: -30.0, samples: 20_000).all(height => height >= -30.01)
  expect rig.process.output().is_near(-30.0, 1e-6)
}

test "a weight that lands on the way down is lowered no faster than it can be stopped" {
  var rig = Rig.held_at(winch, 0.0)
  rig.run(target: -30.0, samples: each(250, 1000))
  rig.process.load = -560.0
  expect rig.run(target: -30.0, samples: 20_000).all(height => height >= -30.01)
  expect rig.process.output().is_near(-30.0, 1e-6)
}

test "the path stops at its target even if friction uses up the actuator on the way" {
  var rig = Rig(usual_settings(2))
  friction = each(0.05, 0.2, 1.0)
  for _ in 0..8000 {
    rig.process.load = -friction * rig.process.state[1]

    // The estimate trails the friction as that falls, which costs up to a thousandth of the move.
    expect rig.step(target: 50.0) <= 50.05
    expect rig.controller.shaped_target() <= 50.0
  }

  expect rig.process.output().is_near(50.0, 1e-6)
}

test "an oven that's heating flat out stops when its target is lowered" {
  var rig = Rig.held_at(Settings { ..heater, initial_command: 0.0 }, 20.0)
  var target = each(100.0, 400.0, 1000.0)
  for sample in 0..5000 {
    if sample == 600 { target = 70.0 }
    rig.process.load = -2.0 * (rig.process.output() - 20.0)
    expect rig.step(target) < 72.0
  }

  expect rig.process.output().is_near(70.0, 1e-6)
}

test "an oven isn't run flat out by a target that's wrong for one sample" {
  var rig = Rig.held_at(Settings { ..heater, max_command_rate: F64.infinity() }, 80.0)
  rig.run(target: 80.0, samples: 1000)
  rig.step(target: 65_535.0)
  expect rig.run(target: 80.0, samples: 5000).all(temperature => temperature.is_near(80.0, 1.0))
}

test "a winch that drag has held back stops where it's told to" {
  var rig = Rig.held_at(winch, 0.0), target = 30.0
  for sample in 0..15_000 {
    if sample == 5000 { target = rig.process.output() }
    rig.process.load = -196.2 - 800.0 * rig.process.state[1]
    expect rig.step(target) < target + 0.25
  }

  expect rig.process.output().is_near(target, 1e-3)
}

test "a new target doesn't ease the brakes on a process that a load is carrying away" {
  var rig = Rig(Settings { ..usual_settings(2), max_command_rate: 0.2 })
  rig.process.load = 0.6
  rig.run(target: 0.0, samples: 300)
  var unchanged = copy rig
  farthest =
    unchanged.run(target: 0.0, samples: 3000).max_by(output => output) else panic("no samples")
  target = 1.2 * rig.process.output()
  expect rig.run(target, samples: 3000).all(output => output < 1.1 * farthest)
}

// NOTES.md quotes this.
test "an oven isn't braked hard for a mistyped target that's put back quickly" {
  (put_back_at, from, peak) = each((515.0, 88.2, 95.4), (525.0, 95.3, 96.5))
  var trip = Trip(heater, start: 80.0)
  heat(edit trip, target: 80.0, until: 500.0)
  heat(edit trip, target: 800.0, until: put_back_at)
  expect trip.rig.process.output().is_near(from, 0.1)
  heat(edit trip, target: 80.0, until: 1500.0)
  expect highest(trip.positions).is_near(peak, 0.2)
  expect trip.places(1000.0, 1500.0).all(temperature => temperature.is_near(80.0, 0.01))
  expect trip.rig.controller.load_changes() == []
}

// README.md quotes this.
test "a winch with a very wide range overshoots, but only if it has no rate limit" {
  (max_command_rate, peak, margin) = each((2000.0, 30.0, 0.01), (F64.infinity(), 51.0, 0.1))
  var trip = Trip(Settings { ..winch, max_command: 60_000.0, max_command_rate })
  trip.run(target: 30.0, until: 60.0)
  expect highest(trip.positions).is_near(peak, margin)
  expect trip.places(40.0, 60.0).all(height => height.is_near(30.0, 0.01))
  expect trip.rig.controller.load_changes() == []
}
