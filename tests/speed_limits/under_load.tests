// Speed limits on a process that a load holds back or carries along.

import adrc { Settings }
import random
import ../helpers/drawn { limited_rig, spread }
import ../helpers/machines { heater, limited_winch, usual_settings }
import ../helpers/measures { Calm, highest, lowest }
import ../helpers/rig { Rig, timed_step }
import ../helpers/scales { limit_toward, range_of, response_samples, usual_move }
import ../helpers/trips { Trip, dragged_winch, heat }

test "a hook that has dragged doesn't race to catch up" {
  var trip = dragged_winch()
  trip.run(target: 30.0, until: 60.0)
  expect highest(trip.speeds(17.0, 60.0)) <= 1.01 and lowest(trip.speeds(17.0, 30.0)) >= 0.98
  expect trip.places(42.0, 60.0).all(height => height.is_near(30.0, 0.01))
  expect highest(trip.positions) <= 30.01
}

const limited_heater = Settings { ..heater, initial_command: 0.0, max_rise_rate: 0.1 }

test "an oven whose door has been open doesn't race to catch up" {
  var trip = Trip(limited_heater, start: 20.0)
  heat(edit trip, target: 80.0, until: 200.0)
  heat(edit trip, target: 80.0, until: 400.0, door: 500.0)
  heat(edit trip, target: 80.0, until: 1500.0)
  expect highest(trip.speeds(0.0, 200.0) + trip.speeds(500.0, 1500.0)) <= 0.101
  expect trip.places(1150.0, 1500.0).all(temperature => temperature.is_near(80.0, 0.1))
  changes = trip.rig.controller.load_changes()
  expect changes.size == 2
  expect 2000 <= changes[0].start <= 2030 and 4000 <= changes[1].start <= 4030
}

test "an oven cruises at its limit, though its losses grow as it heats" {
  var trip = Trip(limited_heater, start: 20.0)
  heat(edit trip, target: 80.0, until: 900.0, loss: each(2.0, 7.0))
  expect highest(trip.speeds(0.0, 900.0)) <= 0.101 and lowest(trip.speeds(150.0, 500.0)) >= 0.099
}

test "an oven that's behind its path doesn't chase it past a new target" {
  var trip =
    Trip(Settings { ..limited_heater, max_rise_rate: 0.02, max_fall_rate: 0.005 }, start: 40.0)
  heat(edit trip, target: 80.0, until: 200.0)
  heat(edit trip, target: 80.0, until: 200.0 + each(30.0, 50.0), door: 500.0)
  heat(edit trip, target: 80.0, until: 400.0)
  here = trip.rig.process.output()
  expect trip.rig.controller.shaped_target() > here + 1.5
  target = here + each(-1.0, 1.0)
  heat(edit trip, target, until: 1200.0)
  expect highest(trip.places(400.0, 1200.0)) < max(here + 0.5, target + 0.01)
  expect trip.rig.process.output().is_near(target, 0.01)
}

test "a winch that drops its load is carried over its limit, and promptly slowed" {
  var trip = Trip(limited_winch)
  trip.run(target: 30.0, until: 5.0)
  trip.rig.process.load = -96.2
  trip.run(target: 30.0, until: 40.0)
  expect highest(trip.speeds(5.0, 5.5)).is_near(1.2, 0.01)
  expect highest(trip.speeds(5.5, 40.0)) <= 1.01
  expect highest(trip.positions) < 30.01 and trip.rig.process.output().is_near(30.0, 1e-4)
}

test "a process that's pushed off its target comes back no faster than its limit" {
  var trip = Trip(Settings { ..usual_settings(each(1..=6)), max_rise_rate: 0.02 })
  trip.run(target: 0.0, until: 3.0)
  trip.rig.process.load = -0.4
  trip.run(target: 0.0, until: 300.0)
  expect 0.0196 <= highest(trip.speeds(0.0, 300.0)) <= 0.0202
  expect trip.rig.process.output().is_near(0.0, 1e-6)
}

test "a process that a load carries off is slowed to its limit, and ends at its target" (
  seed: u32,
) {
  set_time_limit(120s)
  order = each(1..=6)
  var rng = random.new(seed)
  way = rng.normal().sign()
  var rig = limited_rig(edit rng, order, way, slowest: 0.1, fastest: 3.0)
  settings = rig.controller.settings
  stride = limit_toward(settings, way) / settings.response_speed
  target = if rng.chance(0.3) { 0.0 } else { 60.0 * way * stride }
  rig.run(target, response_samples(settings, 20.0))

  // Above order 4, a heavier load flings the process too far for a slow return to be tested.
  weight = rng.normal().sign() * rng.float() * if order <= 4 { 0.6 } else { 0.1 }
  rig.process.load += weight * range_of(settings) / 2.0
  rig.run(target, response_samples(settings, F64(3 * order + 2)))
  var calm = Calm { stay: 300, within: response_samples(settings, 5000.0) }
  while calm.is_awaited() {
    expect timed_step(edit rig, target) <= 1.01
    calm.note(rig.process.output().is_near(target, 1e-4 * stride))
  }

  expect calm.has_lasted()
}

test "a process cruises at its limit against a spring, which the estimate trails" (seed: u32) {
  set_time_limit(120s)
  order = each(1..=6)
  var rng = random.new(seed)
  way = rng.normal().sign()
  var rig = limited_rig(edit rng, order, way, slowest: 0.001, fastest: 0.01)
  settings = rig.controller.settings
  target = 100.0 * way * limit_toward(settings, way) / settings.response_speed
  stiffness = spread(edit rng, 0.05, 0.4) / F64(order * order) * range_of(settings) / 2.0
    / usual_move(settings) * settings.input_strength.sign()
  for _ in 0..response_samples(settings, 80.0) {
    rig.process.load = -settings.initial_command - stiffness * rig.process.output()
    share = timed_step(edit rig, target)
    expect share <= 1.05
    if rig.process.output() / target > 0.3 { expect share.is_near(1.0, 0.01) }
  }

  expect rig.process.output() / target > 0.6
}

test "a process that a new load holds back never races afterward" (seed: u32) {
  var rng = random.new(seed)
  way = rng.normal().sign()
  settings =
    limited_rig(edit rng, each(1..=6), way, slowest: 0.02, fastest: 0.3).controller.settings
  var rig = Rig.held_at(settings, 0.0)
  target = 1e4 * way * usual_move(settings)
  rig.run(target, response_samples(settings, 20.0 + 10.0 * rng.float()))
  rig.process.load -= way * settings.input_strength.sign() * 0.3 * rng.float() * range_of(settings)
  for _ in 0..response_samples(settings, 40.0) {
    before = rig.process.output()
    speed = way * (rig.step(target) - before) / settings.sample_period
    expect speed <= 1.01 * limit_toward(settings, way)
  }
}
