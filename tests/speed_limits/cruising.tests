// Moves under fixed speed limits, with a steady load.

import adrc { Settings }
import random
import ../helpers/drawn { limited_rig, spread }
import ../helpers/machines { gimbal, limited_winch, usual_settings }
import ../helpers/measures { highest, largest_step, lowest }
import ../helpers/rig { Rig, timed_step }
import ../helpers/scales { limit_toward, range_of, response_samples, share_of_limit }
import ../helpers/trips { Trip }

test "a winch cruises up and down at its limits, and stops at each target" {
  (ratio, margin) = each((1.0, 1.01), (0.5, 1.05), (2.0, 1.05))
  var trip = Trip(limited_winch, ratio)
  trip.run(target: 30.0, until: 40.0)
  trip.run(target: 20.0, until: 80.0)
  expect trip.speeds(0.0, 80.0).all(speed => -0.5 * margin <= speed <= margin)
  expect lowest(trip.speeds(5.0, 25.0)) >= 0.98
  expect highest(trip.speeds(45.0, 55.0)) <= -0.49
  expect highest(trip.positions) < 30.01 and lowest(trip.places(40.0, 80.0)) > 19.99
  expect trip.places(35.0, 40.0).all(height => height.is_near(30.0, 0.01))
  expect trip.places(65.0, 80.0).all(height => height.is_near(20.0, 0.01))
  expect trip.rig.controller.load_changes() == []
}

const backward_gimbal = Settings {
  ..gimbal,
  input_strength: -200.0,
  max_rise_rate: 1.0,
  max_fall_rate: 2.0,
}

test "a rise is a growing reading, even if the input works backward" {
  var trip = Trip(backward_gimbal)
  trip.run(target: 3.0, until: 5.0)
  trip.run(target: 0.0, until: 10.0)
  expect 0.98 <= highest(trip.speeds(0.0, 10.0)) <= 1.01
  expect 1.96 <= -lowest(trip.speeds(0.0, 10.0)) <= 2.02
}

test "a target that's slower than the limit is followed as if there were none" {
  var rig = Rig(backward_gimbal), free = Rig(Settings { ..gimbal, input_strength: -200.0 })
  speed = each(0.5, 0.99, -1.98)
  for sample in 0..4000 {
    target = speed * F64(sample) * 0.001
    expect rig.step(target).is_near(free.step(target), 1e-9)
  }

  expect (speed * 4.0 - rig.process.output()).is_near(0.15 * speed, 0.002 * speed.abs())
}

test "a target that's faster than the speed limit is followed at the limit" {
  var trip = Trip(backward_gimbal)
  speed = each(1.05, 100.0)
  for sample in 0..4000 { trip.step(target: speed * F64(sample) * 0.001) }
  expect trip.speeds(1.0, 4.0).all(rise => 0.98 <= rise <= 1.01)
}

test "every order cruises at its limit" {
  var trip =
    Trip(Settings { ..usual_settings(each(1..=6)), max_rise_rate: 0.5, max_fall_rate: 0.5 })
  trip.run(target: 20.0, until: 70.0)
  expect 0.49 <= highest(trip.speeds(0.0, 70.0)) <= 0.505
  expect trip.places(55.0, 70.0).all(output => output.is_near(20.0, 0.01))
}

test "a move speeds up smoothly and promptly, however far its target is" {
  var trip = Trip(Settings { ..usual_settings(each(1..=6)), max_rise_rate: 0.5 })
  trip.run(target: each(20.0, 1e12), until: 10.0)
  expect trip.commands[0] < 0.01 and largest_step(trip.commands) < 0.01
  expect lowest(trip.speeds(7.0, 10.0)) >= 0.49
}

test "a limit on rising alone doesn't slow a fall" {
  settings = usual_settings(each(1..=6))
  var rig = Rig(Settings { ..settings, max_rise_rate: 0.01 }), free = Rig(settings)
  for _ in 0..3000 {
    expect rig.step(target: -20.0).is_near(free.step(target: -20.0), 1e-6)
  }
}

// NOTES.md quotes these.
test "noise shakes a cruise, but doesn't bias it or get logged" {
  (noise, most) = each((0.0001, 1.002), (0.001, 1.02), (0.005, 1.05))
  var trip = Trip(limited_winch)
  trip.rig.noise = noise
  trip.run(target: 30.0, until: 40.0)
  expect highest(trip.speeds(0.0, 40.0)) <= most
  expect (trip.speeds(5.0, 25.0).sum() / 10_000.0).is_near(1.0, 0.005)
  expect trip.rig.process.output().is_near(30.0, 0.01)
  expect trip.rig.controller.load_changes() == []
}

test "no targets drive a process or its path over a limit" (seed: u32) {
  set_time_limit(120s)
  try_any_targets(seed, order: each(1..=6))
}

test "a path that's about to go over its limit jumps to the process in time" {
  try_any_targets(seed: 10_000_000_016, order: 6)
}

fn try_any_targets(seed: Int, order: Int) {
  var rng = random.new(seed)
  way = rng.normal().sign()
  var rig = limited_rig(edit rng, order, way, slowest: 0.01, fastest: 100.0)
  var settings = copy rig.controller.settings
  reach = range_of(settings) / 2.0
  settings.initial_command += min(1.2 * rng.float(), 0.95) * rng.normal().sign() * reach
  if rng.chance(0.3) {
    settings.max_command_rate = reach * settings.response_speed / spread(edit rng, 1.0, 30.0)
  }

  rig = Rig.held_at(settings, 0.0)
  stride = limit_toward(settings, way) / settings.response_speed
  for _ in 0..10 {
    var target = rig.process.output() + rng.normal() * spread(edit rng, 0.03, 1000.0) * stride
    slope = if rng.chance(0.2) { 0.05 * rng.normal() * stride } else { 0.0 }
    for _ in 0..response_samples(settings, spread(edit rng, 0.2, 60.0)) {
      target += slope
      position = rig.process.output()
      path = rig.controller.shaped_target()
      expect timed_step(edit rig, target) <= 1.01
      is_with_process = rig.controller.shaped_target().is_near(position, 1e-4 * stride)
      expect is_with_process
        or share_of_limit(settings, rig.controller.shaped_target() - path) <= 1.01
    }
  }
}

test "a long move cruises at its limit and stops at its target, with a rough strength" (seed: u32) {
  set_time_limit(120s)
  order = each(1..=6)
  var rng = random.new(seed)
  way = rng.normal().sign()

  // At order 1, the limit has to be one that the actuator can keep up.
  var rig = limited_rig(edit rng, order, way, 0.01, fastest: if order == 1 { 0.4 } else { 3.0 })
  settings = rig.controller.settings
  target = 100.0 * way * limit_toward(settings, way) / settings.response_speed
  for _ in 0..response_samples(settings, 150.0) {
    share = timed_step(edit rig, target)
    progress = rig.process.output() / target
    expect share <= 1.05 and progress < 1.0001
    if 0.3 < progress < 0.7 { expect share.is_near(1.0, 0.01) }
  }

  expect (rig.process.output() / target).is_near(1.0, 1e-4)
  expect rig.controller.load_changes() == []
}
