// Speed limits on machines of any order, units and tuning.

import random
import ./helpers/drawn { limited_rig, spread }
import ./helpers/measures { Calm }
import ./helpers/models { stopping_point }
import ./helpers/rig { Rig, timed_step }
import ./helpers/scales { limit_toward, range_of, response_samples, share_of_limit, usual_move }

test "no targets drive a process or its path over a limit" (seed: u32) {
  set_time_limit(120s)
  try_any_targets(seed, order: each(1..=6))
}

test "a path that's about to go over its limit jumps to the process in time" {
  try_any_targets(seed: 10_000_000_016, order: 6)
}

fn try_any_targets(seed: Int, order: Int) {
  var rng = random.new(seed)
  way = rng.normal().sign()
  var rig = limited_rig(edit rng, order, way, slowest: 0.01, fastest: 100.0)
  var settings = copy rig.controller.settings
  reach = range_of(settings) / 2.0
  settings.initial_command += min(1.2 * rng.float(), 0.95) * rng.normal().sign() * reach
  if rng.chance(0.3) {
    settings.max_command_rate = reach * settings.response_speed / spread(edit rng, 1.0, 30.0)
  }

  rig = Rig.held_at(settings, 0.0)
  stride = limit_toward(settings, way) / settings.response_speed
  for _ in 0..10 {
    var target = rig.process.output() + rng.normal() * spread(edit rng, 0.03, 1000.0) * stride
    slope = if rng.chance(0.2) { 0.05 * rng.normal() * stride } else { 0.0 }
    for _ in 0..response_samples(settings, spread(edit rng, 0.2, 60.0)) {
      target += slope
      position = rig.process.output()
      path = rig.controller.shaped_target()
      expect timed_step(edit rig, target) <= 1.01
      is_with_process = rig.controller.shaped_target().is_near(position, 1e-4 * stride)
      expect is_with_process
        or share_of_limit(settings, rig.controller.shaped_target() - path) <= 1.01
    }
  }
}

test "a long move cruises at its limit and stops at its target, with a rough strength" (seed: u32) {
  set_time_limit(120s)
  order = each(1..=6)
  var rng = random.new(seed)
  way = rng.normal().sign()

  // At order 1, the limit has to be one that the actuator can keep up.
  var rig = limited_rig(edit rng, order, way, 0.01, fastest: if order == 1 { 0.4 } else { 3.0 })
  settings = rig.controller.settings
  target = 100.0 * way * limit_toward(settings, way) / settings.response_speed
  for _ in 0..response_samples(settings, 150.0) {
    share = timed_step(edit rig, target)
    progress = rig.process.output() / target
    expect share <= 1.05 and progress < 1.0001
    if 0.3 < progress < 0.7 { expect share.is_near(1.0, 0.01) }
  }

  expect (rig.process.output() / target).is_near(1.0, 1e-4)
  expect rig.controller.load_changes() == []
}

test "a process that a load carries off is slowed to its limit, and ends at its target" (
  seed: u32,
) {
  set_time_limit(120s)
  order = each(1..=6)
  var rng = random.new(seed)
  way = rng.normal().sign()
  var rig = limited_rig(edit rng, order, way, slowest: 0.1, fastest: 3.0)
  settings = rig.controller.settings
  stride = limit_toward(settings, way) / settings.response_speed
  target = if rng.chance(0.3) { 0.0 } else { 60.0 * way * stride }
  rig.run(target, response_samples(settings, 20.0))

  // Above order 4, a heavier load flings the process too far for a slow return to be tested.
  weight = rng.normal().sign() * rng.float() * if order <= 4 { 0.6 } else { 0.1 }
  rig.process.load += weight * range_of(settings) / 2.0
  rig.run(target, response_samples(settings, F64(3 * order + 2)))
  var calm = Calm { stay: 300, within: response_samples(settings, 5000.0) }
  while calm.is_awaited() {
    expect timed_step(edit rig, target) <= 1.01
    calm.note(rig.process.output().is_near(target, 1e-4 * stride))
  }

  expect calm.has_lasted()
}

test "a move that interrupts a cruise stops at its target, even after a load" (seed: u32) {
  set_time_limit(120s)
  order = each(1..=6)
  var rng = random.new(seed)
  way = rng.normal().sign()
  var rig = limited_rig(edit rng, order, way, slowest: 0.03, fastest: 1.0)
  settings = rig.controller.settings
  stride = limit_toward(settings, way) / settings.response_speed
  rig.run(1e4 * way * stride, response_samples(settings, spread(edit rng, 1.0, 20.0)))

  // The load holds the process back, which leaves it behind its path.
  if rng.chance(0.7) {
    weight = rng.float() * if order <= 4 { 0.6 } else { 0.1 }
    rig.process.load -= way * settings.input_strength.sign() * weight * range_of(settings) / 2.0
    rig.run(1e4 * way * stride, response_samples(settings, F64(6 * order + 10)))
  }

  // A target ahead has to leave room to stop with no swing back, which takes a stride for each
  // order.
  new_way = rng.normal().sign()
  gap = (spread(edit rng, 0.1, 10.0) + F64(order)) * stride
  target = stopping_point(rig, new_way) + new_way * gap
  var calm = Calm { stay: 300, within: response_samples(settings, 5000.0) }
  while calm.is_awaited() {
    left = new_way * (target - rig.step(target))
    expect left > -0.1 * stride
    calm.note(left.abs() < 1e-4 * stride)
  }

  expect calm.has_lasted()
}

test "a process cruises at its limit against a spring, which the estimate trails" (seed: u32) {
  set_time_limit(120s)
  order = each(1..=6)
  var rng = random.new(seed)
  way = rng.normal().sign()
  var rig = limited_rig(edit rng, order, way, slowest: 0.001, fastest: 0.01)
  settings = rig.controller.settings
  target = 100.0 * way * limit_toward(settings, way) / settings.response_speed
  stiffness = spread(edit rng, 0.05, 0.4) / F64(order * order) * range_of(settings) / 2.0
    / usual_move(settings) * settings.input_strength.sign()
  for _ in 0..response_samples(settings, 80.0) {
    rig.process.load = -settings.initial_command - stiffness * rig.process.output()
    share = timed_step(edit rig, target)
    expect share <= 1.05
    if rig.process.output() / target > 0.3 { expect share.is_near(1.0, 0.01) }
  }

  expect rig.process.output() / target > 0.6
}

test "a process that a new load holds back never races afterward" (seed: u32) {
  var rng = random.new(seed)
  way = rng.normal().sign()
  settings =
    limited_rig(edit rng, each(1..=6), way, slowest: 0.02, fastest: 0.3).controller.settings
  var rig = Rig.held_at(settings, 0.0)
  target = 1e4 * way * usual_move(settings)
  rig.run(target, response_samples(settings, 20.0 + 10.0 * rng.float()))
  rig.process.load -= way * settings.input_strength.sign() * 0.3 * rng.float() * range_of(settings)
  for _ in 0..response_samples(settings, 40.0) {
    before = rig.process.output()
    speed = way * (rig.step(target) - before) / settings.sample_period
    expect speed <= 1.01 * limit_toward(settings, way)
  }
}
