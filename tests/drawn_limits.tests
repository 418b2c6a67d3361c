// What carries on when the command's limits change, on machines of any order, units and tuning.

import adrc { Controller, Settings }
import random
import ./helpers/drawn { drawn_limits, limited_rig, motion_rig, spread }
import ./helpers/rig { Rig, edge_limits_toward, timed_step }
import ./helpers/scales { limit_toward, range_of, response_samples, samples_in, usual_move }

test "no change to the command's limits is logged, while the strength is within the tolerance" (
  seed: u32,
) {
  set_time_limit(120s)
  var rng = random.new(seed), rig = motion_rig(edit rng, each(1..=6))
  settings = rig.controller.settings
  ratio = rig.process.gain / settings.input_strength
  rig.controller = Controller(Settings { ..settings, strength_tolerance: max(ratio, 1.0 / ratio) })
  var target = 0.0
  for _ in 0..12 {
    if rng.chance(0.3) {
      target = rng.normal() * spread(edit rng, 0.1, 100.0) * usual_move(settings)
    }

    // Some of these ranges are shifted so far that they can't hold the load.
    (low, high) = drawn_limits(edit rng, settings, least: 0.01, most: 30.0)
    shift = if rng.chance(0.3) { rng.normal() * range_of(settings) } else { 0.0 }
    for _ in 0..response_samples(settings, spread(edit rng, 0.03, 30.0)) {
      edge_limits_toward(edit rig.controller, low + shift, high + shift)
      rig.step(target)
    }
  }

  expect rig.controller.load_changes() == []
}

test "a step in the load is logged just the same while the limits keep changing" (seed: u32) {
  set_time_limit(120s)
  order = each(1..=6)
  var rng = random.new(seed)
  settings = Settings { ..motion_rig(edit rng, order).controller.settings, strength_tolerance: 1.0 }
  settling = samples_in(settings, F64(2 * order + 5), settings.observer_speed)
  var rig = Rig.held_at(settings, 0.0)
  rig.run(target: 0.0, samples: 3 * settling)
  rig.process.load += rng.normal().sign() * spread(edit rng, 0.125, 0.2) * range_of(settings)
  var unchanged = copy rig
  for _ in 0..5 * settling {
    (low, high) = drawn_limits(edit rng, settings, least: 0.1, most: 10.0)
    edge_limits_toward(edit rig.controller, low, high)
    rig.step(target: 0.0)
    unchanged.step(target: 0.0)
  }

  expect rig.controller.load_changes().size == 1
  change = rig.controller.load_changes()[0]
  expected = unchanged.controller.load_changes()[0]
  expect change.start == expected.start and change.end == expected.end
  expect change.after.is_near(expected.after, 1e-4 * range_of(settings))
}

test "a process keeps to its speed limits when its command's limits change" (seed: u32) {
  set_time_limit(120s)
  order = each(1..=6)
  var rng = random.new(seed)
  way = rng.normal().sign()
  settings = limited_rig(edit rng, order, way, slowest: 0.03, fastest: 100.0).controller.settings
  var rig = Rig.held_at(settings, 0.0)
  target =
    way * spread(edit rng, 5.0, 300.0) * limit_toward(settings, way) / settings.response_speed
  rig.run(target, response_samples(settings, spread(edit rng, 0.5, 30.0)))

  // Above order 2, it takes a push to stop gathering speed, and a deeper cut may not leave enough.
  least = if order <= 2 { 0.01 } else { 0.5 }
  for most in [1.0, 8.0] {
    (low, high) = drawn_limits(edit rng, settings, least, most)
    for _ in 0..response_samples(settings, 60.0) {
      edge_limits_toward(edit rig.controller, low, high)
      expect timed_step(edit rig, target) <= 1.01
    }
  }
}
