// Where a move stops when it has interrupted another, on machines of any units and tuning.

import random { Rng }
import ./helpers/drawn { motion_rig, spread }
import ./helpers/measures { Calm, allowed_overshoot }
import ./helpers/models { stopping_point }
import ./helpers/rig { Rig }
import ./helpers/scales { range_of, response_samples, samples_in, usual_move }

// A machine that's somewhere in a move this many usual moves long, or just past its end. It has
// usually met a heavy load on the way, and has had time to find it.
fn rig_in_move(edit rng: Rng, order: Int, length: F64) -> Rig {
  var rig = motion_rig(edit rng, order)
  settings = rig.controller.settings
  reach = range_of(settings) / 2.0
  target = rng.normal().sign() * length * usual_move(settings)
  duration = 2.0 * length.pow(1.0 / F64(order))
  rig.process.load += (rng.float() - 0.5) * reach
  rig.run(target, response_samples(settings, rng.float() * duration))
  if rng.chance(0.8) {
    weight = min(0.5 + 0.6 * rng.float(), 0.9)
    rig.process.load = weight * rng.normal().sign() * reach - settings.initial_command
  }

  rig.run(target, samples_in(settings, F64(4 * order + 10), settings.observer_speed))
  if rng.chance(0.7) {
    rig.run(target, response_samples(settings, rng.float() * duration))
  }

  rig
}

test "a move stops at any target that its actuator can stop at, whatever it interrupts" (
  seed: u32,
) {
  set_time_limit(120s)
  order = each(1..=6)
  var rng = random.new(seed)
  span = spread(edit rng, 5.0, 20.0)
  var rig = rig_in_move(edit rng, order, length: span.powi(order))
  settings = rig.controller.settings
  move = usual_move(settings)

  // The new target is behind the process or ahead of it.
  way = rng.normal().sign()
  gap = max(spread(edit rng, 0.01, 2.0) * span.powi(order), 1.0) * move
  target = stopping_point(rig, way) + way * gap

  var longest = 0.0
  stay = response_samples(settings, 2.0 * span)
  var calm = Calm { stay, within: response_samples(settings, 1000.0 * F64(order)) }
  while calm.is_awaited() {
    left = way * (target - rig.step(target))
    longest = max(longest, left)
    expect left > -allowed_overshoot(longest, move)
    calm.note(left.abs() < 1e-4 * longest)
  }

  expect calm.has_lasted()
}
