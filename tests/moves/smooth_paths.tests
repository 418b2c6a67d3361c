// The path that a jump in the target is shaped into.

import adrc { Settings }
import random
import ../helpers/drawn { motion_rig, spread }
import ../helpers/machines { usual_settings }
import ../helpers/rig { Rig }
import ../helpers/scales { range_of, response_samples, usual_move }

test "the process follows a path that runs straight to the target" {
  rate = each(0.5, F64.infinity())
  var rig = Rig(Settings { ..usual_settings(each(2..=4)), max_command_rate: rate })
  target = each(0.5, 100.0)
  for _ in 0..4500 {
    before = rig.process.output()
    after = rig.step(target)
    expect rig.controller.shaped_target().is_near(before, 1e-7)
    expect before - 1e-9 <= after <= target + 1e-9
    expect rig.controller.command().abs() <= 0.6
  }

  expect rig.process.output().is_near(target, 1e-6)
}

test "a jump in the target doesn't make the command jump" {
  var rig = Rig(usual_settings(each(1..=3)))
  for sample in 0..600 {
    previous = rig.controller.command()
    rig.step(target: if sample < 100 { 1.0 } else { 0.0 })

    // Unshaped, it would jump by 1.
    expect rig.controller.command().is_near(previous, 0.03)
  }
}

test "the path starts from the first reading" {
  var rig = Rig.held_at(usual_settings(2), 20.0)
  rig.step(target: 80.0)
  expect rig.controller.shaped_target().is_near(20.0, 1e-12)
}

test "a path to a steady target never turns back, however the process strays" (seed: u32) {
  order = each(1..=6)
  var rng = random.new(seed), rig = motion_rig(edit rng, order)
  settings = rig.controller.settings
  span = spread(edit rng, 1.0, 10.0)
  target = rng.normal().sign() * usual_move(settings) * span.powi(order)
  var progress = 0.0
  for _ in 0..response_samples(settings, 10.0 * span) {
    if rng.chance(0.005) {
      rig.process.load = 0.5 * (rng.float() - 0.5) * range_of(settings) - settings.initial_command
    }

    before = progress
    rig.step(target)
    progress = rig.controller.shaped_target() / target
    expect before - 1e-9 <= progress <= 1.0 + 1e-9
  }
}
