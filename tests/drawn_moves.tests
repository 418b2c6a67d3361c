// Where long moves stop, on machines of any units and tuning.

import random
import ./helpers/drawn { motion_rig, spread }
import ./helpers/rig { Rig }
import ./helpers/scales { range_of, response_samples, usual_move }

test "a long move stops at its target, under a load that it wasn't told of" (seed: u32) {
  set_time_limit(120s)
  order = each(1..=6)
  var rng = random.new(seed), rig = motion_rig(edit rng, order)
  settings = rig.controller.settings
  rig.process.load += (0.5 + 0.4 * rng.float()) * rng.normal().sign() * range_of(settings) / 2.0

  // The move's time is in proportion to this. Half of the moves first set off the other way.
  span = spread(edit rng, 15.0, 30.0)
  target = rng.normal().sign() * usual_move(settings) * span.powi(order)
  if rng.chance(0.5) {
    rig.run(-target, response_samples(settings, 4.0 * rng.float() * span))
  }

  var progress = 0.0
  for _ in 0..response_samples(settings, 80.0 * span) {
    before = progress
    progress = rig.step(target) / target
    expect progress < 1.01
    if progress.is_near(1.0, 1e-4) and progress.is_near(before, 1e-7) { break }
  }

  expect progress.is_near(1.0, 1e-4)
}

// Runs with a drag that takes all of the command's reach at this speed, so that no path can make
// the process go faster. At order 1, the size limits do that by themselves.
fn step_with_drag(edit rig: Rig, target: F64, top_speed: F64) -> ignorable F64 {
  settings = rig.controller.settings
  if rig.process.state.get(1) is some(speed) {
    drag = range_of(settings) / 2.0 * speed / top_speed * settings.input_strength.sign()
    rig.process.load = -settings.initial_command - drag
  }

  rig.step(target)
}

test "a process that has fallen behind its path doesn't chase an old target" (seed: u32) {
  var rng = random.new(seed), rig = motion_rig(edit rng, each(1..=2))
  settings = rig.controller.settings
  move = rng.normal().sign() * usual_move(settings)
  swiftness = spread(edit rng, 0.5, 2.0)
  top_speed = swiftness * move.abs() * settings.response_speed
  old_target = spread(edit rng, 200.0, 1e5) * move
  duration = if rng.chance(0.5) {
    spread(edit rng, 0.01, 10.0)
  } else {
    spread(edit rng, 10.0, 50.0)
  }

  for _ in 0..response_samples(settings, duration) {
    step_with_drag(edit rig, old_target, top_speed)
  }

  // Distances are in usual moves. The new target is behind the process, at it or ahead of it.
  here = rig.process.output() / move
  target = here + if rng.chance(0.3) { 0.0 } else { 40.0 * (rng.float() - 0.5) }
  braking = 2.0 + 1.5 * swiftness * swiftness
  for _ in 0..response_samples(settings, 150.0) {
    expect step_with_drag(edit rig, target * move, top_speed) / move < max(here, target) + braking
  }

  expect (rig.process.output() / move).is_near(target, 0.01)
}

test "a path to a steady target never turns back, however the process strays" (seed: u32) {
  order = each(1..=6)
  var rng = random.new(seed), rig = motion_rig(edit rng, order)
  settings = rig.controller.settings
  span = spread(edit rng, 1.0, 10.0)
  target = rng.normal().sign() * usual_move(settings) * span.powi(order)
  var progress = 0.0
  for _ in 0..response_samples(settings, 10.0 * span) {
    if rng.chance(0.005) {
      rig.process.load = 0.5 * (rng.float() - 0.5) * range_of(settings) - settings.initial_command
    }

    before = progress
    rig.step(target)
    progress = rig.controller.shaped_target() / target
    expect before - 1e-9 <= progress <= 1.0 + 1e-9
  }
}
