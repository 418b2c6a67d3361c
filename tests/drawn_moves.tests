// Where long moves stop, on machines of any units and tuning.

import adrc { Settings }
import random { Rng }
import ./machines { drawn_machine, drawn_strength_ratio, range_of, samples_in, spread, usual_move }
import ./rig { Rig }

// A machine with a rough strength, and perhaps a rate limit, that's holding its load at 0. Its
// samples are far apart, since these runs are long.
fn drawn_rig(edit rng: Rng, order: Int) -> Rig {
  var settings = drawn_machine(edit rng, order)
  settings.sample_period = spread(edit rng, 0.03, 0.05) / settings.response_speed
  if rng.chance(0.5) {
    settings.max_command_rate =
      spread(edit rng, 0.5, 5.0) * range_of(settings) * settings.response_speed
  }

  var rig = Rig(settings, drawn_strength_ratio(edit rng, order))
  rig.process.load = -settings.initial_command
  rig
}

// The samples in this many of the response's time constants.
fn response_samples(settings: Settings, time_constants: F64) -> Int {
  samples_in(settings, time_constants, settings.response_speed)
}

test "a long move stops at its target, under a load that it wasn't told of" (seed: u32) {
  set_time_limit(120s)
  order = each(1..=6)
  var rng = random.new(seed), rig = drawn_rig(edit rng, order)
  settings = rig.controller.settings
  rig.process.load += (0.5 + 0.4 * rng.float()) * rng.normal().sign() * range_of(settings) / 2.0

  // The move's time is in proportion to this. Half of the moves first set off the other way.
  span = spread(edit rng, 15.0, 30.0)
  target = rng.normal().sign() * usual_move(settings) * span.powi(order)
  if rng.chance(0.5) {
    rig.run(-target, response_samples(settings, 4.0 * rng.float() * span))
  }

  var progress = 0.0
  for _ in 0..response_samples(settings, 80.0 * span) {
    before = progress
    progress = rig.step(target) / target
    expect progress < 1.01
    if progress.is_near(1.0, 1e-4) and progress.is_near(before, 1e-7) { break }
  }

  expect progress.is_near(1.0, 1e-4)
}
