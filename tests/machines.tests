// The machines that the tests control.

import adrc { Settings }
import random { Rng }
import ./rig { Rig }

pub const winch = Settings {
  order: 2,
  input_strength: 0.04,
  sample_period: 0.002,
  response_speed: 4.0,
  observer_speed: 40.0,
  min_observer_speed: 10.0,
  min_command: 0.0,
  max_command: 600.0,
  max_command_rate: 2000.0,
  initial_command: 196.2,
}

pub const heater = Settings {
  order: 1,
  input_strength: 0.002,
  sample_period: 0.1,
  response_speed: 0.05,
  observer_speed: 0.4,
  min_observer_speed: 0.1,
  min_command: 0.0,
  max_command: 500.0,
  max_command_rate: 100.0,
  initial_command: 120.0,
}

pub const gimbal = Settings {
  order: 2,
  input_strength: 200.0,
  sample_period: 0.001,
  response_speed: 20.0,
  observer_speed: 160.0,
  min_observer_speed: 40.0,
  min_command: -0.5,
  max_command: 0.5,
  max_command_rate: 50.0,
}

// A number from `low` to `high`, with each power of ten as likely as any other.
pub fn spread(edit rng: Rng, low: F64, high: F64) -> F64 { low * (high / low).pow(rng.float()) }

// A machine in any units, tuned much as README.md advises, with no rate limit. Its command may be
// one-way, and starts in the middle of its range.
pub fn drawn_machine(edit rng: Rng, order: Int) -> Settings {
  speed = spread(edit rng, 0.01, 100.0)
  range = spread(edit rng, 0.01, 1000.0)
  low = if rng.chance(0.3) { 0.0 } else { -range * rng.float() }
  Settings {
    order,
    input_strength: spread(edit rng, 1e-3, 1e3) * if rng.chance(0.5) { 1.0 } else { -1.0 },
    sample_period: spread(edit rng, 0.005, 0.05) / speed,
    response_speed: speed,
    observer_speed: spread(edit rng, 5.0, 10.0) * speed,
    min_observer_speed: spread(edit rng, 2.0, 3.0) * speed,
    min_command: low,
    max_command: low + range,
    initial_command: low + range / 2.0,
  }
}

// How many times as strong as it's told a machine really is. It's as rough as README.md allows, and
// usually at one end of that.
pub fn drawn_strength_ratio(edit rng: Rng, order: Int) -> F64 {
  (weakest, strongest) = match order {
    1..=2 => (0.5, 2.0)
    3..=4 => (0.75, 1.25)
    else => (1.0, 1.0)
  }

  match rng.below(3) {
    0 => weakest
    1 => strongest
    else => spread(edit rng, weakest, strongest)
  }
}

pub fn range_of(settings: Settings) -> F64 { settings.max_command - settings.min_command }

// The size of a move that takes about half of the command's range, at the response speed.
pub fn usual_move(settings: Settings) -> F64 {
  push = settings.input_strength.abs() * range_of(settings) / 2.0
  push / settings.response_speed.powi(settings.order)
}

// The samples in this many time constants of a speed.
pub fn samples_in(settings: Settings, time_constants: F64, speed: F64) -> Int {
  (time_constants / (speed * settings.sample_period)).ceil().to_int() else panic("too long a run")
}

// The white noise that shakes the estimate by just its share, at this observer speed. It's found by
// adding up the squares of the estimate's response to one wrong reading, and not by the package's
// formula.
pub fn noise_that_slows_to(settings: Settings, speed: F64) -> F64 {
  fixed = Settings { ..settings, observer_speed: speed, min_observer_speed: speed }
  var rig = Rig.held_at(fixed, 0.0), squares = 0.0
  blip = 1e-3 * usual_move(settings)
  for sample in 0..samples_in(settings, 40.0, speed) {
    rig.process.run(
      rig.controller.update(0.0, rig.process.output() + if sample == 1 { blip } else { 0.0 })
    )
    squares += (rig.controller.disturbance() - rig.process.load).powi(2)
  }

  blip * settings.jitter_share * range_of(settings) / squares.sqrt()
}
