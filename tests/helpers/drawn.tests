// Machines and limits that are drawn at random.

import adrc { Controller, Settings }
import random { Rng }
import ./rig { Rig }
import ./scales { range_of, usual_speed }

// A number from `low` to `high`, with each power of ten as likely as any other.
pub fn spread(edit rng: Rng, low: F64, high: F64) -> F64 { low * (high / low).pow(rng.float()) }

pub fn either_way(edit rng: Rng) -> F64 {
  if rng.chance(0.5) { 1.0 } else { -1.0 }
}

// A machine in any units, tuned much as README.md advises, with no rate limit. Its command may be
// one-way, and starts in the middle of its range.
pub fn drawn_machine(edit rng: Rng, order: Int) -> Settings {
  speed = spread(edit rng, 0.01, 100.0)
  range = spread(edit rng, 0.01, 1000.0)
  low = if rng.chance(0.3) { 0.0 } else { -range * rng.float() }
  Settings {
    order,
    input_strength: spread(edit rng, 1e-3, 1e3) * if rng.chance(0.5) { 1.0 } else { -1.0 },
    sample_period: spread(edit rng, 0.005, 0.05) / speed,
    response_speed: speed,
    observer_speed: spread(edit rng, 5.0, 10.0) * speed,
    min_observer_speed: spread(edit rng, 2.0, 3.0) * speed,
    min_command: low,
    max_command: low + range,
    initial_command: low + range / 2.0,
  }
}

// How many times as strong as it's told a machine really is. It's as rough as README.md allows, and
// usually at one end of that.
pub fn drawn_strength_ratio(edit rng: Rng, order: Int) -> F64 {
  (weakest, strongest) = match order {
    1..=2 => (0.5, 2.0)
    3..=4 => (0.75, 1.25)
    else => (1.0, 1.0)
  }

  match rng.below(3) {
    0 => weakest
    1 => strongest
    else => spread(edit rng, weakest, strongest)
  }
}

// A machine with a rough strength, and perhaps a rate limit, that's holding its load at 0. Its
// samples are far apart, since these runs are long.
pub fn motion_rig(edit rng: Rng, order: Int) -> Rig {
  var settings = drawn_machine(edit rng, order)
  settings.sample_period = spread(edit rng, 0.03, 0.05) / settings.response_speed
  if rng.chance(0.5) {
    settings.max_command_rate =
      spread(edit rng, 0.5, 5.0) * range_of(settings) * settings.response_speed
  }

  Rig.held_at(settings, 0.0, drawn_strength_ratio(edit rng, order))
}

// A machine with a rough strength that's holding its load at 0. It has a limit of `slowest` to
// `fastest` usual speeds for going up (1) or down (-1), and perhaps one for the other way.
pub fn limited_rig(edit rng: Rng, order: Int, way: F64, slowest: F64, fastest: F64) -> Rig {
  var rig = motion_rig(edit rng, order)
  settings = rig.controller.settings
  ahead = spread(edit rng, slowest, fastest) * usual_speed(settings)
  back = match rng.below(3) {
    0 => ahead
    1 => F64.infinity()
    else => spread(edit rng, slowest, fastest) * usual_speed(settings)
  }

  (max_rise_rate, max_fall_rate) = if way > 0.0 { (ahead, back) } else { (back, ahead) }
  rig.controller = Controller(Settings { ..settings, max_rise_rate, max_fall_rate })
  rig
}

// Limits that leave from `least` to `most` times the room that `initial_command` had on each side.
pub fn drawn_limits(edit rng: Rng, settings: Settings, least: F64, most: F64) -> (F64, F64) {
  reach = range_of(settings) / 2.0
  below = spread(edit rng, least, most) * reach
  above = spread(edit rng, least, most) * reach
  (settings.initial_command - below, settings.initial_command + above)
}
