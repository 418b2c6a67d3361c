// The sizes and times that are natural for a machine, whatever its units.

import adrc { Settings }

pub fn range_of(settings: Settings) -> F64 { settings.max_command - settings.min_command }

// The size of a move that takes about half of the command's range, at the response speed.
pub fn usual_move(settings: Settings) -> F64 {
  push = settings.input_strength.abs() * range_of(settings) / 2.0
  push / settings.response_speed.powi(settings.order)
}

// The speed that makes a usual move in one of the response's time constants.
pub fn usual_speed(settings: Settings) -> F64 { usual_move(settings) * settings.response_speed }

pub fn limit_toward(settings: Settings, way: F64) -> F64 {
  if way > 0.0 { settings.max_rise_rate } else { settings.max_fall_rate }
}

// The speed of a change over one sample, as a share of its limit.
pub fn share_of_limit(settings: Settings, change: F64) -> F64 {
  change.abs() / settings.sample_period / limit_toward(settings, change)
}

// The samples in this many time constants of a speed.
pub fn samples_in(settings: Settings, time_constants: F64, speed: F64) -> Int {
  (time_constants / (speed * settings.sample_period)).ceil().to_int() else panic("too long a run")
}

// The samples in this many of the response's time constants.
pub fn response_samples(settings: Settings, time_constants: F64) -> Int {
  samples_in(settings, time_constants, settings.response_speed)
}
