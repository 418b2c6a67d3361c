// The fixed machines that the tests control.

import adrc { Settings }

pub const winch = Settings {
  order: 2,
  input_strength: 0.04,
  sample_period: 0.002,
  response_speed: 4.0,
  observer_speed: 40.0,
  min_observer_speed: 10.0,
  min_command: 0.0,
  max_command: 600.0,
  max_command_rate: 2000.0,
  initial_command: 196.2,
}

pub const heater = Settings {
  order: 1,
  input_strength: 0.002,
  sample_period: 0.1,
  response_speed: 0.05,
  observer_speed: 0.4,
  min_observer_speed: 0.1,
  min_command: 0.0,
  max_command: 500.0,
  max_command_rate: 100.0,
  initial_command: 120.0,
}

pub const gimbal = Settings {
  order: 2,
  input_strength: 200.0,
  sample_period: 0.001,
  response_speed: 20.0,
  observer_speed: 160.0,
  min_observer_speed: 40.0,
  min_command: -0.5,
  max_command: 0.5,
  max_command_rate: 50.0,
}

pub const limited_winch = Settings { ..winch, max_rise_rate: 1.0, max_fall_rate: 0.5 }

// The input's strength grows with the order so that, at any order, a move of about 1 at the
// response speed takes a command of about 1.
pub fn usual_settings(order: Int) -> Settings {
  Settings {
    order,
    input_strength: 2.0.powi(order),
    sample_period: 0.01,
    response_speed: 2.0,
    observer_speed: 15.0,
    min_observer_speed: 4.0,
    min_command: -1.0,
    max_command: 1.0,
  }
}
