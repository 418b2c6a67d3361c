// What a user says about the process, and the checks on it.

import ./control/chain { Order, max_order, pace_of }
import ./control/speed { SpeedLimits }

// The response's and the observer's speeds are in radians per second.
pub data Settings {
  // How many integrations lie between command and reading. It's 1 from a heater's power to its
  // temperature, and 2 from a motor's torque to its angle. It can be from 1 to 6.
  order: Int,

  // Roughly how much a command of 1 adds to the reading's rate of change (at order 1), to its
  // acceleration (at order 2), and so on. Its sign has to be right.
  input_strength: F64,

  // The seconds between updates.
  sample_period: F64,

  // How quickly the reading is brought to its target.
  response_speed: F64,

  // How quickly a disturbance is noticed. It's usually 5 to 10 times the response speed.
  observer_speed: F64,

  // Noise slows the observer from observer_speed, but never to less than this.
  min_observer_speed: F64,

  min_command: F64,
  max_command: F64,

  // The most that the command may change in a second.
  max_command_rate: F64 = F64.infinity(),

  // The command before the first update, which is assumed to be holding the process still.
  initial_command: F64 = 0.0,

  // How much noise may shake the estimate of the disturbance before the observer is slowed. It's a
  // standard deviation, as a share of the command's range at switch-on.
  jitter_share: F64 = 0.01,

  // The smallest load change that's logged, as a share of the command's range at switch-on.
  load_change_share: F64 = 0.1,

  // The factor by which the real strength may be larger or smaller than input_strength. It can be
  // from 1 to 10, and only decides which load changes are logged.
  strength_tolerance: F64 = 2.0,

  // How fast the reading may grow, and shrink, in its own units a second.
  max_rise_rate: F64 = F64.infinity(),
  max_fall_rate: F64 = F64.infinity(),

  // The least and the most that the sensor can really give. Other readings are refused.
  min_reading: F64 = -F64.infinity(),
  max_reading: F64 = F64.infinity(),
}

pub table BadSetting   | message: Str {
  order                | "order must be from 1 to 6"
  input_strength       | "input_strength must be finite, and not 0"
  sample_period        | "sample_period must be finite and above 0"
  response_speed       | "response_speed must be finite and above 0"
  observer_speed       | "observer_speed must be finite and above 0"
  min_observer_speed   | "min_observer_speed must be above 0, and at most observer_speed"
  command_range        | "min_command must be below max_command, and both must be within 1e100 of 0"
  max_command_rate     | "max_command_rate must let the command move"
  initial_command      | "initial_command must be from min_command to max_command"
  jitter_share         | "jitter_share must be finite and above 0"
  load_change_share    | "load_change_share must be finite and above 0"
  strength_tolerance   | "strength_tolerance must be from 1 to 10"
  out_of_scale         | "a speed or input_strength is too extreme for this order and sample_period"
  max_rise_rate        | "max_rise_rate must be above 0"
  max_fall_rate        | "max_fall_rate must be above 0"
  command_out_of_reach | "max_command_rate must let the command reach its new limits in one sample"
  reading_range        | "min_reading must be below max_reading"
}

pub BadSetting is Shown {
  fn text(self) -> Text { @message }
}

internal fn Settings.check(self) fails BadSetting {
  claim if succeeds { 1 <= @order <= max_order }
  claim if succeeds { -1e100 <= @min_command < @max_command <= 1e100 }
  claim if succeeds { @max_rise_rate > 0.0 and @max_fall_rate > 0.0 }

  if Order.of(@order) is none { fail :order }
  if not is_positive(@input_strength.abs()) { fail :input_strength }
  if not is_positive(@sample_period) { fail :sample_period }
  if not is_positive(@response_speed) { fail :response_speed }
  if not is_positive(@observer_speed) { fail :observer_speed }
  if not (0.0 < @min_observer_speed <= @observer_speed) { fail :min_observer_speed }
  check_command_range(@min_command, @max_command)
  if not (@max_command_step() > 0.0) { fail :max_command_rate }
  if not (@min_command <= @initial_command <= @max_command) { fail :initial_command }
  if not is_positive(@jitter_share) { fail :jitter_share }
  if not is_positive(@load_change_share) { fail :load_change_share }
  if not (1.0 <= @strength_tolerance <= 10.0) { fail :strength_tolerance }
  check_speed_limits(@max_rise_rate, @max_fall_rate)
  if not (@min_reading < @max_reading) { fail :reading_range }

  slowest = min(@response_speed, @min_observer_speed)
  smallest_gain = @pace(slowest).powi(@order + 1)
  if not (is_usable_factor(@reading_unit()) and is_usable_factor(smallest_gain)) {
    fail :out_of_scale
  }
}

internal fn check_command_range(min_command: F64, max_command: F64) fails BadSetting {
  if not (is_in_scale(min_command) and is_in_scale(max_command) and min_command < max_command) {
    fail :command_range
  }
}

internal fn check_speed_limits(max_rise_rate: F64, max_fall_rate: F64) fails BadSetting {
  claim succeeds == (max_rise_rate > 0.0 and max_fall_rate > 0.0)

  if not (max_rise_rate > 0.0) { fail :max_rise_rate }
  if not (max_fall_rate > 0.0) { fail :max_fall_rate }
}

internal fn Settings.command_range(self) -> F64 { @max_command - @min_command }

internal fn Settings.max_command_step(self) -> F64 { @max_command_rate * @sample_period }

internal fn Settings.pace(self, speed: F64) -> F64 { pace_of(speed * @sample_period) }

// Dividing a reading by this gives it a chain's units.
internal fn Settings.reading_unit(self) -> F64 { @input_strength * @sample_period.powi(@order) }

// In a chain's units, which run backward if the input does.
internal fn Settings.speed_limits(self) -> SpeedLimits {
  rise = @max_rise_rate * @sample_period / @reading_unit().abs()
  fall = @max_fall_rate * @sample_period / @reading_unit().abs()
  (up, down) = if @input_strength > 0.0 { (rise, fall) } else { (fall, rise) }
  SpeedLimits { up, down }
}

// Whether a number can be amplified by a filter and then squared, without overflowing an F64.
internal fn is_in_scale(number: F64) -> Bool { number.abs() <= 1e100 }

fn is_usable_factor(factor: F64) -> Bool { is_in_scale(factor) and is_in_scale(1.0 / factor) }

fn is_positive(number: F64) -> Bool { number.is_finite() and number > 0.0 }
