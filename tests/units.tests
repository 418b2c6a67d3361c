// A controller knows nothing of meters or seconds, so what's tested in some units holds in others.

import adrc { Settings }
import random
import ./helpers/drawn { drawn_machine, drawn_strength_ratio, spread }
import ./helpers/rig { Rig }
import ./helpers/scales { limit_toward, range_of, usual_move, usual_speed }

// What each kind of number is multiplied by. Powers of two change no rounding.
data Units { reading: F64, command: F64, time: F64 }

fn converted(settings: Settings, units: Units) -> Settings {
  limits = [settings.min_command * units.command, settings.max_command * units.command]
  Settings {
    ..settings,
    input_strength: settings.input_strength * units.reading / units.command
      / units.time.powi(settings.order),
    sample_period: settings.sample_period * units.time,
    response_speed: settings.response_speed / units.time,
    observer_speed: settings.observer_speed / units.time,
    min_observer_speed: settings.min_observer_speed / units.time,
    min_command: min(limits[0], limits[1]),
    max_command: max(limits[0], limits[1]),
    max_command_rate: settings.max_command_rate * units.command.abs() / units.time,
    initial_command: settings.initial_command * units.command,
    max_rise_rate: limit_toward(settings, units.reading) * units.reading.abs() / units.time,
    max_fall_rate: limit_toward(settings, -units.reading) * units.reading.abs() / units.time,
  }
}

test "other units, or a sensor or motor that's turned around, change nothing" (seed: u32) {
  order = each(1..=6)
  var rng = random.new(seed), settings = drawn_machine(edit rng, order)
  settings.max_command_rate =
    spread(edit rng, 0.1, 100.0) * range_of(settings) * settings.response_speed
  units = Units {
    reading: rng.normal().sign().ldexp(rng.below(81) - 40),
    command: rng.normal().sign().ldexp(rng.below(81) - 40),
    time: 1.0.ldexp(rng.below(21) - 10),
  }

  if each(false, true) {
    settings.max_rise_rate = spread(edit rng, 0.01, 10.0) * usual_speed(settings)
    settings.max_fall_rate = spread(edit rng, 0.01, 10.0) * usual_speed(settings)
  }

  var rig = Rig(settings, drawn_strength_ratio(edit rng, order)), target = 0.0, noise = 0.0
  var other = adrc.Controller(converted(settings, units))
  for _ in 0..1000 {
    if rng.chance(0.003) { target = 10.0 * rng.normal() * usual_move(settings) }
    if rng.chance(0.003) { noise = spread(edit rng, 1e-8, 0.1) * usual_move(settings) }
    if rng.chance(0.005) {
      rig.process.load = (rng.float() - 0.5) * range_of(settings) - settings.initial_command
    }

    reading = rig.process.output() + noise * rng.normal()
    command = rig.controller.update(target, reading)
    rig.process.run(command)
    expect other.update(target * units.reading, reading * units.reading) == command * units.command
    expect other.disturbance() == rig.controller.disturbance() * units.command
    expect other.shaped_target() == rig.controller.shaped_target() * units.reading
    expect other.noise() == rig.controller.noise() * units.reading.abs()
    expect other.observer_speed == rig.controller.observer_speed / units.time
  }

  expect other.load_changes() == rig.controller.load_changes().map(change => adrc.LoadChange {
    ..change,
    before: change.before * units.command,
    after: change.after * units.command,
  })
}
