// A steady load has to be found and canceled, even with a rough strength.

import adrc { Settings }
import random
import ./helpers/drawn { drawn_machine, drawn_strength_ratio, spread }
import ./helpers/machines { usual_settings }
import ./helpers/measures { Calm }
import ./helpers/models { noise_that_slows_to }
import ./helpers/rig { Rig }
import ./helpers/scales { range_of, response_samples, usual_move }

test "a steady load is found and canceled, with the strength wrong by a factor of two" {
  var rig = Rig(usual_settings(each(1, 2)), strength_ratio: each(0.5, 1.0, 2.0))
  rig.process.load = each(-0.6, 0.3)
  rig.run(target: 0.5, samples: 1500)
  expect rig.process.output().is_near(0.5, 1e-6)
  expect rig.controller.disturbance().is_near(rig.process.load, 1e-6)
}

test "orders 3 and 4 cancel a load, with the strength wrong by a quarter" {
  var rig = Rig(usual_settings(each(3, 4)), strength_ratio: each(0.75, 1.0, 1.25))
  rig.process.load = 0.2
  rig.run(target: 0.5, samples: 2500)
  expect rig.process.output().is_near(0.5, 1e-6)
}

test "every order cancels a light load, given the exact strength" {
  var rig = Rig(Settings { ..usual_settings(each(1..=6)), observer_speed: 6.0 })
  rig.process.load = 1e-6
  rig.run(target: 0.0, samples: 4000)
  expect rig.process.output().is_near(0.0, 1e-12)
  expect rig.controller.disturbance().is_near(1e-6, 1e-12)
}

test "the highest order cancels a load that takes most of its command" {
  var rig = Rig(usual_settings(6))
  rig.process.load = 0.9
  rig.run(target: 0.0, samples: 20_000)
  expect rig.process.output().is_near(0.0, 1e-6)
}

test "any order that's accepted cancels a load that its actuator can hold" (seed: u32) {
  var rng = random.new(seed)
  rate = if rng.chance(0.3) { F64.infinity() } else { 10.0.pow(rng.float()) }
  load = 0.9 * (2.0 * rng.float() - 1.0)
  for order in 1..=6 {
    var rig = Rig(Settings { ..usual_settings(order), max_command_rate: rate })
    rig.process.load = load
    expect settles_at_zero(edit rig, seconds: 400)
  }
}

// Whether the process comes to stay at a target of 0, for ten seconds, within this long.
fn settles_at_zero(edit rig: Rig, seconds: Int) -> Bool {
  for _ in 0..seconds by 10 {
    if rig.run(target: 0.0, samples: 1000).all(output => output.is_near(0.0, 1e-6)) { return true }
  }

  false
}

test "any machine cancels a load, with a rough strength and a tight rate limit" (seed: u32) {
  set_time_limit(120s)
  order = each(1..=6)
  var rng = random.new(seed), settings = drawn_machine(edit rng, order)

  // It takes this many of the response's time constants for the command to get to a size limit.
  ramp = spread(edit rng, 0.1, 30.0)
  reach = range_of(settings) / 2.0
  settings.max_command_rate = reach * settings.response_speed / ramp

  // Above order 4, a heavier load can be too much for an F64. See NOTES.md.
  weight = rng.float() * if order <= 4 { 0.95 } else { 0.8 }
  var rig = Rig(settings, drawn_strength_ratio(edit rng, order))
  rig.process.load = weight * reach * rng.normal().sign() - settings.initial_command
  move = usual_move(settings)
  target = if rng.chance(0.5) { 0.0 } else { move * rng.normal() }

  // The time that's allowed is about twice the longest that has been seen.
  patience = 6.0 * F64(order) * (ramp + 6.0) / (1.0 - weight)
  stay = response_samples(settings, 20.0)
  var calm = Calm { stay, within: response_samples(settings, patience) + stay }
  while calm.is_awaited() { calm.note(rig.step(target).is_near(target, 1e-6 * move)) }
  expect calm.has_lasted()
  expect rig.controller.disturbance().is_near(rig.process.load, 1e-3 * reach)
}

test "a third-order process stops swinging under a tight rate limit" {
  var rig = Rig(Settings { ..usual_settings(3), max_command_rate: 0.2 })
  rig.process.load = 0.3
  expect settles_at_zero(edit rig, seconds: 100)
}

test "an input that works backward is controlled" {
  var rig = Rig(Settings { ..usual_settings(2), input_strength: -4.0 })
  rig.process.load = 0.4
  rig.run(target: 0.5, samples: 1500)
  expect rig.process.output().is_near(0.5, 1e-6)
  expect rig.controller.disturbance().is_near(0.4, 1e-6)
}

test "speeds far above the sample rate are still stable" {
  var rig =
    Rig(Settings { ..usual_settings(each(1..=3)), response_speed: 1e6, observer_speed: 1e7 })
  rig.process.load = 0.01
  rig.run(target: 0.0, samples: 100)
  expect rig.process.output().is_near(0.0, 1e-12)
}

test "a spring and friction that the controller isn't told of are canceled" {
  var rig = Rig(usual_settings(2))
  for _ in 0..2000 {
    rig.process.load = -1.5 * rig.process.state[0] - 0.5 * rig.process.state[1]
    rig.step(target: 0.5)
  }

  expect rig.process.output().is_near(0.5, 1e-6)
}

test "taking over a process that's being held still doesn't bump it" {
  var rig = Rig.held_at(Settings { ..usual_settings(each(1..=3)), initial_command: 0.4 }, 20.0)
  expect rig.run(target: 20.0, samples: 100).all(output => output == 20.0)
}

test "a heater with a slow, coarse sensor holds its temperature when a door is opened" {
  var heater = adrc.Controller(Settings {
    order: 1,
    input_strength: 0.002,
    sample_period: 0.1,
    response_speed: 0.05,
    observer_speed: 0.3,
    min_observer_speed: 0.1,
    min_command: 0.0,
    max_command: 500.0,
    max_command_rate: 100.0,
  })

  var temperature = 20.0, sensed = 20.0
  for sample in 0..9000 {
    watts = heater.update(target: 80.0, reading: (sensed * 4.0).round() / 4.0)
    loss = (temperature - 20.0) * if sample < 5000 { 2.0 } else { 5.0 }
    temperature += 0.1 * 0.0015 * (watts - loss)
    sensed += 0.05 * (temperature - sensed)
    expect temperature < 80.25
  }

  expect temperature.is_near(80.0, 0.25)
  expect heater.load_changes().map(change => change.start / 100) == [50]
}

test "a load is canceled under noise" {
  var rig = Rig(usual_settings(each(1, 2)))
  rig.noise = 0.03
  rig.process.load = 0.5
  outputs = rig.run(target: 1.0, samples: 3000)
  expect outputs[1000..].all(output => output.is_near(1.0, 0.05))
}

test "a load is canceled under noise that floors the observer, with a rough strength" (seed: u32) {
  order = each(1..=2)
  var rng = random.new(seed)
  settings = drawn_machine(edit rng, order)
  var rig = Rig(settings, drawn_strength_ratio(edit rng, order)).reseeded(edit rng)
  rig.noise = 2.0 * noise_that_slows_to(settings, settings.min_observer_speed)
  rig.process.load = 0.6 * (rng.float() - 0.5) * range_of(settings) - settings.initial_command
  samples = response_samples(settings, 40.0)
  rig.run(target: 0.0, samples)
  errors = rig.run(target: 0.0, samples).map(output => output / rig.noise)

  // It's centered on the target, and shakes less than its readings do.
  expect (errors.sum() / F64(samples)).abs() < 0.2
  expect errors.sum(error => error * error) / F64(samples) < 1.0
}
