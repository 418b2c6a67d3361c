// How noise slows the observer, on machines of any order, units and tuning, with drawn noise.

import adrc { Settings }
import random { Rng }
import ./helpers/drawn { drawn_machine, drawn_strength_ratio, spread }
import ./helpers/models { noise_that_slows_to }
import ./helpers/rig { Rig }
import ./helpers/scales { range_of, response_samples, samples_in, usual_move }

// A machine with a drawn jitter share, that's holding its load at 0.
fn jitter_rig(edit rng: Rng, order: Int) -> Rig {
  settings = Settings {
    ..drawn_machine(edit rng, order),
    jitter_share: spread(edit rng, 0.001, 0.03),
  }

  Rig.held_at(settings, 0.0).reseeded(edit rng)
}

// The samples that noise is averaged over.
fn memory(settings: Settings) -> Int { samples_in(settings, 20.0, settings.observer_speed) }

// Means over a run. `jitter` is the standard deviation of the estimate of the load.
data Means { noise: F64 = 0.0, speed: F64 = 0.0, jitter: F64 = 0.0 }

// Lets the controller get used to some noise, and then measures what it does.
fn means_under(edit rig: Rig, noise: F64) -> Means {
  rig.noise = noise
  rig.run(target: 0.0, samples: 5 * memory(rig.controller.settings))
  samples = 20 * memory(rig.controller.settings)
  var means = Means {}, variance = 0.0
  for _ in 0..samples {
    rig.step(target: 0.0)
    means.noise += rig.controller.noise() / F64(samples)
    means.speed += rig.controller.observer_speed / F64(samples)
    variance += (rig.controller.disturbance() - rig.process.load).powi(2) / F64(samples)
  }

  Means { ..means, jitter: variance.sqrt() }
}

test "noise is measured, and slows the observer just enough to hold the jitter" (seed: u32) {
  var rng = random.new(seed), rig = jitter_rig(edit rng, each(1..=6))
  settings = rig.controller.settings
  speed = spread(edit rng, 1.2 * settings.min_observer_speed, 0.8 * settings.observer_speed)
  means = means_under(edit rig, noise_that_slows_to(settings, speed))
  expect (means.noise / rig.noise).is_near(1.0, 0.15)
  expect (means.speed / speed).is_near(1.0, 0.1)
  expect (means.jitter / (settings.jitter_share * range_of(settings))).is_near(1.0, 0.35)
}

test "light noise doesn't slow the observer, heavy noise floors it, and it recovers" (seed: u32) {
  var rng = random.new(seed), rig = jitter_rig(edit rng, each(1..=6))
  settings = rig.controller.settings
  light = 0.5 * noise_that_slows_to(settings, settings.observer_speed)
  heavy = 2.0 * noise_that_slows_to(settings, settings.min_observer_speed)

  // Each of the gauge's memories takes a factor of e from the variance that it still holds.
  fading = 2 + (2.0 * (heavy / light).ln()).to_int_clamped()
  for (noise, memories, speed) in [
    (light, 2, settings.observer_speed),
    (heavy, 2, settings.min_observer_speed),
    (light, 2 * fading, settings.observer_speed),
  ] {
    rig.noise = noise
    rig.run(target: 0.0, samples: memories * memory(settings))
    for _ in 0..memory(settings) {
      rig.step(target: 0.0)
      expect rig.controller.observer_speed == speed
    }
  }
}

test "changes of load and target aren't taken for lasting noise" (seed: u32) {
  order = each(1..=6)
  var rng = random.new(seed)
  settings = drawn_machine(edit rng, order)
  var rig = Rig(settings, drawn_strength_ratio(edit rng, order))

  // At order 1, a step in the load shows fully in the next reading. If samples are far apart, that
  // surprises even the gauge, and so it counts as noise until it fades.
  is_abrupt = order == 1 and settings.observer_speed * settings.sample_period > 0.1
  least_share = if is_abrupt { 0.4 } else { 1.0 }
  for _ in 0..4 {
    rig.process.load = 0.5 * (rng.float() - 0.5) * range_of(settings) - settings.initial_command
    target = rng.normal() * usual_move(settings)
    for _ in 0..2 * memory(settings) {
      rig.step(target)
      expect rig.controller.observer_speed >= least_share * settings.observer_speed
    }

    expect rig.controller.observer_speed == settings.observer_speed
  }
}

test "a load is canceled under noise that floors the observer, with a rough strength" (seed: u32) {
  order = each(1..=2)
  var rng = random.new(seed)
  settings = drawn_machine(edit rng, order)
  var rig = Rig(settings, drawn_strength_ratio(edit rng, order)).reseeded(edit rng)
  rig.noise = 2.0 * noise_that_slows_to(settings, settings.min_observer_speed)
  rig.process.load = 0.6 * (rng.float() - 0.5) * range_of(settings) - settings.initial_command
  samples = response_samples(settings, 40.0)
  rig.run(target: 0.0, samples)
  errors = rig.run(target: 0.0, samples).map(output => output / rig.noise)

  // It's centered on the target, and shakes less than its readings do.
  expect (errors.sum() / F64(samples)).abs() < 0.2
  expect errors.sum(error => error * error) / F64(samples) < 1.0
}
