// How noise is measured, and how it slows the observer.

import adrc { Settings }
import random { Rng }
import ./helpers/drawn { drawn_machine, drawn_strength_ratio, spread }
import ./helpers/machines { usual_settings }
import ./helpers/models { noise_that_slows_to }
import ./helpers/rig { Rig }
import ./helpers/scales { range_of, samples_in, usual_move }

test "the noise is measured in the reading's units" {
  var rig = Rig(Settings { ..usual_settings(each(1..=3)), observer_speed: each(5.0, 15.0) })
  rig.noise = each(1e-4, 0.02)
  rig.run(target: 1.0, samples: 1000)
  expect rig.controller.noise().is_near(rig.noise, 0.15 * rig.noise)
}

test "the observer slows as noise grows, stops at its floor, and recovers afterward" {
  var rig = Rig(usual_settings(2))
  speeds = [0.001, 0.01, 0.03, 1.0, 0.001].map(noise => {
    rig.noise = noise
    rig.run(target: 0.0, samples: 2000)
    rig.controller.observer_speed
  })

  expect speeds[0] == 15.0
  expect 15.0 > speeds[1] > speeds[2] > 4.0
  expect speeds[3] == 4.0
  expect speeds[4] == 15.0
}

test "the observer slows just enough to hold the jitter at its share of the command's range" {
  share = each(0.005, 0.01)
  var rig =
    Rig(Settings { ..usual_settings(each(1..=3)), jitter_share: share, min_observer_speed: 1.0 })
  rig.noise = 0.02
  rig.run(target: 0.0, samples: 1000)
  var squares = 0.0
  for _ in 0..10_000 {
    rig.step(target: 0.0)
    squares += rig.controller.disturbance().powi(2)
  }

  expect (squares / 10_000.0).sqrt().is_near(2.0 * share, 0.2 * share)
}

test "load changes and target changes aren't taken for noise" {
  var rig = Rig(usual_settings(each(1, 2)), strength_ratio: each(0.5, 1.0, 2.0))
  for sample in 0..2000 {
    rig.process.load = if sample % 400 < 200 { 0.0 } else { 0.6 }
    rig.step(target: if sample % 700 < 350 { 3.0 } else { -3.0 })
    expect rig.controller.observer_speed == 15.0
  }
}

test "a vibration that's too fast to cancel counts as noise" {
  var rig = Rig(usual_settings(2))
  for sample in 0..1000 {
    reading = rig.process.output() + 0.03 * F64(sample).sin()
    rig.process.run(rig.controller.update(0.0, reading))
  }

  expect rig.controller.observer_speed < 10.0
}

// A machine with a drawn jitter share, that's holding its load at 0.
fn jitter_rig(edit rng: Rng, order: Int) -> Rig {
  settings = Settings {
    ..drawn_machine(edit rng, order),
    jitter_share: spread(edit rng, 0.001, 0.03),
  }

  Rig.held_at(settings, 0.0).reseeded(edit rng)
}

// The samples that noise is averaged over.
fn memory(settings: Settings) -> Int { samples_in(settings, 20.0, settings.observer_speed) }

// Means over a run. `jitter` is the standard deviation of the estimate of the load.
data Means { noise: F64 = 0.0, speed: F64 = 0.0, jitter: F64 = 0.0 }

// Lets the controller get used to some noise, and then measures what it does.
fn means_under(edit rig: Rig, noise: F64) -> Means {
  rig.noise = noise
  rig.run(target: 0.0, samples: 5 * memory(rig.controller.settings))
  samples = 20 * memory(rig.controller.settings)
  var means = Means {}, variance = 0.0
  for _ in 0..samples {
    rig.step(target: 0.0)
    means.noise += rig.controller.noise() / F64(samples)
    means.speed += rig.controller.observer_speed / F64(samples)
    variance += (rig.controller.disturbance() - rig.process.load).powi(2) / F64(samples)
  }

  Means { ..means, jitter: variance.sqrt() }
}

test "noise is measured, and slows the observer just enough to hold the jitter" (seed: u32) {
  var rng = random.new(seed), rig = jitter_rig(edit rng, each(1..=6))
  settings = rig.controller.settings
  speed = spread(edit rng, 1.2 * settings.min_observer_speed, 0.8 * settings.observer_speed)
  means = means_under(edit rig, noise_that_slows_to(settings, speed))
  expect (means.noise / rig.noise).is_near(1.0, 0.15)
  expect (means.speed / speed).is_near(1.0, 0.1)
  expect (means.jitter / (settings.jitter_share * range_of(settings))).is_near(1.0, 0.35)
}

test "light noise doesn't slow the observer, heavy noise floors it, and it recovers" (seed: u32) {
  var rng = random.new(seed), rig = jitter_rig(edit rng, each(1..=6))
  settings = rig.controller.settings
  light = 0.5 * noise_that_slows_to(settings, settings.observer_speed)
  heavy = 2.0 * noise_that_slows_to(settings, settings.min_observer_speed)

  // Each of the gauge's memories takes a factor of e from the variance that it still holds.
  fading = 2 + (2.0 * (heavy / light).ln()).to_int_clamped()
  for (noise, memories, speed) in [
    (light, 2, settings.observer_speed),
    (heavy, 2, settings.min_observer_speed),
    (light, 2 * fading, settings.observer_speed),
  ] {
    rig.noise = noise
    rig.run(target: 0.0, samples: memories * memory(settings))
    for _ in 0..memory(settings) {
      rig.step(target: 0.0)
      expect rig.controller.observer_speed == speed
    }
  }
}

test "changes of load and target aren't taken for lasting noise" (seed: u32) {
  order = each(1..=6)
  var rng = random.new(seed)
  settings = drawn_machine(edit rng, order)
  var rig = Rig(settings, drawn_strength_ratio(edit rng, order))

  // At order 1, a step in the load shows fully in the next reading. If samples are far apart, that
  // surprises even the gauge, and so it counts as noise until it fades.
  is_abrupt = order == 1 and settings.observer_speed * settings.sample_period > 0.1
  least_share = if is_abrupt { 0.4 } else { 1.0 }
  for _ in 0..4 {
    rig.process.load = 0.5 * (rng.float() - 0.5) * range_of(settings) - settings.initial_command
    target = rng.normal() * usual_move(settings)
    for _ in 0..2 * memory(settings) {
      rig.step(target)
      expect rig.controller.observer_speed >= least_share * settings.observer_speed
    }

    expect rig.controller.observer_speed == settings.observer_speed
  }
}
