// What mustn't be logged: a small, slow or brief change, a load from the start, a limit or noise.

import adrc { Controller, Settings }
import random
import ../helpers/drawn { drawn_strength_ratio, either_way, spread }
import ../helpers/load_log { coarse_rig, log_rig, threshold, top_settling, wait }
import ../helpers/machines { usual_settings }
import ../helpers/models { noise_that_slows_to, settling }
import ../helpers/rig { Rig }
import ../helpers/scales { range_of, response_samples, usual_move }

test "a load that was there from the start isn't a change" {
  var rig = Rig(usual_settings(each(1..=3)))
  rig.process.load = 0.7
  rig.run(target: 0.0, samples: 1000)
  expect rig.controller.load_changes().is_empty()
}

test "a slow drift isn't sudden" {
  var rig = Rig(usual_settings(each(1..=3)))
  for _ in 0..1000 {
    rig.process.load += 0.0009
    rig.step(target: 0.0)
  }

  expect rig.controller.load_changes().is_empty()
}

test "hitting the limits isn't logged, even with the strength wrong by a factor of two" {
  settings = Settings { ..usual_settings(each(1, 2)), max_command_rate: each(1.0, F64.infinity()) }
  var rig = Rig(Settings { ..settings, load_change_share: 0.001 }, each(0.5, 1.0, 2.0))

  // Stopping this takes all that a second-order process's actuator has.
  if settings.order == 2 { rig.process.state[1] = 10.0 }
  var hit_limit = false
  for sample in 0..4000 {
    previous = rig.controller.command()
    rig.step(target: if sample % 2000 < 1000 { 0.0 } else { 50.0 })
    command = rig.controller.command()
    hit_limit = hit_limit or command.abs() == 1.0 or (command - previous).abs().is_near(0.01, 1e-12)
  }

  expect hit_limit
  expect rig.controller.load_changes() == []
}

test "a burst of noise isn't logged, but a step under it is" {
  var rig = Rig { ..Rig(usual_settings(each(1, 2))), rng: random.new(each(0..10)) }
  rig.run(target: 0.0, samples: 500)
  rig.noise = 0.03
  rig.run(target: 0.0, samples: 2500)
  expect rig.controller.load_changes() == []
  rig.process.load = 0.5
  rig.run(target: 0.0, samples: 1000)
  expect rig.controller.load_changes().size == 1
}

test "one wild reading isn't logged" {
  var rig = Rig(usual_settings(each(1..=3)))
  rig.run(target: 0.0, samples: 500)
  rig.process.run(rig.controller.update(0.0, reading: each(0.01, 0.1, 1.0, 10.0, 1e4)))
  rig.run(target: 0.0, samples: 3000)
  expect rig.controller.load_changes() == []
}

test "a step under the threshold isn't logged, even with a rough strength" (seed: u32) {
  order = each(1..=6)
  var rng = random.new(seed)
  var rig = log_rig(edit rng, order, drawn_strength_ratio(edit rng, order))
  wait(edit rig, 2.1 + rng.float())
  rig.process.load += either_way(edit rng) * spread(edit rng, 0.3, 0.95)
    * threshold(rig.controller.settings)
  wait(edit rig, 10.0)
  expect rig.controller.load_changes() == []
}

test "a load that arrives in the first settling time isn't logged" (seed: u32) {
  order = each(1..=6)
  var rng = random.new(seed)
  var rig = log_rig(edit rng, order, drawn_strength_ratio(edit rng, order))
  if rng.chance(0.5) { wait(edit rig, rng.float()) }
  rig.process.load += 0.8 * (rng.float() - 0.5) * range_of(rig.controller.settings)
  wait(edit rig, 12.0)
  expect rig.controller.load_changes() == []
}

test "a short knock isn't logged" (seed: u32) {
  var rng = random.new(seed), rig = log_rig(edit rng, each(1..=6))
  wait(edit rig, 2.1 + rng.float())
  held = rig.process.load
  rig.process.load += either_way(edit rng) * spread(edit rng, 1.0, 5.0)
    * threshold(rig.controller.settings)
  wait(edit rig, spread(edit rng, 0.1, 0.3))
  rig.process.load = held
  wait(edit rig, 10.0)
  expect rig.controller.load_changes() == []
}

test "a drift of several thresholds isn't logged if it's slow" (seed: u32) {
  var rng = random.new(seed), rig = log_rig(edit rng, each(1..=6))
  settings = rig.controller.settings
  per_settling_time = either_way(edit rng) * spread(edit rng, 0.2, 0.5) * threshold(settings)
  wait(edit rig, 2.1)
  for _ in 0..12 * top_settling(settings) {
    rig.process.load += per_settling_time / F64(top_settling(settings))
    rig.step(target: 0.0)
  }

  expect rig.controller.load_changes() == []
}

test "long moves aren't logged, and don't move the estimate" (seed: u32) {
  order = each(1..=4)
  var rng = random.new(seed)
  ratio = if rng.chance(0.3) { 1.0 } else { drawn_strength_ratio(edit rng, order) }
  var rig = log_rig(edit rng, order, ratio)
  settings = rig.controller.settings
  wait(edit rig, 2.1)
  for _ in 0..4 {
    target = rng.normal() * spread(edit rng, 1.0, 100.0) * usual_move(settings)
    for _ in 0..response_samples(settings, spread(edit rng, 1.0, 10.0)) {
      rig.step(target)
      if ratio == 1.0 {
        expect rig.controller.disturbance().is_near(rig.process.load, 1e-6 * range_of(settings))
      }
    }
  }

  expect rig.controller.load_changes() == []
}

test "noise isn't logged, from the start or in a burst, but a step under it is" (seed: u32) {
  var rng = random.new(seed), rig = log_rig(edit rng, each(1..=3))
  settings = Settings { ..rig.controller.settings, strength_tolerance: each(2.0, 1.0) }
  rig.controller = Controller(settings)
  if rng.chance(0.5) { wait(edit rig, 3.0) }
  rig.noise =
    noise_that_slows_to(settings, spread(edit rng, 1.0, 5.0) * settings.min_observer_speed)
  slow_settling = settling(settings, settings.min_observer_speed)
  rig.run(target: 0.0, samples: 10 * slow_settling)
  expect rig.controller.load_changes() == []

  happened = rig.controller.sample_count
  rig.process.load += either_way(edit rng) * spread(edit rng, 0.25, 0.4) * range_of(settings)
  rig.run(target: 0.0, samples: 6 * slow_settling)
  changes = rig.controller.load_changes()
  expect changes.size == 1
  expect (changes[0].start - happened).abs() <= 2 * slow_settling
}

test "bursts of noise aren't logged, however far apart samples are" (seed: u32) {
  var rng = random.new(seed), rig = coarse_rig(edit rng, each(1..=3))
  settings = rig.controller.settings
  wait(edit rig, 2.5)
  for _ in 0..6 {
    rig.noise = spread(edit rng, 0.1, 30.0) * noise_that_slows_to(settings, settings.observer_speed)
    wait(edit rig, spread(edit rng, 0.1, 30.0))
    rig.noise = 0.0
    wait(edit rig, 10.0 * rng.float())
  }

  expect rig.controller.load_changes() == []
}
