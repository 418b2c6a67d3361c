// A step in the load has to be logged once, promptly and with its size.

import adrc { Settings }
import random
import ../helpers/drawn { drawn_strength_ratio, either_way, spread }
import ../helpers/load_log { coarse_rig, log_rig, threshold, top_settling, wait }
import ../helpers/machines { heater, usual_settings, winch }
import ../helpers/rig { Rig }
import ../helpers/scales { range_of, response_samples }
import ../helpers/trips { Trip }

test "each step in the load is logged once, just after it happens" {
  var rig = Rig(usual_settings(each(1, 2)), strength_ratio: each(0.5, 1.0, 2.0))
  loads = [0.0, 0.5, -0.3, 0.0]
  for load in loads {
    rig.process.load = load
    rig.run(target: 0.0, samples: 500)
  }

  changes = rig.controller.load_changes()
  expect changes.size == 3
  for i, change in changes {
    expect 0 < change.start - 500 * (i + 1) <= 25
    expect change.end - change.start <= 70
    expect change.before.is_near(loads[i], 0.05)
    expect change.after.is_near(loads[i + 1], 0.25 * (loads[i + 1] - loads[i]).abs())
  }
}

test "the threshold decides whether a small step is logged" {
  share = each(0.04, 0.06)
  var rig = Rig(Settings { ..usual_settings(each(1..=4)), load_change_share: share })
  rig.run(target: 0.0, samples: 500)
  rig.process.load = 0.1
  rig.run(target: 0.0, samples: 500)
  expect rig.controller.load_changes().size == if share < 0.05 { 1 } else { 0 }
}

test "a crate that bumps the hook before it lands is logged" {
  var rig = Rig.held_at(winch, 0.0)
  for (load, samples) in [(-196.2, 1000), (-296.2, 20), (-196.2, each(90..=120)), (-286.2, 1000)] {
    rig.process.load = load
    rig.run(target: 0.0, samples)
  }

  changes = rig.controller.load_changes()
  expect changes.size == 1
  expect changes[0].before.is_near(-196.2, 15.0) and changes[0].after.is_near(-286.2, 15.0)
}

test "an overload is logged once, and so is its end" {
  var rig = Rig(Settings { ..usual_settings(each(1, 2)), max_command_rate: 1.0 })
  for load in [0.0, 1.5, 0.0] {
    rig.process.load = load
    rig.run(target: 0.0, samples: 500)
  }

  expect rig.controller.load_changes().map(change => change.after.round_to(1)) == [1.5, 0.0]
}

test "taking the log empties it, and doesn't lose a change that's under way" {
  var rig = Rig(usual_settings(2))
  rig.run(target: 0.0, samples: 500)
  rig.process.load = 0.5
  rig.run(target: 0.0, samples: 500)
  rig.process.load = 0.0
  rig.run(target: 0.0, samples: 30)
  expect rig.controller.take_load_changes().map(change => change.start / 100) == [5]
  expect rig.controller.load_changes().is_empty()
  rig.run(target: 0.0, samples: 100)
  expect rig.controller.take_load_changes().map(change => change.start / 100) == [10]
}

// With samples far apart, a step in the load surprises the noise gauge too, and still has to be
// logged. The machine is twice as strong as it's told, and its load grows by this much at
// sample 300.
fn expect_step(settings: Settings, target: F64, step: F64, until: F64, is_logged: Bool) {
  var trip = Trip(Settings { ..settings, load_change_share: 0.02 }, strength_ratio: 2.0, target)
  trip.rig.run(target, samples: 300)
  trip.rig.process.load -= step
  trip.run(target, until: until - 300.0 * settings.sample_period)
  changes = trip.rig.controller.load_changes()
  expect changes.size == if is_logged { 1 } else { 0 }
  for change in changes {
    expect 300 <= change.start <= 305
    expect (change.before - change.after).is_near(step, 0.15 * step)
  }
}

test "a heater that's sampled every 4 s logs a clean step over its threshold" {
  watts = each(8.0, 13.0, 20.0, 30.0, 40.0)
  settings = Settings { ..heater, sample_period: 4.0 }
  expect_step(settings, target: 80.0, watts, until: 7200.0, is_logged: watts > 10.0)
}

test "a winch that's sampled every 0.07 s logs a clean step over its threshold" {
  newtons = each(10.0, 16.0, 25.0, 48.0)
  settings = Settings { ..winch, sample_period: 0.07 }
  expect_step(settings, target: 0.0, newtons, until: 140.0, is_logged: newtons > 12.0)
}

test "a step over the threshold is logged once, promptly, with its size" (seed: u32) {
  var rng = random.new(seed), rig = log_rig(edit rng, each(1..=6))
  settings = rig.controller.settings
  wait(edit rig, 2.1 + rng.float())
  happened = rig.controller.sample_count
  before = rig.process.load
  step =
    either_way(edit rng) * spread(edit rng, 1.25 * threshold(settings), 0.3 * range_of(settings))
  rig.process.load += step
  wait(edit rig, 10.0)

  changes = rig.controller.load_changes()
  expect changes.size == 1
  change = changes[0]
  expect 0 < change.start - happened <= top_settling(settings) / 2
  expect top_settling(settings) <= change.end - change.start <= 4 * top_settling(settings) + 1
  expect change.before.is_near(before, 0.05 * step.abs())
  expect change.after.is_near(before + step, 0.05 * step.abs())
}

test "a step over the threshold is logged once, with a rough strength" (seed: u32) {
  order = each(1..=4)
  var rng = random.new(seed)
  var rig = log_rig(edit rng, order, drawn_strength_ratio(edit rng, order))
  settings = rig.controller.settings
  wait(edit rig, 2.1 + rng.float())
  happened = rig.controller.sample_count
  step =
    either_way(edit rng) * spread(edit rng, 1.25 * threshold(settings), 0.35 * range_of(settings))
  rig.process.load += step
  wait(edit rig, 10.0)

  changes = rig.controller.load_changes()
  expect changes.size == 1
  expect 0 < changes[0].start - happened <= top_settling(settings) / 2
  expect (changes[0].after - changes[0].before) / step > 0.0
}

test "a step is logged however far apart samples are, even after a much larger one" (seed: u32) {
  var rng = random.new(seed), rig = coarse_rig(edit rng, each(1..=6))
  settings = rig.controller.settings
  wait(edit rig, 2.5 + rng.float())
  small = min(spread(edit rng, 1.25, 8.0) * threshold(settings), 0.2 * range_of(settings))
  for size in [small, 0.2 * range_of(settings), small] {
    happened = rig.controller.sample_count
    step = size * if rig.process.load > -settings.initial_command { -1.0 } else { 1.0 }
    rig.process.load += step
    wait(edit rig, 12.0 + 10.0 * rng.float())

    changes = rig.controller.take_load_changes()
    expect changes.size == 1
    expect 0 < changes[0].start - happened <= top_settling(settings) / 2
    expect (changes[0].after - changes[0].before) / step > 0.0
  }
}

// How far the real load is from where the log last put it, in thresholds.
fn unlogged_change(rig: Rig) -> F64 {
  settings = rig.controller.settings
  logged = rig.controller.load_changes().last()?.after else -settings.initial_command
  (rig.process.load - logged).abs() / threshold(settings)
}

// The first events in these two tests are mild, and the second test stops at order 3, since a
// command that's swinging can hide a step. See NOTES.md.
test "a step is logged, however soon it follows a false alarm" (seed: u32) {
  var rng = random.new(seed), rig = log_rig(edit rng, each(1..=6))
  settings = rig.controller.settings
  wait(edit rig, 2.1 + rng.float())

  // The alarm is a knock, or a step that's under the threshold.
  way = either_way(edit rng)
  held = rig.process.load
  rig.process.load += way * spread(edit rng, 0.5, 0.95) * threshold(settings)
  wait(edit rig, 0.3)
  if rng.chance(0.5) { rig.process.load = held }
  wait(edit rig, 1.5 * rng.float())
  rig.process.load += way * spread(edit rng, 1.5, 2.5) * threshold(settings)
  wait(edit rig, 10.0)
  expect unlogged_change(rig) < 1.0
}

test "the log ends on the real load, however soon one step follows another" (seed: u32) {
  var rng = random.new(seed), rig = log_rig(edit rng, each(1..=3))
  wait(edit rig, 2.1 + rng.float())
  way = either_way(edit rng)
  for gap in [0.1 + 1.5 * rng.float(), 10.0] {
    rig.process.load += way * spread(edit rng, 1.5, 2.0) * threshold(rig.controller.settings)
    wait(edit rig, gap)
  }

  expect unlogged_change(rig) < 0.5
}

test "a load that comes, and goes two settling times later, is logged twice" (seed: u32) {
  var rng = random.new(seed), rig = log_rig(edit rng, each(1..=6))
  wait(edit rig, 2.1 + rng.float())
  held = rig.process.load
  rig.process.load += either_way(edit rng) * spread(edit rng, 2.0, 4.0)
    * threshold(rig.controller.settings)
  wait(edit rig, 2.0 + rng.float())
  rig.process.load = held
  wait(edit rig, 10.0)
  expect rig.controller.load_changes().size == 2
}

test "an overload is logged once, and the limits that it leads to aren't" (seed: u32) {
  order = each(1..=4)
  var rng = random.new(seed)
  ratio = if rng.chance(0.3) { 1.0 } else { drawn_strength_ratio(edit rng, order) }
  var rig = log_rig(edit rng, order, ratio)
  settings = rig.controller.settings
  wait(edit rig, 2.1)
  step = either_way(edit rng) * spread(edit rng, 0.6, 2.0) * range_of(settings)
  rig.process.load += step
  rig.run(target: 0.0, samples: response_samples(settings, 20.0))
  expect rig.controller.command()
    == if step > 0.0 { settings.min_command } else { settings.max_command }
  expect rig.controller.load_changes().size == 1
  if ratio == 1.0 {
    expect rig.controller.disturbance().is_near(rig.process.load, 1e-6 * range_of(settings))
  }
}

test "loads that change in quick succession are logged in order, on real samples" (seed: u32) {
  var rng = random.new(seed), shaken = Rig(usual_settings(each(1, 2)))
  var last_end = -1
  for sample in 0..2000 {
    if rng.chance(0.03) { shaken.process.load = rng.normal() }
    shaken.step(target: 0.0)
    if sample % 250 != 249 { continue }
    for change in shaken.controller.take_load_changes() {
      expect last_end < change.start < change.end <= sample
      last_end = change.end
    }
  }

  expect last_end > 0
}
