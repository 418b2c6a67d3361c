// Which changes get logged, on machines of any order, units and tuning. The times and sizes here
// are those in NOTES.md.

import adrc { Controller, Settings }
import random { Rng }
import ./helpers/drawn { drawn_machine, drawn_strength_ratio, spread }
import ./helpers/models { noise_that_slows_to, settling }
import ./helpers/rig { Rig }
import ./helpers/scales { range_of, response_samples, usual_move, usual_speed }

fn top_settling(settings: Settings) -> Int { settling(settings, settings.observer_speed) }

fn threshold(settings: Settings) -> F64 { settings.load_change_share * range_of(settings) }

// A machine with a drawn threshold, and perhaps a rate limit, that's holding its load at 0.
fn log_rig(edit rng: Rng, order: Int, strength_ratio: F64 = 1.0) -> Rig {
  var settings = drawn_machine(edit rng, order)
  settings.load_change_share = spread(edit rng, 0.005, 0.1)
  if rng.chance(0.5) {
    settings.max_command_rate =
      spread(edit rng, 0.1, 10.0) * range_of(settings) * settings.response_speed
  }

  Rig.held_at(settings, 0.0, strength_ratio).reseeded(edit rng)
}

// Holds a target of 0 for this many of the observer's settling times, at its top speed.
fn wait(edit rig: Rig, settling_times: F64) {
  samples = settling_times * F64(top_settling(rig.controller.settings))
  rig.run(target: 0.0, samples: samples.to_int() else panic("too long a run"))
}

fn either_way(edit rng: Rng) -> F64 {
  if rng.chance(0.5) { 1.0 } else { -1.0 }
}

test "a step over the threshold is logged once, promptly, with its size" (seed: u32) {
  var rng = random.new(seed), rig = log_rig(edit rng, each(1..=6))
  settings = rig.controller.settings
  wait(edit rig, 2.1 + rng.float())
  happened = rig.controller.sample_count
  before = rig.process.load
  step =
    either_way(edit rng) * spread(edit rng, 1.25 * threshold(settings), 0.3 * range_of(settings))
  rig.process.load += step
  wait(edit rig, 10.0)

  changes = rig.controller.load_changes()
  expect changes.size == 1
  change = changes[0]
  expect 0 < change.start - happened <= top_settling(settings) / 2
  expect top_settling(settings) <= change.end - change.start <= 4 * top_settling(settings) + 1
  expect change.before.is_near(before, 0.05 * step.abs())
  expect change.after.is_near(before + step, 0.05 * step.abs())
}

test "a step over the threshold is logged once, with a rough strength" (seed: u32) {
  order = each(1..=4)
  var rng = random.new(seed)
  var rig = log_rig(edit rng, order, drawn_strength_ratio(edit rng, order))
  settings = rig.controller.settings
  wait(edit rig, 2.1 + rng.float())
  happened = rig.controller.sample_count
  step =
    either_way(edit rng) * spread(edit rng, 1.25 * threshold(settings), 0.35 * range_of(settings))
  rig.process.load += step
  wait(edit rig, 10.0)

  changes = rig.controller.load_changes()
  expect changes.size == 1
  expect 0 < changes[0].start - happened <= top_settling(settings) / 2
  expect (changes[0].after - changes[0].before) / step > 0.0
}

// A machine with a rough strength, whose samples are up to as far apart as README.md allows.
fn coarse_rig(edit rng: Rng, order: Int) -> Rig {
  var settings = copy log_rig(edit rng, order).controller.settings
  settings.sample_period = spread(edit rng, 0.1, 0.25) / settings.response_speed
  Rig.held_at(settings, 0.0, drawn_strength_ratio(edit rng, order)).reseeded(edit rng)
}

test "a step is logged however far apart samples are, even after a much larger one" (seed: u32) {
  var rng = random.new(seed), rig = coarse_rig(edit rng, each(1..=6))
  settings = rig.controller.settings
  wait(edit rig, 2.5 + rng.float())
  small = min(spread(edit rng, 1.25, 8.0) * threshold(settings), 0.2 * range_of(settings))
  for size in [small, 0.2 * range_of(settings), small] {
    happened = rig.controller.sample_count
    step = size * if rig.process.load > -settings.initial_command { -1.0 } else { 1.0 }
    rig.process.load += step
    wait(edit rig, 12.0 + 10.0 * rng.float())

    changes = rig.controller.take_load_changes()
    expect changes.size == 1
    expect 0 < changes[0].start - happened <= top_settling(settings) / 2
    expect (changes[0].after - changes[0].before) / step > 0.0
  }
}

test "bursts of noise aren't logged, however far apart samples are" (seed: u32) {
  var rng = random.new(seed), rig = coarse_rig(edit rng, each(1..=3))
  settings = rig.controller.settings
  wait(edit rig, 2.5)
  for _ in 0..6 {
    rig.noise = spread(edit rng, 0.1, 30.0) * noise_that_slows_to(settings, settings.observer_speed)
    wait(edit rig, spread(edit rng, 0.1, 30.0))
    rig.noise = 0.0
    wait(edit rig, 10.0 * rng.float())
  }

  expect rig.controller.load_changes() == []
}

test "a step under the threshold isn't logged, even with a rough strength" (seed: u32) {
  order = each(1..=6)
  var rng = random.new(seed)
  var rig = log_rig(edit rng, order, drawn_strength_ratio(edit rng, order))
  wait(edit rig, 2.1 + rng.float())
  rig.process.load += either_way(edit rng) * spread(edit rng, 0.3, 0.95)
    * threshold(rig.controller.settings)
  wait(edit rig, 10.0)
  expect rig.controller.load_changes() == []
}

test "a load that arrives in the first settling time isn't logged" (seed: u32) {
  order = each(1..=6)
  var rng = random.new(seed)
  var rig = log_rig(edit rng, order, drawn_strength_ratio(edit rng, order))
  if rng.chance(0.5) { wait(edit rig, rng.float()) }
  rig.process.load += 0.8 * (rng.float() - 0.5) * range_of(rig.controller.settings)
  wait(edit rig, 12.0)
  expect rig.controller.load_changes() == []
}

test "a short knock isn't logged" (seed: u32) {
  var rng = random.new(seed), rig = log_rig(edit rng, each(1..=6))
  wait(edit rig, 2.1 + rng.float())
  held = rig.process.load
  rig.process.load += either_way(edit rng) * spread(edit rng, 1.0, 5.0)
    * threshold(rig.controller.settings)
  wait(edit rig, spread(edit rng, 0.1, 0.3))
  rig.process.load = held
  wait(edit rig, 10.0)
  expect rig.controller.load_changes() == []
}

// How far the real load is from where the log last put it, in thresholds.
fn unlogged_change(rig: Rig) -> F64 {
  settings = rig.controller.settings
  logged = rig.controller.load_changes().last()?.after else -settings.initial_command
  (rig.process.load - logged).abs() / threshold(settings)
}

// The first events in these two tests are mild, and the second test stops at order 3, since a
// command that's swinging can hide a step. See NOTES.md.
test "a step is logged, however soon it follows a false alarm" (seed: u32) {
  var rng = random.new(seed), rig = log_rig(edit rng, each(1..=6))
  settings = rig.controller.settings
  wait(edit rig, 2.1 + rng.float())

  // The alarm is a knock, or a step that's under the threshold.
  way = either_way(edit rng)
  held = rig.process.load
  rig.process.load += way * spread(edit rng, 0.5, 0.95) * threshold(settings)
  wait(edit rig, 0.3)
  if rng.chance(0.5) { rig.process.load = held }
  wait(edit rig, 1.5 * rng.float())
  rig.process.load += way * spread(edit rng, 1.5, 2.5) * threshold(settings)
  wait(edit rig, 10.0)
  expect unlogged_change(rig) < 1.0
}

test "the log ends on the real load, however soon one step follows another" (seed: u32) {
  var rng = random.new(seed), rig = log_rig(edit rng, each(1..=3))
  wait(edit rig, 2.1 + rng.float())
  way = either_way(edit rng)
  for gap in [0.1 + 1.5 * rng.float(), 10.0] {
    rig.process.load += way * spread(edit rng, 1.5, 2.0) * threshold(rig.controller.settings)
    wait(edit rig, gap)
  }

  expect unlogged_change(rig) < 0.5
}

test "a load that comes, and goes two settling times later, is logged twice" (seed: u32) {
  var rng = random.new(seed), rig = log_rig(edit rng, each(1..=6))
  wait(edit rig, 2.1 + rng.float())
  held = rig.process.load
  rig.process.load += either_way(edit rng) * spread(edit rng, 2.0, 4.0)
    * threshold(rig.controller.settings)
  wait(edit rig, 2.0 + rng.float())
  rig.process.load = held
  wait(edit rig, 10.0)
  expect rig.controller.load_changes().size == 2
}

test "a drift of several thresholds isn't logged if it's slow" (seed: u32) {
  var rng = random.new(seed), rig = log_rig(edit rng, each(1..=6))
  settings = rig.controller.settings
  per_settling_time = either_way(edit rng) * spread(edit rng, 0.2, 0.5) * threshold(settings)
  wait(edit rig, 2.1)
  for _ in 0..12 * top_settling(settings) {
    rig.process.load += per_settling_time / F64(top_settling(settings))
    rig.step(target: 0.0)
  }

  expect rig.controller.load_changes() == []
}

test "long moves aren't logged, and don't move the estimate" (seed: u32) {
  order = each(1..=4)
  var rng = random.new(seed)
  ratio = if rng.chance(0.3) { 1.0 } else { drawn_strength_ratio(edit rng, order) }
  var rig = log_rig(edit rng, order, ratio)
  settings = rig.controller.settings
  wait(edit rig, 2.1)
  for _ in 0..4 {
    target = rng.normal() * spread(edit rng, 1.0, 100.0) * usual_move(settings)
    for _ in 0..response_samples(settings, spread(edit rng, 1.0, 10.0)) {
      rig.step(target)
      if ratio == 1.0 {
        expect rig.controller.disturbance().is_near(rig.process.load, 1e-6 * range_of(settings))
      }
    }
  }

  expect rig.controller.load_changes() == []
}

test "an overload is logged once, and the limits that it leads to aren't" (seed: u32) {
  order = each(1..=4)
  var rng = random.new(seed)
  ratio = if rng.chance(0.3) { 1.0 } else { drawn_strength_ratio(edit rng, order) }
  var rig = log_rig(edit rng, order, ratio)
  settings = rig.controller.settings
  wait(edit rig, 2.1)
  step = either_way(edit rng) * spread(edit rng, 0.6, 2.0) * range_of(settings)
  rig.process.load += step
  rig.run(target: 0.0, samples: response_samples(settings, 20.0))
  expect rig.controller.command()
    == if step > 0.0 { settings.min_command } else { settings.max_command }
  expect rig.controller.load_changes().size == 1
  if ratio == 1.0 {
    expect rig.controller.disturbance().is_near(rig.process.load, 1e-6 * range_of(settings))
  }
}

test "noise isn't logged, from the start or in a burst, but a step under it is" (seed: u32) {
  var rng = random.new(seed), rig = log_rig(edit rng, each(1..=3))
  settings = Settings { ..rig.controller.settings, strength_tolerance: each(2.0, 1.0) }
  rig.controller = Controller(settings)
  if rng.chance(0.5) { wait(edit rig, 3.0) }
  rig.noise =
    noise_that_slows_to(settings, spread(edit rng, 1.0, 5.0) * settings.min_observer_speed)
  slow_settling = settling(settings, settings.min_observer_speed)
  rig.run(target: 0.0, samples: 10 * slow_settling)
  expect rig.controller.load_changes() == []

  happened = rig.controller.sample_count
  rig.process.load += either_way(edit rng) * spread(edit rng, 0.25, 0.4) * range_of(settings)
  rig.run(target: 0.0, samples: 6 * slow_settling)
  changes = rig.controller.load_changes()
  expect changes.size == 1
  expect (changes[0].start - happened).abs() <= 2 * slow_settling
}

// A machine whose real strength is within this tolerance, and usually at one end of it.
fn rig_within(edit rng: Rng, order: Int, tolerance: F64) -> Rig {
  ratio =
    tolerance.pow(if rng.chance(0.7) { either_way(edit rng) } else { 2.0 * rng.float() - 1.0 })
  var rig = log_rig(edit rng, order, ratio)
  rig.controller = Controller(Settings { ..rig.controller.settings, strength_tolerance: tolerance })
  rig
}

fn far_target(edit rng: Rng, settings: Settings) -> F64 {
  rng.normal() * spread(edit rng, 1.0, 100.0) * usual_move(settings)
}

test "a step during a move is logged, if no strength in the tolerance explains it" (seed: u32) {
  order = each(1..=6)
  var rng = random.new(seed)
  tolerance = if order > 4 or rng.chance(0.2) { 1.0 } else { spread(edit rng, 1.0, 1.08) }
  var rig = rig_within(edit rng, order, tolerance)
  settings = rig.controller.settings
  wait(edit rig, 2.1)
  target = far_target(edit rng, settings)
  rig.run(target, response_samples(settings, 8.0 * rng.float()))

  // Two strengths in the tolerance disagree by at most this share of a change in the whole push,
  // which is at most the step plus the command's range.
  doubt = tolerance * tolerance - 1.0
  least = (1.25 * threshold(settings) + doubt * range_of(settings)) / (1.0 - doubt)
  happened = rig.controller.sample_count
  step = either_way(edit rng) * spread(edit rng, least, 0.4 * range_of(settings))
  rig.process.load += step
  rig.run(target, 10 * top_settling(settings))

  changes = rig.controller.load_changes()
  expect changes.size == 1
  expect 0 < changes[0].start - happened <= top_settling(settings) / 2
  expect (changes[0].after - changes[0].before) / step > 0.0
}

test "no move or limit is logged while the strength is within any tolerance" (seed: u32) {
  order = each(1..=6)
  var rng = random.new(seed)
  tolerance = if rng.chance(0.2) { 1.0 } else { 1.0 + spread(edit rng, 0.01, 9.0) }
  var rig = rig_within(edit rng, order, tolerance)
  settings = rig.controller.settings
  wait(edit rig, 2.1)
  for _ in 0..4 {
    duration = spread(edit rng, 1.0, 10.0)
    rig.run(far_target(edit rng, settings), response_samples(settings, duration))
  }

  expect rig.controller.load_changes() == []
}

test "neither keeping to speed limits nor changing them is logged" (seed: u32) {
  var rng = random.new(seed)
  tolerance = if rng.chance(0.2) { 1.0 } else { 1.0 + spread(edit rng, 0.01, 9.0) }
  var rig = rig_within(edit rng, each(1..=6), tolerance), target = 0.0
  settings = rig.controller.settings
  wait(edit rig, 2.1)
  for _ in 0..6 {
    rise = spread(edit rng, 0.01, 10.0) * usual_speed(settings)
    rig.controller.set_speed_limits(rise, rise * spread(edit rng, 0.1, 10.0))
    if rng.chance(0.6) { target = far_target(edit rng, settings) }
    rig.run(target, response_samples(settings, spread(edit rng, 1.0, 10.0)))
  }

  expect rig.controller.load_changes() == []
}

test "a step while cruising is logged just as it is at rest" (seed: u32) {
  var rng = random.new(seed), resting = log_rig(edit rng, each(1..=6))
  settings = resting.controller.settings
  speed = spread(edit rng, 0.02, 0.3) * usual_speed(settings)
  var cruising = copy resting
  cruising.controller.set_speed_limits(speed, speed)
  target = either_way(edit rng) * 1e4 * usual_move(settings)
  step =
    either_way(edit rng) * spread(edit rng, 1.25 * threshold(settings), 0.3 * range_of(settings))
  samples = response_samples(settings, 20.0)
  for load in [resting.process.load, resting.process.load + step] {
    resting.process.load = load
    cruising.process.load = load
    resting.run(0.0, samples)
    cruising.run(target, samples)
  }

  expect cruising.controller.load_changes().size == 1
  change = cruising.controller.load_changes()[0]
  at_rest = resting.controller.load_changes()[0]
  expect (change.start - at_rest.start).abs() <= top_settling(settings) / 4
  expect change.before.is_near(at_rest.before, 0.05 * step.abs())
  expect change.after.is_near(at_rest.after, 0.05 * step.abs())
}

test "the tolerance changes no command and no estimate" (seed: u32) {
  var rng = random.new(seed), rig = log_rig(edit rng, each(1..=6)), target = 0.0
  settings = rig.controller.settings
  var other = Controller(Settings { ..settings, strength_tolerance: spread(edit rng, 1.0, 10.0) })
  for _ in 0..1000 {
    if rng.chance(0.005) { target = far_target(edit rng, settings) }
    if rng.chance(0.005) { rig.process.load += (rng.float() - 0.5) * range_of(settings) }
    reading = rig.process.output()
    rig.process.run(rig.controller.update(target, reading))
    expect other.update(target, reading) == rig.controller.command()
    expect other.disturbance() == rig.controller.disturbance()
    expect other.shaped_target() == rig.controller.shaped_target()
    expect other.noise() == rig.controller.noise()
    expect other.observer_speed == rig.controller.observer_speed
  }
}
