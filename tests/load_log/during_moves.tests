// While the command swings, the log has to tell a load change from a wrong strength, given
// `strength_tolerance`.

import adrc { Controller, Settings }
import random { Rng }
import ../helpers/drawn { either_way, spread }
import ../helpers/load_log { log_rig, threshold, top_settling, wait }
import ../helpers/machines { gimbal, winch }
import ../helpers/rig { Rig }
import ../helpers/scales { range_of, response_samples, usual_move, usual_speed }

// A machine that's holding its load at 0, and whose strength is known to within 10%.
fn well_known(settings: Settings, strength_ratio: F64 = 1.0) -> Rig {
  Rig.held_at(Settings { ..settings, strength_tolerance: 1.1 }, 0.0, strength_ratio)
}

// The winch sets off for 10 m at 2 s, and 100 N drops off at 3 s. Returns the commands up to 20 s.
fn drop_in_lift(edit rig: Rig) -> List<F64> {
  List.filled_by(10_000, sample => {
    rig.process.load = if sample < 1500 { -196.2 } else { -96.2 }
    rig.step(target: if sample < 1000 { 0.0 } else { 10.0 })
    rig.controller.command()
  })
}

test "a load that drops off during a lift is logged" {
  var rig = well_known(winch, each(1.0, 1.1, 1.0 / 1.1))
  _ = drop_in_lift(edit rig)
  changes = rig.controller.load_changes()
  expect changes.size == 1
  expect 1500 <= changes[0].start <= 1550
  expect changes[0].before.is_near(-196.2, 10.0) and changes[0].after.is_near(-96.2, 10.0)
}

test "a crate that lands during a descent is logged" {
  var rig = well_known(winch)
  rig.run(target: 0.0, samples: 1000)
  rig.run(target: -2.0, samples: 250)
  rig.process.load = -343.2
  rig.run(target: -2.0, samples: 8750)
  changes = rig.controller.load_changes()
  expect changes.size == 1
  expect 1250 <= changes[0].start <= 1300 and changes[0].after.is_near(-343.2, 10.0)
}

test "a push that comes while a gimbal turns is logged" {
  var rig = well_known(gimbal)
  rig.run(target: 0.0, samples: 500)
  rig.run(target: 1.0, samples: 100)
  rig.process.load = 0.2
  rig.run(target: 1.0, samples: 4400)
  changes = rig.controller.load_changes()
  expect changes.size == 1
  expect 600 <= changes[0].start <= 630 and changes[0].after.is_near(0.2, 0.02)
}

test "a lift alone isn't logged, with a strength at either end of the tolerance" {
  var rig = well_known(winch, each(1.0 / 1.1, 1.0, 1.1))
  rig.run(target: 0.0, samples: 1000)
  rig.run(target: 30.0, samples: 14_000)
  expect rig.controller.load_changes() == []
}

test "the tolerance doesn't change the commands, and the default still misses the drop" {
  var usual = Rig(winch)
  var rig = Rig(Settings { ..winch, strength_tolerance: each(1.0, 1.1, 2.0, 10.0) })
  expect drop_in_lift(edit rig) == drop_in_lift(edit usual)
  expect usual.controller.load_changes() == []
  expect rig.controller.load_changes().is_empty()
    == (rig.controller.settings.strength_tolerance >= 2.0)
}

// A machine whose real strength is within this tolerance, and usually at one end of it.
fn rig_within(edit rng: Rng, order: Int, tolerance: F64) -> Rig {
  ratio =
    tolerance.pow(if rng.chance(0.7) { either_way(edit rng) } else { 2.0 * rng.float() - 1.0 })
  var rig = log_rig(edit rng, order, ratio)
  rig.controller = Controller(Settings { ..rig.controller.settings, strength_tolerance: tolerance })
  rig
}

fn far_target(edit rng: Rng, settings: Settings) -> F64 {
  rng.normal() * spread(edit rng, 1.0, 100.0) * usual_move(settings)
}

test "a step during a move is logged, if no strength in the tolerance explains it" (seed: u32) {
  order = each(1..=6)
  var rng = random.new(seed)
  tolerance = if order > 4 or rng.chance(0.2) { 1.0 } else { spread(edit rng, 1.0, 1.08) }
  var rig = rig_within(edit rng, order, tolerance)
  settings = rig.controller.settings
  wait(edit rig, 2.1)
  target = far_target(edit rng, settings)
  rig.run(target, response_samples(settings, 8.0 * rng.float()))

  // Two strengths in the tolerance disagree by at most this share of a change in the whole push,
  // which is at most the step plus the command's range.
  doubt = tolerance * tolerance - 1.0
  least = (1.25 * threshold(settings) + doubt * range_of(settings)) / (1.0 - doubt)
  happened = rig.controller.sample_count
  step = either_way(edit rng) * spread(edit rng, least, 0.4 * range_of(settings))
  rig.process.load += step
  rig.run(target, 10 * top_settling(settings))

  changes = rig.controller.load_changes()
  expect changes.size == 1
  expect 0 < changes[0].start - happened <= top_settling(settings) / 2
  expect (changes[0].after - changes[0].before) / step > 0.0
}

test "no move or limit is logged while the strength is within any tolerance" (seed: u32) {
  order = each(1..=6)
  var rng = random.new(seed)
  tolerance = if rng.chance(0.2) { 1.0 } else { 1.0 + spread(edit rng, 0.01, 9.0) }
  var rig = rig_within(edit rng, order, tolerance)
  settings = rig.controller.settings
  wait(edit rig, 2.1)
  for _ in 0..4 {
    duration = spread(edit rng, 1.0, 10.0)
    rig.run(far_target(edit rng, settings), response_samples(settings, duration))
  }

  expect rig.controller.load_changes() == []
}

test "neither keeping to speed limits nor changing them is logged" (seed: u32) {
  var rng = random.new(seed)
  tolerance = if rng.chance(0.2) { 1.0 } else { 1.0 + spread(edit rng, 0.01, 9.0) }
  var rig = rig_within(edit rng, each(1..=6), tolerance), target = 0.0
  settings = rig.controller.settings
  wait(edit rig, 2.1)
  for _ in 0..6 {
    rise = spread(edit rng, 0.01, 10.0) * usual_speed(settings)
    rig.controller.set_speed_limits(rise, rise * spread(edit rng, 0.1, 10.0))
    if rng.chance(0.6) { target = far_target(edit rng, settings) }
    rig.run(target, response_samples(settings, spread(edit rng, 1.0, 10.0)))
  }

  expect rig.controller.load_changes() == []
}

test "a step while cruising is logged just as it is at rest" (seed: u32) {
  var rng = random.new(seed), resting = log_rig(edit rng, each(1..=6))
  settings = resting.controller.settings
  speed = spread(edit rng, 0.02, 0.3) * usual_speed(settings)
  var cruising = copy resting
  cruising.controller.set_speed_limits(speed, speed)
  target = either_way(edit rng) * 1e4 * usual_move(settings)
  step =
    either_way(edit rng) * spread(edit rng, 1.25 * threshold(settings), 0.3 * range_of(settings))
  samples = response_samples(settings, 20.0)
  for load in [resting.process.load, resting.process.load + step] {
    resting.process.load = load
    cruising.process.load = load
    resting.run(0.0, samples)
    cruising.run(target, samples)
  }

  expect cruising.controller.load_changes().size == 1
  change = cruising.controller.load_changes()[0]
  at_rest = resting.controller.load_changes()[0]
  expect (change.start - at_rest.start).abs() <= top_settling(settings) / 4
  expect change.before.is_near(at_rest.before, 0.05 * step.abs())
  expect change.after.is_near(at_rest.after, 0.05 * step.abs())
}

test "the tolerance changes no command and no estimate" (seed: u32) {
  var rng = random.new(seed), rig = log_rig(edit rng, each(1..=6)), target = 0.0
  settings = rig.controller.settings
  var other = Controller(Settings { ..settings, strength_tolerance: spread(edit rng, 1.0, 10.0) })
  for _ in 0..1000 {
    if rng.chance(0.005) { target = far_target(edit rng, settings) }
    if rng.chance(0.005) { rig.process.load += (rng.float() - 0.5) * range_of(settings) }
    reading = rig.process.output()
    rig.process.run(rig.controller.update(target, reading))
    expect other.update(target, reading) == rig.controller.command()
    expect other.disturbance() == rig.controller.disturbance()
    expect other.shaped_target() == rig.controller.shaped_target()
    expect other.noise() == rig.controller.noise()
    expect other.observer_speed == rig.controller.observer_speed
  }
}
