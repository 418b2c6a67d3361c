// A new target that interrupts a move: where the process stops, and how hard it's braked.

import adrc { Settings }
import random { Rng }
import ../helpers/drawn { motion_rig, spread }
import ../helpers/machines { gimbal, heater, usual_settings, winch }
import ../helpers/measures { Calm, allowed_overshoot, highest, largest_step, reversals }
import ../helpers/models { stopping_point }
import ../helpers/rig { Rig }
import ../helpers/scales { range_of, response_samples, samples_in, usual_move }
import ../helpers/trips { Trip, heat }

// Sets off for a target, takes a new load at 2 s, and is sent back to 0 at 4 s. Returns the heights
// from then until 60 s.
fn aborted_move(edit rig: Rig, target: F64, new_load: F64) -> List<F64> {
  rig.run(target, samples: 1000)
  rig.process.load = new_load
  rig.run(target, samples: 1000)
  rig.run(target: 0.0, samples: 28_000)
}

test "a lift that's aborted after it snags a crate comes down to 0, and no lower" {
  var rig = Rig.held_at(winch, 0.0, strength_ratio: each(1.0, 0.5, 2.0))
  heights = aborted_move(edit rig, target: 30.0, new_load: -560.0)
  expect heights.all(height => height >= -0.05)
  expect heights[18_000..].all(height => height.is_near(0.0, 0.01))
}

test "a descent that's aborted after it loses its load comes up to 0, and no higher" {
  var rig = Rig.held_at(Settings { ..winch, initial_command: 403.8 }, 0.0, each(1.0, 0.5, 2.0))
  heights = aborted_move(edit rig, target: -30.0, new_load: -40.0)
  expect heights.all(height => height <= 0.05)
  expect heights[18_000..].all(height => height.is_near(0.0, 0.01))
}

// The winch, 4 s into a 30 m lift, with a crate that it snagged at 2 s.
fn snagged_winch(settings: Settings = winch) -> Rig {
  var rig = Rig.held_at(settings, 0.0)
  rig.run(target: 30.0, samples: 1000)
  rig.process.load = -560.0
  rig.run(target: 30.0, samples: 1000)
  rig
}

test "an aborted lift stops at 0 if the target is wound back, or is set twice" {
  var rig = snagged_winch()
  samples = each(2, 100, 1000, 2500)
  for sample in 1..=20_000 {
    expect rig.step(target: 30.0 * max(1.0 - F64(sample) / F64(samples), 0.0)) >= -0.05
  }

  expect rig.process.output().is_near(0.0, 0.01)
}

test "a winch stops at a new target that takes nearly all of its brakes" {
  var rig = Rig.held_at(winch, 0.0)
  rig.run(target: each(3.0, 30.0), samples: 500)

  // A slack rope slows the hook by 7.85 m/s², and the rope takes up to 0.15 s to go slack.
  speed = rig.process.state[1]
  target = rig.process.output() + 0.15 * speed + speed * speed / (2.0 * 7.85)
  expect rig.run(target, samples: 5000).all(height => height <= target + 0.01)
  expect rig.process.output().is_near(target, 1e-6)
}

test "a winch that's too fast to stop at its new target brakes hard, and comes back to it" {
  var rig = snagged_winch()
  target = rig.process.output() + each(-0.1, 0.0, 0.1)
  expect rig.run(target, samples: 100).all(height => height < target + 2.5)
  expect rig.run(target, samples: 10_000).all(height => target - 0.01 < height < target + 2.5)
  expect rig.process.output().is_near(target, 1e-6)
}

test "the command doesn't chatter in an abort" {
  var rig = snagged_winch(Settings { ..winch, max_command_rate: each(2000.0, F64.infinity()) })
  expect reversals(rig.commands_for(List.filled(10_000, 0.0)), least: 0.01) <= 2
}

test "an abort that's in no danger stays smooth" {
  var rig = Rig.held_at(Settings { ..winch, max_command_rate: F64.infinity() }, 0.0)
  abort_at = each(500, 1000, 2000)
  targets = List.filled_by(10_000, sample => if sample < abort_at { 30.0 } else { 0.0 })
  expect largest_step(rig.commands_for(targets)) < 7.0
}

test "a target that swings to and fro doesn't jolt the command, even if it moves in steps" {
  var rig = Rig(gimbal)
  hold = each(1, 20)
  targets = List.filled_by(3000, sample => 0.5 * (0.008 * F64(sample - sample % hold)).sin())
  expect largest_step(rig.commands_for(targets)) < 0.005
}

// The brakes could just stop it, but would fling it to where an F64's rounding is heavy noise.
test "a sixth-order process passes a target that it would be lost by stopping at" {
  var rig = Rig(Settings {
    order: 6,
    input_strength: 1.0,
    sample_period: 0.028,
    response_speed: 1.0,
    observer_speed: 5.8,
    min_observer_speed: 2.5,
    min_command: -1.0,
    max_command: 1.0,
  })

  rig.run(target: 4e8, samples: 770)
  rig.process.load = -0.79
  rig.run(target: 4e8, samples: 1400)
  target = each(7e7, 7.2e7, 7.5e7)
  rig.run(target, samples: 200_000)
  expect rig.process.output().is_near(target, 1e3)
}

test "an oven that's heating flat out stops when its target is lowered" {
  var rig = Rig.held_at(Settings { ..heater, initial_command: 0.0 }, 20.0)
  var target = each(100.0, 400.0, 1000.0)
  for sample in 0..5000 {
    if sample == 600 { target = 70.0 }
    rig.process.load = -2.0 * (rig.process.output() - 20.0)
    expect rig.step(target) < 72.0
  }

  expect rig.process.output().is_near(70.0, 1e-6)
}

test "an oven isn't run flat out by a target that's wrong for one sample" {
  var rig = Rig.held_at(Settings { ..heater, max_command_rate: F64.infinity() }, 80.0)
  rig.run(target: 80.0, samples: 1000)
  rig.step(target: 65_535.0)
  expect rig.run(target: 80.0, samples: 5000).all(temperature => temperature.is_near(80.0, 1.0))
}

// README.md quotes this.
test "an oven isn't braked hard for a mistyped target that's put back quickly" {
  (put_back_at, from, peak) = each((515.0, 88.2, 95.4), (525.0, 95.3, 96.5))
  var trip = Trip(heater, start: 80.0)
  heat(edit trip, target: 80.0, until: 500.0)
  heat(edit trip, target: 800.0, until: put_back_at)
  expect trip.rig.process.output().is_near(from, 0.1)
  heat(edit trip, target: 80.0, until: 1500.0)
  expect highest(trip.positions).is_near(peak, 0.2)
  expect trip.places(1000.0, 1500.0).all(temperature => temperature.is_near(80.0, 0.01))
  expect trip.rig.controller.load_changes() == []
}

test "a winch that drag has held back stops where it's told to" {
  var rig = Rig.held_at(winch, 0.0), target = 30.0
  for sample in 0..15_000 {
    if sample == 5000 { target = rig.process.output() }
    rig.process.load = -196.2 - 800.0 * rig.process.state[1]
    expect rig.step(target) < target + 0.25
  }

  expect rig.process.output().is_near(target, 1e-3)
}

test "a new target doesn't ease the brakes on a process that a load is carrying away" {
  var rig = Rig(Settings { ..usual_settings(2), max_command_rate: 0.2 })
  rig.process.load = 0.6
  rig.run(target: 0.0, samples: 300)
  var unchanged = copy rig
  farthest =
    unchanged.run(target: 0.0, samples: 3000).max_by(output => output) else panic("no samples")
  target = 1.2 * rig.process.output()
  expect rig.run(target, samples: 3000).all(output => output < 1.1 * farthest)
}

// A machine that's somewhere in a move this many usual moves long, or just past its end. It has
// usually met a heavy load on the way, and has had time to find it.
fn rig_in_move(edit rng: Rng, order: Int, length: F64) -> Rig {
  var rig = motion_rig(edit rng, order)
  settings = rig.controller.settings
  reach = range_of(settings) / 2.0
  target = rng.normal().sign() * length * usual_move(settings)
  duration = 2.0 * length.pow(1.0 / F64(order))
  rig.process.load += (rng.float() - 0.5) * reach
  rig.run(target, response_samples(settings, rng.float() * duration))
  if rng.chance(0.8) {
    weight = min(0.5 + 0.6 * rng.float(), 0.9)
    rig.process.load = weight * rng.normal().sign() * reach - settings.initial_command
  }

  rig.run(target, samples_in(settings, F64(4 * order + 10), settings.observer_speed))
  if rng.chance(0.7) {
    rig.run(target, response_samples(settings, rng.float() * duration))
  }

  rig
}

test "a move stops at any target that its actuator can stop at, whatever it interrupts" (
  seed: u32,
) {
  set_time_limit(120s)
  order = each(1..=6)
  var rng = random.new(seed)
  span = spread(edit rng, 5.0, 20.0)
  var rig = rig_in_move(edit rng, order, length: span.powi(order))
  settings = rig.controller.settings
  move = usual_move(settings)

  // The new target is behind the process or ahead of it.
  way = rng.normal().sign()
  gap = max(spread(edit rng, 0.01, 2.0) * span.powi(order), 1.0) * move
  target = stopping_point(rig, way) + way * gap

  var longest = 0.0
  stay = response_samples(settings, 2.0 * span)
  var calm = Calm { stay, within: response_samples(settings, 1000.0 * F64(order)) }
  while calm.is_awaited() {
    left = way * (target - rig.step(target))
    longest = max(longest, left)
    expect left > -allowed_overshoot(longest, move)
    calm.note(left.abs() < 1e-4 * longest)
  }

  expect calm.has_lasted()
}

// Runs with a drag that takes all of the command's reach at this speed, so that no path can make
// the process go faster. At order 1, the size limits do that by themselves.
fn step_with_drag(edit rig: Rig, target: F64, top_speed: F64) -> ignorable F64 {
  settings = rig.controller.settings
  if rig.process.state.get(1) is some(speed) {
    drag = range_of(settings) / 2.0 * speed / top_speed * settings.input_strength.sign()
    rig.process.load = -settings.initial_command - drag
  }

  rig.step(target)
}

test "a process that has fallen behind its path doesn't chase an old target" (seed: u32) {
  var rng = random.new(seed), rig = motion_rig(edit rng, each(1..=2))
  settings = rig.controller.settings
  move = rng.normal().sign() * usual_move(settings)
  swiftness = spread(edit rng, 0.5, 2.0)
  top_speed = swiftness * move.abs() * settings.response_speed
  old_target = spread(edit rng, 200.0, 1e5) * move
  duration = if rng.chance(0.5) {
    spread(edit rng, 0.01, 10.0)
  } else {
    spread(edit rng, 10.0, 50.0)
  }

  for _ in 0..response_samples(settings, duration) {
    step_with_drag(edit rig, old_target, top_speed)
  }

  // Distances are in usual moves. The new target is behind the process, at it or ahead of it.
  here = rig.process.output() / move
  target = here + if rng.chance(0.3) { 0.0 } else { 40.0 * (rng.float() - 0.5) }
  braking = 2.0 + 1.5 * swiftness * swiftness
  for _ in 0..response_samples(settings, 150.0) {
    expect step_with_drag(edit rig, target * move, top_speed) / move < max(here, target) + braking
  }

  expect (rig.process.output() / move).is_near(target, 0.01)
}
