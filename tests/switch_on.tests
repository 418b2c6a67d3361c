// A controller can be switched on at any reading, since the sensor's zero could be anywhere.

import adrc { Controller, Settings }
import random
import ./helpers/machines { gimbal, heater, usual_settings, winch }
import ./helpers/rig { Rig }

fn largest_size(numbers: [F64]) -> F64 {
  var largest = 0.0
  for number in numbers { largest = max(largest, number.abs()) }
  largest
}

// Runs with a steady target, and returns the farthest that the process got from it.
fn farthest_from(edit rig: Rig, target: F64, samples: Size) -> F64 {
  largest_size(rig.run(target, samples).map(output => output - target))
}

fn logged_spans(controller: Controller) -> List<(Int, Int)> {
  controller.load_changes().map(change => (change.start, change.end))
}

test "a winch that's held above its zero has no noise" {
  height = each(2.0, 30.0)
  var rig = Rig.held_at(winch, height)
  for _ in 0..9000 {
    rig.step(target: height)
    expect rig.controller.noise() < 1e-9
    expect rig.controller.observer_speed == 40.0
  }

  expect logged_spans(rig.controller) == []
}

test "a crate that lands a second after switch-on is caught and logged" {
  var rig = Rig.held_at(winch, 2.0)
  rig.run(target: 2.0, samples: 500)
  rig.process.load = -343.35
  expect farthest_from(edit rig, target: 2.0, samples: 8500).to_fixed(3) == "0.050"
  expect logged_spans(rig.controller) == [(520, 639)]
}

test "a heater that's taken over hot logs its door" {
  var rig = Rig.held_at(heater, 180.0)
  rig.run(target: 180.0, samples: 1000)
  rig.process.load = -300.0
  expect farthest_from(edit rig, target: 180.0, samples: 8000).to_fixed(2) == "1.33"
  expect logged_spans(rig.controller) == [(1017, 1197)]
}

test "a gimbal that starts below its zero logs a new load" {
  var rig = Rig.held_at(gimbal, -1.5)
  rig.run(target: -1.5, samples: 300)
  rig.process.load = 0.2
  expect farthest_from(edit rig, target: -1.5, samples: 4700).to_fixed(3) == "0.017"
  expect logged_spans(rig.controller) == [(311, 373)]
}

test "noise that's there from the start slows the observer, as much at any height" {
  var high = Rig { ..Rig.held_at(winch, 30.0), noise: 0.005 }
  var low = Rig { ..Rig.held_at(winch, 0.0), noise: 0.005 }
  for sample in 0..9000 {
    high.step(target: 30.0)
    low.step(target: 0.0)
    expect high.controller.observer_speed.is_near(low.controller.observer_speed, 0.001)
    if sample == 2000 { expect 20.0 < high.controller.observer_speed < 26.0 }
  }
}

// The largest difference between what two controllers report, allowing for their sensors' offset.
fn gap(moved: Controller, plain: Controller, offset: F64) -> F64 {
  differences = [
    moved.shaped_target() - offset - plain.shaped_target(),
    moved.command() - plain.command(),
    moved.disturbance() - plain.disturbance(),
    moved.noise() - plain.noise(),
    moved.observer_speed - plain.observer_speed,
  ]

  largest_size(differences)
}

test "moving the sensor's zero changes nothing but the shaped target" (seed: u32) {
  var rng = random.new(seed)
  usual = usual_settings(each(1..=6))
  settings = Settings {
    ..usual,
    input_strength: if rng.chance(0.5) { usual.input_strength } else { -usual.input_strength },
    max_command_rate: if rng.chance(0.5) { 3.0 } else { F64.infinity() },
    initial_command: rng.float() - 0.5,
    max_rise_rate: each(F64.infinity(), 0.2),
  }

  offset = rng.normal() * 10.0.powi(rng.below(4) - 1)
  noise = if rng.chance(0.5) { 0.0 } else { 0.1.powi(1 + rng.below(6)) }
  var target = 0.0
  var plain = Rig { ..Rig.held_at(settings, 0.0), noise, rng }
  var moved = Rig { ..Rig.held_at(settings, offset), noise, rng }

  // A high order that's against its limits can amplify rounding without end. So what rounding may
  // explain is measured, by a run that keeps its zero and has its last three digits disturbed.
  var nudged = copy plain, rounding = 1e-10
  for _ in 0..600 {
    if rng.chance(0.005) { target = rng.normal() }
    if rng.chance(0.005) {
      plain.process.load = rng.float() - 0.5
      moved.process.load = plain.process.load
      nudged.process.load = plain.process.load
    }

    nudged.process.state[0] += 1e-13 * (offset.abs() + plain.process.output().abs()) * rng.normal()
    plain.step(target)
    nudged.step(target)
    moved.step(target + offset)
    rounding = max(rounding, gap(nudged.controller, plain.controller, offset: 0.0))
    expect gap(moved.controller, plain.controller, offset) <= rounding
    expect logged_spans(moved.controller) == logged_spans(plain.controller)
    for i, change in moved.controller.load_changes() {
      expect change.before.is_near(plain.controller.load_changes()[i].before, rounding)
      expect change.after.is_near(plain.controller.load_changes()[i].after, rounding)
    }
  }
}

test "the controller's own rounding isn't noise" {
  // In a chain's units this reading is 0.1, and in floats 0.1 - 120 + 120 is another number.
  var controller = Controller(Settings { ..heater, jitter_share: 1e-20 })
  for _ in 0..100 {
    _ = controller.update(target: 2e-5, reading: 2e-5)
    expect controller.observer_speed == 0.4
  }
}
