// The rules have to hold even when the readings make no sense.

import adrc { BadSetting, Controller, Settings }
import random { Rng }
import ./helpers/machines { usual_settings }

// Makes an update that may be refused, and checks every rule on it.
fn checked_update(edit controller: Controller, target: F64, reading: F64) {
  previous = controller.command()
  command = controller.update(target, reading) catch _ { return }
  settings = controller.settings
  expect settings.min_command <= command <= settings.max_command
  expect (command - previous).abs() <= settings.max_command_rate * settings.sample_period
  expect settings.min_observer_speed <= controller.observer_speed <= settings.observer_speed
  expect not controller.has_started_over
  expect controller.disturbance().is_finite()
  expect controller.noise().is_finite() and controller.shaped_target().is_finite()
}

test "any floats keep the rules" (inputs: List<(F64, F64)>) {
  rate = each(3.0, F64.infinity())
  var controller = Controller(Settings { ..usual_settings(each(1, 2, 6)), max_command_rate: rate })
  for (target, reading) in inputs { checked_update(edit controller, target, reading) }
}

// A positive number that's up to this many powers of ten from 1.
fn magnitude(edit rng: Rng, decades: F64) -> F64 { 10.0.pow(decades * (2.0 * rng.float() - 1.0)) }

fn any_of(edit rng: Rng, numbers: [F64]) -> F64 { numbers[rng.below(numbers.size)] }

fn wild_settings(edit rng: Rng, decades: F64) -> Settings {
  speeds = [magnitude(edit rng, decades / 4.0), magnitude(edit rng, decades / 4.0)]
  Settings {
    order: if rng.chance(0.5) { 1 + rng.below(3) } else { 1 + rng.below(6) },
    input_strength: rng.normal() * magnitude(edit rng, decades),
    sample_period: magnitude(edit rng, decades / 4.0),
    response_speed: magnitude(edit rng, decades / 4.0),
    observer_speed: max(speeds[0], speeds[1]),
    min_observer_speed: min(speeds[0], speeds[1]),
    min_command: -magnitude(edit rng, decades),
    max_command: magnitude(edit rng, decades),
    max_command_rate: if rng.chance(0.3) { F64.infinity() } else { magnitude(edit rng, decades) },
    jitter_share: magnitude(edit rng, decades),
    load_change_share: magnitude(edit rng, decades),
  }
}

// Draws settings, targets and readings of any scale, and calls `change_limits` before each update.
fn try_any_scale(seed: u32, change_limits: fn(edit Controller, edit Rng, F64) fails BadSetting) {
  decades = each(3.0, 20.0, 110.0)
  var rng = random.new(seed)
  var controller = Controller(wild_settings(edit rng, decades)) catch _ { return }
  var target = 0.0, reading = 0.0
  for _ in 0..300 {
    if rng.chance(0.05) { target = rng.normal() * magnitude(edit rng, decades) }
    if rng.chance(0.05) { reading = rng.normal() * magnitude(edit rng, decades) }
    change_limits(edit controller, edit rng, decades)
    checked_update(edit controller, target, reading)
  }
}

test "settings and inputs of any scale are refused, or keep the rules" (seed: u32) {
  try_any_scale(seed, (_, _, _) => {})
}

test "speed limits of any scale keep the rules, however often they change" (seed: u32) {
  try_any_scale(seed, (controller, rng, decades) => {
    if rng.chance(0.1) { set_wild_limits(edit controller, edit rng, decades) }
  })
}

test "command limits of any scale keep the rules, however often they change" (seed: u32) {
  try_any_scale(seed, (controller, rng, decades) => {
    if rng.chance(0.005) { set_wild_limits(edit controller, edit rng, decades) }
    while rng.chance(0.4) { try_wild_range(edit controller, edit rng, decades) }
  })
}

fn set_wild_limits(edit controller: Controller, edit rng: Rng, decades: F64) {
  limits = [
    5e-324,
    magnitude(edit rng, decades),
    magnitude(edit rng, decades),
    magnitude(edit rng, 300.0),
    F64.max_value(),
    F64.infinity(),
  ]

  controller.set_speed_limits(any_of(edit rng, limits), any_of(edit rng, limits))
}

// An end of the range is often just where the command is, or as far as it can get in a sample.
fn try_wild_range(edit controller: Controller, edit rng: Rng, decades: F64) {
  command = controller.command()
  step = controller.settings.max_command_rate * controller.settings.sample_period
  far = magnitude(edit rng, decades)
  ends = [-1e100, -far, 0.0, 5e-324, far, 1e100, command - step, command, command + step]
  (one, other) = (any_of(edit rng, ends), any_of(edit rng, ends))
  controller.set_command_limits(min(one, other), max(one, other)) catch _ {}
}

test "no estimate overflows, even at the edges of what's accepted" (seed: u32) {
  var rng = random.new(seed)
  order = each(1..=6)
  slowest = 10.0.pow(-99.0 / F64(order + 1))
  speeds = [slowest, 1e-3, 0.3, 100.0]
  observer_speeds = [any_of(edit rng, speeds), any_of(edit rng, speeds)]
  var controller = Controller(Settings {
    order,
    input_strength: 1.0,
    sample_period: 1.0,
    response_speed: any_of(edit rng, speeds),
    observer_speed: max(observer_speeds[0], observer_speeds[1]),
    min_observer_speed: min(observer_speeds[0], observer_speeds[1]),
    min_command: any_of(edit rng, [-1e100, -1.0, 0.0]),
    max_command: any_of(edit rng, [5e-324, 1.0, 1e100]),
    max_command_rate: any_of(edit rng, [5e-324, 1.0, 1e100, F64.infinity()]),
    jitter_share: any_of(edit rng, [1e-300, 0.01, 1e300]),
  })

  inputs = [-1e100, -1.0, 0.0, 5e-324, 1e100]
  restlessness = any_of(edit rng, [0.01, 0.1, 1.0])
  var target = 0.0, reading = 0.0
  has_limits = each(false, true)
  has_new_ranges = each(false, true)
  for _ in 0..500 {
    if has_new_ranges and rng.chance(0.1) { try_wild_range(edit controller, edit rng, 100.0) }
    if has_limits and rng.chance(0.1) { set_wild_limits(edit controller, edit rng, 100.0) }
    if rng.chance(restlessness) { target = any_of(edit rng, inputs) }
    if rng.chance(restlessness) { reading = any_of(edit rng, inputs) }
    checked_update(edit controller, target, reading)
  }

  expect controller.sample_count == 500
}

test "a process that's held still has no noise at all, at any scale" (seed: u32) {
  decades = each(3.0, 20.0, 110.0)
  var rng = random.new(seed), settings = wild_settings(edit rng, decades)
  settings.initial_command = rng.float()
    * if rng.chance(0.5) { settings.min_command } else { settings.max_command }
  var controller = Controller(settings) catch _ { return }
  position = rng.normal() * magnitude(edit rng, decades)
  if each(false, true) { set_wild_limits(edit controller, edit rng, decades) }
  for _ in 0..100 {
    command = controller.update(target: position, reading: position) catch _ { return }
    expect controller.observer_speed == settings.observer_speed
    expect controller.noise() == 0.0
    expect command == settings.initial_command
  }
}
