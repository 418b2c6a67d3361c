// A move that's under way when the command's limits change is planned again, and still has to stop.

import adrc { Settings }
import random
import ../helpers/drawn { drawn_limits, motion_rig, spread }
import ../helpers/machines { heater, usual_settings, winch }
import ../helpers/measures { Calm, allowed_overshoot, highest, largest_step, lowest }
import ../helpers/models { stopping_point }
import ../helpers/rig { Rig, edge_limits_toward }
import ../helpers/scales { response_samples, usual_move }
import ../helpers/trips { Trip, heat }

test "a winch whose limits narrow during a move keeps to its path, and stops at its target" {
  var trip = Trip(winch, strength_ratio: each(1.0, 0.5, 2.0))
  (target, low, high) =
    each((30.0, 0.0, 210.0), (30.0, 0.0, 250.0), (30.0, 120.0, 250.0), (-30.0, 0.0, 270.0))
  trip.run(target, until: each(0.3, 1.0, 3.0))
  while trip.is_before(40.0) {
    edge_limits_toward(edit trip.rig.controller, low, high)
    trip.step(target)
    expect trip.rig.process.output().abs() <= 30.01
    if trip.rig.process.gain == winch.input_strength {
      expect trip.rig.controller.shaped_target().is_near(trip.rig.process.output(), 0.02)
    }
  }

  expect trip.rig.process.output().is_near(target, 0.01)
  expect trip.rig.controller.load_changes() == []
}

test "a lift that loses its pull, and not its brakes, still stops smoothly" {
  var trip = Trip(Settings { ..winch, max_command_rate: F64.infinity() })
  trip.run(target: 30.0, until: 3.0)
  trip.rig.controller.set_command_limits(0.0, 210.0)
  trip.run(target: 30.0, until: 15.0)
  expect largest_step(trip.commands) < 4.0 and lowest(trip.commands) > 100.0
  expect trip.rig.process.output().is_near(30.0, 0.01)
}

test "a stalled oven doesn't leap after its path when it's given more power" {
  settings = Settings {
    ..heater,
    initial_command: 0.0,
    max_command: 100.0,
    max_command_rate: each(5.0, 100.0),
  }

  var trip = Trip(settings, strength_ratio: each(0.5, 1.0, 2.0), start: 20.0)
  heat(edit trip, target: 80.0, until: 2000.0)
  trip.rig.controller.set_command_limits(0.0, 500.0)
  heat(edit trip, target: 80.0, until: 2500.0)
  expect every i in 20_000..25_000 { trip.commands[i].is_near(trip.commands[i - 1], 2.5) }
  expect highest(trip.positions) < 80.01 and trip.rig.process.output().is_near(80.0, 0.01)
  expect trip.rig.controller.load_changes().all(change => change.end < 20_000)
}

test "a winch that has sunk under too low a limit comes back, and doesn't pass its target" {
  var trip = Trip(winch, strength_ratio: each(1.0, 0.5, 2.0))
  target = each(0.0, 10.0)
  trip.run(target, until: 1.0)
  while trip.is_before(6.0) {
    edge_limits_toward(edit trip.rig.controller, 0.0, 150.0)
    trip.step(target)
  }

  expect trip.rig.process.state[1] < 0.0
  trip.rig.controller.set_command_limits(0.0, 600.0)
  trip.run(target, until: 40.0)
  expect highest(trip.positions) < target + 0.01 and trip.rig.process.output().is_near(target, 1e-6)
  expect trip.rig.controller.load_changes() == []
}

test "limits that keep changing don't set off the brakes of a noisy process at its target" {
  var rig = Rig(usual_settings(each(1..=5)))
  rig.noise = 1e-4
  var undisturbed = copy rig
  for sample in 0..2000 {
    rig.controller.set_command_limits(-1.0, 1.0 + 0.01 * F64(sample % 7))
    rig.step(target: 0.0)
    undisturbed.step(target: 0.0)

    // The path would follow a process that was being braked.
    expect rig.controller.shaped_target() == undisturbed.controller.shaped_target()
  }
}

test "any move ends at its target, and doesn't pass it if the new limits can stop it" (seed: u32) {
  set_time_limit(120s)
  order = each(1..=6)
  var rng = random.new(seed), rig = motion_rig(edit rng, order)
  settings = rig.controller.settings
  span = spread(edit rng, 2.0, 15.0)
  way = rng.normal().sign()
  move = usual_move(settings)
  target = way * move * span.powi(order)
  rig.run(target, response_samples(settings, rng.float() * F64(order + 1) * span))

  most = if rng.chance(0.6) { 1.0 } else { spread(edit rng, 1.0, 8.0) }
  (low, high) = drawn_limits(edit rng, settings, least: most / 8.0, most)
  while not edge_limits_toward(edit rig.controller, low, high) { rig.step(target) }
  can_stop = way * (target - stopping_point(rig, way)) > 0.0

  var longest = 0.0
  stay = response_samples(settings, 2.0 * span)
  var calm = Calm { stay, within: response_samples(settings, 1000.0 * F64(order)) }
  while calm.is_awaited() {
    left = way * (target - rig.step(target))
    longest = max(longest, left)
    if can_stop { expect left > -allowed_overshoot(longest, move) }
    calm.note(left.abs() < 1e-4 * target.abs())
  }

  expect calm.has_lasted()
  expect rig.controller.load_changes() == []
}
