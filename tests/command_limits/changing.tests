// Which new limits are accepted, when they apply, and what carries on as it was.

import adrc { Controller, Settings }
import random
import ../helpers/drawn { drawn_limits, limited_rig, motion_rig, spread }
import ../helpers/machines { heater, limited_winch, usual_settings, winch }
import ../helpers/measures { highest }
import ../helpers/rig { Rig, edge_limits_toward, timed_step }
import ../helpers/scales { limit_toward, range_of, response_samples, samples_in, usual_move }
import ../helpers/trips { Trip, heat }

// A winch whose motor is only good for 250 N from 1 s on, and that's sent up 10 m at 2 s.
fn hot_lift(until: F64, strength_ratio: F64 = 1.0) -> Trip {
  var trip = Trip(winch, strength_ratio)
  trip.run(target: 0.0, until: 1.0)
  trip.rig.controller.set_command_limits(0.0, 250.0)
  trip.run(target: 0.0, until: 2.0)
  trip.run(target: 10.0, until)
  trip
}

test "a winch with a hot motor lifts within its new limits" {
  trip = hot_lift(until: 30.0, strength_ratio: each(1.0, 0.5, 2.0))
  expect trip.rig.controller.settings == Settings { ..winch, max_command: 250.0 }
  expect highest(trip.commands) <= 250.0 and highest(trip.positions) <= 10.01
  expect trip.places(13.0, 30.0).all(height => height.is_near(10.0, 0.01))
  expect trip.rig.controller.load_changes() == []
  expect trip.rig.controller.sample_count == 15_000
}

test "a winch with a hot motor gets there sooner if its limits are given back on the way" {
  var trip = hot_lift(until: 4.0)
  trip.rig.controller.set_command_limits(0.0, 600.0)
  trip.run(target: 10.0, until: 30.0)
  expect highest(trip.positions) <= 10.01
  expect trip.places(10.0, 30.0).all(height => height.is_near(10.0, 0.01))
  expect trip.rig.controller.load_changes() == []
}

test "a stalled oven reaches its target once it may draw more than at switch-on" {
  var trip = Trip(Settings { ..heater, initial_command: 0.0, max_command: 100.0 }, start: 20.0)
  heat(edit trip, target: 80.0, until: 2000.0)
  expect trip.rig.process.output().is_near(70.0, 0.1)
  trip.rig.controller.set_command_limits(0.0, 500.0)
  heat(edit trip, target: 80.0, until: 3000.0)
  expect highest(trip.positions) <= 80.1
  expect trip.places(2150.0, 3000.0).all(temperature => temperature.is_near(80.0, 0.1))
  expect trip.rig.controller.load_changes() == []
}

test "the smallest change that's logged keeps its size under new command limits" {
  var trip = Trip(Settings { ..heater, initial_command: 0.0 }, start: 20.0)
  heat(edit trip, target: 80.0, until: 1000.0)
  trip.rig.controller.set_command_limits(100.0, 200.0)
  heat(edit trip, target: 80.0, until: 1100.0)
  heat(edit trip, target: 80.0, until: 1300.0, door: 30.0)
  heat(edit trip, target: 80.0, until: 3500.0, door: 130.0)
  changes = trip.rig.controller.load_changes()
  expect changes.size == 1 and 13_000 <= changes[0].start <= 13_050
  expect trip.commands[14_000..].all(watts => watts == 200.0)
  expect trip.rig.process.output().is_near(55.0, 0.1)
  expect trip.rig.controller.disturbance().is_near(-200.0, 1.0)
}

test "the jitter that's allowed keeps its size under new command limits" {
  var rig = Rig(usual_settings(2))
  rig.noise = 0.02
  rig.run(target: 0.0, samples: 1000)
  var unchanged = copy rig
  reach = each(0.3, 10.0)
  rig.controller.set_command_limits(-reach, reach)
  rig.run(target: 0.0, samples: 1000)
  unchanged.run(target: 0.0, samples: 1000)
  expect 4.0 < rig.controller.observer_speed < 15.0
  expect rig.controller.observer_speed.is_near(unchanged.controller.observer_speed, 1e-9)
}

// A lift to 30 m at 1 m/s, whose command has to be from 150 to 250 N from 10 s on.
fn narrowed_cruise() -> Trip {
  var trip = Trip(limited_winch)
  trip.run(target: 30.0, until: 10.0)
  trip.rig.controller.set_command_limits(150.0, 250.0)
  trip.run(target: 30.0, until: 50.0)
  trip
}

test "a cruise carries on under narrower command limits" {
  trip = narrowed_cruise()
  expect trip.speeds(5.0, 25.0).all(speed => 0.98 <= speed <= 1.01)
  expect highest(trip.positions) <= 30.01
  expect trip.places(35.0, 50.0).all(height => height.is_near(30.0, 0.01))
  expect trip.rig.controller.settings
    == Settings { ..limited_winch, min_command: 150.0, max_command: 250.0 }
  expect trip.rig.controller.load_changes() == []
}

test "a bad pair of command limits is refused, and changes nothing" {
  var trip = hot_lift(until: 5.0)
  (low, high) = each(
    (250.0, 0.0),
    (200.0, 200.0),
    (F64.nan(), 250.0),
    (0.0, F64.nan()),
    (0.0, F64.infinity()),
    (-1e101, 250.0),
  )
  expect trip.rig.controller.set_command_limits(low, high) fails :command_range
  expect trip.rig.controller.settings == Settings { ..winch, max_command: 250.0 }
  trip.run(target: 10.0, until: 20.0)
  expect trip.commands == hot_lift(until: 20.0).commands
}

// Runs with these limits set before every update.
fn insist(edit trip: Trip, low: F64, high: F64, target: F64, until: F64) {
  while trip.is_before(until) {
    trip.rig.controller.set_command_limits(low, high)
    trip.step(target)
  }
}

test "setting the command's limits that are in force changes nothing" {
  var lift = Trip(winch), cruise = Trip(limited_winch)
  insist(edit lift, 0.0, 600.0, target: 0.0, until: 1.0)
  insist(edit lift, 0.0, 250.0, target: 0.0, until: 2.0)
  insist(edit lift, 0.0, 250.0, target: 10.0, until: 30.0)
  expect lift.commands == hot_lift(until: 30.0).commands

  insist(edit cruise, 0.0, 600.0, target: 30.0, until: 10.0)
  insist(edit cruise, 150.0, 250.0, target: 30.0, until: 50.0)
  expect cruise.commands == narrowed_cruise().commands
}

// The winch is holding 196.2 N, and its command may change by 4 N in a sample.
test "limits that the command can't reach in a sample are refused, and change nothing" {
  var trip = hot_lift(until: 2.0)
  (low, high) = each((0.0, 192.0), (200.5, 600.0), (-600.0, -1.0))
  expect trip.rig.controller.set_command_limits(low, high) fails :command_out_of_reach
  expect trip.rig.controller.settings == Settings { ..winch, max_command: 250.0 }
  trip.run(target: 10.0, until: 5.0)
  expect trip.commands == hot_lift(until: 5.0).commands
}

test "limits that the command can reach apply from the next update" {
  var trip = hot_lift(until: 2.0)
  (low, high, next) = each((0.0, 193.0, 193.0), (200.0, 600.0, 200.0))
  trip.rig.controller.set_command_limits(low, high)
  expect trip.rig.controller.command() == 196.2

  // A second call gets no second step.
  expect trip.rig.controller.set_command_limits(0.0, 190.0) fails :command_out_of_reach
  expect trip.rig.controller.set_command_limits(203.0, 600.0) fails :command_out_of_reach
  trip.step(target: 0.0)
  expect trip.rig.controller.command() == next
}

test "with no rate limit, any range can be reached, and the jump isn't taken for a load" {
  var trip = Trip(Settings { ..winch, max_command_rate: F64.infinity() })
  trip.run(target: 0.0, until: 1.0)
  trip.rig.controller.set_command_limits(0.0, 50.0)
  while trip.is_before(2.0) {
    trip.step(target: 0.0)
    expect trip.rig.controller.command() == 50.0
    expect trip.rig.controller.disturbance().is_near(-196.2, 1e-6)
  }

  expect trip.rig.controller.load_changes() == []
}

test "command limits that are set before the first update steer as settings do" {
  var late = Rig.held_at(winch, 5.0)
  var early = Rig.held_at(Settings { ..winch, max_command: 250.0 }, 5.0)
  late.controller.set_command_limits(0.0, 250.0)
  expect late.run(target: 10.0, samples: 3000) == early.run(target: 10.0, samples: 3000)
}

test "no change to the command's limits is logged, while the strength is within the tolerance" (
  seed: u32,
) {
  set_time_limit(120s)
  var rng = random.new(seed), rig = motion_rig(edit rng, each(1..=6))
  settings = rig.controller.settings
  ratio = rig.process.gain / settings.input_strength
  rig.controller = Controller(Settings { ..settings, strength_tolerance: max(ratio, 1.0 / ratio) })
  var target = 0.0
  for _ in 0..12 {
    if rng.chance(0.3) {
      target = rng.normal() * spread(edit rng, 0.1, 100.0) * usual_move(settings)
    }

    // Some of these ranges are shifted so far that they can't hold the load.
    (low, high) = drawn_limits(edit rng, settings, least: 0.01, most: 30.0)
    shift = if rng.chance(0.3) { rng.normal() * range_of(settings) } else { 0.0 }
    for _ in 0..response_samples(settings, spread(edit rng, 0.03, 30.0)) {
      edge_limits_toward(edit rig.controller, low + shift, high + shift)
      rig.step(target)
    }
  }

  expect rig.controller.load_changes() == []
}

test "a step in the load is logged just the same while the limits keep changing" (seed: u32) {
  set_time_limit(120s)
  order = each(1..=6)
  var rng = random.new(seed)
  settings = Settings { ..motion_rig(edit rng, order).controller.settings, strength_tolerance: 1.0 }
  settling = samples_in(settings, F64(2 * order + 5), settings.observer_speed)
  var rig = Rig.held_at(settings, 0.0)
  rig.run(target: 0.0, samples: 3 * settling)
  rig.process.load += rng.normal().sign() * spread(edit rng, 0.125, 0.2) * range_of(settings)
  var unchanged = copy rig
  for _ in 0..5 * settling {
    (low, high) = drawn_limits(edit rng, settings, least: 0.1, most: 10.0)
    edge_limits_toward(edit rig.controller, low, high)
    rig.step(target: 0.0)
    unchanged.step(target: 0.0)
  }

  expect rig.controller.load_changes().size == 1
  change = rig.controller.load_changes()[0]
  expected = unchanged.controller.load_changes()[0]
  expect change.start == expected.start and change.end == expected.end
  expect change.after.is_near(expected.after, 1e-4 * range_of(settings))
}

test "a process keeps to its speed limits when its command's limits change" (seed: u32) {
  set_time_limit(120s)
  order = each(1..=6)
  var rng = random.new(seed)
  way = rng.normal().sign()
  settings = limited_rig(edit rng, order, way, slowest: 0.03, fastest: 100.0).controller.settings
  var rig = Rig.held_at(settings, 0.0)
  target =
    way * spread(edit rng, 5.0, 300.0) * limit_toward(settings, way) / settings.response_speed
  rig.run(target, response_samples(settings, spread(edit rng, 0.5, 30.0)))

  // Above order 2, it takes a push to stop gathering speed, and a deeper cut may not leave enough.
  least = if order <= 2 { 0.01 } else { 0.5 }
  for most in [1.0, 8.0] {
    (low, high) = drawn_limits(edit rng, settings, least, most)
    for _ in 0..response_samples(settings, 60.0) {
      edge_limits_toward(edit rig.controller, low, high)
      expect timed_step(edit rig, target) <= 1.01
    }
  }
}
