// Speed limits that are changed while a move is under way. lowering.tests has the harder cases of
// slowing down.

import adrc { Settings }
import random
import ../helpers/drawn { limited_rig, spread }
import ../helpers/machines { heater, limited_winch, winch }
import ../helpers/measures { highest, largest_step, lowest }
import ../helpers/rig { Rig, timed_step }
import ../helpers/scales { limit_toward, response_samples }
import ../helpers/trips { Trip, dragged_winch, heat }

// A lift to 30 m, whose rise limit is 0.2 from 10 s to 20 s.
fn creeping_lift(settings: Settings, is_set_each_time: Bool = false) -> Trip {
  var trip = Trip(settings)
  for (rise, until) in [(1.0, 10.0), (0.2, 20.0), (1.0, 60.0)] {
    trip.rig.controller.set_speed_limits(rise, 0.5)
    while trip.is_before(until) {
      if is_set_each_time { trip.rig.controller.set_speed_limits(rise, 0.5) }
      trip.step(target: 30.0)
    }
  }

  trip
}

test "a lift slows to a creep, and speeds up again" {
  trip = creeping_lift(limited_winch)
  expect trip.speeds(13.0, 20.0).all(speed => 0.196 <= speed <= 0.202)
  expect highest(trip.speeds(0.0, 60.0)) <= 1.01
  expect trip.places(43.0, 60.0).all(height => height.is_near(30.0, 0.01))
  expect trip.rig.controller.load_changes() == []
  expect trip.rig.controller.sample_count == 30_000
}

test "setting the speed limits that are in force changes nothing" {
  commands = creeping_lift(limited_winch).commands
  expect creeping_lift(limited_winch, is_set_each_time: true).commands == commands
}

test "speed limits that are set before the first update work as settings do" {
  expect creeping_lift(winch).commands == creeping_lift(limited_winch).commands
}

test "bad speed limits are refused by name, and then neither changes" {
  var rig = Rig.held_at(limited_winch, 0.0)
  rig.run(target: 30.0, samples: 5000)
  var undisturbed = copy rig
  bad = each(0.0, -1.0, -F64.infinity(), F64.nan())
  expect rig.controller.set_speed_limits(bad, 0.2) fails :max_rise_rate
  expect rig.controller.set_speed_limits(0.2, bad) fails :max_fall_rate
  expect rig.controller.settings == limited_winch
  for sample in 5000..35_000 {
    target = if sample < 20_000 { 30.0 } else { 20.0 }
    rig.step(target)
    undisturbed.step(target)
    expect rig.controller.command() == undisturbed.controller.command()
  }
}

test "a winch that had no limit slows smoothly to one, and speeds up when it's lifted" {
  var trip = Trip(Settings { ..winch, max_command_rate: F64.infinity() })
  set_at = each(0.2, 1.0, 2.5)
  trip.run(target: 60.0, until: set_at)
  trip.rig.controller.set_speed_limits(0.2, F64.infinity())
  expect trip.rig.controller.settings.max_rise_rate == 0.2
  trip.run(target: 60.0, until: 10.0)
  expect trip.speeds(set_at + 3.5, 10.0).all(speed => 0.196 <= speed <= 0.202)
  expect lowest(trip.speeds(set_at + 0.5, 10.0)) >= 0.196
  trip.rig.controller.set_speed_limits(F64.infinity(), F64.infinity())
  trip.run(target: 60.0, until: 40.0)
  expect highest(trip.speeds(10.0, 40.0)) > 5.0 and highest(trip.positions) < 60.01

  // It needs no more than the usual winch's rate limit, and the rope never goes slack.
  expect largest_step(trip.commands) < 4.0 and lowest(trip.commands) > 50.0
}

test "a winch that has fallen behind its path changes smoothly to a new speed limit" {
  var trip = dragged_winch()
  trip.run(target: 30.0, until: 20.0)
  rise = each(0.2, 2.0)
  trip.rig.controller.set_speed_limits(rise, 0.5)
  trip.run(target: 30.0, until: 23.0)
  expect trip.speeds(22.5, 23.0).all(speed => speed.is_near(rise, 0.01 * rise))
  expect every i in 10_000..11_500 { trip.commands[i].is_near(trip.commands[i - 1], 1.0) }
}

test "an oven that's heating flat out slows smoothly to a new speed limit" {
  var trip = Trip(Settings { ..heater, initial_command: 0.0 }, start: 20.0)
  heat(edit trip, target: 200.0, until: 30.0)
  trip.rig.controller.set_speed_limits(0.1, 0.1)
  heat(edit trip, target: 200.0, until: 400.0)
  expect every i in 300..4000 { trip.commands[i].is_near(trip.commands[i - 1], 2.5) }
  expect trip.speeds(250.0, 400.0).all(speed => 0.098 <= speed <= 0.101)
}

test "a speed limit that's turned up or down at every sample is followed" {
  var trip = Trip(limited_winch)
  while trip.is_before(40.0) {
    time = F64(trip.commands.size) * winch.sample_period
    limit = 0.6 + 0.4 * (0.2 * time).cos()
    trip.rig.controller.set_speed_limits(limit, 0.5)
    trip.step(target: 100.0)
    if time > 3.0 { expect trip.rig.process.state[1].is_near(limit, 0.045) }
  }

  expect largest_step(trip.commands) < 1.0 and trip.rig.controller.load_changes() == []
}

test "any machine settles at each new limit, logs nothing, and ends at its target" (seed: u32) {
  set_time_limit(120s)
  order = each(1..=6)
  var rng = random.new(seed)
  way = rng.normal().sign()
  var rig = limited_rig(edit rng, order, way, 0.02, fastest: if order == 1 { 0.4 } else { 2.0 })
  first = rig.controller.settings
  target = 150.0 * way * limit_toward(first, way) / first.response_speed
  rig.run(target, response_samples(first, spread(edit rng, 1.0, 30.0)))
  for share in [spread(edit rng, 0.05, 0.9), 1.0] {
    rig.controller.set_speed_limits(share * first.max_rise_rate, share * first.max_fall_rate)
    for _ in 0..response_samples(first, 30.0) {
      expect timed_step(edit rig, target) * share <= 1.05
    }

    expect timed_step(edit rig, target).is_near(1.0, 0.01)
  }

  expect rig.run(target, response_samples(first, 160.0)).all(output => output / target < 1.0001)
  expect (rig.process.output() / target).is_near(1.0, 1e-4)
  expect rig.controller.load_changes() == []
}
