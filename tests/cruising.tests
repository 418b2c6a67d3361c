// Moves under speed limits, on fixed machines that nothing disturbs.

import adrc { Settings }
import ./helpers/machines { gimbal, limited_winch, usual_settings }
import ./helpers/measures { highest, largest_step, lowest }
import ./helpers/rig { Rig }
import ./helpers/trips { Trip }

test "a winch cruises up and down at its limits, and stops at each target" {
  (ratio, margin) = each((1.0, 1.01), (0.5, 1.05), (2.0, 1.05))
  var trip = Trip(limited_winch, ratio)
  trip.run(target: 30.0, until: 40.0)
  trip.run(target: 20.0, until: 80.0)
  expect trip.speeds(0.0, 80.0).all(speed => -0.5 * margin <= speed <= margin)
  expect lowest(trip.speeds(5.0, 25.0)) >= 0.98
  expect highest(trip.speeds(45.0, 55.0)) <= -0.49
  expect highest(trip.positions) < 30.01 and lowest(trip.places(40.0, 80.0)) > 19.99
  expect trip.places(35.0, 40.0).all(height => height.is_near(30.0, 0.01))
  expect trip.places(65.0, 80.0).all(height => height.is_near(20.0, 0.01))
  expect trip.rig.controller.load_changes() == []
}

const backward_gimbal = Settings {
  ..gimbal,
  input_strength: -200.0,
  max_rise_rate: 1.0,
  max_fall_rate: 2.0,
}

test "a rise is a growing reading, even if the input works backward" {
  var trip = Trip(backward_gimbal)
  trip.run(target: 3.0, until: 5.0)
  trip.run(target: 0.0, until: 10.0)
  expect 0.98 <= highest(trip.speeds(0.0, 10.0)) <= 1.01
  expect 1.96 <= -lowest(trip.speeds(0.0, 10.0)) <= 2.02
}

test "a target that's slower than the limit is followed as if there were none" {
  var rig = Rig(backward_gimbal), free = Rig(Settings { ..gimbal, input_strength: -200.0 })
  speed = each(0.5, 0.99, -1.98)
  for sample in 0..4000 {
    target = speed * F64(sample) * 0.001
    expect rig.step(target).is_near(free.step(target), 1e-9)
  }

  expect (speed * 4.0 - rig.process.output()).is_near(0.15 * speed, 0.002 * speed.abs())
}

test "a target that's faster than the speed limit is followed at the limit" {
  var trip = Trip(backward_gimbal)
  speed = each(1.05, 100.0)
  for sample in 0..4000 { trip.step(target: speed * F64(sample) * 0.001) }
  expect trip.speeds(1.0, 4.0).all(rise => 0.98 <= rise <= 1.01)
}

test "every order cruises at its limit" {
  var trip =
    Trip(Settings { ..usual_settings(each(1..=6)), max_rise_rate: 0.5, max_fall_rate: 0.5 })
  trip.run(target: 20.0, until: 70.0)
  expect 0.49 <= highest(trip.speeds(0.0, 70.0)) <= 0.505
  expect trip.places(55.0, 70.0).all(output => output.is_near(20.0, 0.01))
}

test "a move speeds up smoothly and promptly, however far its target is" {
  var trip = Trip(Settings { ..usual_settings(each(1..=6)), max_rise_rate: 0.5 })
  trip.run(target: each(20.0, 1e12), until: 10.0)
  expect trip.commands[0] < 0.01 and largest_step(trip.commands) < 0.01
  expect lowest(trip.speeds(7.0, 10.0)) >= 0.49
}

test "a limit on rising alone doesn't slow a fall" {
  settings = usual_settings(each(1..=6))
  var rig = Rig(Settings { ..settings, max_rise_rate: 0.01 }), free = Rig(settings)
  for _ in 0..3000 {
    expect rig.step(target: -20.0).is_near(free.step(target: -20.0), 1e-6)
  }
}

// README.md quotes these.
test "noise shakes a cruise, but doesn't bias it or get logged" {
  (noise, most) = each((0.0001, 1.002), (0.001, 1.02), (0.005, 1.05))
  var trip = Trip(limited_winch)
  trip.rig.noise = noise
  trip.run(target: 30.0, until: 40.0)
  expect highest(trip.speeds(0.0, 40.0)) <= most
  expect (trip.speeds(5.0, 25.0).sum() / 10_000.0).is_near(1.0, 0.005)
  expect trip.rig.process.output().is_near(30.0, 0.01)
  expect trip.rig.controller.load_changes() == []
}
