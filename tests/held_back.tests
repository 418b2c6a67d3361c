// Speed limits on fixed machines that a load holds back or carries along.

import adrc { Settings }
import ./helpers/machines { heater, limited_winch, usual_settings }
import ./helpers/measures { highest, lowest }
import ./helpers/trips { Trip, dragged_winch, heat }

test "a hook that has dragged doesn't race to catch up" {
  var trip = dragged_winch()
  trip.run(target: 30.0, until: 60.0)
  expect highest(trip.speeds(17.0, 60.0)) <= 1.01 and lowest(trip.speeds(17.0, 30.0)) >= 0.98
  expect trip.places(42.0, 60.0).all(height => height.is_near(30.0, 0.01))
  expect highest(trip.positions) <= 30.01
}

const limited_heater = Settings { ..heater, initial_command: 0.0, max_rise_rate: 0.1 }

test "an oven whose door has been open doesn't race to catch up" {
  var trip = Trip(limited_heater, start: 20.0)
  heat(edit trip, target: 80.0, until: 200.0)
  heat(edit trip, target: 80.0, until: 400.0, door: 500.0)
  heat(edit trip, target: 80.0, until: 1500.0)
  expect highest(trip.speeds(0.0, 200.0) + trip.speeds(500.0, 1500.0)) <= 0.101
  expect trip.places(1150.0, 1500.0).all(temperature => temperature.is_near(80.0, 0.1))
  changes = trip.rig.controller.load_changes()
  expect changes.size == 2
  expect 2000 <= changes[0].start <= 2030 and 4000 <= changes[1].start <= 4030
}

test "an oven cruises at its limit, though its losses grow as it heats" {
  var trip = Trip(limited_heater, start: 20.0)
  heat(edit trip, target: 80.0, until: 900.0, loss: each(2.0, 7.0))
  expect highest(trip.speeds(0.0, 900.0)) <= 0.101 and lowest(trip.speeds(150.0, 500.0)) >= 0.099
}

test "an oven that's behind its path doesn't chase it past a new target" {
  var trip =
    Trip(Settings { ..limited_heater, max_rise_rate: 0.02, max_fall_rate: 0.005 }, start: 40.0)
  heat(edit trip, target: 80.0, until: 200.0)
  heat(edit trip, target: 80.0, until: 200.0 + each(30.0, 50.0), door: 500.0)
  heat(edit trip, target: 80.0, until: 400.0)
  here = trip.rig.process.output()
  expect trip.rig.controller.shaped_target() > here + 1.5
  target = here + each(-1.0, 1.0)
  heat(edit trip, target, until: 1200.0)
  expect highest(trip.places(400.0, 1200.0)) < max(here + 0.5, target + 0.01)
  expect trip.rig.process.output().is_near(target, 0.01)
}

test "a lift that snags a crate, and is aborted, keeps to its limits and stops at 0" {
  var trip = Trip(limited_winch)
  trip.run(target: 30.0, until: 5.0)
  trip.rig.process.load = -560.0
  trip.run(target: 30.0, until: 10.0)
  trip.run(target: 0.0, until: 50.0)
  expect trip.speeds(9.0, 50.0).all(speed => -0.505 <= speed <= 1.01)
  expect lowest(trip.positions) >= -0.05
  expect trip.places(35.0, 50.0).all(height => height.is_near(0.0, 0.01))
  changes = trip.rig.controller.load_changes()
  expect changes.size == 1
  expect 2500 <= changes[0].start <= 2550 and changes[0].after.is_near(-560.0, 10.0)
}

test "a winch that drops its load is carried over its limit, and promptly slowed" {
  var trip = Trip(limited_winch)
  trip.run(target: 30.0, until: 5.0)
  trip.rig.process.load = -96.2
  trip.run(target: 30.0, until: 40.0)
  expect highest(trip.speeds(5.0, 5.5)).is_near(1.2, 0.01)
  expect highest(trip.speeds(5.5, 40.0)) <= 1.01
  expect highest(trip.positions) < 30.01 and trip.rig.process.output().is_near(30.0, 1e-4)
}

test "a process that's pushed off its target comes back no faster than its limit" {
  var trip = Trip(Settings { ..usual_settings(each(1..=6)), max_rise_rate: 0.02 })
  trip.run(target: 0.0, until: 3.0)
  trip.rig.process.load = -0.4
  trip.run(target: 0.0, until: 300.0)
  expect 0.0196 <= highest(trip.speeds(0.0, 300.0)) <= 0.0202
  expect trip.rig.process.output().is_near(0.0, 1e-6)
}

// Cruises up at 5, and is then sent to a target that's this far ahead. Returns how far it passes
// the target, and its fastest fall.
fn late_stop(order: Int, distance: F64, max_fall_rate: F64) -> (F64, F64) {
  var trip = Trip(Settings { ..usual_settings(order), max_rise_rate: 5.0, max_fall_rate })
  trip.run(target: 1000.0, until: 20.0)
  target = trip.rig.process.output() + distance
  trip.run(target, until: 150.0)
  expect highest(trip.speeds(0.0, 150.0)) <= 5.05

  expect trip.rig.process.output().is_near(target, 1e-6)
  (highest(trip.positions) - target, -lowest(trip.speeds(0.0, 150.0)))
}

test "a process passes a target if stopping there would fling it back too fast" {
  (order, distance) = each((3, 3.75), (4, 6.0), (5, 9.0), (6, 10.5))
  (free_overshoot, free_fall) = late_stop(order, distance, max_fall_rate: F64.infinity())
  expect free_overshoot < 0.01 and free_fall > 0.3
  (overshoot, fall) = late_stop(order, distance, max_fall_rate: 0.2)
  expect overshoot > 0.01 and fall <= 0.202
}
