// A new target and new command limits that come at about the same time.

import ./machines { winch }
import ./replanning { edge_limits_toward }
import ./trips { Trip, highest, lowest }

// The winch sets off for a target, and is called back to 0 at 0.5 s. It gets these limits `delay`
// samples after that.
fn called_back(target: F64, limits: (F64, F64), delay: Int, strength_ratio: F64) -> Trip {
  var trip = Trip(winch, strength_ratio)
  for sample in 0..30_000 {
    if sample == 250 + delay { trip.rig.controller.set_command_limits(limits.0, limits.1) }
    trip.step(if sample < 250 { target } else { 0.0 })
  }

  trip
}

test "a descent that's called back as its motor is limited brakes, and returns" {
  limits = each((0.0, 250.0), (100.0, 230.0), (0.0, 220.0))
  trip = called_back(-10.0, limits, delay: each(0, -1, 1), strength_ratio: each(1.0, 1.5, 2.0))
  expect lowest(trip.positions) >= -3.0
  expect trip.places(10.0, 60.0).all(height => height.is_near(0.0, 0.01))
  expect trip.rig.controller.load_changes() == []
}

test "so does a lift that loses most of its brakes" {
  trip = called_back(10.0, (170.0, 600.0), delay: 0, strength_ratio: 1.0)
  expect highest(trip.positions) <= 2.5
  expect trip.places(10.0, 60.0).all(height => height.is_near(0.0, 0.01))
}

test "a lift that's sent higher while it brakes, and loses its pull, doesn't drop its hook" {
  var trip = Trip(winch, strength_ratio: each(1.0, 2.0))
  (limited_at, sent_at) = each((7.5, 7.5), (6.8, 7.1))
  var top = 0.0
  while trip.is_before(60.0) {
    if not trip.is_before(limited_at) { edge_limits_toward(edit trip.rig.controller, 0.0, 205.0) }
    trip.step(target: if trip.is_before(sent_at) { 30.0 } else { 100.0 })
    top = max(top, trip.rig.process.output())
    expect trip.rig.process.output() > top - 0.5
  }

  expect trip.rig.process.output().is_near(100.0, 0.01)
}
