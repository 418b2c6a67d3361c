// Where a move stops under speed limits, when it gets a new target.

import adrc { Settings }
import random
import ../helpers/drawn { limited_rig, spread }
import ../helpers/machines { limited_winch, usual_settings }
import ../helpers/measures { Calm, highest, lowest }
import ../helpers/models { stopping_point }
import ../helpers/scales { limit_toward, range_of, response_samples }
import ../helpers/trips { Trip }

test "a lift that snags a crate, and is aborted, keeps to its limits and stops at 0" {
  var trip = Trip(limited_winch)
  trip.run(target: 30.0, until: 5.0)
  trip.rig.process.load = -560.0
  trip.run(target: 30.0, until: 10.0)
  trip.run(target: 0.0, until: 50.0)
  expect trip.speeds(9.0, 50.0).all(speed => -0.505 <= speed <= 1.01)
  expect lowest(trip.positions) >= -0.05
  expect trip.places(35.0, 50.0).all(height => height.is_near(0.0, 0.01))
  changes = trip.rig.controller.load_changes()
  expect changes.size == 1
  expect 2500 <= changes[0].start <= 2550 and changes[0].after.is_near(-560.0, 10.0)
}

// Cruises up at 5, and is then sent to a target that's this far ahead. Returns how far it passes
// the target, and its fastest fall.
fn late_stop(order: Int, distance: F64, max_fall_rate: F64) -> (F64, F64) {
  var trip = Trip(Settings { ..usual_settings(order), max_rise_rate: 5.0, max_fall_rate })
  trip.run(target: 1000.0, until: 20.0)
  target = trip.rig.process.output() + distance
  trip.run(target, until: 150.0)
  expect highest(trip.speeds(0.0, 150.0)) <= 5.05

  expect trip.rig.process.output().is_near(target, 1e-6)
  (highest(trip.positions) - target, -lowest(trip.speeds(0.0, 150.0)))
}

test "a process passes a target if stopping there would fling it back too fast" {
  (order, distance) = each((3, 3.75), (4, 6.0), (5, 9.0), (6, 10.5))
  (free_overshoot, free_fall) = late_stop(order, distance, max_fall_rate: F64.infinity())
  expect free_overshoot < 0.01 and free_fall > 0.3
  (overshoot, fall) = late_stop(order, distance, max_fall_rate: 0.2)
  expect overshoot > 0.01 and fall <= 0.202
}

test "a move that interrupts a cruise stops at its target, even after a load" (seed: u32) {
  set_time_limit(120s)
  order = each(1..=6)
  var rng = random.new(seed)
  way = rng.normal().sign()
  var rig = limited_rig(edit rng, order, way, slowest: 0.03, fastest: 1.0)
  settings = rig.controller.settings
  stride = limit_toward(settings, way) / settings.response_speed
  rig.run(1e4 * way * stride, response_samples(settings, spread(edit rng, 1.0, 20.0)))

  // The load holds the process back, which leaves it behind its path.
  if rng.chance(0.7) {
    weight = rng.float() * if order <= 4 { 0.6 } else { 0.1 }
    rig.process.load -= way * settings.input_strength.sign() * weight * range_of(settings) / 2.0
    rig.run(1e4 * way * stride, response_samples(settings, F64(6 * order + 10)))
  }

  // A target ahead has to leave room to stop with no swing back, which takes a stride for each
  // order.
  new_way = rng.normal().sign()
  gap = (spread(edit rng, 0.1, 10.0) + F64(order)) * stride
  target = stopping_point(rig, new_way) + new_way * gap
  var calm = Calm { stay: 300, within: response_samples(settings, 5000.0) }
  while calm.is_awaited() {
    left = new_way * (target - rig.step(target))
    expect left > -0.1 * stride
    calm.note(left.abs() < 1e-4 * stride)
  }

  expect calm.has_lasted()
}
