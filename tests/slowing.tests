// A speed limit that's lowered in a long move has to slow the process, and never turn it back.

import adrc { Settings }
import random
import ./machines { winch }
import ./rig { usual_settings }
import ./trips { Trip, lowest }

const sluggish_winch = Settings { ..winch, max_command_rate: 200.0 }

test "a heavy lift, or a light descent, slows to a new limit and keeps going" {
  (way, load) = each((1.0, 400.0), (-1.0, 200.0))
  var trip = Trip(Settings { ..sluggish_winch, initial_command: load })
  trip.run(target: way * 300.0, until: 2.0)
  (rise, fall) = if way > 0.0 { (0.2, F64.infinity()) } else { (F64.infinity(), 0.2) }
  trip.rig.controller.set_speed_limits(rise, fall)
  trip.run(target: way * 300.0, until: 60.0)
  expect trip.speeds(2.0, 60.0).all(speed => way * speed >= 0.0)
  expect trip.speeds(12.0, 60.0).all(speed => speed.is_near(way * 0.2, 0.002))
  expect trip.rig.controller.load_changes() == []
}

test "so does a lift with a noisy sensor" {
  var trip = Trip(Settings { ..sluggish_winch, max_rise_rate: 2.0 })
  trip.rig.noise = 0.001
  trip.rig.rng = random.new(each(0..20))
  trip.run(target: 30.0, until: 2.0)
  trip.rig.controller.set_speed_limits(0.2, F64.infinity())
  trip.run(target: 30.0, until: 60.0)
  expect lowest(trip.speeds(2.0, 60.0)) >= 0.0
  expect trip.speeds(12.0, 60.0).all(speed => 0.15 <= speed <= 0.25)
}

test "so do higher orders" {
  (order, noise, max_command_rate, set_at) =
    each((3, 0.001, F64.infinity(), 10.0), (5, 0.0, 2.0, 1.0))
  var trip = Trip(Settings { ..usual_settings(order), initial_command: 0.5, max_command_rate })
  trip.rig.noise = noise
  trip.run(target: 1000.0, until: set_at)
  trip.rig.controller.set_speed_limits(0.3, F64.infinity())
  trip.run(target: 1000.0, until: 200.0)
  expect lowest(trip.speeds(set_at, 200.0)) >= 0.0
  expect trip.speeds(50.0, 200.0).all(speed => 0.27 <= speed <= 0.33)
}
