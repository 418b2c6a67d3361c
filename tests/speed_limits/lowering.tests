// A speed limit that's lowered in a long move has to slow the process, and never turn it back.

import adrc { Settings }
import random { Rng }
import ../helpers/drawn { motion_rig, spread }
import ../helpers/machines { usual_settings, winch }
import ../helpers/measures { Calm, lowest }
import ../helpers/models { noise_that_slows_to }
import ../helpers/rig { Rig }
import ../helpers/scales { range_of, response_samples, usual_move, usual_speed }
import ../helpers/trips { Trip }

const sluggish_winch = Settings { ..winch, max_command_rate: 200.0 }

test "a heavy lift, or a light descent, slows to a new limit and keeps going" {
  (way, load) = each((1.0, 400.0), (-1.0, 200.0))
  var trip = Trip(Settings { ..sluggish_winch, initial_command: load })
  trip.run(target: way * 300.0, until: 2.0)
  (rise, fall) = if way > 0.0 { (0.2, F64.infinity()) } else { (F64.infinity(), 0.2) }
  trip.rig.controller.set_speed_limits(rise, fall)
  trip.run(target: way * 300.0, until: 60.0)
  expect trip.speeds(2.0, 60.0).all(speed => way * speed >= 0.0)
  expect trip.speeds(12.0, 60.0).all(speed => speed.is_near(way * 0.2, 0.002))
  expect trip.rig.controller.load_changes() == []
}

test "a lift with a noisy sensor slows to a new limit and keeps going" {
  var trip = Trip(Settings { ..sluggish_winch, max_rise_rate: 2.0 })
  trip.rig.noise = 0.001
  trip.rig.rng = random.new(each(0..20))
  trip.run(target: 30.0, until: 2.0)
  trip.rig.controller.set_speed_limits(0.2, F64.infinity())
  trip.run(target: 30.0, until: 60.0)
  expect lowest(trip.speeds(2.0, 60.0)) >= 0.0
  expect trip.speeds(12.0, 60.0).all(speed => 0.15 <= speed <= 0.25)
}

test "orders 3 and 5 slow to a new limit and keep going" {
  (order, noise, max_command_rate, set_at) =
    each((3, 0.001, F64.infinity(), 10.0), (5, 0.0, 2.0, 1.0))
  var trip = Trip(Settings { ..usual_settings(order), initial_command: 0.5, max_command_rate })
  trip.rig.noise = noise
  trip.run(target: 1000.0, until: set_at)
  trip.rig.controller.set_speed_limits(0.3, F64.infinity())
  trip.run(target: 1000.0, until: 200.0)
  expect lowest(trip.speeds(set_at, 200.0)) >= 0.0
  expect trip.speeds(50.0, 200.0).all(speed => 0.27 <= speed <= 0.33)
}

// A machine with an exact strength, that's holding up to this share of its reach. Half of them have
// a very tight rate limit.
fn strained_rig(edit rng: Rng, order: Int, heaviest: F64) -> Rig {
  var settings = copy motion_rig(edit rng, order).controller.settings
  reach = range_of(settings) / 2.0
  settings.initial_command += min(1.2 * rng.float(), heaviest) * rng.normal().sign() * reach
  if rng.chance(0.5) {
    settings.max_command_rate = reach * settings.response_speed / spread(edit rng, 1.0, 30.0)
  }

  Rig.held_at(settings, 0.0).reseeded(edit rng)
}

// Runs one sample, and returns the speed up (1) or down (-1).
fn speed_toward(edit rig: Rig, way: F64, target: F64) -> F64 {
  before = rig.process.output()
  way * (rig.step(target) - before) / rig.process.period
}

// Limits the speed up (1) or down (-1), and not the way back.
fn limit_one_way(edit rig: Rig, way: F64, limit: F64) {
  (rise, fall) = if way > 0.0 { (limit, F64.infinity()) } else { (F64.infinity(), limit) }
  rig.controller.set_speed_limits(rise, fall)
}

// Lowers the limit of a long move once or twice, and expects the process to settle at it, or at
// the target, without going back. Noise may shake its speed by `shake`.
fn try_slowing(edit rig: Rig, edit rng: Rng, shake: F64) {
  settings = rig.controller.settings
  way = rng.normal().sign()
  length = max(spread(edit rng, 5.0, 40.0).powi(settings.order), 200.0) * usual_move(settings)
  var limit = F64.infinity(), speed = 0.0
  if rng.chance(0.5) { limit = spread(edit rng, 0.1, 100.0) * usual_speed(settings) }
  for _ in 0..=rng.below(2) {
    limit_one_way(edit rig, way, limit)
    for _ in 0..response_samples(settings, spread(edit rng, 0.3, 20.0)) {
      speed = speed_toward(edit rig, way, way * length)
      expect speed >= -shake
    }

    ceiling = max(speed, 0.1 * usual_speed(settings))
    limit = min(spread(edit rng, 0.01, 1.0) * ceiling, 0.95 * limit)
  }

  limit_one_way(edit rig, way, limit)
  stay = response_samples(settings, 20.0)
  var calm = Calm { stay, within: response_samples(settings, 5000.0) }
  while calm.is_awaited() {
    speed = speed_toward(edit rig, way, way * length)
    progress = way * rig.process.output() / length
    expect speed >= -shake and progress < 1.001
    if progress > 0.9999 { return }
    calm.note(speed.is_near(limit, 0.01 * limit + shake))
  }

  expect calm.has_lasted()
}

test "a lower limit never turns back a long move" (seed: u32) {
  set_time_limit(120s)
  var rng = random.new(seed), rig = strained_rig(edit rng, each(1..=6), heaviest: 0.95)
  try_slowing(edit rig, edit rng, shake: 0.0)
}

// README.md says that higher orders need little noise.
test "under noise, a lower limit only turns a move back as fast as the noise shakes it" (
  seed: u32,
) {
  set_time_limit(120s)
  var rng = random.new(seed), rig = strained_rig(edit rng, each(1..=3), heaviest: 0.8)
  settings = rig.controller.settings
  rig.noise = spread(edit rng, 0.01, 1.0) * noise_that_slows_to(settings, settings.observer_speed)
  var resting = copy rig, shake = 0.0
  for _ in 0..response_samples(settings, 200.0) {
    shake = max(shake, speed_toward(edit resting, 1.0, target: 0.0).abs())
  }

  try_slowing(edit rig, edit rng, 3.0 * shake)
}
