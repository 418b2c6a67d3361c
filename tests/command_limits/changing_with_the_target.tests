// A new target and new command limits that come at about the same time.

import random { Rng }
import ../helpers/drawn { drawn_limits, motion_rig, spread }
import ../helpers/machines { winch }
import ../helpers/measures { Calm, allowed_overshoot, highest, lowest }
import ../helpers/models { stopping_point }
import ../helpers/rig { Rig, edge_limits_toward }
import ../helpers/scales { response_samples, usual_move }
import ../helpers/trips { Trip }

// The winch sets off for a target, and is called back to 0 at 0.5 s. It gets these limits `delay`
// samples after that.
fn called_back(target: F64, limits: (F64, F64), delay: Int, strength_ratio: F64) -> Trip {
  var trip = Trip(winch, strength_ratio)
  for sample in 0..30_000 {
    if sample == 250 + delay { trip.rig.controller.set_command_limits(limits.0, limits.1) }
    trip.step(if sample < 250 { target } else { 0.0 })
  }

  trip
}

test "a descent that's called back as its motor is limited brakes, and returns" {
  limits = each((0.0, 250.0), (100.0, 230.0), (0.0, 220.0))
  trip = called_back(-10.0, limits, delay: each(0, -1, 1), strength_ratio: each(1.0, 1.5, 2.0))
  expect lowest(trip.positions) >= -3.0
  expect trip.places(10.0, 60.0).all(height => height.is_near(0.0, 0.01))
  expect trip.rig.controller.load_changes() == []
}

test "a lift that's called back as it loses most of its brakes stops, and returns" {
  trip = called_back(10.0, (170.0, 600.0), delay: 0, strength_ratio: 1.0)
  expect highest(trip.positions) <= 2.5
  expect trip.places(10.0, 60.0).all(height => height.is_near(0.0, 0.01))
}

test "a lift that's sent higher while it brakes, and loses its pull, doesn't drop its hook" {
  var trip = Trip(winch, strength_ratio: each(1.0, 2.0))
  (limited_at, sent_at) = each((7.5, 7.5), (6.8, 7.1))
  var top = 0.0
  while trip.is_before(60.0) {
    if not trip.is_before(limited_at) { edge_limits_toward(edit trip.rig.controller, 0.0, 205.0) }
    trip.step(target: if trip.is_before(sent_at) { 30.0 } else { 100.0 })
    top = max(top, trip.rig.process.output())
    expect trip.rig.process.output() > top - 0.5
  }

  expect trip.rig.process.output().is_near(100.0, 0.01)
}

// Sets off on a move of `length`, and gets a new target and new limits within a few samples or a
// few time constants of each other, in either order. Returns the new target.
fn change_both(edit rig: Rig, edit rng: Rng, length: F64, duration: F64) -> F64 {
  settings = rig.controller.settings
  way = rng.normal().sign()

  // A target that changes sooner than this counts as moving, and isn't braked for. See NOTES.md.
  rig.run(way * length, response_samples(settings, 1.1 + rng.float().powi(2) * duration))

  new_way = if rng.chance(0.7) { -way } else { way }
  target = rig.process.output() + new_way * spread(edit rng, 0.003, 2.0) * length
  most = if rng.chance(0.8) { 1.0 } else { spread(edit rng, 1.0, 8.0) }
  (low, high) = drawn_limits(edit rng, settings, least: most / 8.0, most)
  gap = if rng.chance(0.5) {
    rng.below(3)
  } else {
    response_samples(settings, spread(edit rng, 0.3, 8.0))
  }

  meanwhile = if rng.chance(0.7) { target } else { way * length }
  if meanwhile == target { rig.run(target, gap) }
  while not edge_limits_toward(edit rig.controller, low, high) { rig.step(meanwhile) }
  if meanwhile != target { rig.run(meanwhile, gap) }
  target
}

fn try_both_changes(seed: Int, order: Int) {
  var rng = random.new(seed), rig = motion_rig(edit rng, order)
  settings = rig.controller.settings
  span = spread(edit rng, 2.0, 15.0)
  length = span.powi(order) * usual_move(settings)
  target = change_both(edit rig, edit rng, length, duration: F64(order + 1) * span)

  move = max(usual_move(settings), usual_move(rig.controller.settings))
  way = (target - rig.process.output()).sign()
  distance = way * (target - rig.process.output())

  // Like any new target in these tests, it has to leave a usual move to spare.
  can_stop = way * (target - stopping_point(rig, way)) > move

  // A path turns round gently, and more so for a far target. Above order 2, a stop can fling it.
  turn = way * (rig.process.output() - stopping_point(rig, -way))
  farthest = if order <= 2 { 1.25 * distance + 5.0 * turn + 2.5 * move } else { F64.infinity() }

  var longest = 0.0
  stay = response_samples(settings, 2.0 * span)
  var calm = Calm { stay, within: response_samples(settings, 1000.0 * F64(order)) }
  while calm.is_awaited() {
    left = way * (target - rig.step(target))
    longest = max(longest, left)
    if can_stop { expect -allowed_overshoot(longest, move) < left < farthest }
    calm.note(left.abs() < 1e-4 * max(longest, length))
  }

  expect calm.has_lasted()
  expect rig.controller.load_changes() == []
}

test "a move stops at its new target, however that and new limits fall together" (seed: u32) {
  set_time_limit(120s)
  try_both_changes(seed, order: each(1..=6))
}

test "a high order brakes in time when its limits narrow just after it was sent back" {
  (order, seed) = each((4, 9340), (5, 2191), (6, 2191), (6, 22_984), (6, 27_601))
  try_both_changes(seed, order)
}

// These runs are short, and few of them push harder than the new brakes, so there are more of them.
test "with a new target and new limits, order 2 doesn't go far the wrong way" (seed: u32) {
  set_time_limit(120s)
  for i in 0..10 { try_both_changes(10 * Int(seed) + i, order: 2) }
}
