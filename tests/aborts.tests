// Moves that a new target interrupts, on fixed machines.

import adrc { Settings }
import ./helpers/machines { gimbal, winch }
import ./helpers/measures { largest_step, reversals }
import ./helpers/rig { Rig }

// Sets off for a target, takes a new load at 2 s, and is sent back to 0 at 4 s. Returns the heights
// from then until 60 s.
fn aborted_move(edit rig: Rig, target: F64, new_load: F64) -> List<F64> {
  rig.run(target, samples: 1000)
  rig.process.load = new_load
  rig.run(target, samples: 1000)
  rig.run(target: 0.0, samples: 28_000)
}

test "a lift that's aborted after it snags a crate comes down to 0, and no lower" {
  var rig = Rig.held_at(winch, 0.0, strength_ratio: each(1.0, 0.5, 2.0))
  heights = aborted_move(edit rig, target: 30.0, new_load: -560.0)
  expect heights.all(height => height >= -0.05)
  expect heights[18_000..].all(height => height.is_near(0.0, 0.01))
}

test "a descent that's aborted after it loses its load comes up to 0, and no higher" {
  var rig = Rig.held_at(Settings { ..winch, initial_command: 403.8 }, 0.0, each(1.0, 0.5, 2.0))
  heights = aborted_move(edit rig, target: -30.0, new_load: -40.0)
  expect heights.all(height => height <= 0.05)
  expect heights[18_000..].all(height => height.is_near(0.0, 0.01))
}

// The winch, 4 s into a 30 m lift, with a crate that it snagged at 2 s.
fn snagged_winch(settings: Settings = winch) -> Rig {
  var rig = Rig.held_at(settings, 0.0)
  rig.run(target: 30.0, samples: 1000)
  rig.process.load = -560.0
  rig.run(target: 30.0, samples: 1000)
  rig
}

test "an aborted lift stops at 0 if the target is wound back, or is set twice" {
  var rig = snagged_winch()
  samples = each(2, 100, 1000, 2500)
  for sample in 1..=20_000 {
    expect rig.step(target: 30.0 * max(1.0 - F64(sample) / F64(samples), 0.0)) >= -0.05
  }

  expect rig.process.output().is_near(0.0, 0.01)
}

test "a winch stops at a new target that takes nearly all of its brakes" {
  var rig = Rig.held_at(winch, 0.0)
  rig.run(target: each(3.0, 30.0), samples: 500)

  // A slack rope slows the hook by 7.85 m/s², and the rope takes up to 0.15 s to go slack.
  speed = rig.process.state[1]
  target = rig.process.output() + 0.15 * speed + speed * speed / (2.0 * 7.85)
  expect rig.run(target, samples: 5000).all(height => height <= target + 0.01)
  expect rig.process.output().is_near(target, 1e-6)
}

test "a winch that's too fast to stop at its new target brakes hard, and comes back to it" {
  var rig = snagged_winch()
  target = rig.process.output() + each(-0.1, 0.0, 0.1)
  expect rig.run(target, samples: 100).all(height => height < target + 2.5)
  expect rig.run(target, samples: 10_000).all(height => target - 0.01 < height < target + 2.5)
  expect rig.process.output().is_near(target, 1e-6)
}

test "the command doesn't chatter in an abort" {
  var rig = snagged_winch(Settings { ..winch, max_command_rate: each(2000.0, F64.infinity()) })
  expect reversals(rig.commands_for(List.filled(10_000, 0.0)), least: 0.01) <= 2
}

test "an abort that's in no danger stays smooth" {
  var rig = Rig.held_at(Settings { ..winch, max_command_rate: F64.infinity() }, 0.0)
  abort_at = each(500, 1000, 2000)
  targets = List.filled_by(10_000, sample => if sample < abort_at { 30.0 } else { 0.0 })
  expect largest_step(rig.commands_for(targets)) < 7.0
}

test "a target that swings to and fro doesn't jolt the command, even if it moves in steps" {
  var rig = Rig(gimbal)
  hold = each(1, 20)
  targets = List.filled_by(3000, sample => 0.5 * (0.008 * F64(sample - sample % hold)).sin())
  expect largest_step(rig.commands_for(targets)) < 0.005
}

// The brakes could just stop it, but would fling it to where an F64's rounding is heavy noise.
test "a sixth-order process passes a target that it would be lost by stopping at" {
  var rig = Rig(Settings {
    order: 6,
    input_strength: 1.0,
    sample_period: 0.028,
    response_speed: 1.0,
    observer_speed: 5.8,
    min_observer_speed: 2.5,
    min_command: -1.0,
    max_command: 1.0,
  })

  rig.run(target: 4e8, samples: 770)
  rig.process.load = -0.79
  rig.run(target: 4e8, samples: 1400)
  target = each(7e7, 7.2e7, 7.5e7)
  rig.run(target, samples: 200_000)
  expect rig.process.output().is_near(target, 1e3)
}
