// Moves that a new target interrupts, on fixed machines.

import adrc { Settings }
import ./machines { winch }
import ./rig { Rig }

// Sets off for a target, takes a new load at 2 s, and is sent back to 0 at 4 s. Returns the heights
// from then until 60 s.
fn aborted_move(edit rig: Rig, target: F64, new_load: F64) -> List<F64> {
  rig.process.load = -rig.controller.settings.initial_command
  rig.run(target, samples: 1000)
  rig.process.load = new_load
  rig.run(target, samples: 1000)
  rig.run(target: 0.0, samples: 28_000)
}

test "a lift that's aborted after it snags a crate comes down to 0, and no lower" {
  var rig = Rig(winch, strength_ratio: each(1.0, 0.5, 2.0))
  heights = aborted_move(edit rig, target: 30.0, new_load: -560.0)
  expect heights.all(height => height >= -0.05)
  expect heights[18_000..].all(height => height.is_near(0.0, 0.01))
}

test "a descent that's aborted after it loses its load comes up to 0, and no higher" {
  var rig = Rig(Settings { ..winch, initial_command: 403.8 }, each(1.0, 0.5, 2.0))
  heights = aborted_move(edit rig, target: -30.0, new_load: -40.0)
  expect heights.all(height => height <= 0.05)
  expect heights[18_000..].all(height => height.is_near(0.0, 0.01))
}
