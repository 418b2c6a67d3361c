// Drawn machines for the tests of the log. The times and sizes in those tests are NOTES.md's.

import adrc { Settings }
import random { Rng }
import ./drawn { drawn_machine, drawn_strength_ratio, spread }
import ./models { settling }
import ./rig { Rig }
import ./scales { range_of }

pub fn top_settling(settings: Settings) -> Int { settling(settings, settings.observer_speed) }

pub fn threshold(settings: Settings) -> F64 { settings.load_change_share * range_of(settings) }

// A machine with a drawn threshold, and perhaps a rate limit, that's holding its load at 0.
pub fn log_rig(edit rng: Rng, order: Int, strength_ratio: F64 = 1.0) -> Rig {
  var settings = drawn_machine(edit rng, order)
  settings.load_change_share = spread(edit rng, 0.005, 0.1)
  if rng.chance(0.5) {
    settings.max_command_rate =
      spread(edit rng, 0.1, 10.0) * range_of(settings) * settings.response_speed
  }

  Rig.held_at(settings, 0.0, strength_ratio).reseeded(edit rng)
}

// A machine with a rough strength, whose samples are up to as far apart as README.md allows.
pub fn coarse_rig(edit rng: Rng, order: Int) -> Rig {
  var settings = copy log_rig(edit rng, order).controller.settings
  settings.sample_period = spread(edit rng, 0.1, 0.25) / settings.response_speed
  Rig.held_at(settings, 0.0, drawn_strength_ratio(edit rng, order)).reseeded(edit rng)
}

// Holds a target of 0 for this many of the observer's settling times, at its top speed.
pub fn wait(edit rig: Rig, settling_times: F64) {
  samples = settling_times * F64(top_settling(rig.controller.settings))
  rig.run(target: 0.0, samples: samples.to_int() else panic("too long a run"))
}
