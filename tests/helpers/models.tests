// What the tests work out for themselves. Like process.tests, it mustn't use the package's own
// formulas, or one slip would change both.

import adrc { Settings }
import ./rig { Rig }
import ./scales { range_of, samples_in, usual_move }

// How far up (1) or down (-1) the process would get, if it braked from now on with half of the push
// and the rate that it really has. The controller has no part in this.
pub fn stopping_point(rig: Rig, way: F64) -> F64 {
  settings = rig.controller.settings
  var process = copy rig.process, command = rig.controller.command()
  limit = if way * process.gain > 0.0 { settings.min_command } else { settings.max_command }
  braking = (limit - process.load) / 2.0
  step = settings.max_command_rate * settings.sample_period / 2.0
  var farthest = way * process.output()
  while command != braking or process.state[1..].any(rate => way * rate > 0.0) {
    command = braking.clamp(command - step, command + step)
    process.run(command)
    farthest = max(farthest, way * process.output())
  }

  way * farthest
}

// The observer's settling time at a speed, in samples. Coarse sampling stretches it a little.
pub fn settling(settings: Settings, speed: F64) -> Int {
  pace = 1.0 - (-speed * settings.sample_period).exp()
  samples_in(settings, F64(2 * settings.order + 5), pace / settings.sample_period)
}

// The white noise that shakes the estimate by just its share, at this observer speed. It's found by
// adding up the squares of the estimate's response to one wrong reading, and not by the package's
// formula.
pub fn noise_that_slows_to(settings: Settings, speed: F64) -> F64 {
  fixed = Settings { ..settings, observer_speed: speed, min_observer_speed: speed }
  var rig = Rig.held_at(fixed, 0.0), squares = 0.0
  blip = 1e-3 * usual_move(settings)
  for sample in 0..samples_in(settings, 40.0, speed) {
    rig.process.run(
      rig.controller.update(0.0, rig.process.output() + if sample == 1 { blip } else { 0.0 })
    )
    squares += (rig.controller.disturbance() - rig.process.load).powi(2)
  }

  blip * settings.jitter_share * range_of(settings) / squares.sqrt()
}
