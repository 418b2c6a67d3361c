// A controller wired to a simulated process.

import adrc { Controller, Settings }
import random
import ./process { Process }

// The input's strength grows with the order so that, at any order, a move of about 1 at the
// response speed takes a command of about 1.
pub fn usual_settings(order: Int) -> Settings {
  Settings {
    order,
    input_strength: 2.0.powi(order),
    sample_period: 0.01,
    response_speed: 2.0,
    observer_speed: 15.0,
    min_observer_speed: 4.0,
    min_command: -1.0,
    max_command: 1.0,
  }
}

pub data Rig {
  controller: Controller,
  process: Process,

  // The standard deviation of the white noise that's added to each reading.
  noise: F64 = 0.0,
  rng: random.Rng = random.new(1),
}

// The process is `strength_ratio` times as strong as the controller is told.
pub fn Rig.new(settings: Settings, strength_ratio: F64 = 1.0) -> Rig {
  gain = settings.input_strength * strength_ratio
  Rig {
    controller: Controller(settings),
    process: Process(settings.order, gain, settings.sample_period),
  }
}

// The process starts at this position, under the load that the initial command balances.
pub fn Rig.held_at(settings: Settings, position: F64) -> Rig {
  var rig = Rig(settings)
  rig.process.state[0] = position
  rig.process.load = -settings.initial_command
  rig
}

// Returns the process's output after the sample.
pub fn Rig.step(edit self, target: F64) -> ignorable F64 {
  reading = @process.output() + @noise * @rng.normal()
  @process.run(@controller.update(target, reading))
  @process.output()
}

// Returns the process's output after each sample.
pub fn Rig.run(edit self, target: F64, samples: Size) -> ignorable List<F64> {
  List.filled_by(samples, _ => @step(target))
}
