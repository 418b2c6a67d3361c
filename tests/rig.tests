// A controller wired to a simulated process.

import adrc { Controller, Settings }
import ./process { Process }

// The input's strength grows with the order so that, at any order, a move of about 1 at the
// response speed takes a command of about 1.
pub fn usual_settings(order: Int) -> Settings {
  Settings {
    order,
    input_strength: 2.0.powi(order),
    sample_period: 0.01,
    response_speed: 2.0,
    observer_speed: 15.0,
    min_command: -1.0,
    max_command: 1.0,
  }
}

pub data Rig { controller: Controller, process: Process }

// The process is `strength_ratio` times as strong as the controller is told.
pub fn Rig.new(settings: Settings, strength_ratio: F64 = 1.0) -> Rig {
  gain = settings.input_strength * strength_ratio
  Rig {
    controller: Controller(settings),
    process: Process(settings.order, gain, settings.sample_period),
  }
}

// Returns the process's output after the sample.
pub fn Rig.step(edit self, target: F64) -> ignorable F64 {
  @process.run(@controller.update(target, @process.output()))
  @process.output()
}

// Returns the process's output after each sample.
pub fn Rig.run(edit self, target: F64, samples: Size) -> ignorable List<F64> {
  List.filled_by(samples, _ => @step(target))
}
