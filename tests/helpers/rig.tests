// A controller wired to a simulated process.

import adrc { Controller, Settings }
import random { Rng }
import ./process { Process }
import ./scales { share_of_limit }

pub data Rig {
  controller: Controller,
  process: Process,

  // The standard deviation of the white noise that's added to each reading.
  noise: F64 = 0.0,
  rng: Rng = random.new(1),
}

// The process is `strength_ratio` times as strong as the controller is told.
pub fn Rig.new(settings: Settings, strength_ratio: F64 = 1.0) -> Rig {
  gain = settings.input_strength * strength_ratio
  Rig {
    controller: Controller(settings),
    process: Process(settings.order, gain, settings.sample_period),
  }
}

// The process starts at this position, under the load that the initial command balances.
pub fn Rig.held_at(settings: Settings, position: F64, strength_ratio: F64 = 1.0) -> Rig {
  var rig = Rig(settings, strength_ratio)
  rig.process.state[0] = position
  rig.process.load = -settings.initial_command
  rig
}

// The same rig, with a drawn seed for its noise.
pub fn Rig.reseeded(self, edit rng: Rng) -> Rig {
  Rig { ..self, rng: random.new(rng.below(1_000_000)) }
}

// Returns the process's output after the sample.
pub fn Rig.step(edit self, target: F64) -> ignorable F64 {
  reading = @process.output() + @noise * @rng.normal()
  @process.run(@controller.update(target, reading))
  @process.output()
}

// Returns the process's output after each sample.
pub fn Rig.run(edit self, target: F64, samples: Size) -> ignorable List<F64> {
  List.filled_by(samples, _ => @step(target))
}

// Runs a sample for each target. Returns the command that it started with, and then each new one.
pub fn Rig.commands_for(edit self, targets: [F64]) -> List<F64> {
  var commands: List<F64> = [@controller.command()]
  for target in targets {
    @step(target)
    commands.push(@controller.command())
  }

  commands
}

// Runs one sample, and returns the process's speed as a share of its limit.
pub fn timed_step(edit rig: Rig, target: F64) -> F64 {
  before = rig.process.output()
  change = rig.step(target) - before
  share_of_limit(rig.controller.settings, change)
}

// Sets limits as near to these as the rate limit allows, and returns whether they got there.
pub fn edge_limits_toward(edit controller: Controller, low: F64, high: F64) -> ignorable Bool {
  step = 0.99 * controller.settings.max_command_rate * controller.settings.sample_period
  command = controller.command()
  controller.set_command_limits(min(low, command + step), max(high, command - step))
  controller.settings.min_command == low and controller.settings.max_command == high
}
