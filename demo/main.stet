// A winch lifts a hook to 2 m. A crate lands on the hook at 6 s and falls off at 14 s, and the
// height sensor turns noisy at 10 s. The controller is told none of that, and has the mass wrong.

import adrc { Controller, Settings }
import random

const samples_per_second = 500
const period = 1.0 / F64(samples_per_second)
const gravity = 9.81

data Hook { height: F64 = 0.0, velocity: F64 = 0.0 }

fn Hook.pull(edit self, newtons: F64, kilograms: F64) {
  acceleration = newtons / kilograms - gravity
  @height += (@velocity + acceleration * period / 2.0) * period
  @velocity += acceleration * period
}

fn main() {
  var winch = Controller(Settings {
    order: 2,                    // Force changes velocity, which changes height.
    input_strength: 1.0 / 25.0,  // We guess that it lifts 25 kg.
    sample_period: period,
    response_speed: 4.0,
    observer_speed: 40.0,
    min_observer_speed: 10.0,
    min_command: 0.0,  // A rope can't push.
    max_command: 600.0,
    max_command_rate: 2000.0,
    initial_command: 20.0 * gravity,
  })

  var hook = Hook {}, rng = random.new(1)
  print_row(["time s", "path m", "height m", "force N", "load N", "observer/s"])
  for sample in 0..=18 * samples_per_second {
    time = F64(sample) * period
    noise = if time < 10.0 { 0.0001 } else { 0.005 }
    force = winch.update(target: 2.0, reading: hook.height + noise * rng.normal())
    if sample % samples_per_second == 0 { print_state(time, winch, hook) }
    hook.pull(force, kilograms: if 6.0 <= time < 14.0 { 35.0 } else { 20.0 })
  }

  for change in winch.load_changes() {
    time = (F64(change.start) * period).to_fixed(2)
    loads = "{change.before.to_fixed(0)} N to {change.after.to_fixed(0)} N"
    Console.print("At sample {change.start} ({time} s), the load went from {loads}.")
  }
}

fn print_state(time: F64, winch: Controller, hook: Hook) {
  print_row([
    time.to_fixed(0),
    winch.shaped_target().to_fixed(3),
    hook.height.to_fixed(3),
    winch.command().to_fixed(0),
    winch.disturbance().to_fixed(0),
    winch.observer_speed.to_fixed(1),
  ])
}

fn print_row(cells: [Text]) {
  Console.print(cells.map(cell => cell.pad_start(11)).join(""))
}
