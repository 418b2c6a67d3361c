// Any sample period that README.md allows has to let the loop settle.

import adrc { Settings }
import random
import ./helpers/drawn { drawn_machine, drawn_strength_ratio, spread }
import ./helpers/machines { heater }
import ./helpers/measures { Calm }
import ./helpers/rig { Rig }
import ./helpers/scales { range_of, response_samples, usual_move }
import ./helpers/trips { Trip }

// This is README.md's advice.
fn longest_period(settings: Settings) -> F64 {
  if settings.order > 1 { return 0.3 / settings.response_speed }
  min(0.25 / settings.response_speed, 2.5 / settings.observer_speed)
}

// Whether a heater that's twice as strong as it's told holds 90 °C from 1000 s on.
fn settles(settings: Settings) -> Bool {
  var trip = Trip(settings, strength_ratio: 2.0, start: 80.0)
  trip.run(target: 90.0, until: 1000.0)
  settled = trip.commands.size
  trip.run(target: 90.0, until: 200_000.0)
  trip.commands[settled..].all(watts => watts.is_near(120.0, 0.01))
    and trip.places(1000.0, 200_000.0).all(temperature => temperature.is_near(90.0, 0.001))
}

test "a heater that's sampled every 5 s is within the advice, and settles" {
  settings = Settings { ..heater, sample_period: 5.0, observer_speed: 0.5 }
  expect settings.sample_period <= longest_period(settings)
  expect settles(settings)
}

test "a heater that swings for ever is outside the advice" {
  (sample_period, observer_speed) = each((5.8, 0.5), (4.0, 1.0))
  settings = Settings { ..heater, sample_period, observer_speed }
  expect settles(settings) or sample_period > longest_period(settings)
}

// Higher orders need an exact strength.
test "any machine within the advice settles, with a rough strength and any observer" (seed: u32) {
  set_time_limit(120s)
  order = each(1..=4)
  var rng = random.new(seed), settings = drawn_machine(edit rng, order)
  settings.observer_speed = spread(edit rng, 2.0, 200.0) * settings.response_speed
  settings.min_observer_speed = min(spread(edit rng, 0.2, 2.0), 1.0) * settings.observer_speed
  settings.sample_period = min(spread(edit rng, 0.2, 3.0), 1.0) * longest_period(settings)
  reach = range_of(settings) / 2.0
  if rng.chance(0.5) {
    settings.max_command_rate = reach * settings.response_speed / spread(edit rng, 0.1, 10.0)
  }

  var rig = Rig(settings, drawn_strength_ratio(edit rng, order))
  rig.process.load = 0.8 * (2.0 * rng.float() - 1.0) * reach - settings.initial_command
  move = usual_move(settings)
  target = rng.normal() * move
  stay = response_samples(settings, 20.0)
  var calm = Calm { stay, within: response_samples(settings, 5000.0) }
  while calm.is_awaited() {
    is_there = rig.step(target).is_near(target, 1e-6 * move)
    calm.note(is_there and rig.controller.command().is_near(-rig.process.load, 1e-4 * reach))
  }

  expect calm.has_lasted()
}
