// Any sample period that README.md allows has to let the loop settle.

import adrc { Settings }
import ./machines { heater }
import ./trips { Trip }

// This is README.md's advice.
fn longest_period(settings: Settings) -> F64 { 0.3 / settings.response_speed }

// Whether a heater that's twice as strong as it's told holds 90 °C from 1000 s on.
fn settles(settings: Settings) -> Bool {
  var trip = Trip(settings, strength_ratio: 2.0, start: 80.0)
  trip.run(target: 90.0, until: 1000.0)
  settled = trip.commands.size
  trip.run(target: 90.0, until: 200_000.0)
  trip.commands[settled..].all(watts => watts.is_near(120.0, 0.01))
    and trip.places(1000.0, 200_000.0).all(temperature => temperature.is_near(90.0, 0.001))
}

test "a heater that's sampled every 5 s is within the advice, and settles" {
  settings = Settings { ..heater, sample_period: 5.0, observer_speed: 0.5 }
  expect settings.sample_period <= longest_period(settings)
  expect settles(settings)
}

test "a heater that swings for ever is outside the advice" {
  (sample_period, observer_speed) = each((5.8, 0.5), (4.0, 1.0))
  settings = Settings { ..heater, sample_period, observer_speed }
  expect settles(settings) or sample_period > longest_period(settings)
}
