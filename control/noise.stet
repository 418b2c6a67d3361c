// Measures the noise in the readings, and works out how fast an observer can afford to be.

import math { pi }
import ./chain { Order, choose, pace_of }
import ./observer { Gains, Observer }

// The probe is this many times as fast as the real observer's top speed.
const probe_speedup = 3.0

// Noise is averaged over this many of the real observer's time constants, at its top speed.
const memory = 20.0

// Noise is whatever surprises a much faster observer, the probe. The real observer's own surprises
// wouldn't do: a changing load makes them large, and slowing it down would make them larger still.
pub type NoiseGauge {
  probe: Observer,
  gains: Gains,

  // The variance of the probe's surprises under white noise with a variance of 1.
  amplification: F64,
  memory_samples: F64,
  samples_averaged: F64 = 0.0,
  variance: F64 = 0.0,

  // The share of the variance that came from samples before the latest.
  pub readonly older_share: F64 = 1.0,
}

// The speed is in radians per sample.
pub fn NoiseGauge.new(order: Order, disturbance: F64, top_speed: F64) -> NoiseGauge {
  probe_pace = pace_of(probe_speedup * top_speed)
  NoiseGauge {
    probe: Observer(order, disturbance),
    gains: Gains(order, probe_pace),
    amplification: surprise_variance(order, probe_pace),
    memory_samples: memory / pace_of(top_speed),
  }
}

pub fn NoiseGauge.start_at(edit self, reading: F64) { @probe.start_at(reading) }

pub fn NoiseGauge.measure(edit self, command: F64, reading: F64) {
  surprise = @probe.observe(@gains, command, reading)

  // Until its memory has filled, this is a plain mean, so that it doesn't start out too low.
  @samples_averaged = min(@samples_averaged + 1.0, @memory_samples)
  older = @variance - @variance / @samples_averaged
  @variance += (surprise * surprise / @amplification - @variance) / @samples_averaged
  @older_share = if older < @variance { older / @variance } else { 1.0 }
}

pub fn NoiseGauge.deviation(self) -> F64 { @variance.sqrt() }

// Jitter is the standard deviation that white noise leaves in the estimate of the disturbance. At a
// speed in radians per sample, an observer of order n has
//
//   jitter^2 = noise^2 * choose(2n, n) * tanh(speed / 2)^(2n + 1)
pub fn jitter_at_speed(order: Order, noise: F64, speed: F64) -> F64 {
  noise * (choose[2 * order][order] * (speed / 2.0).tanh().powi(2 * order + 1)).sqrt()
}

// The inverse of jitter_at_speed. It's infinite if no speed would cause so much jitter.
pub fn speed_for_jitter(order: Order, noise: F64, jitter: F64) -> F64 {
  most = noise * choose[2 * order][order].sqrt()
  if most <= jitter { return F64.infinity() }
  2.0 * (jitter / most).pow(1.0 / (F64(order) + 0.5)).atanh()
}

// Surprises are the noise after the filter ((z - 1) / (z - 1 + pace))^(order + 1). This averages
// its squared gain over all frequencies.
fn surprise_variance(order: Order, pace: F64) -> F64 {
  frequencies = 64
  var total = 0.0
  for i in 0..frequencies {
    distance = 2.0 - 2.0 * (pi * (F64(i) + 0.5) / F64(frequencies)).cos()
    total += (distance / (pace * pace + (1.0 - pace) * distance)).powi(order + 1)
  }

  total / F64(frequencies)
}
