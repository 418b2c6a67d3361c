// A record of where a process has been, for asking how fast it went.

import adrc { Settings }
import ./machines { limited_winch }
import ./measures { steps }
import ./rig { Rig }

// `positions` has the starting point, and then the output after each sample.
pub data Trip { rig: Rig, positions: List<F64>, commands: List<F64> = [] }

// The process starts at rest, under the load that the initial command balances.
pub fn Trip.new(settings: Settings, strength_ratio: F64 = 1.0, start: F64 = 0.0) -> Trip {
  Trip { rig: Rig.held_at(settings, start, strength_ratio), positions: [start] }
}

pub fn Trip.step(edit self, target: F64) {
  @positions.push(@rig.step(target))
  @commands.push(@rig.controller.command())
}

// Runs a sample in which the sensor gives this reading. If that's refused, the command is held.
pub fn Trip.step_with_reading(edit self, target: F64, reading: F64) {
  command = @rig.controller.update(target, reading) catch :reading { @rig.controller.command() }
  @rig.process.run(command)
  @positions.push(@rig.process.output())
  @commands.push(command)
}

pub fn Trip.is_before(self, seconds: F64) -> Bool { @commands.size < @sample_at(seconds) }

pub fn Trip.run(edit self, target: F64, until: F64) {
  while @is_before(until) { @step(target) }
}

// The positions from one time to another, in seconds.
pub fn Trip.places(self, from: F64, to: F64) -> [F64] {
  @positions[@sample_at(from)..@sample_at(to) + 1]
}

// The real change in position over each sample, divided by the sample period.
pub fn Trip.speeds(self, from: F64, to: F64) -> List<F64> {
  steps(@places(from, to)).map(step => step / @rig.process.period)
}

fn Trip.sample_at(self, seconds: F64) -> Int {
  (seconds / @rig.process.period).round().to_int() else panic("too long a run")
}

// An oven in a room at 20 °C loses this many watts for each degree, and `door` watts more.
pub fn heat(edit trip: Trip, target: F64, until: F64, loss: F64 = 2.0, door: F64 = 0.0) {
  while trip.is_before(until) {
    trip.rig.process.load = -loss * (trip.rig.process.output() - 20.0) - door
    trip.step(target)
  }
}

// The winch sets off for 30 m, and a drag holds it to about 0.4 m/s from 5 s to 15 s.
pub fn dragged_winch() -> Trip {
  var trip = Trip(limited_winch)
  trip.run(target: 30.0, until: 5.0)
  while trip.is_before(15.0) {
    trip.rig.process.load = -196.2 - 1000.0 * trip.rig.process.state[1]
    trip.step(target: 30.0)
  }

  trip.rig.process.load = -196.2
  trip
}
