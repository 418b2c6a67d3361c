// Targets and readings that are refused: bad numbers, and readings that the sensor can't give.

import adrc { Controller, Settings }
import ./helpers/machines { gimbal, heater, limited_winch, usual_settings }
import ./helpers/measures { highest, lowest }
import ./helpers/rig { Rig }
import ./helpers/trips { Trip }

test "a refused update changes nothing" {
  var rig = Rig(usual_settings(2)), undisturbed = copy rig
  rig.run(target: 1.0, samples: 10)
  bad = each(F64.nan(), F64.infinity(), F64.min_value())
  expect rig.controller.update(bad, 0.0) fails :target
  expect rig.controller.update(0.0, bad) fails :reading
  expect rig.run(target: 1.0, samples: 10) == undisturbed.run(target: 1.0, samples: 20)[10..]
}

test "an input is too large from 1e100 times what a command of 1 does in a sample" {
  good = usual_settings(2)
  var controller = Controller(good)
  limit = each(1e100, -1e100) * good.input_strength * good.sample_period * good.sample_period
  expect controller.update(1.001 * limit, 0.0) fails :target
  expect controller.update(0.0, 1.001 * limit) fails :reading
  expect controller.update(0.999 * limit, 0.999 * limit) succeeds
}

test "a refused input says what's wrong" {
  expect "{adrc.BadInput.target}" == "the target is NaN, infinite or too large to compute with"
  expect "{adrc.BadInput.reading}"
    == "the reading is NaN, infinite, too large to compute with or outside its range"
}

const screened_winch = Settings { ..limited_winch, min_reading: -1.0, max_reading: 50.0 }

// The sensor gives this reading for one sample, in which the last command is held.
fn expect_refusal(edit rig: Rig, target: F64, reading: F64) {
  before = rig.controller
  expect rig.controller.update(target, reading) fails :reading
  expect rig.controller.sample_count == before.sample_count
  expect rig.controller.command() == before.command()
  rig.process.run(rig.controller.command())
}

test "wild readings are refused, and the hook stays where it is" {
  var trip = Trip(screened_winch, start: 10.0)
  for (until, reading) in [(10.0, 4294967295.0), (11.0, 50.001), (12.0, -9999.0)] {
    trip.run(target: 10.0, until)
    expect_refusal(edit trip.rig, target: 10.0, reading)
  }

  trip.run(target: 10.0, until: 60.0)
  expect trip.positions.all(height => height.is_near(10.0, 0.001))
  expect trip.rig.controller.load_changes() == []
}

test "a wild reading is refused, and the oven stays at its temperature" {
  var rig = Rig.held_at(Settings { ..heater, min_reading: 0.0, max_reading: 300.0 }, 80.0)
  rig.run(target: 80.0, samples: 1000)
  expect_refusal(edit rig, target: 80.0, reading: 65535.0)
  expect rig.run(target: 80.0, samples: 10_000).all(output => output.is_near(80.0, 0.001))
}

test "a wild first reading is refused, and is then as if it had never come" {
  var rig = Rig.held_at(screened_winch, 10.0), fresh = Rig.held_at(screened_winch, 10.0)
  expect_refusal(edit rig, target: 12.0, reading: 65535.0)
  expect rig.run(target: 12.0, samples: 3000) == fresh.run(target: 12.0, samples: 3000)
}

test "a reading on a bound is accepted, and so is a target outside the range" {
  var controller = Controller(screened_winch)
  expect controller.update(target: each(10.0, 60.0, -60.0), reading: each(-1.0, 50.0)) succeeds
}

test "either bound of the reading's range may be given alone" {
  var capped = Controller(Settings { ..limited_winch, max_reading: 50.0 })
  expect capped.update(target: 10.0, reading: -9999.0) succeeds
  expect capped.update(target: 10.0, reading: 50.001) fails :reading

  var floored = Controller(Settings { ..limited_winch, min_reading: -1.0 })
  expect floored.update(target: 10.0, reading: 9999.0) succeeds
  expect floored.update(target: 10.0, reading: -1.001) fails :reading
}

test "a bad target is named first, if the reading is bad too" {
  var controller = Controller(screened_winch)
  expect controller.update(target: F64.nan(), reading: each(51.0, F64.nan())) fails :target
}

test "the range is in the reading's own units, even if the input works backward" {
  var controller =
    Controller(Settings { ..gimbal, input_strength: -200.0, min_reading: -1.0, max_reading: 2.0 })
  expect controller.update(target: 0.0, reading: each(2.0, -1.0)) succeeds
  expect controller.update(target: 0.0, reading: each(-1.5, 2.001)) fails :reading
}

test "a refused reading leaves the command outside new limits, until an update is accepted" {
  var controller = Controller(screened_winch)
  _ = controller.update(target: 0.0, reading: 0.0)
  controller.set_command_limits(0.0, 193.0)
  expect controller.update(target: 0.0, reading: 51.0) fails :reading
  expect controller.command() == 196.2
  expect controller.set_command_limits(0.0, 190.0) fails :command_out_of_reach
  expect controller.update(target: 0.0, reading: 0.0) == 193.0
  expect controller.sample_count == 2
}

// A lift to 30 m, whose sensor gives this reading once, at 10 s.
fn lift_with_glitch(reading: F64) -> Trip {
  var trip = Trip(screened_winch)
  trip.run(target: 30.0, until: 10.0)
  trip.step_with_reading(target: 30.0, reading)
  trip.run(target: 30.0, until: 45.0)
  trip
}

test "a cruise rides out a reading that's outside the range, just as it does NaN" {
  trip = lift_with_glitch(65535.0)
  expect trip.commands == lift_with_glitch(F64.nan()).commands
  expect trip.speeds(5.0, 25.0).all(speed => 0.96 <= speed <= 1.01)
  expect trip.places(35.0, 45.0).all(height => height.is_near(30.0, 0.01))
  expect trip.rig.controller.load_changes() == []
}

test "a hook that really leaves the range gets no new commands, and the last carries it on" {
  var trip = Trip(screened_winch, start: 40.0)
  while trip.is_before(30.0) {
    height = trip.rig.process.output()
    accepted = trip.rig.controller.sample_count
    trip.step_with_reading(target: 60.0, reading: height)
    expect (trip.rig.controller.sample_count == accepted) == (height > 50.0)
  }

  expect highest(trip.places(0.0, 10.4)) < 50.0 < lowest(trip.places(10.6, 30.0))
  expect trip.rig.process.output().is_near(69.5, 0.1)
  expect trip.rig.controller.command().is_near(196.2, 0.01)
}

// README.md quotes this.
test "with no range, one wrong reading is believed, and breaks a speed limit" {
  var trip = Trip(limited_winch, start: 10.0)
  trip.run(target: 10.0, until: 10.0)
  trip.step_with_reading(target: 10.0, reading: 100.0)
  expect trip.rig.controller.sample_count == trip.commands.size
  trip.run(target: 10.0, until: 60.0)
  expect 2.05 <= highest(trip.speeds(0.0, 60.0).map(speed => speed.abs())) <= 2.15
  expect trip.positions.all(height => 9.9 <= height <= 10.7)
  expect trip.places(13.0, 60.0).all(height => height.is_near(10.0, 0.01))
  expect trip.rig.controller.load_changes() == []
}
