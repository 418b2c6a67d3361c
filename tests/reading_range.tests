// Readings that the sensor can't really give.

import adrc { Controller, Settings }
import ./machines { heater }
import ./rig { Rig }
import ./trips { Trip, limited_winch }

const screened_winch = Settings { ..limited_winch, min_reading: -1.0, max_reading: 50.0 }

// The sensor gives this reading for one sample, in which the last command is held.
fn expect_refusal(edit rig: Rig, target: F64, reading: F64) {
  before = rig.controller
  expect rig.controller.update(target, reading) fails :reading
  expect rig.controller.sample_count == before.sample_count
  expect rig.controller.command() == before.command()
  rig.process.run(rig.controller.command())
}

test "wild readings are refused, and the hook stays where it is" {
  var trip = Trip(screened_winch, start: 10.0)
  for (until, reading) in [(10.0, 4294967295.0), (11.0, 50.001), (12.0, -9999.0)] {
    trip.run(target: 10.0, until)
    expect_refusal(edit trip.rig, target: 10.0, reading)
  }

  trip.run(target: 10.0, until: 60.0)
  expect trip.positions.all(height => height.is_near(10.0, 0.001))
  expect trip.rig.controller.load_changes() == []
}

test "so does an oven" {
  var rig = Rig.held_at(Settings { ..heater, min_reading: 0.0, max_reading: 300.0 }, 80.0)
  rig.run(target: 80.0, samples: 1000)
  expect_refusal(edit rig, target: 80.0, reading: 65535.0)
  expect rig.run(target: 80.0, samples: 10_000).all(output => output.is_near(80.0, 0.001))
}

test "a wild first reading is refused too, and is then as if it had never come" {
  var rig = Rig.held_at(screened_winch, 10.0), fresh = Rig.held_at(screened_winch, 10.0)
  expect_refusal(edit rig, target: 12.0, reading: 65535.0)
  expect rig.run(target: 12.0, samples: 3000) == fresh.run(target: 12.0, samples: 3000)
}

test "a reading on a bound is accepted, and so is a target outside the range" {
  var controller = Controller(screened_winch)
  expect controller.update(target: each(10.0, 60.0, -60.0), reading: each(-1.0, 50.0)) succeeds
}

test "either bound may be given alone" {
  var capped = Controller(Settings { ..limited_winch, max_reading: 50.0 })
  expect capped.update(target: 10.0, reading: -9999.0) succeeds
  expect capped.update(target: 10.0, reading: 50.001) fails :reading

  var floored = Controller(Settings { ..limited_winch, min_reading: -1.0 })
  expect floored.update(target: 10.0, reading: 9999.0) succeeds
  expect floored.update(target: 10.0, reading: -1.001) fails :reading
}
