// Settings that a controller can't be made from.

import adrc { Controller, Settings }
import ./helpers/machines { usual_settings }

const good = usual_settings(2)

test "a setting that has to be positive is refused by name" {
  bad = each(0.0, -1.0, F64.nan(), F64.infinity())
  expect Controller(Settings { ..good, sample_period: bad }) fails :sample_period
  expect Controller(Settings { ..good, response_speed: bad }) fails :response_speed
  expect Controller(Settings { ..good, observer_speed: bad }) fails :observer_speed
  expect Controller(Settings { ..good, min_observer_speed: bad }) fails :min_observer_speed
  expect Controller(Settings { ..good, jitter_share: bad }) fails :jitter_share
  expect Controller(Settings { ..good, load_change_share: bad }) fails :load_change_share
}

test "the observer's range may be one speed, but not upside down" {
  expect Controller(Settings { ..good, min_observer_speed: 15.0 }) succeeds
  expect Controller(Settings { ..good, min_observer_speed: 15.1 }) fails :min_observer_speed
}

test "a bad order is refused" {
  expect Controller(Settings { ..good, order: each(-1, 0, 17, Int.max_value()) }) fails :order
}

test "an order that's too high to hold a heavy load is refused" {
  expect Controller(usual_settings(each(7..=20))) fails :order
}

test "a bad strength is refused" {
  bad = each(0.0, F64.nan(), -F64.infinity())
  expect Controller(Settings { ..good, input_strength: bad }) fails :input_strength
}

test "a range that leaves no room for a command is refused" {
  bad = each(1.0, 2.0, F64.nan(), -F64.infinity())
  expect Controller(Settings { ..good, min_command: bad }) fails :command_range
  expect Controller(Settings { ..good, max_command: -bad }) fails :command_range
}

test "a rate limit that would freeze the command is refused" {
  bad = each(0.0, -1.0, F64.nan())
  expect Controller(Settings { ..good, max_command_rate: bad }) fails :max_command_rate
}

test "an initial command outside the limits is refused" {
  bad = each(-1.5, 1.5, F64.nan())
  expect Controller(Settings { ..good, initial_command: bad }) fails :initial_command
}

test "a strength tolerance has to be from 1 to 10" {
  expect Controller(Settings { ..good, strength_tolerance: each(1.0, 10.0) }) succeeds
  bad = each(0.99, 10.01, 0.0, -2.0, F64.infinity(), F64.nan())
  expect Controller(Settings { ..good, strength_tolerance: bad }) fails :strength_tolerance
  expect "{adrc.BadSetting.strength_tolerance}" == "strength_tolerance must be from 1 to 10"
}

test "a speed limit has to be above 0" {
  fine = each(5e-324, 1.0, F64.infinity())
  expect Controller(Settings { ..good, max_rise_rate: fine, max_fall_rate: fine }) succeeds
  bad = each(0.0, -1.0, -F64.infinity(), F64.nan())
  expect Controller(Settings { ..good, max_rise_rate: bad }) fails :max_rise_rate
  expect Controller(Settings { ..good, max_fall_rate: bad }) fails :max_fall_rate
  expect "{adrc.BadSetting.max_rise_rate}" == "max_rise_rate must be above 0"
  expect "{adrc.BadSetting.max_fall_rate}" == "max_fall_rate must be above 0"
}

test "a reading range has to have its minimum below its maximum" {
  expect Controller(Settings { ..good, min_reading: -1.0, max_reading: 50.0 }) succeeds
  (min_reading, max_reading) = each(
    (50.0, -1.0),
    (5.0, 5.0),
    (F64.nan(), 50.0),
    (-1.0, F64.nan()),
    (F64.infinity(), F64.infinity()),
  )
  expect Controller(Settings { ..good, min_reading, max_reading }) fails :reading_range
  expect "{adrc.BadSetting.reading_range}" == "min_reading must be below max_reading"
}

test "settings whose gains would overflow or vanish are refused" {
  expect Controller(Settings { ..good, sample_period: 1e-200 }) fails :out_of_scale
  expect Controller(Settings { ..good, input_strength: 1e300 }) fails :out_of_scale
  expect Controller(Settings { ..good, response_speed: 1e-200 }) fails :out_of_scale
}

test "a refused setting says what's wrong" {
  expect "{adrc.BadSetting.order}" == "order must be from 1 to 6"
}
