fn moved(from: F64, wanted: F64) -> F64 {
  var actuator = Actuator(low: -1.0, high: 2.0, max_step: 0.5, command: from)
  actuator.move_toward(wanted)
  actuator.command
}

expect moved(0.0, 0.25) == 0.25
expect moved(0.0, 9.0) == 0.5
expect moved(0.0, -9.0) == -0.5
expect moved(1.75, 9.0) == 2.0
expect moved(-0.75, -9.0) == -1.0
expect moved(0.0, F64.infinity()) == 0.5

test "rounding doesn't carry a step past the rate limit" {
  // In floats, 0.2 + 0.1 is more than 0.1 away from 0.2.
  sign = each(1.0, -1.0)
  var actuator = Actuator(low: -1.0, high: 1.0, max_step: 0.1, command: 0.2 * sign)
  actuator.move_toward(sign)
  expect actuator.command == 0.3 * sign
}

test "with no rate limit, a command crosses its whole range at once" {
  var actuator = Actuator(low: -1.0, high: 1.0, max_step: F64.infinity(), command: -1.0)
  actuator.move_toward(5.0)
  expect actuator.command == 1.0
}
