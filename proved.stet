// Rules about several calls. This file is only here for its proofs, and users can't import it.

import ./adrc { Controller, LoadChange, Settings }

pub type Call =
  | update(F64, F64)
  | set_speed_limits(F64, F64)
  | set_command_limits(F64, F64)
  | take_log

// A change that has been taken from the log never overlaps one that's logged afterward.
pub fn take_then_carry_on(edit controller: Controller, calls: [Call]) -> List<LoadChange> {
  claim all_end_before(result, controller)

  taken = controller.take_load_changes()
  for call in calls {
    invariant all_end_before(taken, controller)

    match call {
      :update(target, reading) => _ = controller.update(target, reading) catch _ { continue }
      :set_speed_limits(rise, fall) => controller.set_speed_limits(rise, fall) catch _ { continue }
      :set_command_limits(low, high) => controller.set_command_limits(low, high) catch _ {
        continue
      }
      :take_log => _ = controller.take_load_changes()
    }
  }

  taken
}

spec fn all_end_before(taken: [LoadChange], controller: Controller) -> Bool {
  every earlier in taken {
    earlier.end < controller.earliest_next_change()
      and every later in controller.load_changes() { earlier.end < later.start }
  }
}

// The tolerance changes nothing but the log, whatever calls are made.
pub fn run_with_two_tolerances(
  settings: Settings,
  tolerance: F64,
  calls: [Call],
) -> (Controller, Controller) {
  claim if succeeds { identical(result.0.command(), result.1.command()) }
  claim if succeeds { identical(result.0.disturbance(), result.1.disturbance()) }
  claim if succeeds { result.0.steers_like(result.1) }

  var one = Controller(settings)
  var other = Controller(Settings { ..settings, strength_tolerance: tolerance })
  for call in calls {
    invariant one.steers_like(other)

    match call {
      :update(target, reading) => update_both(edit one, edit other, target, reading)
      :set_speed_limits(rise, fall) => limit_both_speeds(edit one, edit other, rise, fall)
      :set_command_limits(low, high) => limit_both_commands(edit one, edit other, low, high)
      :take_log => {
        _ = one.take_load_changes()
        _ = other.take_load_changes()
      }
    }
  }

  (one, other)
}

// Each of these calls is proved by itself, since the loop above is too much for one search.
fn update_both(edit one: Controller, edit other: Controller, target: F64, reading: F64) {
  claim if (old one).steers_like(old other) { one.steers_like(other) }

  _ = one.update(target, reading) catch _ { 0.0 }
  _ = other.update(target, reading) catch _ { 0.0 }
}

fn limit_both_speeds(edit one: Controller, edit other: Controller, rise: F64, fall: F64) {
  claim if (old one).steers_like(old other) { one.steers_like(other) }

  one.set_speed_limits(rise, fall) catch _ {}
  other.set_speed_limits(rise, fall) catch _ {}
}

fn limit_both_commands(edit one: Controller, edit other: Controller, low: F64, high: F64) {
  claim if (old one).steers_like(old other) { one.steers_like(other) }

  one.set_command_limits(low, high) catch _ {}
  other.set_command_limits(low, high) catch _ {}
}
