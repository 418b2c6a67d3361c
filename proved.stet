// Rules about several calls. This file is only here for its proofs, and users can't import it.

import ./adrc { Controller, LoadChange }

pub type Call = update(F64, F64) | take_log

// A change that has been taken from the log never overlaps one that's logged afterward.
pub fn take_then_carry_on(edit controller: Controller, calls: [Call]) -> List<LoadChange> {
  claim all_end_before(result, controller)

  taken = controller.take_load_changes()
  for call in calls {
    invariant all_end_before(taken, controller)

    match call {
      :update(target, reading) => _ = controller.update(target, reading) catch _ { continue }
      :take_log => _ = controller.take_load_changes()
    }
  }

  taken
}

spec fn all_end_before(taken: [LoadChange], controller: Controller) -> Bool {
  every earlier in taken {
    earlier.end < controller.earliest_next_change()
      and every later in controller.load_changes() { earlier.end < later.start }
  }
}
