// Load changes that come during a move, for a user who knows the strength well.

import adrc { Settings }
import ./helpers/machines { gimbal, winch }
import ./helpers/rig { Rig }

// A machine that's holding its load at 0, and whose strength is known to within 10%.
fn well_known(settings: Settings, strength_ratio: F64 = 1.0) -> Rig {
  Rig.held_at(Settings { ..settings, strength_tolerance: 1.1 }, 0.0, strength_ratio)
}

// The winch sets off for 10 m at 2 s, and 100 N drops off at 3 s. Returns the commands up to 20 s.
fn drop_in_lift(edit rig: Rig) -> List<F64> {
  List.filled_by(10_000, sample => {
    rig.process.load = if sample < 1500 { -196.2 } else { -96.2 }
    rig.step(target: if sample < 1000 { 0.0 } else { 10.0 })
    rig.controller.command()
  })
}

test "a load that drops off during a lift is logged" {
  var rig = well_known(winch, each(1.0, 1.1, 1.0 / 1.1))
  _ = drop_in_lift(edit rig)
  changes = rig.controller.load_changes()
  expect changes.size == 1
  expect 1500 <= changes[0].start <= 1550
  expect changes[0].before.is_near(-196.2, 10.0) and changes[0].after.is_near(-96.2, 10.0)
}

test "a crate that lands during a descent is logged" {
  var rig = well_known(winch)
  rig.run(target: 0.0, samples: 1000)
  rig.run(target: -2.0, samples: 250)
  rig.process.load = -343.2
  rig.run(target: -2.0, samples: 8750)
  changes = rig.controller.load_changes()
  expect changes.size == 1
  expect 1250 <= changes[0].start <= 1300 and changes[0].after.is_near(-343.2, 10.0)
}

test "a push that comes while a gimbal turns is logged" {
  var rig = well_known(gimbal)
  rig.run(target: 0.0, samples: 500)
  rig.run(target: 1.0, samples: 100)
  rig.process.load = 0.2
  rig.run(target: 1.0, samples: 4400)
  changes = rig.controller.load_changes()
  expect changes.size == 1
  expect 600 <= changes[0].start <= 630 and changes[0].after.is_near(0.2, 0.02)
}

test "a lift alone isn't logged, with a strength at either end of the tolerance" {
  var rig = well_known(winch, each(1.0 / 1.1, 1.0, 1.1))
  rig.run(target: 0.0, samples: 1000)
  rig.run(target: 30.0, samples: 14_000)
  expect rig.controller.load_changes() == []
}

test "the tolerance doesn't change the commands, and the default still misses the drop" {
  var usual = Rig(winch)
  var rig = Rig(Settings { ..winch, strength_tolerance: each(1.0, 1.1, 2.0, 10.0) })
  expect drop_in_lift(edit rig) == drop_in_lift(edit usual)
  expect usual.controller.load_changes() == []
  expect rig.controller.load_changes().is_empty()
    == (rig.controller.settings.strength_tolerance >= 2.0)
}
