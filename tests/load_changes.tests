import adrc { Settings }
import random
import ./helpers/machines { usual_settings, winch }
import ./helpers/rig { Rig }

test "each step in the load is logged once, just after it happens" {
  var rig = Rig(usual_settings(each(1, 2)), strength_ratio: each(0.5, 1.0, 2.0))
  loads = [0.0, 0.5, -0.3, 0.0]
  for load in loads {
    rig.process.load = load
    rig.run(target: 0.0, samples: 500)
  }

  changes = rig.controller.load_changes()
  expect changes.size == 3
  for i, change in changes {
    expect 0 < change.start - 500 * (i + 1) <= 25
    expect change.end - change.start <= 70
    expect change.before.is_near(loads[i], 0.05)
    expect change.after.is_near(loads[i + 1], 0.25 * (loads[i + 1] - loads[i]).abs())
  }
}

test "the threshold decides whether a small step is logged" {
  share = each(0.04, 0.06)
  var rig = Rig(Settings { ..usual_settings(each(1..=4)), load_change_share: share })
  rig.run(target: 0.0, samples: 500)
  rig.process.load = 0.1
  rig.run(target: 0.0, samples: 500)
  expect rig.controller.load_changes().size == if share < 0.05 { 1 } else { 0 }
}

test "a crate that bumps the hook before it lands is logged" {
  var rig = Rig.held_at(winch, 0.0)
  for (load, samples) in [(-196.2, 1000), (-296.2, 20), (-196.2, each(90..=120)), (-286.2, 1000)] {
    rig.process.load = load
    rig.run(target: 0.0, samples)
  }

  changes = rig.controller.load_changes()
  expect changes.size == 1
  expect changes[0].before.is_near(-196.2, 15.0) and changes[0].after.is_near(-286.2, 15.0)
}

test "a load that was there from the start isn't a change" {
  var rig = Rig(usual_settings(each(1..=3)))
  rig.process.load = 0.7
  rig.run(target: 0.0, samples: 1000)
  expect rig.controller.load_changes().is_empty()
}

test "a slow drift isn't sudden" {
  var rig = Rig(usual_settings(each(1..=3)))
  for _ in 0..1000 {
    rig.process.load += 0.0009
    rig.step(target: 0.0)
  }

  expect rig.controller.load_changes().is_empty()
}

test "hitting the limits isn't logged, even with the strength wrong by a factor of two" {
  settings = Settings { ..usual_settings(each(1, 2)), max_command_rate: each(1.0, F64.infinity()) }
  var rig = Rig(Settings { ..settings, load_change_share: 0.001 }, each(0.5, 1.0, 2.0))

  // Stopping this takes all that a second-order process's actuator has.
  if settings.order == 2 { rig.process.state[1] = 10.0 }
  var hit_limit = false
  for sample in 0..4000 {
    previous = rig.controller.command()
    rig.step(target: if sample % 2000 < 1000 { 0.0 } else { 50.0 })
    command = rig.controller.command()
    hit_limit = hit_limit or command.abs() == 1.0 or (command - previous).abs().is_near(0.01, 1e-12)
  }

  expect hit_limit
  expect rig.controller.load_changes() == []
}

test "an overload is logged once, and so is its end" {
  var rig = Rig(Settings { ..usual_settings(each(1, 2)), max_command_rate: 1.0 })
  for load in [0.0, 1.5, 0.0] {
    rig.process.load = load
    rig.run(target: 0.0, samples: 500)
  }

  expect rig.controller.load_changes().map(change => change.after.round_to(1)) == [1.5, 0.0]
}

test "a burst of noise isn't logged, but a step under it is" {
  var rig = Rig { ..Rig(usual_settings(each(1, 2))), rng: random.new(each(0..10)) }
  rig.run(target: 0.0, samples: 500)
  rig.noise = 0.03
  rig.run(target: 0.0, samples: 2500)
  expect rig.controller.load_changes() == []
  rig.process.load = 0.5
  rig.run(target: 0.0, samples: 1000)
  expect rig.controller.load_changes().size == 1
}

test "one wild reading isn't logged" {
  var rig = Rig(usual_settings(each(1..=3)))
  rig.run(target: 0.0, samples: 500)
  rig.process.run(rig.controller.update(0.0, reading: each(0.01, 0.1, 1.0, 10.0, 1e4)))
  rig.run(target: 0.0, samples: 3000)
  expect rig.controller.load_changes() == []
}

test "taking the log empties it, and doesn't lose a change that's under way" {
  var rig = Rig(usual_settings(2))
  rig.run(target: 0.0, samples: 500)
  rig.process.load = 0.5
  rig.run(target: 0.0, samples: 500)
  rig.process.load = 0.0
  rig.run(target: 0.0, samples: 30)
  expect rig.controller.take_load_changes().map(change => change.start / 100) == [5]
  expect rig.controller.load_changes().is_empty()
  rig.run(target: 0.0, samples: 100)
  expect rig.controller.take_load_changes().map(change => change.start / 100) == [10]
}
