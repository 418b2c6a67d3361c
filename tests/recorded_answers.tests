// Recorded runs, which show whether a change has altered any bit of any answer. They don't say that
// an answer is right, so record them again after a change that's meant to alter it.

import adrc { BadSetting, Controller }
import random { Rng }
import ./helpers/drawn { motion_rig, spread }
import ./helpers/rig { edge_limits_toward }
import ./helpers/scales { range_of, usual_move, usual_speed }

// Mixes every bit of every answer, from runs with jumps, ramps, loads and noise.
fn fingerprint_with(
  order: Int,
  before_update: fn(edit Controller, edit Rng) fails BadSetting,
) -> u64 {
  var rng = random.new(order), hash: u64 = 0
  for _ in 0..10 {
    var rig = motion_rig(edit rng, order), target = 0.0, slope = 0.0
    settings = rig.controller.settings
    move = usual_move(settings)
    for _ in 0..2000 {
      if rng.chance(0.005) { target = rng.normal() * spread(edit rng, 0.1, 1000.0) * move }
      if rng.chance(0.003) {
        slope = if slope == 0.0 { 0.05 * rng.normal() * move } else { 0.0 }
      }

      if rng.chance(0.0005) { rig.noise = spread(edit rng, 1e-8, 1e-2) * move }
      if rng.chance(0.003) {
        rig.process.load = 0.8 * (rng.float() - 0.5) * range_of(settings) - settings.initial_command
      }

      target += slope
      before_update(edit rig.controller, edit rng)
      rig.step(target)
      controller = rig.controller
      for answer in [
        controller.command(),
        controller.disturbance(),
        controller.shaped_target(),
        controller.noise(),
        controller.observer_speed,
        F64(controller.load_changes().sum(change => change.start + change.end)),
      ] {
        hash = (hash ^ (hash >> 32) ^ answer.bits()) *% 0x9e37_79b9_7f4a_7c15
      }
    }
  }

  hash
}

fn fingerprint(order: Int) -> u64 {
  fingerprint_with(order, (_, _) => {})
}

test fingerprint {
  1 => 10809817081846337506
  2 => 11898283320406917390
  3 => 10024637191449378701
  4 => 17715075508417609852
  5 => 12611110440151536491
  6 => 16807977005049952104
}

fn vary_speed_limits(edit controller: Controller, edit rng: Rng) {
  if not rng.chance(0.003) { return }
  rise = spread(edit rng, 0.03, 30.0) * usual_speed(controller.settings)
  controller.set_speed_limits(rise, rise * spread(edit rng, 0.1, 10.0))
}

const under_speed_limits: [u64; 6] = [
  12042220082965823958, 2867348343784768866, 15511605157236209556, 1765936099160660477,
  11746733889682914083, 12441828352684481864,
]

test "the answers under speed limits are the recorded ones" {
  order = each(1..=6)
  expect fingerprint_with(order, vary_speed_limits) == under_speed_limits[order - 1]
}

test "giving the command's limits in force before every update changes no recorded answer" {
  order = each(1..=6)
  answers = fingerprint_with(order, (controller, rng) => {
    vary_speed_limits(edit controller, edit rng)
    controller.set_command_limits(controller.settings.min_command, controller.settings.max_command)
  })

  expect answers == under_speed_limits[order - 1]
}

fn vary_all_limits(edit controller: Controller, edit rng: Rng, has_speed_limits: Bool) {
  if has_speed_limits { vary_speed_limits(edit controller, edit rng) }
  if not rng.chance(0.005) { return }
  middle = controller.settings.initial_command
  reach = range_of(controller.settings) / 2.0
  low = middle - spread(edit rng, 0.3, 3.0) * reach
  edge_limits_toward(edit controller, low, high: middle + spread(edit rng, 0.3, 3.0) * reach)
}

fn fingerprint_as_limits_change(order: Int, has_speed_limits: Bool) -> u64 {
  fingerprint_with(order, (controller, rng) => {
    vary_all_limits(edit controller, edit rng, has_speed_limits)
  })
}

test fingerprint_as_limits_change {
  1, false => 3277650242498832063
  1, true  => 13340079451230300139
  2, false => 9159936792527918773
  2, true  => 14201677182278489731
  3, false => 799251440479222644
  3, true  => 9549128080393144329
  4, false => 7819496459650998222
  4, true  => 13427301679951876555
  5, false => 7896526420410478905
  5, true  => 7603613672908572307
  6, false => 9078916959607854931
  6, true  => 3522370806986119007
}
