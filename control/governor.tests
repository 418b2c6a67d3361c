import random
import ../tests/helpers/drawn { spread }
import ./chain { Order, max_order }

test "no run of wanted pushes takes a chain over a limit, however weak its actuator" (seed: u32) {
  order = Order(each(1..=max_order))
  var rng = random.new(seed)
  pace = spread(edit rng, 0.02, 0.3)
  load = rng.normal().sign() * if rng.chance(0.3) { 0.999 } else { 0.95 * rng.float() }
  step = if rng.chance(0.3) { F64.infinity() } else { pace / spread(edit rng, 0.1, 30.0) }

  // This is about the speed that a push of 1 builds up in a time constant.
  usual = 1.0 / pace.powi(order - 1)
  up = usual * spread(edit rng, 0.01, 1000.0)
  down = if rng.chance(0.3) { up } else { usual * spread(edit rng, 0.01, 1e4) }
  governor = Governor(order, SpeedLimits { up, down })
  var actuator = Actuator(low: -1.0, high: 1.0, max_step: step, command: -load)
  var chain = Chain(order, push: load), wanted = 0.0
  restlessness = spread(edit rng, 0.001, 0.03)
  for _ in 0..4000 {
    if rng.chance(restlessness) { wanted = rng.normal().sign() * spread(edit rng, 0.03, 10.0) }
    actuator.move_toward(governor.limit(wanted, chain, pace, actuator) - load)
    chain.advance(actuator.command)
    speed = if order == 1 { actuator.command + load } else { chain.terms[1] }
    expect -1.001 * down <= speed <= 1.001 * up
  }
}
