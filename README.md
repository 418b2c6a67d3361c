# adrc
A disturbance canceling controller (active disturbance rejection control) for gimbals, winches, heaters and other things that you have no good model of. It treats all that's unknown as one hidden push, estimates that push at every sample, and subtracts it from the command. It also turns target changes into smooth paths, can limit how fast the process moves, slows its observer when noise grows, and logs sudden load changes.

## Using it
In your project, run `stet add PATH/TO/THIS/FOLDER control/adrc`. Then call `update` once in each sample period, and hold the command that it returns until the next. You can switch on at any reading, but wait until the sensor is ready, since the path starts from the first.

```stet
import control/adrc { Controller, Settings }

fn main() {
  var heater = Controller(Settings {
    order: 1,  // Power sets how fast the temperature rises.
    input_strength: 0.002,  // A watt adds roughly 0.002 °C a second.
    sample_period: 0.1,
    response_speed: 0.05,
    observer_speed: 0.4,
    min_observer_speed: 0.1,
    min_command: 0.0,
    max_command: 500.0,
    max_command_rate: 100.0,
    min_reading: -20.0,  // The thermometer can't really give anything outside these.
    max_reading: 300.0,
  })

  var temperature = 20.0
  for sample in 0..9000 {
    watts = heater.update(target: 80.0, reading: temperature)

    // This stands in for an oven, whose door is opened at sample 5000.
    loss = (temperature - 20.0) * if sample < 5000 { 2.0 } else { 5.0 }
    temperature += 0.1 * 0.0015 * (watts - loss)
  }

  Console.print("{temperature.to_fixed(1)} °C, against {heater.disturbance().to_fixed(0)} W")
  for change in heater.take_load_changes() { Console.print("load changed at {change.start}") }
}
```
It prints `80.0 °C, against -300 W` and `load changed at 5020`. demo/main.stet runs a winch: `stet run demo/main.stet`.

| Setting | What to give it |
|-|-|
| `order` | The integrations between command and reading: 1 for power to temperature, 2 for torque to angle. It has to be from 1 to 6. |
| `input_strength` | What a command of 1 adds to the reading's rate (order 1), acceleration (order 2) and so on. The sign has to be right. Get within a factor of 2 at orders 1 and 2, and within 25% at 3 and 4. Order 4 also needs little noise, above all under a rate limit. Orders 5 and 6 need the strength almost exactly, and almost no noise. |
| `sample_period` | Seconds between updates. At order 1, keep it to at most `0.25 / response_speed`, and also at most `2.5 / observer_speed`. Above order 1, keep it under `0.3 / response_speed`. With more, a rough strength can make the loop swing without end. |
| `response_speed` | Radians per second. A small move takes about `(2 * order + 5) / response_speed` seconds, and a large one is slowed to fit the limits. |
| `observer_speed`, `min_observer_speed` | The top and bottom of the observer's range. Try 8 and 2 times `response_speed`. If a lag in the sensor or actuator makes the loop ring, lower all three. |
| `min_command`, `max_command` | The size limits. Keep them within what the actuator can really do, since the controller can't see a limit that it isn't told of. They can be changed while running. See below. |
| `max_command_rate` | The most that the command may change in a second. By default, there's no limit. |
| `initial_command` | The command that's holding the process when you take over. It's 0 by default. |
| `jitter_share` | How much noise may shake the estimated push before the observer slows, as a share of the command's range at switch-on. It's 0.01 by default. |
| `load_change_share` | The smallest load change to log, as a share of the command's range at switch-on. It's 0.1 by default. |
| `strength_tolerance` | The factor by which the real strength may be larger or smaller than `input_strength`, from 1 to 10. It's 2 by default, and only affects the log. See below. |
| `max_rise_rate`, `max_fall_rate` | The speed limits: how fast the reading may grow, and shrink, in its own units a second. Each has to be above 0. By default they're infinite, which means no limit. See below. |
| `min_reading`, `max_reading` | The least and the most that your sensor can really give. **Set them,** since by default they're infinite. Either may be given alone, and the minimum has to be below the maximum. They don't restrict targets. See below. |

| On a Controller | What it gives |
|-|-|
| `Controller(settings)` | A controller, or a `BadSetting` failure that names the setting. |
| `update(target, reading)` | The next command, or a `BadInput` failure for a number that's NaN, infinite or too large to compute with, or a reading outside your range. It takes 0.3 to 0.5 µs at order 2, and about 0.1 µs more with speed limits. |
| `set_speed_limits(max_rise_rate, max_fall_rate)` | Sets both limits, from the next update. A bad one is a `BadSetting` failure that names it, and then neither changes. |
| `set_command_limits(min_command, max_command)` | Sets both size limits, from the next update. It fails with the `BadSetting` `command_range` for a bad pair, or `command_out_of_reach` if the rate limit can't bring the command within them in one sample. Then nothing changes. |
| `settings` | The settings, with the size limits and speed limits that are now in force. |
| `command()` | The latest command. Keep holding it if an update is refused. New limits don't change it until an update is accepted, so a failed sensor can keep it outside them. |
| `disturbance()` | The estimated push, in the command's units. |
| `shaped_target()` | How far the smooth path has got. It jumps back to the process if you withdraw a target that the process was far behind, or widen the limits that held it back, and follows the process while that's being kept from passing its target. With speed limits, it can also jump to the process when you change the target or a limit, and follows one that's being slowed to a limit, or kept from turning back afterward. |
| `noise()`, `observer_speed` | The readings' measured noise, and the speed that it allows. |
| `load_changes()`, `take_load_changes()` | The log. Each entry has `start` and `end` samples, and the push `before` and `after`. It grows until you take it. It can miss a change that a wrong strength could explain. |
| `sample_count` | How many updates were accepted. They're numbered from 0. |
| `has_started_over` | Whether an estimate has ever overflowed. That update holds its command, and the controller starts afresh from it, keeping its log. No input is known to do this. |

### Refusing wild readings
The controller can't know which readings are wild, so give it `min_reading` and `max_reading`. Without them, one reading of 4294967295 from a failed sensor drops a winch's hook 14 m. With them, that update fails with `BadInput.reading`, as it does for NaN, and changes nothing. A reading that's on a bound is accepted. To ride out a bad one, hold the last command:

```stet fragment
newtons = winch.update(target, reading) catch :reading { winch.command() }
```
- **A wrong reading that's inside the range is believed,** and can break a speed limit. So keep the range as narrow as the sensor allows.
- **A process that really leaves the range gets no new commands** until it's back, and the last one may carry it farther. So leave room for noise and overshoot, and stop the machine some other way if the refusals go on.

### Limiting the speed
This winch lifts 30 m on a rope that's rated for 1 m/s, and creeps for the last metre.

```stet
import control/adrc { Controller, Settings }

fn main() {
  var winch = Controller(Settings {
    order: 2,
    input_strength: 0.04,
    sample_period: 0.002,
    response_speed: 4.0,
    observer_speed: 40.0,
    min_observer_speed: 10.0,
    min_command: 0.0,
    max_command: 600.0,
    initial_command: 196.2,
    max_rise_rate: 1.0,
    max_fall_rate: 0.5,
  })

  var height = 0.0, speed = 0.0
  for sample in 1..=20_000 {
    if height > 29.0 { winch.set_speed_limits(max_rise_rate: 0.2, max_fall_rate: 0.5) }
    newtons = winch.update(target: 30.0, reading: height)

    // This stands in for the hook.
    speed += 0.002 * 0.04 * (newtons - 196.2)
    height += 0.002 * speed
    if sample == 10_000 or sample == 15_750 {
      Console.print("{speed.to_fixed(2)} m/s, with a limit of {winch.settings.max_rise_rate}")
    }
  }
}
```
It prints `1.00 m/s, with a limit of 1` and `0.20 m/s, with a limit of 0.2`. Slowing is smooth, so it takes time: this winch needs about 2 s, and goes 0.4 m farther than it would have at the new limit. It takes longer under a tight rate limit or a heavy load, since the process isn't braked so hard that it would turn back.

**The limits are no safety brake.** The controller only acts on what it has estimated, with the push that the actuator has left. If too much speed could hurt someone or break something, fit a brake or a cutout that works without it. Here's how far a process can go over a limit, on the winch above (with a rate limit of 2000 N/s) and an oven like the first example's, limited to 0.1 °C a second.

| Cause | How far over |
|-|-|
| None: an exact strength, a perfect sensor and a steady load | Under 1%. |
| A rough strength | Under 5% on a move from rest. When the process turns round, the error goes by the speed that it had, so it can be many times a limit that's much lower than that speed. It's worst at order 1, where an input that's twice as strong can turn back nearly as fast as it was going, and under a load that leaves little to spare. |
| Noise | About as much as it shakes the speed at rest, however low the limit. The winch reaches 1.015 m/s with 1 mm of noise, and 1.04 with 5 mm, or 1.1 at twice the strength. |
| A sudden load change | All that it adds before it's found and canceled, however low the limit. Dropping 100 N takes the winch to 1.2 m/s, and it's back within 1% in 0.3 s. At twice the strength, it reaches 1.3. Shutting a door that took 500 W takes the oven to nearly 1 °C a second, and it's over its limit for 20 s. A rough strength can add a swing the other way, and it all gets much worse with each order. |
| A wrong reading inside your range | It grows with the error. One reading of 100, when the winch is holding 10 m, takes it to 2.1 m/s. |
| A load that the actuator can't hold | There's no bound. |

### Changing the command's limits
This winch's motor is hot from 0.5 s to 4 s, and is then only good for 250 N of its 600.

```stet
import control/adrc { Controller, Settings }

fn main() {
  var winch = Controller(Settings {
    order: 2,
    input_strength: 0.04,
    sample_period: 0.002,
    response_speed: 4.0,
    observer_speed: 40.0,
    min_observer_speed: 10.0,
    min_command: 0.0,
    max_command: 600.0,
    max_command_rate: 2000.0,
    initial_command: 196.2,
  })

  // This is how far the command can move in a sample, less a little for rounding.
  step = 0.99 * winch.settings.max_command_rate * winch.settings.sample_period

  var height = 0.0, speed = 0.0
  for sample in 1..=5000 {
    // A limit can only come down as fast as the command can.
    allowed = if 250 < sample <= 2000 { 250.0 } else { 600.0 }
    winch.set_command_limits(min_command: 0.0, max_command: max(allowed, winch.command() - step))
    newtons = winch.update(target: 10.0, reading: height)

    // This stands in for the hook.
    speed += 0.002 * 0.04 * (newtons - 196.2)
    height += 0.002 * speed
    if sample == 250 or sample == 260 {
      Console.print("{newtons.to_fixed(0)} N, with a limit of {winch.settings.max_command}")
    }
  }
}
```
It prints `288 N, with a limit of 600` and `249 N, with a limit of 250`. The move is planned again on the new limits. The estimates, the log, the sample numbers, the rate limit and the speed limits carry on. The smallest change that's logged, and the jitter that's allowed, keep their sizes from switch-on, and `initial_command` needn't be within the new limits.

**Limits that the command can't reach in one sample are refused,** since the next command would have to break either them or the rate limit. A plain `set_command_limits(0.0, 250.0)` works while this winch is pulling less than 254 N, and always works if there's no rate limit. Otherwise bring the limit in a step at a time, as above. To raise `min_command`, use `min(wanted, winch.command() + step)`.

**Narrower limits can take away the brakes.** A process that they can't stop passes its target, and one whose load they can't hold is carried off. Above order 2, a process that's still gathering speed can also pass a speed limit. If half of the spare push is left, it stays within 1%. With a tenth left, it has reached 1.3 times its limit at order 3, and 11 times at order 6, and deeper cuts are far worse. Nor should you widen one side far beyond what you need: a move plans on at least 5% of the range, so with limits of 0 and 60,000 N and no rate limit, this winch reaches 51 m on a lift to 30. With its rate limit, it doesn't overshoot.

### Choosing `strength_tolerance`
While the command is swinging, a wrong strength looks just like a load change, so the log leaves out whatever a strength within the tolerance could explain. Give the smallest factor that you're sure of, over every load that the machine carries. If the real strength could be from `low` to `high`, that's the larger of `high / input_strength` and `input_strength / low`. A strength that's known to 10% either way needs about 1.1, or 1.12 to cover 0.9 times.
- **Too small a tolerance can cause false entries,** since a move or a limit is then logged as a load change. Remember that a heavier payload usually weakens the input.
- **A change during a move, or soon after a large change, can still be missed for good.** Up to about `tolerance^2 - 1` times the change in the whole push (the command plus the load) can be put down to the strength, and what's left has to reach the threshold. A 600 N winch with a threshold of 60 N logs 100 N that drops off in a lift at 1.1, and misses it at 2.
- **Above 2, even a change at rest can be missed,** if it's still in doubt when the log stops waiting. At 10, that winch logs a step of 100 N and misses one of 75 N, and a slow heater can miss one of 1.7 times its threshold.
- Whatever the tolerance, the log leaves out a change that's under the threshold, slow, brief, buried in noise or too soon after switch-on.

## What's proved
For any settings, targets and readings, however you change the limits, and in real floating-point arithmetic:
- Making a controller never panics. An update always ends, and never panics, short of running out of memory or counting 2^63 samples.
- Each command that an update returns is a finite number within the size limits in force, and differs from the last by at most `max_command_rate * sample_period`, apart from rounding. After you set new limits, `command()` can be outside them until an update is accepted.
- The observer is only ever told the command that was really returned, never the one that was wanted before the limits.
- The observer's speed stays inside your range.
- Logged load changes never overlap, even with ones that you've already taken. Each ends on the sample whose update logged it, and starts on an earlier one that happened. No update loses or alters one.
- A target or a reading that's NaN or infinite is refused, and so is a reading outside `min_reading` and `max_reading`. That range refuses no other reading, and no target. A refused update changes nothing.
- A controller is never made with a `min_reading` that isn't below its `max_reading`.
- `strength_tolerance` changes nothing but the log: two controllers that differ only in it give the very same commands and estimates. One that isn't from 1 to 10 is refused.
- A speed limit is always above 0. `set_speed_limits` refuses any that isn't, and accepts all others.
- `set_command_limits` fails with `command_range` unless `min_command` is below `max_command` and both are within 1e100 of 0. It fails with `command_out_of_reach` if the rate limit can't bring the command within them in one sample. It accepts all other pairs.
- Neither of those two calls panics. One that's refused, or that gives the limits in force, changes nothing at all. Any other sets both of its limits. It keeps the other settings, the command, the estimates, the log, the sample numbers, the smallest change to log and the allowed jitter.

The proofs stop there. They don't say that a command is a good one, that the estimate is right, that a move stops at its target or is planned well on new limits, that the process keeps to a speed limit, or that the right changes get logged. That a controller can be made from good settings, and that an update accepts ordinary numbers, are only tested too.

## What's checked on every update
That the estimates are finite. If they aren't, the update holds its command, as nearly as any new limits allow, and starts them over, which is why NaN can't get out. It's tested that the controller then recovers, and that inputs at the edges of what's accepted don't cause it.

## What's only tested
Most of these run on simulated machines whose units, tuning, loads and noise are drawn at random, with an observer 5 to 10 times as fast as the response.
- **That a steady load is canceled,** at every order, with a strength as rough as the table above allows. Loads take up to 95% of the command's reach from the middle of its range, or 80% at orders 5 and 6. The rate limit may make that reach take up to `30 / response_speed` seconds. Canceling under noise is only tested at orders 1 and 2.
- **That the loop settles at the longest sample period that's advised,** at orders 1 to 4, with a rough strength and an observer 2 to 200 times as fast as the response.
- **Stability isn't proved, and orders 4 to 6 can still run away** under a heavier load and a tight rate limit: order 4 has at 99.9% of the reach, and orders 5 and 6 at 99%. Under a tight rate limit, order 6 has also failed to settle with an observer over 100 times as fast as the response.
- **That a long move stops at its target,** at every order, under a load of up to 90% of the reach that's there from switch-on, and that the controller wasn't told of. A load that lands after the target was set is only tested on one winch.
- **That a move to a new target stops there, whatever move it interrupts,** at every order, after a load of up to 90% of the reach has landed and been found. The target is one that half of the real brakes could stop at, and may be passed by 1% of the process's farthest distance from it, plus the small amount that NOTES.md gives. A stop that takes nearly all of the brakes, and one that's too late, are only tested on one winch. **Above order 3, a late stop can fling the process very far back.**
- **That a withdrawn target isn't chased,** at orders 1 and 2, when limits or drag have held the process back.
- **That no targets drive a process over a speed limit by 1%,** at every order, with an exact strength, a load of up to 95% of the reach and a rate limit as tight as above. The shaped target keeps to them too, unless it's with the process. The rule that limits the push is also tested alone, against random pushes, with loads of up to 99.9%.
- **That a long move cruises within 1% of its limit and stops at its target,** at every order, with a rough strength, and that it also cruises against a spring. A process that a load has held back doesn't race, one that a load has carried off is slowed and ends at its target, and a new target with room to stop at isn't passed. Those loads are up to 60% of the reach, or 10% at orders 5 and 6 where the test waits for the target.
- **That a process settles at each new speed limit,** at every order, that neither keeping to a limit nor changing one is logged, and that a step while cruising is logged as it is at rest. That slowing is smooth, that a slow target is followed as closely as ever, and noise while cruising, are only tested on fixed machines.
- **That lowering a speed limit never turns back a long move,** at every order, with an exact strength, a load of up to 95% of the reach, a rate limit as tight as above and no limit for the way back. At orders 1 to 3, under noise, it goes back at no more than 3 times the speed that it's shaken to at rest.
- **That nothing changes if you set no speed limit:** in 60 recorded runs, every bit of the commands, the estimates and the shaped target, and the log's sample numbers, are as they were before there were any.
- **That a move stops at its target when the command's limits change,** at every order, if half of the new brakes could stop it, with the margins that a new target gets. The new limits leave from an eighth to 8 times the room on each side. **So does a move whose target changes at about the same time,** in either order. At orders 1 and 2, it doesn't go far the wrong way first.
- **That changing the command's limits isn't logged,** at every order, even if they can't hold the load, and that a step in the load is logged just the same while they change. **That the speed limits still hold to 1%** is tested with as little as 1% of the room left at orders 1 and 2, and half of it above that.
- **That nothing changes if you never change the command's limits:** those 60 runs are as they were before that could be done. In 60 more, under speed limits, giving the limits that are in force changes no answer.
- **Which changes get logged:** at the default tolerance, on a process at rest, a step of 1.25 times the threshold or more is, once and promptly. One under the threshold, a knock, a drift or a long move isn't. Nor is noise, at orders 1 to 3. A step of 1.5 times the threshold is also logged just after a mild knock. With a perfect sensor, steps are logged with samples up to `0.25 / response_speed` apart, even after a much larger one.
- **That a step during a move is logged** if it's too large for the tolerance to explain, at tolerances of up to 1.08 (or 1 at orders 5 and 6), and at 1.1 on a winch and a gimbal. **That no move or limit is logged** while the strength is within any tolerance, at every order.
- **That hitting a limit doesn't move the estimate or get logged,** at orders 1 to 4. With a wrong `input_strength`, the estimate includes that error's share of the command, and the log allows for it.
- **That noise is measured, and slows the observer** just enough to hold the jitter, at every order, and that the observer recovers.
- At every order: that moving the sensor's zero changes nothing but the shaped target, apart from rounding, that other units change nothing, and that a perfect sensor shows no noise while `initial_command` holds the process still at its target.
- On a few fixed settings: that paths are smooth, that the command doesn't chatter under a rate limit, and which settings and finite inputs are refused.
- That the rate limit also holds to the last bit when you measure it by subtracting two commands.
