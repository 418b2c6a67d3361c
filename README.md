# adrc
This package controls a heater, a winch, a gimbal or anything else that you have no good model of, by active disturbance rejection. It treats all that's unknown as one hidden push, estimates that push at every sample, and subtracts it from the command. It also turns target changes into smooth paths, can limit how fast the process moves, slows its observer when noise grows, and logs sudden load changes.

## Using it
In your project, run `stet add PATH/TO/THIS/FOLDER control/adrc`. Once your sensor is ready, call `update` once in each sample period, and hold the command that it returns until the next.

```stet
import control/adrc { Controller, Settings }

fn main() {
  var heater = Controller(Settings {
    order: 1,  // Power sets how fast the temperature rises.
    input_strength: 0.002,  // A watt adds roughly 0.002 °C a second.
    sample_period: 0.1,
    response_speed: 0.05,
    observer_speed: 0.4,
    min_observer_speed: 0.1,
    min_command: 0.0,
    max_command: 500.0,
    max_command_rate: 100.0,
    min_reading: -20.0,  // The thermometer can't really give anything outside these.
    max_reading: 300.0,
  })

  var temperature = 20.0
  for sample in 0..9000 {
    // If a reading is refused, the last command is held.
    watts = heater.update(target: 80.0, reading: temperature) catch :reading { heater.command() }

    // This stands in for an oven, whose door is opened at sample 5000.
    loss = (temperature - 20.0) * if sample < 5000 { 2.0 } else { 5.0 }
    temperature += 0.1 * 0.0015 * (watts - loss)
  }

  Console.print("{temperature.to_fixed(1)} °C, against {heater.disturbance().to_fixed(0)} W")
  for change in heater.take_load_changes() { Console.print("load changed at {change.start}") }
}
```
It prints `80.0 °C, against -300 W` and `load changed at 5020`. To watch a winch, run `stet run demo/main.stet` in this folder.

| Setting | What to give it |
|-|-|
| `order` | Count the integrations between command and reading, from 1 to 6. A heater has 1, and a winch or a gimbal has 2. |
| `input_strength` | Say what a command of 1 adds to the reading's rate (order 1) or acceleration (order 2). Get the sign right, and the size within a factor of 2. |
| `sample_period` | Give the seconds between updates. At order 1, keep it to at most both `0.25 / response_speed` and `2.5 / observer_speed`. Above that, keep it under `0.3 / response_speed`. With more, the loop can swing without end. |
| `response_speed` | This is in radians per second. A small move takes about `(2 * order + 5) / response_speed` seconds. |
| `observer_speed`, `min_observer_speed` | Try 8 and 2 times `response_speed`. If a lag in the sensor or actuator makes the loop ring, lower all three. |
| `min_command`, `max_command`, `max_command_rate` | Keep these within what the actuator can really do. The rate is per second, and is unlimited by default. |
| `initial_command` | Give the command that's holding the process when you take over, if it isn't 0. |
| `min_reading`, `max_reading` | Give the least and the most that the sensor can really read. **Set them,** since by default they're infinite. |
| `max_rise_rate`, `max_fall_rate` | These optional speed limits are in the reading's units a second. |
| `jitter_share`, `load_change_share` | These shares of the command's range say how much noise may shake the estimate (0.01), and the smallest load change to log (0.1). |
| `strength_tolerance` | Give the smallest factor, from 1 to 10, that you're sure the real strength is within. It's 2 by default, and only affects the log. Too little causes false entries, and more hides more changes during a move. |

A bad setting fails with a `BadSetting` that names it, and a bad target or reading fails with a `BadInput`. While the controller runs, `set_speed_limits` and `set_command_limits` change its limits from the next update. The log grows until you take it. adrc.stet describes the other calls, such as `shaped_target` and `noise`, and NOTES.md has the finer rules.

## Safety
- **The speed limits are no safety brake.** If too much speed could hurt someone or break something, fit a brake or a cutout that works without the controller. Noise, a rough strength, a sudden load change or a wrong reading can each take a process far over a low limit, and a load that the actuator can't hold takes it over without bound.
- **A wrong reading that's inside your range is believed,** so keep the range narrow. With none, one reading of 100 takes a winch that's holding 10 m to twice its speed limit, and one of 4294967295 drops its hook 14 m.
- **A process that really leaves the range gets no new commands,** and the last one may carry it farther. Leave room for noise and overshoot, and stop the machine some other way if the refusals go on.
- **Command limits that the rate limit can't reach in one sample are refused,** which is likeliest when the motor is working hardest. So before each update, lower `max_command` to `max(wanted, command() - step)`, or raise `min_command` to `min(wanted, command() + step)`, where `step` is `0.99 * max_command_rate * sample_period`. New limits don't change `command()` until an update is accepted, so a failed sensor can keep it outside them.
- **Narrower command limits can take away the brakes.** A process that they can't stop passes its target, and one whose load they can't hold is carried off.
- **A very wide command range can overshoot,** since a move plans on at least 5% of it. With limits of 0 and 60,000 N and no rate limit, a 600 N winch reaches 51 m on a lift to 30. With its rate limit of 2000 N/s, it doesn't overshoot.
- **The controller doesn't brake hard for a target that's corrected quickly.** A heater can gain 7 °C more after a mistyped target is put back.

### Above order 2
Orders 3 and 4 need the strength within 25%, and order 4 needs little noise, above all under a rate limit. Orders 5 and 6 need the strength almost exactly, and almost no noise. **Orders 4 to 6 can run away** under a very heavy load and a tight rate limit, and **a late stop can fling them very far back.** From order 3, narrower command limits can break a speed limit many times over.

## What's proved
These hold for any settings, targets and readings, however you change the limits, in real floating-point arithmetic.
- Making a controller or setting its limits never panics. An update always ends, and never panics, short of running out of memory or counting 2^63 samples.
- Each command that an update returns is finite and within the size limits in force, and keeps to the rate limit, apart from rounding.
- The observer is told the command that was really returned, and not the one that was wanted before the limits. Its speed stays inside your range.
- Logged load changes never overlap, even with ones that you've taken. Each starts on a sample that happened, and no update loses or alters one.
- A target or a reading that's NaN or infinite is refused, and so is a reading outside your range. That range refuses nothing else.
- New speed limits are accepted just if they're above 0. New command limits are accepted just if the minimum is below the maximum, both are within 1e100 of 0, and the command can reach them in one sample. Either pair is then in force, and the command, the estimates and the log are kept.
- A call that's refused, or that gives the limits in force, changes nothing.
- `strength_tolerance` changes nothing but the log.

Every update also checks that its estimates are finite. If they aren't, it holds its command as nearly as the limits allow, starts them afresh and sets `has_started_over`. No input is known to cause that.

## What's only tested
Nothing about how well it controls is proved, and that includes stability. These are tested on simulated machines, most of them drawn at random, within the margins and exceptions in NOTES.md.
- Good settings and ordinary numbers are accepted, and the loop settles at the advised sample periods, up to order 4.
- A steady load is canceled, with a rough strength. Under noise, that's only tested at orders 1 and 2.
- Paths are smooth, and a move stops at its target, even if it's interrupted by a new target or new command limits that leave it room to stop. The drawn loads there take up to 90% of the command's reach, which is half of its range.
- With an exact strength and a steady load, the process stays within 1% of its speed limits, and lowering one doesn't turn it back.
- Hitting a limit isn't taken for a disturbance, and the rate limit holds to the last bit.
- A step in the load is logged once, and moves, limits, knocks and slow drifts aren't. Nor is noise, up to order 3.
- Noise is measured, and slows the observer just enough.
- The process is controlled the same in other units, or with another zero for the sensor.
- The controller recovers after it has started its estimates afresh.

To run the proofs and the tests, use `stet prove --thorough` and `stet test --thorough`.
