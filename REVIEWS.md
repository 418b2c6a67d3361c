# Reviews
The bugs in the two reviews below have been fixed. The gaps are now limits that README.md or NOTES.md names.

## 2027-01-09, at 0d64ca2
The machines are those in tests/machines.tests and tests/rig.tests. Each starts at rest, with a perfect sensor and an exact strength, unless it says otherwise.

### Bugs
**1. A winch that's called back just as its motor is limited keeps diving, by up to kilometres.**

The input, after which `lowest(trip.positions)` is -1336.4:
```stet
var trip = Trip(winch, strength_ratio: 2.0)
trip.run(target: -10.0, until: 0.5)
trip.rig.controller.set_command_limits(100.0, 230.0)  // This is accepted.
trip.run(target: 0.0, until: 200.0)
```
The right answer is to brake and go back to 0. The hook is at -0.3 m and falling at 1.5 m/s. It weighs 196.2 N, so the new limits can hold it, and half of the brakes that they leave would stop it by -1.4 m. The strength is within README.md's factor of 2, and TICKET.md says that a move that's under way is planned on the limits in force.

Instead, the controller pulls with less than the hook's weight until 25.8 s. It drives the hook away from its target at up to 43 m/s, far past even the withdrawn one, and isn't back until 179 s. Nothing fails or is logged. Here's the lowest point, in metres, with other limits and strengths. In every case, half of the brakes would stop it by -2.7.

| New limits | Exact strength | 1.25 times | 1.5 times | 2 times |
|-|-|-|-|-|
| 0 and 250 (the ticket's) | -1.5 | -2.2 | -3.9 | -15.0 |
| 100 and 230 | -3.5 | -11.0 | -136.4 | -1336.4 |
| 0 and 220 | -8.6 | -66.7 | -142.8 | -271.6 |

It takes both changes together. In the run above, either one alone is fine. Setting the target one sample before the limits gives -744, but one sample after them gives -1.2, and 0.05 s before them gives -1.0. It also happens upward, when `min_command` is raised, and on the gimbal. With both speed limits at 5, and the changes at 0.3 s, the winch still dives to -20, at its limit.

**2. At order 1, a sample period that README.md allows can swing without end.** This one is minor.

Give the heater a `sample_period` of 5.8 and an `observer_speed` of 0.5, with twice the strength and a steady load of 120 W. Start it at 80, with a target of 90. It should settle at 120 W, since README.md says that a period under `0.3 / response_speed`, which is 6, avoids such a swing, and an observer 10 times as fast as the response is within the usual range. After 200,000 s, the command is still swinging from 114.6 to 125.4 W, and the reading by 0.06 either way. It settles with a period of 5.4, or an observer speed of 0.4.

### For the owner to decide
These are gaps that README.md or NOTES.md names, or comes close to naming, and that could hurt a user.
- **A lower limit is refused when the motor is working hardest.** 0.5 s into a 10 m lift, the winch pulls 288 N, and `set_command_limits(0.0, 250.0)` fails. A caller that ignores the failure keeps 600 N, and one that passes it on loses its control loop. The ticket's own cases don't meet this.
- **After a refused update, `command()` can be outside new limits.** README.md says to keep holding it, so a sensor that gives NaN keeps a hot motor over its new limit for as long as it does.
- **Above order 2, narrower limits can break a speed limit many times over.** Give the usual machine speed limits of 3 and a target of 1000, and cut its command to ±0.02 at 0.5 s or 1 s. It reaches 3 times its limit at order 3, 8 times at order 4, and 83 times at order 6.
- **Above order 2, even a trivial widening can spoil a move that was going well,** since any change interrupts it. The usual order 3 machine, with an `initial_command` of -0.7, a rate limit of 0.1 and noise of 0.001, peaks at about 4.1 on a move to 4. If `max_command` goes from 1 to 1.001 at 2.5 s, it peaks at up to 6.5, and if it then flickers by 0.001, at up to 14.
- **A very wide range overshoots.** With no rate limit, and limits of 0 and 60,000 N, the winch's lift to 100 m reaches 170. With its rate limit, which README.md's example has, lifts of 10 to 100 m didn't overshoot.
- **Above order 2, a damped process overshoots a plain move.** The usual order 3 machine, with a hidden push of minus its acceleration (a lag of 0.125 s), reaches 114 on a move to 100, and 372 on one to 300. Rule 10 doesn't clearly leave that out.
- **One wild reading takes a process over its speed limit.** The winch is holding 10 m, with a rise limit of 1 m/s. One reading of 100 takes it to 2.1 m/s, and one of 65535 to 3.4 m/s and 11.5 m. README.md's table of causes doesn't have this one.

### What else was tried
These ran through a caller that isn't committed, and found nothing more.
- About 50,000 drawn runs of the winch, the heater and the gimbal, with several changes of target and command limits, with and without speed limits, at strengths of 0.5 to 2. They looked for overshoot, never arriving and false log entries.
- Rule 13 in 12,000 runs at orders 1 to 6, with jumping and ramping targets, sample periods of up to `0.29 / response_speed`, very tight rate limits and loads of up to 99.9%. None went over by 1%.
- Rule 5 at coarse sample periods, at every order.
- A tiny or flickering change of limits against none, at every order, with rough strengths, drag and noise.
- An oven whose supply keeps switching between 100 and 500 W, a winch that sinks and gets its power back, and one-way drives that start with nothing to spare, against drag or stiction.

## 2027-01-09, a second look, at d305b6e
The code hasn't changed since the review above, so its bugs are still open. This one looked at changing the speed limits, at imperfect sensors and at the log. The machines and the starting conditions are the same as above.

### Bugs
**1. Lowering the rise limit during a lift can throw the winch downward, faster than it was rising.**

The input, after which `lowest(trip.positions)` is -3.75:
```stet
var trip = Trip(Settings { ..winch, max_command_rate: 200.0, max_rise_rate: 2.0 })
trip.rig.noise = 0.001
trip.run(target: 30.0, until: 2.0)
trip.rig.controller.set_speed_limits(0.2, F64.infinity())
trip.run(target: 30.0, until: 60.0)
```
The right answer is to slow from 1.8 m/s to 0.2, and keep rising. NOTES.md says that a process that's now too fast slows smoothly, and README.md says that noise costs about as much as it shakes the speed at rest, which is under 0.02 m/s here. The strength is exact, the target and the load never change, and the rate limit is within the range that README.md says is tested.

Instead, the controller cuts its pull to 28 N, under a hook that weighs 196.2. The hook rises to 2.7 m, and then falls 6.5 m, at up to 4.2 m/s, to well below where it started. Nothing fails or is logged. With 20 other seeds for the noise, it fell every time, at 2.9 to 4.3 m/s.

It doesn't need noise if the load is heavier. Each of these has a target of 300, and gets the same call at 2 s:

| Rate limit, N/s | Load and `initial_command`, N | First rise limit | Noise | Height at the call, m | Lowest, m | Fastest fall, m/s |
|-|-|-|-|-|-|-|
| 200 | 400 | None | None | 3.5 | -24.5 | 12.2 |
| 500 | 400 | None | 1 mm | 3.5 | -0.9 | 5.7 |
| 500 | 500 | 5 | 5 mm | 3.9 | -31.3 | 11.3 |

The first input is fine without the call, without the noise, with a limit of 0.2 from the start, with a fall limit of 0.5, or with the winch's usual 2000 N/s. The mirror image also happens: lowering the fall limit during a descent throws the hook upward at 3.8 m/s.

It's worse at higher orders. Each of these is the usual machine, with an `initial_command` of 0.5 and a target of 1000, given a rise limit of 0.3 and no fall limit:
- At order 3, with noise of 0.001, no rate limit and the call at 10 s, it turns back at 25 a second.
- At order 5, with a perfect sensor, a rate limit of 2 and the call at 1 s, it's still under the new limit, at 0.15 a second. It then reaches 3.3, and is flung back to -1610. With that limit from the start, it just cruises.

**2. With samples far apart and a strong input, a clean step of 4 times the threshold is never logged.** This one is minor.

The input, after which the log is empty:
```stet
settings = Settings { ..heater, sample_period: 4.0, load_change_share: 0.02 }
var trip = Trip(settings, strength_ratio: 2.0, start: 80.0)
trip.run(target: 80.0, until: 1200.0)
trip.rig.process.load -= 40.0
trip.run(target: 80.0, until: 7200.0)
```
There should be one entry. The threshold is 10 W, and README.md says that a step of 1.25 times that is logged, on a process at rest at the default tolerance. The period and the strength are within its advice. NOTES.md lets noise hide a change, but this sensor is perfect.

The estimate moves from -120 to -160 as it should, but steps of 13, 20, 30 and 40 W all go unlogged. One of 50 W is logged, and so are the smaller ones with an exact strength, or a period of 2. The winch misses steps of up to 4 times its threshold too, with the same share and strength, and a period of 0.07.

### For the owner to decide
- **A target that's corrected quickly isn't braked for.** The heater is holding 80 °C when its target is mistyped as 800, and is put back 15 s later, at 88.4. It carries on to 95.7, which is 7.4 more. Put back after 25 s, it only gains 1.4. NOTES.md gives this rule, but a slip of the hand is just when it applies.
- **Under a tight rate limit, a late stop flings the process back at order 2 as well.** NOTES.md only warns of that above order 3. The winch, at 200 N/s, is 2 s into a lift to 30, at 2.5 m, when its target becomes 4.8. It stops at 4.86, and then falls to 0.44, at up to 3.1 m/s.
- **The wilder one reading is, the farther the process goes.** This adds to the last review's item. The winch is holding 10 m, with speed limits of 1 and 0.5. One reading of 4294967295, as a failed 32-bit sensor might give, is accepted, and drops the hook 14 m at up to 12 m/s. README.md doesn't tell a caller to screen its readings.

### What else was tried
These ran through a caller that isn't committed, and found nothing more.
- 30,000 drawn runs of the winch, the heater and the gimbal, with changes of target and of speed limits, noise, coarse sensors, drag, dry friction and tight rate limits, at strengths of 0.5 to 2. They looked for overshoot, never arriving and false log entries.
- 12,000 drawn steps and moves at orders 1 to 4, with samples near and far apart. No step was logged twice or with the wrong sign, and no move was logged. Apart from bug 2, the misses were all under noise.
- Pausing a lift with speed limits of 1e-6, and limits or a target that change at every sample.
- A target that's wild for one sample, and "stop here" at full speed.
- A sensor that gives NaN for 0.5 s or at every tenth sample, one that updates more slowly than the controller, and one whose zero is 1e9 m away.
- A hook that's jammed and freed, overloaded, swaying, or moving at switch-on, and a gimbal that turns for 20 million samples.
