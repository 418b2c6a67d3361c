# Reviews
## 2027-01-09, at 0d64ca2
The machines are those in tests/machines.tests and tests/rig.tests. Each starts at rest, with a perfect sensor and an exact strength, unless it says otherwise.

### Bugs
**1. A winch that's called back just as its motor is limited keeps diving, by up to kilometres.**

The input, after which `lowest(trip.positions)` is -1336.4:
```stet
var trip = Trip(winch, strength_ratio: 2.0)
trip.run(target: -10.0, until: 0.5)
trip.rig.controller.set_command_limits(100.0, 230.0)  // This is accepted.
trip.run(target: 0.0, until: 200.0)
```
The right answer is to brake and go back to 0. The hook is at -0.3 m and falling at 1.5 m/s. It weighs 196.2 N, so the new limits can hold it, and half of the brakes that they leave would stop it by -1.4 m. The strength is within README.md's factor of 2, and TICKET.md says that a move that's under way is planned on the limits in force.

Instead, the controller pulls with less than the hook's weight until 25.8 s. It drives the hook away from its target at up to 43 m/s, far past even the withdrawn one, and isn't back until 179 s. Nothing fails or is logged. Here's the lowest point, in metres, with other limits and strengths. In every case, half of the brakes would stop it by -2.7.

| New limits | Exact strength | 1.25 times | 1.5 times | 2 times |
|-|-|-|-|-|
| 0 and 250 (the ticket's) | -1.5 | -2.2 | -3.9 | -15.0 |
| 100 and 230 | -3.5 | -11.0 | -136.4 | -1336.4 |
| 0 and 220 | -8.6 | -66.7 | -142.8 | -271.6 |

It takes both changes together. In the run above, either one alone is fine. Setting the target one sample before the limits gives -744, but one sample after them gives -1.2, and 0.05 s before them gives -1.0. It also happens upward, when `min_command` is raised, and on the gimbal. With both speed limits at 5, and the changes at 0.3 s, the winch still dives to -20, at its limit.

**2. At order 1, a sample period that README.md allows can swing without end.** This one is minor.

Give the heater a `sample_period` of 5.8 and an `observer_speed` of 0.5, with twice the strength and a steady load of 120 W. Start it at 80, with a target of 90. It should settle at 120 W, since README.md says that a period under `0.3 / response_speed`, which is 6, avoids such a swing, and an observer 10 times as fast as the response is within the usual range. After 200,000 s, the command is still swinging from 114.6 to 125.4 W, and the reading by 0.06 either way. It settles with a period of 5.4, or an observer speed of 0.4.

### For the owner to decide
These are gaps that README.md or NOTES.md names, or comes close to naming, and that could hurt a user.
- **A lower limit is refused when the motor is working hardest.** 0.5 s into a 10 m lift, the winch pulls 288 N, and `set_command_limits(0.0, 250.0)` fails. A caller that ignores the failure keeps 600 N, and one that passes it on loses its control loop. The ticket's own cases don't meet this.
- **After a refused update, `command()` can be outside new limits.** README.md says to keep holding it, so a sensor that gives NaN keeps a hot motor over its new limit for as long as it does.
- **Above order 2, narrower limits can break a speed limit many times over.** Give the usual machine speed limits of 3 and a target of 1000, and cut its command to ±0.02 at 0.5 s or 1 s. It reaches 3 times its limit at order 3, 8 times at order 4, and 83 times at order 6.
- **Above order 2, even a trivial widening can spoil a move that was going well,** since any change interrupts it. The usual order 3 machine, with an `initial_command` of -0.7, a rate limit of 0.1 and noise of 0.001, peaks at about 4.1 on a move to 4. If `max_command` goes from 1 to 1.001 at 2.5 s, it peaks at up to 6.5, and if it then flickers by 0.001, at up to 14.
- **A very wide range overshoots.** With no rate limit, and limits of 0 and 60,000 N, the winch's lift to 100 m reaches 170. With its rate limit, which README.md's example has, lifts of 10 to 100 m didn't overshoot.
- **Above order 2, a damped process overshoots a plain move.** The usual order 3 machine, with a hidden push of minus its acceleration (a lag of 0.125 s), reaches 114 on a move to 100, and 372 on one to 300. Rule 10 doesn't clearly leave that out.
- **One wild reading takes a process over its speed limit.** The winch is holding 10 m, with a rise limit of 1 m/s. One reading of 100 takes it to 2.1 m/s, and one of 65535 to 3.4 m/s and 11.5 m. README.md's table of causes doesn't have this one.

### What else was tried
These ran through a caller that isn't committed, and found nothing more.
- About 50,000 drawn runs of the winch, the heater and the gimbal, with several changes of target and command limits, with and without speed limits, at strengths of 0.5 to 2. They looked for overshoot, never arriving and false log entries.
- Rule 13 in 12,000 runs at orders 1 to 6, with jumping and ramping targets, sample periods of up to `0.29 / response_speed`, very tight rate limits and loads of up to 99.9%. None went over by 1%.
- Rule 5 at coarse sample periods, at every order.
- A tiny or flickering change of limits against none, at every order, with rough strengths, drag and noise.
- An oven whose supply keeps switching between 100 and 500 W, a winch that sinks and gets its power back, and one-way drives that start with nothing to spare, against drag or stiction.
