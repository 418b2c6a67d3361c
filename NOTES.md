# Notes
## Open questions
There are none.

## Rules that must always hold
1. A command is never outside my size limits, and never moves faster than my rate limit.
2. Hitting a limit is never mistaken for a disturbance.
3. The observer's speed stays inside my range.
4. Logged load changes never overlap, and each starts on a sample that really happened.
5. A steady load is canceled, even if my input strength is only rough. That's for loads of up to 95% of the command's reach at orders 1 to 4, and 80% at orders 5 and 6.
6. A target, a reading or a pair of limits that's refused leaves the controller as it was, and a reading outside my range is always refused. Giving the limits that are in force changes nothing either.
7. Moving my sensor's zero changes nothing but the shaped target, apart from rounding.
8. A process that's held still, with a perfect sensor, never slows the observer. That doesn't cover one that's clamped while the command moves.
9. An update never stops my program, and its command is never NaN.
10. A move to a target that I set after the load was found stops at that target, if the actuator can stop it there without flinging it back faster than a speed limit. If the command's limits change too, then however the two fall together in time, it stops there if half of the new brakes could stop it. The margins and exceptions are under "Stopping at a target".
11. While my real strength is within my `strength_tolerance`, nothing that the controller does is logged as a load change: a move, hitting a limit, keeping to a speed limit, or changing the speed limits or the command's limits.
12. The tolerance never changes a command or an estimate.
13. The controller never drives my process over a speed limit. From rest, with fixed limits, an exact strength, a perfect sensor and a steady load that's been found, it stays within 1% of them, whatever targets I give.
14. With an exact strength and a steady load, lowering a speed limit in a long move never turns the process back, beyond what noise shakes it. The exceptions are under "Changing the speed limits".

## Other rules that a user would notice
The winch, the heater and the usual machine are the tests' own. The winch has 600 N and a rate limit of 2000 N/s, and logs changes of 60 N or more. The command's reach is half of its range.

### Switching on, and refused updates
- The process is assumed to be at rest at the first reading, and that reading is trusted if it's within `min_reading` and `max_reading`. One that's 2 m wrong moves the winch 1.2 m. The first command's rate is measured from `initial_command`, which has to be within the size limits.
- Accepted updates are numbered from 0. A refused one gets no number, and no time passes for the controller. So a process that's moving seems to jump, which briefly upsets the estimate and can slow the observer.
- A target or a reading is too large if it's over 1e100 times `input_strength * sample_period^order`.
- A reading that's on a bound of its range is accepted, and either bound may be given alone. The minimum has to be below the maximum. The range doesn't restrict targets, and if both inputs are bad, the failure names the target.

### Heavy loads
- Rule 5 allows a rate limit that takes up to `30 / response_speed` seconds to cover the reach. Under a tight one, order 4 has run away with a load of 99.9% of the reach, and orders 5 and 6 with 99%. Order 6 has also failed to settle with an observer over 100 times as fast as the response.
- Above order 1, a tight rate limit slows the recovery from a load, so that the command can keep up.
- With a wrong `input_strength`, `disturbance()` includes that error's share of the command.

### Moves
- A long move uses about half of the rate limit, and half of the command that's left once the load is held. At order 1, it may use the whole command.
- A load that arrives during a long move slows the rest of it.
- A target that keeps moving is followed with a lag, since the path is always ready to stop at it.
- If the limits have held the process well behind its path, and the target is then brought back or new limits give it more room, the path starts again from the process. `shaped_target()` jumps there.

### Stopping at a target
- A move may overshoot under a load that leaves less than the 5% of the command's range that it plans on. The winch, holding 595 N, ends a 30 m descent 0.4 m too low, or 4.8 m if `initial_command` is 0.
- A load that's heavy and late, and comes after the target was set, can carry the process past it, and far past it above order 2.
- If a new target or new command limits interrupt a move, and the process is in danger of passing its target, it's steered straight there. The command may then jump, and use all of its range and rate to brake. `shaped_target()` follows the process meanwhile.
- An interrupted move can pass its target by 1% of its farthest distance from it, plus about `0.2 * input_strength * reach / response_speed^order`. That last part matters for a very near target, and mostly with a weak input, which the estimate trails.
- The process isn't braked hard for a target that changed within `1 / response_speed` seconds of the last change, until it has held still for that long. So rule 10 doesn't cover a target that never holds still, or one that's corrected quickly, which for the heater is within 20 s.
- A process that's too fast and too near to stop passes its target, and then comes back to it. At orders 1 and 2, it brakes as hard as it can up to the target. Rule 5 comes before rule 10, so it also passes a target if stopping would fling it too far to bring back, which is mainly a risk at order 6.
- With no speed limit, a late stop above order 3 flings the process back the way that it came. The worst drawn runs strayed thousands of times as far as an overshoot would have at order 4, and millions at order 6.
- A tight rate limit or lopsided command limits can make a late stop fling the process back at orders 2 and 3 too. The winch, at 200 N/s, can fall 4.4 m after it stops.
- At order 2, a very low speed limit for the way back softens the last of a hard stop, which adds to how far a very near target can be passed.
- Above order 2, a stop may be given up a little early for the sake of a speed limit, since the swing back is judged with a margin. With a rise limit of 5 and a fall limit of 0.2, the usual machine needs a target about 12 ahead at order 5, where it could stop in 10.5.
- Above order 2, a process with heavy damping of its own can overshoot a plain move. At order 3, a lag of 0.125 s takes the usual machine to 372 on a move to 300.

### Keeping to the speed limits
- A long move cruises within 2% of its speed limit, if the actuator can keep that up. A target that moves more slowly than the limit is followed as if there were none, and a faster one is followed at the limit.
- A long move reaches its speed limit just as soon however far its target is. A limit that's a few times a move's own top speed can slow it a little, and above order 3, even a distant one can soften a violent stop.
- A process that has been held back, or pushed off its target, returns no faster than its speed limit. One that a load carries over a limit is slowed promptly once the load is found.
- A process that's behind a cruising path stays behind it, so `shaped_target()` reaches the target first. One that a load has carried ahead of its path slows, or turns back, to meet it, unless a speed limit was lowered in that move. Then the path jumps to the process.
- While a load drifts, a cruise is off its limit at first. It's slow if the load grows against it: by 2% for the heater. That's made up for after two to four of the observer's settling times.
- A rough strength takes a move from rest under 5% over its limit. When the process turns round, the error goes by the speed that it had, so it can be many times a much lower limit. That's worst at order 1, where an input that's twice as strong can turn back nearly as fast as it was going, and under a load that leaves little to spare.
- Noise adds about as much as it shakes the speed at rest, however low the limit. Limited to 1 m/s, the winch reaches 1.015 with 1 mm of noise, and 1.04 with 5 mm, or 1.1 at twice the strength.
- A sudden load change adds all that it can before it's canceled, however low the limit. Dropping 100 N takes that winch to 1.2 m/s, and it's back within 1% in 0.3 s. At twice the strength, it reaches 1.3. Shutting a door that took 500 W takes the heater to nearly 1 °C a second, and keeps it over a limit of 0.1 for 20 s. A rough strength can add a swing the other way, and it all gets much worse with each order.
- Above order 4, a heavy load step can fling a process so far that its return at a low speed limit takes almost for ever.

### Changing the speed limits
- New speed limits apply to the move that's under way. A process that's now too fast slows smoothly, so one that's still speeding up can pass a lower limit before it settles there. The winch needs about 2 s to go from 1 m/s to 0.2, and goes 0.4 m farther than it would have at the new limit.
- Slowing comes second to not turning back, so it takes longer under a tight rate limit or with little push to spare.
- `shaped_target()` keeps to the speed limits, unless it's with the process. It can jump there when the target or a limit changes, and follows a process that's being slowed, or kept from turning back.
- Despite rule 14, a rough strength can turn the process back, and so can a stop that flings it.
- Above order 3, rule 14 has four more exceptions: under noise, when the call comes while the process is turning round, after narrower command limits, and when a low limit for the way back makes the process pass its target.

### Changing the command's limits
- The smallest change that's logged, and the jitter that's allowed, are fixed when the controller is made, even if the command's limits are set before the first update. `initial_command` needn't be within new limits.
- Any change interrupts the move that's under way. So above order 2, even a trivial widening can spoil a noisy move that was going well.
- At orders 2 and 3, a push away from the target that new limits couldn't take back is cut off at once, unless it's needed to stop. The process then turns round at a path's usual pace, so a far target can let it go several times as far as half of the brakes would.
- Above order 2, narrower command limits may cost a speed limit, so rule 13's "fixed limits" covers them too. A process that's still gathering speed stays within 1% if half of the spare push is left. With a tenth left, it has reached 1.3 times its limit at order 3, and 11 times at order 6, and deeper cuts are far worse.

### Noise
- Noise is whatever an observer at 3 times the top speed can't follow, averaged over about `20 / observer_speed` seconds. One wild reading slows the observer for a while. At order 1, so can a large step in the load, if `observer_speed * sample_period` is over 0.1.

### The log
- The observer's settling time is about `(2 * order + 5)` divided by its present speed, and a little more if samples are far apart. No load change is logged from the first two settling times.
- A load change starts at the sample where it was noticed, a little after it happened. It's logged one to four settling times later.
- Changes within one settling time count as one. So do later ones, for up to four settling times, if the load may still be moving, and the entry then starts at the first. A knock that's over within one isn't logged, and nor is a slow drift.
- A change isn't logged if a strength within `strength_tolerance` could explain it for those four settling times, or if it's under 8 times the noise in the estimate. One that's close to the threshold can go either way, and heavy noise or a very coarse sensor can cause false entries.
- That noise leaves out what the change itself, or an earlier logged one, added to `noise()`, but not what a knock or a wild reading did. A change that hid itself that way is logged after the four settling times, unless the loop is still ringing.
- The tolerance has to cover every load that the machine carries, and a heavier payload usually weakens the input. If the real strength could be from `low` to `high`, it's the larger of `high / input_strength` and `input_strength / low`.
- A change during a move, or soon after a large change, can be missed for good. Up to about `tolerance^2 - 1` times the change in the whole push (the command plus the load) can be put down to the strength, and what's left has to reach the threshold. The winch logs 100 N that drops off in a lift at a tolerance of 1.1, and misses it at 2.
- At the default tolerance, a clean step of 1.25 times the threshold is logged on a process at rest. Above 2, even that can be missed. At 10, the winch logs a step of 100 N and misses one of 75 N, and a slow heater can miss one of 1.7 times its threshold.
- Friction and springs are part of the hidden push, so a quick change in them is logged like any other. That includes the losses of an oven that wider limits let heat quickly.
- A process that's clamped while the command moves looks like a changing load. It can be logged as one, and can slow a fast observer.
