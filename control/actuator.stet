// The command that the process is being given, and the limits that it has to stay within.

import ./feedback { Budget }

// With no budget at all, an actuator that rests at a limit, as a cold heater does, would never be
// asked to leave it.
const least_spare_share = 0.05

pub type Actuator {
  pub readonly low: F64,
  pub readonly high: F64,

  // The most that the command may change in one sample. It's infinite if there's no rate limit.
  pub readonly max_step: F64,

  // It's what the process is really being given, so it can be outside limits that have just been
  // set.
  pub readonly command: F64,
}
  claim @low.is_finite() and @high.is_finite() and @command.is_finite()
  claim @low <= @high and @max_step > 0.0
  claim @can_reach(@low, @high)

pub fn Actuator.new(low: F64, high: F64, max_step: F64, command: F64) -> Actuator {
  require low.is_finite(), high.is_finite(), max_step > 0.0, low <= command <= high

  Actuator { low, high, max_step, command }
}

// Whether the next command can be within these limits, without breaking the rate limit.
pub fn Actuator.can_reach(self, low: F64, high: F64) -> Bool {
  if low <= @command <= high { return true }
  nearest = if @command < low { low } else { high }

  // Rounding can make a sum and a difference disagree, and the rate limit has to hold by both.
  @command - @max_step <= nearest <= @command + @max_step
    and (nearest - @command).abs() <= @max_step
}

pub fn Actuator.set_limits(edit self, low: F64, high: F64) {
  require low.is_finite(), high.is_finite(), low <= high, @can_reach(low, high)

  @low = low
  @high = high
}

// What's left, in both directions, for moving the process once a disturbance has been canceled.
pub fn Actuator.spare(self, disturbance: F64, least_share: F64 = least_spare_share) -> Budget {
  push = min(@room(1.0, disturbance, least_share), @room(-1.0, disturbance, least_share))
  Budget { push, step: @max_step }
}

// The push that's left in just one direction, which is up if `way` is positive.
pub fn Actuator.room(
  self,
  way: F64,
  disturbance: F64,
  least_share: F64 = least_spare_share,
) -> F64 {
  room = if way > 0.0 { @high + disturbance } else { -disturbance - @low }
  max(room, least_share * (@high - @low))
}

// The nearest push to this one that there's room for.
pub fn Actuator.within_room(self, push: F64, disturbance: F64) -> F64 {
  min(max(push, -@room(-1.0, disturbance)), @room(1.0, disturbance))
}

// Brings the command as close to the wanted one as the limits allow in one sample.
pub fn Actuator.move_toward(edit self, wanted: F64) {
  require not wanted.is_nan()

  claim old @command - @max_step <= @command <= old @command + @max_step
  claim @low <= @command <= @high

  // It only moves away from the wanted command, or past it, as far as new limits make it.
  spec start = (old @command).clamp(old @low, old @high)
  claim start <= @command <= wanted or wanted <= @command <= start
  claim identical(self, Actuator { ..old self, command: @command })

  // A command that's inside the limits is passed on as it is.
  claim if @low <= wanted <= @high and (wanted - old @command).abs() <= @max_step {
    if old @command - @max_step <= wanted <= old @command + @max_step { @command == wanted }
  }

  // The rate limit also holds for a caller who measures it by subtracting.
  tested claim (@command - old @command).abs() <= @max_step

  goal = wanted.clamp(@low, @high)
  next = goal.clamp(@command - @max_step, @command + @max_step)

  // Those sums may have been rounded to just past the limit.
  @command = if (next - @command).abs() <= @max_step { next } else { next.nextafter(@command) }
}
