// Slows a process to a lower speed limit, smoothly and without turning it back.
//
// The governor alone would cut the push at once, and might brake harder than can be undone. So:
// - The push gets leeway to stay where it was when the limit changed, and that then fades.
// - A path that's too fast does the slowing, and follows the process until it's within the limit.
// - The move is kept on its course, as if the limit for the way back were 0.

import ./actuator { Actuator }
import ./chain { Chain }
import ./drift { common_part }
import ./governor { Governor }
import ./profile { Profile }
import ./speed { SpeedLimits }

// A move is free until a limit is lowered in it, and again once it's time to stop. In between, it's
// kept going up (1) or down (-1), but a path that's heading away from its target has to turn first.
type Course = free | turning | kept(F64)

pub type Slowing {
  // How far the push may be past what the governor allows.
  leeway: F64 = 0.0,

  // Whether the latest push had to be cut back, even with that leeway.
  is_held_back: Bool = false,
  course: Course = :free,
}

pub fn Slowing.new() -> Slowing { Slowing {} }

// Whether the path has to start again from the process, under these new limits. A process that
// the old ones kept from its path would leap after it. One that's now too fast has to start slowing
// from the push that it really has.
pub fn Slowing.needs_new_path(self, profile: Profile, limits: SpeedLimits) -> Bool {
  @is_held_back or profile.is_too_fast(limits)
}

// Takes the governor as it was before the limits changed, and as it is after.
pub fn Slowing.note_new_limits(
  edit self,
  before: Governor,
  after: Governor,
  is_lowered_in_move: Bool,
  estimate: Chain,
  pace: F64,
  actuator: Actuator,
) {
  if not after.limits.has_any() {
    self = Slowing()
    return
  }

  if is_lowered_in_move and @course is :free { @course = :turning }
  push = actuator.command + estimate.push()
  @leeway += before.limit(push, estimate, pace, actuator)
    - after.limit(push, estimate, pace, actuator)
}

// Returns the push that's nearest to the wanted one, within the leeway of what the governor
// allowed. The leeway fades by the share `fade`, and any that isn't needed is gone for good.
pub fn Slowing.ease(edit self, wanted: F64, allowed: F64, fade: F64) -> F64 {
  @leeway = common_part((1.0 - fade) * @leeway, wanted - allowed)
  @is_held_back = @leeway != wanted - allowed
  if @is_held_back { allowed + @leeway } else { wanted }
}

// A push that keeps to the limits. If it's slowing the process or keeping it on its course, the
// path has to follow the process, and take that push over.
pub data Governed { push: F64, leads_path: Bool }

// Cuts back the push that's wanted for following the path.
pub fn Slowing.govern(
  edit self,
  wanted: F64,
  governor: Governor,
  profile: Profile,
  target: F64,
  estimate: Chain,
  pace: F64,
  actuator: Actuator,
) -> Governed {
  // A path that's too fast takes over each push, so a correction in those would pile up from one
  // sample to the next. It's already slowing smoothly, so it keeps the leeway that it's using.
  is_too_fast = profile.is_too_fast(governor.limits)
  (asked, fade) = if is_too_fast { (profile.path.push(), 0.0) } else { (wanted, pace) }
  push = @ease(asked, governor.limit(asked, estimate, pace, actuator), fade)
  eased = Governed { push, leads_path: is_too_fast }
  if @course is :free { return eased }

  // A push that has overflowed is left for the controller to notice and report.
  stopping_pace = @follow_course(profile.path, target, pace)
  :kept(way) = @course else return eased
  if not push.is_finite() { return eased }

  least = governor.least_onward_push(way, estimate, pace, actuator, least_pace: stopping_pace)
  Governed { push: way * max(way * push, least), leads_path: is_too_fast or way * push < least }
}

// Keeping the course mustn't get in the way of stopping at the target, so it fades out as that
// nears. Returns the pace that the stop would take, and frees the move once that's the top pace.
fn Slowing.follow_course(edit self, path: Chain, target: F64, top_pace: F64) -> F64 {
  gap = target - path.terms[0]
  way = gap.sign()
  speed = max(way * path.speed(), 0.0)
  stopping_pace = F64(path.order + 1) * speed / gap.abs()
  @course = if not (stopping_pace < top_pace) {
    :free
  } else if speed > 0.0 or @course == :kept(way) {
    :kept(way)
  } else {
    :turning
  }

  stopping_pace
}
