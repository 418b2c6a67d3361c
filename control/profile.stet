// Turns jumps in the target into a smooth path that the actuator can follow.

import ./actuator { Actuator }
import ./chain { Chain, Order }
import ./feedback { Budget }
import ./speed { SpeedLimits, between, pace_to_limit }

// A path uses about this much of what the actuator can spare. The rest is for correcting errors.
const budget_share = 0.5

// A path that's cruising can be this many times as fast as its limit, without being too fast.
const speed_margin = 1.001

// A path is astray if the process would take this share of a time constant, at its speed limit, to
// make up the part of their gap that isn't on the way to the target.
const astray_share = 0.25

pub type Profile {
  // Where the process should be, how it should be moving, and the push that keeps it on the path.
  pub readonly path: Chain,

  // The push that a long move is counting on to stop with, or 0 if no such move is under way.
  // Friction can use up the spare push midway, and gives it back as the process slows.
  promised_push: F64 = 0.0,

  // The sign of the direction in which the path has been leading the process.
  heading: F64 = 0.0,
}

pub fn Profile.new(order: Order) -> Profile { Profile { path: Chain(order) } }

pub fn Profile.start_at(edit self, reading: F64) { @path.terms[0] = reading }

// Why a path has to start again from the process. `steered` and `governed` hold the push that the
// process is about to be given.
pub type Restart = new_limits | steered(F64) | governed(F64)

// Puts the path where the process is, with a push that suits the cause.
pub fn Profile.restart(edit self, cause: Restart, process: Chain, actuator: Actuator) {
  disturbance = process.push()
  push = match cause {
    // This is the push that the process really has, so the command carries on without a jump.
    :new_limits => actuator.command + disturbance

    // Direct steering may brake with all of one side's room. The path that takes over has to undo
    // its push with the other side's, so it only gets what's spare on both.
    :steered(push) => {
      spare = actuator.spare(disturbance).push
      min(max(push, -spare), spare)
    }

    // This path's push is the next one that's asked for, so it keeps all that there's room for. It
    // mustn't build on a push that the actuator can't give.
    :governed(push) => actuator.within_room(push, disturbance)
  }

  @rejoin(process, push)
}

fn Profile.rejoin(edit self, process: Chain, push: F64) {
  @path = process
  @path.terms[process.order] = push
}

// Above order 2, stopping takes a push in each direction in turn. A path that has been interrupted
// can't count on a promise for both, since a new load may have taken one of them for good.
pub fn Profile.note_interruption(edit self) {
  if @path.order > 2 { @promised_push = 0.0 }
}

// Gives up any push, in use or promised, that an actuator's new limits have no room for.
pub fn Profile.fit_to(edit self, actuator: Actuator, disturbance: F64) {
  @path.terms[@path.order] = actuator.within_room(@path.push(), disturbance)
  @promised_push = min(@promised_push, actuator.room(-@path.terms[1], disturbance))
}

// A path can run far ahead of a process that's held back by its limits. If the target is then
// brought nearer, the path would lead the process on past it, so it starts again from the process.
pub fn Profile.rejoin_if_overrun(edit self, process: Chain, target: F64, pace: F64, spare: Budget) {
  position = process.terms[0]
  overrun = @overrun(position, target)
  slack = @slack(pace, spare)

  // A path that has overflowed is left for the controller to notice and report.
  if overrun.is_finite()
      and overrun * @heading > slack
      and not is_running_away(process, @heading, slack * pace) {
    @rejoin(process, push: 0.0)
  }

  if (@path.terms[0] - position).abs() <= slack {
    @heading = @path.terms[1].sign()
  } else if overrun.abs() <= slack {
    @heading = (target - position).sign()
  }
}

// Whether a process that has been held well behind its path would leap after it, with the room that
// new limits give it.
pub fn Profile.would_leap(
  self,
  process: Chain,
  pace: F64,
  before: Actuator,
  after: Actuator,
) -> Bool {
  gap = @path.terms[0] - process.terms[0]
  slack = @slack(pace, before.spare(process.push()))
  is_freed = after.room(gap, process.push()) > before.room(gap, process.push())
  is_freed and gap.abs() > slack and not is_running_away(process, gap.sign(), slack * pace)
}

// A gap this wide between the process and its path takes all of the spare push to correct.
fn Profile.slack(self, pace: F64, spare: Budget) -> F64 { spare.push / pace.powi(@path.order) }

// A process that's running away from its path needs the correction's brakes, which are stronger.
fn is_running_away(process: Chain, heading: F64, least_speed: F64) -> Bool {
  process.order > 1 and process.terms[1] * heading < -least_speed
}

// A path can be over a limit that has just been lowered. So can one that has been started again
// from a process that's too fast, or that's nearing the limit more briskly than a path does.
pub fn Profile.is_too_fast(self, limits: SpeedLimits) -> Bool {
  speed = @path.speed()
  speed.abs() > speed_margin * limits.toward(speed)
}

// A process can't catch up with a path that's cruising, so even a small gap between them lasts.
// After a new target, that gap can lead the process the wrong way, or past the target.
pub fn Profile.is_astray(self, position: F64, target: F64, pace: F64, limits: SpeedLimits) -> Bool {
  overrun = @overrun(position, target)
  overrun.abs() * pace > astray_share * limits.toward(overrun)
}

// How far the path is outside the stretch from the process to the target.
fn Profile.overrun(self, position: F64, target: F64) -> F64 {
  distance_outside(@path.terms[0], min(position, target), max(position, target))
}

// It's positive above the range, negative below it, and 0 inside it.
fn distance_outside(point: F64, low: F64, high: F64) -> F64 {
  max(point - high, 0.0) + min(point - low, 0.0)
}

// Moves one sample toward the target. It steers by changing the push, so even that has no jumps.
pub fn Profile.advance(edit self, target: F64, top_pace: F64, spare: Budget, limits: SpeedLimits) {
  order = @path.order
  var remaining = copy @path
  remaining.terms[0] -= target

  var pace = path_pace(remaining, top_pace, spare)

  // Until the path is too fast to stop in a time constant, a new load can still take the push back.
  is_under_way = remaining.terms[1].abs() * top_pace.powi(order - 1) > spare.push
  @promised_push = if pace < top_pace and is_under_way {
    max(spare.push, @promised_push)
  } else {
    0.0
  }

  // A new load may have taken the promised push for good, so it's never used to gather speed.
  if @promised_push > spare.push {
    promised_pace = path_pace(remaining, top_pace, Budget { ..spare, push: @promised_push })
    pace = max(pace, stopping_pace(remaining, promised_pace))
  }

  var change = feedback.critically_damped(remaining.terms[..order + 1], pace)
  if limits.has_any() {
    // A far target makes the pace very slow, so until it's nearer, the path just heads for its
    // limit.
    way = -remaining.terms[0].sign()
    if is_far(remaining, way, pace, limits) { change = way * F64.infinity() }
    low = -@most_change(-1.0, limits, pace, top_pace, spare)
    change = between(change, low, high: @most_change(1.0, limits, pace, top_pace, spare))
  }

  @path.advance(command: 0.0)
  @path.terms[order] += change
}

// Whether a path is more than twice as far from its target as it would start to brake, at its limit
// or its present speed. With no limit, it never is.
fn is_far(remaining: Chain, way: F64, pace: F64, limits: SpeedLimits) -> Bool {
  speed = max(limits.toward(way), way * remaining.terms[1])
  pace * remaining.terms[0].abs() > 2.0 * F64(remaining.order + 1) * speed
}

// The most that the push may grow in this direction, if the path is to keep to its limit. The limit
// is approached at no less than the move's own pace, or it would slow moves that don't reach it.
fn Profile.most_change(
  self,
  way: F64,
  limits: SpeedLimits,
  move_pace: F64,
  top_pace: F64,
  spare: Budget,
) -> F64 {
  if not limits.toward(way).is_finite() { return F64.infinity() }
  order = @path.order
  excess = limits.excess(@path, way)
  pace = pace_to_limit(excess[..order], top_pace, path_budget(spare, order - 1))
  feedback.critically_damped(excess[..order], max(pace, move_pace))
}

fn path_pace(remaining: Chain, top_pace: F64, spare: Budget) -> F64 {
  feedback.affordable_pace(remaining, top_pace, path_budget(spare, remaining.order))
}

// As the push builds up gradually, it peaks at less than 1 / (integrations + 2) of its budget.
fn path_budget(spare: Budget, integrations: Int) -> Budget {
  Budget {
    push: spare.push * budget_share * (F64(integrations) + 2.0),
    step: spare.step * budget_share,
  }
}

// The pace that stops a path at its target by braking steadily from now on, which is twice the
// share of the distance that it covers in a sample. One that's moving away gets the top pace.
fn stopping_pace(remaining: Chain, top_pace: F64) -> F64 {
  pace = -2.0 * remaining.terms[1] / remaining.terms[0]
  if 0.0 <= pace < top_pace { pace } else { top_pace }
}
