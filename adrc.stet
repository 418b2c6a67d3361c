// Active disturbance rejection control. A Controller treats all that's unknown about a process as
// one hidden push, estimates that push at every sample, and cancels it.

pub module

// A machine's controller mustn't stop, so every index, conversion and `require` has to be proved.
must only panic explicitly

import ./control/actuator { Actuator }
import ./control/approach { Approach }
import ./control/chain { Order, next_sample }
import ./control/feedback
import ./control/governor { Governor }
import ./control/load_watch { LoadWatch, Observation, are_apart }
import ./control/noise { NoiseGauge, jitter_at_speed, speed_for_jitter }
import ./control/noise_floor { NoiseSample }
import ./control/observer { Gains, Observer }
import ./control/profile { Profile }
import ./control/slowing { Slowing }
import ./settings as setup

pub type Settings = setup.Settings
pub type BadSetting = setup.BadSetting
pub type LoadChange = load_watch.LoadChange

// Says which argument of an update was NaN, infinite or too large to compute with. A reading is
// also refused if it's outside the range in the settings.
pub type BadInput = target | reading

pub BadInput is Shown {
  fn text(self) -> Text {
    match self {
      :target => "the target is NaN, infinite or too large to compute with"
      :reading => "the reading is NaN, infinite, too large to compute with or outside its range"
    }
  }
}

pub type Controller {
  pub readonly settings: Settings,

  // How many updates have been accepted. They're numbered from 0, so this is the next one's number.
  pub readonly sample_count: Int = 0,

  // How fast the observer is running now, in radians per second.
  pub readonly observer_speed: F64,

  // Whether an estimate has ever overflowed, so that all of them had to be made afresh.
  pub readonly has_started_over: Bool = false,

  // How much noise may shake the estimate, in the command's units. New limits don't change it.
  allowed_jitter: F64,

  // The share of an error that's removed in each sample, at the response speed.
  response_pace: F64,
  order: Order,
  actuator: Actuator,
  gauge: NoiseGauge,
  observer: Observer,
  profile: Profile,
  approach: Approach,
  governor: Governor,
  slowing: Slowing,
  loads: LoadWatch,
}
  claim @order == @settings.order
  claim @actuator.low == @settings.min_command and @actuator.high == @settings.max_command
  claim -1e100 <= @settings.min_command < @settings.max_command <= 1e100
  claim @actuator.max_step == @settings.max_command_rate * @settings.sample_period
  claim @settings.min_observer_speed <= @observer_speed <= @settings.observer_speed
  claim @loads.sample_count == @sample_count
  claim @settings.max_rise_rate > 0.0 and @settings.max_fall_rate > 0.0
  claim identical(@governor.limits, @settings.speed_limits())

pub fn Controller.new(settings: Settings) -> Controller fails BadSetting {
  claim never panics
  claim if succeeds {
    identical(result.settings, settings) and result.sample_count == 0
  }

  claim if succeeds { 1.0 <= settings.strength_tolerance <= 10.0 }
  claim if succeeds { settings.min_reading < settings.max_reading }
  claim if succeeds { result.command() == settings.initial_command }
  claim if succeeds {
    result.load_changes().is_empty() and not result.has_started_over
  }

  settings.check()
  order = Order(settings.order)
  disturbance = -settings.initial_command
  top_speed = settings.observer_speed * settings.sample_period
  threshold = settings.load_change_share * settings.command_range()
  Controller {
    settings,
    observer_speed: settings.observer_speed,
    allowed_jitter: settings.jitter_share * settings.command_range(),
    response_pace: settings.pace(settings.response_speed),
    order,
    actuator: Actuator(
      low: settings.min_command,
      high: settings.max_command,
      max_step: settings.max_command_step(),
      command: settings.initial_command,
    ),
    gauge: NoiseGauge(order, disturbance, top_speed),
    observer: Observer(order, disturbance),
    profile: Profile(order),
    approach: Approach(),
    governor: Governor(order, settings.speed_limits()),
    slowing: Slowing(),
    loads: LoadWatch(order, disturbance, threshold, settings.strength_tolerance),
  }
}

// Takes one sample's reading, and returns the command to hold until the next. Call it once in each
// sample period.
pub fn Controller.update(edit self, target: F64, reading: F64) -> F64 fails BadInput {
  spec max_step = old @settings.max_command_rate * old @settings.sample_period
  spec is_possible = old @settings.min_reading <= reading <= old @settings.max_reading

  claim never panics except [next_sample]
  claim terminates

  claim if succeeds { result.is_finite() and @disturbance().is_finite() }
  claim if succeeds { @settings.min_command <= result <= @settings.max_command }
  claim if succeeds {
    (old self).command() - max_step <= result <= (old self).command() + max_step
  }

  claim if succeeds {
    identical(result, @command()) and @sample_count == old @sample_count + 1
  }

  claim identical(@settings, old @settings)

  // Only a bad number, or a reading that the sensor can't give, is refused. That changes nothing.
  claim succeeds == (@can_compute_with(target) and @can_compute_with(reading) and is_possible)
  claim if fails { identical(self, old self) }

  // Nothing that has been logged is lost or altered.
  claim identical(@load_changes()[..(old self).load_changes().size], (old self).load_changes())

  // An update logs at most one change. It ends on this sample, and started on an earlier one.
  claim @load_changes().size <= (old self).load_changes().size + 1
  claim every change in @load_changes()[(old self).load_changes().size..] {
    change.start < change.end and change.end == old @sample_count
  }

  // The observer is told the command after its limits, or what they cut off would look like a load.
  claim before Observer.observe(_, _, held, _) { identical(held, (old self).command()) }

  if not @can_compute_with(target) { fail :target }
  if not @can_compute_with(reading) { fail :reading }
  if not (@settings.min_reading <= reading <= @settings.max_reading) { fail :reading }

  unit = @settings.reading_unit()
  if @sample_count == 0 { @start_at(reading / unit) }
  @observe(reading / unit)
  wanted = @steer(target / unit)

  // No input is known to overflow an estimate, but one that did would stay NaN for good.
  if wanted.is_finite() and @disturbance().is_finite() and @gauge.deviation().is_finite() {
    @actuator.move_toward(wanted)
  } else {
    @start_over(reading / unit)

    // The command is held, unless new limits have left it outside.
    @actuator.move_toward(@command())
  }

  @command()
}

// Sets both speed limits, which apply from the next update. `settings` shows the ones in force.
pub fn Controller.set_speed_limits(edit self, max_rise_rate: F64, max_fall_rate: F64)
    fails BadSetting {
  spec is_same =
    max_rise_rate == old @settings.max_rise_rate and max_fall_rate == old @settings.max_fall_rate

  claim never panics
  claim succeeds == (max_rise_rate > 0.0 and max_fall_rate > 0.0)
  claim if fails or is_same { identical(self, old self) }
  claim if succeeds {
    identical(@settings, Settings { ..old @settings, max_rise_rate, max_fall_rate })
  }

  // The command, the estimates, the log and the sample numbers all carry on.
  claim identical(self, Controller {
    ..old self,
    settings: @settings,
    profile: @profile,
    governor: @governor,
    slowing: @slowing,
  })

  setup.check_speed_limits(max_rise_rate, max_fall_rate)
  if max_rise_rate == @settings.max_rise_rate and max_fall_rate == @settings.max_fall_rate {
    return
  }

  is_lower = max_rise_rate < @settings.max_rise_rate or max_fall_rate < @settings.max_fall_rate
  @settings.max_rise_rate = max_rise_rate
  @settings.max_fall_rate = max_fall_rate
  before = @governor
  @governor.set_limits(@settings.speed_limits())

  estimate = @observer.estimate
  if @slowing.needs_new_path(@profile, @governor.limits) {
    @profile.restart(:new_limits, estimate, @actuator)
  }

  pace = @response_pace
  is_lowered_in_move = is_lower and @approach.is_under_way(estimate, pace, @actuator)
  @slowing.note_new_limits(before, after: @governor, is_lowered_in_move, estimate, pace, @actuator)
}

// Sets both of the command's limits, which apply from the next update. `settings` shows the ones in
// force. Limits that the rate limit can't bring the command within by then are refused.
pub fn Controller.set_command_limits(edit self, min_command: F64, max_command: F64)
    fails BadSetting {
  spec is_range = -1e100 <= min_command < max_command <= 1e100
  spec is_same =
    min_command == old @settings.min_command and max_command == old @settings.max_command
  spec held = (old self).command()
  spec max_step = old @settings.max_command_rate * old @settings.sample_period
  spec can_rise_to = min_command <= held
    or (min_command <= held + max_step and (min_command - held).abs() <= max_step)
  spec can_fall_to = max_command >= held
    or (max_command >= held - max_step and (max_command - held).abs() <= max_step)

  claim never panics
  claim succeeds == (is_range and can_rise_to and can_fall_to)
  claim if not is_range { fails :command_range } else { succeeds or fails :command_out_of_reach }
  claim if is_range and (min_command <= held <= max_command or max_step == F64.infinity()) {
    succeeds
  }

  claim if is_same { succeeds }
  claim if fails or is_same { identical(self, old self) }
  claim if succeeds and not is_same {
    identical(@settings, Settings { ..old @settings, min_command, max_command })
  }

  // The command, the estimates, the log and its threshold, the allowed jitter and the sample
  // numbers all carry on.
  claim identical(@command(), held)
  claim identical(self, Controller {
    ..old self,
    settings: @settings,
    actuator: @actuator,
    profile: @profile,
    approach: @approach,
  })

  setup.check_command_range(min_command, max_command)
  if not @actuator.can_reach(min_command, max_command) { fail :command_out_of_reach }
  if min_command == @settings.min_command and max_command == @settings.max_command { return }

  @settings.min_command = min_command
  @settings.max_command = max_command
  before = @actuator
  @actuator.set_limits(min_command, max_command)

  // The move that's under way is planned again.
  estimate = @observer.estimate
  pace = @response_pace
  if @profile.would_leap(estimate, pace, before, after: @actuator) {
    @profile.restart(:new_limits, estimate, @actuator)
  }

  @profile.fit_to(@actuator, @disturbance())
  @approach.note_new_limits(estimate, pace, @actuator)
}

// The latest command. New limits don't change it until the next update.
pub fn Controller.command(self) -> F64 { @actuator.command }

// The estimate of the hidden push, in the command's units. A command of minus this cancels it.
pub fn Controller.disturbance(self) -> F64 { @observer.disturbance() }

// The standard deviation of the recent noise in the readings, in their own units.
pub fn Controller.noise(self) -> F64 { @gauge.deviation() * @settings.reading_unit().abs() }

// How far the smooth path to the target has got, in the reading's units. It's 0 until the first
// update, and starts from that update's reading.
pub fn Controller.shaped_target(self) -> F64 { @profile.path.reading() * @settings.reading_unit() }

// The sudden load changes that have been logged and not yet taken, oldest first.
pub fn Controller.load_changes(self) -> [LoadChange] {
  claim are_apart(result)
  claim every change in result { 0 <= change.start <= change.end < @sample_count }

  @loads.changes
}

// Returns the log and empties it, so that it needn't grow for as long as a program runs.
pub fn Controller.take_load_changes(edit self) -> List<LoadChange> {
  claim identical(result[..], (old self).load_changes()) and @load_changes().is_empty()
  claim identical(self, Controller { ..old self, loads: @loads })

  @loads.take_changes()
}

// For proofs: no load change that's still to be logged can start before this sample.
pub spec fn Controller.earliest_next_change(self) -> Int { @loads.earliest_start() }

// For proofs: whether two controllers are the same, apart from their logs and tolerances.
pub spec fn Controller.steers_like(self, other: Controller) -> Bool {
  settings = Settings { ..other.settings, strength_tolerance: @settings.strength_tolerance }
  identical(self, Controller { ..other, settings, loads: @loads })
}

fn Controller.can_compute_with(self, input: F64) -> Bool {
  claim if result { input.is_finite() }

  setup.is_in_scale(input / @settings.reading_unit())
}

fn Controller.start_at(edit self, reading: F64) {
  @gauge.start_at(reading)
  @observer.start_at(reading)
  @profile.start_at(reading)
  @approach.start_at(reading)
}

// Forgets every estimate, as if it had just been switched on with its present command.
fn Controller.start_over(edit self, reading: F64) {
  disturbance = -@command()
  @gauge = NoiseGauge(@order, disturbance, @settings.observer_speed * @settings.sample_period)
  @observer = Observer(@order, disturbance)
  @profile = Profile(@order)
  @approach = Approach()
  @governor = Governor(@order, @governor.limits)
  @slowing = Slowing()
  @loads.start_over(disturbance)
  @start_at(reading)
  @has_started_over = true
}

fn Controller.observe(edit self, reading: F64) {
  // The speed that's reported is the one that the gains are made from.
  claim every Gains.new(_, used) returned _ { identical(used, @settings.pace(@observer_speed)) }

  @gauge.measure(@command(), reading)
  @observer_speed = @speed_in_noise()
  pace = @settings.pace(@observer_speed)
  gains = Gains(@order, pace)
  surprise = @observer.observe(gains, @command(), reading)
  @governor.watch(gains, pace, surprise)

  jitter_per_noise = jitter_at_speed(@order, noise: 1.0, @observer_speed * @settings.sample_period)
  noise = NoiseSample {
    jitter: jitter_per_noise * @gauge.deviation(),
    unrest: jitter_per_noise * surprise.abs(),
    older_share: @gauge.older_share,
  }

  @loads.watch(gains, Observation { pace, command: @command(), disturbance: @disturbance(), noise })
  @sample_count = next_sample(@sample_count)
}

// The fastest observer speed in the user's range that keeps the jitter to what's allowed.
fn Controller.speed_in_noise(self) -> F64 {
  speed = speed_for_jitter(@order, @gauge.deviation(), @allowed_jitter) / @settings.sample_period
  speed.max_ignoring_nan(@settings.min_observer_speed).min_ignoring_nan(@settings.observer_speed)
}

// Moves the path on, and returns the command that's wanted before the limits.
fn Controller.steer(edit self, target: F64) -> F64 {
  pace = @response_pace
  spare = @actuator.spare(@disturbance())
  @approach.track(target, @observer.estimate, pace, @actuator)

  // The path keeps up with a process that's steered directly, so that it can take over again.
  if @approach.steer(@observer.estimate, pace, @actuator) is some(direct) {
    allowed = @governor.limit(direct, @observer.estimate, pace, @actuator)
    push = @slowing.ease(direct, allowed, fade: pace)
    @profile.restart(:steered(push), @observer.estimate, @actuator)
    return push - @disturbance()
  }

  if @approach.is_interruption { @profile.note_interruption() }
  @profile.advance(target, pace, spare, @governor.limits)
  @profile.rejoin_if_overrun(@observer.estimate, target, pace, spare)

  // The process is driven by the command as well as the disturbance, so both count as its push.
  var error = @observer.estimate.minus(@profile.path)
  error.terms[error.order] += @command()

  wanted = @profile.path.push() + feedback.correction(error, pace, spare)
  push = if @governor.limits.has_any() { @govern(wanted, target, pace) } else { wanted }
  push - @disturbance()
}

// Cuts back a push that would follow the path too fast, and keeps the path from misleading the
// process.
fn Controller.govern(edit self, wanted: F64, target: F64, pace: F64) -> F64 {
  estimate = @observer.estimate
  governed = @slowing.govern(wanted, @governor, @profile, target, estimate, pace, @actuator)
  is_astray = @approach.is_interruption
    and @profile.is_astray(estimate.terms[0], target, pace, @governor.limits)
  if governed.leads_path or is_astray {
    @profile.restart(:governed(governed.push), estimate, @actuator)
  }

  governed.push
}
