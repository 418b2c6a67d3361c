// Watches the estimate of the disturbance, and logs its sudden changes.
//
// When the estimate leaves its recent level, the watch waits for the observer to settle, and logs
// a change if the estimate is then far enough from where it was. Its times are in the observer's
// time constants, so they stretch when noise slows the observer. noise_floor.stet says how far is
// enough under noise.

import ./chain { Order, next_sample }
import ./noise_floor { Bars, NoiseFloor, NoiseSample, least_onset }
import ./observer { Gains, Observer, settling_time }

// A change is suspected once this share of the threshold has shown.
const onset_share = 0.25

// A change that's still moving or in doubt after this many settling times is judged as it stands.
// It's logged if it's sure, or if it has outlasted the jitter that came with it.
const patience = 4.0

// `start` is the sample at which a change was first noticed, and `end` is the one by which the
// estimate had settled. `before` and `after` are the disturbance, in the command's units.
pub data LoadChange { start: Int, end: Int, before: F64, after: F64 }

// The two pushes on the process, each seen with the observer's lag, and the jitter that noise
// causes.
data Level { disturbance: F64, command: F64, jitter: F64 = 0.0 }

// `recent` trails the level, so that a slow drift never gets far from it. By the time that a change
// is noticed, it has absorbed some of it, so changes are measured from `earlier`, which trails it.
data History { recent: Level, earlier: Level }

// A change that may be under way. `jitter` is the most that there has been since it started.
// `lately` trails the level by one time constant, so it shows whether that's still moving.
data Suspect { start: Int, before: Level, lately: Level, jitter: F64, age: F64 = 0.0 }

// While it's starting, the observer is finding a load that was there all along.
type Phase = starting(F64) | steady | settling(Suspect)

pub type LoadWatch {
  pub readonly changes: List<LoadChange> = [],
  pub readonly sample_count: Int = 0,
  order: Order,
  threshold: F64,

  // The input's real strength may be this many times larger or smaller than the user's guess.
  tolerance: F64,
  phase: Phase,
  history: History,
  floor: NoiseFloor,

  // An observer of a process that never moves. It concludes that a disturbance is canceling each
  // command, so it shows the commands with just the lag that the real observer has.
  echo: Observer,
}
  claim 0 <= @earliest_start() <= @sample_count
  claim if @phase is :settling(suspect) { suspect.start < @sample_count }
  claim every change in @changes { 0 <= change.start <= change.end < @earliest_start() }
  claim are_apart(@changes)

// No change that's still to be logged can start before this sample.
pub spec fn LoadWatch.earliest_start(self) -> Int {
  if @phase is :settling(suspect) { suspect.start } else { @sample_count }
}

// Whether each change ends before any later one starts.
pub spec fn are_apart(changes: [LoadChange]) -> Bool {
  every later in 0..changes.size {
    every earlier in 0..later { changes[earlier].end < changes[later].start }
  }
}

pub fn LoadWatch.new(order: Order, disturbance: F64, threshold: F64, tolerance: F64) -> LoadWatch {
  LoadWatch {
    order,
    threshold,
    tolerance,
    phase: :starting(2.0 * settling_time(order)),
    history: History(Level { disturbance, command: -disturbance }),
    floor: NoiseFloor(),
    echo: Observer(order, disturbance),
  }
}

// Forgets all but the log and the count of samples.
pub fn LoadWatch.start_over(edit self, disturbance: F64) {
  fresh = LoadWatch(@order, disturbance, @threshold, @tolerance)
  @phase = fresh.phase
  @history = fresh.history
  @floor = fresh.floor
  @echo = fresh.echo
}

// What the observer was given in one sample, and what it made of it.
pub data Observation { pace: F64, command: F64, disturbance: F64, noise: NoiseSample }

pub fn LoadWatch.watch(edit self, gains: Gains, seen: Observation) {
  @echo.observe(gains, seen.command, reading: 0.0)
  history_share = seen.pace / F64(@order + 1)
  jitter = @floor.follow(seen.noise, history_share)
  level = Level { disturbance: seen.disturbance, command: -@echo.disturbance(), jitter }
  sample = @sample_count
  @sample_count = next_sample(sample)

  match @phase {
    :starting(time_left) => {
      @phase = if time_left > seen.pace { :starting(time_left - seen.pace) } else { :steady }
      @history = History(level)
    }
    :steady => {
      onset = max(onset_share * @threshold, least_onset(jitter))
      if load_shift(@history.recent, level, @tolerance).least >= onset {
        @phase =
          :settling(Suspect { start: sample, before: @history.earlier, lately: level, jitter })
      }

      @history.follow(level, history_share)
    }
    :settling(suspect) => {
      bars = @floor.bars(@threshold, suspect.before.jitter, most_jitter: suspect.jitter)
      match suspect.verdict(level, bars, @order, @tolerance) {
        :too_early => {
          @phase = :settling(suspect.aged(seen, level))
          return
        }
        :changed => {
          @changes.push(suspect.ended(sample, level))
          @floor.note_change(suspect.before.jitter, seen.noise)
        }
        :unchanged => {}
      }

      @phase = :steady
      @history = History(Level { ..level, jitter: @floor.believed_jitter(seen.noise) })
    }
  }
}

pub fn LoadWatch.take_changes(edit self) -> List<LoadChange> { replace(edit @changes, []) }

type Verdict = too_early | changed | unchanged

fn Suspect.verdict(self, level: Level, bars: Bars, order: Order, tolerance: F64) -> Verdict {
  if @age < settling_time(order) { return :too_early }
  shift = load_shift(@before, level, tolerance)
  is_sure = shift.least >= bars.sure

  // A verdict in the middle of a later step would cut it in two, and each part could be too small
  // to log. So it waits while the load may be moving fast enough to make a change in a settling
  // time. A sure change doesn't wait for motion that the command could explain, or it would often
  // merge with the next. If the command is still, the two speeds are the same.
  motion = load_shift(@lately, level, tolerance)
  speed = if is_sure { tolerance * tolerance * motion.least } else { motion.most }
  is_moving = speed * settling_time(order) >= bars.sure

  // The doubt shrinks as the command comes to balance the load, and unrest that the change caused
  // dies away, so it's worth waiting a while.
  is_in_doubt = not is_sure and shift.most >= bars.possible
  if (is_moving or is_in_doubt) and @age < patience * settling_time(order) { return :too_early }
  if is_sure or shift.least >= bars.outlasting { :changed } else { :unchanged }
}

fn Suspect.aged(self, seen: Observation, level: Level) -> Suspect {
  var lately = @lately
  lately.move_toward(level, seen.pace)
  Suspect { ..self, lately, jitter: max(@jitter, level.jitter), age: @age + seen.pace }
}

fn Suspect.ended(self, end: Int, level: Level) -> LoadChange {
  LoadChange { start: @start, end, before: @before.disturbance, after: level.disturbance }
}

fn History.new(level: Level) -> History { History { recent: level, earlier: level } }

fn History.follow(edit self, level: Level, share: F64) {
  @earlier.move_toward(@recent, share)
  @recent.move_toward(level, share)
}

fn Level.move_toward(edit self, other: Level, share: F64) {
  @disturbance += share * (other.disturbance - @disturbance)
  @command += share * (other.command - @command)
  @jitter += share * (other.jitter - @jitter)
}

data Shift { least: F64, most: F64 }

// How far the load can have moved between two levels. A wrong strength makes part of every
// command show up in the disturbance, and that part mustn't be logged. If the input is really r
// times as strong as was guessed, then disturbance + command = r * (load + command).
fn load_shift(from: Level, to: Level, tolerance: F64) -> Shift {
  command = to.command - from.command
  net = to.disturbance - from.disturbance + command
  if_strong = net / tolerance - command
  if_weak = net * tolerance - command
  may_be_zero = (if_strong > 0.0) != (if_weak > 0.0)
  Shift {
    least: if may_be_zero { 0.0 } else { min(if_strong.abs(), if_weak.abs()) },
    most: max(if_strong.abs(), if_weak.abs()),
  }
}
