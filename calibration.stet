// Measures the resting pressure, and then each kind of breath that any layer needs. It moves on
// by itself, since the player has no hand free for a Next button.
must not panic

import ./baseline { Baseline }
import ./bindings { Bindings, Direction }
import ./effort { end_threshold }
import ./layers { BadLayers, find_fault }
import ./peaks { PeakFinder }
import ./profile { Force, Pressure, Profile, Strength, weakest_hard, weakest_soft }
import ./settings { Settings }
import ./spread { Spread }

const rest_time = 2s

// This much of the rest isn't measured, since the player may be mid-breath when it's asked for.
const settling_time = 500ms

const breaths_per_request = 3

// If the strongest of three breaths is more than this many times the middle one, the other two may
// be stray bumps.
const widest_ratio = 4

// Without this, a calibration whose rest was spoiled by a breath would wait forever, since no
// later breath would stand out from that much noise.
const patience = 15s

// The breath to ask the player for. If three are too unlike, `breaths_left` goes back up to 3.
pub data Request { direction: Direction, is_hard: Bool, breaths_left: Int }

pub type CalibrationProblem =
  | nothing_bound
  | bad_settings
  | no_breath(Direction)      // None stood out from the noise for 15 seconds.
  | hard_too_weak(Direction)  // The hard breaths weren't 1.5 times as strong as the soft ones.
  | bad_layers(BadLayers)

pub type Progress =
  | rest  // Ask the player not to sip or puff.
  | breathe(Request)
  | done(Profile)
  | failed(CalibrationProblem)  // Tell the player why, and begin a new calibration.

// The measuring of one kind of breath. It's the hard one if the profile has that direction's soft.
type Trial {
  profile: Profile,
  // This keeps the profile's resting pressure up to date.
  baseline: Baseline,
  direction: Direction,
  peaks: List<Force> = [],
  finder: PeakFinder = :starting,
  // How far the latest breath has fallen, on its way back to rest.
  tail: Pressure,
  waiting_since: Duration,
}

type Stage =
  | starting
  | resting(Duration, Spread?)  // The rest began at this time.
  | measuring(Trial)
  | done(Profile)
  | failed(CalibrationProblem)

pub type Calibration {
  pub readonly layers: List<Bindings>,
  pub readonly settings: Settings,
  stage: Stage,
  last_sample: Duration? = none,
}
  claim if @stage is not :failed(_) {
    @settings.is_valid()
      and find_fault(@layers) is none
      and any layer in @layers { layer != Bindings {} }
  }
  claim if @stage is :measuring(trial) { trial.is_sound() }
  claim if @stage is :done(profile) { profile.suits(@layers) }

// Whether all that it has measured, and the breath that it's measuring, stand out from the noise.
spec fn Trial.is_sound(self) -> Bool {
  least = 8 * @profile.noise
  @profile.is_clear()
    and (every peak in @peaks { peak >= least })
    and if @finder is :rising(_, peak) { peak >= least }
}

export fn Calibration.new(layers: [Bindings], settings: Settings) -> Calibration {
  claim result.layers == layers and result.settings == settings

  stage: Stage = if not settings.is_valid() {
    :failed(:bad_settings)
  } else if find_fault(layers) is some(fault) {
    :failed(:bad_layers(fault))
  } else if layers.all(layer => layer == Bindings {}) {
    :failed(:nothing_bound)
  } else {
    :starting
  }

  Calibration { layers, settings, stage }
}

// Takes the sample that was read at `now`, and returns what to show the player. Once that's `done`
// or `failed`, it stays so.
export fn Calibration.push(edit self, now: Duration, pressure: Pressure) -> Progress {
  claim @layers == old @layers and @settings == old @settings

  // That's all that `Decoder.new` asks for.
  claim if result is :done(profile) {
    @settings.is_valid() and find_fault(@layers) is none and profile.suits(@layers)
  }

  if @last_sample is some(previous) and not @settings.is_continuous(previous, now) {
    @resume(previous, now)
  }

  @last_sample = now

  match @stage {
    :starting => @stage = :resting(now, none)
    :resting(began, spread) => @stage = rest(began, spread, now, pressure, @layers)
    :measuring(trial) => @stage = measure(trial, now, pressure, @layers, @settings)
    :done(_) | :failed(_) => {}
  }

  match @stage {
    :starting | :resting(_, _) => :rest
    :measuring(trial) => :breathe(trial.request())
    :done(profile) => :done(profile)
    :failed(problem) => :failed(problem)
  }
}

// Drops the rest or the breath that a break in the samples cut into. The wait for a breath goes on
// from where it was at the `previous` sample.
fn Calibration.resume(edit self, previous: Duration, now: Duration) {
  match @stage {
    :resting(_, _) => @stage = :starting
    :measuring(trial) => {
      waited = previous - trial.waiting_since
      var resumed = Trial { ..trial, finder: :starting, waiting_since: now - waited }
      resumed.baseline.disturb()
      @stage = :measuring(resumed)
    }
    :starting | :done(_) | :failed(_) => {}
  }
}

fn rest(
  began: Duration,
  earlier: Spread?,
  now: Duration,
  pressure: Pressure,
  layers: [Bindings],
) -> Stage {
  if now - began < settling_time { return :resting(began, none) }
  var spread = earlier else Spread(pressure)
  spread.add(pressure)
  if now - began < rest_time { return :resting(began, spread) }

  // A sensor that seems perfectly steady can still flicker by one unit.
  noise = max(spread.radius(), 1)
  profile = Profile { resting: spread.middle(), noise, sip: none, puff: none }
  next_stage(profile, Baseline(profile.resting), layers, now, pressure)
}

fn next_stage(
  profile: Profile,
  baseline: Baseline,
  layers: [Bindings],
  now: Duration,
  pressure: Pressure,
) -> Stage {
  for direction in [Direction.puff, :sip] {
    if not profile.covers(direction, layers) {
      trial = Trial { profile, baseline, direction, tail: pressure, waiting_since: now }
      return :measuring(Trial { ..trial, finder: :waiting(trial.force(pressure)) })
    }
  }

  :done(profile)
}

fn measure(
  take trial: Trial,
  now: Duration,
  pressure: Pressure,
  layers: [Bindings],
  settings: Settings,
) -> Stage {
  if trial.finder.push(now, trial.force(pressure), weakest_soft(trial.profile.noise))
      is some(peak) {
    trial.peaks.push(peak)
    trial.waiting_since = now
  }

  trial.follow_drift(now, pressure, settings.drift_percent_per_second)

  if now - trial.waiting_since >= patience { return :failed(:no_breath(trial.direction)) }
  [first, second, third] = trial.peaks else return :measuring(trial)

  // One slip in three doesn't spoil the median.
  peak = max(min(first, second), min(max(first, second), third))
  if max(max(first, second), third) > widest_ratio * Int(peak) {
    return :measuring(Trial { ..trial, peaks: [] })
  }

  strength = match trial.profile.measured(trial.direction) {
    some(earlier) => Strength { ..earlier, hard: peak }
    none => Strength { soft: peak, hard: none }
  }

  if strength.hard is some(hard) and hard < weakest_hard(strength.soft) {
    return :failed(:hard_too_weak(trial.direction))
  }

  profile = trial.profile.with_strength(trial.direction, strength)
  next_stage(profile, trial.baseline, layers, now, pressure)
}

// Learns rest between breaths as a decoder does, since the sensor doesn't wait to start drifting.
fn Trial.follow_drift(edit self, now: Duration, pressure: Pressure, percent_per_second: u8) {
  // **A held breath isn't taken for rest.**
  claim if @finder is :rising(_, _) { @profile == old @profile }

  if @weakest_breath() is some(soft)
      and @finder is not :rising(_, _)
      and (Int(pressure) - @profile.resting).abs() < end_threshold(soft, @profile.noise)
      and not @is_still_falling(pressure) {
    @baseline.set_speed(soft, percent_per_second)
    @baseline.observe(now, pressure)
    @profile.resting = @baseline.pressure()
  } else {
    @baseline.disturb()
    @tail = pressure
  }
}

// Whether the latest breath's tail has come nearer to rest, by more than the noise. Drift leads
// away from rest instead.
fn Trial.is_still_falling(self, pressure: Pressure) -> Bool {
  @profile.resting < pressure < Int(@tail) - @profile.noise
    or Int(@tail) + @profile.noise < pressure < @profile.resting
}

// Returns the best guess so far at the weaker soft breath. There's none before this direction's
// first breath, since that may be far weaker than the other's.
fn Trial.weakest_breath(self) -> Force? {
  if @peaks.is_empty() and @profile.measured(@direction) is none { return none }
  [@profile.sip?.soft, @profile.puff?.soft, @peaks.min()].filter_map(force => force).min()
}

// Returns how far a pressure is from rest, or 0 if it's in the other direction.
fn Trial.force(self, pressure: Pressure) -> Force {
  offset = Int(pressure) - @profile.resting
  u32(max(if @direction == :puff { offset } else { -offset }, 0))
}

fn Trial.request(self) -> Request {
  Request {
    direction: @direction,
    is_hard: @profile.measured(@direction) is not none,
    breaths_left: breaths_per_request - @peaks.size,
  }
}
