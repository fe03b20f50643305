// Measures the resting pressure, and then each kind of breath that any layer needs. It moves on
// by itself, since the player has no hand free for a Next button.
must not panic

import ./baseline { Baseline }
import ./bindings { Bindings, Direction }
import ./effort { end_threshold }
import ./layers { BadLayers, find_fault }
import ./peaks { PeakFinder }
import ./profile { Force, Pressure, Profile, Strength, weakest_hard, weakest_soft }
import ./settings { Settings }
import ./spread { Spread }

const rest_time = 2s

// This much of the rest isn't measured, since the player may be mid-breath when it's asked for.
const settling_time = 500ms

const breaths_per_request = 3

// If the strongest of three breaths is more than this many times the middle one, the other two may
// be stray bumps.
const widest_ratio = 4

// Without this, a calibration whose rest was spoiled by a breath would wait forever, since no
// later breath would stand out from that much noise.
const patience = 15s

// The breath to ask the player for. If three are too unlike, `breaths_left` goes back up to 3.
pub data Request { direction: Direction, is_hard: Bool, breaths_left: Int }

pub type CalibrationProblem =
  | nothing_bound
  | bad_settings
  | no_breath(Direction)      // None stood out from the noise for 15 seconds.
  | hard_too_weak(Direction)  // The hard breaths weren't 1.5 times as strong as the soft ones.
  | bad_layers(BadLayers)

pub type Progress =
  | rest  // Ask the player not to sip or puff.
  | breathe(Request)
  | done(Profile)
  | failed(CalibrationProblem)  // Tell the player why, and begin a new calibration.

// What has been found out so far. The resting pressure is a baseline, since it goes on drifting.
type Findings { baseline: Baseline, noise: Force, sip: Strength? = none, puff: Strength? = none }

fn Findings.profile(self) -> Profile {
  Profile { resting: @baseline.pressure(), noise: @noise, sip: @sip, puff: @puff }
}

fn Findings.with_strength(self, direction: Direction, strength: Strength) -> Findings {
  match direction {
    :sip => Findings { ..self, sip: strength }
    :puff => Findings { ..self, puff: strength }
  }
}

// Returns how far a pressure is from rest, or 0 if it's in the other direction.
fn Findings.force(self, direction: Direction, pressure: Pressure) -> Force {
  offset = Int(pressure) - @baseline.pressure()
  u32(max(if direction == :puff { offset } else { -offset }, 0))
}

// The measuring of one kind of breath. It's the hard one if that direction's soft has been found.
type Trial {
  findings: Findings,
  direction: Direction,
  peaks: List<Force> = [],
  finder: PeakFinder,
  // The latest reading that wasn't learned as rest, for any reason. At first, it's the one at which
  // the trial began.
  last_unlearned: Pressure,
  waiting_since: Duration,
}

type Stage =
  | starting
  | resting(Duration, Spread?)  // The rest began at this time.
  | measuring(Trial)
  | done(Profile)
  | failed(CalibrationProblem)

pub type Calibration {
  pub readonly layers: List<Bindings>,
  pub readonly settings: Settings,
  stage: Stage,
  last_sample: Duration? = none,
}
  claim if @stage is not :failed(_) {
    @settings.is_valid()
      and find_fault(@layers) is none
      and any layer in @layers { layer != Bindings {} }
  }
  claim if @stage is :measuring(trial) { trial.is_sound() }
  claim if @stage is :done(profile) { profile.suits(@layers) }

// Whether all that it has measured, and the breath that it's measuring, stand out from the noise.
spec fn Trial.is_sound(self) -> Bool {
  least = 8 * @findings.noise
  @findings.profile().is_clear()
    and (every peak in @peaks { peak >= least })
    and if @finder is :rising(_, peak) { peak >= least }
}

export fn Calibration.new(layers: [Bindings], settings: Settings) -> Calibration {
  claim result.layers == layers and result.settings == settings

  stage: Stage = if not settings.is_valid() {
    :failed(:bad_settings)
  } else if find_fault(layers) is some(fault) {
    :failed(:bad_layers(fault))
  } else if layers.all(layer => layer == Bindings {}) {
    :failed(:nothing_bound)
  } else {
    :starting
  }

  Calibration { layers, settings, stage }
}

// Takes the sample that was read at `now`, and returns what to show the player. Once that's `done`
// or `failed`, it stays so.
export fn Calibration.push(edit self, now: Duration, pressure: Pressure) -> Progress {
  claim @layers == old @layers and @settings == old @settings

  // That's all that `Decoder.new` asks for.
  claim if result is :done(profile) {
    @settings.is_valid() and find_fault(@layers) is none and profile.suits(@layers)
  }

  if @last_sample is some(previous) and not @settings.is_continuous(previous, now) {
    @resume(previous, now)
  }

  @last_sample = now

  match edit @stage {
    :starting => @stage = :resting(now, none)
    :resting(began, spread) => @stage = rest(began, spread, now, pressure, @layers)
    :measuring(trial) => if measure(edit trial, now, pressure, @layers, @settings) is some(next) {
      @stage = next
    }
    :done(_) | :failed(_) => {}
  }

  match @stage {
    :starting | :resting(_, _) => :rest
    :measuring(trial) => :breathe(trial.request())
    :done(profile) => :done(profile)
    :failed(problem) => :failed(problem)
  }
}

// Drops the rest or the breath that a break in the samples cut into. The wait for a breath goes on
// from where it was at the `previous` sample.
fn Calibration.resume(edit self, previous: Duration, now: Duration) {
  match @stage {
    :resting(_, _) => @stage = :starting
    :measuring(trial) => {
      waited = previous - trial.waiting_since
      var resumed = Trial { ..trial, finder: :starting, waiting_since: now - waited }
      resumed.findings.baseline.disturb()
      @stage = :measuring(resumed)
    }
    :starting | :done(_) | :failed(_) => {}
  }
}

fn rest(
  began: Duration,
  earlier: Spread?,
  now: Duration,
  pressure: Pressure,
  layers: [Bindings],
) -> Stage {
  if now - began < settling_time { return :resting(began, none) }
  var spread = earlier else Spread(pressure)
  spread.add(pressure)
  if now - began < rest_time { return :resting(began, spread) }

  // A sensor that seems perfectly steady can still flicker by one unit.
  noise = max(spread.radius(), 1)
  next_stage(Findings { baseline: Baseline(spread.middle()), noise }, layers, now, pressure)
}

// Moves on to the next breath that any layer needs, given the sample that ended the stage before.
fn next_stage(findings: Findings, layers: [Bindings], now: Duration, pressure: Pressure) -> Stage {
  profile = findings.profile()
  for direction in [Direction.puff, :sip] {
    if not profile.covers(direction, layers) {
      return :measuring(Trial(findings, direction, now, pressure))
    }
  }

  :done(profile)
}

fn Trial.new(findings: Findings, direction: Direction, now: Duration, pressure: Pressure) -> Trial {
  // This sample is the first trough, so that a breath that begins at the very next one counts.
  finder = PeakFinder.waiting(findings.force(direction, pressure))
  Trial { findings, direction, finder, last_unlearned: pressure, waiting_since: now }
}

// Gives a trial its next sample. Returns the stage that follows, or none if the trial goes on.
fn measure(
  edit trial: Trial,
  now: Duration,
  pressure: Pressure,
  layers: [Bindings],
  settings: Settings,
) -> Stage? {
  trial.count_breath(now, pressure)
  trial.follow_drift(now, pressure, settings.drift_percent_per_second)
  if trial.is_out_of_patience(now) { return :failed(:no_breath(trial.direction)) }
  if trial.peaks.size < breaths_per_request { return none }
  conclude(trial, layers, now, pressure)
}

// Returns what follows a trial that has all of its breaths. If they're too unlike, it asks again.
fn conclude(trial: Trial, layers: [Bindings], now: Duration, pressure: Pressure) -> Stage {
  peak = typical_peak(trial.peaks) else return :measuring(Trial { ..trial, peaks: [] })
  strength = trial.strength_with(peak) else return :failed(:hard_too_weak(trial.direction))
  next_stage(trial.findings.with_strength(trial.direction, strength), layers, now, pressure)
}

// Returns the median, which one slip doesn't spoil, or none unless there are three alike enough.
fn typical_peak(peaks: [Force]) -> Force? {
  [first, second, third] = peaks else return none
  median = max(min(first, second), min(max(first, second), third))
  strongest = max(max(first, second), third)
  if strongest > widest_ratio * Int(median) { none } else { median }
}

// Returns its direction's strength, with this peak as the breath that it measured. That's none if
// it's a hard breath, and too like the soft one.
fn Trial.strength_with(self, peak: Force) -> Strength? {
  soft = @known_soft() else return Strength { soft: peak, hard: none }
  if peak < weakest_hard(soft) { none } else { Strength { soft, hard: peak } }
}

// Returns its direction's soft breath, or none if that's the one that it's measuring.
fn Trial.known_soft(self) -> Force? { @findings.profile().measured(@direction)?.soft }

// Counts a breath if this sample ends one, and then begins the wait for the next.
fn Trial.count_breath(edit self, now: Duration, pressure: Pressure) {
  force = @findings.force(@direction, pressure)
  peak = @finder.push(now, force, weakest_soft(@findings.noise)) else return
  @peaks.push(peak)
  @waiting_since = now
}

fn Trial.is_out_of_patience(self, now: Duration) -> Bool { now - @waiting_since >= patience }

// Learns rest between breaths as a decoder does, since the sensor doesn't wait to start drifting.
fn Trial.follow_drift(edit self, now: Duration, pressure: Pressure, percent_per_second: u8) {
  // **A held breath isn't taken for rest.**
  claim if @finder is :rising(_, _) { @findings.profile() == (old @findings).profile() }

  offset = Int(pressure) - @findings.baseline.pressure()
  if @weakest_breath() is some(soft)
      and @finder is not :rising(_, _)
      and offset.abs() < end_threshold(soft, @findings.noise)
      and not @is_still_falling(pressure) {
    @findings.baseline.set_speed(soft, percent_per_second)
    @findings.baseline.observe(now, pressure)
  } else {
    @findings.baseline.disturb()
    @last_unlearned = pressure
  }
}

// Whether a reading is between rest and the last one that wasn't learned, and more than the noise
// from that. A breath's tail falls toward rest like this, while drift leads away from it.
fn Trial.is_still_falling(self, pressure: Pressure) -> Bool {
  resting = @findings.baseline.pressure()
  resting < pressure < Int(@last_unlearned) - @findings.noise
    or Int(@last_unlearned) + @findings.noise < pressure < resting
}

// Returns the best guess so far at the weaker soft breath. There's none before this direction's
// first breath, since that may be far weaker than the other's.
fn Trial.weakest_breath(self) -> Force? {
  if @peaks.is_empty() and @known_soft() is none { return none }
  [@findings.sip?.soft, @findings.puff?.soft, @peaks.min()].filter_map(force => force).min()
}

fn Trial.request(self) -> Request {
  Request {
    direction: @direction,
    is_hard: @known_soft() is not none,
    breaths_left: breaths_per_request - @peaks.size,
  }
}
