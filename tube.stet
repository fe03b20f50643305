// Finds the breaths in a stream of pressures.
must not panic

import ./baseline { Baseline }
import ./bindings { Direction }
import ./effort { Effort, Thresholds }
import ./gestures { Airflow }
import ./profile { Force, Pressure, Profile }
import ./settings { Settings }

pub type State =
  | unsettled  // The tube hasn't been seen at rest since the samples began.
  | between_breaths
  | breathing(Direction, Force)  // This has the breath's peak so far.

pub type Tube {
  pub readonly baseline: Baseline,
  pub readonly sip: Effort,
  pub readonly puff: Effort,
  pub readonly state: State = :unsettled,
  // When the current breath, or the current wait for rest, had its first sample.
  pub readonly began: Duration? = none,
}
  claim if @state is :breathing(_, _) { @began is not none }
  claim if @state is :between_breaths { @began is none }

// Whether its limits are those of this player. A direction that wasn't measured goes by the other.
pub spec fn Tube.is_made_from(self, profile: Profile, settings: Settings) -> Bool {
  (profile.sip else profile.puff) == @sip.limits.strength
    and (profile.puff else profile.sip) == @puff.limits.strength
    and @sip.limits.noise == @puff.limits.noise == profile.noise
    and @sip.limits.floor_percent == @puff.limits.floor_percent == settings.ease_floor_percent
    and 0 <= @allowed_step(settings) - @baseline.max_step <= step_rounding
}

// How far the settings let the resting pressure move in 150 ms, in 1024ths of the sensor's unit.
pub spec fn Tube.allowed_step(self, settings: Settings) -> Int {
  weaker = min(@sip.limits.strength.soft, @puff.limits.strength.soft)
  weaker * settings.drift_percent_per_second * 1024 * 150 / (100 * 1000)
}

// How far the baseline's real step can fall short of `allowed_step`. That rounds down once, and
// `Baseline.set_speed` does so twice: for the speed in each second, and then for the step.
pub const step_rounding = 1

// Returns none if the profile is unusable.
pub fn Tube.from_profile(profile: Profile, settings: Settings) -> Tube? {
  proved require settings.is_valid()

  sip = try profile.strength(:sip)
  puff = try profile.strength(:puff)
  var baseline = Baseline(profile.resting)
  baseline.set_speed(min(sip.soft, puff.soft), settings.drift_percent_per_second)
  Tube {
    baseline,
    sip: Effort(sip, profile.noise, settings.ease_floor_percent),
    puff: Effort(puff, profile.noise, settings.ease_floor_percent),
  }
}

pub fn Tube.effort(self, direction: Direction) -> Effort {
  match direction {
    :sip => @sip
    :puff => @puff
  }
}

pub fn Tube.thresholds(self, direction: Direction) -> Thresholds { @effort(direction).thresholds() }

// Takes the next sample, and returns the breath that it's part of.
pub fn Tube.read(edit self, now: Duration, pressure: Pressure) -> Airflow? {
  claim @began is none or @began == now or @began == old @began

  offset = Int(pressure) - @baseline.pressure()
  direction: Direction = if offset < 0 { :sip } else { :puff }
  force = u32(offset.abs())
  thresholds = @thresholds(direction)
  is_quiet = force < thresholds.end

  // Anything further off may be a faint breath. If that were learned, the real rest could be far
  // enough the other way to keep a breath going, so both directions' thresholds count.
  is_near_rest = force < min(@thresholds(:sip).end, @thresholds(:puff).end)

  match @state {
    // The start of this breath wasn't seen, so it could be the tail of a hard one.
    :unsettled => if is_quiet {
      @state = :between_breaths
      @began = none
    } else if @began is none {
      @began = now
    }
    :breathing(current, peak) => if is_quiet or current != direction {
      @end_breath(current, peak)
    } else {
      @state = :breathing(current, max(peak, force))
    }
    :between_breaths => {}
  }

  if is_near_rest { @baseline.observe(now, pressure) } else { @baseline.disturb() }

  if @state is :between_breaths and force >= thresholds.begin {
    @state = :breathing(direction, force)
    @began = now
  }

  if @state is not :breathing(_, _) { return none }
  Airflow { direction, is_hard: thresholds.hard is some(hard) and force >= hard }
}

// Thresholds only move here, so that they're steady during a breath.
fn Tube.end_breath(edit self, direction: Direction, peak: Force) {
  match direction {
    :sip => @sip.adapt(peak)
    :puff => @puff.adapt(peak)
  }

  @state = :between_breaths
  @began = none
}

// Forgets the breath in progress, and finds no other until the tube has been at rest.
pub fn Tube.unsettle(edit self) {
  @state = :unsettled
  @began = none
  @baseline.disturb()
}
