// Turns a mouth tube's pressure samples into game button presses. The caller keeps the sensor, the
// clock and the virtual controller. A time is a Duration since any fixed start, such as boot.
pub module

// A crash could leave a button down, and the player can't reach over to restart anything.
must not panic

part buttons, terms

// These state the rules that take several samples.
part conditions, playing, proved_faint, proved_gestures, proved_lost, proved_rest, proved_setup

import ./baseline { distance }
import ./bindings
import ./calibration
import ./effort
import ./gestures { Decisions, Recognizer }
import ./layers { find_fault }
import ./pad { Pad }
import ./profile
import ./settings
import ./tube { Tube, step_rounding }

pub type Action = pad.Action
pub type Actions = bindings.Actions
pub type BadLayers = layers.BadLayers
pub type Bindings = bindings.Bindings
pub type Button = pad.Button
pub type Calibration = calibration.Calibration
pub type CalibrationProblem = calibration.CalibrationProblem
pub type Direction = bindings.Direction
pub type Event = pad.Event
pub type GestureAction = bindings.GestureAction
pub type Layer = bindings.Layer
pub type Pressure = profile.Pressure
pub type Profile = profile.Profile
pub type Progress = calibration.Progress
pub type Request = calibration.Request
pub type Settings = settings.Settings
pub type Strength = profile.Strength
pub type Thresholds = effort.Thresholds

pub type BadSetup =
  | bad_settings
  | bad_profile
  | not_calibrated(Direction)  // A gesture is bound that needs a breath that wasn't measured.
  | bad_layers(BadLayers)

// What a decoder was made from.
data Setup { profile: Profile, layers: List<Bindings>, settings: Settings }

pub type Decoder {
  given: ProofOnly<Setup>,
  tube: Tube,
  recognizer: Recognizer,
  pad: Pad,
  // When the latest sample was taken, or none if there's been none since everything was released.
  last_sample: Duration? = none,
}
  // **No button sticks.** There's always a deadline while one is down.
  claim if @last_sample is none {
    every button: Button { not @pad.down.has(button) }
  }
  // A button that a breath has pressed is down for as long as that breath lasts.
  claim if @recognizer.phase is :decided(direction, :press(button)) {
    @tube.state is :breathing(current, _) and current == direction and @pad.down.has(button)
  }
  // **I'm never trapped.** Whatever is latched, some layer has a gesture that lets it up.
  claim every button: Button {
    if @pad.is_latched(button) {
      any layer in @recognizer.layers { layer.has(:latch(button)) }
    }
  }
  // The recognizer is following a breath just when the tube has one, and waits for no double after
  // a loss of samples.
  claim match @tube.state {
    :breathing(current, _) => @recognizer.phase is :undecided(direction, _) | :decided(direction, _)
      and direction == current
    :between_breaths => @recognizer.phase is :idle | :between(_, _)
    :unsettled => @recognizer.phase is :idle
  }
  // Nothing that's waiting to be learned as rest outlasts a loss of samples.
  claim if @tube.baseline.block_start() is some(began) {
    @last_sample is some(latest) and began <= latest
  }
  // Nor does the timing of a breath or of a wait for rest.
  claim if @tube.began is some(began) { @last_sample is some(latest) and began <= latest }
  claim if @last_sample is none { @tube.state is :unsettled }
  claim @recognizer.settings.is_valid()
  // The player's choices and limits stay what they were given as.
  claim @recognizer.layers == @given.layers and @recognizer.settings == @given.settings
  claim @tube.is_made_from(@given.profile, @given.settings)

export fn Decoder.new(profile: Profile, layers: [Bindings], settings: Settings) -> Decoder
    fails BadSetup {
  claim succeeds == (settings.is_valid() and find_fault(layers) is none and profile.suits(layers))
  claim if succeeds { result.given == Setup { profile, layers, settings } }
  claim if succeeds { result.pad.history == [] and result.layer() == 0 }

  if not settings.is_valid() { fail :bad_settings }
  if find_fault(layers) is some(fault) { fail :bad_layers(fault) }
  tube = Tube.from_profile(profile, settings) else fail :bad_profile
  for direction in Direction.all {
    if not profile.covers(direction, layers) { fail :not_calibrated(direction) }
  }

  Decoder {
    given: proof_only(Setup { profile, layers, settings }),
    tube,
    recognizer: Recognizer(layers, settings),
    pad: Pad(),
  }
}

// Takes the sample that was read at `now`, and returns the events to send, in order. If it comes
// after the deadline or before the previous sample, it first does what `release_all` does.
export fn Decoder.push(edit self, now: Duration, pressure: Pressure) -> List<Event> {
  claim @given == old @given
  claim @pad.history == old @pad.history + result
  claim @deadline() == now + @recognizer.settings.signal_timeout

  // **No button sticks.** One that no breath or latch holds is only down until its shortest press
  // is over.
  claim every button, press in @pad.down {
    if result.has(Event { action: :press, button }) {
      press.until == now + @recognizer.settings.min_press
    } else {
      (old @pad.down).get(button)?.until == press.until
        and (now < press.until or press.is_latched or @recognizer.held_button() == button)
    }
  }

  // And no breath holds one once the pressure is back near rest.
  claim if (old self).force(:puff, pressure) < (old self).thresholds(:puff).end
      and (old self).force(:sip, pressure) < (old self).thresholds(:sip).end {
    @recognizer.held_button() is none and @tube.state is :between_breaths
  }

  // While samples come in time, no button comes up early. One that a breath holds is left alone
  // until that breath ends, and any other until its shortest press is over or it's pressed again.
  spec is_in_time = (old self).is_in_time(now)

  claim if is_in_time
      and (old self).recognizer.phase is :decided(direction, :press(button))
      and (old self).force(direction, pressure) >= (old self).thresholds(direction).end {
    @recognizer.phase == old @recognizer.phase and every event in result { event.button != button }
  }

  claim if is_in_time {
    every button, press in old @pad.down {
      if now < press.until { @pad.down.has(button) }
    }
  }

  // That goes for a latch that this sample both begins and ends, too.
  claim every event in result {
    if event.action == :press and now < now + @recognizer.settings.min_press {
      @pad.down.has(event.button)
    }
  }

  // **A held breath isn't taken for rest.** A sample teaches nothing, now or later, unless it's
  // nearer to the resting pressure than both end thresholds, whichever side it's on.
  spec resting = old @resting_pressure()

  claim every direction: Direction {
    if (Int(pressure) - resting).abs() >= (old self).thresholds(direction).end {
      @resting_pressure() == resting and @tube.baseline.block_start() is none
    }
  }

  claim if @tube.state is :breathing(_, _) or @recognizer.held_button() is not none {
    @resting_pressure() == resting
  }

  // The rules in the proved_*.stet files build on this.
  spec is_lost = old @last_sample is not none and not is_in_time
  spec outcome = (old self).outcome(now, pressure, is_lost)

  claim outcome.describes(self)

  // Only the sample's actions press a button. Only they, or a loss of samples, change a latch.
  spec before = if is_lost { Pad() } else { old @pad }

  claim pad.pressed(result) == all_presses_of(outcome.decisions, before)
  claim every button: Button {
    @is_latched(button) == is_latched_after(outcome.decisions, button, before)
  }

  // A sample only changes the layer by a switch.
  claim @layer()
    == layer_after(outcome.decisions.current, layer_after(outcome.decisions.ended, old @layer()))

  var events = List<Event>()
  if @last_sample is some(previous) and not @recognizer.settings.is_continuous(previous, now) {
    events = @release_all()
  }

  @last_sample = now
  decisions = @recognizer.step(now, @tube.read(now, pressure))
  prove decisions == outcome.decisions
    and @tube == outcome.tube
    and @recognizer == outcome.recognizer
  prove every button: Button { @pad.is_latched(button) == before.is_latched(button) }

  until = now + @recognizer.settings.min_press
  events.append(update_buttons(edit @pad, decisions, @recognizer.held_button(), now, until))
  events
}

// Returns when to call `tick` if no sample has come by then, or none if there's no need to.
export fn Decoder.deadline(self) -> Duration? {
  claim if result is none {
    every button: Button { not pad.leaves_down(@pad.history, button) }
  }

  (try @last_sample) + @recognizer.settings.signal_timeout
}

// Call this when no sample has come. From the deadline on, it does what `release_all` does, and
// before then it does nothing, so you can also call it on a timer.
export fn Decoder.tick(edit self, now: Duration) -> List<Event> {
  claim @given == old @given
  claim @pad.history == old @pad.history + result
  claim every event in result { event.action == :release }
  claim @resting_pressure() == (old self).resting_pressure() and @layer() == old @layer()
  claim if (old self).deadline() is some(deadline) and now >= deadline { @deadline() is none }
  claim if old @last_sample is some(previous) and is_early(now, previous, @recognizer.settings) {
    identical(self, old self)
  }

  claim @deadline() is none or (result.is_empty() and @deadline() == old @deadline())

  previous = @last_sample else return []
  timeout = @recognizer.settings.signal_timeout

  // A time that's long before the sample means that the clock was set back, and that the deadline
  // may never come.
  if previous - timeout < now < previous + timeout { [] } else { @release_all() }
}

// Releases every button, latched or not, and drops any gesture that's undecided. Call it before you
// free the decoder. If you push more samples, they do nothing until the tube has been at rest.
export fn Decoder.release_all(edit self) -> List<Event> {
  claim @given == old @given
  claim @pad.history == old @pad.history + result
  claim every event in result { event.action == :release }
  claim @resting_pressure() == (old self).resting_pressure() and @layer() == old @layer()
  claim @deadline() is none

  @tube.unsettle()
  @recognizer.cancel()
  @last_sample = none
  @pad.release_all()
}

// Puts the player in this layer at once, or returns false and changes nothing if there's no such
// layer. It presses and releases nothing. A gesture that's under way is still read by the layer in
// which it began. Choosing the layer that the player is in changes nothing.
export fn Decoder.choose_layer(edit self, layer: Layer) -> Bool {
  claim result == (layer < @given.layers.size)
  claim if result { @layer() == layer }
  claim if not result or layer == old @layer() { identical(self, old self) }

  // Every button, latch and breath is as it was, and so are rest, easing and the deadline.
  claim identical(self, Decoder { ..old self, recognizer: @recognizer })
  claim @recognizer.is_like(old @recognizer)

  @recognizer.choose_layer(layer)
}

// Returns the layer that the player is in. Only a switch or `choose_layer` changes it, and a loss
// of samples doesn't.
export fn Decoder.layer(self) -> Layer { @recognizer.layer }

// Whether a latch is keeping this button down. One whose latch has just ended may still be down,
// until its shortest press is over.
export fn Decoder.is_latched(self, button: Button) -> Bool {
  claim if result {
    pad.leaves_down(@pad.history, button) and @deadline() is not none
  }

  @pad.is_latched(button)
}

// Whether breaths are being ignored because the tube hasn't been at rest since the samples began,
// or since everything was released.
export fn Decoder.is_waiting_for_rest(self) -> Bool { @tube.state is :unsettled }

// Whether one breath, or one wait for rest, has lasted for `lost_rest_time` by the latest sample.
// It may be a real hold, so the decoder does nothing about it. If the sensor has moved, the only
// way out is to call `release_all` and calibrate again.
export fn Decoder.may_have_lost_rest(self) -> Bool {
  claim if @tube.state is :between_breaths or @deadline() is none { not result }

  @recognizer.settings.lost_rest_time is some(limit)
    and @tube.began is some(began)
    and @last_sample is some(latest)
    and latest - began >= limit
}

// Returns the current estimate of what the sensor reads when nobody is breathing into it.
export fn Decoder.resting_pressure(self) -> Pressure { @tube.baseline.pressure() }

// Returns the thresholds as they are now, after any easing.
export fn Decoder.thresholds(self, direction: Direction) -> Thresholds {
  // **Easing stays within its limits,** which are those of the profile that the caller gave.
  spec measured = if direction == :sip { @given.profile.sip } else { @given.profile.puff }
  spec floor = @given.settings.ease_floor_percent
  spec noise = @given.profile.noise

  claim 2 * noise + 1 < result.end < result.begin
  claim if measured is some(strength) {
    begin = max(strength.soft / 2, 4 * noise + 2)
    end = max(strength.soft / 4, 2 * noise + 2)
    begin * floor / 100 <= result.begin <= begin and end * floor / 100 <= result.end <= end
  }

  claim if measured is some(strength) and strength.hard is some(hard) {
    halfway = (strength.soft + hard) / 2
    result.hard is some(threshold)
      and halfway * floor / 100 <= threshold <= halfway
      and strength.soft < threshold
  }

  @tube.thresholds(direction)
}
