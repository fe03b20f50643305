// Plays samples, ticks and choices through the real decoder for the rules in the proved*.stet
// files, and has the words that those share.
part of sippuff

// A sample, with the times of any ticks since the one before, and any layers that the caller
// chooses after it.
data Sample {
  at: Duration,
  pressure: Pressure,
  ticks: List<Duration> = [],
  choices: List<Layer> = [],
}

// Makes the sample's calls, and returns the actions that they do, in order. `push` claims that
// those account for every press, latch and switch.
fn Decoder.play(edit self, sample: Sample) -> List<GestureAction> {
  spec is_lost =
    old @last_sample is some(previous) and not sample.follows(previous, old @recognizer.settings)
  spec outcome = (old self).outcome(sample.at, sample.pressure, is_lost)

  claim @given == old @given and @last_sample == sample.at
  claim @tube == outcome.tube and @recognizer.is_like(outcome.recognizer)
  claim if sample.choices.is_empty() { outcome.describes(self) }
  claim result == outcome.actions()

  @tick_at(sample.ticks)
  is_broken =
    @last_sample is some(latest) and not @recognizer.settings.is_continuous(latest, sample.at)
  actions = @outcome(sample.at, sample.pressure, is_broken).actions()
  _ = @push(sample.at, sample.pressure)
  @choose_each(sample.choices)
  actions
}

fn Decoder.choose_each(edit self, choices: [Layer]) {
  claim @given == old @given and @tube == old @tube and @last_sample == old @last_sample
  claim @recognizer.is_like(old @recognizer) and if choices.is_empty() { @layer() == old @layer() }

  for layer in choices { _ = @choose_layer(layer) }
}

// Their events are left out, since `tick` claims that it only releases.
fn Decoder.tick_at(edit self, times: [Duration]) {
  claim @given == old @given
  claim if old @last_sample is some(previous)
      and any time in times { not is_early(time, previous, old @recognizer.settings) } {
    @tube == unsettled(old @tube) and @last_sample is none
  } else {
    identical(self, old self)
  }

  spec start = self
  for i, time in times {
    invariant if start.last_sample is some(previous) and any earlier in times[..i] {
      not is_early(earlier, previous, start.recognizer.settings)
    } {
      @tube == unsettled(start.tube) and @last_sample is none
    } else {
      identical(self, start)
    }

    _ = @tick(time)
  }
}

// Returns the button that an action presses, if there is one. A latch that ends one presses none.
spec fn presses_of(action: GestureAction?, ends_latch: Bool) -> [Button] {
  if action is some(:press(button) | :latch(button)) and not ends_latch { [button] } else { [] }
}

// Whether a button is latched after an action.
spec fn leaves_latched(action: GestureAction?, button: Button, was_latched: Bool) -> Bool {
  if action == :latch(button) { not was_latched } else { was_latched and action != :press(button) }
}

// Returns the buttons that a sample's actions press, in order.
spec fn all_presses_of(decisions: Decisions, before: Pad) -> [Button] {
  (first, second) = (decisions.ended, decisions.current)
  first_ends_latch = first is some(:latch(button)) and before.is_latched(button)
  second_ends_latch =
    second is some(:latch(button)) and leaves_latched(first, button, before.is_latched(button))
  presses_of(first, first_ends_latch) + presses_of(second, second_ends_latch)
}

spec fn is_latched_after(decisions: Decisions, button: Button, before: Pad) -> Bool {
  between = leaves_latched(decisions.ended, button, before.is_latched(button))
  leaves_latched(decisions.current, button, between)
}

spec fn layer_after(action: GestureAction?, layer: Layer) -> Layer {
  if action is some(:switch_to(target)) { target } else { layer }
}

// What a sample does, leaving out the pad. `push` is proved to agree with it, which spares each
// rule's proof from following the pad's lists.
data Outcome { tube: Tube, recognizer: Recognizer, decisions: Decisions }

fn Decoder.outcome(self, now: Duration, pressure: Pressure, is_lost: Bool) -> Outcome {
  var tube = copy @tube, recognizer = copy @recognizer
  if is_lost {
    tube.unsettle()
    recognizer.cancel()
  }

  decisions = recognizer.step(now, tube.read(now, pressure))
  Outcome { tube, recognizer, decisions }
}

spec fn Outcome.describes(self, decoder: Decoder) -> Bool {
  decoder.tube == @tube and decoder.recognizer == @recognizer
}

fn Outcome.actions(self) -> List<GestureAction> {
  listed(@decisions.ended) + listed(@decisions.current)
}

fn listed(action: GestureAction?) -> List<GestureAction> {
  if action is some(only) { [only] } else { [] }
}

fn unsettled(take tube: Tube) -> Tube {
  tube.unsettle()
  tube
}

// Whether a tick at this time is too early to count as a loss of samples.
spec fn is_early(time: Duration, previous: Duration, settings: Settings) -> Bool {
  previous - settings.signal_timeout < time < previous + settings.signal_timeout
}

// Whether it carries on from one at `previous`, with no loss of samples.
spec fn Sample.follows(self, previous: Duration, settings: Settings) -> Bool {
  previous <= @at < previous + settings.signal_timeout
    and every time in @ticks { is_early(time, previous, settings) }
}

// How far a pressure is from rest in this direction. It's negative if it's the other way.
spec fn Decoder.force(self, direction: Direction, pressure: Pressure) -> Int {
  offset = Int(pressure) - @resting_pressure()
  if direction == :puff { offset } else { -offset }
}

// Whether a sample at `now` carries on from the latest one.
spec fn Decoder.is_in_time(self, now: Duration) -> Bool {
  @last_sample is some(previous)
    and previous <= now < previous + @recognizer.settings.signal_timeout
}

// Whether there are samples, and none is lost between one at `previous` and the last of them.
spec fn is_unbroken(samples: [Sample], previous: Duration, settings: Settings) -> Bool {
  samples.size > 0
    and samples[0].follows(previous, settings)
    and every i in 1..samples.size { samples[i].follows(samples[i - 1].at, settings) }
}

// Whether no gesture is under way, and the latest samples have all read within this range.
spec fn Decoder.is_resting_at(self, low: Int, high: Int) -> Bool {
  @tube.state is not :breathing(_, _)
    and @recognizer.phase is :idle
    and @tube.baseline.is_within(low, high)
}

// How near to the resting pressure a sample has to be, to be learned.
spec fn Decoder.nearer_end(self) -> Int { min(@thresholds(:sip).end, @thresholds(:puff).end) }

spec fn Decoder.has_thresholds_of(self, other: Decoder) -> Bool {
  @tube.sip == other.tube.sip and @tube.puff == other.tube.puff
}
