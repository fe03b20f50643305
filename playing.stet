// Plays samples, ticks and choices through the real decoder, for the proved_*.stet files.
part of sippuff

// A sample, with the times of any ticks since the one before, and any layers that the caller
// chooses after it.
data Sample {
  at: Duration,
  pressure: Pressure,
  ticks: List<Duration> = [],
  choices: List<Layer> = [],
}

// Makes the sample's calls, and returns the actions that they do, in order. `push` claims that
// those account for every press, latch and switch.
fn Decoder.play(edit self, sample: Sample) -> List<GestureAction> {
  spec is_lost =
    old @last_sample is some(previous) and not sample.follows(previous, old @recognizer.settings)
  spec outcome = (old self).outcome(sample.at, sample.pressure, is_lost)

  claim @given == old @given and @last_sample == sample.at
  claim @tube == outcome.tube and @recognizer.is_like(outcome.recognizer)
  claim if sample.choices.is_empty() { outcome.describes(self) }
  claim result == outcome.actions()

  @tick_at(sample.ticks)
  is_broken =
    @last_sample is some(latest) and not @recognizer.settings.is_continuous(latest, sample.at)
  actions = @outcome(sample.at, sample.pressure, is_broken).actions()
  _ = @push(sample.at, sample.pressure)
  @choose_each(sample.choices)
  actions
}

fn Decoder.choose_each(edit self, choices: [Layer]) {
  claim @given == old @given and @tube == old @tube and @last_sample == old @last_sample
  claim @recognizer.is_like(old @recognizer) and if choices.is_empty() { @layer() == old @layer() }

  for layer in choices { _ = @choose_layer(layer) }
}

// Their events are left out, since `tick` claims that it only releases.
fn Decoder.tick_at(edit self, times: [Duration]) {
  claim @given == old @given
  claim if old @last_sample is some(previous)
      and any time in times { not is_early(time, previous, old @recognizer.settings) } {
    @tube == unsettled(old @tube) and @last_sample is none
  } else {
    identical(self, old self)
  }

  spec start = self
  for i, time in times {
    invariant if start.last_sample is some(previous) and any earlier in times[..i] {
      not is_early(earlier, previous, start.recognizer.settings)
    } {
      @tube == unsettled(start.tube) and @last_sample is none
    } else {
      identical(self, start)
    }

    _ = @tick(time)
  }
}

fn unsettled(take tube: Tube) -> Tube {
  tube.unsettle()
  tube
}
