// The rules about a steady pressure that's too faint to begin a breath, read by a noisy sensor.
part of sippuff

// The tube's true `rest`, the faint `pressure`, and the furthest that a reading strays from either.
data Faint { rest: Pressure, pressure: Pressure, noise: u32 }

// The furthest apart and the nearest that a reading of each can be.
spec fn Faint.widest(self) -> Int { distance(@pressure, @rest) + 2 * @noise }
spec fn Faint.narrowest(self) -> Int { distance(@pressure, @rest) - 2 * @noise }

// The lowest and the highest that can be learned as rest, if samples this `near` to it are.
spec fn Faint.low(self, near: Int) -> Int { min(@rest, @furthest(near)) - @noise }
spec fn Faint.high(self, near: Int) -> Int { max(@rest, @furthest(near)) + @noise }

spec fn Faint.furthest(self, near: Int) -> Int {
  if @narrowest() < near { @pressure } else { @rest }
}

spec fn Faint.is_read_by(self, sample: Sample) -> Bool {
  distance(sample.pressure, @pressure) <= @noise
}

spec fn Faint.is_rest(self, sample: Sample) -> Bool { distance(sample.pressure, @rest) <= @noise }

// Whether each sample reads either the faint pressure or rest.
spec fn Faint.is_steady(self, samples: [Sample]) -> Bool {
  every sample in samples { @is_read_by(sample) or @is_rest(sample) }
}

// Whether the samples rise to the faint pressure, or fall from it, within 150 ms.
spec fn Faint.is_slope(self, samples: [Sample]) -> Bool {
  samples.size > 0
    and is_brief(samples)
    and (@is_read_by(samples[0]) or @is_read_by(samples[samples.size - 1]))
    and every sample in samples {
      min(@rest, @pressure) - @noise <= sample.pressure <= max(@rest, @pressure) + @noise
    }
}

// Whether the decoder is at that rest, and no reading is far enough from another to begin a breath.
// If the faint pressure can be learned, that includes the breath that letting go would look like.
spec fn Decoder.finds_faint(self, faint: Faint) -> Bool {
  toward: Direction = if faint.pressure < faint.rest { :sip } else { :puff }
  @is_resting_at(faint.rest - faint.noise, faint.rest + faint.noise)
    and 2 * faint.noise < @nearer_end()
    and faint.widest() < @thresholds(toward).begin
    and if faint.narrowest() < @nearer_end() {
      faint.widest() < min(@thresholds(:sip).begin, @thresholds(:puff).begin)
    }
}

// **A faint breath presses nothing.** In the `lull`, the player goes from rest to the faint
// pressure and lets go, however late and however often.
fn faint_pressure_presses_nothing(
  edit decoder: Decoder,
  faint: Faint,
  lull: [List<Sample>],
) -> Bool {
  spec near = (old decoder).nearer_end()

  proved require decoder.finds_faint(faint)
  proved require every stretch in lull { faint.is_steady(stretch) or faint.is_slope(stretch) }
  claim result
  claim decoder.has_thresholds_of(old decoder)
  claim decoder.is_resting_at(faint.low(near), faint.high(near))

  spec start = decoder
  for stretch in lull {
    invariant decoder.has_thresholds_of(start)
    invariant decoder.is_resting_at(faint.low(near), faint.high(near))

    if not stretch_presses_nothing(
      edit decoder,
      stretch,
      proof_only(Range { low: faint.low(near), high: faint.high(near) }),
    ) {
      return false
    }
  }

  true
}

spec data Range { low: Int, high: Int }

// Plays one stretch of a lull, in which only pressures in the `learned` range may become rest.
fn stretch_presses_nothing(
  edit decoder: Decoder,
  samples: [Sample],
  learned: ProofOnly<Range>,
) -> Bool {
  spec low = learned.low
  spec high = learned.high
  spec start = old decoder
  spec is_far =
    samples.map(sample => max(sample.pressure - high, low - sample.pressure) >= start.nearer_end())
  spec is_steady = every i, sample in samples { low <= sample.pressure <= high or is_far[i] }
  spec is_rise = samples.size > 0 and is_brief(samples) and is_far[samples.size - 1]
  spec is_fall = samples.size > 0 and is_brief(samples) and is_far[0]

  proved require decoder.is_resting_at(low, high) and (is_steady or is_rise or is_fall)
  proved require every sample in samples {
    sample.pressure - low < decoder.thresholds(:puff).begin
      and high - sample.pressure < decoder.thresholds(:sip).begin
  }

  claim result and decoder.has_thresholds_of(start) and decoder.is_resting_at(low, high)

  for i, sample in samples {
    invariant decoder.has_thresholds_of(start)
    invariant decoder.tube.state is not :breathing(_, _) and decoder.recognizer.phase is :idle
    invariant low <= decoder.resting_pressure() <= high
    invariant if is_rise {
      decoder.tube.baseline.is_within_for_now(low, high, samples[0].at)
    }

    invariant if is_fall and i > 0 { decoder.tube.baseline.is_starting(samples[0].at) }
    invariant if is_steady or is_fall or i == samples.size {
      decoder.tube.baseline.is_within(low, high)
    }

    if not decoder.play(sample).is_empty() { return false }
  }

  true
}

// **A faint breath leaves nothing stuck.** After such a `lull`, the player's next `breath` is over
// once the tube is `back` at its real rest, however long its `build_up` below the threshold took.
// If that was brief, no button is held at all. A long one can be taken for drift, and then letting
// go can look like a breath the other way.
//
// The noise has to keep the faint pressure on one side of the nearer end threshold. If it doesn't,
// the rule can fail, as a test in baseline.tests shows.
fn faint_pressure_leaves_nothing_stuck(
  take decoder: Decoder,
  faint: Faint,
  lull: [List<Sample>],
  direction: Direction,
  build_up: [Sample],
  breath: [Sample],
  back: Sample,
) -> Bool {
  proved require decoder.finds_faint(faint)
  proved require faint.widest() < decoder.nearer_end() or faint.narrowest() >= decoder.nearer_end()
  proved require every stretch in lull { faint.is_steady(stretch) or faint.is_slope(stretch) }
  proved require every sample in build_up {
    if direction == :puff {
      sample.pressure >= faint.rest - faint.noise
    } else {
      sample.pressure <= faint.rest + faint.noise
    }
  }

  proved require faint.is_rest(back)
  claim result

  spec start = decoder
  spec low = faint.low(decoder.nearer_end())
  spec high = faint.high(decoder.nearer_end())
  if not faint_pressure_presses_nothing(edit decoder, faint, lull) { return false }

  was_brief =
    build_up.all(sample => build_up.first() is some(first) and 0s <= sample.at - first.at < 150ms)
  spec lowest = if direction == :puff { low } else { min(low, i32.min_value()) }
  spec highest = if direction == :sip { high } else { max(high, i32.max_value()) }
  for sample in build_up {
    invariant decoder.has_thresholds_of(start) and decoder.is_resting_at(lowest, highest)
    invariant if was_brief { low <= decoder.resting_pressure() <= high }
    invariant if was_brief and build_up.size > 0 {
      decoder.tube.baseline.is_within_for_now(low, high, build_up[0].at)
    }

    _ = decoder.play(sample)

    // The rule is only about samples that really come before the breath.
    if decoder.tube.state is :breathing(_, _) { return true }
  }

  spec built_up = decoder
  for sample in breath {
    invariant decoder.has_thresholds_of(start)
    invariant decoder.resting_pressure() == built_up.resting_pressure()
    invariant if decoder.tube.state is :breathing(current, _) { current == direction }

    _ = decoder.play(sample)

    // A breath that's over before the tube is back at rest can't stick.
    if not decoder.is_breathing(direction) { return true }
  }

  _ = decoder.play(back)
  if was_brief {
    decoder.recognizer.held_button() is none
  } else {
    not decoder.is_breathing(direction)
  }
}
