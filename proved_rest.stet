// Rules about the resting pressure that take several samples to state.
part of sippuff

// **Rest moves no faster than its limit,** whatever is blown and however samples are lost. It moves
// in steps, so it can be ahead by 150 ms, and by one unit of rounding.
fn rest_moves_within_its_limit(edit decoder: Decoder, samples: [Sample]) {
  proved require samples.size > 0
  proved require every i in 1..samples.size { samples[i - 1].at <= samples[i].at }

  spec tube = old decoder.tube
  spec weaker = min(tube.sip.limits.strength.soft, tube.puff.limits.strength.soft)
  spec percent = old decoder.recognizer.settings.drift_percent_per_second

  // This is in microseconds.
  spec span = samples[samples.size - 1].micros_since(samples[0]) + 150_000

  claim distance(decoder.resting_pressure(), old decoder.resting_pressure()) * 1_000_000 * 100
    <= weaker * percent * span + 1_000_000 * 100

  // Each move is at most one step, and comes at least 150 ms after the one before.
  spec start = decoder
  spec step = start.tube.baseline.max_step
  spec var moves = 0
  spec var last_move = samples[0].at
  for i, sample in samples {
    invariant decoder.given == start.given and decoder.tube.baseline.max_step == step
    invariant distance(decoder.tube.baseline.estimate, start.tube.baseline.estimate) <= moves * step
    invariant moves >= 0 and (moves - 1) * 150_000 <= last_move.micros() - samples[0].at.micros()
    invariant samples[0].at <= last_move <= samples[max(i - 1, 0)].at
    invariant if moves > 0 and decoder.tube.baseline.block_start() is some(began) {
      began >= last_move
    }

    spec before = decoder.tube.baseline.estimate
    _ = decoder.play(sample)
    spec has_moved = decoder.tube.baseline.estimate != before
    spec moves += if has_moved { 1 } else { 0 }
    spec last_move = if has_moved { sample.at } else { last_move }
  }

  prove step * 100_000 <= weaker * percent * 1024 * 150
  prove moves * 150_000 <= span
  prove (moves * 150_000) * (step * 100_000) <= span * (weaker * percent * 1024 * 150)
}

// **My held breath isn't taken for rest,** and nor are its edges. The tube rests between `low` and
// `high`, before and `after`. The `breath` can last for any time, and its `start` and `end` for
// 150 ms each, at any pressures. The resting pressure never leaves that range.
fn edges_of_a_breath_are_not_learned(
  take decoder: Decoder,
  low: Pressure,
  high: Pressure,
  start: [Sample],
  breath: [Sample],
  end: [Sample],
  after: [Sample],
) -> Bool {
  proved require decoder.tube.baseline.is_within(low, high)
  proved require is_brief(start) and breath.size > 0 and is_brief(end)
  proved require every sample in after { low <= sample.pressure <= high }
  claim result

  for sample in start {
    invariant low <= decoder.resting_pressure() <= high
    invariant if start.size > 0 {
      decoder.tube.baseline.is_within_for_now(low, high, start[0].at)
    }

    _ = decoder.play(sample)
    if not (low <= decoder.resting_pressure() <= high) { return false }
  }

  for i, sample in breath {
    invariant low <= decoder.resting_pressure() <= high
    invariant if i > 0 { decoder.tube.baseline.block_start() is none }

    _ = decoder.play(sample)

    // The rule is only about samples that really are a breath.
    if decoder.tube.state is not :breathing(_, _) { return true }
    if not (low <= decoder.resting_pressure() <= high) { return false }
  }

  for sample in end {
    invariant decoder.tube.baseline.is_within(low, high)
    invariant if end.size > 0 { decoder.tube.baseline.is_starting(end[0].at) }

    _ = decoder.play(sample)
    if not (low <= decoder.resting_pressure() <= high) { return false }
  }

  for sample in after {
    invariant decoder.tube.baseline.is_within(low, high)

    _ = decoder.play(sample)
    if not (low <= decoder.resting_pressure() <= high) { return false }
  }

  true
}

// A sensor that drifts while nobody breathes into it. Its pressures are in 1024ths of its unit.
data Drift {
  samples: List<Sample>,
  // Where it truly rests as each sample is read.
  levels: List<Int>,
  // The furthest that a reading is from that.
  noise: Int,
  // The longest time between samples.
  period: Duration,
  // The furthest that it drifts in 150 ms and one period.
  step: Int,
}

spec fn Drift.is_as_described(self) -> Bool {
  @levels.size == @samples.size
    and @step >= 0
    and (every i, sample in @samples { distance(sample.pressure * 1024, @levels[i]) <= @noise })
    and (every i in 1..@samples.size {
      @samples[i].micros_since(@samples[i - 1]) <= @period.micros()
    })
    and every last in 0..@samples.size {
      every first in 0..last {
        if @samples[last].micros_since(@samples[first]) < 150_000 + @period.micros() {
          distance(@levels[last], @levels[first]) <= @step
        }
      }
    }
}

// **Slow drift is followed,** however far it goes and however often it turns. If a resting sensor
// drifts no faster than rest may move, nothing is pressed, and the estimate is never further off
// than the noise, four steps of the drift and one unit. That has to leave room for the noise inside
// both end thresholds. **However weak or tired I am,** it does if the noise is as calibrated, and a
// step is under a quarter of a unit.
fn slow_drift_is_followed(
  edit decoder: Decoder,
  drift: Drift,
  low: Pressure,
  high: Pressure,
) -> Bool {
  spec error = drift.noise + 4 * drift.step + 1024

  proved require drift.is_as_described()
  proved require decoder.last_sample is some(previous)
    and is_unbroken(drift.samples, previous, decoder.recognizer.settings)
  proved require decoder.is_resting_at(low, high)
  proved require distance(low * 1024, drift.levels[0]) <= drift.noise
    and distance(high * 1024, drift.levels[0]) <= drift.noise
  proved require drift.step
    <= decoder.tube.allowed_step(decoder.recognizer.settings) - step_rounding
  proved require error + drift.noise < 1024 * decoder.nearer_end()
    or (drift.noise <= 1024 * decoder.given.profile.noise and 4 * drift.step < 1024)
  claim result
  claim distance(decoder.resting_pressure() * 1024, drift.levels[drift.levels.size - 1]) <= error

  spec start = decoder
  spec var block = 0  // The first sample of the current block.
  for i, sample in drift.samples {
    invariant decoder.given == start.given
    invariant decoder.has_thresholds_of(start)
    invariant decoder.tube.state is not :breathing(_, _) and decoder.recognizer.phase is :idle
    invariant if i == 0 {
      identical(decoder, start)
    } else {
      decoder.last_sample == drift.samples[i - 1].at
    }

    invariant 0 <= block <= max(i - 1, 0)
    invariant if i > 0 {
      decoder.tube.baseline.block_start() is some(began)
        and began <= drift.samples[block].at
        and drift.samples[i - 1].at - began < 150ms
    }

    invariant decoder.tube.baseline.keeps_up(drift.levels[block], drift.noise + 512, drift.step)

    // The sensor hasn't drifted far since this block began, so the sample is near enough to learn.
    prove if block < i {
      drift.samples[i].micros_since(drift.samples[block]) < 150_000 + drift.period.micros()
    }

    prove distance(drift.levels[i], drift.levels[block]) <= drift.step
    prove distance(sample.pressure, decoder.resting_pressure()) < decoder.nearer_end()

    spec before = decoder.tube.baseline
    spec began = before.block_start()
    proof baseline.goes_on_keeping_up(
      before,
      sample.at,
      sample.pressure,
      drift.levels[block],
      drift.levels[i],
      drift.noise + 512,
      drift.step,
    )
    if not decoder.play(sample).is_empty() { return false }
    prove decoder.tube.baseline == before.after(sample.at, sample.pressure)
    spec block = if decoder.tube.baseline.block_start() == began { block } else { i }
  }

  true
}
