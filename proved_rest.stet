// Rules about the resting pressure that take several samples to state.
part of sippuff

spec fn distance(a: Int, b: Int) -> Int { max(a - b, b - a) }

// **Rest moves no faster than its limit,** whatever is blown and however samples are lost. It moves
// in steps, so it can be ahead by 150 ms, and by one unit of rounding.
fn rest_moves_within_its_limit(edit decoder: Decoder, samples: [Sample]) {
  proved require samples.size > 0
  proved require every i in 1..samples.size { samples[i - 1].at <= samples[i].at }

  spec tube = old decoder.tube
  spec weaker = min(tube.sip.limits.strength.soft, tube.puff.limits.strength.soft)
  spec percent = old decoder.recognizer.settings.drift_percent_per_second
  spec span = samples[samples.size - 1].at.micros() - samples[0].at.micros() + 150_000

  claim distance(decoder.resting_pressure(), old decoder.resting_pressure()) * 1_000_000 * 100
    <= weaker * percent * span + 1_000_000 * 100

  spec start = decoder
  spec step = start.tube.baseline.max_step
  spec var moves = 0
  spec var last_move = samples[0].at
  for i, sample in samples {
    invariant decoder.given == start.given and decoder.tube.baseline.max_step == step
    invariant distance(decoder.tube.baseline.estimate, start.tube.baseline.estimate) <= moves * step
    invariant moves >= 0 and (moves - 1) * 150_000 <= last_move.micros() - samples[0].at.micros()
    invariant samples[0].at <= last_move <= samples[max(i - 1, 0)].at
    invariant if moves > 0 and decoder.tube.baseline.block_start() is some(began) {
      began >= last_move
    }

    spec before = decoder.tube.baseline.estimate
    _ = decoder.play(sample)
    spec has_moved = decoder.tube.baseline.estimate != before
    spec moves += if has_moved { 1 } else { 0 }
    spec last_move = if has_moved { sample.at } else { last_move }
  }

  prove step * 100_000 <= weaker * percent * 1024 * 150
  prove moves * 150_000 <= span
  prove (moves * 150_000) * (step * 100_000) <= span * (weaker * percent * 1024 * 150)
}
