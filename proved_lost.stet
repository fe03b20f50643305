// The rules on when the decoder says that rest may be lost.
part of sippuff

fn is_too_long(length: Duration, settings: Settings) -> Bool {
  settings.lost_rest_time is some(limit) and length >= limit
}

// It's said after each sample that's `lost_rest_time` or more into a breath, and after no earlier
// one, whatever is bound and whatever came before.
fn long_breath_is_reported(take decoder: Decoder, direction: Direction, breath: [Sample]) -> Bool {
  proved require decoder.is_breath(direction, breath)
  claim result

  settings = decoder.recognizer.settings
  first = breath.first() else return false
  spec start = decoder
  for i, sample in breath {
    invariant decoder.given == start.given
    invariant decoder.resting_pressure() == start.resting_pressure()
    invariant decoder.tube.effort(direction) == start.tube.effort(direction)
    invariant if i == 0 { identical(decoder, start) }
    invariant if i > 0 {
      decoder.last_sample == breath[i - 1].at
        and decoder.is_breathing(direction)
        and decoder.tube.began == first.at
    }

    _ = decoder.play(sample)
    if decoder.may_have_lost_rest() != is_too_long(sample.at - first.at, settings) { return false }
  }

  true
}

// The same goes for a wait for rest, which begins with the first sample, or the first after a loss.
fn long_wait_is_reported(take decoder: Decoder, wait: [Sample]) -> Bool {
  spec timing = (old decoder).recognizer.settings

  proved require wait.size > 0
    and if decoder.last_sample is some(previous) { not wait[0].follows(previous, timing) }
  proved require every i in 1..wait.size { wait[i].follows(wait[i - 1].at, timing) }
  proved require every sample in wait {
    decoder.force(:puff, sample.pressure) >= decoder.thresholds(:puff).end
      or decoder.force(:sip, sample.pressure) >= decoder.thresholds(:sip).end
  }

  claim result

  settings = decoder.recognizer.settings
  first = wait.first() else return false
  spec start = decoder
  for i, sample in wait {
    invariant decoder.given == start.given and decoder.has_thresholds_of(start)
    invariant decoder.resting_pressure() == start.resting_pressure()
    invariant if i == 0 { identical(decoder, start) }
    invariant if i > 0 {
      decoder.last_sample == wait[i - 1].at
        and decoder.is_waiting_for_rest()
        and decoder.tube.began == first.at
    }

    _ = decoder.play(sample)
    if decoder.may_have_lost_rest() != is_too_long(sample.at - first.at, settings) { return false }
  }

  true
}

// **No button sticks unnoticed,** however wrong rest is and whatever the samples are. If nothing
// has been pressed for `lost_rest_time`, either no breath holds a button, or the caller is told.
fn lasting_press_is_reported(take decoder: Decoder, samples: [Sample]) -> Bool {
  proved require decoder.last_sample is not none
  claim result

  settings = decoder.recognizer.settings
  since = decoder.last_sample else return false
  spec start = decoder
  for sample in samples {
    invariant decoder.given == start.given
    invariant if decoder.recognizer.held_button() is not none {
      decoder.tube.began is some(began) and began <= since
    }

    if not decoder.play(sample).is_empty() { return true }
    is_stuck =
      decoder.recognizer.held_button() is not none and is_too_long(sample.at - since, settings)
    if is_stuck and not decoder.may_have_lost_rest() { return false }
  }

  true
}
