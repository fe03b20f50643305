// Rules that take several samples to state. Each function plays them through the real decoder, and
// returns whether the rule held.
part of sippuff

data Sample { at: Duration, pressure: Pressure }

// How far a pressure is from rest in this direction. It's negative if it's the other way.
spec fn Decoder.force(self, direction: Direction, pressure: Pressure) -> Int {
  offset = Int(pressure) - @resting_pressure()
  if direction == :puff { offset } else { -offset }
}

// Whether a sample at `now` carries on from the latest one.
spec fn Decoder.is_in_time(self, now: Duration) -> Bool {
  @last_sample is some(previous)
    and previous <= now < previous + @recognizer.settings.signal_timeout
}

// Whether the tube is at rest and no earlier breath is waiting, so that a sample at `now` can begin
// a new gesture.
spec fn Decoder.is_ready(self, now: Duration) -> Bool {
  @tube.state is :between_breaths and @recognizer.phase is :idle and @is_in_time(now)
}

// Whether the samples are the start of one unbroken breath.
spec fn Decoder.is_breath(self, direction: Direction, samples: [Sample]) -> Bool {
  thresholds = @thresholds(direction)
  samples.size > 0
    and @is_ready(samples[0].at)
    and @force(direction, samples[0].pressure) >= thresholds.begin
    and every i in 1..samples.size {
      samples[i - 1].at <= samples[i].at < samples[i - 1].at + @recognizer.settings.signal_timeout
        and @force(direction, samples[i].pressure) >= thresholds.end
    }
}

fn presses(events: [Event], button: Button) -> Bool { events.has(Event { action: :press, button }) }

fn presses_only(events: [Event], button: Button?) -> Bool {
  events.all(event => event.action == :release or button == event.button)
}

// **A hard puff isn't also a soft one.** A breath whose `rise` reaches the hard threshold inside
// the decision window has pressed the hard button by then, and no other. Whatever samples come
// `after` that, nothing more is pressed until the next breath begins.
fn hard_breath_presses_only_hard(
  take decoder: Decoder,
  direction: Direction,
  hard_button: Button,
  rise: [Sample],
  after: [Sample],
) -> Bool {
  proved require decoder.is_breath(direction, rise)
  proved require decoder.recognizer.bindings.of(direction).hard == hard_button
  proved require every sample in rise {
    sample.at - rise[0].at < decoder.recognizer.settings.decision_window
  }

  proved require decoder.thresholds(direction).hard is some(hard)
    and decoder.force(direction, rise[rise.size - 1].pressure) >= hard
  claim result

  spec start = decoder
  var has_pressed = false
  for i, sample in rise {
    invariant decoder.recognizer.bindings == start.recognizer.bindings
    invariant decoder.recognizer.settings == start.recognizer.settings
    invariant decoder.resting_pressure() == start.resting_pressure()
    invariant decoder.tube.effort(direction) == start.tube.effort(direction)
    invariant if i == 0 { decoder.is_ready(rise[0].at) and not has_pressed }
    invariant if i > 0 { decoder.last_sample == rise[i - 1].at }
    invariant if i > 0 {
      decoder.tube.state is :breathing(current, _) and current == direction
    }

    invariant if has_pressed {
      decoder.recognizer.phase == :pressing(direction, hard_button)
    }

    invariant if i > 0 and not has_pressed {
      decoder.recognizer.phase == :undecided(direction, rise[0].at)
    }

    invariant if i == rise.size { has_pressed }

    events = decoder.push(sample.at, sample.pressure)
    prove decoder.tube.state is :breathing(current, _) and current == direction
    prove decoder.recognizer.phase == :pressing(direction, hard_button)
      or decoder.recognizer.phase == :undecided(direction, rise[0].at)
    prove every event in events { event.action == :release or event.button == hard_button }
    if not presses_only(events, hard_button) { return false }
    if presses(events, hard_button) { has_pressed = true }
  }

  var is_over = false
  for sample in after {
    invariant decoder.recognizer.phase
      == if is_over { :idle } else { :pressing(direction, hard_button) }

    events = decoder.push(sample.at, sample.pressure)
    if decoder.tube.state is :breathing(current, _) {
      if is_over or current != direction { break }
    } else {
      is_over = true
    }

    if not presses_only(events, none) { return false }
  }

  has_pressed
}

// **No needless wait.** If a direction has only a soft button, a breath's first sample presses it.
fn lone_button_is_pressed_at_once(
  take decoder: Decoder,
  direction: Direction,
  button: Button,
  sample: Sample,
) -> Bool {
  proved require decoder.is_ready(sample.at)
  proved require decoder.force(direction, sample.pressure) >= decoder.thresholds(direction).begin
  proved require decoder.recognizer.bindings.of(direction) == Buttons { soft: button }
  claim result

  presses(decoder.push(sample.at, sample.pressure), button)
}

// Whether no gesture is under way, and the latest samples have all read exactly the resting
// pressure.
spec fn Decoder.is_at_rest(self) -> Bool {
  @tube.state is not :breathing(_, _)
    and @recognizer.phase is :idle
    and @tube.baseline.is_within(@resting_pressure(), @resting_pressure())
}

// **A faint breath leaves nothing stuck.** In the `lull`, the player goes from rest to a pressure
// that's too `faint` to begin a breath, and lets go, however late and however often. That presses
// nothing. Their next `breath` then holds no button once the tube is back at its real rest.
fn faint_pressure_leaves_nothing_stuck(
  take decoder: Decoder,
  faint: Pressure,
  lull: [Sample],
  direction: Direction,
  breath: [Sample],
  breath_end: Duration,
) -> Bool {
  proved require decoder.is_at_rest()
  proved require decoder.force(:sip, faint) < decoder.thresholds(:sip).begin
  proved require decoder.force(:puff, faint) < decoder.thresholds(:puff).begin
  proved require every sample in lull {
    sample.pressure == faint or sample.pressure == decoder.resting_pressure()
  }

  claim result

  rest = decoder.resting_pressure()
  spec start = decoder
  spec distance = (Int(faint) - rest).abs()
  spec furthest = if distance < start.thresholds(:sip).end
      and distance < start.thresholds(:puff).end {
    faint
  } else {
    rest
  }

  spec low = min(rest, furthest)
  spec high = max(rest, furthest)
  for sample in lull {
    invariant decoder.tube.sip == start.tube.sip and decoder.tube.puff == start.tube.puff
    invariant decoder.tube.state is not :breathing(_, _) and decoder.recognizer.phase is :idle
    invariant decoder.tube.baseline.is_within(low, high)

    if not presses_only(decoder.push(sample.at, sample.pressure), none) { return false }
  }

  for sample in breath {
    invariant decoder.tube.sip == start.tube.sip and decoder.tube.puff == start.tube.puff
    invariant low <= decoder.resting_pressure() <= high
    invariant if decoder.tube.state is :breathing(current, _) { current == direction }

    _ = decoder.push(sample.at, sample.pressure)

    // A breath that's over before the tube is back at rest can't stick.
    if not (decoder.tube.state is :breathing(current, _) and current == direction) { return true }
  }

  _ = decoder.push(breath_end, rest)
  decoder.recognizer.held_button() is none
}

// **A finished calibration makes a decoder,** whatever the samples were.
fn finished_calibration_makes_a_decoder(
  bindings: Bindings,
  settings: Settings,
  samples: [Sample],
) -> Bool {
  claim result

  var session = Calibration(bindings, settings)
  for sample in samples {
    if session.push(sample.at, sample.pressure) is :done(measured) {
      _ = Decoder(measured, bindings, settings) catch _ { return false }
    }
  }

  true
}
