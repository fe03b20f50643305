// The terms that the decoder's claims use, and those that the proved_*.stet files share.
part of sippuff

spec fn layer_after(action: GestureAction?, layer: Layer) -> Layer {
  if action is some(:switch_to(target)) { target } else { layer }
}

// What a sample does, leaving out the pad. `push` is proved to agree with it, which spares each
// rule's proof from following the pad's lists.
data Outcome { tube: Tube, recognizer: Recognizer, decisions: Decisions }

fn Decoder.outcome(self, now: Duration, pressure: Pressure, is_lost: Bool) -> Outcome {
  var tube = copy @tube, recognizer = copy @recognizer
  if is_lost {
    tube.unsettle()
    recognizer.cancel()
  }

  decisions = recognizer.step(now, tube.read(now, pressure))
  Outcome { tube, recognizer, decisions }
}

spec fn Outcome.describes(self, decoder: Decoder) -> Bool {
  decoder.tube == @tube and decoder.recognizer == @recognizer
}

fn Outcome.actions(self) -> List<GestureAction> {
  listed(@decisions.ended) + listed(@decisions.current)
}

fn listed(action: GestureAction?) -> List<GestureAction> {
  if action is some(only) { [only] } else { [] }
}

// Whether a tick at this time is too early to count as a loss of samples.
spec fn is_early(time: Duration, previous: Duration, settings: Settings) -> Bool {
  previous - settings.signal_timeout < time < previous + settings.signal_timeout
}

// How far a pressure is from rest in this direction. It's negative if it's the other way.
spec fn Decoder.force(self, direction: Direction, pressure: Pressure) -> Int {
  offset = Int(pressure) - @resting_pressure()
  if direction == :puff { offset } else { -offset }
}

// Whether a sample at `now` carries on from the latest one.
spec fn Decoder.is_in_time(self, now: Duration) -> Bool {
  @last_sample is some(previous)
    and previous <= now < previous + @recognizer.settings.signal_timeout
}

// Whether no gesture is under way, and the latest samples have all read within this range.
spec fn Decoder.is_resting_at(self, low: Int, high: Int) -> Bool {
  @tube.state is not :breathing(_, _)
    and @recognizer.phase is :idle
    and @tube.baseline.is_within(low, high)
}

// How near to the resting pressure a sample has to be, to be learned.
spec fn Decoder.nearer_end(self) -> Int { min(@thresholds(:sip).end, @thresholds(:puff).end) }

spec fn Decoder.has_thresholds_of(self, other: Decoder) -> Bool {
  @tube.sip == other.tube.sip and @tube.puff == other.tube.puff
}

fn Decoder.is_breathing(self, direction: Direction) -> Bool {
  @tube.state is :breathing(current, _) and current == direction
}

// Whether it carries on from one at `previous`, with no loss of samples.
spec fn Sample.follows(self, previous: Duration, settings: Settings) -> Bool {
  previous <= @at < previous + settings.signal_timeout
    and every time in @ticks { is_early(time, previous, settings) }
}

// Whether there are samples, and none is lost between one at `previous` and the last of them.
spec fn is_unbroken(samples: [Sample], previous: Duration, settings: Settings) -> Bool {
  samples.size > 0
    and samples[0].follows(previous, settings)
    and every i in 1..samples.size { samples[i].follows(samples[i - 1].at, settings) }
}

// Whether the samples are the start of one unbroken breath. It can come from rest, or straight from
// a breath the other way.
spec fn Decoder.is_breath(self, direction: Direction, samples: [Sample]) -> Bool {
  thresholds = @thresholds(direction)
  is_new = match @tube.state {
    :between_breaths => true
    :breathing(current, _) => current != direction
    :unsettled => false
  }

  is_new
    and @last_sample is some(previous)
    and is_unbroken(samples, previous, @recognizer.settings)
    and @force(direction, samples[0].pressure) >= thresholds.begin
    and every sample in samples { @force(direction, sample.pressure) >= thresholds.end }
}

spec fn Sample.micros_since(self, earlier: Sample) -> Int { @at.micros() - earlier.at.micros() }

// Whether they all come in the 150 ms from the first.
spec fn is_brief(samples: [Sample]) -> Bool {
  every sample in samples { 0 <= sample.micros_since(samples[0]) < 150_000 }
}
