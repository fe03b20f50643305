// The terms that the decoder's claims use, apart from those in buttons.stet.
part of sippuff

spec fn layer_after(action: GestureAction?, layer: Layer) -> Layer {
  if action is some(:switch_to(target)) { target } else { layer }
}

// What a sample does, leaving out the pad. `push` is proved to agree with it, which spares each
// rule's proof from following the pad's lists.
data Outcome { tube: Tube, recognizer: Recognizer, decisions: Decisions }

fn Decoder.outcome(self, now: Duration, pressure: Pressure, is_lost: Bool) -> Outcome {
  var tube = copy @tube, recognizer = copy @recognizer
  if is_lost {
    tube.unsettle()
    recognizer.cancel()
  }

  decisions = recognizer.step(now, tube.read(now, pressure))
  Outcome { tube, recognizer, decisions }
}

spec fn Outcome.describes(self, decoder: Decoder) -> Bool {
  decoder.tube == @tube and decoder.recognizer == @recognizer
}

fn Outcome.actions(self) -> List<GestureAction> {
  listed(@decisions.ended) + listed(@decisions.current)
}

fn listed(action: GestureAction?) -> List<GestureAction> {
  if action is some(only) { [only] } else { [] }
}

// Whether a tick at this time is too early to count as a loss of samples.
spec fn is_early(time: Duration, previous: Duration, settings: Settings) -> Bool {
  previous - settings.signal_timeout < time < previous + settings.signal_timeout
}

// How far a pressure is from rest in this direction. It's negative if it's the other way.
spec fn Decoder.force(self, direction: Direction, pressure: Pressure) -> Int {
  offset = Int(pressure) - @resting_pressure()
  if direction == :puff { offset } else { -offset }
}

// Whether a sample at `now` carries on from the latest one.
spec fn Decoder.is_in_time(self, now: Duration) -> Bool {
  @last_sample is some(previous)
    and previous <= now < previous + @recognizer.settings.signal_timeout
}
