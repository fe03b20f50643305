// The conditions on a decoder and on its samples that the rules in the proved_*.stet files share.
part of sippuff

// Whether no gesture is under way, and the latest samples have all read within this range.
spec fn Decoder.is_resting_at(self, low: Int, high: Int) -> Bool {
  @tube.state is not :breathing(_, _)
    and @recognizer.phase is :idle
    and @tube.baseline.is_within(low, high)
}

// How near to the resting pressure a sample has to be, to be learned.
spec fn Decoder.nearer_end(self) -> Int { min(@thresholds(:sip).end, @thresholds(:puff).end) }

spec fn Decoder.has_thresholds_of(self, other: Decoder) -> Bool {
  @tube.sip == other.tube.sip and @tube.puff == other.tube.puff
}

fn Decoder.is_breathing(self, direction: Direction) -> Bool {
  @tube.state is :breathing(current, _) and current == direction
}

// Whether it carries on from one at `previous`, with no loss of samples.
spec fn Sample.follows(self, previous: Duration, settings: Settings) -> Bool {
  previous <= @at < previous + settings.signal_timeout
    and every time in @ticks { is_early(time, previous, settings) }
}

// Whether there are samples, and none is lost between one at `previous` and the last of them.
spec fn is_unbroken(samples: [Sample], previous: Duration, settings: Settings) -> Bool {
  samples.size > 0
    and samples[0].follows(previous, settings)
    and every i in 1..samples.size { samples[i].follows(samples[i - 1].at, settings) }
}

// Whether the samples are the start of one unbroken breath. It can come from rest, or straight from
// a breath the other way.
spec fn Decoder.is_breath(self, direction: Direction, samples: [Sample]) -> Bool {
  thresholds = @thresholds(direction)
  is_new = match @tube.state {
    :between_breaths => true
    :breathing(current, _) => current != direction
    :unsettled => false
  }

  is_new
    and @last_sample is some(previous)
    and is_unbroken(samples, previous, @recognizer.settings)
    and @force(direction, samples[0].pressure) >= thresholds.begin
    and every sample in samples { @force(direction, sample.pressure) >= thresholds.end }
}

spec fn Sample.micros_since(self, earlier: Sample) -> Int { @at.micros() - earlier.at.micros() }

// Whether they all come in the 150 ms from the first.
spec fn is_brief(samples: [Sample]) -> Bool {
  every sample in samples { 0 <= sample.micros_since(samples[0]) < 150_000 }
}
