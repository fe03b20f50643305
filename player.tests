// A simulated player, who breathes into a decoder and keeps what it returns.
import ./sippuff { Actions, Bindings, Decoder, Event, Layer, Profile, Settings, Strength }

// A soft puff begins at 100, ends below 50 and is hard from 350. For a sip, it's 80, 40 and 280.
pub const fresh = Profile {
  resting: 2000,
  noise: 4,
  sip: Strength { soft: 160, hard: 400 },
  puff: Strength { soft: 200, hard: 500 },
}

// Its hard breaths are 20 stronger, so a puff is hard from 360 and a sip from 290.
pub const stronger_hard = Profile {
  ..fresh,
  sip: Strength { soft: 160, hard: 420 },
  puff: Strength { soft: 200, hard: 520 },
}

pub fn soft_breaths(sip: u32, puff: u32) -> Profile {
  Profile {
    ..fresh,
    sip: Strength { soft: sip, hard: none },
    puff: Strength { soft: puff, hard: none },
  }
}

pub const soft_only = Bindings {
  puff: Actions { soft: :press(1) },
  sip: Actions { soft: :press(5) },
}

pub const soft_and_hard = Bindings {
  puff: Actions { soft: :press(1), hard: :press(2) },
  sip: Actions { soft: :press(5), hard: :press(6) },
}

// The pressure stays this far from rest, for this long. A sip is negative.
pub type Stretch = (Int, Duration)

// Returns each sample's distance from rest, with a sample every 10 ms.
pub fn offsets_of(stretches: [Stretch]) -> List<Int> {
  stretches.flat_map(((offset, length)) => List.filled(length / 10ms, offset))
}

// To give a breath is to hold its peak for 0.2 s, and then rest for 0.6 s.
pub fn breaths_of(peaks: [Int]) -> List<Stretch> {
  peaks.flat_map(peak => [(peak, 200ms), (0, 600ms)])
}

pub data Player {
  decoder: Decoder,
  // What the sensor really reads at rest.
  resting: Int = 2000,
  now: Duration = 0s,
  layer: Layer = 0,
  log: List<Text> = [],
}

// The decoder has seen no sample, and the first is at 0 ms.
pub fn Player.new(
  profile: Profile,
  layers: [Bindings],
  settings: Settings = Settings {},
) -> Player {
  Player { decoder: Decoder(profile, layers, settings) }
}

// Gives a new player's decoder one sample at rest beforehand, so that a breath at 0 ms counts.
pub fn Player.ready_at_0(take self) -> Player {
  _ = @decoder.push(-10ms, i32(@resting))
  self
}

pub fn Player.rested_until(take self, time: Duration) -> Player {
  @rest(time - @now)
  self
}

// Keeps the pressure this far from rest, with a sample every 10 ms. A sip is negative.
pub fn Player.blow(edit self, offset: Int, length: Duration) {
  for _ in 0..length / 10ms {
    @record(@decoder.push(@now, i32(@resting + offset)))
    @now += 10ms
  }
}

pub fn Player.rest(edit self, length: Duration) { @blow(0, length) }

pub fn Player.blow_each(edit self, stretches: [Stretch]) {
  for offset in offsets_of(stretches) { @blow(offset, 10ms) }
}

pub fn Player.give(edit self, peaks: [Int]) { @blow_each(breaths_of(peaks)) }

pub fn Player.tick(edit self, now: Duration) {
  @now = now
  @record(@decoder.tick(now))
}

// The caller chooses a layer, just before the next sample. Returns whether that was accepted.
pub fn Player.choose(edit self, layer: Layer) -> Bool {
  is_accepted = @decoder.choose_layer(layer)
  @record([])
  is_accepted
}

fn Player.record(edit self, events: [Event]) {
  for event in events {
    @log.push("{if event.action == :press { "+" } else { "-" }}{event.button}@{@now.ms()}")
  }

  if @decoder.layer() != @layer {
    @layer = @decoder.layer()
    @log.push("L{@layer}@{@now.ms()}")
  }
}

// Returns the events since the last call. "+1@20 -1@60" has button 1 down from 20 ms to 60 ms.
// "L1@80" is a change to layer 1.
pub fn Player.events(edit self) -> Text { replace(edit @log, []).join(" ") }
