// A simulated player, who breathes into a decoder and keeps what it returns.
import ./sippuff { Actions, Bindings, Decoder, Event, Layer, Profile, Settings, Strength }

// A soft puff begins at 100, ends below 50 and is hard from 350. For a sip, it's 80, 40 and 280.
pub const fresh = Profile {
  resting: 2000,
  noise: 4,
  sip: Strength { soft: 160, hard: 400 },
  puff: Strength { soft: 200, hard: 500 },
}

pub const soft_only = Bindings {
  puff: Actions { soft: :press(1) },
  sip: Actions { soft: :press(5) },
}

pub const soft_and_hard = Bindings {
  puff: Actions { soft: :press(1), hard: :press(2) },
  sip: Actions { soft: :press(5), hard: :press(6) },
}

pub data Player {
  decoder: Decoder,
  // What the sensor really reads at rest.
  resting: Int = 2000,
  now: Duration = 0s,
  layer: Layer = 0,
  log: List<Text> = [],
}

// The decoder has seen one sample at rest, and the next is at 0 ms.
pub fn Player.new(bindings: Bindings, settings: Settings = Settings {}) -> Player {
  var decoder = Decoder(fresh, [bindings], settings)
  _ = decoder.push(-10ms, 2000)
  Player { decoder }
}

// Has only soft breaths, of these strengths. The decoder's first sample is at 0 ms.
pub fn Player.with_strengths(sip: u32, puff: u32, settings: Settings = Settings {}) -> Player {
  profile = Profile {
    ..fresh,
    sip: Strength { soft: sip, hard: none },
    puff: Strength { soft: puff, hard: none },
  }

  Player { decoder: Decoder(profile, [soft_only], settings) }
}

// Has hard breaths of 420 and 520, and has been at rest from 0 ms for this long.
pub fn Player.rested(layers: [Bindings], length: Duration = 1s) -> Player {
  profile = Profile {
    ..fresh,
    sip: Strength { soft: 160, hard: 420 },
    puff: Strength { soft: 200, hard: 520 },
  }

  var player = Player { decoder: Decoder(profile, layers, Settings {}) }
  player.rest(length)
  player
}

// Keeps the pressure this far from rest, with a sample every 10 ms. A sip is negative.
pub fn Player.blow(edit self, offset: Int, length: Duration) {
  for _ in 0..length / 10ms {
    @record(@decoder.push(@now, i32(@resting + offset)))
    @now += 10ms
  }
}

pub fn Player.rest(edit self, length: Duration) { @blow(0, length) }

// Holds each offset for 0.2 s, and then rests for 0.6 s.
pub fn Player.give(edit self, offsets: [Int]) {
  for offset in offsets {
    @blow(offset, 200ms)
    @rest(600ms)
  }
}

pub fn Player.tick(edit self, now: Duration) {
  @now = now
  @record(@decoder.tick(now))
}

// The caller chooses a layer, just before the next sample. Returns whether that was accepted.
pub fn Player.choose(edit self, layer: Layer) -> Bool {
  is_accepted = @decoder.choose_layer(layer)
  @record([])
  is_accepted
}

fn Player.record(edit self, events: [Event]) {
  for event in events {
    @log.push("{if event.action == :press { "+" } else { "-" }}{event.button}@{@now.ms()}")
  }

  if @decoder.layer() != @layer {
    @layer = @decoder.layer()
    @log.push("L{@layer}@{@now.ms()}")
  }
}

// Returns the events since the last call. "+1@20 -1@60" has button 1 down from 20 ms to 60 ms.
// "L1@80" is a change to layer 1.
pub fn Player.events(edit self) -> Text { replace(edit @log, []).join(" ") }
