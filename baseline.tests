import ./player { Player, Stretch, fresh, offsets_of, soft_and_hard, soft_breaths, soft_only }
import ./sippuff { Decoder, Direction, Event, Profile, Settings, Strength }

test "play goes on while the sensor drifts by more than a hard breath" {
  slope = each(-1, 1)
  var player = Player(fresh, [soft_and_hard]).ready_at_0()
  for _ in 0..200 {
    player.resting += 3 * slope
    player.rest(2s)
    player.blow(200, 200ms)
    expect player.log.last() is some(event) and event.starts_with("+1@")
  }

  expect player.log.size == 399
  expect (player.decoder.resting_pressure() - player.resting).abs() <= 1
}

test "a breath that's held for ten minutes isn't learned, even as it sags" {
  var player = Player(fresh, [soft_only]).ready_at_0()
  for offset in [200, 150, 100, 60, 50] { player.blow(offset, 2m) }
  expect player.decoder.resting_pressure() == 2000
  player.rest(1s)
  expect player.events() == "+1@0 -1@600000"
}

test "a breath that's too weak to press anything isn't learned" {
  var player = Player(fresh, [soft_only]).ready_at_0()
  player.blow(each(40, 49, 50, 99, -40, -79), 1m)
  expect player.decoder.resting_pressure() == 2000 and player.events().is_empty()
}

test "a breath that's held across a loss of samples isn't learned" {
  var player = Player(fresh, [soft_only]).ready_at_0()
  player.blow(200, 1s)
  player.tick(5s)
  player.blow(200, 1m)
  expect player.decoder.resting_pressure() == 2000
}

test "the faint start and end of a breath aren't learned" {
  var player = Player(fresh, [soft_only], Settings { drift_percent_per_second: 100 }).ready_at_0()
  player.rest(1s + each(0..15) * 10ms)

  // Only its being brief keeps 39 from being learned.
  faint = each(39, 45)
  player.blow(faint, 150ms)
  player.blow(200, 1s)
  player.blow(faint, 150ms)
  for _ in 0..100 {
    expect player.decoder.resting_pressure() == 2000
    player.rest(10ms)
  }
}

test "a puff that takes five seconds to build up still registers" {
  var player = Player(fresh, [soft_only]).ready_at_0()
  player.rest(1s)
  for offset in 0..200 by 2 { player.blow(offset, 50ms) }
  expect player.log.size == 1 and player.decoder.resting_pressure() <= 2006
}

test "the resting pressure moves no faster than its limit" {
  // 3% of the soft sip is 4.8 a second, and the first 0.3 s teach it nothing.
  (percent, expected) = each((u8(0), 2000), (u8(3), 2022), (u8(100), 2039))
  var player =
    Player(fresh, [soft_only], Settings { drift_percent_per_second: percent }).ready_at_0()
  player.blow(39, 5s)
  expect player.decoder.resting_pressure() == expected
}

test "an estimate that's below zero or at the sensor's limit is exact" {
  pressure = each(i32.min_value(), i32(-7), i32.max_value())
  var baseline = Baseline(pressure)
  baseline.set_speed(200, 3)
  for i in 0..100 { baseline.observe(i * 10ms, pressure) }
  expect baseline.pressure() == pressure
}

// Does what `blow_each` does, and expects the resting pressure to be right at every sample.
fn blow_unlearned(edit player: Player, stretches: [Stretch]) {
  for offset in offsets_of(stretches) {
    player.blow(offset, 10ms)
    expect player.decoder.resting_pressure() == player.resting
  }
}

test "letting go of a puff that has faded doesn't press the sip's button" {
  var player = Player(soft_breaths(sip: 100, puff: 300), [soft_only])
  blow_unlearned(edit player, [(0, 1s), (300, 2s), (60, 20s), (0, 60s)])
  expect player.events() == "+1@1000 -1@3000"
}

test "letting go of a sip that has faded doesn't press the puff's button" {
  var player = Player(soft_breaths(sip: 300, puff: 100), [soft_only])
  blow_unlearned(edit player, [(0, 1s), (-300, 2s), (-60, 20s), (0, 60s)])
  expect player.events() == "+5@1000 -5@3000"
}

test "a sip's button comes up after a faint, steady puff" {
  var player = Player(soft_breaths(sip: 160, puff: 200), [soft_only])
  player.blow_each([(0, 1s), (45, 20s), (0, 60s), (-160, 200ms), (0, 60s)])
  expect player.events() == "+5@81000 -5@81200"
}

test "a pressure that's just inside both end thresholds is learned, and so is the way back" {
  var player = Player(soft_breaths(sip: 100, puff: 300), [soft_only])
  player.rest(1s)
  player.blow(24, 20s)
  expect player.decoder.resting_pressure() == 2024
  player.rest(20s)
  expect player.decoder.resting_pressure() == 2000 and player.events().is_empty()
}

test "a pressure that's as far off as the other direction's end threshold isn't learned" {
  var player = Player(soft_breaths(sip: 100, puff: 300), [soft_only])
  blow_unlearned(edit player, [(0, 1s), (25, 20s), (0, 20s)])
  expect player.events().is_empty()
}

test "easing narrows what's learned as rest" {
  var player = Player(soft_breaths(sip: 200, puff: 200), [soft_only])
  blow_unlearned(edit player, [(0, 1s)])
  for second in 1..=60 {
    blow_unlearned(edit player, [(-120, 200ms), (0, 800ms)])
    expect player.events() == "+5@{second * 1000} -5@{second * 1000 + 200}"
  }

  expect player.decoder.thresholds(:sip).end == 30
  blow_unlearned(edit player, [(40, 20s), (0, 10s), (-120, 200ms), (0, 10s)])
  expect player.events() == "+5@91000 -5@91200"
}

test "slow drift is followed both ways when puffs are stronger than sips" {
  slope = each(1, -1)
  var player = Player(soft_breaths(sip: 100, puff: 300), [soft_only])
  for drift in 0..=300 { player.blow(drift * slope, 1s) }
  player.resting += 300 * slope
  player.rest(2s)
  player.blow(300, 200ms)
  player.rest(1s)
  expect player.events() == "+1@303000 -1@303200"
  expect player.decoder.resting_pressure() == player.resting
}

type Soft = u32 where 32 <= it <= 1000
type Percent = u8 where it <= 100
type Count = Int where 0 <= it <= 20

// One direction of a player, who has tired by giving some breaths that only just registered.
type Fatigue { soft: Soft, weak_breaths: Count }

fn tired_player(sip: Fatigue, puff: Fatigue, settings: Settings) -> Player {
  var player = Player(soft_breaths(sip.soft, puff.soft), [soft_only], settings)
  player.rest(10ms)
  for (direction, fatigue) in [(Direction.sip, sip), (Direction.puff, puff)] {
    for _ in 0..fatigue.weak_breaths {
      player.blow(sign(direction) * player.decoder.thresholds(direction).begin, 50ms)
      player.rest(50ms)
    }
  }

  _ = player.events()
  player
}

fn sign(direction: Direction) -> Int {
  if direction == :puff { 1 } else { -1 }
}

fn button(direction: Direction) -> Int {
  if direction == :puff { 1 } else { 5 }
}

test "whatever my strengths, a faint, steady pressure presses nothing and leaves nothing stuck" (
  sip: Fatigue,
  puff: Fatigue,
  drift_percent_per_second: Percent,
  seconds: Count,
  pause: Count,
) {
  rested = tired_player(sip, puff, Settings { drift_percent_per_second })
  for direction in Direction.all {
    // These are each side of every threshold that a faint pressure can reach.
    begin = rested.decoder.thresholds(direction).begin
    ends = Direction.all.map(other => rested.decoder.thresholds(other).end)
    for faint in [ends[0] - 1, ends[0], ends[1] - 1, ends[1], begin - 1].filter(it => it < begin) {
      var lulled = copy rested
      lulled.blow(sign(direction) * faint, seconds * 1s)
      lulled.rest(pause * 50ms)
      expect lulled.events().is_empty()

      for next in Direction.all {
        var player = copy lulled
        began = player.now.ms()
        player.blow(sign(next) * if next == :puff { puff.soft } else { sip.soft }, 200ms)
        player.rest(1s)
        expect player.events() == "+{button(next)}@{began} -{button(next)}@{began + 200}"
      }
    }
  }
}

type Noise = Int where 1 <= it <= 4
type Sign = Int where -1 <= it <= 1

// For this many samples and one more, the sensor reads low, true or high by all of its noise.
type Stray { sign: Sign, length: Count }
type Strays = List<Stray> where 1 <= it.size <= 6

test "however weak or tired I am, and whatever the noise does, slow drift presses nothing" (
  noise: Noise,
  above_weakest: [Count; 2],
  weak_breaths: Count,
  toward: Direction,
  strays: Strays,
) {
  weakest = 8 * noise
  profile = Profile {
    resting: 2000,
    noise: u32(noise),
    sip: Strength { soft: u32(weakest + above_weakest[0]), hard: none },
    puff: Strength { soft: u32(weakest + above_weakest[1]), hard: none },
  }

  var player = Player(profile, [soft_only], Settings { ease_floor_percent: 0 })
  player.rest(10ms)
  for _ in 0..weak_breaths {
    player.give(Direction.all.map(way => sign(way) * player.decoder.thresholds(way).begin))
  }

  _ = player.events()
  errors = strays.flat_map(stray => List.filled(stray.length + 1, stray.sign * noise))
  for i in 0..8000 {
    if i % 1000 == 0 { player.resting += sign(toward) }
    player.blow(errors[i % errors.size], 10ms)
  }

  expect player.events().is_empty()
  expect (player.decoder.resting_pressure() - player.resting).abs() <= noise

  began = player.now.ms()
  player.give([-weakest - above_weakest[0], weakest + above_weakest[1]])
  expect player.events() == "+5@{began} -5@{began + 200} +1@{began + 800} -1@{began + 1000}"
}

// The rest of these are among the limits that README.md gives on faint breaths and drift.

test "a held breath that fades below both end thresholds counts as rest" {
  var player = Player(soft_breaths(sip: 100, puff: 300), [soft_only])
  player.blow_each([(0, 1s), (300, 2s), (24, 20s)])
  expect player.decoder.resting_pressure() == 2024
  player.rest(20s)
  expect player.decoder.resting_pressure() == 2000 and player.events() == "+1@1000 -1@3000"
}

test "a puff that rises by small steps is taken for drift, and letting go looks like a sip" {
  (step, after_letting_go, after_a_sip) = each((10, "", "+5@90000"), (20, "+5@30000", ""))
  var player = Player(soft_breaths(sip: 100, puff: 300), [soft_only])
  for steps in 1..=3 { player.blow(steps * step, 10s) }
  player.rest(1m)
  expect player.events() == after_letting_go
  player.blow(-100, 200ms)
  player.rest(1m)
  expect player.events() == after_a_sip

  expect player.decoder.release_all() == [Event { action: :release, button: 5 }]
  player.rest(1m)
  expect player.decoder.is_waiting_for_rest()
}

test "easing can strand a faint pressure that was learned, unless I pause after letting go" {
  (pause, expected) = each((0s, "+5@30000"), (1s, "+5@31000 -5@31200"))
  var player = Player(soft_breaths(sip: 160, puff: 200), [soft_only])
  player.blow(39, 20s)
  player.rest(pause)
  began = player.now.ms()
  player.blow(-100, 200ms)
  player.rest(9800ms)
  expect player.events() == "+5@{began} -5@{began + 200}"

  player.blow(-160, 200ms)
  player.rest(1m)
  expect player.events() == expected
}

test "noise can carry a faint pressure across the end threshold, and then my next breath sticks" {
  // Both readings are within 1 of a steady pressure of 39, and the sip's end threshold is 40.
  (later, expected) = each((39, "+5@81000 -5@81200"), (40, "+5@81000"))
  var player = Player(soft_breaths(sip: 160, puff: 200), [soft_only])
  player.blow_each([(0, 1s), (39, 10s), (later, 10s), (0, 1m), (-160, 200ms), (0, 1m)])
  expect player.events() == expected
}

test "drift isn't followed while I play without a pause, and in the end a button stays down" {
  (pause, last_event) = each((400ms, "+5@"), (800ms, "-5@"))
  var player = Player(fresh, [soft_only]).ready_at_0()
  player.rest(1s)
  while player.now < 1m {
    player.resting = 2000 - player.now / 1s
    player.blow(-160, 200ms)
    player.rest(pause)
  }

  player.rest(1m)
  expect player.log.last() is some(event) and event.starts_with(last_event)
}
