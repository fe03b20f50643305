import ./player { Player, fresh, soft_and_hard, soft_breaths, soft_only, stronger_hard }

test "a button is down for as long as the breath lasts" {
  var player = Player(fresh, [soft_only]).ready_at_0()
  player.blow(200, 300ms)
  player.blow(-160, 100ms)
  player.rest(100ms)
  expect player.events() == "+1@0 -1@300 +5@300 -5@400"
}

test "a breath begins at one threshold and ends below a lower one" {
  var player = Player(fresh, [soft_only], Settings { ease_floor_percent: 100 }).ready_at_0()
  for offset in [99, 100, 50, 120, 49, 99] { player.blow(offset, 100ms) }
  expect player.events() == "+1@100 -1@400"
}

test "a hard puff doesn't press soft on its way up or down" {
  var player = Player(fresh, [soft_and_hard]).ready_at_0()
  for offset in [120, 250, 349, 350, 500, 300, 200, 120, 60, 0] { player.blow(offset, 30ms) }
  expect player.events() == "+2@90 -2@270"
}

test "a puff doesn't wait for a double that has the same button" {
  var player =
    Player(fresh, [Bindings { puff: Actions { soft: :press(1), doubled: :press(1) } }]).ready_at_0()
  player.blow_each([(0, 1s), (200, 150ms), (0, 100ms), (200, 150ms), (0, 1s)])
  expect player.events() == "+1@1000 -1@1150 +1@1250 -1@1400"
}

test "a brief breath is still down long enough for a game to see" {
  var player = Player(fresh, [soft_and_hard]).ready_at_0()
  player.blow(200, 20ms)
  player.blow(-400, 10ms)
  player.rest(100ms)
  expect player.events() == "+1@20 +6@20 -1@60 -6@60"
}

test "one bad reading can press a button, or split a hard puff so that its tail presses soft" {
  var player = Player(fresh, [soft_and_hard]).ready_at_0()
  player.blow_each([(500, 10ms), (0, 90ms), (500, 100ms), (0, 10ms), (200, 200ms)])
  expect player.events() == "+2@0 -2@40 +2@100 -2@200 +1@330"
}

test "a button that both directions share can be released and pressed in one call" {
  var player = Player(fresh, [
    Bindings { sip: Actions { soft: :press(1) }, puff: Actions { soft: :press(1) } },
  ]).ready_at_0()
  player.blow(-160, 100ms)
  player.blow(200, 100ms)
  expect player.events() == "+1@0 -1@100 +1@100"
}

test "when samples stop, the button comes up at the deadline, once" {
  var player = Player(fresh, [soft_only]).ready_at_0()
  player.blow(200, 50ms)
  expect player.decoder.deadline() == 140ms
  for now in [30ms, 139ms, 140ms, 500ms] { player.tick(now) }
  expect player.decoder.deadline() is none
  player.rest(100ms)
  expect player.events() == "+1@0 -1@140"
}

test "a late sample releases the button even if nobody ticked" {
  var player = Player(fresh, [soft_only]).ready_at_0()
  player.blow(200, 50ms)
  player.now = 140ms
  player.blow(200, 50ms)
  expect player.events() == "+1@0 -1@140"
}

test "a clock that's set back releases the button, and play goes on" {
  var player = Player(fresh, [soft_only]).ready_at_0()
  player.blow(200, 50ms)
  if each(true, false) { player.tick(-5s) } else { player.now = -5s }
  player.rest(100ms)
  player.blow(200, 50ms)
  expect player.events() == "+1@0 -1@-5000 +1@-4900"
}

test "a tick that's a whole timeout before the latest sample counts as a loss" {
  (now, expected) = each((-59ms, "+1@0"), (-60ms, "+1@0 -1@-60"))
  var player = Player(fresh, [soft_only]).ready_at_0()
  player.blow(200, 50ms)
  player.tick(now)
  expect player.events() == expected
}

test "the tail of a hard puff isn't soft when samples come back" {
  var player = Player(fresh, [soft_and_hard]).ready_at_0()
  player.blow(500, 50ms)
  player.tick(200ms)
  player.blow(200, 300ms)
  player.rest(100ms)
  player.blow(200, 200ms)
  expect player.events() == "+2@0 -2@200 +1@720"
}

test "a gesture that's undecided when samples stop presses nothing later" {
  var player =
    Player(fresh, [Bindings { puff: Actions { soft: :press(1), doubled: :press(4) } }]).ready_at_0()
  player.blow(200, 50ms)
  player.rest(each(0ms, 50ms))
  player.tick(5s)
  player.rest(1s)
  expect player.events().is_empty()
}

test "a breath that's under way at the first sample presses nothing" {
  var decoder = Decoder(fresh, [soft_only], Settings {})
  expect decoder.push(0ms, 2200).is_empty() and decoder.push(10ms, 2000).is_empty()
  expect decoder.push(20ms, 2200) == [Event { action: :press, button: 1 }]
}

test "the tube counts as at rest below its own side's end threshold, even where that isn't learned" {
  var player = Player(fresh, [soft_only]).ready_at_0()
  player.tick(1s)
  player.blow(50, 1s)
  expect player.decoder.is_waiting_for_rest()
  player.blow(49, 1s)
  expect not player.decoder.is_waiting_for_rest() and player.decoder.resting_pressure() == 2000
}

test "a saved profile whose resting pressure is out of date can be noticed" {
  var decoder = Decoder(fresh, [soft_only], Settings {})
  for i in 0..100 {
    expect decoder.push(i * 10ms, 2300).is_empty() and decoder.is_waiting_for_rest()
  }

  decoder = Decoder(Profile { ..fresh, resting: 2300 }, [soft_only], Settings {})
  expect decoder.push(1s, 2300).is_empty() and not decoder.is_waiting_for_rest()
}

test "the defaults are the ones that README.md and NOTES.md give" {
  expect Settings.defaults() == Settings {
    decision_window: 120ms,
    hold_time: 400ms,
    double_gap: 200ms,
    min_press: 40ms,
    signal_timeout: 100ms,
    drift_percent_per_second: 3,
    ease_floor_percent: 60,
    lost_rest_time: 30s,
  }
}

test "settings that make no sense are refused" {
  bad = each(
    Settings { decision_window: 0s },
    Settings { hold_time: 120ms },
    Settings { double_gap: 0s },
    Settings { min_press: -1ms },
    Settings { min_press: 0s },
    Settings { signal_timeout: 0s },
    Settings { drift_percent_per_second: 101 },
    Settings { ease_floor_percent: 101 },
    Settings { lost_rest_time: 0s },
    Settings { lost_rest_time: -1us },
  )

  expect Decoder(fresh, [soft_only], bad) fails :bad_settings
}

test "a profile whose breaths can't be told apart is refused" {
  bad = each(
    Profile { ..fresh, noise: 0 },
    Profile { ..fresh, noise: 21 },
    Profile { ..fresh, puff: Strength { soft: 200, hard: 299 } },
    Profile { ..fresh, sip: none, puff: none },
  )

  expect Decoder(bad, [soft_only], Settings {}) fails :bad_profile
}

test "only the breaths that are bound have to be measured" {
  soft_puffs = Profile { ..fresh, sip: none, puff: Strength { soft: 200, hard: none } }
  expect Decoder(
    soft_puffs,
    [Bindings { puff: Actions { soft: :press(1), held: :press(3) } }],
    Settings {},
  ) succeeds
  expect Decoder(soft_puffs, [soft_only], Settings {}) fails :not_calibrated(:sip)
  expect Decoder(
    soft_puffs,
    [Bindings { puff: Actions { hard: :press(2) } }],
    Settings {},
  ) fails :not_calibrated(:puff)
}

// Returns a player's next samples, which are these distances from rest and 10 ms apart. A timer
// ticks between them.
fn next_samples(player: Player, offsets: [Int]) -> List<Sample> {
  List.filled_by(offsets.size, i => Sample {
    at: player.now + i * 10ms,
    pressure: i32(player.resting + offsets[i]),
    ticks: [player.now + i * 10ms - 5ms],
  })
}

const every_gesture = Bindings {
  puff: Actions { soft: :press(1), hard: :press(2), held: :press(3), doubled: :press(4) },
  sip: Actions { soft: :press(5), hard: :press(6), held: :press(7), doubled: :press(8) },
}

// A rule whose conditions nothing could meet would be proved too.
test "the rules on a hard breath and a lone action apply to an ordinary puff" {
  samples = [2120, 2250, 2400, 2500, 2200, 2000, 2000, 2200]
  timed = List.filled_by(samples.size, i => Sample { at: i * 10ms, pressure: i32(samples[i]) })
  expect hard_breath_presses_only_hard(
    Player(fresh, [soft_and_hard]).ready_at_0().decoder,
    :puff,
    timed[..3],
    timed[3..],
  )
  for bindings in [
    soft_only,
    Bindings {
      puff: Actions { soft: :press(1), hard: :press(1), held: :press(1), doubled: :press(1) },
    },
  ] {
    expect lone_button_is_pressed_at_once(
      Player(fresh, [bindings]).ready_at_0().decoder,
      :puff,
      :press(1),
      timed[0],
    )
  }
}

test "the hard rule applies whatever came just before" {
  (offset, pause, expected) = each(
    (-400, 0ms, "+6@0 -6@50 +2@70"),  // A sip holds its button.
    (-160, 0ms, "+5@50 +2@70"),       // A sip is undecided.
    (-160, 50ms, "+5@100 +2@120"),    // A sip waits for its double.
    (200, 200ms, "+1@250 +2@270"),    // A puff's wait runs out just as the hard one begins.
    (200, 190ms, "+4@240"),           // The hard puff completes a double.
  )

  var player = Player(fresh, [every_gesture]).ready_at_0()
  player.blow(offset, 50ms)
  player.rest(pause)
  samples = next_samples(player, [120, 250, 400, 500, 200, 0, 0, 200])
  expect hard_breath_presses_only_hard(player.decoder, :puff, samples[..3], samples[3..])

  for rising in [120, 250, 400] { player.blow(rising, 10ms) }
  expect player.events() == expected
}

test "the hard rule applies to a puff that settles one switch and makes another" {
  var player = Player(stronger_hard, [
    Bindings {
      puff: Actions { soft: :press(1) },
      sip: Actions { soft: :switch_to(1), doubled: :press(8) },
    },
    Bindings { puff: Actions { soft: :latch(3), hard: :switch_to(0) } },
  ]).rested_until(1s)

  player.blow(-160, 50ms)
  player.rest(50ms)
  offsets = [120, 250, 400, 500, 200, 0, 0]
  samples = next_samples(player, offsets)
  expect hard_breath_presses_only_hard(player.decoder, :puff, samples[..3], samples[3..])

  for offset in offsets { player.blow(offset, 10ms) }
  player.rest(1s)
  expect player.events() == "L1@1100 L0@1120"
}

test "the rules on hard and soft breaths apply whenever the caller chooses a layer" {
  player = Player(stronger_hard, [
    Bindings { ..every_gesture, sip: Actions { soft: :switch_to(1) } },
    Bindings { puff: Actions { soft: :press(9) }, sip: Actions { soft: :switch_to(0) } },
  ]).rested_until(1s)

  var hard = next_samples(player, [120, 250, 400, 200, 0, 0, 200])
  var soft = next_samples(player, [120, 200, 200, 0, 0, 0, 200])
  at = each(0..7)
  hard[at].choices = [1, 7]
  soft[at].choices = [1, 7]
  expect hard_breath_presses_only_hard(player.decoder, :puff, hard[..3], hard[3..])
  expect soft_breath_is_pressed_in_the_end(player.decoder, :puff, soft[..3], soft[3..])
}

test "the rule on a broken breath applies after a tick that found the deadline passed" {
  var player = Player(fresh, [soft_and_hard]).ready_at_0()
  player.blow(200, 20ms)
  var tail = next_samples(player, [250, 500, 200, 60])
  tail[0].ticks = [110ms]
  expect broken_breath_presses_nothing(player.decoder, :puff, tail)
}

test "the rule on a soft breath applies whatever follows it" {
  player = Player(fresh, [each(soft_only, soft_and_hard, every_gesture)]).ready_at_0()
  length = each(3, 20, 40)
  next = List.filled(each(1, 19, 20), 0) + [each(0, 200, -160)]
  samples = next_samples(player, List.filled(length, 200) + next)
  expect soft_breath_is_pressed_in_the_end(
    player.decoder,
    :puff,
    samples[..length],
    samples[length..],
  )
}

test "the rules on lost rest apply to a sensor that jumps, during play or before it" {
  settings = Settings { lost_rest_time: each(some(1s), none) }
  var player = Player(fresh, [soft_only], settings).ready_at_0()
  samples = next_samples(player, List.filled(150, -100))
  expect long_breath_is_reported(player.decoder, :sip, samples)
  expect long_wait_is_reported(Decoder(fresh, [soft_only], settings), samples)

  player.tick(-5s)
  expect long_wait_is_reported(player.decoder, samples)
}

test "the rule on a button that stays down applies to a sensor that jumps" {
  var player = Player(fresh, [soft_only], Settings { lost_rest_time: 1s }).ready_at_0()
  player.blow(-100, 10ms)
  expect lasting_press_is_reported(player.decoder, next_samples(player, List.filled(150, -100)))
}

test "the rule on faint pressures applies to a player who has been resting" {
  (offset, noise) = each(
    (39, 0),
    (45, 0),
    (99, 0),
    (-39, 0),
    (-79, 0),
    (31, 4),
    (48, 4),
    (91, 4),
    (-31, 4),
    (-71, 4),
  )

  var player = Player(fresh, [soft_only]).ready_at_0()
  player.rest(1s)
  build_up = each(0, 15, 400)
  stretches = [
    List.filled_by(15, i => offset * i / 14),
    List.filled(990, offset),
    List.filled_by(15, i => offset * (14 - i) / 14),
    List.filled(10, 0),
    List.filled_by(build_up, i => -30 * i / build_up),
    List.filled(20, -160),
    [0],
  ]

  var played = List<List<Sample>>()
  for offsets in stretches {
    noisy = List.filled_by(offsets.size, i => offsets[i] + noise * (i % 3 - 1))
    played.push(next_samples(player, noisy))
    player.now += offsets.size * 10ms
  }

  faint = Faint { rest: 2000, pressure: i32(2000 + offset), noise: u32(noise) }
  expect faint_pressure_leaves_nothing_stuck(
    player.decoder,
    faint,
    played[..4],
    :sip,
    played[4],
    played[5],
    played[6][0],
  )
}

test "the limit on rest's speed applies to a pressure that pulls it all the way" {
  var player = Player(fresh, [soft_only]).ready_at_0()
  rest_moves_within_its_limit(edit player.decoder, next_samples(player, List.filled(500, 39)))
  expect player.decoder.resting_pressure() == 2022
}

test "the rule on drift applies to a noisy sensor that drifts at 99% of the limit" {
  // The limit is 4.8 units a second, and this is 49/1024 of a unit every 10 ms.
  slope = each(49, -49)
  var player = Player(fresh, [soft_only]).ready_at_0()
  levels = List.filled_by(1200, i => 2000 * 1024 + i * slope)
  offsets = List.filled_by(1200, i => i * slope / 1024 + i * 5 % 7 - 3)
  samples = next_samples(player, offsets)
  drift = Drift { samples, levels, noise: 4 * 1024, period: 10ms, step: 15 * 49 }
  expect slow_drift_is_followed(edit player.decoder, drift, 2000, 2000)
  expect (player.decoder.resting_pressure() - 2000).abs() > 50
}

test "the rule on slow drift applies to the weakest player" {
  var player = Player(soft_breaths(sip: 32, puff: 32), [soft_only])
  player.rest(10ms)
  levels = List.filled_by(1200, i => 2000 * 1024 + i * 8)
  samples = next_samples(player, List.filled_by(1200, i => i * 8 / 1024 + i * 5 % 7 - 3))
  drift = Drift { samples, levels, noise: 4 * 1024, period: 10ms, step: 15 * 8 }
  expect slow_drift_is_followed(edit player.decoder, drift, 2000, 2000)
  expect player.decoder.resting_pressure() >= 2008
}

test "the rule on a breath's edges applies to a puff that's faint for 150 ms at each end" {
  var player = Player(fresh, [soft_only]).ready_at_0()
  player.rest(1s)
  faint = List.filled(15, 39)
  samples = next_samples(player, faint + List.filled(20, 200) + faint + List.filled(100, 0))
  expect edges_of_a_breath_are_not_learned(
    player.decoder,
    2000,
    2000,
    samples[..15],
    samples[15..35],
    samples[35..50],
    samples[50..],
  )
}
