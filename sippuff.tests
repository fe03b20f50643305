import ./player { Player, fresh, soft_and_hard, soft_only }

test "a button is down for as long as the breath lasts" {
  var player = Player(fresh, [soft_only]).ready_at_0()
  player.blow(200, 300ms)
  player.blow(-160, 100ms)
  player.rest(100ms)
  expect player.events() == "+1@0 -1@300 +5@300 -5@400"
}

test "a breath begins at one threshold and ends below a lower one" {
  var player = Player(fresh, [soft_only], Settings { ease_floor_percent: 100 }).ready_at_0()
  for offset in [99, 100, 50, 120, 49, 99] { player.blow(offset, 100ms) }
  expect player.events() == "+1@100 -1@400"
}

test "a hard puff doesn't press soft on its way up or down" {
  var player = Player(fresh, [soft_and_hard]).ready_at_0()
  for offset in [120, 250, 349, 350, 500, 300, 200, 120, 60, 0] { player.blow(offset, 30ms) }
  expect player.events() == "+2@90 -2@270"
}

test "a puff doesn't wait for a double that has the same button" {
  var player =
    Player(fresh, [Bindings { puff: Actions { soft: :press(1), doubled: :press(1) } }]).ready_at_0()
  player.blow_each([(0, 1s), (200, 150ms), (0, 100ms), (200, 150ms), (0, 1s)])
  expect player.events() == "+1@1000 -1@1150 +1@1250 -1@1400"
}

test "a brief breath is still down long enough for a game to see" {
  var player = Player(fresh, [soft_and_hard]).ready_at_0()
  player.blow(200, 20ms)
  player.blow(-400, 10ms)
  player.rest(100ms)
  expect player.events() == "+1@20 +6@20 -1@60 -6@60"
}

test "one bad reading can press a button, or split a hard puff so that its tail presses soft" {
  var player = Player(fresh, [soft_and_hard]).ready_at_0()
  player.blow_each([(500, 10ms), (0, 90ms), (500, 100ms), (0, 10ms), (200, 200ms)])
  expect player.events() == "+2@0 -2@40 +2@100 -2@200 +1@330"
}

test "a button that both directions share can be released and pressed in one call" {
  var player = Player(fresh, [
    Bindings { sip: Actions { soft: :press(1) }, puff: Actions { soft: :press(1) } },
  ]).ready_at_0()
  player.blow(-160, 100ms)
  player.blow(200, 100ms)
  expect player.events() == "+1@0 -1@100 +1@100"
}

test "when samples stop, the button comes up at the deadline, once" {
  var player = Player(fresh, [soft_only]).ready_at_0()
  player.blow(200, 50ms)
  expect player.decoder.deadline() == 140ms
  for now in [30ms, 139ms, 140ms, 500ms] { player.tick(now) }
  expect player.decoder.deadline() is none
  player.rest(100ms)
  expect player.events() == "+1@0 -1@140"
}

test "a late sample releases the button even if nobody ticked" {
  var player = Player(fresh, [soft_only]).ready_at_0()
  player.blow(200, 50ms)
  player.now = 140ms
  player.blow(200, 50ms)
  expect player.events() == "+1@0 -1@140"
}

test "a clock that's set back releases the button, and play goes on" {
  var player = Player(fresh, [soft_only]).ready_at_0()
  player.blow(200, 50ms)
  if each(true, false) { player.tick(-5s) } else { player.now = -5s }
  player.rest(100ms)
  player.blow(200, 50ms)
  expect player.events() == "+1@0 -1@-5000 +1@-4900"
}

test "a tick that's a whole timeout before the latest sample counts as a loss" {
  (now, expected) = each((-59ms, "+1@0"), (-60ms, "+1@0 -1@-60"))
  var player = Player(fresh, [soft_only]).ready_at_0()
  player.blow(200, 50ms)
  player.tick(now)
  expect player.events() == expected
}

test "the tail of a hard puff isn't soft when samples come back" {
  var player = Player(fresh, [soft_and_hard]).ready_at_0()
  player.blow(500, 50ms)
  player.tick(200ms)
  player.blow(200, 300ms)
  player.rest(100ms)
  player.blow(200, 200ms)
  expect player.events() == "+2@0 -2@200 +1@720"
}

test "a gesture that's undecided when samples stop presses nothing later" {
  var player =
    Player(fresh, [Bindings { puff: Actions { soft: :press(1), doubled: :press(4) } }]).ready_at_0()
  player.blow(200, 50ms)
  player.rest(each(0ms, 50ms))
  player.tick(5s)
  player.rest(1s)
  expect player.events().is_empty()
}

test "a breath that's under way at the first sample presses nothing" {
  var decoder = Decoder(fresh, [soft_only], Settings {})
  expect decoder.push(0ms, 2200).is_empty() and decoder.push(10ms, 2000).is_empty()
  expect decoder.push(20ms, 2200) == [Event { action: :press, button: 1 }]
}

test "the tube counts as at rest below its own side's end threshold, even where that isn't learned" {
  var player = Player(fresh, [soft_only]).ready_at_0()
  player.tick(1s)
  player.blow(50, 1s)
  expect player.decoder.is_waiting_for_rest()
  player.blow(49, 1s)
  expect not player.decoder.is_waiting_for_rest() and player.decoder.resting_pressure() == 2000
}

test "a saved profile whose resting pressure is out of date can be noticed" {
  var decoder = Decoder(fresh, [soft_only], Settings {})
  for i in 0..100 {
    expect decoder.push(i * 10ms, 2300).is_empty() and decoder.is_waiting_for_rest()
  }

  decoder = Decoder(Profile { ..fresh, resting: 2300 }, [soft_only], Settings {})
  expect decoder.push(1s, 2300).is_empty() and not decoder.is_waiting_for_rest()
}

test "the defaults are the ones that README.md and NOTES.md give" {
  expect Settings.defaults() == Settings {
    decision_window: 120ms,
    hold_time: 400ms,
    double_gap: 200ms,
    min_press: 40ms,
    signal_timeout: 100ms,
    drift_percent_per_second: 3,
    ease_floor_percent: 60,
    lost_rest_time: 30s,
  }
}

test "settings that make no sense are refused" {
  bad = each(
    Settings { decision_window: 0s },
    Settings { hold_time: 120ms },
    Settings { double_gap: 0s },
    Settings { min_press: -1ms },
    Settings { min_press: 0s },
    Settings { signal_timeout: 0s },
    Settings { drift_percent_per_second: 101 },
    Settings { ease_floor_percent: 101 },
    Settings { lost_rest_time: 0s },
    Settings { lost_rest_time: -1us },
  )

  expect Decoder(fresh, [soft_only], bad) fails :bad_settings
}

test "a profile whose breaths can't be told apart is refused" {
  bad = each(
    Profile { ..fresh, noise: 0 },
    Profile { ..fresh, noise: 21 },
    Profile { ..fresh, puff: Strength { soft: 200, hard: 299 } },
    Profile { ..fresh, sip: none, puff: none },
  )

  expect Decoder(bad, [soft_only], Settings {}) fails :bad_profile
}

test "only the breaths that are bound have to be measured" {
  soft_puffs = Profile { ..fresh, sip: none, puff: Strength { soft: 200, hard: none } }
  expect Decoder(
    soft_puffs,
    [Bindings { puff: Actions { soft: :press(1), held: :press(3) } }],
    Settings {},
  ) succeeds
  expect Decoder(soft_puffs, [soft_only], Settings {}) fails :not_calibrated(:sip)
  expect Decoder(
    soft_puffs,
    [Bindings { puff: Actions { hard: :press(2) } }],
    Settings {},
  ) fails :not_calibrated(:puff)
}
