// Examples that meet the conditions of the rules in the proved_*.stet files, since a rule whose
// conditions nothing could meet would be proved too. test/conditions.sh checks that they do.
import ./player { Player, fresh, soft_and_hard, soft_breaths, soft_only, stronger_hard }

// Returns a player's next samples, which are these distances from rest and 10 ms apart. A timer
// ticks between them.
fn next_samples(player: Player, offsets: [Int]) -> List<Sample> {
  List.filled_by(offsets.size, i => Sample {
    at: player.now + i * 10ms,
    pressure: i32(player.resting + offsets[i]),
    ticks: [player.now + i * 10ms - 5ms],
  })
}

const every_gesture = Bindings {
  puff: Actions { soft: :press(1), hard: :press(2), held: :press(3), doubled: :press(4) },
  sip: Actions { soft: :press(5), hard: :press(6), held: :press(7), doubled: :press(8) },
}

test "the rules on a hard breath and a lone action apply to an ordinary puff" {
  samples = [2120, 2250, 2400, 2500, 2200, 2000, 2000, 2200]
  timed = List.filled_by(samples.size, i => Sample { at: i * 10ms, pressure: i32(samples[i]) })
  expect hard_breath_is_not_also_soft(
    Player(fresh, [soft_and_hard]).ready_at_0().decoder,
    :puff,
    timed[..3],
    timed[3..],
  )
  for bindings in [
    soft_only,
    Bindings {
      puff: Actions { soft: :press(1), hard: :press(1), held: :press(1), doubled: :press(1) },
    },
  ] {
    expect lone_action_is_done_at_once(
      Player(fresh, [bindings]).ready_at_0().decoder,
      :puff,
      :press(1),
      timed[0],
    )
  }
}

test "the hard rule applies whatever came just before" {
  (offset, pause, expected) = each(
    (-400, 0ms, "+6@0 -6@50 +2@70"),  // A sip holds its button.
    (-160, 0ms, "+5@50 +2@70"),       // A sip is undecided.
    (-160, 50ms, "+5@100 +2@120"),    // A sip waits for its double.
    (200, 200ms, "+1@250 +2@270"),    // A puff's wait runs out just as the hard one begins.
    (200, 190ms, "+4@240"),           // The hard puff completes a double.
  )

  var player = Player(fresh, [every_gesture]).ready_at_0()
  player.blow(offset, 50ms)
  player.rest(pause)
  samples = next_samples(player, [120, 250, 400, 500, 200, 0, 0, 200])
  expect hard_breath_is_not_also_soft(player.decoder, :puff, samples[..3], samples[3..])

  for rising in [120, 250, 400] { player.blow(rising, 10ms) }
  expect player.events() == expected
}

test "the hard rule applies to a puff that settles one switch and makes another" {
  var player = Player(stronger_hard, [
    Bindings {
      puff: Actions { soft: :press(1) },
      sip: Actions { soft: :switch_to(1), doubled: :press(8) },
    },
    Bindings { puff: Actions { soft: :latch(3), hard: :switch_to(0) } },
  ]).rested_until(1s)

  player.blow(-160, 50ms)
  player.rest(50ms)
  offsets = [120, 250, 400, 500, 200, 0, 0]
  samples = next_samples(player, offsets)
  expect hard_breath_is_not_also_soft(player.decoder, :puff, samples[..3], samples[3..])

  for offset in offsets { player.blow(offset, 10ms) }
  player.rest(1s)
  expect player.events() == "L1@1100 L0@1120"
}

test "the rules on hard and soft breaths apply whenever the caller chooses a layer" {
  player = Player(stronger_hard, [
    Bindings { ..every_gesture, sip: Actions { soft: :switch_to(1) } },
    Bindings { puff: Actions { soft: :press(9) }, sip: Actions { soft: :switch_to(0) } },
  ]).rested_until(1s)

  var hard = next_samples(player, [120, 250, 400, 200, 0, 0, 200])
  var soft = next_samples(player, [120, 200, 200, 0, 0, 0, 200])
  at = each(0..7)
  hard[at].choices = [1, 7]
  soft[at].choices = [1, 7]
  expect hard_breath_is_not_also_soft(player.decoder, :puff, hard[..3], hard[3..])
  expect soft_action_is_done_in_the_end(player.decoder, :puff, soft[..3], soft[3..])
}

test "the rule on a broken breath applies after a tick that found the deadline passed" {
  var player = Player(fresh, [soft_and_hard]).ready_at_0()
  player.blow(200, 20ms)
  var tail = next_samples(player, [250, 500, 200, 60])
  tail[0].ticks = [110ms]
  expect broken_breath_presses_nothing(player.decoder, :puff, tail)
}

test "the rule on a soft breath applies whatever follows it" {
  player = Player(fresh, [each(soft_only, soft_and_hard, every_gesture)]).ready_at_0()
  length = each(3, 20, 40)
  next = List.filled(each(1, 19, 20), 0) + [each(0, 200, -160)]
  samples = next_samples(player, List.filled(length, 200) + next)
  expect soft_action_is_done_in_the_end(player.decoder, :puff, samples[..length], samples[length..])
}

test "the rules on lost rest apply to a sensor that jumps, during play or before it" {
  settings = Settings { lost_rest_time: each(some(1s), none) }
  var player = Player(fresh, [soft_only], settings).ready_at_0()
  samples = next_samples(player, List.filled(150, -100))
  expect long_breath_is_reported(player.decoder, :sip, samples)
  expect long_wait_is_reported(Decoder(fresh, [soft_only], settings), samples)

  player.tick(-5s)
  expect long_wait_is_reported(player.decoder, samples)
}

test "the rule on a button that stays down applies to a sensor that jumps" {
  var player = Player(fresh, [soft_only], Settings { lost_rest_time: 1s }).ready_at_0()
  player.blow(-100, 10ms)
  expect lasting_press_is_reported(player.decoder, next_samples(player, List.filled(150, -100)))
}

test "the rule on faint pressures applies to a player who has been resting" {
  (offset, noise) = each(
    (39, 0),
    (45, 0),
    (99, 0),
    (-39, 0),
    (-79, 0),
    (31, 4),
    (48, 4),
    (91, 4),
    (-31, 4),
    (-71, 4),
  )

  var player = Player(fresh, [soft_only]).ready_at_0()
  player.rest(1s)
  build_up = each(0, 15, 400)
  stretches = [
    List.filled_by(15, i => offset * i / 14),
    List.filled(990, offset),
    List.filled_by(15, i => offset * (14 - i) / 14),
    List.filled(10, 0),
    List.filled_by(build_up, i => -30 * i / build_up),
    List.filled(20, -160),
    [0],
  ]

  var played = List<List<Sample>>()
  for offsets in stretches {
    noisy = List.filled_by(offsets.size, i => offsets[i] + noise * (i % 3 - 1))
    played.push(next_samples(player, noisy))
    player.now += offsets.size * 10ms
  }

  faint = Faint { rest: 2000, pressure: i32(2000 + offset), noise: u32(noise) }
  expect faint_pressure_leaves_nothing_stuck(
    player.decoder,
    faint,
    played[..4],
    :sip,
    played[4],
    played[5],
    played[6][0],
  )
}

test "the limit on rest's speed applies to a pressure that pulls it all the way" {
  var player = Player(fresh, [soft_only]).ready_at_0()
  rest_moves_within_its_limit(edit player.decoder, next_samples(player, List.filled(500, 39)))
  expect player.decoder.resting_pressure() == 2022
}

test "the rule on drift applies to a noisy sensor that drifts at 99% of the limit" {
  // The limit is 4.8 units a second, and this is 49/1024 of a unit every 10 ms.
  slope = each(49, -49)
  var player = Player(fresh, [soft_only]).ready_at_0()
  levels = List.filled_by(1200, i => 2000 * 1024 + i * slope)
  offsets = List.filled_by(1200, i => i * slope / 1024 + i * 5 % 7 - 3)
  samples = next_samples(player, offsets)
  drift = Drift { samples, levels, noise: 4 * 1024, period: 10ms, step: 15 * 49 }
  expect slow_drift_is_followed(edit player.decoder, drift, 2000, 2000)
  expect (player.decoder.resting_pressure() - 2000).abs() > 50
}

test "the rule on slow drift applies to the weakest player" {
  var player = Player(soft_breaths(sip: 32, puff: 32), [soft_only])
  player.rest(10ms)
  levels = List.filled_by(1200, i => 2000 * 1024 + i * 8)
  samples = next_samples(player, List.filled_by(1200, i => i * 8 / 1024 + i * 5 % 7 - 3))
  drift = Drift { samples, levels, noise: 4 * 1024, period: 10ms, step: 15 * 8 }
  expect slow_drift_is_followed(edit player.decoder, drift, 2000, 2000)
  expect player.decoder.resting_pressure() >= 2008
}

test "the rule on a breath's edges applies to a puff that's faint for 150 ms at each end" {
  var player = Player(fresh, [soft_only]).ready_at_0()
  player.rest(1s)
  faint = List.filled(15, 39)
  samples = next_samples(player, faint + List.filled(20, 200) + faint + List.filled(100, 0))
  expect edges_of_a_breath_are_not_learned(
    player.decoder,
    2000,
    2000,
    samples[..15],
    samples[15..35],
    samples[35..50],
    samples[50..],
  )
}
