import ./player { Player, soft_and_hard, soft_only }
import ./sippuff { Settings }

test "play goes on while the sensor drifts by more than a hard breath" {
  slope = each(-1, 1)
  var player = Player(soft_and_hard)
  for _ in 0..200 {
    player.resting += 3 * slope
    player.rest(2s)
    player.blow(200, 200ms)
    expect player.log.last() is some(event) and event.starts_with("+1@")
  }

  expect player.log.size == 399
  expect (player.decoder.resting_pressure() - player.resting).abs() <= 1
}

test "a breath that's held for ten minutes isn't learned, even as it sags" {
  var player = Player(soft_only)
  for offset in [200, 150, 100, 60, 50] { player.blow(offset, 2m) }
  expect player.decoder.resting_pressure() == 2000
  player.rest(1s)
  expect player.events() == "+1@0 -1@600000"
}

test "a breath that's too weak to press anything isn't learned" {
  var player = Player(soft_only)
  player.blow(each(50, 99, -40, -79), 1m)
  expect player.decoder.resting_pressure() == 2000 and player.events().is_empty()
}

test "a breath that's held across a loss of samples isn't learned" {
  var player = Player(soft_only)
  player.blow(200, 1s)
  player.tick(5s)
  player.blow(200, 1m)
  expect player.decoder.resting_pressure() == 2000
}

test "the faint start and end of a breath aren't learned" {
  var player = Player(soft_only, Settings { drift_percent_per_second: 100 })
  player.rest(1s + each(0..15) * 10ms)
  player.blow(45, 150ms)
  player.blow(200, 1s)
  player.blow(45, 150ms)
  for _ in 0..100 {
    expect player.decoder.resting_pressure() == 2000
    player.rest(10ms)
  }
}

test "a puff that takes five seconds to build up still registers" {
  var player = Player(soft_only)
  player.rest(1s)
  for offset in 0..200 by 2 { player.blow(offset, 50ms) }
  expect player.log.size == 1 and player.decoder.resting_pressure() <= 2006
}

test "the resting pressure moves no faster than its limit" {
  // 3% of the soft sip is 4.8 a second, and the first 0.3 s teach it nothing.
  (percent, expected) = each((u8(0), 2000), (u8(3), 2022), (u8(100), 2039))
  var player = Player(soft_only, Settings { drift_percent_per_second: percent })
  player.blow(39, 5s)
  expect player.decoder.resting_pressure() == expected
}

test "an estimate that's below zero or at the sensor's limit is exact" {
  pressure = each(i32.min_value(), i32(-7), i32.max_value())
  var baseline = Baseline(pressure, 200, 3)
  for i in 0..100 { baseline.observe(i * 10ms, pressure) }
  expect baseline.pressure() == pressure
}
