// Buttons that stay down after their breath.
import ./player { Player, stronger_hard }
import ./sippuff { Actions, Bindings, Event }

const two_latches = Bindings {
  puff: Actions { soft: :press(1), hard: :latch(2) },
  sip: Actions { soft: :latch(1) },
}

test "two latches of a button aren't rivals, and a quick second one waits for the shortest press" {
  var player = Player(stronger_hard, [
    Bindings { puff: Actions { soft: :latch(1), hard: :latch(1) } },
  ]).rested_until(1s)
  for offset in [200, 0, 200] { player.blow(offset, 10ms) }
  expect not player.decoder.is_latched(1)
  player.blow(200, 190ms)
  player.rest(600ms)
  expect player.events() == "+1@1000 -1@1040"
}

test "pressing a button and latching it are rivals" {
  var player = Player(stronger_hard, [
    Bindings { puff: Actions { soft: :latch(1), hard: :press(1) } },
  ]).rested_until(1s)
  player.give([200])
  expect player.events() == "+1@1120" and player.decoder.is_latched(1)
}

test "a plain press ends its own button's latch, and no other" {
  var player = Player(stronger_hard, [two_latches]).rested_until(1s)
  player.give([-160, 520, 200])
  expect player.events() == "+1@1000 +2@1800 -1@2720 +1@2720 -1@2800"
  expect not player.decoder.is_latched(1) and player.decoder.is_latched(2)
}

test "latching a button that's down but not latched presses it again" {
  (offsets, expected) =
    each(([200, 0, -160], "+1@1010 -1@1020 +1@1020"), ([200, -160, 0], "+1@1010 -1@1010 +1@1010"))

  var player = Player(stronger_hard, [two_latches]).rested_until(1s)
  for offset in offsets { player.blow(offset, 10ms) }
  player.rest(1s)
  expect player.events() == expected
}

test "a breath that latches does nothing more, and begins no double" {
  puff = Actions { soft: :press(1), hard: :latch(2), held: :press(3), doubled: :press(4) }
  var player = Player(stronger_hard, [Bindings { puff }]).rested_until(1s)
  length = each(50ms, 1s)
  player.blow(520, 10ms)
  player.blow(200, length)
  player.rest(40ms)
  player.give([200])
  expect player.events() == "+2@1000 +1@{1450 + length.ms()} -1@{1490 + length.ms()}"
}

test "a breath that latches is still a breath, so rest may be lost if it never ends" {
  var player = Player(stronger_hard, [two_latches]).rested_until(1s)
  player.blow(-160, 30s)
  expect not player.decoder.may_have_lost_rest()
  player.blow(-160, 10ms)
  expect player.decoder.may_have_lost_rest() and player.decoder.resting_pressure() == 2000
}

type Loss = late_sample | early_sample | tick

test "a loss of samples ends every latch" {
  (loss, at) = each((Loss.late_sample, 3000), (:early_sample, 2000), (:tick, 2690))
  var player = Player(stronger_hard, [two_latches]).rested_until(1s)
  player.give([-160, 520])
  if loss == :tick { player.tick(at * 1ms) } else { player.now = at * 1ms }
  player.rest(10ms)
  expect not player.decoder.is_latched(1) and not player.decoder.is_latched(2)
  player.give([520])
  expect player.events() == "+1@1000 +2@1800 -1@{at} -2@{at} +2@{at + 10}"
}

test "so does releasing everything" {
  var player = Player(stronger_hard, [two_latches]).rested_until(1s)
  player.give([520])
  expect player.decoder.release_all() == [Event { action: :release, button: 2 }]
  expect not player.decoder.is_latched(2)
}
