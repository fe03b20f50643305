import ./player { Player, fresh, soft_and_hard, stronger_hard }
import ./sippuff { Actions, Bindings, Profile, Settings }

const calibrated = Thresholds { begin: 100, end: 50, hard: 350 }

// Gives one breath, and returns the button that it pressed.
fn button_for(edit player: Player, offset: Int) -> Text {
  player.blow(offset, 200ms)
  player.rest(100ms)
  player.events().cut('@').0
}

// Alternates soft and hard puffs at each strength in turn, and returns how many were misread.
fn misread(edit player: Player, percents: [Int]) -> Int {
  var count = 0
  for percent in percents {
    if button_for(edit player, 2 * percent) != "+1" { count += 1 }
    if button_for(edit player, 5 * percent) != "+2" { count += 1 }
  }

  count
}

const tiring = List.filled_by(45, i => 100 - i)

test "a player who tires is still understood, and wouldn't be without easing" {
  var eased = Player(fresh, [soft_and_hard]).ready_at_0()
  expect misread(edit eased, tiring) == 0
  expect eased.decoder.thresholds(:sip) == Thresholds { begin: 80, end: 40, hard: 280 }

  var fixed = Player(fresh, [soft_and_hard], Settings { ease_floor_percent: 100 }).ready_at_0()
  expect misread(edit fixed, tiring) == 14
  expect fixed.decoder.thresholds(:puff) == calibrated
}

test "a player who comes back rested is understood at once, and the thresholds recover" {
  var player = Player(fresh, [soft_and_hard]).ready_at_0()
  _ = misread(edit player, tiring)
  expect misread(edit player, List.filled(25, 100)) == 0
  expect player.decoder.thresholds(:puff) == calibrated
}

test "ever weaker breaths stop at the floor" {
  var player = Player(fresh, [soft_and_hard]).ready_at_0()
  for _ in 0..60 {
    _ = button_for(edit player, -player.decoder.thresholds(:sip).begin)
  }

  expect player.decoder.thresholds(:sip) == Thresholds { begin: 48, end: 24, hard: 220 }
}

test "a hard puff of 1.5 times my soft one always needs 75% of its strength" {
  profile = Profile { ..stronger_hard, puff: Strength { soft: 200, hard: 300 } }
  puffs = Bindings { puff: Actions { soft: :press(1), hard: :press(2) } }
  var player = Player(profile, [puffs]).rested_until(1s)
  player.give(List.filled(40, 120))
  _ = player.events()

  player.give([224, 225])
  expect player.events() == "+1@33120 -1@33200 +2@33800 -2@34000"
  expect player.decoder.thresholds(:puff).hard == 225
}

test "with no floor, the thresholds stop above the noise" {
  var player = Player(fresh, [soft_and_hard], Settings { ease_floor_percent: 0 }).ready_at_0()
  for _ in 0..60 {
    _ = button_for(edit player, player.decoder.thresholds(:puff).begin)
  }

  expect player.decoder.thresholds(:puff) == Thresholds { begin: 18, end: 10, hard: 275 }
}

test "only the weakest players' thresholds are above a half and a quarter of their soft breath" {
  (soft, noise, begin, end) = each(
    (8, 1, 6, 4),
    (15, 1, 7, 4),
    (16, 1, 8, 4),
    (20, 1, 10, 5),
    (32, 4, 18, 10),
    (40, 4, 20, 10),
  )
  effort = Effort(Strength { soft: u32(soft), hard: none }, u32(noise), 60)
  expect effort.thresholds() == Thresholds { begin, end, hard: none }
}

test "a player with no hard breath is eased too, and a strong breath counts as a fresh one" {
  var effort = Effort(Strength { soft: 200, hard: none }, 4, 60)
  for _ in 0..50 { effort.adapt(140) }
  expect effort.thresholds() == Thresholds { begin: 70, end: 35, hard: none }
  for _ in 0..50 { effort.adapt(900) }
  expect effort.thresholds() == Thresholds { begin: 100, end: 50, hard: none }
}

test "a hard puff that falls short doesn't raise the thresholds" {
  var player = Player(fresh, [soft_and_hard]).ready_at_0()
  _ = misread(edit player, tiring)
  before = player.decoder.thresholds(:puff)
  for _ in 0..10 { expect button_for(edit player, 270) == "+1" }
  expect player.decoder.thresholds(:puff) == before
}

test "hard puffs that keep falling short count again after a few gentle soft ones" {
  (soft, expected) = each((200, "+1"), (130, "+2"))
  var player = Player(fresh, [soft_and_hard]).ready_at_0()
  for _ in 0..100 { expect button_for(edit player, 325) == "+1" }
  for _ in 0..3 { expect button_for(edit player, soft) == "+1" }
  expect button_for(edit player, 325) == expected
}

test "a breath is judged by its peak, and not by its start or its end" {
  var player = Player(fresh, [soft_and_hard]).ready_at_0()
  for offset in [110, 200, 60, 0] { player.blow(offset, 200ms) }
  expect player.decoder.thresholds(:puff) == calibrated
}

test "a breath that a loss of samples cuts short teaches nothing" {
  var player = Player(fresh, [soft_and_hard]).ready_at_0()
  player.blow(110, 20ms)
  player.tick(1s)
  player.rest(100ms)
  expect player.decoder.thresholds(:puff) == calibrated
}

test "a breath that's too weak to register eases nothing" {
  var player = Player(fresh, [soft_and_hard]).ready_at_0()
  for _ in 0..20 { expect button_for(edit player, 99).is_empty() }
  expect player.decoder.thresholds(:puff) == calibrated
}
