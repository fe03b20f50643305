// Layers that the caller chooses.
import ./player { Player, breaths_of, offsets_of, stronger_hard }
import ./sippuff { Actions, Bindings }

const three_layers = [
  Bindings {
    puff: Actions { soft: :press(1), hard: :latch(2) },
    sip: Actions { soft: :switch_to(1) },
  },
  Bindings { puff: Actions { soft: :press(3) }, sip: Actions { soft: :switch_to(2) } },
  Bindings {
    puff: Actions { soft: :press(4), hard: :latch(2) },
    sip: Actions { soft: :switch_to(0) },
  },
]

test "I'm in a chosen layer at once, though no switch leads straight there" {
  var player = Player(stronger_hard, three_layers).rested_until(900ms)
  expect player.choose(2) and player.decoder.layer() == 2
  player.rest(100ms)
  player.give([200, -160, 200])
  expect player.events() == "L2@900 +4@1120 -4@1200 L0@1800 +1@2720 -1@2800"
}

test "a latch outlasts the caller's choices" {
  var player = Player(stronger_hard, three_layers).rested_until(1s)
  for (offset, layer) in [(520, u8(1)), (200, 2)] {
    player.blow(offset, 200ms)
    player.rest(300ms)
    expect player.choose(layer) and player.decoder.is_latched(2)
    player.rest(300ms)
    expect player.decoder.is_latched(2)
  }

  player.give([520])
  expect player.events() == "+2@1000 L1@1500 +3@1800 -3@2000 L2@2300 -2@2600"
  expect not player.decoder.is_latched(2)
}

test "a button that I'm holding comes up when it would have" {
  var player = Player(stronger_hard, three_layers).rested_until(1s)
  player.blow(200, 500ms)
  expect player.choose(1)
  player.blow(200, 500ms)
  player.rest(600ms)
  player.give([200])
  expect player.events() == "+1@1120 L1@1500 -1@2000 +3@2600 -3@2800"
}

test "a layer that doesn't exist is refused" {
  var player = Player(stronger_hard, three_layers).rested_until(1s)
  player.blow(-160, 200ms)
  player.rest(300ms)
  expect not player.choose(3) and not player.choose(255)
  player.rest(300ms)
  player.give([200])
  expect player.events() == "L1@1000 +3@1800 -3@2000"
}

test "the caller may choose the layer that I'm in before every sample" {
  var player = Player(stronger_hard, three_layers)
  for offset in offsets_of([(0, 1s)] + breaths_of([200])) {
    expect player.choose(0)
    player.blow(offset, 10ms)
  }

  expect player.events() == "+1@1120 -1@1200"
}

test "a caller that chooses layer 0 before every sample undoes my switch" {
  (is_choosing, expected, last_layer) =
    each((true, "L1@1000 L0@1010 +1@1800 -1@2000", 0), (false, "L1@1000 +3@1800 -3@2000", 1))

  var player = Player(stronger_hard, [
    Bindings { puff: Actions { soft: :press(1) }, sip: Actions { soft: :switch_to(1) } },
    Bindings { puff: Actions { soft: :press(3) }, sip: Actions { soft: :switch_to(0) } },
  ])

  for offset in offsets_of([(0, 1s)] + breaths_of([-160, 200])) {
    if is_choosing { expect player.choose(0) }
    player.blow(offset, 10ms)
  }

  expect player.events() == expected and player.decoder.layer() == last_layer
}

test "a choice needs no sample before it, and doesn't put off the deadline" {
  var player = Player(stronger_hard, three_layers)
  expect player.choose(2) and player.decoder.deadline() is none
  player.rest(1s)
  player.give([520])
  player.now = 1850ms
  expect player.choose(1) and player.decoder.deadline() == 1890ms
  released = each(1890, 2200)
  if released < 2200 { player.tick(released * 1ms) }
  player.now = 2200ms
  player.rest(1s)
  player.give([200])
  expect player.events() == "L2@0 +2@1000 L1@1850 -2@{released} +3@3200 -3@3400"
}

test "a breath that's undecided at a choice is read by the layer in which it began" {
  (offset, expected) = each((520, "+2@1050"), (200, "+1@1120 -1@1250"), (0, "+1@1050 -1@1090"))
  var player = Player(stronger_hard, three_layers).rested_until(1s)
  player.blow(200, 50ms)
  expect player.choose(1)
  player.give([offset, 200])
  expect player.events() == "L1@1050 {expected} +3@1850 -3@2050"
}

const doubles = [
  Bindings {
    puff: Actions { soft: :press(1), doubled: :press(2) },
    sip: Actions { soft: :switch_to(2), hard: :switch_to(1) },
  },
  Bindings { puff: Actions { soft: :press(3) }, sip: Actions { soft: :switch_to(0) } },
  Bindings {
    puff: Actions { soft: :press(4), doubled: :press(5) },
    sip: Actions { soft: :switch_to(0) },
  },
]

test "a double's two breaths have to begin in the same layer" {
  var player = Player(stronger_hard, doubles).rested_until(1s)
  player.blow(200, 100ms)
  player.rest(50ms)
  (layer, then, offset, expected) = each(
    (u8(1), u8(1), 0, "L1@1150 +1@1300 -1@1340"),
    (1, 1, 200, "L1@1150 +1@1200 +3@1200 -1@1240 -3@1400"),
    (2, 2, 200, "L2@1150 +1@1200 -1@1240 +4@1600 -4@1640"),
    (1, 0, 200, "L1@1150 L0@1200 +2@1200 -2@1400"),
    (0, 3, 200, "+2@1200 -2@1400"),
  )

  _ = player.choose(layer)
  player.rest(50ms)
  _ = player.choose(then)
  player.give([offset])
  expect player.events() == expected
}

test "a switch that's undecided at a choice still happens" {
  var player = Player(stronger_hard, doubles).rested_until(1s)
  player.blow(-160, 50ms)
  expect player.choose(1)
  player.give([-160])
  expect player.events() == "L1@1050 L2@1120"
}
