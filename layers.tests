import ./bindings { Actions, GestureAction }
import ./player { Player, fresh, stronger_hard }
import ./sippuff { BadSetup, Calibration, CalibrationProblem, Decoder, Profile, Settings, Strength }

// Each layer has only a soft sip, which switches to its target.
fn chain(targets: [Layer]) -> List<Bindings> {
  targets.map(target => Bindings { sip: Actions { soft: :switch_to(target) } })
}

const chains: List<(List<Layer>, BadLayers?)> = [
  ([0], none),
  ([1, 2, 0], none),
  ([1, 2, 3, 4, 5, 6, 7, 0], none),
  ([7, 0, 1, 2, 3, 4, 5, 6], none),
  ([1, 2, 3, 4, 5, 6, 7, 8, 0], :wrong_count),
  ([], :wrong_count),
  ([1, 2, 1], :bad_layer(1)),
  ([1, 2], :bad_layer(1)),
  ([1, 0, 0], :bad_layer(2)),
  ([255], :bad_layer(0)),
]

test "layers that could trap me are refused, by the lowest bad one" {
  for (targets, fault) in chains {
    var calibration = Calibration(chain(targets), Settings {})
    if fault is some(expected) {
      expect calibration.push(0s, 2000) == :failed(:bad_layers(expected))
      expect Decoder(fresh, chain(targets), Settings {}) fails :bad_layers(found)
        and found == expected
    } else {
      expect calibration.push(0s, 2000) == :rest
      expect Decoder(fresh, chain(targets), Settings {}) succeeds
    }
  }
}

test "bad settings are reported first, then bad layers, and then a bad profile or nothing bound" {
  (count, settings, refusal, problem) = each<(Int, Settings, BadSetup, CalibrationProblem)>(
    (2, Settings { min_press: 0s }, :bad_settings, :bad_settings),
    (2, Settings {}, :bad_layers(:bad_layer(1)), :bad_layers(:bad_layer(1))),
    (1, Settings {}, :bad_profile, :nothing_bound),
  )

  unbound = List.filled(count, Bindings {})
  profile = Profile { ..stronger_hard, noise: 0 }
  expect Decoder(profile, unbound, settings) fails found and found == refusal
  var calibration = Calibration(unbound, settings)
  expect calibration.push(0s, 2000) == :failed(problem)
}

type Number = u8 where it <= 8
type Gesture = Int where 0 <= it <= 7
type Switch { from: Number, gesture: Gesture, to: Number }

// A plain search, of the switches that each layer has.
fn visit(targets: [[Layer?; 8]], layer: Int, edit seen: Set<Int>) {
  if layer >= targets.size or seen.has(layer) { return }
  seen.add(layer)
  for target in targets[layer] {
    if target is some(next) { visit(targets, next, edit seen) }
  }
}

fn can_go(targets: [[Layer?; 8]], from: Int, to: Int) -> Bool {
  var seen = Set<Int>()
  visit(targets, from, edit seen)
  seen.has(to)
}

fn actions_of(targets: [Layer?]) -> Actions {
  found = targets.map(target => target.map(layer => GestureAction.switch_to(layer)))
  Actions { soft: found[0], hard: found[1], held: found[2], doubled: found[3] }
}

test "the layer that's named is the one that a plain search finds, whichever gestures switch" (
  last: Gesture,
  is_ring: Bool,
  changes: List<Switch>,
) {
  count = last + 1
  var targets: List<[Layer?; 8]> = List.filled(count, [none; 8])
  if is_ring {
    for layer in 0..count { targets[layer][layer] = u8((layer + 1) % count) }
  }

  for change in changes {
    targets[change.from % count][change.gesture] = u8(change.to % (count + 1))
    bad = List.filled_by(count, layer => layer).first_where(layer => {
      targets[layer].has(u8(count))
        or not can_go(targets, 0, layer)
        or not can_go(targets, layer, 0)
    })

    layers = targets.map(row => Bindings { sip: actions_of(row[..4]), puff: actions_of(row[4..]) })
    expect find_fault(layers) == bad.map(layer => BadLayers.bad_layer(u8(layer)))
  }
}

test "a decoder refuses a profile that lacks a breath that only a later layer needs" {
  there = Bindings { puff: Actions { soft: :switch_to(1) } }
  back = Bindings { sip: Actions { hard: :switch_to(0) } }
  sip = each(some(Strength { soft: 160, hard: none }), none)
  expect Decoder(Profile { ..fresh, sip }, [there, back], Settings {}) fails :not_calibrated(:sip)
}

const two_layers = [
  Bindings {
    puff: Actions { soft: :press(1), hard: :latch(2) },
    sip: Actions { soft: :switch_to(1) },
  },
  Bindings {
    puff: Actions { soft: :press(2) },
    sip: Actions { soft: :switch_to(0), hard: :press(6) },
  },
]

test "a latch lasts for a minute while I play, drift is followed, and rest is never lost" {
  var player = Player(stronger_hard, two_layers).rested_until(1s)
  expect not player.decoder.is_latched(2)
  player.blow(520, 200ms)
  player.resting = 2020
  while player.now < 61s {
    player.rest(10ms)
    expect player.decoder.is_latched(2) and not player.decoder.may_have_lost_rest()
  }

  player.give([200])
  expect player.decoder.is_latched(2) and not player.decoder.is_latched(1)
  player.give([520])
  expect player.events() == "+2@1000 +1@61120 -1@61200 -2@61800"
  expect not player.decoder.is_latched(2) and player.decoder.resting_pressure() == 2020
}

test "a sip that switches does nothing more, and only my current layer makes me wait" {
  var player = Player(stronger_hard, two_layers).rested_until(1s)
  player.blow_each([(-160, 200ms), (-420, 800ms), (0, 1s)])
  player.give([200, -420, -160, 200])
  expect player.events() == "L1@1000 +2@3000 -2@3200 +6@3800 -6@4000 L0@4720 +1@5520 -1@5600"
}

test "a latch outlasts a switch, and a plain press in the other layer ends it" {
  var player = Player(stronger_hard, two_layers).rested_until(1s)
  player.give([520, -160, 200, -160, 520])
  expect player.events() == "+2@1000 L1@1800 -2@2600 +2@2600 -2@2800 L0@3520 +2@4200"
  expect player.decoder.is_latched(2)
}

test "a loss of samples ends my latch, and leaves me in my layer" {
  var player = Player(stronger_hard, two_layers).rested_until(1s)
  player.give([520, -160])
  released = each(2690, 3000)
  if released < 3000 { player.tick(released * 1ms) }
  player.now = 3s
  player.rest(1s)
  player.give([-160, 520])
  expect player.events() == "+2@1000 L1@1800 -2@{released} L0@4120 +2@4800"
}

const waiting_switch = [
  Bindings {
    puff: Actions { soft: :press(1) },
    sip: Actions { soft: :switch_to(1), doubled: :press(5) },
  },
  Bindings { puff: Actions { soft: :press(3) }, sip: Actions { soft: :switch_to(0) } },
]

test "a switch waits for a double, and a breath that ends the wait is in the new layer" {
  (offsets, expected) = each(
    ([0, 0, 0], "L1@1300"),
    ([200, 200, 0], "+3@1100 L1@1100 -3@1300"),
    ([0, -160, 0], "+5@1200 -5@1300"),
    ([0, 0, -160], ""),  // One sample switches there and back.
  )

  var player = Player(stronger_hard, waiting_switch).rested_until(1s)
  player.blow(-160, 100ms)
  for offset in offsets { player.blow(offset, 100ms) }
  player.rest(600ms)
  expect player.events() == expected
}

test "a double that has the soft switch is two gestures, and the second is in the new layer" {
  there = Bindings { puff: Actions { soft: :switch_to(1), doubled: :switch_to(1) } }
  var player = Player(stronger_hard, [there, waiting_switch[1]]).rested_until(1s)
  for offset in [200, 0, 200, 0] { player.blow(offset, 100ms) }
  expect player.events() == "L1@1000 +3@1200 -3@1300"
}

test "a loss of samples drops a switch that's waiting" {
  var player = Player(stronger_hard, waiting_switch).rested_until(1s)
  player.blow(-160, 100ms)
  player.rest(each(0ms, 50ms))
  player.tick(2s)
  player.rest(1s)
  expect player.events().is_empty()
}
