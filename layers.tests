import ./bindings { Actions, GestureAction }
import ./sippuff { Calibration, Settings }

// Each layer has only a soft sip, which switches to its target.
fn chain(targets: [Layer]) -> List<Bindings> {
  targets.map(target => Bindings { sip: Actions { soft: :switch_to(target) } })
}

const chains: List<(List<Layer>, BadLayers?)> = [
  ([0], none),
  ([1, 2, 0], none),
  ([1, 2, 3, 4, 5, 6, 7, 0], none),
  ([7, 0, 1, 2, 3, 4, 5, 6], none),
  ([1, 2, 3, 4, 5, 6, 7, 8, 0], :wrong_count),
  ([], :wrong_count),
  ([1, 2, 1], :bad_layer(1)),
  ([1, 2], :bad_layer(1)),
  ([1, 0, 0], :bad_layer(2)),
  ([255], :bad_layer(0)),
]

test "layers that could trap me are refused, by the lowest bad one" {
  for (targets, fault) in chains {
    var calibration = Calibration(chain(targets), Settings {})
    if fault is some(expected) {
      expect calibration.push(0s, 2000) == :failed(:bad_layers(expected))
    } else {
      expect calibration.push(0s, 2000) == :rest
    }
  }
}

type Number = u8 where it <= 8
type Gesture = Int where 0 <= it <= 7
type Switch { from: Number, gesture: Gesture, to: Number }

// A plain search, of the switches that each layer has.
fn visit(targets: [[Layer?; 8]], layer: Int, edit seen: Set<Int>) {
  if layer >= targets.size or seen.has(layer) { return }
  seen.add(layer)
  for target in targets[layer] {
    if target is some(next) { visit(targets, next, edit seen) }
  }
}

fn can_go(targets: [[Layer?; 8]], from: Int, to: Int) -> Bool {
  var seen = Set<Int>()
  visit(targets, from, edit seen)
  seen.has(to)
}

fn actions_of(targets: [Layer?]) -> Actions {
  found = targets.map(target => target.map(layer => GestureAction.switch_to(layer)))
  Actions { soft: found[0], hard: found[1], held: found[2], doubled: found[3] }
}

test "the layer that's named is the one that a plain search finds, whichever gestures switch" (
  last: Gesture,
  is_ring: Bool,
  changes: List<Switch>,
) {
  count = last + 1
  var targets: List<[Layer?; 8]> = List.filled(count, [none; 8])
  if is_ring {
    for layer in 0..count { targets[layer][layer] = u8((layer + 1) % count) }
  }

  for change in changes {
    targets[change.from % count][change.gesture] = u8(change.to % (count + 1))
    bad = List.filled_by(count, layer => layer).first_where(layer => {
      targets[layer].has(u8(count))
        or not can_go(targets, 0, layer)
        or not can_go(targets, layer, 0)
    })

    layers = targets.map(row => Bindings { sip: actions_of(row[..4]), puff: actions_of(row[4..]) })
    expect find_fault(layers) == bad.map(layer => BadLayers.bad_layer(u8(layer)))
  }
}
