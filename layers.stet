// Checks that the player's layers of bindings can't trap them.
must not panic

import ./bindings { Bindings, Layer }

const max_layers = 8

pub type BadLayers =
  | wrong_count  // There are none, or more than eight.
  // This is the lowest layer that has a switch to one that doesn't exist, that no series of
  // switches leads to from layer 0, or that none leads back from.
  | bad_layer(Layer)

// Whether every switch is to a layer that exists.
pub spec fn is_closed(layers: [Bindings]) -> Bool {
  every bindings in layers { not has_stray_switch(bindings, layers.size) }
}

spec fn has_stray_switch(bindings: Bindings, count: Int) -> Bool {
  any target in bindings.switches() { target >= count }
}

// Whether a series of at most this many switches leads from one layer to the other.
spec fn leads(layers: [Bindings], from: Int, to: Int, switches: Int) -> Bool {
  if from == to { return true }
  switches > 0 and 0 <= from < layers.size and any next: Layer {
    layers[from].has(:switch_to(next)) and leads(layers, next, to, switches - 1)
  }
}

spec fn is_good(layers: [Bindings], layer: Int) -> Bool {
  0 <= layer < layers.size
    and not has_stray_switch(layers[layer], layers.size)
    and leads(layers, 0, layer, layers.size)
    and leads(layers, layer, 0, layers.size)
}

// Returns why these layers are refused, or none if they'll do.
pub fn find_fault(layers: [Bindings]) -> BadLayers? {
  // **I'm never trapped** by layers that are accepted, and a refusal names the lowest bad one.
  claim (result == :wrong_count) == not (1 <= layers.size <= 8)
  claim if result is none {
    every layer in 0..layers.size { is_good(layers, layer) }
  }

  claim if result is some(:bad_layer(bad)) {
    bad < layers.size
      and not is_good(layers, bad)
      and every layer in 0..Int(bad) { is_good(layers, layer) }
  }

  if layers.is_empty() or layers.size > max_layers { return :wrong_count }
  for layer, bindings in layers {
    if bindings.switches().any(target => target >= layers.size)
        or not has_route(layers, 0, layer)
        or not has_route(layers, layer, 0) {
      return :bad_layer(u8(layer))
    }
  }

  none
}

fn has_route(layers: [Bindings], from: Size, to: Size) -> Bool {
  proved require from < layers.size and to < layers.size
  claim result == leads(layers, from, to, layers.size)

  // Each pass allows one more switch, and no route needs more of them than there are layers.
  var arrives = List.filled_by(layers.size, layer => layer == to)
  for switches in 0..layers.size {
    invariant arrives.size == layers.size
    invariant every layer in 0..layers.size { arrives[layer] == leads(layers, layer, to, switches) }

    arrives = List.filled_by(layers.size, layer => {
      layer == to or layers[layer].switches().any(next => arrives.get(next) == true)
    })
  }

  arrives[from]
}
