// Checks that the player's layers of bindings can't trap them.
must not panic

import ./bindings { Bindings, Layer }

const max_layers = 8

pub type BadLayers =
  | wrong_count  // There are none, or more than eight.
  // This is the lowest layer that has a switch to one that doesn't exist, that no series of
  // switches leads to from layer 0, or that none leads back from.
  | bad_layer(Layer)

// Whether every switch is to a layer that exists.
pub spec fn is_closed(layers: [Bindings]) -> Bool {
  every bindings in layers {
    every target in bindings.switches() { target < layers.size }
  }
}

// Returns why these layers are refused, or none if they'll do.
pub fn find_fault(layers: [Bindings]) -> BadLayers? {
  if layers.is_empty() or layers.size > max_layers { return :wrong_count }
  for layer, bindings in layers {
    if bindings.switches().any(target => target >= layers.size)
        or not has_route(layers, 0, layer)
        or not has_route(layers, layer, 0) {
      return :bad_layer(u8(layer))
    }
  }

  none
}

fn has_route(layers: [Bindings], from: Size, to: Size) -> Bool {
  proved require from < layers.size

  // Each pass allows one more switch, and no route needs more of them than there are layers.
  var arrives = List.filled_by(layers.size, layer => layer == to)
  for _ in 0..layers.size {
    arrives = List.filled_by(layers.size, layer => {
      layer == to or layers[layer].switches().any(next => arrives.get(next) == true)
    })
  }

  arrives[from]
}
