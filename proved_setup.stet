// The rules that calibration and a new decoder keep between them.
part of sippuff

// **A finished calibration makes a decoder,** whatever the samples were.
fn finished_calibration_makes_a_decoder(
  layers: [Bindings],
  settings: Settings,
  samples: [Sample],
) -> Bool {
  claim result

  var session = Calibration(layers, settings)
  for sample in samples {
    if session.push(sample.at, sample.pressure) is :done(measured) {
      _ = Decoder(measured, layers, settings) catch _ { return false }
    }
  }

  true
}

// Calibration and the decoder both refuse bad layers from the start, and say what's wrong.
fn bad_layers_are_refused(
  measured: Profile,
  layers: [Bindings],
  settings: Settings,
  sample: Sample,
) -> Bool {
  claim result

  if not settings.is_valid() { return true }  // That's reported first.
  fault = find_fault(layers) else return true
  var session = Calibration(layers, settings)
  if session.push(sample.at, sample.pressure) != :failed(:bad_layers(fault)) { return false }
  _ = Decoder(measured, layers, settings) catch refusal { return refusal == :bad_layers(fault) }
  false
}
