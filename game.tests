// A plain model of what the game receives. The decoder has to decide as each sample arrives, but
// the model sees whole breaths, and calls none of the decoder's code.
import ./sippuff { Actions, Bindings, Button, Event, GestureAction, Layer, Settings }

// A breath, by the numbers of its samples. `end` is the first that isn't part of it.
pub data Span { is_sip: Bool, first: Int, hard_at: Int?, end: Int }

// The caller chooses a layer just before this sample. The layer may not exist.
pub data Chosen { at: Int, layer: Layer }

// An action is done at one sample, by a breath that lasts until another.
data Deed { action: GestureAction, at: Int, held_until: Int }

fn Deed.names(self, button: Button) -> Bool {
  @action == :press(button) or @action == :latch(button)
}

// Whether a button has been latched an odd number of times since its last plain press.
fn is_latched_by(deeds: [Deed], button: Button) -> Bool {
  since = deeds.find_last_where(deed => deed.action == :press(button)) else 0
  deeds[since..].count(deed => deed.action == :latch(button)) % 2 == 1
}

// Returns the layer of the latest switch in `deeds`, or of a later choice, up to sample `at`.
fn layer_after(deeds: [Deed], chosen: [Chosen], at: Int, layers: [Bindings]) -> Layer {
  latest = chosen.last_where(choice => choice.at <= at and choice.layer < layers.size)
    else Chosen { at: 0, layer: 0 }
  for deed in reverse deeds {
    if deed.action is :switch_to(layer) and deed.at >= latest.at { return layer }
  }

  latest.layer
}

// Returns the first sample that's at least `wait` after sample `from`, or one past the last.
fn after(times: [Duration], from: Int, wait: Duration) -> Int {
  var at = from
  while at < times.size and times[at] - times[from] < wait { at += 1 }
  at
}

// Returns what a breath does while it lasts.
fn deed_during(breath: Span, times: [Duration], actions: Actions, settings: Settings) -> Deed? {
  var soft_wait = 0s
  if actions.hard is not none and actions.hard != actions.soft {
    soft_wait = settings.decision_window
  }

  if actions.held is not none and actions.held != actions.soft { soft_wait = settings.hold_time }
  if actions.doubled is not none { soft_wait = settings.hold_time }

  // The earliest wins, and on a tie the first of these.
  candidates = [
    (breath.hard_at else breath.end, actions.hard),
    (after(times, breath.first, settings.hold_time), actions.held),
    (after(times, breath.first, soft_wait), actions.soft),
  ]

  possible = candidates.filter_map(((at, action)) => some(Deed {
    action: try action,
    at,
    held_until: breath.end,
  }))

  possible.filter(deed => deed.at < breath.end).sorted_by(deed => deed.at).first()
}

fn all_deeds(
  breaths: [Span],
  times: [Duration],
  layers: [Bindings],
  settings: Settings,
  chosen: [Chosen],
) -> List<Deed> {
  var deeds = List<Deed>(), is_second = false
  for i, breath in breaths {
    layer = layer_after(deeds, chosen, breath.first, layers)
    bindings = layers[layer]
    bound = if breath.is_sip { bindings.sip } else { bindings.puff }

    // A double that has the soft button is as if doubled weren't bound.
    actions = if bound.doubled == bound.soft { Actions { ..bound, doubled: none } } else { bound }
    var tap_at = breath.end
    if replace(edit is_second, false) { continue }
    if deed_during(breath, times, actions, settings) is some(deed) {
      deeds.push(deed)
      continue
    }

    if actions.doubled is some(action)
        and breath.end < after(times, breath.first, settings.hold_time) {
      tap_at = after(times, breath.end, settings.double_gap)
      if breaths.get(i + 1) is some(next) and next.first < tap_at {
        tap_at = next.first
        is_second =
          next.is_sip == breath.is_sip and layer_after(deeds, chosen, next.first, layers) == layer
        if is_second {
          deeds.push(Deed { action, at: next.first, held_until: next.end })
        }
      }
    }

    if not is_second and tap_at < times.size and actions.soft is some(action) {
      deeds.push(Deed { action, at: tap_at, held_until: tap_at })
    }
  }

  deeds
}

// What the caller can ask after a sample. Only buttons 1 and 2 are ever latched here.
pub data Status { layer: Layer, is_latched: (Bool, Bool) }

pub fn Status.expected(
  breaths: [Span],
  times: [Duration],
  layers: [Bindings],
  settings: Settings,
  chosen: [Chosen],
) -> List<Status> {
  deeds = all_deeds(breaths, times, layers, settings, chosen)
  List.filled_by(times.size, at => {
    done = deeds[..deeds.count(deed => deed.at <= at)]
    Status {
      layer: layer_after(done, chosen, at, layers),
      is_latched: (is_latched_by(done, 1), is_latched_by(done, 2)),
    }
  })
}

// Each event of one unbroken run of samples, with the number of its sample. Whatever ends the run
// has the number after the last.
pub data Game {
  presses: List<(Int, Button)> = [],
  // These are sorted, since the order of one sample's releases doesn't matter.
  releases: List<(Int, Button)> = [],
}

pub fn Game.expected(
  breaths: [Span],
  times: [Duration],
  layers: [Bindings],
  settings: Settings,
  chosen: [Chosen] = [],
) -> Game {
  deeds = all_deeds(breaths, times, layers, settings, chosen)
  var game = Game {}
  for i, deed in deeds {
    :press(button) | :latch(button) = deed.action else continue
    if deed.action is :latch(_) and is_latched_by(deeds[..i], button) { continue }

    // A latch lasts until the button's next action. If that's a latch too, it presses nothing.
    later = deeds[i + 1..].filter(other => other.names(button))
    var held_until = deed.held_until, again = later.first()?.at
    if deed.action is :latch(_) {
      held_until = again else times.size
      if later.first()?.action == deed.action { again = later.get(1)?.at }
    }

    due = max(held_until, after(times, deed.at, settings.min_press))
    game.presses.push((deed.at, button))
    game.releases.push((min(due, again else due), button))
  }

  game.releases.sort()
  game
}

// Takes the decoder's events, and expects each button's presses and releases to alternate.
pub fn Game.receive(edit self, at: Int, events: [Event]) {
  for event in events {
    is_down =
      @presses.count(it => it.1 == event.button) > @releases.count(it => it.1 == event.button)
    expect is_down == (event.action == :release)
    if is_down { @releases.push((at, event.button)) } else { @presses.push((at, event.button)) }
    @releases.sort()
  }
}
