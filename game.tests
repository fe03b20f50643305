// A plain model of what the game receives. The decoder has to decide as each sample arrives, but
// the model sees whole breaths, and calls none of the decoder's code.
import ./sippuff { Bindings, Button, Buttons, Event, Settings }

// A breath, by the numbers of its samples. `end` is the first that isn't part of it.
pub data Span { is_sip: Bool, first: Int, hard_at: Int?, end: Int }

// A button goes down at one sample, and a breath holds it until another.
data Press { button: Button, at: Int, held_until: Int }

// Returns the first sample that's at least `wait` after sample `from`, or one past the last.
fn after(times: [Duration], from: Int, wait: Duration) -> Int {
  var at = from
  while at < times.size and times[at] - times[from] < wait { at += 1 }
  at
}

// Returns what a breath presses while it lasts.
fn press_during(breath: Span, times: [Duration], buttons: Buttons, settings: Settings) -> Press? {
  var soft_wait = 0s
  if buttons.hard is not none and buttons.hard != buttons.soft {
    soft_wait = settings.decision_window
  }

  if buttons.held is not none and buttons.held != buttons.soft { soft_wait = settings.hold_time }
  if buttons.doubled is not none { soft_wait = settings.hold_time }

  // The earliest wins, and on a tie the first of these.
  candidates = [
    (breath.hard_at else breath.end, buttons.hard),
    (after(times, breath.first, settings.hold_time), buttons.held),
    (after(times, breath.first, soft_wait), buttons.soft),
  ]

  possible = candidates.filter_map(((at, button)) => some(Press {
    button: try button,
    at,
    held_until: breath.end,
  }))

  possible.filter(press => press.at < breath.end).sorted_by(press => press.at).first()
}

fn all_presses(
  breaths: [Span],
  times: [Duration],
  bindings: Bindings,
  settings: Settings,
) -> List<Press> {
  var presses = List<Press>(), is_second = false
  for i, breath in breaths {
    bound = if breath.is_sip { bindings.sip } else { bindings.puff }

    // A double that has the soft button is as if doubled weren't bound.
    buttons = if bound.doubled == bound.soft { Buttons { ..bound, doubled: none } } else { bound }
    var tap_at = breath.end
    if replace(edit is_second, false) { continue }
    if press_during(breath, times, buttons, settings) is some(press) {
      presses.push(press)
      continue
    }

    if buttons.doubled is some(button)
        and breath.end < after(times, breath.first, settings.hold_time) {
      tap_at = after(times, breath.end, settings.double_gap)
      if breaths.get(i + 1) is some(next) and next.first < tap_at {
        tap_at = next.first
        is_second = next.is_sip == breath.is_sip
        if is_second {
          presses.push(Press { button, at: next.first, held_until: next.end })
        }
      }
    }

    if not is_second and tap_at < times.size and buttons.soft is some(button) {
      presses.push(Press { button, at: tap_at, held_until: tap_at })
    }
  }

  presses
}

// Each event of one unbroken run of samples, with the number of its sample. Whatever ends the run
// has the number after the last.
pub data Game {
  presses: List<(Int, Button)> = [],
  // These are sorted, since the order of one sample's releases doesn't matter.
  releases: List<(Int, Button)> = [],
}

pub fn Game.expected(
  breaths: [Span],
  times: [Duration],
  bindings: Bindings,
  settings: Settings,
) -> Game {
  presses = all_presses(breaths, times, bindings, settings)
  var game = Game {}
  for i, press in presses {
    due = max(press.held_until, after(times, press.at, settings.min_press))
    again = presses[i + 1..].first_where(later => later.button == press.button)
    game.presses.push((press.at, press.button))
    game.releases.push((min(due, again?.at else due), press.button))
  }

  game.releases.sort()
  game
}

// Takes the decoder's events, and expects each button's presses and releases to alternate.
pub fn Game.receive(edit self, at: Int, events: [Event]) {
  for event in events {
    is_down =
      @presses.count(it => it.1 == event.button) > @releases.count(it => it.1 == event.button)
    expect is_down == (event.action == :release)
    if is_down { @releases.push((at, event.button)) } else { @presses.push((at, event.button)) }
    @releases.sort()
  }
}
