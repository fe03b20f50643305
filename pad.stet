// Keeps track of which buttons are down. Every event comes from here, so this is where presses and
// releases are paired.
must not panic

// The caller's own code for a button, such as an evdev key code.
pub type Button = u16

pub type Action = press | release

pub data Event { action: Action, button: Button }

// Whether the last of `events` to name the button is a press.
pub spec fn leaves_down(events: [Event], button: Button) -> Bool {
  last = events.last() else return false
  if last.button == button { return last.action == :press }
  leaves_down(events[..events.size - 1], button)
}

// Whether each press is of a button that's up, and each release is of a button that's down.
pub spec fn alternates(events: [Event]) -> Bool {
  last = events.last() else return true
  earlier = events[..events.size - 1]
  alternates(earlier) and (last.action == :release) == leaves_down(earlier, last.button)
}

// Returns the buttons that `events` press, in order.
pub spec fn pressed(events: [Event]) -> [Button] {
  events.filter(event => event.action == :press).map(event => event.button)
}

pub type Pad {
  // The buttons that are down, each with the earliest time at which it may come up.
  pub readonly down: Map<Button, Duration> = Map(),
  // Every event so far.
  pub readonly history: ProofOnly<List<Event>> = proof_only([]),
}
  // **No button sticks.**
  claim alternates(@history)
  claim every button: Button { leaves_down(@history, button) == @down.has(button) }

pub fn Pad.new() -> Pad { Pad {} }

// Presses a button, and keeps it down at least until `until`. If it's down already, it's released
// first, so that the game sees a second press.
pub fn Pad.press(edit self, button: Button, until: Duration) -> List<Event> {
  claim @history == old @history + result
  claim result.has(Event { action: :press, button })
  claim pressed(result) == [button]
  claim every event in result { event.button == button }
  claim every other: Button {
    @down.get(other) == if other == button { some(until) } else { (old @down).get(other) }
  }

  var events = List<Event>()
  if @down.has(button) { events.push(@release(button)) }

  event = Event { action: :press, button }
  @down[button] = until
  @history = proof_only(@history + [event])
  events.push(event)
  events
}

// Releases each button that has been down for long enough, apart from the one that a breath holds.
pub fn Pad.release_due(edit self, now: Duration, held: Button?) -> List<Event> {
  claim @history == old @history + result
  claim every event in result { event.action == :release and held != event.button }
  claim every button: Button {
    @down.has(button)
      == ((old @down).get(button) is some(until) and (now < until or held == button))
  }

  claim every button, until in @down { (old @down).get(button) == until }

  var events = List<Event>()
  spec before = @down
  due = @down.filter((button, until) => now >= until and held != button)
  for button, _ in due {
    invariant every other: Button {
      @down.has(other) == (before.has(other) and (_rest.has(other) or not due.has(other)))
    }

    invariant every other, until in @down { before.get(other) == until }

    events.push(@release(button))
  }

  events
}

pub fn Pad.release_all(edit self) -> List<Event> {
  claim @history == old @history + result
  claim every event in result { event.action == :release }
  claim every button: Button { not @down.has(button) }

  var events = List<Event>()
  for button, _ in copy @down { events.push(@release(button)) }
  events
}

fn Pad.release(edit self, button: Button) -> Event {
  proved require @down.has(button)

  event = Event { action: :release, button }
  _ = @down.swap_remove(button)
  @history = proof_only(@history + [event])
  event
}
