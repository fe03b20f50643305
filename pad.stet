// Keeps track of which buttons are down. Every event comes from here, so this is where presses and
// releases are paired.
must not panic

// The caller's own code for a button, such as an evdev key code.
pub type Button = u16

pub type Action = press | release

pub data Event { action: Action, button: Button }

// Whether the last of `events` to name the button is a press.
pub spec fn leaves_down(events: [Event], button: Button) -> Bool {
  last = events.last() else return false
  if last.button == button { return last.action == :press }
  leaves_down(events[..events.size - 1], button)
}

// Whether each press is of a button that's up, and each release is of a button that's down.
pub spec fn alternates(events: [Event]) -> Bool {
  last = events.last() else return true
  earlier = events[..events.size - 1]
  alternates(earlier) and (last.action == :release) == leaves_down(earlier, last.button)
}

// Returns the buttons that `events` press, in order.
pub spec fn pressed(events: [Event]) -> [Button] {
  events.filter(event => event.action == :press).map(event => event.button)
}

// A button that's down.
pub data Press {
  // The earliest time at which it may come up.
  until: Duration,
  is_latched: Bool,
}

pub type Pad {
  pub readonly down: Map<Button, Press> = Map(),
  // Every event so far.
  pub readonly history: ProofOnly<List<Event>> = proof_only([]),
}
  // **No button sticks.**
  claim alternates(@history)
  claim every button: Button { leaves_down(@history, button) == @down.has(button) }

pub fn Pad.new() -> Pad { Pad {} }

pub fn Pad.is_latched(self, button: Button) -> Bool {
  @down.get(button) is some(press) and press.is_latched
}

// Presses a button, and keeps it down at least until `until`. If it's down already, it's released
// first, so that the game sees a second press, and that ends any latch that it had.
pub fn Pad.press(
  edit self,
  button: Button,
  until: Duration,
  is_latched: Bool = false,
) -> List<Event> {
  claim @history == old @history + result
  claim result.has(Event { action: :press, button })
  claim pressed(result) == [button]
  claim every event in result { event.button == button }
  claim every other: Button {
    @down.get(other)
      == if other == button { some(Press { until, is_latched }) } else { (old @down).get(other) }
  }

  var events = List<Event>()
  if @down.has(button) { events.push(@release(button)) }

  event = Event { action: :press, button }
  @down[button] = Press { until, is_latched }
  @history = proof_only(@history + [event])
  events.push(event)
  events
}

// Presses a button and latches it. If it's latched already, this ends the latch instead, and the
// button comes up as soon as it has been down for long enough.
pub fn Pad.toggle_latch(edit self, button: Button, now: Duration, until: Duration) -> List<Event> {
  claim @history == old @history + result
  claim @is_latched(button) != (old self).is_latched(button)
  claim pressed(result) == if @is_latched(button) { [button] } else { [] }
  claim every event in result { event.button == button }

  if @down.get(button) is some(press) and press.is_latched {
    if now >= press.until { return [@release(button)] }
    @down[button] = Press { ..press, is_latched: false }
    return []
  }

  @press(button, until, is_latched: true)
}

// Releases each button that has been down for long enough, unless a breath or a latch holds it.
pub fn Pad.release_due(edit self, now: Duration, held: Button?) -> List<Event> {
  claim @history == old @history + result
  claim every event in result { event.action == :release and held != event.button }
  claim every button: Button {
    @down.has(button)
      == ((old @down).get(button) is some(press)
        and (now < press.until or press.is_latched or held == button))
  }

  claim every button, press in @down { (old @down).get(button) == press }
  claim every button: Button { @is_latched(button) == (old self).is_latched(button) }

  var events = List<Event>()
  spec before = @down
  due = @down.filter(
    (button, press) => now >= press.until and not press.is_latched and held != button
  )
  for button, _ in due {
    invariant every other: Button {
      @down.has(other) == (before.has(other) and (_rest.has(other) or not due.has(other)))
    }

    invariant every other, press in @down { before.get(other) == press }

    events.push(@release(button))
  }

  events
}

pub fn Pad.release_all(edit self) -> List<Event> {
  claim @history == old @history + result
  claim every event in result { event.action == :release }
  claim every button: Button { not @down.has(button) }

  var events = List<Event>()
  for button, _ in copy @down { events.push(@release(button)) }
  events
}

fn Pad.release(edit self, button: Button) -> Event {
  proved require @down.has(button)

  event = Event { action: :release, button }
  _ = @down.swap_remove(button)
  @history = proof_only(@history + [event])
  event
}
