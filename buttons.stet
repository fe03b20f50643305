// What a sample's actions do to the buttons, and the terms for the claims about that.
part of sippuff

// Releases the buttons that are due, and then does a sample's actions.
fn update_buttons(
  edit buttons: Pad,
  decisions: Decisions,
  held: Button?,
  now: Duration,
  until: Duration,
) -> List<Event> {
  claim buttons.history == old buttons.history + result
  claim pad.pressed(result) == all_presses_of(decisions, old buttons)
  claim every button: Button {
    buttons.is_latched(button) == is_latched_after(decisions, button, old buttons)
  }

  claim every button, press in buttons.down {
    if result.has(Event { action: :press, button }) {
      press.until == until
    } else {
      (old buttons.down).get(button)?.until == press.until
        and (now < press.until or press.is_latched or held == button)
    }
  }

  claim every button, press in old buttons.down {
    if now < press.until and now < until { buttons.down.has(button) }
  }

  claim every event in result {
    if event.action == :press and now < until { buttons.down.has(event.button) }
  }

  var events = buttons.release_due(now, held)
  prove pad.pressed(events) == []
  if decisions.ended is some(action) { events.append(perform(edit buttons, action, now, until)) }
  if decisions.current is some(action) { events.append(perform(edit buttons, action, now, until)) }
  events
}

// Does an action to the buttons. One that it presses stays down at least until `until`.
fn perform(
  edit buttons: Pad,
  action: GestureAction,
  now: Duration,
  until: Duration,
) -> List<Event> {
  claim every button: Button {
    buttons.is_latched(button) == leaves_latched(action, button, (old buttons).is_latched(button))
  }

  claim every button, press in buttons.down {
    if result.has(Event { action: :press, button }) {
      press.until == until
    } else {
      (old buttons.down).get(button) is some(earlier)
        and earlier.until == press.until
        and (now < press.until or earlier == press)
    }
  }

  claim every button, press in old buttons.down {
    if now < press.until and now < until {
      buttons.down.get(button) is some(later) and now < later.until
    }
  }

  claim pad.pressed(result)
    == presses_of(action, action is :latch(button) and (old buttons).is_latched(button))

  claim every event in result {
    if event.action == :press { buttons.down.get(event.button)?.until == until }
  }

  match action {
    :press(button) => buttons.press(button, until)
    :latch(button) => buttons.toggle_latch(button, now, until)
    :switch_to(_) => []
  }
}

// Returns the button that an action presses, if there is one. A latch that ends one presses none.
spec fn presses_of(action: GestureAction?, ends_latch: Bool) -> [Button] {
  if action is some(:press(button) | :latch(button)) and not ends_latch { [button] } else { [] }
}

// Whether a button is latched after an action.
spec fn leaves_latched(action: GestureAction?, button: Button, was_latched: Bool) -> Bool {
  if action == :latch(button) { not was_latched } else { was_latched and action != :press(button) }
}

// Returns the buttons that a sample's actions press, in order.
spec fn all_presses_of(decisions: Decisions, before: Pad) -> [Button] {
  (first, second) = (decisions.ended, decisions.current)
  first_ends_latch = first is some(:latch(button)) and before.is_latched(button)
  second_ends_latch =
    second is some(:latch(button)) and leaves_latched(first, button, before.is_latched(button))
  presses_of(first, first_ends_latch) + presses_of(second, second_ends_latch)
}

spec fn is_latched_after(decisions: Decisions, button: Button, before: Pad) -> Bool {
  between = leaves_latched(decisions.ended, button, before.is_latched(button))
  leaves_latched(decisions.current, button, between)
}
