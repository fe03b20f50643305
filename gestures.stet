// Decides which gesture each breath is, as early as the bindings allow.
must not panic

import ./bindings { Bindings, Buttons, Direction }
import ./pad { Button }
import ./settings { Settings }

// What one sample shows of a breath.
pub data Airflow { direction: Direction, is_hard: Bool }

pub type Phase =
  | idle
  | undecided(Direction, Duration)  // A breath began at this time, and has pressed nothing yet.
  | pressing(Direction, Button)     // A breath holds this button, and will press no other.
  | between(Direction, Duration)    // A short breath ended at this time, and a second may follow.

// What one sample presses. It can both settle a breath that's over and begin another.
pub data Presses {
  // The button of a breath that has already ended.
  tap: Button?,
  // The button that this sample's breath will hold until it ends.
  hold: Button?,
}

pub spec fn Presses.buttons(self) -> [Button] {
  (if @tap is some(button) { [button] } else { [] })
    + if @hold is some(button) { [button] } else { [] }
}

pub type Recognizer {
  pub readonly bindings: Bindings,
  pub readonly settings: Settings,
  pub readonly phase: Phase = :idle,
}
  claim if @phase is :between(direction, _) { could_double(@bindings.of(direction)) }

pub fn Recognizer.new(bindings: Bindings, settings: Settings) -> Recognizer {
  Recognizer { bindings, settings }
}

// Takes the next sample's airflow, which is none if there's no breath.
pub fn Recognizer.step(edit self, now: Duration, airflow: Airflow?) -> Presses {
  // **No needless wait.** A soft breath only stays undecided while it could still become a gesture
  // that does something else.
  claim if @phase is :undecided(direction, began) and @bindings.of(direction).soft is not none {
    could_become_another(@bindings.of(direction), @settings, now - began)
  }

  claim if @phase is :between(direction, ended) {
    could_double(@bindings.of(direction)) and now - ended < @settings.double_gap
  }

  // A hard breath never waits.
  claim if @phase is :undecided(direction, _) and airflow is some(flow) and flow.is_hard {
    @bindings.of(direction).hard is none
  }

  // The wait ends with a press, and not by dropping the breath.
  claim if airflow is some(flow) {
    match @phase {
      :undecided(direction, _) => direction == flow.direction and result.hold is none
      :pressing(direction, button) => direction == flow.direction
        and (result.hold == button or (result.hold is none and @phase == old @phase))
      :idle | :between(_, _) => false
    }
  }

  tap = @settle(now, airflow?.direction)
  flow = airflow else return Presses { tap, hold: none }
  if @phase is :idle { @phase = :undecided(flow.direction, now) }

  buttons = @bindings.of(flow.direction)
  hold = match @phase {
    :undecided(_, began) => decide(buttons, @settings, now - began, flow.is_hard)
    :between(_, _) => buttons.doubled
    :idle | :pressing(_, _) => none
  }

  if hold is some(button) { @phase = :pressing(flow.direction, button) }
  Presses { tap, hold }
}

// Whether a breath of this age could still turn out to do something other than press the soft
// button.
spec fn could_become_another(buttons: Buttons, settings: Settings, age: Duration) -> Bool {
  (buttons.hard is some(hard) and buttons.soft != hard and age < settings.decision_window)
    or (buttons.held is some(held) and buttons.soft != held and age < settings.hold_time)
    or (could_double(buttons) and age < settings.hold_time)
}

// Whether a double would press something other than the soft button.
spec fn could_double(buttons: Buttons) -> Bool {
  buttons.doubled is some(doubled) and buttons.soft != doubled
}

// Returns the button that a breath in progress is holding.
pub fn Recognizer.held_button(self) -> Button? {
  if @phase is :pressing(_, button) { button } else { none }
}

// Forgets the gesture in progress, so that it presses nothing more.
pub fn Recognizer.cancel(edit self) { @phase = :idle }

// Deals with a breath that's over, given the direction that air is flowing in now. Returns the
// button to tap, if that breath turns out to have been soft.
fn Recognizer.settle(edit self, now: Duration, flowing: Direction?) -> Button? {
  if @phase is :pressing(direction, _) and flowing != direction { @phase = :idle }

  if @phase is :undecided(direction, began) and flowing != direction {
    buttons = @bindings.of(direction)
    if not is_rival(buttons.doubled, buttons.soft) or now - began >= @settings.hold_time {
      @phase = :idle
      return buttons.soft
    }

    @phase = :between(direction, now)
  }

  :between(direction, ended) = @phase else return none
  has_reversed = flowing is some(other) and other != direction
  if now - ended < @settings.double_gap and not has_reversed { return none }
  @phase = :idle
  @bindings.of(direction).soft
}

// Returns the button for a breath of this age, or none if it's too soon to say or nothing is bound.
fn decide(buttons: Buttons, settings: Settings, age: Duration, is_hard: Bool) -> Button? {
  if is_hard and buttons.hard is some(button) { return button }
  if age >= settings.hold_time and buttons.held is some(button) { return button }
  if soft_delay(buttons, settings) is some(delay) and age < delay { none } else { buttons.soft }
}

// Returns how long a breath has to last before it can only be soft, or none if it needn't wait.
fn soft_delay(buttons: Buttons, settings: Settings) -> Duration? {
  if is_rival(buttons.doubled, buttons.soft) or is_rival(buttons.held, buttons.soft) {
    return settings.hold_time
  }

  if is_rival(buttons.hard, buttons.soft) { settings.decision_window } else { none }
}

// A gesture that has the same button as the soft one isn't worth waiting for.
fn is_rival(button: Button?, soft: Button?) -> Bool { button is not none and button != soft }
