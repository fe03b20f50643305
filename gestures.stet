// Decides which gesture each breath is, as early as the bindings allow.
must not panic

import ./bindings { Actions, Bindings, Direction, GestureAction, Layer }
import ./layers { is_closed }
import ./pad { Button }
import ./settings { Settings }

// What one sample shows of a breath.
pub data Airflow { direction: Direction, is_hard: Bool }

pub type Phase =
  | idle
  | undecided(Direction, Duration)  // A breath began at this time, and has done nothing yet.
  | decided(Direction, GestureAction)  // A breath has done this, and will do nothing more.
  | between(Direction, Duration)  // A short breath ended at this time, and a second may follow.

// What one sample does, in order. It can both settle a breath that's over and begin another.
pub data Decisions {
  // The action of a breath that has already ended.
  ended: GestureAction?,
  // The action of this sample's breath.
  current: GestureAction?,
}

pub type Recognizer {
  pub readonly layers: List<Bindings>,
  pub readonly settings: Settings,
  pub readonly layer: Layer = 0,
  // The layer in which the latest gesture began. It reads all of that gesture, even if the caller
  // chooses another meanwhile.
  pub readonly began_in: Layer = 0,
  pub readonly phase: Phase = :idle,
}
  claim @layer < @layers.size and @began_in < @layers.size and is_closed(@layers)
  claim if @phase is :between(direction, _) { could_double(@layers[@began_in].of(direction)) }

pub fn Recognizer.new(layers: [Bindings], settings: Settings) -> Recognizer {
  proved require layers.size > 0 and is_closed(layers)

  Recognizer { layers, settings }
}

// Returns what the latest gesture's layer binds in this direction.
pub fn Recognizer.actions(self, direction: Direction) -> Actions {
  @layers[@began_in].of(direction)
}

// Makes this the layer in which the next breath begins. Returns false if there's no such layer.
pub fn Recognizer.choose_layer(edit self, layer: Layer) -> Bool {
  if layer >= @layers.size { return false }
  @layer = layer
  true
}

// Whether nothing differs but the current layer.
pub spec fn Recognizer.is_like(self, other: Recognizer) -> Bool {
  @layers == other.layers
    and @settings == other.settings
    and @began_in == other.began_in
    and @phase == other.phase
}

// Whether a gesture that's waiting, if there is one, began in the current layer.
spec fn Recognizer.waits_in_own_layer(self) -> Bool {
  @phase is :idle | :decided(_, _) or @began_in == @layer
}

// Takes the next sample's airflow, which is none if there's no breath.
pub fn Recognizer.step(edit self, now: Duration, airflow: Airflow?) -> Decisions {
  // **No needless wait.** A soft breath only stays undecided while it could still become a gesture
  // that does something else.
  claim if @phase is :undecided(direction, began) and @actions(direction).soft is not none {
    could_become_another(@actions(direction), @settings, now - began)
  }

  claim if @phase is :between(direction, ended) {
    could_double(@actions(direction)) and now - ended < @settings.double_gap
  }

  // A hard breath never waits.
  claim if @phase is :undecided(direction, _) and airflow is some(flow) and flow.is_hard {
    @actions(direction).hard is none
  }

  // The wait ends with an action, and not by dropping the breath.
  claim if airflow is some(flow) {
    match @phase {
      :undecided(direction, _) => direction == flow.direction and result.current is none
      :decided(direction, action) => direction == flow.direction
        and (result.current == action or (result.current is none and @phase == old @phase))
      :idle | :between(_, _) => false
    }
  }

  // A breath is read wholly by the layer in which it began. A switch that this sample settles comes
  // before any breath that it begins.
  spec reader = if result.ended is some(:switch_to(layer)) { layer } else { old @layer }
  spec goes_on = old @phase is :undecided(direction, _) | :decided(direction, _)
    and airflow?.direction == direction

  claim @began_in == if airflow is none or goes_on { old @began_in } else { reader }
  claim if result.ended is some(action) { @layers[old @began_in].has(action) }
  claim if result.current is some(action) { @layers[@began_in].has(action) }

  // If the caller never chooses, that's always the current layer.
  claim if (old self).waits_in_own_layer() { @waits_in_own_layer() }

  // A breath that has acted does nothing more, in any layer, and begins no double.
  claim if old @phase is :decided(direction, _) {
    result.ended is none
      and @phase is not :between(_, _)
      and if airflow?.direction == direction { result.current is none and @phase == old @phase }
  }

  ended = @settle(now, airflow?.direction)

  // This comes first, so that a breath that begins now is in the new layer.
  if ended is some(:switch_to(layer)) { @layer = layer }
  flow = airflow else return Decisions { ended, current: none }
  if @phase is :idle {
    @phase = :undecided(flow.direction, now)
    @began_in = @layer
  }

  actions = @actions(flow.direction)
  current = match @phase {
    :undecided(_, began) => decide(actions, @settings, now - began, flow.is_hard)
    :between(_, _) => actions.doubled
    :idle | :decided(_, _) => none
  }

  if current is some(action) { @phase = :decided(flow.direction, action) }
  if current is some(:switch_to(layer)) { @layer = layer }
  Decisions { ended, current }
}

// Whether a breath of this age could still turn out to do something other than the soft action.
spec fn could_become_another(actions: Actions, settings: Settings, age: Duration) -> Bool {
  (actions.hard is some(hard) and actions.soft != hard and age < settings.decision_window)
    or (actions.held is some(held) and actions.soft != held and age < settings.hold_time)
    or (could_double(actions) and age < settings.hold_time)
}

// Whether a double would do something other than the soft action.
spec fn could_double(actions: Actions) -> Bool {
  actions.doubled is some(doubled) and actions.soft != doubled
}

// Returns the button that a breath in progress is holding.
pub fn Recognizer.held_button(self) -> Button? {
  if @phase is :decided(_, :press(button)) { button } else { none }
}

// Forgets the gesture in progress, so that it does nothing more.
pub fn Recognizer.cancel(edit self) { @phase = :idle }

// Deals with a breath that's over, given the direction that air is flowing in now. Returns the
// soft action, if that breath turns out to have been soft.
fn Recognizer.settle(edit self, now: Duration, flowing: Direction?) -> GestureAction? {
  if @phase is :decided(direction, _) and flowing != direction { @phase = :idle }

  if @phase is :undecided(direction, began) and flowing != direction {
    actions = @actions(direction)
    if not is_rival(actions.doubled, actions.soft) or now - began >= @settings.hold_time {
      @phase = :idle
      return actions.soft
    }

    @phase = :between(direction, now)
  }

  :between(direction, ended) = @phase else return none

  // A double's two breaths have to go the same way, and begin in the same layer.
  is_new_gesture = flowing is some(other) and (other != direction or @layer != @began_in)
  if now - ended < @settings.double_gap and not is_new_gesture { return none }
  @phase = :idle
  @actions(direction).soft
}

// Returns the action for a breath of this age, or none if it's too soon to say or nothing is bound.
fn decide(actions: Actions, settings: Settings, age: Duration, is_hard: Bool) -> GestureAction? {
  if is_hard and actions.hard is some(action) { return action }
  if age >= settings.hold_time and actions.held is some(action) { return action }
  if soft_delay(actions, settings) is some(delay) and age < delay { none } else { actions.soft }
}

// Returns how long a breath has to last before it can only be soft, or none if it needn't wait.
fn soft_delay(actions: Actions, settings: Settings) -> Duration? {
  if is_rival(actions.doubled, actions.soft) or is_rival(actions.held, actions.soft) {
    return settings.hold_time
  }

  if is_rival(actions.hard, actions.soft) { settings.decision_window } else { none }
}

// A gesture that has the same action as the soft one isn't worth waiting for.
fn is_rival(action: GestureAction?, soft: GestureAction?) -> Bool {
  action is not none and action != soft
}
