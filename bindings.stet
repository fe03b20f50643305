// What each of the player's gestures does.
must not panic

import ./pad { Button }

// A puff raises the pressure, and a sip lowers it.
pub type Direction = sip | puff

// A position in the caller's list of layers. Play begins in layer 0.
pub type Layer = u8

pub type GestureAction =
  | press(Button)     // It's down until the breath ends.
  | latch(Button)     // It's down until it's latched again or pressed, or everything is released.
  | switch_to(Layer)  // This presses and releases nothing.

// The actions for one direction. Leave out the gestures that the game doesn't need, since each one
// that's bound can make a soft breath wait.
pub data Actions {
  // A breath that's none of the others.
  soft: GestureAction? = none,
  // A breath that reaches the hard threshold before it has done anything else.
  hard: GestureAction? = none,
  // A breath that lasts for the hold time.
  held: GestureAction? = none,
  // A short breath, and then another in the same direction. If it's the soft action, it's as if
  // this weren't bound.
  doubled: GestureAction? = none,
}

// One layer's actions. It inherits nothing from the others.
pub data Bindings { sip: Actions = Actions {}, puff: Actions = Actions {} }

pub fn Bindings.of(self, direction: Direction) -> Actions {
  match direction {
    :sip => @sip
    :puff => @puff
  }
}

// Whether any of its gestures does this.
pub spec fn Bindings.has(self, action: GestureAction) -> Bool {
  @sip.has(action) or @puff.has(action)
}

spec fn Actions.has(self, action: GestureAction) -> Bool {
  @soft == action or @hard == action or @held == action or @doubled == action
}

// Returns the layers that its gestures switch to.
pub fn Bindings.switches(self) -> List<Layer> {
  claim every target in result { @has(:switch_to(target)) }
  claim every target: Layer {
    if @has(:switch_to(target)) { result.has(target) }
  }

  [
    @sip.soft,
    @sip.hard,
    @sip.held,
    @sip.doubled,
    @puff.soft,
    @puff.hard,
    @puff.held,
    @puff.doubled,
  ].filter_map(action => if action is some(:switch_to(layer)) { some(layer) } else { none })
}
