// Which button each of the player's gestures presses.
must not panic

import ./pad { Button }

// A puff raises the pressure, and a sip lowers it.
pub type Direction = sip | puff

// The buttons for one direction. Leave out the gestures that the game doesn't need, since each one
// that's bound can make a soft breath wait.
pub data Buttons {
  // A breath that's none of the others.
  soft: Button? = none,
  // A breath that reaches the hard threshold before it has pressed anything else.
  hard: Button? = none,
  // A breath that lasts for the hold time.
  held: Button? = none,
  // A short breath, and then another in the same direction. If it's the soft button, it's as if
  // this weren't bound.
  doubled: Button? = none,
}

pub data Bindings { sip: Buttons = Buttons {}, puff: Buttons = Buttons {} }

pub fn Bindings.of(self, direction: Direction) -> Buttons {
  match direction {
    :sip => @sip
    :puff => @puff
  }
}
