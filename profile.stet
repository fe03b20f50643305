// What calibration learns about a player and a sensor. It's plain data, so the caller can save it.
must not panic

import ./bindings { Actions, Bindings, Direction }

// A reading in the sensor's own units, whatever they are. A puff has to raise it.
pub type Pressure = i32

// How far a pressure is from the resting one, in the same units.
pub type Force = u32

// The peaks of the player's breaths in one direction. A soft one has to be at least 8 times the
// noise, and a hard one at least 1.5 times a soft one.
pub data Strength { soft: Force, hard: Force? }

pub data Profile {
  resting: Pressure,
  // The furthest that a reading strays at rest. It's at least 1.
  noise: Force,
  // A direction is none if it wasn't measured. At least one has to be.
  sip: Strength?,
  puff: Strength?,
}

// Returns the weakest soft breath that can be told from this much noise.
pub fn weakest_soft(noise: Force) -> Int { 8 * Int(noise) }

// Returns the weakest hard breath that can be told from this soft one.
pub fn weakest_hard(soft: Force) -> Int { Int(soft) + soft.ceil_div(2) }

pub fn Strength.is_usable(self, noise: Force) -> Bool {
  if @hard is some(hard) and hard < weakest_hard(@soft) { return false }
  noise >= 1 and @soft >= weakest_soft(noise)
}

pub fn Profile.measured(self, direction: Direction) -> Strength? {
  match direction {
    :sip => @sip
    :puff => @puff
  }
}

// Returns the strength to judge a direction by, or none if the profile is unusable. One that wasn't
// measured goes by the other, since a breath that presses nothing still mustn't be taken for rest.
pub fn Profile.strength(self, direction: Direction) -> Strength? {
  strength = try (@measured(direction) else @sip else @puff)
  if strength.is_usable(@noise) { strength } else { none }
}

// Whether everything that any layer needs in this direction was measured.
pub fn Profile.covers(self, direction: Direction, layers: [Bindings]) -> Bool {
  match @measured(direction) {
    some(strength) =>
      strength.hard is not none or layers.all(layer => layer.of(direction).hard is none)
    none => layers.all(layer => layer.of(direction) == Actions {})
  }
}

// Whether each breath that has been measured can be told from the noise and from the others.
pub spec fn Profile.is_clear(self) -> Bool {
  @noise >= 1 and stands_out(@sip, @noise) and stands_out(@puff, @noise)
}

spec fn stands_out(measured: Strength?, noise: Force) -> Bool {
  strength = measured else return true
  strength.soft >= 8 * noise and if strength.hard is some(hard) { 2 * hard >= 3 * strength.soft }
}

// Whether it's all that a decoder with these layers needs.
pub spec fn Profile.suits(self, layers: [Bindings]) -> Bool {
  @is_clear()
    and (@sip is not none or @puff is not none)
    and every layer in layers { is_enough(@sip, layer.sip) and is_enough(@puff, layer.puff) }
}

spec fn is_enough(measured: Strength?, actions: Actions) -> Bool {
  strength = measured else return actions == Actions {}
  if actions.hard is not none { strength.hard is not none }
}
