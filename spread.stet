// The range of some readings. Its middle stands in for their mean, and needs no count or total.
must not panic

import ./profile { Force, Pressure }

pub type Spread { pub readonly low: Pressure, pub readonly high: Pressure } where low <= high

pub fn Spread.new(pressure: Pressure) -> Spread { Spread { low: pressure, high: pressure } }

pub fn Spread.add(edit self, pressure: Pressure) {
  self = Spread { low: min(@low, pressure), high: max(@high, pressure) }
}

pub fn Spread.middle(self) -> Pressure { i32((Int(@low) + @high).floor_div(2)) }

// Returns how far the furthest reading is from the middle.
pub fn Spread.radius(self) -> Force { u32(Int(@high) - @middle()) }

pub spec fn Spread.is_within(self, low: Int, high: Int) -> Bool { low <= @low and @high <= high }
