// Sets the thresholds for one direction from the player's strength.
must not panic

import ./profile { Force, Strength }

// Distances from the resting pressure, in the sensor's units.
pub data Thresholds {
  // A breath begins when it reaches this.
  begin: Int,
  // It ends when it falls below this, which is lower so that a wavering breath doesn't chatter.
  end: Int,
  // It's hard when it reaches this. It's none if no hard breath was measured.
  hard: Int?,
}

pub type Effort { pub readonly strength: Strength, pub readonly noise: Force }
  claim @strength.is_usable(@noise)

pub fn Effort.new(strength: Strength, noise: Force) -> Effort {
  proved require strength.is_usable(noise)

  Effort { strength, noise }
}

pub fn Effort.thresholds(self) -> Thresholds {
  // Noise neither begins a breath nor keeps one going.
  claim @noise < result.end < result.begin

  // The calibrated breaths mean what they did.
  claim result.begin <= @strength.soft
  claim (result.hard is none) == (@strength.hard is none)
  claim if result.hard is some(threshold) and @strength.hard is some(hard) {
    @strength.soft < threshold <= hard
  }

  soft = Int(@strength.soft)
  Thresholds { begin: soft / 2, end: soft / 4, hard: @strength.hard.map(hard => (soft + hard) / 2) }
}
