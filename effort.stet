// Sets the thresholds for one direction from the player's strength, and eases them as it fades.
must not panic

import ./profile { Force, Strength }

// Distances from the resting pressure, in the sensor's units.
pub data Thresholds {
  // A breath begins when it reaches this.
  begin: Int,
  // It ends when it falls below this, which is lower so that a wavering breath doesn't chatter.
  end: Int,
  // It's hard when it reaches this. It's none if no hard breath was measured.
  hard: Int?,
}

// Returns the end threshold for this soft breath. Rest is only learned from inside it, so it has
// room for a reading that's off by the noise, an estimate that's off by as much the other way, and
// one unit of drift.
pub fn end_threshold(soft: Force, noise: Force) -> Int { max(Int(soft) / 4, 2 * Int(noise) + 2) }

const full_vigor = 1000

// Each breath closes one part in this many of the gap between the vigor and what that breath shows.
const smoothing = 8

// What easing has to stay within.
pub data Limits { strength: Strength, noise: Force, floor_percent: u8 }

pub type Effort {
  pub readonly limits: Limits,
  // How much of the calibrated strength the player has now, in thousandths.
  vigor: Int where 0 <= it <= full_vigor = full_vigor,
}
  claim @limits.strength.is_usable(@limits.noise)
  claim @vigor >= 10 * Int(@limits.floor_percent)

pub fn Effort.new(strength: Strength, noise: Force, floor_percent: u8) -> Effort {
  proved require strength.is_usable(noise) and floor_percent <= 100

  Effort { limits: Limits { strength, noise, floor_percent } }
}

pub fn Effort.thresholds(self) -> Thresholds {
  spec strength = @limits.strength
  spec noise = @limits.noise

  // **Easing stays within its limits.** No threshold rises, or falls below the player's floor.
  claim is_eased(result.begin, max(strength.soft / 2, 4 * noise + 2), @limits.floor_percent)
  claim is_eased(result.end, max(strength.soft / 4, 2 * noise + 2), @limits.floor_percent)
  claim if result.hard is some(threshold) and strength.hard is some(hard) {
    is_eased(threshold, (Int(strength.soft) + hard) / 2, @limits.floor_percent)
  }

  // Noise and a unit of drift neither begin a breath nor keep one going. Nor does noise begin one
  // again as it ends.
  claim 2 * noise + 1 < result.end < result.begin
  claim result.begin - result.end >= 2 * noise

  // The calibrated breaths mean what they did.
  claim result.begin <= strength.soft
  claim (result.hard is none) == (strength.hard is none)
  claim if result.hard is some(threshold) and strength.hard is some(hard) {
    strength.soft < threshold <= hard
  }

  soft = @limits.strength.soft
  soft_now = @ease(soft)
  end = end_threshold(u32(soft_now), @limits.noise)

  // This stays above a fresh soft breath. Otherwise the soft breaths of a player who has recovered
  // would look like weak hard ones, and keep the thresholds low for good.
  hard = @limits.strength.hard.map(peak => {
    gap = peak - soft
    max(@ease(soft + gap / 2), Int(soft) + gap.ceil_div(4))
  })

  Thresholds { begin: max(soft_now / 2, end + 2 * Int(@limits.noise)), end, hard }
}

// Whether a threshold is between its first value and that percentage of it, rounded down.
spec fn is_eased(threshold: Int, first: Int, percent: Int) -> Bool {
  first * percent / 100 <= threshold <= first
}

// Learns from the peak of a breath that has ended.
pub fn Effort.adapt(edit self, peak: Force) {
  intended = @intended_peak(peak) else return
  shown = (Int(peak) * full_vigor / intended).clamp(10 * Int(@limits.floor_percent), full_vigor)
  gap = shown - @vigor
  @vigor += gap.sign() * gap.abs().ceil_div(smoothing)
}

// Returns the calibrated peak that a breath was aiming for. It's none for one that's too strong to
// be soft, since that may be a hard one that fell short, which is no sign of recovery.
fn Effort.intended_peak(self, peak: Force) -> Force? {
  soft = @limits.strength.soft
  hard = @limits.strength.hard else return soft
  if @thresholds().hard is some(threshold) and peak >= threshold { return hard }
  if peak <= soft + (hard - soft) / 8 { soft } else { none }
}

fn Effort.ease(self, force: Force) -> Int { Int(force) * @vigor / full_vigor }
