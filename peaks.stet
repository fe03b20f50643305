// Finds the peaks of breaths during calibration, when there are no thresholds yet.
must not panic

import ./profile { Force }

// Anything briefer is a knock on the tube or a bad reading.
const shortest_breath = 50ms

// A breath has to reach this many times the trough before it. A tremor of 20% only reaches 1.5
// times, and the rest is room for noise and drift.
const least_growth = 3

pub type PeakFinder =
  | starting
  | waiting(Force)           // This is the lowest force since the last breath.
  | rising(Duration, Force)  // A breath began at this time, and has reached this peak.

// Takes the next sample, and returns a breath's peak once that breath is over. A breath has to rise
// from a trough by both `min_rise` and `least_growth`, so that the tail of one isn't counted as
// another. It's over at a quarter of its peak, so that a little drift can't keep it going.
pub fn PeakFinder.push(edit self, now: Duration, force: Force, min_rise: Int) -> Force? {
  match self {
    :starting => self = :waiting(force)
    :waiting(trough) => if Int(force) - trough >= min_rise and force >= least_growth * Int(trough) {
      self = :rising(now, force)
    } else {
      self = :waiting(min(trough, force))
    }
    :rising(began, peak) => if force >= peak / 4 {
      self = :rising(began, max(peak, force))
    } else {
      self = :waiting(force)
      if now - began >= shortest_breath { return peak }
    }
  }

  none
}
