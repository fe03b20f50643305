// Follows the resting pressure as the sensor drifts.
//
// A breath's first and last moments are too weak to detect, and mustn't be learned either. So quiet
// time is cut into blocks, and a block only counts if the ones before and after it were quiet too.
must not panic

part baseline_lemmas

import ./profile { Pressure }
import ./spread { Spread }

const block_length = 150ms

// The estimate is kept in fractions of the sensor's unit, so that a coarse sensor can move slowly.
const parts_per_unit = 1024

type Parts = Int
  where Int(i32.min_value()) * parts_per_unit <= it <= Int(i32.max_value()) * parts_per_unit

// The most that one block moves the estimate, in parts.
pub type Step = Int where 0 <= it <= 1 << 48

type Block { began: Duration, spread: Spread }

// A run of quiet samples.
type Lull {
  current: Block,
  // The middle of the block before, unless that was the first.
  candidate: Pressure? = none,
  is_first_block: Bool = true,
}
  claim if @is_first_block { @candidate is none }

pub type Baseline { pub readonly estimate: Parts, pub readonly max_step: Step, lull: Lull? = none }

// The estimate stays where it is until it's given a speed.
pub fn Baseline.new(resting: Pressure) -> Baseline {
  claim result.pressure() == resting

  Baseline { estimate: Int(resting) * parts_per_unit, max_step: 0 }
}

// Lets the estimate move by `percent_per_second` of `soft`, which is the player's soft breath.
pub fn Baseline.set_speed(edit self, soft: u32, percent_per_second: u8) {
  per_second = Int(soft) * parts_per_unit * percent_per_second / 100
  @max_step = per_second * block_length.ms() / 1000
}

pub fn Baseline.pressure(self) -> Pressure {
  i32((@estimate + parts_per_unit / 2).floor_div(parts_per_unit))
}

// Whether the estimate is in this range, along with every sample that's still to be learned. A
// lull's first block never is.
pub spec fn Baseline.is_within(self, low: Int, high: Int) -> Bool {
  low <= @pressure() <= high
    and if @lull is some(lull) {
      (lull.is_first_block or lull.current.spread.is_within(low, high))
        and if lull.candidate is some(target) { low <= target <= high }
    }
}

// When the current block began, if there is one. The estimate can't move until that block is over.
pub spec fn Baseline.block_start(self) -> Duration? { @lull?.current.began }

pub spec fn distance(a: Int, b: Int) -> Int { max(a - b, b - a) }

// Takes a sample that's near enough to the estimate to learn from.
pub fn Baseline.observe(edit self, now: Duration, pressure: Pressure) {
  block = Block { began: now, spread: Spread(pressure) }
  var lull = @lull else Lull { current: block }
  if now - lull.current.began < block_length {
    lull.current.spread.add(pressure)
    @lull = lull
    return
  }

  if lull.candidate is some(target) {
    @estimate += (Int(target) * parts_per_unit - @estimate).clamp(-@max_step, @max_step)
  }

  candidate = if lull.is_first_block { none } else { some(lull.current.spread.middle()) }
  @lull = Lull { current: block, candidate, is_first_block: false }
}

// Throws away what hasn't been learned yet, since it may be the start of a breath.
pub fn Baseline.disturb(edit self) {
  claim @pressure() == (old self).pressure()

  @lull = none
}
