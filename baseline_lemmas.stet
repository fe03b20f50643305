// What the proofs about rest and faint pressures need to know about a baseline's private fields.
part of baseline

// Whether the estimate is in this range, and stays there for 150 ms after `since`, whatever comes.
pub spec fn Baseline.is_within_for_now(self, low: Int, high: Int, since: Duration) -> Bool {
  low <= @pressure() <= high
    and if @lull is some(lull) and lull.candidate is some(target) {
      low <= target <= high or lull.current.began >= since
    }
}

// Whether it has seen nothing but a first block, which began at `since` or later.
pub spec fn Baseline.is_starting(self, since: Duration) -> Bool {
  if @lull is some(lull) { lull.is_first_block and lull.current.began >= since }
}

// Whether it's keeping up with a sensor that truly rested at `level` as the current block began,
// and that drifts by up to `step` in each block. Those and the readings' `error` are all in parts.
pub spec fn Baseline.keeps_up(self, level: Int, error: Int, step: Int) -> Bool {
  lull = @lull else return distance(@estimate, level) <= error

  // The first two blocks of a lull move nothing, so it falls behind before it starts to follow.
  lag = if lull.is_first_block { 0 } else if lull.candidate is none { step } else { 3 * step }
  distance(@estimate, level) <= error + lag
    and if not lull.is_first_block {
      distance(lull.current.spread.low * parts_per_unit, level) <= error + step
        and distance(lull.current.spread.high * parts_per_unit, level) <= error + step
    }
    and if lull.candidate is some(target) {
      distance(target * parts_per_unit, level) <= error + 2 * step
    }
}

// Returns what `observe` would make of it.
pub fn Baseline.after(self, now: Duration, pressure: Pressure) -> Baseline {
  var next = copy self
  next.observe(now, pressure)
  next
}

// A baseline that has kept up still has after one more sample, read when the sensor rests at
// `level_now`.
pub proof fn goes_on_keeping_up(
  baseline: Baseline,
  now: Duration,
  pressure: Pressure,
  level: Int,
  level_now: Int,
  error: Int,
  step: Int,
) {
  require baseline.keeps_up(level, error, step) and 0 <= step <= baseline.max_step
  require distance(level_now, level) <= step
    and distance(pressure * parts_per_unit, level_now) <= error
  require if baseline.block_start() is none { level_now == level }

  spec next = baseline.after(now, pressure)
  claim next.keeps_up(
    if next.block_start() == baseline.block_start() { level } else { level_now },
    error,
    step,
  )
}
